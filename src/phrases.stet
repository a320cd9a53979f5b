// Finds the phrases that several authors have used.
part long, places

import ./counted { CountedPost }
import ./fillers { is_filler }
import ./originals { Original }
import ./wording { is_gap, Span, Wording }

// Fewer than this are a conversation, and not a topic.
pub const min_authors = 3

// Habits are only counted for phrases up to this long, and a longer one goes by its parts.
pub const max_words = 4

pub data Phrase { text: Text, posts: List<Size> }

// `posts` has the position of each CountedPost that contains the phrase, once and in order.
pub spec fn Phrase.is_true_of(self, recent: [CountedPost]) -> Bool {
  @posts.strictly_sorted((a, b) => a < b)
    and every post in @posts { post < recent.size and recent[post].wording.says(@text) }
    and every post, each in recent {
      if each.wording.says(@text) { @posts.has(post) }
    }
}

pub fn Phrase.word_count(self) -> Int { @text.count(" ") + 1 }

pub fn Phrase.is_long(self) -> Bool { @word_count() > max_words }

// Returns each shorter run of its words that isn't long.
pub fn Phrase.fragments(self) -> List<Str> {
  var starts: List<Int> = [0], runs = List<Str>()
  for word in @text.split(' ') { starts.push(starts[starts.size - 1] + word.size + 1) }
  for size in 1..=min(@word_count() - 1, max_words) {
    for first in 0..starts.size - size { runs.push(@text[starts[first]..starts[first + size] - 1]) }
  }

  runs
}

// Every count of a phrase's recent authors comes from here.
pub fn count_authors(recent: [CountedPost], posts: [Size]) -> Size {
  // A post adds one if its author hasn't been heard yet, and otherwise nothing.
  claim result == first_voices(recent, posts)

  var authors = Set<Str>()
  for done, post in posts {
    invariant every name: Str {
      authors.has(name) == posts[..done].any(each => is_by(recent, each, name))
    }

    authors.add(recent[post].author)
  }

  authors.size
}

spec fn is_by(recent: [CountedPost], post: Int, author: Str) -> Bool {
  recent.get(post) is some(found) and found.author == author
}

// Counts the posts that are their author's first in the list.
pub spec fn first_voices(recent: [CountedPost], posts: [Size]) -> Int {
  last = posts.last() else return 0
  earlier = posts[..posts.size - 1]
  is_first =
    recent.get(last) is some(found) and not earlier.any(post => is_by(recent, post, found.author))
  first_voices(recent, earlier) + if is_first { 1 } else { 0 }
}

// The phrases that enough authors have used, and that don't begin or end with a filler. `short` has
// all those of up to four words. Nothing is proved of `long`, so any that's shown is counted again.
pub data Shared { short: List<Phrase>, long: List<Phrase> }

pub fn shared_by(recent: [CountedPost]) -> Shared {
  claim every phrase in result.short { phrase.is_true_of(recent) }
  claim result.short.all_distinct(phrase => phrase.text)

  var found = List<Phrase>(), long = List<Phrase>()
  words = places_of_words(recent)
  for word, places in words {
    invariant every other: Text {
      if _rest.has(other) { none_begins_with(found, other) }
    }

    grow(recent, word, places, 1, edit found, edit long)
  }

  Shared { short: found, long }
}

spec fn begins_with(text: Str, words: Str) -> Bool {
  words.size <= text.size
    and text.bytes[..words.size] == words.bytes
    and (words.size == text.size or text[words.size] == ' ')
}

spec fn none_begins_with(found: [Phrase], words: Str) -> Bool {
  every phrase in found { not begins_with(phrase.text, words) }
}

// Adds a phrase and the longer ones that begin with it. A longer phrase can't have more authors,
// so the search stops at the first that has too few.
fn grow(
  recent: [CountedPost],
  text: Str,
  places: [Place],
  word_count: Int,
  edit found: List<Phrase>,
  edit long: List<Phrase>,
) {
  require word_count <= max_words
  proved require are_all_uses(recent, text, places)
  proved require every phrase in found { phrase.is_true_of(recent) }
  proved require found.all_distinct(phrase => phrase.text) and none_begins_with(found, text)
  decreases max_words - word_count
  claim every phrase in found { phrase.is_true_of(recent) }
  claim found.all_distinct(phrase => phrase.text)
  claim every phrase in found { (old found).has(phrase) or begins_with(phrase.text, text) }

  var posts = places.map(place => place.post)
  proof dedup_of_sorted(posts)
  posts.dedup()
  prove Phrase { text, posts }.is_true_of(recent)
  if posts.size < min_authors or count_authors(recent, posts) < min_authors { return }

  if not ends_with_filler(text) { found.push(Phrase { text, posts }) }
  if word_count == max_words {
    return add_long(recent, places.map(place => place.tail(recent)), text.size, edit long)
  }

  next = places_of_longer(recent, text, places)
  for longer, uses in next {
    invariant every other: Text {
      if _rest.has(other) { none_begins_with(found, other) }
    }

    prove every longest: Text {
      if begins_with(longest, longer) { begins_with(longest, text) }
    }

    // allow(deep-input): it goes no deeper than max_words
    grow(recent, longer, uses, word_count + 1, edit found, edit long)
  }
}

// Returns the longest phrase around this one that all of its posts have, so that a quotation is
// shown whole. A post may use the phrase several times, and any of those may be the one.
pub fn Phrase.widened(self, recent: [CountedPost]) -> Phrase {
  claim result.posts == @posts
  claim if @is_true_of(recent) { result.is_true_of(recent) }
  claim result.includes(self)

  first = recent[@posts[0]].wording
  var widest = copy self, most_words = @word_count()
  for word in first.words() {
    core = first.find(@text, from: word.start) else break
    if is_filler(first.at(word)) { continue }
    for added, run in first.runs_from(word) {
      invariant if @is_true_of(recent) { widest.is_true_of(recent) }

      (text, words) = (first.at(run), added + 1)
      is_wider = (-words, text) < (-most_words, widest.text[..])
      if run.end < core.end or not is_wider or ends_with_filler(text) { continue }

      // A post that lacks this run lacks the longer ones too.
      if @posts.any(post => recent[post].wording.find(text) is none) { break }

      prove every other: Wording {
        if other.says(text) { other.says(@text) }
      } by {
        wording.parts_are_said(first, run, core, other)
      }

      (widest.text, most_words) = (text, words)
    }
  }

  widest
}

fn ends_with_filler(phrase: Str) -> Bool { is_filler(phrase.cut_last(' ').1 else phrase) }

// Whether any post that has this phrase, recent or not, has the other one too.
pub spec fn Phrase.includes(self, part: Phrase) -> Bool {
  every post: Wording {
    if post.says(@text) { post.says(part.text) }
  }
}
