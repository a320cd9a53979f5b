// Compares a circle's recent phrases with its habits.
import ./habits { DaysAgo, Habit }
import ./lexicon { Lexicon }
import ./phrases { Phrase, RecentPost }
import ./wording { Wording }

// The recent phrases, and the habits that have been read so far. Past posts are given to it an
// author at a time, since all four weeks of them might not fit in a request's memory.
pub type Survey { shared: List<Phrase>, lexicon: Lexicon, habits: List<Habit> }

pub data PastPost { day: DaysAgo, wording: Wording }

pub data Rising { phrase: Phrase, authors: Size, usual: Size }

pub fn Survey.new(recent: [RecentPost]) -> Survey {
  shared = phrases.shared_by(recent)
  lexicon = Lexicon(shared.map(phrase => phrase.text))
  Survey { habits: List.filled(shared.size, Habit()), lexicon, shared }
}

// Call this once for each author, with all of their past posts.
pub fn Survey.add_author(edit self, past: [PastPost]) {
  var counted = Set<(Size, DaysAgo)>()
  for post in past {
    for id in @lexicon.matches(post.wording) {
      if counted.add((id, post.day)) { @habits[id].add_author(post.day) }
    }
  }
}

// Returns the phrases that are rising, strongest first.
pub fn Survey.rising(self, recent: [RecentPost]) -> List<Rising> {
  var rising = List<Rising>()
  for id, phrase in @shared {
    authors = phrases.count_authors(recent, phrase.posts)
    usual = @habits[id].usual()
    if habits.is_rising(authors, usual) { rising.push(Rising { phrase, authors, usual }) }
  }

  var strongest = without_mere_fragments(recent, rising)
  strongest.sort_by(each => (-each.strength(), -each.phrase.word_count(), each.phrase.text[..]))
  strongest
}

fn Rising.strength(self) -> Int { @authors - 2 * @usual }

// Leaves out each phrase that adds little to the longer ones that contain it.
fn without_mere_fragments(recent: [RecentPost], take rising: List<Rising>) -> List<Rising> {
  rising.sort_by(each => (-each.phrase.word_count(), each.phrase.text[..]))
  var kept = List<Rising>(), containing = Map<Text, List<Size>>()
  for each in take rising {
    if containing.get(each.phrase.text) is some(longer)
        and each.is_mere_fragment(recent, kept, longer) {
      continue
    }

    for fragment in each.phrase.fragments() {
      containing.get_or_insert(fragment, []).push(kept.size)
    }

    kept.push(each)
  }

  kept
}

// `longer` has the positions in `kept` of the phrases that contain this one.
fn Rising.is_mere_fragment(self, recent: [RecentPost], kept: [Rising], longer: [Size]) -> Bool {
  largest = kept[longer.min_by(at => -kept[at].authors) else return false]

  // "Solar eclipse" names a topic better than "solar" does, even with somewhat fewer authors.
  if 4 * largest.authors >= 3 * @authors { return true }

  if @phrase.word_count() > 1 { return false }

  // "Red" would outrank both "red panda" and "red wedding", and make one topic of the two. But a
  // word that's in more phrases than two, or in two that have more in common, is the subject
  // itself.
  rest = without(@phrase.posts, largest.phrase.posts)
  if not @rises_in(recent, rest) { return false }
  in_rest = Set.of(rest)
  second = longer.min_by(at => {
    -phrases.count_authors(recent, kept[at].phrase.posts.filter(post => in_rest.has(post)))
  })

  other = kept[second else return false].phrase
  common_words = other.text.words().filter(word => {
    not wording.is_filler(word) and largest.phrase.text.words().has(word)
  })

  common_words.size == 1 and not @rises_in(recent, without(rest, other.posts))
}

fn Rising.rises_in(self, recent: [RecentPost], posts: [Size]) -> Bool {
  habits.is_rising(phrases.count_authors(recent, posts), @usual)
}

fn without(posts: [Size], others: [Size]) -> List<Size> {
  left_out = Set.of(others)
  posts.filter(post => not left_out.has(post))
}
