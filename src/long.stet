// Finds the phrases of more than four words that several authors share. A quotation has too many
// parts to list, so this looks for just the longest that each set of posts has.
//
// The search begins with each shared phrase of four words, and the tails that begin with it:
//
//     ann, bo, cy:  big harbour fire closes east bridge tonight
//     di:           big harbour fire closes east bridge
//     ed, flo, gus: big harbour fire closes ferry port
//
// Every tail is compared with the longest, which is Ann's. A phrase ends wherever an overlap does,
// and is in the posts that overlap at least that far. That gives "big ... tonight" for three posts,
// and "big ... bridge" for four. The tails that turn off at "ferry" are a branch, which is searched
// in the same way and gives "big ... port".
//
// The tails of "harbour fire closes east" all have the lead "big ", so they're skipped: each phrase
// in them is found with "big" in front. If Hal posts just "harbour fire closes east bridge", then
// his tail has no such lead, and they give the phrases that end within his overlap.
part of phrases

// A use of a phrase, and the rest of its clause. `lead` is what comes before it in that clause,
// back to a word that a phrase could begin with.
data Tail { post: Size, lead: Str?, text: Str }

fn Place.tail(self, recent: [CountedPost]) -> Tail {
  text = recent[@post].wording.text[..]
  Tail { post: @post, lead: lead_in(text[..@span.start]), text: text[@span.start..].cut('\n').0 }
}

fn lead_in(before: Str) -> Str? {
  var start = before.size
  while start > 0 and before[start - 1] == ' ' {
    end = start - 1
    start = (before.bytes[..end].find_last_where(byte => byte is ' ' | '\n') else -1) + 1
    if not is_filler(before[start..end]) { return before[start..] }
  }

  none
}

fn Tail.has_lead_of(self, other: Tail) -> Bool { @lead is not none and @lead == other.lead }

// Returns the size of the whole words that both begin with.
fn Tail.overlap_with(self, other: Tail) -> Size {
  size = @text.common_prefix(other.text).size
  if [@text, other.text].all(text => size == text.size or text[size] == ' ') { return size }
  @text[..size].find_last(' ') else panic("tails begin with the same word")
}

// Adds the long phrases that begin with the `known` bytes that all of `tails` share. Comparing each
// with the longest, and not a word at a time, keeps it quick for posts that repeat themselves.
fn add_long(recent: [CountedPost], tails: [Tail], known: Size, edit found: List<Phrase>) {
  longest = tails.max_by(tail => tail.text.size) else return
  if tails.size < min_authors or tails.all(tail => tail.has_lead_of(longest)) { return }

  overlaps = overlaps_with(longest, tails)
  ends =
    Set.of(overlaps.by_post.values()).map(size => without_last_fillers(longest.text[..size]).size)
  for end in Set.of(ends) {
    if not (known <= end <= overlaps.furthest_without_lead) { continue }
    posts = overlaps.by_post.filter_map((post, size) => if size >= end { some(post) } else { none })
    phrase = Phrase { text: longest.text[..end], posts }
    if phrase.is_long() and count_authors(recent, posts) >= min_authors { found.push(phrase) }
  }

  // allow(deep-input): each call takes in another word of one post
  // allow(may-not-terminate): each call has fewer tails, since the longest is in no branch
  for text, branch in overlaps.branches { add_long(recent, branch, text.size, edit found) }
}

// How far some tails agree with the longest of them, in bytes of whole words.
data Overlaps {
  by_post: Map<Size, Size> = Map(),  // the furthest of each post's tails
  furthest_without_lead: Size = 0,   // of the tails that lack the longest one's lead

  // The tails that turn off, by their overlap and the word after it.
  branches: Map<Str, List<Tail>> = Map(),
}

fn overlaps_with(longest: Tail, tails: [Tail]) -> Overlaps {
  var overlaps = Overlaps {}
  for tail in tails {
    size = tail.overlap_with(longest)
    overlaps.by_post[tail.post] = max(size, overlaps.by_post.get(tail.post) else 0)
    if not tail.has_lead_of(longest) {
      overlaps.furthest_without_lead = max(size, overlaps.furthest_without_lead)
    }

    if size < tail.text.size {
      next_word = tail.text[size + 1..].cut(' ').0
      overlaps.branches.get_or_insert(tail.text[..size + 1 + next_word.size], []).push(tail)
    }
  }

  overlaps
}

fn without_last_fillers(phrase: Str) -> Str {
  var rest = phrase
  while ends_with_filler(rest) { rest = rest.cut_last(' ').0 }
  rest
}

// Returns the phrase that has this text, and of which this one is a part.
pub fn Phrase.lengthened_to(self, text: Str, recent: [CountedPost]) -> Phrase {
  require wording.has_part(text, @text)
  claim result.includes(self)
  claim if @is_true_of(recent) { result.is_true_of(recent) }

  Phrase { text, posts: @posts.filter(post => recent[post].says(text)) }
}
