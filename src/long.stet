// Finds the phrases of more than four words that several authors share. A quotation has too many
// parts to list, so this looks for just the longest that each set of posts has.
part of phrases

// A use of a phrase, and the rest of its clause. `lead` is what comes before it in that clause,
// back to a word that a phrase could begin with.
data Tail { post: Size, lead: Str?, text: Str }

fn Place.tail(self, recent: [RecentPost]) -> Tail {
  text = recent[@post].wording.text[..]
  Tail { post: @post, lead: lead_in(text[..@span.start]), text: text[@span.start..].cut('\n').0 }
}

fn lead_in(before: Str) -> Str? {
  var start = before.size
  while start > 0 and before[start - 1] == ' ' {
    end = start - 1
    start = (before.bytes[..end].find_last_where(byte => byte is ' ' | '\n') else -1) + 1
    if not wording.is_filler(before[start..end]) { return before[start..] }
  }

  none
}

fn Tail.has_lead_of(self, other: Tail) -> Bool { @lead is not none and @lead == other.lead }

// Returns the size of the whole words that both begin with.
fn Tail.size_shared_with(self, other: Tail) -> Size {
  size = @text.common_prefix(other.text).size
  if [@text, other.text].all(text => size == text.size or text[size] == ' ') { return size }
  @text[..size].find_last(' ') else panic("tails begin with the same word")
}

// Adds the long phrases that begin with the `known` bytes that all of `tails` share. Comparing each
// with the longest, and not a word at a time, keeps it quick for posts that repeat themselves.
fn add_long(recent: [RecentPost], tails: [Tail], known: Size, edit found: List<Phrase>) {
  guide = tails.max_by(tail => tail.text.size) else return

  // Whatever has the same lead everywhere is found from there.
  if tails.size < min_authors or tails.all(tail => tail.has_lead_of(guide)) { return }

  var reach_of_post = Map<Size, Size>(), reach_of_other_leads: Size = 0
  var branches = Map<Str, List<Tail>>()
  for tail in tails {
    size = tail.size_shared_with(guide)
    reach_of_post[tail.post] = max(size, reach_of_post.get(tail.post) else 0)
    if not tail.has_lead_of(guide) { reach_of_other_leads = max(size, reach_of_other_leads) }
    if size < tail.text.size {
      next_word = tail.text[size + 1..].cut(' ').0
      branches.get_or_insert(tail.text[..size + 1 + next_word.size], []).push(tail)
    }
  }

  ends = Set.of(reach_of_post.values()).map(size => without_last_fillers(guide.text[..size]).size)
  for end in Set.of(ends) {
    if not (known <= end <= reach_of_other_leads) { continue }
    posts = reach_of_post.filter_map((post, size) => if size >= end { some(post) } else { none })
    phrase = Phrase { text: guide.text[..end], posts }
    if phrase.is_long() and count_authors(recent, posts) >= min_authors { found.push(phrase) }
  }

  // allow(deep-input): each call takes in another word of one post
  // allow(may-not-terminate): each call has fewer tails, since the guide is in no branch
  for text, branch in branches { add_long(recent, branch, text.size, edit found) }
}

fn without_last_fillers(phrase: Str) -> Str {
  var rest = phrase
  while ends_with_filler(rest) { rest = rest.cut_last(' ').0 }
  rest
}

// Returns the phrase that has this text, and of which this one is a part.
pub fn Phrase.lengthened_to(self, text: Str, recent: [RecentPost]) -> Phrase {
  require wording.has_part(text, @text)
  claim result.includes(self)
  claim if @is_true_of(recent) { result.is_true_of(recent) }

  Phrase { text, posts: @posts.filter(post => recent[post].says(text)) }
}
