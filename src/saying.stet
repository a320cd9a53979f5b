// What it means for a wording to say a phrase, and how to find the words around one.
part of wording

pub spec fn is_gap(byte: u8) -> Bool { byte == ' ' or byte == '\n' }

pub spec fn Wording.begins_word(self, at: Int) -> Bool {
  @text.size > 0 and 0 <= at <= @text.size and (at == 0 or is_gap(@text[at - 1]))
}

pub spec fn Wording.ends_word(self, at: Int) -> Bool {
  0 <= at <= @text.size and (at == @text.size or is_gap(@text[at]))
}

// Whether these bytes are whole words of one clause.
pub spec fn Wording.is_phrase(self, start: Int, end: Int) -> Bool {
  start <= end
    and @begins_word(start)
    and @ends_word(end)
    and every at in start..end { @text[at] != '\n' }
}

pub spec fn Wording.says_at(self, phrase: [u8], start: Int) -> Bool {
  @is_phrase(start, start + phrase.size) and @text.bytes[start..start + phrase.size] == phrase
}

// What it means, in every claim, for a post to contain a phrase.
pub spec fn Wording.says(self, phrase: [u8]) -> Bool {
  any start in 0..=@text.size { @says_at(phrase, start) }
}

// Like `says`, except that the phrase may run on from one clause into the next.
pub spec fn Wording.says_across(self, phrase: [u8]) -> Bool {
  any start in 0..=@text.size { @says_across_at(phrase, start) }
}

spec fn Wording.says_across_at(self, phrase: [u8], start: Int) -> Bool {
  @begins_word(start)
    and @ends_word(start + phrase.size)
    and every at, byte in phrase { byte == joined(@text[start + at]) }
}

spec fn joined(byte: u8) -> u8 {
  if is_gap(byte) { ' ' } else { byte }
}

pub proof fn says_is_narrower(wording: Wording, phrase: Str) {
  claim if wording.says(phrase) { wording.says_across(phrase) }
}

// Returns none at the start of a clause.
fn Wording.with_previous_word(self, span: Span) -> Span? {
  claim if result is some(longer) {
    longer.end == span.end
      and longer.start < span.start
      and @begins_word(longer.start)
      and every at in longer.start..span.start { @text[at] != '\n' }
  }

  if @text.get(span.start - 1) != some(' ') { return none }
  var start = span.start - 1
  while start > 0 and @text[start - 1] is not ' ' | '\n' { start -= 1 }
  Span { start, end: span.end }
}

// Returns the first use of a phrase that it's known to have.
pub fn Wording.find(self, phrase: Str) -> Span {
  claim @says_at(phrase, result.start) and result.end == result.start + phrase.size

  for word in @words() {
    var span = word
    while span.end - span.start < phrase.size { span = @with_next_word(span) else break }

    if @at(span) == phrase { return span }
  }

  panic("a phrase is in each of its posts")
}

pub spec fn Span.covers(self, inner: Span) -> Bool { @start <= inner.start and inner.end <= @end }

// Whether both have the same phrase at these places.
spec fn Wording.agrees_with(self, mine: Span, other: Wording, theirs: Span) -> Bool {
  @is_phrase(mine.start, mine.end)
    and other.says_at(@text.bytes[mine.start..mine.end], theirs.start)
    and theirs.end - theirs.start == mine.end - mine.start
}

// Takes a phrase's place in each of two wordings, and adds the words that both have around it, as
// far as `limit` allows. It adds no filler at either end.
pub fn Wording.shared_around(self, mine: Span, limit: Span, other: Wording, theirs: Span) -> Span {
  proved require @agrees_with(mine, other, theirs) and limit.covers(mine)
  claim @is_phrase(result.start, result.end) and result.covers(mine) and limit.covers(result)
  claim other.says(@text.bytes[result.start..result.end])

  var kept = (mine, theirs)
  for side in Side.all {
    invariant @agrees_with(kept.0, other, kept.1) and kept.0.covers(mine) and limit.covers(kept.0)

    var (here, there) = kept
    while @step(here, side) is some((longer, word))
        and other.step(there, side) is some((their_longer, their_word))
        and word == their_word
        and limit.start <= longer.start
        and longer.end <= limit.end {
      invariant @agrees_with(kept.0, other, kept.1) and kept.0.covers(mine) and limit.covers(kept.0)
      invariant @agrees_with(here, other, there) and here.covers(mine)

      (here, there) = (longer, their_longer)
      if not is_filler(word) { kept = (here, there) }
    }
  }

  kept.0
}

type Side = before | after

// Returns the span with one more word on that side, and the word.
fn Wording.step(self, span: Span, side: Side) -> (Span, Str)? {
  match side {
    :before => {
      longer = try @with_previous_word(span)
      (longer, @text[longer.start..span.start - 1])
    }
    :after => {
      longer = try @with_next_word(span)
      (longer, @text[span.end + 1..longer.end])
    }
  }
}

// Whoever says a phrase says each run of its words.
pub proof fn parts_are_said(source: Wording, whole: Span, part: Span, other: Wording) {
  require source.is_phrase(whole.start, whole.end), source.is_phrase(part.start, part.end)
  require whole.covers(part)

  spec whole_text = source.text.bytes[whole.start..whole.end]
  spec part_text = source.text.bytes[part.start..part.end]
  claim if other.says(whole_text) { other.says(part_text) }
}
