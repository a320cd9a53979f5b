// What it means for a wording to say a phrase, and how to find one.
part of wording

pub spec fn is_gap(byte: u8) -> Bool { byte == ' ' or byte == '\n' }

pub spec fn Wording.begins_word(self, at: Int) -> Bool {
  @text.size > 0 and 0 <= at <= @text.size and (at == 0 or is_gap(@text[at - 1]))
}

pub spec fn Wording.ends_word(self, at: Int) -> Bool {
  0 <= at <= @text.size and (at == @text.size or is_gap(@text[at]))
}

// Whether these bytes are whole words of one clause.
pub spec fn Wording.is_phrase(self, start: Int, end: Int) -> Bool {
  start <= end
    and @begins_word(start)
    and @ends_word(end)
    and every at in start..end { @text[at] != '\n' }
}

pub spec fn Wording.says_at(self, phrase: [u8], start: Int) -> Bool {
  @is_phrase(start, start + phrase.size) and @text.bytes[start..start + phrase.size] == phrase
}

// What it means, in every claim, for a post to contain a topic's phrase.
pub spec fn Wording.says(self, phrase: [u8]) -> Bool {
  any start in 0..=@text.size { @says_at(phrase, start) }
}

// Whether the phrase is here, in one clause, and ends where a word does. It may begin anywhere.
pub spec fn Wording.has_at(self, phrase: [u8], start: Int) -> Bool {
  @is_tail(start, start + phrase.size) and @text.bytes[start..start + phrase.size] == phrase
}

pub spec fn Wording.is_tail(self, start: Int, end: Int) -> Bool {
  0 <= start <= end and @ends_word(end) and every at in start..end { @text[at] != '\n' }
}

pub spec fn Wording.is_word_tail(self, span: Span) -> Bool {
  @is_tail(span.start, span.end) and every at in span.start..span.end { not is_gap(@text[at]) }
}

// Whether a muted or suppressed phrase may begin here: with a word, or just after an apostrophe.
pub spec fn Wording.is_opening(self, at: Int) -> Bool {
  @begins_word(at) or (0 < at <= @text.size and @text[at - 1] == '\'')
}

// Returns each word, and the rest of it after each apostrophe.
pub fn Wording.openings(self) -> List<Span> {
  claim every span in result { @is_opening(span.start) and @is_word_tail(span) }
  claim every at in 0..=@text.size {
    if @is_opening(at) { result.any(span => span.start == at) }
  }

  var spans = List<Span>(), end = @text.size
  for at, byte in reverse @text.bytes {
    invariant @is_word_tail(Span { start: at, end })
    invariant every later in at + 1..=@text.size {
      if @is_opening(later) { spans.any(span => span.start == later) }
    }

    if byte is ' ' | '\n' | '\'' { spans.push(Span { start: at + 1, end }) }
    if byte is ' ' | '\n' { end = at }
  }

  if not @text.is_empty() { spans.push(Span { start: 0, end }) }
  spans
}

// Like `says`, but for a muted or suppressed phrase.
pub spec fn Wording.mentions(self, phrase: [u8]) -> Bool {
  any start in 0..=@text.size { @is_opening(start) and @has_at(phrase, start) }
}

// Like `mentions`, except that the phrase may run on from one clause into the next.
pub spec fn Wording.mentions_across(self, phrase: [u8]) -> Bool {
  any start in 0..=@text.size { @mentions_across_at(phrase, start) }
}

spec fn Wording.mentions_across_at(self, phrase: [u8], start: Int) -> Bool {
  @is_opening(start)
    and @ends_word(start + phrase.size)
    and every at, byte in phrase { byte == joined(@text[start + at]) }
}

spec fn joined(byte: u8) -> u8 {
  if is_gap(byte) { ' ' } else { byte }
}

pub proof fn says_is_narrower(wording: Wording, phrase: Str) {
  claim if wording.says(phrase) { wording.mentions_across(phrase) }
}

// Returns the first use of a phrase that begins at `from` or later.
pub fn Wording.find(self, phrase: Str, from: Size = 0) -> Span? {
  claim if result is some(span) {
    from <= span.start and @says_at(phrase, span.start) and span.end == span.start + phrase.size
  }

  claim if result is none {
    every start in from..=@text.size { not @says_at(phrase, start) }
  }

  if @text.is_empty() or phrase.has('\n') { return none }
  for start in from..=@text.size - phrase.size {
    end = start + phrase.size
    if (start == 0 or @text[start - 1] is ' ' | '\n')
        and (end == @text.size or @text[end] is ' ' | '\n')
        and @text.bytes[start..end] == phrase.bytes {
      return Span { start, end }
    }
  }

  none
}

// Whether one phrase is a run of the other's words. Having its letters isn't enough.
pub spec fn is_part_of(part: Str, whole: Str) -> Bool { Wording { text: whole }.says(part) }

pub fn has_part(whole: Str, part: Str) -> Bool {
  claim result == is_part_of(part, whole)

  Wording { text: whole }.find(part) is not none
}

// Returns the phrases that begin with this word, each a word longer than the last.
pub fn Wording.runs_from(self, word: Span) -> List<Span> {
  proved require @is_phrase(word.start, word.end)
  claim every run in result { run.start == word.start and @is_phrase(run.start, run.end) }

  var runs: List<Span> = [word], run = word
  while @with_next_word(run) is some(longer) {
    run = longer
    runs.push(run)
  }

  runs
}

pub spec fn Span.covers(self, inner: Span) -> Bool { @start <= inner.start and inner.end <= @end }

// Whoever says a phrase says each run of its words.
pub proof fn parts_are_said(source: Wording, whole: Span, part: Span, other: Wording) {
  require source.is_phrase(whole.start, whole.end), source.is_phrase(part.start, part.end)
  require whole.covers(part)

  spec whole_text = source.text.bytes[whole.start..whole.end]
  spec part_text = source.text.bytes[part.start..part.end]
  claim if other.says(whole_text) { other.says(part_text) }
}
