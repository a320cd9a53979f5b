// Turns what a member typed into words. A text is folded (folding.stet) and then split
// (splitting.stet), into one of two forms:
//
//     typed              Big news, see https://a.example/cars
//     Wording.new        big news | see | https://a.example/cars
//     Wording.in_pieces  big news see https a example cars
//
// Topics are made of the first, whose clauses are marked here by |. Muted and suppressed phrases
// are kept and looked for in the second (pieces.stet).
part escapes, folding, links, pieces, respelling, saying, signs, slashes, splitting

import unicode
import server/store
import ./fillers { is_filler }

// A text's words, in the form in which they're compared. There's a space between the words of a
// clause and a line feed between clauses, so a phrase is a slice of `text` with no line feed in it.
pub type Wording { pub readonly text: Text }
pub Wording is store.Row

// Where a word or a phrase is in a Wording's text.
pub data Span { start: Size, end: Size }

// A link is one word, in a clause of its own.
pub fn Wording.new(typed: Str, signs: Signs = :as_punctuation) -> Wording {
  claim every phrase: Text {
    if result.says(phrase) and phrase.has('/') { is_one_link(phrase) }
  }

  var parts = List<Text>(), prose = List<Char>()
  for run in cut_after_spaces(signs.applied_to(typed)) {
    chars = folded_chars(run)
    if find_link(chars) is some(link) {
      prose.extend(chars[..link.start])
      parts.push(split_into_words(prose))
      prose.clear()
      parts.push(link_word(chars[link.start..link.end]))
    } else {
      prose.extend(chars)
    }
  }

  parts.push(split_into_words(prose))
  parts.retain(part => not part.is_empty())
  wording = Wording { text: parts.join("\n") }
  proof joining_keeps_links_apart(parts.map(part => part.bytes))
  proof a_slash_is_one_link(wording)
  wording
}

pub fn Wording.as_one_clause(self) -> Wording {
  claim every phrase: Text { result.mentions(phrase) == @mentions_across(phrase) }

  Wording { text: @text.replace("\n", " ") }
}

pub fn Wording.words(self) -> List<Span> {
  claim every span in result { @is_phrase(span.start, span.end) }
  claim every span in result {
    every at in span.start..span.end { not is_gap(@text[at]) }
  }

  claim every at in 0..=@text.size {
    if @begins_word(at) { result.any(span => span.start == at) }
  }

  var spans = List<Span>(), start: Size = 0
  for at, byte in @text.bytes {
    if byte is ' ' | '\n' {
      spans.push(Span { start, end: at })
      start = at + 1
    }
  }

  if not @text.is_empty() { spans.push(Span { start, end: @text.size }) }
  spans
}

pub fn Wording.at(self, span: Span) -> Str { @text[span.start..span.end] }

// Returns each of its words that isn't a filler.
pub fn Wording.telling_words(self) -> Set<Str> {
  var telling = Set<Str>()
  for span in @words() {
    if not is_filler(@at(span)) { telling.add(@at(span)) }
  }

  telling
}

// Returns none at the end of a clause.
pub fn Wording.with_next_word(self, span: Span) -> Span? {
  claim (result is not none) == (span.end < @text.size and @text[span.end] == ' ')
  claim if result is some(longer) {
    longer.start == span.start
      and span.end < longer.end
      and @ends_word(longer.end)
      and every at in span.end + 1..longer.end { not is_gap(@text[at]) }
  }

  if @text.get(span.end) != some(' ') { return none }
  var end = span.end + 1
  while end < @text.size and @text[end] is not ' ' | '\n' { end += 1 }
  Span { start: span.start, end }
}

// Writes a phrase for people to read, without the spaces that only mark where its words end.
pub fn display(phrase: Str) -> Text {
  var shown = "", follows_unspaced = false
  for word in phrase.split(' ') {
    is_unspaced = word.chars.any(char => is_written_unspaced(char))
    is_attached = word == "'s" or (is_unspaced and follows_unspaced)
    if not shown.is_empty() and not is_attached { shown.push(' ') }
    shown.add(word)
    follows_unspaced = is_unspaced
  }

  shown
}
