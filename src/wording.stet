// Turns what a member typed into the words that phrases are made of.
part escapes, respelling, saying, signs, slashes

import unicode
import server/store

// A text's words, in the form in which they're compared. There's a space between the words of a
// clause and a line feed between clauses, so a phrase is a slice of `text` with no line feed in it.
pub type Wording { pub readonly text: Text }
pub Wording is store.Row

// Where a word or a phrase is in a Wording's text.
pub data Span { start: Size, end: Size }

// A link is one word, in a clause of its own.
pub fn Wording.new(typed: Str) -> Wording {
  claim every phrase: Text {
    if result.says(phrase) and phrase.has('/') { is_one_link(phrase) }
  }

  Wording.with_signs_as_letters(with_plain_signs(typed))
}

// Like `new`, except that a sign such as ™ is read as its letters.
fn Wording.with_signs_as_letters(typed: Str) -> Wording {
  claim every phrase: Text {
    if result.says(phrase) and phrase.has('/') { is_one_link(phrase) }
  }

  var parts = List<Text>(), prose = List<Char>()
  for run in cut_after_spaces(typed) {
    invariant every part in parts { is_prose_or_link(part) }

    chars = folded_chars(run)
    if find_link(chars) is some(link) {
      prose.extend(chars[..link.start])
      parts.push(split_into_words(prose))
      prose.clear()
      parts.push(link_word(chars[link.start..link.end]))
    } else {
      prose.extend(chars)
    }
  }

  parts.push(split_into_words(prose))
  parts.retain(part => not part.is_empty())
  wording = Wording { text: parts.join("\n") }
  proof joining_keeps_links_apart(parts.map(part => part.bytes))
  proof a_slash_is_one_link(wording)
  wording
}

// Folding turns a few signs, such as ´, into a space and an accent.
fn link_word(link: [Char]) -> Text {
  proved require has_scheme(link)
  claim is_one_link(result)

  var word = ""
  for done, char in link {
    invariant has_copied(word, link, min(done, 7))
      and (done < 8 or link[7] != '/' or has_copied(word, link, 8))
    invariant done > 7 or word.size == done

    if char is not ' ' | '\n' { word.push_char(char) }
  }

  word
}

// The form in which muted and suppressed phrases are kept and looked for: one clause, in which a
// link is split up like any other text.
pub fn Wording.in_pieces(typed: Str) -> Wording { Wording.spelled_out(with_plain_signs(typed)) }

// A phrase's size for its limit: that of its words, and a byte wherever something was typed between
// two. It's never more than was typed, though folding makes a few letters longer.
pub fn phrase_size(typed: Str) -> Size {
  chars = folded_chars(with_plain_signs(typed))
  var size = 0, at = 0, last_end = 0
  while at < chars.size {
    end = word_end(chars, at)
    if end == at {
      at += 1
      continue
    }

    if 0 < last_end < at { size += 1 }
    size += chars[at..end].sum(char => char.utf8_size())
    (at, last_end) = (end, end)
  }

  min(size, typed.size)
}

// Like `in_pieces`, except that a sign such as ™ is read as its letters.
pub fn Wording.spelled_out(typed: Str) -> Wording {
  Wording { text: split_into_words(folded_chars(typed)) }.as_one_clause()
}

// Returns the pieces of a text that has this wording, or none if they're just its words. Each way
// of reading the text is a clause.
pub fn Wording.pieces(self, typed: Str) -> Wording? {
  claim if @text.has('/') { result is not none }
  claim if result is some(pieces) {
    every phrase: Text {
      if Wording.in_pieces(typed).mentions(phrase) { pieces.mentions(phrase) }
    }
  }

  if not @text.has('/') and not has_signs(typed) { return none }  // Only a link has a slash.
  versions = @other_versions(typed, text => Wording(text))
  var readings = versions.map(text => Wording.in_pieces(text))

  // Each is also read with its signs spelled out, as in "ℹ️nsult". A phrase that an earlier release
  // saved may be too.
  if has_signs(typed) or versions.any(text => has_signs(text)) {
    readings.push(Wording.spelled_out(typed))
    spelled = Wording.with_signs_as_letters(typed)
    for version in spelled.other_versions(typed, text => Wording.with_signs_as_letters(text)) {
      readings.push(Wording.spelled_out(version))
    }
  }

  as_typed = Wording.in_pieces(typed)
  var pieces = copy as_typed
  for at, other in readings {
    if other != as_typed and not readings[..at].has(other) {
      pieces = Wording { text: "{pieces.text}\n{other.text}" }
    }
  }

  pieces
}

// Besides as it was typed, a text that `split` gave this wording is read:
// - As topics show it, since a link cuts off a word that it's typed against, as in
//   "insulthttps://a.example".
// - With its links decoded, and then as topics would show that.
fn Wording.other_versions(self, typed: Str, split: fn(Str) -> Wording) -> List<Text> {
  var versions: List<Text> = [@text]
  if not @may_have_escapes() { return versions }

  // Folding can make an escape, as from "％２０", and a topic would show it as one.
  for encoded in [typed, @text] {
    decoded = with_links_decoded(encoded)
    versions.append([decoded, split(decoded).text])
  }

  versions
}

// Only a link keeps a %.
pub fn Wording.may_have_escapes(self) -> Bool { @text.has('%') }

pub spec fn is_one_link(text: [u8]) -> Bool {
  (text.starts_with("http://") or text.starts_with("https://"))
    and every byte in text { not is_gap(byte) }
}

// Each run but the last ends with its only white space.
fn cut_after_spaces(typed: Str) -> List<Str> {
  var runs = List<Str>(), start = 0
  for (at, char) in unicode.char_indices(typed) {
    if char.is_space() {
      runs.push(typed[start..at + char.utf8_size()])
      start = at + char.utf8_size()
    }
  }

  runs.push(typed[start..])
  runs
}

const schemes: List<List<Char>> = ["http://".char_list(), "https://".char_list()]

// A link goes from a run's first scheme to its last letter or digit, with any accents on that.
fn find_link(run: [Char]) -> Span? {
  claim if result is some(link) {
    link.start <= link.end <= run.size and has_scheme(run[link.start..link.end])
  }

  last = try run.find_last_where(char => is_letter_or_number(char))
  for start in 0..last {
    if schemes.any(scheme => run[start..last].first_items(scheme.size) == scheme) {
      var end = last + 1
      while end < run.size and is_mark(run[end]) { end += 1 }
      return Span { start, end }
    }
  }

  none
}

fn split_into_words(chars: [Char]) -> Text {
  claim not result.has('/')

  with_katakana_apart(split_at_gaps(chars))
}

// This takes katakana for letters like any others.
fn split_at_gaps(chars: [Char]) -> Text {
  claim not result.has('/')

  var text = "", at = 0, separator: Str = " "
  while at < chars.size {
    end = word_end(chars, at)
    if end == at {
      if ends_clause(chars[at]) { separator = "\n" }
      at += 1
      continue
    }

    if not text.is_empty() { text.add(separator) }
    for char in chars[at..end] { text.push_char(char) }
    separator = " "
    at = end
  }

  text
}

pub fn Wording.as_one_clause(self) -> Wording {
  claim every phrase: Text { result.mentions(phrase) == @mentions_across(phrase) }

  Wording { text: @text.replace("\n", " ") }
}

pub fn Wording.words(self) -> List<Span> {
  claim every span in result { @is_phrase(span.start, span.end) }
  claim every span in result {
    every at in span.start..span.end { not is_gap(@text[at]) }
  }

  claim every at in 0..=@text.size {
    if @begins_word(at) { result.any(span => span.start == at) }
  }

  var spans = List<Span>(), start: Size = 0
  for at, byte in @text.bytes {
    if byte is ' ' | '\n' {
      spans.push(Span { start, end: at })
      start = at + 1
    }
  }

  if not @text.is_empty() { spans.push(Span { start, end: @text.size }) }
  spans
}

pub fn Wording.at(self, span: Span) -> Str { @text[span.start..span.end] }

// Returns each of its words that isn't a filler.
pub fn Wording.telling_words(self) -> Set<Str> {
  var telling = Set<Str>()
  for span in @words() {
    if not is_filler(@at(span)) { telling.add(@at(span)) }
  }

  telling
}

// Returns none at the end of a clause.
pub fn Wording.with_next_word(self, span: Span) -> Span? {
  claim (result is not none) == (span.end < @text.size and @text[span.end] == ' ')
  claim if result is some(longer) {
    longer.start == span.start
      and span.end < longer.end
      and @ends_word(longer.end)
      and every at in span.end + 1..longer.end { not is_gap(@text[at]) }
  }

  if @text.get(span.end) != some(' ') { return none }
  var end = span.end + 1
  while end < @text.size and @text[end] is not ' ' | '\n' { end += 1 }
  Span { start: span.start, end }
}

// Writes a phrase for people to read, without the spaces that only mark where its words end.
pub fn display(phrase: Str) -> Text {
  var shown = "", follows_unspaced = false
  for word in phrase.split(' ') {
    is_unspaced = word.chars.any(char => is_written_unspaced(char))
    is_attached = word == "'s" or (is_unspaced and follows_unspaced)
    if not shown.is_empty() and not is_attached { shown.push(' ') }
    shown.add(word)
    follows_unspaced = is_unspaced
  }

  shown
}

// Removes differences of case and of style, and invisible characters, which could otherwise hide a
// suppressed phrase.
fn folded_chars(typed: Str) -> List<Char> {
  var visible = ""
  for char in typed.chars {
    if not unicode.is_default_ignorable(char) {
      visible.push_char(if char == '’' { '\'' } else { char })
    }
  }

  with_plain_i(unicode.nfkc(unicode.fold_full(unicode.nfkc(visible)))).char_list()
}

// Returns where the word that begins at `start` ends, or `start` if none begins there.
fn word_end(chars: [Char], start: Int) -> Int {
  claim every at in start..result { chars[at] != '/' }

  if is_possessive(chars, start) { return start + 2 }
  if not is_letter_or_number(chars[start]) { return start }

  is_whole = is_written_unspaced(chars[start])
  var end = start + 1
  while end < chars.size
      and (is_mark(chars[end]) or (not is_whole and continues_word(chars, end))) {
    end += 1
  }

  end
}

// "Don't" and "6.5" are one word each.
fn continues_word(chars: [Char], at: Int) -> Bool {
  require 0 < at < chars.size

  next = chars.get(at + 1) else ' '
  match chars[at] {
    '\'' => is_spaced_letter(next) and not is_possessive(chars, at)
    '.' | ',' => chars[at - 1].is_digit() and next.is_digit()
    else => is_spaced_letter(chars[at])
  }
}

// An "'s" is a word of its own, so that a post about "Lisbon's" mentions "Lisbon".
fn is_possessive(chars: [Char], at: Int) -> Bool {
  require 0 <= at < chars.size

  next = chars.get(at + 2) else ' '
  chars[at] == '\''
    and chars.get(at + 1) == some('s')
    and not is_spaced_letter(next)
    and not is_mark(next)
}

fn ends_clause(char: Char) -> Bool {
  not (char is ' ' | '\t' | '-' | '‐' | '_' | '#' | '@' | '*' | '\'' | '"' | '‘' | '“' | '”')
}

fn is_letter_or_number(char: Char) -> Bool {
  unicode.is_letter(char) or unicode.category(char) is :decimal_number | :letter_number
}

fn is_spaced_letter(char: Char) -> Bool {
  is_letter_or_number(char) and not is_written_unspaced(char)
}

fn is_mark(char: Char) -> Bool { unicode.category(char) is :nonspacing_mark | :spacing_mark }

// Finding the words of these scripts would take a dictionary, so each letter counts as one.
fn is_written_unspaced(char: Char) -> Bool {
  unicode.is_letter(char)
    and unicode.script(char) is :han | :hiragana | :thai | :lao | :khmer | :myanmar
}

// Whether a word is too common to begin or end a phrase. A circle's habits discount such words in
// any language, but a new circle has no habits yet.
pub fn is_filler(word: Str) -> Bool { fillers.has(word) }

const fillers: Set<Text> = Set.of(filler_list.words().map(word => Text(word)))

const filler_list = """
  's a about after again all also am an and any anyone are aren't as at be because been before being
  but by can can't com could did didn't do does doesn't don't else for from get got had has have he
  her here him his how http https i i'd i'll i'm i've if in into is isn't it its just like me more
  most much my no not now of off oh on only or our out over really she should so some still such
  than that the their them then there these they they're this those to too up us very was wasn't we
  we're we've were what when where which while who why will with won't would www yes you you're
  you've your
  """
