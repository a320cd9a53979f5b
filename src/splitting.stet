// Finds where words and clauses end, in a text that has been folded.
part of wording

fn split_into_words(chars: [Char]) -> Text {
  claim not result.has('/')

  with_katakana_apart(split_at_gaps(chars))
}

// Puts a space between words and a line feed between clauses. It leaves katakana joined to other
// letters, for `with_katakana_apart`.
fn split_at_gaps(chars: [Char]) -> Text {
  claim not result.has('/')

  var text = "", at: Size = 0
  while next_word(chars, at) is some(word) {
    if at > 0 {
      text.push(if chars[at..word.start].any(char => ends_clause(char)) { '\n' } else { ' ' })
    }

    for char in chars[word.start..word.end] { text.push_char(char) }
    at = word.end
  }

  text
}

// A phrase's size for its limit: that of its words, and a byte wherever something was typed between
// two. It's never more than was typed, though folding makes a few letters longer.
pub fn phrase_size(typed: Str) -> Size {
  chars = folded_chars(with_plain_signs(typed))
  var size = 0, at: Size = 0
  while next_word(chars, at) is some(word) {
    if 0 < at < word.start { size += 1 }
    size += chars[word.start..word.end].sum(char => char.utf8_size())
    at = word.end
  }

  min(size, typed.size)
}

// Returns the first word that begins at `from` or later.
fn next_word(chars: [Char], from: Size) -> Span? {
  for start in from..chars.size {
    end = word_end(chars, start)
    if end > start { return Span { start, end } }
  }

  none
}

// Returns where the word that begins at `start` ends, or `start` if none begins there.
fn word_end(chars: [Char], start: Int) -> Int {
  claim every at in start..result { chars[at] != '/' }

  if is_possessive(chars, start) { return start + 2 }
  if not is_letter_or_number(chars[start]) { return start }

  is_whole = is_written_unspaced(chars[start])
  var end = start + 1
  while end < chars.size
      and (is_mark(chars[end]) or (not is_whole and continues_word(chars, end))) {
    end += 1
  }

  end
}

// "Don't" and "6.5" are one word each.
fn continues_word(chars: [Char], at: Int) -> Bool {
  require 0 < at < chars.size

  next = chars.get(at + 1) else ' '
  match chars[at] {
    '\'' => is_spaced_letter(next) and not is_possessive(chars, at)
    '.' | ',' => chars[at - 1].is_digit() and next.is_digit()
    else => is_spaced_letter(chars[at])
  }
}

// An "'s" is a word of its own, so that a post about "Lisbon's" mentions "Lisbon".
fn is_possessive(chars: [Char], at: Int) -> Bool {
  require 0 <= at < chars.size

  next = chars.get(at + 2) else ' '
  chars[at] == '\''
    and chars.get(at + 1) == some('s')
    and not is_spaced_letter(next)
    and not is_mark(next)
}

fn ends_clause(char: Char) -> Bool {
  not (char is ' ' | '\t' | '-' | '‐' | '_' | '#' | '@' | '*' | '\'' | '"' | '‘' | '“' | '”')
}

fn is_letter_or_number(char: Char) -> Bool {
  unicode.is_letter(char) or unicode.category(char) is :decimal_number | :letter_number
}

fn is_spaced_letter(char: Char) -> Bool {
  is_letter_or_number(char) and not is_written_unspaced(char)
}

fn is_mark(char: Char) -> Bool { unicode.category(char) is :nonspacing_mark | :spacing_mark }

// Finding the words of these scripts would take a dictionary, so each letter counts as one.
fn is_written_unspaced(char: Char) -> Bool {
  unicode.is_letter(char)
    and unicode.script(char) is :han | :hiragana | :thai | :lao | :khmer | :myanmar
}

// Makes each run of katakana a word by itself. What's left of a word is split again, as "tom's" is.
fn with_katakana_apart(take words: Text) -> Text {
  claim if not words.has('/') { not result.has('/') }

  if not has_katakana(words) { return words }
  var spaced = List<Char>(), is_in_run = false
  for char in words.chars {
    if not is_mark(char) and is_katakana(char) != is_in_run {
      spaced.push(' ')
      is_in_run = not is_in_run
    }

    spaced.push(char)
  }

  split_at_gaps(spaced)
}

fn has_katakana(text: Str) -> Bool {
  not text.is_ascii() and text.chars.any(char => is_katakana(char))
}

fn is_katakana(char: Char) -> Bool { char == 'ー' or unicode.script(char) is :katakana }
