// The rules on words that came after the third release. Each works on what that release made of a
// text, so a phrase that it saved can be brought up to date without knowing how it was typed.
part of wording

// Returns a saved phrase as it would be saved today.
pub fn respelled(phrase: Str) -> Text { with_katakana_apart(with_plain_i(phrase)) }

// Whether these rules may change a wording that an earlier release saved.
pub fn Wording.may_be_respelled(self) -> Bool { @text.contains(dot_above) or has_katakana(@text) }

const dot_above = "\u{307}"

// Folding turns İ into an i with this dot added.
fn with_plain_i(take folded: Text) -> Text {
  if not folded.contains(dot_above) { return folded }
  var plain = "", is_on_i = false
  for char in unicode.nfd(folded).chars {
    if is_on_i and "{char}" == dot_above { continue }
    is_on_i = char == 'i' or (is_on_i and is_sorted_before_dot(char))
    plain.push_char(char)
  }

  unicode.nfc(plain)
}

// Unicode moves an accent that's below a letter ahead of the dot, whichever was typed first.
fn is_sorted_before_dot(char: Char) -> Bool {
  not unicode.nfd("{dot_above}{char}").starts_with(dot_above)
}

// Makes each run of katakana a word by itself. What's left of a word is split again, as "tom's" is.
fn with_katakana_apart(take words: Text) -> Text {
  claim if not words.has('/') { not result.has('/') }

  if not has_katakana(words) { return words }
  var spaced = List<Char>(), is_in_run = false
  for char in words.chars {
    if not is_mark(char) and is_katakana(char) != is_in_run {
      spaced.push(' ')
      is_in_run = not is_in_run
    }

    spaced.push(char)
  }

  split_at_gaps(spaced)
}

fn has_katakana(text: Str) -> Bool {
  not text.is_ascii() and text.chars.any(char => is_katakana(char))
}

fn is_katakana(char: Char) -> Bool { char == 'ー' or unicode.script(char) is :katakana }
