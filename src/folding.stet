// Removes the differences between characters that don't count when words are compared.
part of wording

// Removes differences of case and of style, and invisible characters, which could otherwise hide a
// suppressed phrase.
fn folded_chars(typed: Str) -> List<Char> {
  var visible = ""
  for char in typed.chars {
    if not unicode.is_default_ignorable(char) {
      visible.push_char(if char == '’' { '\'' } else { char })
    }
  }

  with_plain_i(unicode.nfkc(unicode.fold_full(unicode.nfkc(visible)))).char_list()
}

const dot_above = "\u{307}"

// İ is a plain i, but Unicode folds it to an i with this dot added.
fn with_plain_i(take folded: Text) -> Text {
  if not folded.contains(dot_above) { return folded }
  var plain = "", is_on_i = false
  for char in unicode.nfd(folded).chars {
    if is_on_i and "{char}" == dot_above { continue }
    is_on_i = char == 'i' or (is_on_i and is_sorted_before_dot(char))
    plain.push_char(char)
  }

  unicode.nfc(plain)
}

// Unicode moves an accent that's below a letter ahead of the dot, whichever was typed first.
fn is_sorted_before_dot(char: Char) -> Bool {
  not unicode.nfd("{dot_above}{char}").starts_with(dot_above)
}
