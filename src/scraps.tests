// Helpers for the tests of how text is read.
import unicode
import ./wording { Wording }

pub fn chars_with(property: Str) -> List<Char> {
  ranges = unicode.property_ranges(property) else panic("there's such a property")
  ranges.chunks(2).list().flat_map(range => {
    List.filled_by(range[1] - range[0] + 1, at => Char.of(u32(range[0] + at)) else panic("a char"))
  })
}

// Text that's freely generated never has a scheme, and seldom has these side by side.
pub table Scrap | typed: Str {
  letter        | "e"
  capital       | "É"
  digit         | "1"
  unspaced      | "地"
  possessive    | "’s"
  apostrophe    | "'"
  katakana      | "ｱ"
  long_vowel    | "ー"
  dotted_i      | "İ"
  dot_above     | "\u{307}"
  dot_below     | "\u{323}"
  escape        | "%69"
  wide_escape   | "％２０"
  accent        | "\u{301}"
  lone_accent   | "´"
  invisible     | "\u{200b}"
  space         | " "
  odd_space     | "\u{2028}"
  dot           | "."
  slash         | "/"
  sign          | "™"
  keycap        | "\u{fe0f}\u{20e3}"
  scheme        | "http://"
  wide_scheme   | "ＨＴＴＰＳ：\u{ff0f}\u{ff0f}"
}

pub fn typed_from(scraps: [Scrap]) -> Text { scraps.map(scrap => scrap.typed).join("") }

// Returns all that a post of this text is searched for.
pub fn searched_in(typed: Str) -> Wording {
  wording = Wording(typed)
  wording.pieces(typed) else wording.as_one_clause()
}

// Returns each phrase of up to four words.
pub fn short_runs(wording: Wording) -> List<Text> {
  wording.words().filter(word => word.start < word.end).flat_map(word => {
    wording.runs_from(word).first_items(4).map(run => Text(wording.at(run)))
  })
}
