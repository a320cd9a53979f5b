fn of(typed: Str) -> Text { Wording(typed).text }

test "case, style and invisible characters make no difference" {
  expect of("Solar ECLIPSE") == "solar eclipse"
  expect of("ｓｏｌａｒ 𝐞𝐜𝐥𝐢𝐩𝐬𝐞") == "solar eclipse"
  expect of("so\u{200b}lar e\u{ad}clipse") == "solar eclipse"
  expect of("cafe\u{301} Straße") == of("CAFÉ STRASSE")
}

test "punctuation ends a clause, but a hyphen, a hash or a quote doesn't" {
  expect of("  Look, up!\nThe sun 🌞 is gone... ") == "look\nup\nthe sun\nis gone"
  expect of(`a "so-called" #eclipse by @ann`) == "a so called eclipse by ann"
  expect of("?! 🌞") == ""
}

test "contractions and numbers stay whole, and a possessive is split off" {
  expect of("Don’t miss Lisbon's 6.5, o'shea") == "don't miss lisbon 's 6.5\no'shea"
  expect display(of("St Patrick's Day")) == "st patrick's day"
}

test "a script without spaces is split into letters, and shown joined" {
  expect of("東京で地震 now") == "東 京 で 地 震 now"
  expect display("東 京 で 地 震 now") == "東京で地震 now"
}

test "the words of any text are all of it, and none is empty" (typed: Text) {
  wording = Wording(typed)
  words = wording.words().map(span => Text(wording.at(span)))
  expect words.all(word => not word.is_empty())
  expect words.join(" ") == wording.text.replace("\n", " ")
}

type Piece = Int where 0 <= it < 14

const pieces: List<Text> = [
  "a",
  "s",
  "S",
  "'",
  "1",
  ".",
  " ",
  "-",
  "地",
  "ก",
  "\u{e48}",
  "\u{301}",
  "ß",
  "ア",
]

// A moderator can copy a topic's phrase in order to suppress it.
test "a phrase that's shown reads back as the same words" (chosen: List<Piece>) {
  phrase = of(chosen.map(piece => pieces[piece]).join("")).replace("\n", " ")
  expect of(display(phrase)) == phrase
}

expect is_filler("the") and is_filler("your") and not is_filler("eclipse")
