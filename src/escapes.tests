// Draws links with escapes, and compares what's searched with what the escapes stand for.
import ./scraps { searched_in }
import ./state { PostText }
import ./wording { Wording }

fn runs_in(wording: Wording) -> Set<Text> {
  runs = wording.words().flat_map(word => wording.runs_from(word))
  Set.of(runs.map(run => Text(wording.at(run))))
}

// Returns every phrase that a post of this text is searched for from the start of a word.
fn phrases_in(typed: Str) -> Set<Text> { runs_in(searched_in(typed)) }

// A % is punctuation like any other, unless it's decoded.
fn phrases_without_decoding(typed: Str) -> Set<Text> { phrases_in(typed.replace("%", "!")) }

table Escape  | typed: Str      | decoded: Str {
  letter      | "e"             | "e"
  coded       | "%6e"           | "n"
  capital     | "%C3%89"        | "É"
  raw         | "é"             | "é"
  accent      | "%cc%81"        | "\u{301}"
  unspaced    | "%E5%9C%B0"     | "地"
  possessive  | "%E2%80%99s"    | "’s"
  space       | "%20"           | " "
  line_feed   | "%0A"           | "\n"
  invisible   | "%E2%80%8B"     | "\u{200b}"
  sign        | "%E2%84%A2"     | "™"
  raw_sign    | "ℹ\u{fe0f}"     | "ℹ\u{fe0f}"
  twice       | "%2520"         | "%20"
  stray       | "%/"            | "%/"
  doubled     | "%%2F"          | "%/"
  half        | "%2z"           | "%2z"
  not_utf8    | "%FF"           | "!"
  cut_short   | "%E5%9Cz"       | "!z"
  second_link | "http%3A%2F%2F" | "http://"
}

type Escapes = List<Escape> where it.size <= 8

test "a post is searched as it was typed and with its links decoded, and in no other way" (
  before: Escapes,
  inside: Escapes,
  after: Escapes,
) {
  (start, end) = (before.map(each => each.typed).join(""), after.map(each => each.typed).join(""))
  scheme = each("https://", " HTTP://a.example/", "ｈｔ\u{200b}ｔｐ：//")
  typed = "{start}{scheme}{inside.map(each => each.typed).join("")} {end}"
  decoded = "{scheme}{inside.map(each => each.decoded).join("")} {end}"
  var expected = phrases_without_decoding(typed).union(phrases_without_decoding("{start}{decoded}"))

  // A link cuts off the word before it, even if it decodes to no letters.
  if Wording(typed).text.has('/') {
    expected.add_all(phrases_without_decoding("{start} {decoded}"))
  }

  expect phrases_in(typed) == expected
}

test "any text is found in a link that encodes it" (text: PostText) {
  expect phrases_in("https://a.example/{text.percent_encode()}/z")
    .has_all(phrases_without_decoding("https://a.example/{text}/z"))
}

test "any text is found in a link whose escapes were typed in another style" (inside: Escapes) {
  link = "https://a.example/{inside.map(each => each.typed).join("")}/z"
  expect phrases_in(link.replace("%", "％")).has_all(phrases_in(link))
}

test "an escape counts if it was typed as one, or if a topic would show it as one" {
  expect phrases_in("https://a.example/ma%6e\u{303}ana").has("mañana")
  expect phrases_in("https://a.example/vile{each("％２０", "%2\u{200b}0")}insult")
    .has("vile insult")
}
