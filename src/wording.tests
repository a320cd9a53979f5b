import ./scraps { chars_with, Scrap, typed_from }

fn of(typed: Str) -> Text { Wording(typed).text }

test "case, style and invisible characters make no difference" {
  expect of("Solar ECLIPSE") == "solar eclipse"
  expect of("ｓｏｌａｒ 𝐞𝐜𝐥𝐢𝐩𝐬𝐞") == "solar eclipse"
  expect of("so\u{200b}lar e\u{ad}clipse") == "solar eclipse"
  expect of("cafe\u{301} Straße") == of("CAFÉ STRASSE")
}

test "punctuation ends a clause, but a hyphen, a hash or a quote doesn't" {
  expect of("  Look, up!\nThe sun 🌞 is gone... ") == "look\nup\nthe sun\nis gone"
  expect of(`a "so-called" #eclipse by @ann`) == "a so called eclipse by ann"
  expect of("?! 🌞") == ""
}

test "a sign ends a clause, even if Unicode spells it with letters" {
  expect of("Squid Game™ finale") == "squid game\nfinale"
  expect of("1\u{fe0f}\u{20e3} wake 2\u{20e3} eat") == "wake\neat"
  expect of("1½ hours") == "1\nhours"
  expect of("محمدﷺ") == "محمد"
  expect of("ⓈⓊⓂⓄ CO₂ ﬁnal Ⅶ") == "sumo co2 final vii"
}

test "every emoji ends a clause, and is no word" {
  emoji = chars_with("Emoji").map(char => {
    if char is '0'..='9' | '#' | '*' { "{char}\u{fe0f}\u{20e3}" } else { "{char}\u{fe0f}" }
  })

  expect emoji.filter(each => of("x{each}y") != "x\ny") == []
}

test "no symbol changes the words beside it, unless it's one letter or digit in another style" {
  symbols = ["Symbol", "Punctuation", "Other_Number"].flat_map(kind => chars_with(kind))
  unstyled = symbols.filter(char => {
    plain = unicode.nfkc("{char}").char_list()
    not (plain.size == 1 and (unicode.is_letter(plain[0]) or plain[0].is_digit()))
  })

  expect unstyled.filter(char => of("x{char} {char}y").words().list() != ["x", "y"]) == []
}

test "every letter is the same word in either case, apart from the dotless ı" {
  cased = chars_with("Cased")
  expect cased.filter(char => of("{char}") != of("{unicode.lower_char(char)}")) == []
  expect cased.filter(char => of("{char}") != of("{unicode.upper_char(char)}")) == ['ı']
}

test "İ and an i with a dot added are a plain i, in a word or a link, and under any accent" {
  dotted = each("İ", "I\u{307}", "i\u{307}", "ｉ\u{200b}\u{307}")
  changed = chars_with("Nonspacing_Mark").filter(mark => {
    of("x{dotted}{mark} https://{dotted}{mark}") != of("xi{mark} https://i{mark}")
  })

  expect changed == []
}

test "a dot above any letter but a plain i is an accent" {
  expect of("Żubr j\u{307} ı\u{307} í\u{307}") == "żubr j\u{307} ı\u{307} í\u{307}"
}

test "contractions and numbers stay whole, and a possessive is split off" {
  expect of("Don’t miss Lisbon's 6.5, o'shea") == "don't miss lisbon 's 6.5\no'shea"
  expect display(of("St Patrick's Day")) == "st patrick's day"
}

test "a script without spaces is split into letters, and shown joined" {
  expect of("東京で地震 now") == "東 京 で 地 震 now"
  expect display("東 京 で 地 震 now") == "東京で地震 now"
}

test "every katakana joins a run of katakana, and no other letter or digit does" {
  set_time_limit(120s)
  var wrong = List<Char>()
  for char in ["Letter", "Decimal_Number", "Letter_Number"].flat_map(kind => chars_with(kind)) {
    alone = of("{char}")
    if alone.is_empty() { continue }
    is_katakana = alone.chars.all(each => unicode.script(each) is :katakana or each == 'ー')
    gap = if is_katakana { "" } else { " " }
    if of("ア{char}ア").replace("\n", " ") != "ア{gap}{alone}{gap}ア" { wrong.push(char) }
  }

  // Folding begins these two vowels with a mark, and a mark stays on whatever letter it follows.
  expect wrong == ['\u{e33}', '\u{eb3}']
}

test "katakana keeps its marks, and ends at an apostrophe or a number, but not in a link" {
  expect of("ﾈﾀﾊﾞﾚOK スーパー6.5 アイヌㇷ\u{309a}x")
    == "ネタバレ ok スーパー 6.5 アイヌㇷ\u{309a} x"
  expect of("Tom'sラーメン l'アニメ ア'イ ア's") == "tom 's ラーメン l アニメ ア イ ア 's"
  expect of("ア1https://a.example/ネタバレOK") == "ア 1\nhttps://a.example/ネタバレok"
}

test "a link is a clause of one word, from its scheme to its last letter or digit" {
  expect of("see HTTP://A.example/x-y?z=1#top's now") == "see\nhttp://a.example/x-y?z=1#top's\nnow"
  expect of("big news:(https://a.example/1/)... 🌞") == "big news\nhttps://a.example/1"
  expect of("seehttps://a http://b,https://c") == "see\nhttps://a\nhttp://b,https://c"
  expect of("https://https://") == "https://https"
  expect of("地震https://a.example/東京。") == "地 震\nhttps://a.example/東京"
  expect display("https://a.example/東京") == "https://a.example/東京"
}

test "any white space ends a link, and nothing else does" {
  space = each(" ", "\t", "\n", "\r", "\u{85}", "\u{a0}", "\u{2028}", "\u{3000}")
  expect of("https://a.example/{space}solar eclipse") == "https://a.example\nsolar eclipse"
  expect of("https://a.example/it´s/🌞/1") == "https://a.example/it\u{301}s/🌞/1"
}

test "a link is folded as other words are, and keeps the accents on its last letter" {
  expect of("ｈｔｔｐｓ：\u{ff0f}\u{ff0f}a.exa\u{200b}mple/Straße") == "https://a.example/strasse"
  expect of("https://a.example/हिन्दी!") == "https://a.example/हिन्दी"
}

test "a link needs a scheme, and a letter or digit after the slashes" {
  expect of("www.a.example/cars ftp://b https:/c") == "www\na\nexample\ncars ftp\nb https\nc"
  expect of("use https:// or http://?! here") == "use https\nor http\nhere"
}

test "whatever is in a link, it's one word" (before: Text, inside: Text, after: Text) {
  address = unicode.words(inside).join("")
  words = of("{before} https://a{address}/z {after}").split('\n').list()
  expect words.any(
    word => word.starts_with("https://") and word.ends_with("/z") and not word.has(' ')
  )
}

test "the words of any text are all of it, and none is empty" (typed: Text) {
  wording = Wording(typed)
  words = wording.words().map(span => Text(wording.at(span)))
  expect words.all(word => not word.is_empty())
  expect words.join(" ") == wording.text.replace("\n", " ")
}

type Piece = Int where 0 <= it < 14

const pieces: List<Text> = [
  "a",
  "s",
  "S",
  "'",
  "1",
  ".",
  " ",
  "-",
  "地",
  "ก",
  "\u{e48}",
  "\u{301}",
  "ß",
  "ア",
]

// A moderator can copy a topic's phrase in order to suppress it.
test "a phrase that's shown reads back as the same words" (chosen: List<Piece>) {
  phrase = of(chosen.map(piece => pieces[piece]).join("")).replace("\n", " ")
  expect of(display(phrase)) == phrase
}

// topic_posts_route.stet relies on this, and looks for a link just as it was sent too.
test "a clause that's shown reads back as itself, or at least as one link if it's a link" (
  scraps: List<Scrap>,
) {
  for clause in of(typed_from(scraps)).split('\n') {
    again = of(display(clause))
    if clause.has('/') {
      expect display(clause) == clause and again.has('/') and not again.has('\n')
    } else {
      expect again == clause
    }
  }
}
