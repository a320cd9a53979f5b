import ./samples { recent_posts }

fn shared(lines: [Str]) -> List<Text> {
  shared_by(recent_posts(lines)).short.map(phrase => phrase.text).sorted()
}

test "a phrase takes three authors, however often fewer repeat it" {
  expect shared(["ann bo ann bo: eclipse eclipse"]).is_empty()
  expect shared(["ann bo: eclipse", "cy: Eclipse!"]) == ["eclipse"]
  expect shared([]).is_empty()
}

test "a phrase lists each of its posts once" {
  recent = recent_posts(["ann bo: eclipse, eclipse", "cy: lunch", "cy ann: an eclipse"])
  expect shared_by(recent).short == [Phrase { text: "eclipse", posts: [0, 1, 3, 4] }]
  expect count_authors(recent, [0, 1, 3, 4]) == 3
}

test "a filler may only be inside a phrase" {
  expect shared(["ann bo cy: the bank of england is"]) == ["bank", "bank of england", "england"]
}

test "a phrase stays inside its clause" {
  expect shared(["ann bo cy: solar, eclipse"]) == ["eclipse", "solar"]
}

test "a short phrase has at most four words" {
  found = shared(["ann bo cy: one two three four five"])
  expect found.size == 14 and found.has("two three four five")
}

test "of the long phrases, each set of posts has just its longest" {
  lines = ["a b c: so u v w x y z is", "d: u v w x y", "e: v w x y z", "f f g: k l m n o"]
  expect shared_by(recent_posts(lines)).long.map(phrase => (phrase.text, phrase.posts)).sorted()
    == [("u v w x y", [0, 1, 2, 3]), ("u v w x y z", [0, 1, 2]), ("v w x y z", [0, 1, 2, 4])]
}

test "the example in long.stet has the phrases that it says" {
  recent = recent_posts([
    "ann bo cy: big harbour fire closes east bridge tonight",
    "di: big harbour fire closes east bridge",
    "ed flo gus: big harbour fire closes ferry port",
    "hal: harbour fire closes east bridge",
  ])

  expect shared_by(recent).long == [
    Phrase { text: "big harbour fire closes east bridge tonight", posts: [0, 1, 2] },
    Phrase { text: "big harbour fire closes east bridge", posts: [0, 1, 2, 3] },
    Phrase { text: "big harbour fire closes ferry port", posts: [4, 5, 6] },
    Phrase { text: "harbour fire closes east bridge", posts: [0, 1, 2, 3, 7] },
  ]
  expect shared_by(recent[..7]).long == shared_by(recent).long[..3]
}

fn widest(phrase: Str, lines: [Str]) -> Text {
  recent = recent_posts(lines)
  Phrase { text: phrase, posts: List.filled_by(recent.size, at => Size(at)) }.widened(recent).text
}

test widest {
  "sun", ["a: so red sun of may is", "b: so red sun of may is"] => "red sun of may"
  "sun", ["a: red sun of may", "b: bred sun of mayday"]         => "sun"
  "sun", ["a: red sun sets", "b: red sun sets", "c: red sun"]   => "red sun"
  "sun", ["a: red, sun, sets", "b: red, sun, sets"]             => "sun"
  "sun", ["a: sunset, red sun, pale sun", "b: red sun"]         => "red sun"
  "京", ["a: 東京で", "b: 東京は"]                              => "東 京"
}

expect Phrase { text: "a b c", posts: [] }.fragments() == ["a", "b", "c", "a b", "b c"]
