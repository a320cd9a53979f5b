fn found(phrases: [Text], typed: Str) -> List<Size> { Lexicon(phrases).matches(Wording(typed)) }

test "only whole words in one clause match" {
  expect found(["red panda"], "a Red Panda, a red panda") == [0, 0]
  expect found(["red panda"], "red, panda, red pandas, bored panda, red").is_empty()
}

test "phrases that overlap are all found, whichever was listed first" {
  expect found(["a b c", "a", "b c"], "a b c") == [1, 0, 2]
  expect found(["a", "a b c", "b c"], "a b c") == [0, 1, 2]
}

test "a mention may begin after any apostrophe, where a match can't" {
  phrase = each("hui", "aujourd'hui", "hui à l'aube", "aube", "s")
  typed = "Jusqu'aujourd’hui à l'aube's"
  expect Lexicon([phrase]).is_mentioned_in(Wording(typed)) and found([phrase], typed).is_empty()
  expect not Lexicon(["aujourd", "à aube", "ui"]).is_mentioned_in(Wording(typed))
}
