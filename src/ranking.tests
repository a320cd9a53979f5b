import ./counted { PastPost }
import ./samples { ranked, recent_posts }
import ./wording { Wording }

// Returns a history in which each text is another author's post of a week ago, made twice.
fn last_week(texts: [Str]) -> List<List<PastPost>> {
  texts.map(text => List.filled(2, PastPost { day: 7, wording: Wording(text) }))
}

test "a habit is discounted, along with its fragments" {
  greeting = ["a b c d e: happy friday"]
  expect ranked(recent_posts(greeting)) == ["happy friday 5/0"]
  expect ranked(recent_posts(greeting), last_week(["Happy Friday!", "happy friday all"])).is_empty()
}

test "an author counts once toward a day's habit" {
  expect ranked(recent_posts(["a b c d e: eclipse"]), last_week(["eclipse eclipse"]))
    == ["eclipse 5/1"]
}

test "a new phrase of usual words rises" {
  expect ranked(recent_posts(["a b c: coffee shortage"]), last_week(["coffee", "shortage"]))
    == ["coffee shortage 3/0"]
}

test "a fragment that only rises inside two unrelated phrases is left out" {
  lines = ["a b c: red panda", "d e f: red wedding", "g h: red"]
  expect ranked(recent_posts(lines)) == ["red panda 3/0", "red wedding 3/0"]
}

test "a fragment is left out if one phrase has three quarters of its authors" {
  expect ranked(recent_posts(["a b c: solar eclipse", "d: solar"])) == ["solar eclipse 3/0"]
}

test "a fragment stays if it rises by itself, or gathers more authors to one phrase" {
  expect ranked(recent_posts(["a b c: solar eclipse", "d e f: lunar eclipse", "g h i: eclipse"]))[0]
    == "eclipse 9/0"
  expect ranked(recent_posts(["a b c: solar eclipse", "d e: eclipse"]))[0] == "eclipse 5/0"
}

test "the furthest above its threshold comes first, and then the longest" {
  lines = ["a b c d e: coffee", "a b c d: tea", "a b c d: zebra crossing", "a b c d e: yak"]
  expect ranked(recent_posts(lines), last_week(["coffee"]))
    == ["yak 5/0", "zebra crossing 4/0", "tea 4/0", "coffee 5/1"]
}
