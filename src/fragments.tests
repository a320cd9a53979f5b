import random { Rng }
import server/scenarios
import ./originals { Original }
import ./plain { Said }
import ./samples { address, ranked, recent_posts, shown, yesterday }
import ./scenes { followed_by, post, reader_after, stories_in_full, topics_in_full, with_server }
import ./wording { Wording }

test "a fragment is left out if one phrase has three quarters of its authors" {
  expect ranked(recent_posts(["a b c: solar eclipse", "d: solar"])) == ["solar eclipse 3/0"]
}

test "a fragment that only rises inside two unrelated phrases is left out" {
  lines = ["a b c: red panda", "d e f: red wedding", "g h: red"]
  expect ranked(recent_posts(lines)) == ["red panda 3/0", "red wedding 3/0"]
}

test "a fragment stays if it rises by itself, or gathers more authors to one phrase" {
  expect ranked(recent_posts(["a b c: solar eclipse", "d e f: lunar eclipse", "g h i: eclipse"]))[0]
    == "eclipse 9/0"
  expect ranked(recent_posts(["a b c: solar eclipse", "d e: eclipse"]))[0] == "eclipse 5/0"
}

test "a fragment gives way to a phrase of five words that has three quarters of its authors"
    with scenarios {
  with_server(() => {
    reader = reader_after([address, address, address, "state of the union"])
    expect topics_in_full(reader) == ["{address} 3"] and stories_in_full(reader) == ["{address} 3"]
    _ = post(followed_by(reader, "ed"), "state of the union")
    expect topics_in_full(reader) == ["state of the union + {address} 5"]
  })
}

test "a fragment gives way to a long phrase even if each of its parts has more authors than the whole" {
  lines = ["a b c: {address}"[..], "d: state of the union", "e: union address"]
  expect shown(recent_posts(lines)) == ["union + {address} 5"]
}

test "a fragment doesn't give way to a long phrase that gives way itself, or doesn't rise" {
  lines = ["a b c d e f g h i: u v w x y z", "j k l: u v w x y", "m n o p: u v w x"]
  expect shown(recent_posts(lines)) == ["u v w x + u v w x y z 16"]
  expect shown(recent_posts(["a b c d: u v w x y", "e: u v w x"]), yesterday(["u v w x y"]))
    == ["u v w x 5"]
}

test "a long phrase is one of the two inside which a single word rises" {
  lines = ["a b c: red panda cub born today", "d: red panda cub born", "e f g: red wedding"]
  expect shown(recent_posts(lines)) == ["red panda cub born today 3", "red wedding 3"]
}

fn any_run(edit rng: Rng, words: [Text]) -> List<Text> {
  copy words[rng.below(words.size)..].first_items(1 + rng.below(words.size))
}

test "a saying of any length is the one topic if it has three quarters of each part's authors" (
  seed: u64,
) {
  var rng = random.new(seed), lines = List<Text>()
  (size, authors) = (2 + rng.below(40), 3 + rng.below(10))
  words = List.filled_by(size, at => {
    if 0 < at < size - 1 and rng.below(2) == 0 { "the" } else { "w{at}" }
  })

  for author in 0..authors { lines.push("a{author}: {words.join(" ")}") }

  // The others have some of its parts, but never all of it.
  for author in 0..authors / 3 {
    cut = 1 + rng.below(size - 1)
    parts = [any_run(edit rng, words[..cut]), words[..cut], words[cut..]]
    lines.push(
      "b{author}: {parts.first_items(1 + rng.below(3)).map(part => part.join(" ")).join(", ")}"
    )
  }

  expect shown(recent_posts(lines.map(line => line[..]))) == ["{words.join(" ")} {authors}"]
}

const few_words: List<Text> = ["ha", "the", "hat", "of", "red", "zoo", "cub"]

// Long runs of two sayings, which may repeat themselves. Some are reposted, and some are habits.
fn echoes(seed: u64) -> List<Said> {
  var rng = random.new(seed), posts = List<Said>()
  variety = 1 + rng.below(few_words.size)
  sayings = List.filled_by(2, _ => {
    List.filled_by(5 + rng.below(8), _ => few_words[rng.below(variety)])
  })

  for _ in 0..2 + rng.below(7) {
    clauses = List.filled_by(1 + rng.below(2), _ => {
      saying = sayings[rng.below(2)]
      copy saying[rng.below(3)..saying.size - rng.below(3)]
    })

    (first, is_reposted, is_past) = (posts.size, rng.below(2) == 0, rng.below(12) == 0)
    for _ in 0..if is_past { 1 } else { 1 + rng.below(5) } {
      posts.push(Said {
        id: "{posts.size}",
        author: if is_past { "old{first}" } else { "a{rng.below(16)}" },
        hours_ago: if is_past { 24 } else { 0 },
        clauses,
        source: if is_reposted { first } else { posts.size },
      })
    }
  }

  posts
}

fn Said.typed(self) -> Text { @clauses.map(clause => clause.join(" ")).join(", ") }

test "long phrases that overlap and repeat themselves agree with the plain version" (seed: u64) {
  posts = echoes(seed)
  recent = posts.filter(said => said.hours_ago == 0).map(said => CountedPost {
    id: said.id,
    author: said.author,
    posted_at: Moment.epoch(),
    text: said.typed(),
    wording: Wording(said.typed()),
    original: Original { key: ("zed", Moment.epoch(), "{said.source}"), author: "zed" },
  })

  past = posts.filter(said => said.hours_ago > 0).map(said => said.typed())
  expect shown(recent, yesterday(past))
    == plain.topics_among(posts).map(topic => "{topic.phrases.join(" + ")} {topic.authors}")
}
