// Reposted posts that have phrases of their own aren't made one topic by what they have in common.
import random { Rng }
import server/scenarios { TestClient }
import ./samples { ranked, recent_posts, recent_reposts, shown, topics_in, yesterday }
import ./scenes {
  followed_by, ids_in, open, post, repost, sign_up, stories_in_full, topics_in_full, with_server,
}

// Zed posts each text, and that many other members repost it. The reader follows just those.
fn reader_of_reposts(texts: [(Str, Int)]) -> TestClient {
  (reader, zed) = (sign_up("reader"), sign_up("zed"))
  for at, (text, reposters) in texts {
    id = post(zed, text)
    for number in 0..reposters { _ = repost(followed_by(reader, "member{at}-{number}"), id) }
  }

  reader
}

const fire =
  "The harbour caught fire last night. Two boats sank, nobody was hurt, and the ferry is cancelled."

test "one reposted post doesn't swallow another" with scenarios {
  with_server(() => {
    reader = reader_of_reposts([(fire, 6), ("Our team won the cup last night!", 5)])
    expect topics_in_full(reader) == [
      "harbour caught fire last night + ferry is cancelled + nobody was hurt + two boats sank 6",
      "team won the cup last night 5",
    ]

    expect stories_in_full(reader) == topics_in_full(reader)
    expect ids_in(open(reader, "last night")).size == 11
  })
}

test "a phrase that reposted posts share stays, with all its authors, once it rises without them"
    with scenarios {
  with_server(() => {
    reader = reader_of_reposts([("BREAKING: harbour fire", 4), ("BREAKING: rail strike", 3)])
    for name in ["ann", "bo", "cy"] {
      expect topics_in_full(reader) == ["harbour fire 4", "rail strike 3"]
      _ = post(followed_by(reader, name), "Breaking!")
    }

    expect topics_in_full(reader) == ["breaking + harbour fire + rail strike 10"]
  })
}

test "a phrase that two reposted posts share stays if only one has a phrase of its own"
    with scenarios {
  with_server(() => {
    reader = reader_of_reposts([("Earthquake!", 4), ("Earthquake! Bridge closed.", 3)])
    expect topics_in_full(reader) == ["earthquake + bridge closed 7"]
  })
}

const two_alerts = ["a b c: breaking, fire", "d e f: breaking, strike"]

test "an original is one post with its reposts, but a copy is another" {
  var recent = recent_reposts(two_alerts)
  recent[0] = CountedPost { ..recent[0], id: recent[1].source(), original: none }
  expect ranked(recent) == ["fire 3/0", "strike 3/0"]
  recent[0].id = "a copy"
  expect ranked(recent) == ["breaking 6/0", "fire 3/0", "strike 3/0"]
}

test "a phrase that reposted posts share has to rise above its habit without them" {
  recent = recent_reposts(two_alerts)
  expect ranked(recent + recent_posts(["w x y z: breaking"]), yesterday(["breaking"]))
    == ["fire 3/0", "strike 3/0"]
  expect ranked(recent + recent_posts(["a w x y z: breaking"]), yesterday(["breaking"]))[0]
    == "breaking 10/1"
}

test "a habit is no phrase of a post's own" {
  expect ranked(recent_reposts(two_alerts), yesterday(["fire"])) == ["breaking 6/0", "strike 3/0"]
}

test "a fragment doesn't give way to a phrase that has itself given way" {
  recent = recent_reposts(["a b c d e: last night, fire", "f g h i j: last night, cup"])
  expect ranked(recent + recent_posts(["x y z: night"])) == ["night 13/0", "cup 5/0", "fire 5/0"]
}

test "a long phrase can be a reposted post's own" {
  lines = ["a b c d: v w x y z", "e f g: u v w x y", "h i j: w x y z zed"]
  expect shown(recent_reposts(lines)) == ["v w x y z 4", "u v w x y 3", "w x y z zed 3"]
}

const everyday_words = ["last", "night", "breaking", "news", "the", ","]

fn small_talk(edit rng: Rng) -> Text {
  List.filled_by(rng.below(7), _ => everyday_words[rng.below(everyday_words.size)]).join(" ")
}

// The same members may repost several of them, and two others join in the small talk.
test "each reposted post with a subject of its own is a topic, whatever else they share" (
  seed: u64,
) {
  var rng = random.new(seed), members = ["a", "b", "c", "d", "e", "f", "g", "h"]
  lines = List.filled_by(2 + rng.below(4), at => {
    rng.shuffle(edit members)
    reposters = members[..3 + rng.below(4)].join(" ")
    "{reposters}: {small_talk(edit rng)} subject{at} {small_talk(edit rng)}"
  })

  recent =
    recent_reposts(lines.map(line => line[..])) + recent_posts(["y z: {small_talk(edit rng)}"])
  found = topics_in(recent)
  about = found.map(topic => {
    Set.of(topic.phrases[0].posts.filter_map(post => recent[post].original?.key.2))
      .keys()
      .join(" and ")
  })

  expect about.sorted() == lines.sorted()
}
