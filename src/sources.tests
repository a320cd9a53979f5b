// Reposted posts that have phrases of their own aren't made one topic by what they have in common.
import server/scenarios { TestClient }
import ./scenes {
  followed_by, ids_in, open, post, repost, sign_up, stories_in_full, topics_in_full, with_server,
}

// Zed posts each text, and that many other members repost it. The reader follows just those.
fn reader_of_reposts(texts: [(Str, Int)]) -> TestClient {
  (reader, zed) = (sign_up("reader"), sign_up("zed"))
  for at, (text, reposters) in texts {
    id = post(zed, text)
    for number in 0..reposters { _ = repost(followed_by(reader, "member{at}-{number}"), id) }
  }

  reader
}

const fire =
  "The harbour caught fire last night. Two boats sank, nobody was hurt, and the ferry is cancelled."

test "one reposted post doesn't swallow another" with scenarios {
  with_server(() => {
    reader = reader_of_reposts([(fire, 6), ("Our team won the cup last night!", 5)])
    expect topics_in_full(reader) == [
      "harbour caught fire last night + ferry is cancelled + nobody was hurt + two boats sank 6",
      "team won the cup last night 5",
    ]

    expect stories_in_full(reader) == topics_in_full(reader)
    expect ids_in(open(reader, "last night")).size == 11
  })
}

test "a phrase that they share stays, with all its authors, once it rises without them"
    with scenarios {
  with_server(() => {
    reader = reader_of_reposts([("BREAKING: harbour fire", 4), ("BREAKING: rail strike", 3)])
    for name in ["ann", "bo", "cy"] {
      expect topics_in_full(reader) == ["harbour fire 4", "rail strike 3"]
      _ = post(followed_by(reader, name), "Breaking!")
    }

    expect topics_in_full(reader) == ["breaking + harbour fire + rail strike 10"]
  })
}

test "it also stays if only one of them has a phrase of its own" with scenarios {
  with_server(() => {
    reader = reader_of_reposts([("Earthquake!", 4), ("Earthquake! Bridge closed.", 3)])
    expect topics_in_full(reader) == ["earthquake + bridge closed 7"]
  })
}
