// For topics, a link is one word.
import server/scenarios { day, wait }
import ./samples { Line, posts_from, topics_in, videos, yesterday }
import ./scenes { post, reader_after, reader_of, topics_of, with_server }

test "different videos on one site are no topic" with scenarios {
  with_server(() => { expect topics_of(reader_after(videos)) == [] })
}

test "the date in different links is no topic" with scenarios {
  with_server(() => {
    reader = reader_after([
      "budget https://a.example/2027/01/08/budget",
      "football https://b.example/2027/01/08/match",
      "recipe https://c.example/2027/01/08/soup",
    ])

    expect topics_of(reader) == []
  })
}

test "a piece of a link isn't related to a topic" with scenarios {
  with_server(() => {
    reader = reader_after([
      "Harbour fire https://a.example/1",
      "Harbour fire https://b.example/2",
      "Harbour fire https://c.example/3",
    ])

    expect topics_of(reader) == ["harbour fire 3"]
    expect reader.get("/topics").json_at("topics.0.related") == "[]"
  })
}

test "one link from three authors is a topic, whatever stands around it" with scenarios {
  with_server(() => {
    reader = reader_after([
      "wow https://news.example/2027/cars",
      "Finally (HTTPS://news.example/2027/cars).",
      "bad idea:https://news.example/2027/cars/",
    ])

    expect topics_of(reader) == ["https://news.example/2027/cars 3"]
    reply = reader.get("/topics")
    expect reply.json_at("topics.0.related") == "[]"
    expect reply.text_at("topics.0.representative.author") == "ann"
    expect reply.text_at("topics.0.earliest.author") == "ann"
  })
}

test "no phrase runs across a link" with scenarios {
  with_server(() => {
    reader = reader_after([
      "solar https://a.example/1 eclipse",
      "solar https://b.example/2 eclipse",
      "solar https://c.example/3 eclipse",
    ])

    expect topics_of(reader) == ["eclipse 3"]
    expect reader.get("/topics").json_at("topics.0.related") == `["solar"]`
  })
}

test "a piece of a link is no habit" with scenarios {
  with_server(() => {
    (reader, authors) = reader_of(["ann", "bo", "cy", "di"])
    _ = post(authors[0], "https://a.example/eclipse")
    wait(day)
    for author in authors[1..] { _ = post(author, "eclipse") }
    expect topics_of(reader) == ["eclipse 3"]
    expect reader.get("/topics").int_at("topics.0.usual_authors") == 0
  })
}

// What a generated post is made of. `plain` has an ordinary word, alone in its clause, in place of
// the link. The links' pieces are the other words, and one link is the start of another.
table Token | typed: Str                             | plain: Str {
  red       | "red"                                  | "red"
  panda     | "panda"                                | "panda"
  filler    | "the"                                  | "the"
  no_link   | "https://"                             | "https,"
  dated     | "http://zoo.example/2027/01?red=panda" | ", link1,"
  page      | "https://zoo.example/red"              | ", link2,"
  bracketed | "(HTTPS://Zoo.example/RED/)."          | ", link2,"
  attached  | "pandahttps://zoo.example/red"         | "panda, link2,"
  subpage   | "https://zoo.example/red-panda"        | ", link3,"
}

// These are in alphabetical order both ways, so ties are settled alike.
table plain_word_for(phrase: Str) -> Str {
  "http://zoo.example/2027/01?red=panda" => "link1"
  "https://zoo.example/red"              => "link2"
  "https://zoo.example/red-panda"        => "link3"
  else                                   => phrase
}

// Each topic's phrases, its authors, its usual authors and its representative post.
type Shown = (List<Text>, Size, Size, Size)

// Each of `past` is another author's post of yesterday.
fn topics_when(lines: [Line<Token>], past: [List<Token>], write: fn(Token) -> Text) -> List<Shown> {
  recent = posts_from(lines, write)
  history = yesterday(past.map(tokens => tokens.map(token => write(token)).join(" ")))
  topics_in(recent, history).map(topic => {
    phrases = topic.phrases.map(phrase => Text(plain_word_for(phrase.text)))
    (phrases, topic.authors(recent), topic.usual, topic.representative(recent))
  })
}

test "topics are the same as if each link were a word of its own, alone in its clause" (
  lines: List<Line<Token>>,
  past: List<List<Token>>,
) {
  for habits in [past.first_items(0), past.first_items(1), past] {
    expect topics_when(lines, habits, token => Text(token.typed))
      == topics_when(lines, habits, token => Text(token.plain))
  }
}
