import time
import server/scenarios { anonymous, move_clock, wait }
import ./scenes {
  all_post, delete, ids_in, keep_out, open, post, put, reader_after, reader_of, sign_up, topics_of,
  with_server,
}

test "a topic opens to the posts that have its words in one clause, in the order saved"
    with scenarios {
  with_server(() => {
    (reader, authors) = reader_of(["ann", "bo", "cy"])
    _ = post(authors[0], "solar eclipse")
    wait(6h)
    ids = [2, 0, 1, 2].map(at => post(authors[at], "A #Solar-eclipse!"))
    for text in ["solar, eclipse", "solar eclipses", "l'solar eclipse"] {
      _ = post(authors[0], text)
    }

    for outsider in [reader, sign_up("di")] { _ = post(outsider, "solar eclipse") }

    reply = open(reader, "“SOLAR  eclipse”?")
    expect ids_in(reply) == ids and reply.json_at("next") == "null"
    expect reply.json_at("items.0") == reader.get("/topics").json_at("topics.0.earliest")
    expect ids_in(open(reader, "a")) == ids
    expect open(reader, "moon").body == `{"items":[],"next":null}`
  })
}

test "a link opens to its posts in pages, and a piece of it to none" with scenarios {
  with_server(() => {
    (reader, authors) = reader_of(["ann", "bo", "cy", "di", "ed"])
    (typed, shown) = ("https://a.example/Big%20News", "https://a.example/big%20news")
    ids = [0, 1, 2, 0].map(at => post(authors[at], typed))
    wait(1h)
    expect topics_of(reader) == ["{shown} 3"]
    whole = open(reader, shown)
    expect ids_in(whole) == ids
    for at in 0..4 { expect whole.text_at("items.{at}.text") == typed }

    first = open(reader, shown, "&limit=3")
    last = open(reader, shown, "&limit=3&from={first.text_at("next")}")
    expect ids_in(first) == ids[..3] and ids_in(last) == ids[3..]
    expect last.json_at("next") == "null"
    expect ids_in(open(reader, "example")).is_empty()
  })
}

test "a phrase opens as it's shown, however odd or long it is" with scenarios {
  typed = each(
    "St Patrick’s Day",
    "東京でネタバレOK",
    "one small step ".repeat(18),
    "https://a.example/?q=a+b&r=%2B™#top",
    "https://a.example/../\u{0}\u{1b}\u{7f}x",
    "https://a.example/cafe´s",
    "https://a.example/か゛き",
    "https://a.example/1\u{200b}\u{20e3}x",
    "x{"\u{f77}".repeat(279)}",
    "http://{"\u{1d160}".repeat(272)}x",
  )

  with_server(() => {
    reader = reader_after([typed, typed, typed])
    shown = reader.get("/topics").text_at("topics.0.phrase")
    expect ids_in(open(reader, shown)).size == 3
  })
}

test "a phrase of common words opens, though it's never a topic" with scenarios {
  with_server(() => {
    (reader, authors) = reader_of(["ann", "bo", "cy", "di", "ed", "flo"])
    all_post(authors[..3], "Will Smith")
    ids = authors[3..].map(author => post(author, "Me too"))
    expect topics_of(reader) == ["smith 3"]
    expect ids_in(open(reader, "me too")) == ids
  })
}

test "two links that only differ until they're read again each open to their own posts"
    with scenarios {
  with_server(() => {
    (reader, authors) = reader_of(["ann", "bo", "cy"])
    ids = ["https://cafe´s", "https://cafés"].map(
      typed => authors.map(author => post(author, typed))
    )
    for at in 0..2 {
      expect ids_in(open(reader, reader.get("/topics").text_at("topics.{at}.phrase"))) == ids[at]
    }

    expect ids_in(open(reader, "(HTTPS://cafe\u{301}s)")) == ids[1]
  })
}

test "pages neither skip nor repeat a post when others come and go" with scenarios {
  with_server(() => {
    (reader, authors) = reader_of(["ann"])
    var ids = List.filled_by(3, _ => post(authors[0], "eclipse"))
    next = open(reader, "eclipse", "&limit=2").text_at("next")
    for id in ids[..2] { delete(authors[0], "/posts/{id}") }
    ids.push(post(authors[0], "eclipse"))

    last = open(reader, "eclipse", "&limit=2&from={next}")
    expect ids_in(last) == ids[2..] and last.json_at("next") == "null"
    expect ids_in(open(reader, "eclipse", "&from=no-cursor")) == ids[2..]
  })
}

test "posts of one time are in the order saved, even across pages" with scenarios {
  with_server(() => {
    (reader, authors) = reader_of(["ann", "bo", "cy"])
    move_clock(-30s)  // The store's clock stands still until this one has caught up.
    ids = [2, 0, 1, 0].map(at => post(authors[at], "eclipse"))
    wait(1m)

    first = open(reader, "eclipse", "&limit=2")
    last = open(reader, "eclipse", "&limit=2&from={first.text_at("next")}")
    expect ids_in(first) + ids_in(last) == ids
    story = scenes.stories_of(reader)[0]
    expect story.start == story.end and story.earliest.id == ids[0]
  })
}

test "opening includes both ends of its times" with scenarios {
  with_server(() => {
    reader = reader_after(["eclipse"])
    at = time.parse(open(reader, "eclipse").text_at("items.0.posted_at")) else panic("a time")
    wait(100h)
    for (start, end, count) in [
      (at, at, 1),
      (at, at + 72h, 1),
      (at - 72h, at, 1),
      (at + 1us, at + 1h, 0),
      (at - 1h, at - 1us, 0),
    ] {
      expect ids_in(open(reader, "eclipse", "&start={start}&end={end}")).size == count
    }
  })
}

test "the times that are opened may have an offset from UTC" with scenarios {
  with_server(() => {
    reader = reader_after(["eclipse"])
    sent = open(reader, "eclipse").text_at("items.0.posted_at")
    at = time.parse(sent) else panic("a time")
    for (on_clock, count) in [(time.format(at + 1h), 1), (sent, 0)] {
      zoned = on_clock.replace("Z", "+01:00").percent_encode()
      expect ids_in(open(reader, "eclipse", "&start={zoned}&end={zoned}")).size == count
    }
  })
}

test "a muted or suppressed phrase opens to nothing, and its posts are in no other list"
    with scenarios {
  with_server(() => {
    reader = reader_after(["harbour fire", "harbour"])
    keep_out(reader, "fire")
    expect ids_in(open(reader, "fire")).is_empty()
    expect ids_in(open(reader, "harbour")).size == 1
  })
}

test "opening gets 400 for a bad phrase or bad times, and 401 for a stranger" with scenarios {
  with_server(() => {
    reader = sign_up("reader")
    expect reader.get("/topic-posts").status() == 400
    for phrase in ["", "!!!", "solar, eclipse", "see https://a.example", "http://a http://b"] {
      expect open(reader, phrase).status() == 400
    }

    start = "&start=2027-03-01T00:00:00.000Z"
    for rest in [
      start,
      "&end=2027-03-01T00:00:00.000Z",
      "{start}&end=2027-03-04T00:00:00.001Z",
      "{start}&end=2027-02-28T23:59:59.999Z",
      "{start}&end=tomorrow",
      "&start=&end=",
      "&limit=0",
      "&limit=201",
    ] {
      expect open(reader, "eclipse", rest).status() == 400
    }

    expect open(reader, "eclipse", "{start}&end=2027-03-04T00:00:00.000Z").status() == 200
    expect open(anonymous(), "eclipse").status() == 401
  })
}

test "a reader may open 60 pages a minute, and still ask for topics" with scenarios {
  with_server(() => {
    reader = sign_up("reader")
    expect open(reader, "!!!").status() == 400
    for _ in 0..60 { expect open(reader, "eclipse").status() == 200 }
    expect open(reader, "eclipse").status() == 429
    expect reader.get("/topics").status() == 200
    expect open(sign_up("ann"), "eclipse").status() == 200
  })
}
