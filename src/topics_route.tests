import tasks
import server/scenarios { TestClient, day, kill, move_clock, start, wait }
import ./scenes {
  all_post, delete, log_in, post, put, reader_of, sign_up, stories_of, topics_of, with_server,
}

test "a topic has its phrase, a representative post and its earliest speaker" with scenarios {
  with_server(() => {
    (reader, authors) = reader_of(["ann", "bo", "cy"])
    expect reader.get("/topics").body == `{"topics":[]}`
    first = post(authors[2], "Solar eclipse!")
    typical = post(authors[1], "Clouds over the solar eclipse")
    _ = post(authors[0], "A #solar-eclipse, and of course clouds")

    kill()
    start([])
    reply = reader.get("/topics")
    expect topics_of(reader) == ["solar eclipse 3"]
    expect reply.int_at("topics.0.usual_authors") == 0
    expect reply.text_at("topics.0.representative.id") == typical
    expect reply.text_at("topics.0.representative.text") == "Clouds over the solar eclipse"
    expect reply.text_at("topics.0.earliest.id") == first
    expect reply.text_at("topics.0.earliest.author") == "cy"

    wait(6h)
    expect topics_of(reader).is_empty()
  })
}

test "only followed accounts count, and each of them once" with scenarios {
  with_server(() => {
    (reader, authors) = reader_of(["ann", "bo"])
    stranger = sign_up("cy")
    all_post([reader, stranger], "eclipse")
    _ = tasks.map_index(20, i => post(authors[i % 2], "eclipse eclipse"))
    expect topics_of(reader).is_empty()

    put(reader, "/me/following/cy")
    expect topics_of(reader) == ["eclipse 3"]
    expect topics_of(stranger).is_empty()
  })
}

// Each of these takes Ann's post away from the reader.
type Loss = muted | phrase_muted | blocked | blocked_by | unapproved | unfollowed | deleted | left

fn lose(loss: Loss, reader: TestClient, ann: TestClient, post_id: Str) {
  match loss {
    :muted => put(reader, "/me/muted/ann")
    :phrase_muted => put(reader, "/muted-phrases/spoiler%20alert")
    :blocked => put(reader, "/me/blocked/ann")
    :blocked_by => put(ann, "/me/blocked/reader")
    :unapproved => delete(ann, "/me/approved/reader")
    :unfollowed => delete(reader, "/me/following/ann")
    :deleted => delete(ann, "/posts/{post_id}")
    :left => expect ann.call("DELETE", "/me", `{"password":"ann password"}`).status() == 204
  }
}

test "a post that the reader has lost leaves their topics exactly as if it had never been written"
    with scenarios {
  loss = each(Loss.all)
  with_server(() => {
    (reader, authors) = reader_of(["ann", "bo", "cy", "di"])
    put(authors[0], "/me/approved/reader")
    id = post(authors[0], "Spoiler alert: eclipse, clouds", "approved")
    all_post(authors[1..3], "eclipse")
    all_post(authors[3..], "eclipse, clouds")
    expect topics_of(reader) == ["eclipse 4"]
    expect reader.get("/topics").text_at("topics.0.representative.author") == "ann"

    lose(loss, reader, authors[0], id)
    reply = reader.get("/topics")
    expect topics_of(reader) == ["eclipse 3"]
    expect reply.text_at("topics.0.representative.author") == "bo"
    expect reply.text_at("topics.0.earliest.author") == "bo"
    listed = scenes.ids_in(scenes.open(reader, "eclipse"))
    expect listed.size == 3 and not listed.has(id)
    expect stories_of(reader).map(story => (story.authors, story.representative.author))
      == [(3, "bo")]
  })
}

test "a post that the reader has lost is no part of the circle's habits" with scenarios {
  loss = each(Loss.all)
  with_server(() => {
    (reader, authors) = reader_of(["ann", "bo", "cy", "di"])
    put(authors[0], "/me/approved/reader")
    id = post(authors[0], "Spoiler alert: eclipse", "approved")
    wait(day)
    all_post(authors[1..], "eclipse")
    expect topics_of(reader).is_empty() and stories_of(reader).is_empty()

    lose(loss, reader, authors[0], id)
    expect topics_of(reader) == ["eclipse 3"]
    expect stories_of(reader).map(story => story.phrase) == ["eclipse"]
  })
}

test "a weekly greeting rises only the first time, even if it comes at another hour"
    with scenarios {
  with_server(() => {
    (reader, authors) = reader_of(["ann", "bo", "cy", "di"])
    all_post(authors, "Happy Monday!")
    expect topics_of(reader) == ["happy monday 4"]

    for gap in [day * 7 - 8h, day * 7 + 8h] {
      wait(gap)
      all_post(authors, "Happy Monday!")
      expect topics_of(reader).is_empty()
    }

    all_post(authors[1..], "Happy Monday. Earthquake!")
    expect topics_of(reader) == ["earthquake 3"]
  })
}

test "a greeting rises again after four weeks, but not after one" with scenarios {
  days = each(28, 7)
  with_server(() => {
    (reader, authors) = reader_of(["ann", "bo", "cy"])
    all_post(authors, "Rabbit rabbit!")
    wait(day * days)
    all_post(authors, "Rabbit rabbit!")
    expect topics_of(reader) == if days == 28 { ["rabbit rabbit 3"] } else { [] }
    if days == 28 {
      expect reader.get("/topics").int_at("topics.0.usual_authors") == 0
    }
  })
}

// The proofs leave it to the store to give every post from a time on.
test "the oldest posts that count are still read" with scenarios {
  with_server(() => {
    (reader, authors) = reader_of(["ann", "bo", "cy"])
    all_post(authors, "eclipse")
    wait(6h - 1m)
    expect topics_of(reader) == ["eclipse 3"]

    // Two weeks make a habit, until the first is too long ago.
    wait(day * 7)
    all_post(authors, "eclipse")
    wait(day * 21 + 9h)
    all_post(authors, "eclipse")
    expect topics_of(reader).is_empty()
    wait(2m)
    expect topics_of(reader) == ["eclipse 3"]
  })
}

test "posts from a clock that was a year fast aren't rising all year" with scenarios {
  with_server(() => {
    (_, authors) = reader_of(["ann", "bo", "cy"])
    all_post(authors, "eclipse")
    move_clock(day * -365)  // This also ends every session.
    reader = log_in("reader")
    expect topics_of(reader).is_empty() and stories_of(reader).is_empty()
  })
}

test "a reader may ask for topics 60 times a minute" with scenarios {
  with_server(() => {
    reader = sign_up("reader")
    for _ in 0..60 { expect reader.get("/topics").status() == 200 }
    expect reader.get("/topics").status() == 429
    expect sign_up("ann").get("/topics").status() == 200
  })
}
