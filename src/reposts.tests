// Tests reposts on the real server.
import json
import tasks
import server/scenarios { Reply, TestClient, kill, start, stored_rows, wait }
import ./scenes {
  delete, ids_in, keep_out, open, post, put, reader_of, repost, sign_up, stories_of, topics_of,
  try_post, try_repost, with_server,
}

const unknown_id = "00000000000000000000000000000000"

// The reader follows all of them but Zed.
data Cast {
  reader: TestClient,
  ann: TestClient,
  bo: TestClient,
  cy: TestClient,
  di: TestClient,
  zed: TestClient,
}

fn with_cast(scene: fn(Cast)) {
  with_server(() => {
    (reader, authors) = reader_of(["ann", "bo", "cy", "di"])
    [ann, bo, cy, di] = authors else panic("there are four authors")
    scene(Cast { reader, ann, bo, cy, di, zed: sign_up("zed") })
  })
}

// The `original` that a repost of this post should have.
fn credit_for(original: Reply) -> Text {
  json.object()
    .put("id", original.text_at("id"))
    .put("author", original.text_at("author"))
    .put("posted_at", original.text_at("posted_at"))
    .finish()
}

test "a repost is a post of its own, with its original's text and a credit" with scenarios {
  with_cast(Cast { reader, ann, zed, .. } => {
    written = try_post(zed, "Harbour fire!")
    wait(1m)
    reply = try_repost(ann, written.text_at("id"))
    expect reply.status() == 201 and reply.text_at("id") != written.text_at("id")
    expect reply.text_at("posted_at") != written.text_at("posted_at")
    expect reply.text_at("author") == "ann" and reply.text_at("text") == "Harbour fire!"
    expect reply.json_at("original") == credit_for(written)

    expect reader.get("/posts/{reply.text_at("id")}").body == reply.body
    expect reader.get("/members/ann/posts").json_at("items") == "[{reply.body}]"
    expect reader.get("/posts/{written.text_at("id")}").body == written.body
    expect not written.contains("original")
    expect not reader.get("/members/zed/posts").contains("original")
  })
}

test "a repost of a repost names the original, and outlasts the one between" with scenarios {
  with_cast(Cast { reader, ann, bo, zed, .. } => {
    written = try_post(zed, "eclipse")
    between = repost(ann, written.text_at("id"))
    last = try_repost(bo, between)
    expect last.json_at("original") == credit_for(written)

    expect zed.delete("/posts/{between}").status() == 404
    delete(ann, "/posts/{between}")
    for _ in 0..2 {
      expect reader.get("/posts/{between}").status() == 404
      for kept in [written, last] {
        expect reader.get("/posts/{kept.text_at("id")}").body == kept.body
      }

      kill()
      start([])
    }
  })
}

test "a new post has an audience, and either a text or the id of a post" with scenarios {
  with_cast(Cast { ann, zed, .. } => {
    id = post(zed, "eclipse")
    for body in [
      `{"text":"hello","repost_of":"ID","audience":"public"}`,
      `{"audience":"public"}`,
      `{"repost_of":"ID"}`,
      `{"text":null,"repost_of":"ID","audience":"public"}`,
      `{"text":"hello","repost_of":null,"audience":"public"}`,
    ] {
      expect ann.post("/posts", body.replace("ID", id)).status() == 400
    }

    expect ann.post("/posts", `{"audience":"public"}`).text_at("message") == "text: is needed"
    for bad in [unknown_id, "", id[1..], "0".repeat(60_000)] {
      expect try_repost(ann, bad).status() == 404
    }

    expect stored_rows("posts").size == 1
  })
}

test "reposts count toward the daily quota" with scenarios {
  with_cast(Cast { ann, .. } => {
    ids = List.filled_by(99, _ => post(ann, "hello"))
    _ = repost(ann, ids[0])
    expect try_repost(ann, ids[0]).status() == 409 and try_post(ann, "hello").status() == 409
  })
}

test "a repost reaches only those who may read both it and its original" with scenarios {
  (original_audience, audience) = (each("public", "approved"), each("public", "approved"))
  with_cast(Cast { reader, ann, bo, cy, di, zed } => {
    for name in ["ann", "bo", "di"] { put(zed, "/me/approved/{name}") }
    for name in ["cy", "di"] { put(ann, "/me/approved/{name}") }
    reply = try_repost(ann, post(zed, "eclipse", original_audience), audience)
    expect reply.text_at("audience") == audience

    (is_original_open, is_open) = (original_audience == "public", audience == "public")
    for (viewer, may_read) in [
      (reader, is_original_open and is_open),
      (bo, is_open),
      (cy, is_original_open),
      (di, true),
    ] {
      id = reply.text_at("id")
      expect viewer.get("/posts/{id}").status() == if may_read { 200 } else { 404 }
      expect viewer.get("/members/ann/posts").int_at("items.size") == if may_read { 1 } else { 0 }
      expect try_repost(viewer, id).status() == if may_read { 201 } else { 404 }
    }
  })
}

// How the reader comes to lose Zed's post for approved readers.
type Loss = unapproved | blocked | blocking | deleted | left

fn Loss.happen(self, cast: Cast, id: Str) {
  match self {
    :unapproved => delete(cast.zed, "/me/approved/reader")
    :blocked => put(cast.zed, "/me/blocked/reader")
    :blocking => put(cast.reader, "/me/blocked/zed")
    :deleted => delete(cast.zed, "/posts/{id}")
    :left => delete(cast.zed, "/me")
  }
}

// Returns the id of a post by Zed, which everyone else is approved to read.
fn Cast.closed_post(self, text: Str) -> Text {
  for name in ["reader", "ann", "bo", "cy", "di"] { put(@zed, "/me/approved/{name}") }
  post(@zed, text, "approved")
}

test "whoever loses a post loses its reposts, and can't tell them from no post" with scenarios {
  loss = each(Loss.all)
  with_cast(cast => {
    Cast { reader, ann, bo, .. } = cast
    original = cast.closed_post("eclipse")
    id = repost(ann, original)
    expect reader.get("/posts/{id}").status() == 200

    loss.happen(cast, original)
    expect reader.get("/posts/{id}").body == reader.get("/posts/{unknown_id}").body
    expect reader.get("/members/ann/posts").int_at("items.size") == 0
    for lost in [original, id] {
      expect try_repost(reader, lost).body == try_repost(reader, unknown_id).body
    }

    expect bo.get("/posts/{id}").status() == if loss is :deleted | :left { 404 } else { 200 }
    delete(ann, "/posts/{id}")
  })
}

test "a block between a reposter and the writer hides the repost from everyone, while it stands"
    with scenarios {
  with_cast(Cast { reader, ann, bo, cy, zed, .. } => {
    (blocker, block) = if each(true, false) {
      (zed, "/me/blocked/ann")
    } else {
      (ann, "/me/blocked/zed")
    }

    original = post(zed, "Harbour fire!")
    ids = [ann, bo, cy].map(reposter => repost(reposter, original))
    expect topics_of(reader) == ["harbour fire 3"]

    put(blocker, block)
    expect topics_of(reader) == [] and stories_of(reader) == []
    expect ids_in(open(reader, "harbour fire")) == ids[1..]
    for viewer in [reader, ann, zed] {
      expect viewer.get("/posts/{ids[0]}").body == viewer.get("/posts/{unknown_id}").body
      expect viewer.get("/members/ann/posts").int_at("items.size") == 0
      expect try_repost(viewer, ids[0]).status() == 404
    }

    delete(blocker, block)
    expect topics_of(reader) == ["harbour fire 3"]
    expect ann.get("/posts/{ids[0]}").status() == 200

    put(blocker, block)
    delete(ann, "/posts/{ids[0]}")
    delete(blocker, block)
    expect topics_of(reader) == []
  })
}

test "a repost is hidden from everyone while the writer's approval of its reposter is withdrawn"
    with scenarios {
  with_cast(cast => {
    Cast { reader, ann, zed, .. } = cast
    original = cast.closed_post("Harbour fire!")
    id = repost(ann, original)
    expect reader.get("/posts/{id}").status() == 200

    delete(zed, "/me/approved/ann")
    for _ in 0..2 {
      expect reader.get("/posts/{id}").status() == 404
      expect reader.get("/posts/{original}").status() == 200
      kill()
      start([])
    }

    put(zed, "/me/approved/ann")
    for viewer in [ann, reader] { expect viewer.get("/posts/{id}").status() == 200 }
  })
}

test "a hidden repost still uses its reposter's quota, until it's deleted by its id"
    with scenarios {
  with_cast(Cast { ann, zed, .. } => {
    original = post(zed, "hello")
    ids = List.filled_by(100, _ => repost(ann, original))
    if each(true, false) { put(zed, "/me/blocked/ann") } else { delete(zed, "/posts/{original}") }
    expect try_post(ann, "hello").status() == 409
    delete(ann, "/posts/{ids[0]}")
    _ = post(ann, "hello")
  })
}

test "reposts that race with a deletion leave nothing of the post" with scenarios {
  with_cast(Cast { reader, ann, zed, .. } => {
    id = post(zed, "eclipse")
    _ = repost(ann, id)
    expect stored_rows("posts").count(row => row.value.contains("eclipse")) == 1
    replies = simulate(only: [], () => tasks.map_index(3, at => {
      if at == 0 { zed.delete("/posts/{id}") } else { try_repost(ann, id) }
    }))

    expect replies[0].status() == 204
    made = replies[1..].filter(reply => reply.status() != 404)
    expect made.all(reply => reply.status() == 201 and reply.text_at("text") == "eclipse")
    expect reader.get("/members/ann/posts").int_at("items.size") == 0
    rows = stored_rows("posts")
    expect rows.size == 1 + made.size and not rows.any(row => row.value.contains("eclipse"))
  })
}

test "reposters are a topic's authors, and the writer is one only if followed" with scenarios {
  with_cast(Cast { reader, ann, bo, cy, zed, .. } => {
    written = try_post(zed, "Harbour fire!")
    original = written.text_at("id")
    var ids = [ann, bo].map(reposter => repost(reposter, original))
    expect topics_of(reader) == []

    ids.push(repost(cy, original))
    expect topics_of(reader) == ["harbour fire 3"]
    (topics, page) = (reader.get("/topics"), open(reader, "harbour fire"))
    expect ids_in(page) == ids
    for at in 0..3 {
      expect page.text_at("items.{at}.text") == "Harbour fire!"
      expect page.json_at("items.{at}.original") == credit_for(written)
    }

    for field in ["earliest", "representative"] {
      expect topics.json_at("topics.0.{field}") == page.json_at("items.0")
    }

    put(reader, "/me/following/zed")
    expect topics_of(reader) == ["harbour fire 4"]
    expect reader.get("/topics").text_at("topics.0.earliest.id") == original
    expect not reader.get("/topics").contains("original")
    expect not open(reader, "harbour fire", "&limit=1").contains("original")
  })
}

test "a repost counts at its own time" with scenarios {
  with_cast(Cast { reader, ann, bo, cy, di, .. } => {
    original = post(ann, "rail strike")
    wait(5h)
    ids = [bo, cy, di].map(reposter => repost(reposter, original))
    wait(90m)
    expect topics_of(reader) == ["rail strike 3"]
    expect reader.get("/topics").text_at("topics.0.earliest.id") == ids[0]

    [story] = stories_of(reader) else panic("there should be one story")
    expect (story.phrase, story.authors, story.peak_authors) == ("rail strike", 4, 4)
    expect story.earliest.id == original
    posts = story.posts(reader)
    expect posts.map(post => post.id) == [original] + ids
    expect posts.map(post => post.original?.id) == [none, original, original, original]
  })
}

test "reposts of an old post make a habit" with scenarios {
  is_habit = each(true, false)
  with_cast(cast => {
    original = post(cast.zed, "good morning")
    wait(24h * 40 - 25h)
    reposters = ["ann", "bo", "cy"].map(name => scenes.log_in(name))  // Their sessions have ended.
    if is_habit {
      for reposter in reposters { _ = repost(reposter, original) }
    }

    wait(24h)
    for reposter in reposters { _ = repost(reposter, original) }
    wait(1h)
    expect topics_of(scenes.log_in("reader")) == if is_habit { [] } else { ["good morning 3"] }
  })
}

test "nobody counts twice by reposting, whether their own post or another's" with scenarios {
  with_cast(Cast { reader, ann, bo, cy, .. } => {
    original = post(ann, "eclipse")
    for reposter in [ann, ann, bo, bo] { _ = repost(reposter, original) }
    expect topics_of(reader) == []
    _ = repost(cy, original)
    expect topics_of(reader) == ["eclipse 3"]
  })
}

// Has Ann, Bo and Cy repost the post, which makes it a topic and a story.
fn Cast.spread(self, id: Str) {
  for reposter in [@ann, @bo, @cy] { _ = repost(reposter, id) }
  expect topics_of(@reader) == ["eclipse 3"] and stories_of(@reader).size == 1
}

fn Cast.expect_no_eclipse(self) {
  expect topics_of(@reader) == [] and stories_of(@reader) == []
  expect ids_in(open(@reader, "eclipse")) == []
}

test "the circle's reposts of a reader's own post count" with scenarios {
  with_cast(cast => cast.spread(post(cast.reader, "eclipse")))
}

test "reposts of a post that the reader has lost count for nothing" with scenarios {
  loss = each(Loss.all)
  with_cast(cast => {
    original = cast.closed_post("eclipse")
    cast.spread(original)
    loss.happen(cast, original)
    cast.expect_no_eclipse()

    // Nor are they a habit on the next day.
    wait(24h)
    cast.spread(post(sign_up("flo"), "eclipse"))
  })
}

test "reposts of a muted account count for nothing, but can be read" with scenarios {
  with_cast(cast => {
    cast.spread(post(cast.zed, "eclipse"))
    put(cast.reader, "/me/muted/zed")
    cast.expect_no_eclipse()
    expect cast.reader.get("/members/ann/posts").text_at("items.0.text") == "eclipse"

    wait(24h)
    cast.spread(post(sign_up("flo"), "eclipse"))
  })
}

test "an unwanted phrase keeps reposts out, even from inside a link" with scenarios {
  with_cast(Cast { reader, ann, bo, cy, zed, .. } => {
    original = post(zed, "https://a.example/vile%20insult")
    for reposter in [ann, bo, cy] { _ = repost(reposter, original) }
    expect topics_of(reader).size == 1
    keep_out(reader, "vile insult")
    expect topics_of(reader) == []
  })
}
