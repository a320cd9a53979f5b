// These tests run the real server on a simulated network, disk and clock.
import tasks
import server/access_test { Customer }
import server/request_search
import server/two_worlds
import ./scenes {
  delete, log_in, post, put, reader_of, repost, sign_up, topics_of, try_post, try_repost,
  with_server,
}
import server/scenarios {
  Reply, TestClient, anonymous, as_user, day, kill, start, stored_rows, wait,
}

test "a post has 1 to 280 characters and names its audience" with scenarios {
  with_server(() => {
    ann = sign_up("ann")
    expect try_post(ann, "é".repeat(280)).text_at("author") == "ann"
    expect try_post(ann, "é".repeat(281)).status() == 400
    expect try_post(ann, "").status() == 400
    expect try_post(ann, "hello", "friends").status() == 400
    expect ann.post("/posts", `{"text":"hello"}`).status() == 400
    expect try_post(anonymous(), "hello").status() == 401
  })
}

test "posts that race for the last of the daily quota don't exceed it" with scenarios {
  with_server(() => {
    ann = sign_up("ann")
    for _ in 0..99 { _ = post(ann, "hello") }
    statuses = tasks.map_index(3, _ => try_post(ann, "hello").status())
    expect statuses.sorted() == [201, 409, 409]
    wait(day)
    _ = post(ann, "hello")
  })
}

test "a post is read only by its audience, and deleted only by its author" with scenarios {
  with_server(() => {
    (ann, bo) = (sign_up("ann"), sign_up("bo"))
    (open, closed) = (post(ann, "for all"), post(ann, "for some", "approved"))
    expect bo.get("/posts/{open}").text_at("text") == "for all"
    expect bo.get("/posts/{closed}").status() == 404
    expect ann.get("/posts/{closed}").text_at("text") == "for some"
    expect bo.get("/members/ann/posts").int_at("items.size") == 1

    expect bo.delete("/posts/{open}").status() == 404
    expect ann.delete("/posts/{open}").status() == 204
    expect bo.get("/posts/{open}").status() == 404
  })
}

test "a member's posts are listed in pages, newest first" with scenarios {
  with_server(() => {
    ann = sign_up("ann")
    for text in ["one", "two", "three"] { _ = post(ann, text) }
    first = ann.get("/members/ann/posts?limit=2")
    expect first.text_at("items.0.text") == "three" and first.text_at("items.1.text") == "two"
    last = ann.get("/members/ann/posts?limit=2&from={first.text_at("next")}")
    expect last.text_at("items.0.text") == "one" and last.json_at("next") == "null"
    expect ann.get("/members/nobody/posts").status() == 404
  })
}

test "when two requests delete the same post, only one succeeds" with scenarios {
  with_server(() => {
    ann = sign_up("ann")
    id = post(ann, "hello")
    statuses = simulate(only: [], () => tasks.map_index(2, _ => ann.delete("/posts/{id}").status()))
    expect statuses.sorted() == [204, 404]
  })
}

test "each list holds a member once, and the followed can see their followers" with scenarios {
  with_server(() => {
    (ann, bo) = (sign_up("ann"), sign_up("bo"))
    for tie in ["following", "muted", "blocked", "approved"] {
      expect tasks.map(["bo", "BO", "bo"], name => ann.put("/me/{tie}/{name}", "").status())
        == [204, 204, 204]
      listed = ann.get("/me/{tie}")
      expect listed.int_at("items.size") == 1 and listed.text_at("items.0.name") == "bo"
      expect bo.get("/me/{tie}").int_at("items.size") == 0
      expect bo.get("/me/followers").int_at("items.size") == if tie == "following" { 1 } else { 0 }

      delete(ann, "/me/{tie}/bo")
      expect ann.get("/me/{tie}").int_at("items.size") == 0
      expect ann.put("/me/{tie}/ann", "").status() == 400
      expect ann.put("/me/{tie}/nobody", "").status() == 404
    }

    expect ann.put("/me/friends/bo", "").status() == 404
  })
}

test "approval opens an author's closed posts, and a block either way hides them all"
    with scenarios {
  with_server(() => {
    (ann, bo) = (sign_up("ann"), sign_up("bo"))
    (open, closed) = (post(ann, "for all"), post(ann, "for some", "approved"))
    put(bo, "/me/following/ann")
    put(bo, "/me/approved/ann")
    expect bo.get("/posts/{closed}").status() == 404
    put(ann, "/me/approved/bo")
    expect bo.get("/posts/{closed}").status() == 200

    for (blocker, path) in [(ann, "/me/blocked/bo"), (bo, "/me/blocked/ann")] {
      put(blocker, path)
      for id in [open, closed] { expect bo.get("/posts/{id}").status() == 404 }
      expect bo.get("/members/ann/posts").int_at("items.size") == 0
      delete(blocker, path)
      expect bo.get("/members/ann/posts").int_at("items.size") == 2
    }

    delete(ann, "/me/approved/bo")
    expect bo.get("/posts/{closed}").status() == 404
  })
}

test "a block leaves follows and approvals on their lists" with scenarios {
  with_server(() => {
    (ann, bo) = (sign_up("ann"), sign_up("bo"))
    put(bo, "/me/following/ann")
    put(ann, "/me/approved/bo")
    put(ann, "/me/blocked/bo")
    for list in ["followers", "approved"] {
      expect ann.get("/me/{list}").text_at("items.0.name") == "bo"
    }

    expect bo.get("/me/following").text_at("items.0.name") == "ann"
  })
}

test "a member who leaves is taken off everyone's lists" with scenarios {
  with_server(() => {
    (ann, bo) = (sign_up("ann"), sign_up("bo"))
    put(ann, "/me/following/bo")
    put(bo, "/me/approved/ann")
    delete(ann, "/me")
    expect bo.get("/me/approved").int_at("items.size") == 0
    expect scenarios.becomes_true(1m, () => stored_rows("ties").is_empty())
  })
}

test "whoever takes the name of a member who has left gets nothing that was theirs" with scenarios {
  with_server(() => {
    (ann, bo) = (sign_up("ann"), sign_up("bo"))
    for list in ["following", "approved"] { put(ann, "/me/{list}/bo") }
    closed = post(ann, "for some", "approved")
    _ = post(bo, "hello")
    expect bo.get("/posts/{closed}").status() == 200

    delete(bo, "/me")
    expect sign_up("bo").get("/posts/{closed}").status() == 404
    for path in ["/me/following", "/me/approved", "/members/bo/posts"] {
      expect ann.get(path).int_at("items.size") == 0
    }
  })
}

fn post_with_key(author: TestClient, i: Int) -> Reply {
  try_post(author.with_header("idempotency-key", "key-{i}"), "hello")
}

// This runs many times, each with a different crash, power loss or disk fault.
test "whatever fails, an acknowledged post is kept and a retry doesn't save it twice"
    with scenarios {
  with_server(() => {
    ann = sign_up("ann")
    replies = simulate(() => tasks.map_index(3, i => post_with_key(ann, i)))

    saved = stored_rows("posts")
    for reply in replies {
      if reply.end is :status(201) {
        expect saved.any(row => row.key.contains(reply.text_at("id")))
      }
    }

    // A client that got no reply can't tell if its post was saved, so it tries again.
    retries = tasks.map_index(3, i => post_with_key(ann, i))
    expect retries.all(reply => reply.status() == 201)
    expect stored_rows("posts").size == 3
  })
}

test "an old session needs the password to delete the account, and its posts go too"
    with scenarios {
  with_server(() => {
    ann = sign_up("ann")
    _ = post(ann, "hello")
    wait(day)
    expect ann.delete("/me").status() == 403
    expect ann.call("DELETE", "/me", `{"password":"ann password"}`).status() == 204
    expect scenarios.becomes_true(1m, () => stored_rows("posts").is_empty())
  })
}

// The next two tests find each route by themselves, starting from this set-up.
fn set_up_customer(name: Str) -> Customer {
  (owner, spare) = (sign_up(name), log_in(name))
  _ = repost(owner, post(owner, "{name} says hello", "approved"))
  friend = sign_up("{name}-friend")
  put(owner, "/me/following/{name}-friend")
  put(friend, "/me/following/{name}")

  put(owner, "/muted-phrases/{name}%20spoiler")

  // The owner has a topic, which no other customer may be shown.
  for author in [
    friend,
    scenes.followed_by(owner, "{name}-2"),
    scenes.followed_by(owner, "{name}-3"),
  ] {
    _ = post(author, "{name} sighting", "approved")
    put(author, "/me/approved/{name}")
  }

  at = owner.get("/topics").text_at("topics.0.earliest.posted_at")
  expect scenes.open(owner, "sighting", "&start={at}&end={at}").contains("{name} sighting")

  admin = log_in("admin")
  put(admin, "/suppressed-phrases/insult")
  Customer {
    people: [owner, friend],
    staff: [admin],
    staff_only: ["/suppressed-phrases/*", "/moderators/*"],
    leavers: [(spare, spare.new_request("POST", "/logout", ""))],
  }
}

test "each route keeps members apart" with scenarios {
  set_time_limit(5m)

  // Anyone may ask about a member by name, or list them. The set-up's posts still mustn't be in the
  // reply.
  access_test.run(with_server, set_up_customer, [
    :shared_input("GET /members/:name/posts", "name"),
    :shared_input("PUT /me/:tie/:name", "name"),
    :shared_input("DELETE /me/:tie/:name", "name"),
  ])
}

test "no sequence of requests breaks a rule" (seed: request_search.Seed) with scenarios {
  set_time_limit(120s)
  request_search.run(with_server, seed, set_up_customer)
}

test "nobody else can tell that Ann has posted for those she approves" with scenarios {
  two_worlds.run(with_server, worlds => {
    (ann, bo) = (sign_up("ann"), sign_up("bo"))
    _ = worlds.secretly(
      owner: ann,
      outsiders: [bo, anonymous()],
      () => try_post(ann, "a secret", "approved"),
    )
  })
}

test "nobody else can tell that Bo has publicly reposted what Ann wrote for him" with scenarios {
  two_worlds.run(with_server, worlds => {
    (reader, authors) = reader_of(["ann", "bo", "cy", "di"])
    put(authors[0], "/me/approved/bo")
    id = post(authors[0], "storm", "approved")
    _ = worlds.secretly(owner: authors[1], outsiders: [reader], () => try_repost(authors[1], id))

    _ = post(authors[1], "hello")
    for author in authors[2..] { _ = post(author, "storm") }
    worlds.also_get(["/members/bo/posts?limit=1", "/topic-posts?phrase=storm&limit=2"])
    expect topics_of(reader) == []
  })
}

// What Ann posts, and how long before the others post their news.
table Secret    | text: Str         | age: Duration {
  third_voice   | "storm"           | 0s
  earlier_voice | "solar eclipse"   | 1h
  habit         | "A solar eclipse" | 24h
}

// Returns the topics of a reader who follows Ann and three others, once those have posted.
fn topics_after(secret: Secret, reader: TestClient, others: [TestClient]) -> List<Text> {
  wait(secret.age)
  for author in others { _ = post(author, "solar eclipse") }
  for author in others[1..] { _ = post(author, "storm") }
  topics_of(reader)
}

test "each secret moves the topics of a follower whom Ann has approved" with scenarios {
  secret = each(Secret.all)
  with_server(() => {
    (reader, authors) = reader_of(["ann", "bo", "cy", "di"])
    put(authors[0], "/me/approved/reader")
    _ = post(authors[0], secret.text, "approved")
    expect topics_after(secret, reader, authors[1..]) == match secret {
      :third_voice => ["solar eclipse 3", "storm 3"]
      :earlier_voice => ["solar eclipse 4"]
      :habit => []
    }
  })
}

// Why a follower may not read Ann's post.
type Barrier = never_approved | no_longer_approved | blocked_though_approved

test "a follower who may not read Ann's post can't tell that it's there" with scenarios {
  (secret, barrier) = (each(Secret.all), each(Barrier.all))
  two_worlds.run(with_server, worlds => {
    (reader, authors) = reader_of(["ann", "bo", "cy", "di"])
    ann = authors[0]

    // An approval in the other direction, or of someone else, opens nothing.
    put(reader, "/me/approved/ann")
    put(ann, "/me/approved/bo")
    if barrier is not :never_approved { put(ann, "/me/approved/reader") }
    _ = worlds.secretly(
      owner: ann,
      outsiders: [reader],
      () => try_post(ann, secret.text, "approved"),
    )

    match barrier {
      :never_approved => {}
      :no_longer_approved => delete(ann, "/me/approved/reader")
      :blocked_though_approved => put(ann, "/me/blocked/reader")
    }

    // A page that ends with this post mustn't hint at an older one.
    _ = post(ann, "hello")
    worlds.also_get([
      "/members/ann/posts?limit=1",
      "/topic-posts?phrase=storm&limit=2",
      "/topic-posts?phrase=eclipse&limit=3",
    ])
    expect topics_after(secret, reader, authors[1..]) == ["solar eclipse 3"]
  })
}

test "nobody else can tell which phrases Ann has muted" with scenarios {
  two_worlds.run(with_server, worlds => {
    (reader, authors) = reader_of(["ann", "bo", "cy"])
    for author in authors { _ = post(author, "eclipse") }
    _ = worlds.secretly(
      owner: authors[0],
      outsiders: [reader, anonymous()],
      () => authors[0].put("/muted-phrases/eclipse", ""),
    )

    expect topics_of(reader) == ["eclipse 3"]
  })
}

test "nobody else can tell whom Ann has muted" with scenarios {
  two_worlds.run(with_server, worlds => {
    (ann, bo) = (sign_up("ann"), sign_up("bo"))
    _ = worlds.secretly(owner: ann, outsiders: [bo, anonymous()], () => ann.put("/me/muted/bo", ""))
  })
}

test "nobody can take a name by which they couldn't be blocked" with scenarios {
  with_server(() => {
    expect anonymous().post("/join", `{"name":"troll@home","password":"a long password"}`).status()
      == 400
    ann = sign_up("ann")
    _ = sign_up("troll.home")
    put(ann, "/me/blocked/troll.home")
  })
}
