// These tests run the real server on a simulated network, disk and clock.
import json
import tasks
import server/access_test { Customer }
import server/request_search
import server/scenarios {
  Reply, TestClient, anonymous, as_user, day, kill, start, stored_rows, wait,
}

fn with_server(scenario: fn()) { scenarios.run(main, scenario) }

fn sign_up(name: Str) -> TestClient {
  as_user(name).with_login(anonymous().post("/join", "name={name}&password={name}+password", :form))
}

fn log_in(name: Str) -> TestClient {
  as_user(name)
    .with_login(anonymous().post("/login", "name={name}&password={name}+password", :form))
}

fn try_post(author: TestClient, text: Str, audience: Str = "public") -> Reply {
  author.post("/posts", json.object().put("text", text).put("audience", audience).finish())
}

// Returns the new post's id.
fn post(author: TestClient, text: Str, audience: Str = "public") -> Text {
  reply = try_post(author, text, audience)
  expect reply.status() == 201
  reply.text_at("id")
}

test "a post has 1 to 280 characters and names its audience" with scenarios {
  with_server(() => {
    ann = sign_up("ann")
    expect try_post(ann, "é".repeat(280)).text_at("author") == "ann"
    expect try_post(ann, "é".repeat(281)).status() == 400
    expect try_post(ann, "").status() == 400
    expect try_post(ann, "hello", "friends").status() == 400
    expect ann.post("/posts", `{"text":"hello"}`).status() == 400
    expect try_post(anonymous(), "hello").status() == 401
  })
}

test "posts that race for the last of the daily quota don't exceed it" with scenarios {
  with_server(() => {
    ann = sign_up("ann")
    for _ in 0..99 { _ = post(ann, "hello") }
    statuses = tasks.map_index(3, _ => try_post(ann, "hello").status())
    expect statuses.sorted() == [201, 409, 409]
    wait(day)
    _ = post(ann, "hello")
  })
}

fn post_with_key(author: TestClient, i: Int) -> Reply {
  try_post(author.with_header("idempotency-key", "key-{i}"), "hello")
}

// This runs many times, each with a different crash, power loss or disk fault.
test "whatever fails, an acknowledged post is kept and a retry doesn't save it twice"
    with scenarios {
  with_server(() => {
    ann = sign_up("ann")
    replies = simulate(() => tasks.map_index(3, i => post_with_key(ann, i)))

    saved = stored_rows("posts")
    for reply in replies {
      if reply.end is :status(201) {
        expect saved.any(row => row.key.contains(reply.text_at("id")))
      }
    }

    // A client that got no reply can't tell if its post was saved, so it tries again.
    retries = tasks.map_index(3, i => post_with_key(ann, i))
    expect retries.all(reply => reply.status() == 201)
    expect stored_rows("posts").size == 3
  })
}

test "an old session needs the password to delete the account, and its posts go too"
    with scenarios {
  with_server(() => {
    ann = sign_up("ann")
    _ = post(ann, "hello")
    wait(day)
    expect ann.delete("/me").status() == 403
    expect ann.call("DELETE", "/me", `{"password":"ann password"}`).status() == 204
    expect scenarios.becomes_true(1m, () => stored_rows("posts").is_empty())
  })
}

// The next two tests find each route by themselves, starting from this set-up.
fn set_up_customer(name: Str) -> Customer {
  (owner, spare) = (sign_up(name), log_in(name))
  _ = post(owner, "{name} says hello", "approved")
  Customer { people: [owner], leavers: [(spare, spare.new_request("POST", "/logout", ""))] }
}

test "each route keeps members apart" with scenarios {
  set_time_limit(5m)
  access_test.run(with_server, set_up_customer)
}

test "no sequence of requests breaks a rule" (seed: request_search.Seed) with scenarios {
  request_search.run(with_server, seed, set_up_customer)
}
