// Opens the data that earlier releases saved. respelling.tests imitates those releases, to try the
// same rules on generated texts.
import json
import server/scenarios { TestClient, as_user, checkpoint, kill, move_clock, start }
import ./main
import ./samples { videos }
import ./scenes { delete, followed_by, post, put, sign_up, topics_of }

// Starts the server on an earlier release's journal, half an hour after that ends.
fn with_journal(journal: [u8], ends: Moment, scene: fn()) {
  scenarios.run(main.main, autostart: false, files: [("data/state.1", journal)], () => {
    move_clock(ends + 30m - Moment.from_ms(checkpoint().at))
    start([])
    scene()
  })
}

// A scene can't check a journal's passwords, so its members go on with their sessions.
fn resume(name: Str, token: Str) -> TestClient {
  as_user(name).with_header("authorization", "Bearer {token}")
}

// The first release wrote this journal. Ann, Bo and Cy posted the `videos`, and Di "Lunch, at
// last". A scene can't check their passwords, so it signs up new members.
const first_journal: [u8] = embed "../test/first_release/state.1"

test "in posts that the first release saved, a link is one word and is still searched"
    with scenarios {
  with_journal(first_journal, Moment.from_seconds(1_799_445_235), () => {
    reader = sign_up("newcomer")
    for name in ["ann", "bo", "cy", "di"] { put(reader, "/me/following/{name}") }
    expect topics_of(reader) == []
    for at, name in ["ann", "bo", "cy"] {
      expect reader.get("/members/{name}/posts").text_at("items.0.text") == videos[at]
    }

    // The old posts still count, and a muted phrase is still found in their links.
    for name in ["ed", "flo"] {
      author = followed_by(reader, name)
      _ = post(author, "lunch")
      _ = post(author, "https://www.youtube.com/watch?v=aaa111")
    }

    expect topics_of(reader) == ["https://www.youtube.com/watch?v=aaa111 3", "lunch 3"]
    put(reader, "/muted-phrases/song%20https%20www")
    expect topics_of(reader) == ["lunch 3"]
  })
}

// The second release wrote this journal. Ann, Bo and Cy each posted the `squid_game`, and the
// reader muted "Squid Game™".
const second_journal: [u8] = embed "../test/second_release/state.1"
const squid_game = "Squid Game™https://a.example/1"

test "what the second release kept out beside a link stays out, saved or new" with scenarios {
  with_journal(second_journal, Moment.from_seconds(1_799_489_192), () => {
    reader = resume("reader", "s_47de981e3411e317e422d9a4cdd61f13")
    expect topics_of(reader) == []
    for name in ["di", "ed", "flo"] { _ = post(followed_by(reader, name), squid_game) }
    expect topics_of(reader) == []

    delete(reader, "/muted-phrases/{"Squid Game™".percent_encode()}")
    expect topics_of(reader) == ["squid game 6"]
  })
}

// The third release wrote this journal, in which:
// - "vile insult" is suppressed, and the reader has muted "İzmir" and "ネタバレOK".
// - Ann, Bo and Cy, whom the reader follows, have each posted the `old_texts`.
// - Di has muted "İstanbul", "iPhone ケース", "istanbul", "iPhoneケース", "aア" fifty times over
//   and "squid gametm", in that order. The admin suppressed the first two of those, and Ann the
//   rest.
const third_journal: [u8] = embed "../test/third_release/state.1"
const old_texts = ["https://a.example/vile%20insult", "İzmir", "ネタバレOK"]

table Member | token: Str {
  reader     | "s_13969e58a7e1fb4458b4e6bdacbb184e"
  di         | "s_458b6563351ba623a6507129942c2058"
  admin      | "s_83ee4b17ee0b8ff41517872d96467a10"
}

fn Member.client(self) -> TestClient { resume(@name, @token) }

fn with_third_journal(scene: fn()) {
  with_journal(third_journal, Moment.from_seconds(1_799_463_461), scene)
}

// Returns who keeps a list that has the same phrases as Di's, and its path. The test runs for both.
fn each_old_list() -> (TestClient, Text) {
  if each(true, false) { return (Member.di.client(), "/muted-phrases") }
  (Member.admin.client(), "/suppressed-phrases")
}

// Returns the items that have this text in their phrase. Each is read as a page of its own.
fn listed(keeper: TestClient, list: Str, part: Str) -> List<json.Tree> {
  var items = List<json.Tree>(), from = ""
  loop {
    page = json.parse(keeper.get("{list}?limit=1&from={from}").body)
    items.extend(page.at("items").items().map(item => item.tree()))
    from = page.at("next").opt_text() else break
  }

  items.filter(item => item.at("phrase").text().contains(part))
}

test "saved posts and phrases follow today's rules, and a phrase is lifted as it was typed"
    with scenarios {
  with_third_journal(() => {
    reader = Member.reader.client()
    expect topics_of(reader) == []
    for name in ["ann", "bo", "cy"] {
      posts = json.parse(reader.get("/members/{name}/posts").body).at("items").items()
      expect posts.map(post => post.at("text").text()).reversed()
        == old_texts.map(text => Text(text))
    }

    delete(reader, "/muted-phrases/{"İzmir".percent_encode()}")
    expect topics_of(reader) == ["izmir 3"]
    delete(reader, "/muted-phrases/{"ネタバレOK".percent_encode()}")
    expect reader.get("/muted-phrases").int_at("items.size") == 0
    expect topics_of(reader) == ["ネタバレ ok 3", "izmir 3"]
  })
}

test "two saved phrases that have become one are listed once, with the earlier time"
    with scenarios {
  (part, phrase, typed, earlier_time) = each(
    ("stanbul", "istanbul", "İstanbul", "02:57:40.55"),
    ("stanbul", "istanbul", "istanbul", "02:57:40.55"),
    ("ケース", "iphone ケース", "iPhoneケース", "02:57:40.58"),
  )

  with_third_journal(() => {
    (keeper, list) = each_old_list()
    put(keeper, "{list}/{typed.percent_encode()}")
    kill()
    start([])
    items = listed(keeper, list, part)
    expect items.map(item => item.at("phrase").text()) == [phrase]
    expect items[0].at("since").text().contains(earlier_time)
    if list == "/suppressed-phrases" { expect items[0].at("moderator").text() == "admin" }

    delete(keeper, "{list}/{typed.percent_encode()}")
    expect listed(keeper, list, part).is_empty()
  })
}

test "a phrase of 200 bytes isn't lost or refused for the spaces that it gains" with scenarios {
  (typed, shown) = ("aア".repeat(50), "a ア ".repeat(50).trim())
  with_third_journal(() => {
    (keeper, list) = each_old_list()
    expect listed(keeper, list, shown).size == 1
    delete(keeper, "{list}/{each(typed[..], shown).percent_encode()}")
    expect listed(keeper, list, shown).is_empty()

    put(keeper, "{list}/{typed.percent_encode()}")
    expect listed(keeper, list, shown).size == 1
    expect keeper.put("{list}/{typed.percent_encode()}a", "").status() == 400
  })
}

// Before the third release, "Squid Game™" was saved as "squid gametm".
test "a phrase that was saved with a sign spelled out is lifted as it was typed" with scenarios {
  with_third_journal(() => {
    (keeper, list) = each_old_list()
    delete(keeper, "{list}/{"Squid Game™".percent_encode()}")
    expect listed(keeper, list, "squid").is_empty()

    // Today that's another phrase, so it doesn't lift one that's new.
    put(keeper, "{list}/squid%20gametm")
    delete(keeper, "{list}/{"Squid Game™".percent_encode()}")
    expect listed(keeper, list, "squid").size == 1
  })
}

// The release that added reposts wrote this. Ann, Bo, Cy and Di each reposted Zed's "Harbour fire!"
// and "ℹ️nsulthttps://a.example/1". Then Zed blocked Di, and "insult" was suppressed.
const repost_journal: [u8] = embed "../test/repost_release/state.1"

test "saved reposts are kept, and follow today's rules on signs and on blocks" with scenarios {
  with_journal(repost_journal, Moment.from_seconds(1_799_489_193), () => {
    reader = resume("reader", "s_a309125122f5224ab69afdeea2d9dec6")
    expect topics_of(reader) == ["harbour fire 3"]
    expect reader.get("/members/ann/posts").int_at("items.size") == 2
    expect reader.get("/members/di/posts").int_at("items.size") == 0
  })
}

fn upgraded(saved: PostV3) -> Post { Post.upgrade(PostV4.upgrade(saved)) }

test "a post that was saved with a sign spelled out is split again" {
  (text, spelled_out) = each(("Squid Game™", "squid gametm"), ("Lunch", "lunch"))
  saved = PostV2 { text, audience: :approved, wording: Wording(spelled_out), pieces: none }
  expect upgraded(PostV3.upgrade(saved)) == Post(text, :approved)
}

test "a post that was saved with an encoded link is split again" {
  text: PostText = "https://a.example/vile%20insult"
  pieces = Wording.in_pieces(text)
  saved = PostV3 { text, audience: :approved, wording: Wording(text), pieces }
  expect upgraded(saved) == Post(text, :approved) and upgraded(saved).pieces != some(pieces)
}

test "a post whose only katakana is a sign that was spelled out is split again" {
  saved = PostV3 { text: "5㌔", audience: :public, wording: Wording("5"), pieces: Wording("5キロ") }
  expect upgraded(saved) == Post("5㌔", :public)
}

test "a post that was saved with a sign against a link, encoded or not, gains the missing pieces" {
  text: PostText = each("x™https://a.example", "https://a.example/%20x%E2%84%A2http%3A%2F%2Fb")
  pieces = Wording.in_pieces(text)
  saved = PostV4 { text, audience: :approved, wording: Wording(text), pieces }
  expect Post.upgrade(saved) == Post(text, :approved) and Post.upgrade(saved).pieces != some(pieces)
}
