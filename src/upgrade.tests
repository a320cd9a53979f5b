// Starts the server on a journal that the third release wrote, in which:
// - "vile insult" is suppressed, and the reader has muted "İzmir" and "ネタバレOK".
// - Ann, Bo and Cy, whom the reader follows, have each posted the `old_texts`.
// - Di has muted "İstanbul", "iPhone ケース", "istanbul", "iPhoneケース", "aア" fifty times over
//   and "squid gametm", in that order. The admin suppressed the first two of those, and Ann the
//   rest.
import json
import server/scenarios { TestClient, kill, start }
import ./scenes { delete, put, resume, topics_of, with_journal }

const old_journal: [u8] = embed "../test/third_release/state.1"
const old_journal_ends = Moment.from_seconds(1_799_463_461)
const old_texts = ["https://a.example/vile%20insult", "İzmir", "ネタバレOK"]

table Member | token: Str {
  reader     | "s_13969e58a7e1fb4458b4e6bdacbb184e"
  di         | "s_458b6563351ba623a6507129942c2058"
  admin      | "s_83ee4b17ee0b8ff41517872d96467a10"
}

fn Member.client(self) -> TestClient { resume(@name, @token) }

fn with_old_data(scene: fn()) { with_journal(old_journal, old_journal_ends, scene) }

// Returns who keeps a list that has the same phrases as Di's, and its path. The test runs for both.
fn each_old_list() -> (TestClient, Text) {
  if each(true, false) { return (Member.di.client(), "/muted-phrases") }
  (Member.admin.client(), "/suppressed-phrases")
}

// Returns the items that have this text in their phrase. Each is read as a page of its own.
fn listed(keeper: TestClient, list: Str, part: Str) -> List<json.Tree> {
  var items = List<json.Tree>(), from = ""
  loop {
    page = json.parse(keeper.get("{list}?limit=1&from={from}").body)
    items.extend(page.at("items").items().map(item => item.tree()))
    from = page.at("next").opt_text() else break
  }

  items.filter(item => item.at("phrase").text().contains(part))
}

test "saved posts and phrases follow today's rules, and a phrase is lifted as it was typed"
    with scenarios {
  with_old_data(() => {
    reader = Member.reader.client()
    expect topics_of(reader) == []
    for name in ["ann", "bo", "cy"] {
      posts = json.parse(reader.get("/members/{name}/posts").body).at("items").items()
      expect posts.map(post => post.at("text").text()).reversed()
        == old_texts.map(text => Text(text))
    }

    delete(reader, "/muted-phrases/{"İzmir".percent_encode()}")
    expect topics_of(reader) == ["izmir 3"]
    delete(reader, "/muted-phrases/{"ネタバレOK".percent_encode()}")
    expect reader.get("/muted-phrases").int_at("items.size") == 0
    expect topics_of(reader) == ["ネタバレ ok 3", "izmir 3"]
  })
}

test "two saved phrases that have become one are listed once, with the earlier time"
    with scenarios {
  (part, phrase, typed, earlier_time) = each(
    ("stanbul", "istanbul", "İstanbul", "02:57:40.55"),
    ("stanbul", "istanbul", "istanbul", "02:57:40.55"),
    ("ケース", "iphone ケース", "iPhoneケース", "02:57:40.58"),
  )

  with_old_data(() => {
    (keeper, list) = each_old_list()
    put(keeper, "{list}/{typed.percent_encode()}")
    kill()
    start([])
    items = listed(keeper, list, part)
    expect items.map(item => item.at("phrase").text()) == [phrase]
    expect items[0].at("since").text().contains(earlier_time)
    if list == "/suppressed-phrases" { expect items[0].at("moderator").text() == "admin" }

    delete(keeper, "{list}/{typed.percent_encode()}")
    expect listed(keeper, list, part).is_empty()
  })
}

test "a phrase of 200 bytes isn't lost or refused for the spaces that it gains" with scenarios {
  (typed, shown) = ("aア".repeat(50), "a ア ".repeat(50).trim())
  with_old_data(() => {
    (keeper, list) = each_old_list()
    expect listed(keeper, list, shown).size == 1
    delete(keeper, "{list}/{each(typed[..], shown).percent_encode()}")
    expect listed(keeper, list, shown).is_empty()

    put(keeper, "{list}/{typed.percent_encode()}")
    expect listed(keeper, list, shown).size == 1
    expect keeper.put("{list}/{typed.percent_encode()}a", "").status() == 400
  })
}

// Before the third release, "Squid Game™" was saved as "squid gametm".
test "a phrase that was saved with a sign spelled out is lifted as it was typed" with scenarios {
  with_old_data(() => {
    (keeper, list) = each_old_list()
    delete(keeper, "{list}/{"Squid Game™".percent_encode()}")
    expect listed(keeper, list, "squid").is_empty()

    // Today that's another phrase, so it doesn't lift one that's new.
    put(keeper, "{list}/squid%20gametm")
    delete(keeper, "{list}/{"Squid Game™".percent_encode()}")
    expect listed(keeper, list, "squid").size == 1
  })
}
