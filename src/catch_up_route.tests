import tasks
import server/scenarios { TestClient, anonymous, stored_rows, wait }
import ./scenes {
  delete, log_in, open, post, put, reader_of, sign_up, stories_of, topics_of, with_server,
}

const names: List<Text> = ["ann", "bo", "cy", "di", "ed"]

// A reader and the authors whom they follow. `ago` is how long it still is until the requests.
data Timeline { reader: TestClient, authors: List<TestClient>, ago: Duration = 100h }

fn Timeline.new() -> Timeline {
  (reader, authors) = reader_of(names.map(name => name[..]))
  Timeline { reader, authors }
}

fn Timeline.wait_until(edit self, ago: Duration) { wait(replace(edit @ago, ago) - ago) }

// Has each of `who`, such as "ann bo", post the text, and returns the posts' ids.
fn Timeline.post(
  edit self,
  ago: Duration,
  who: Str,
  text: Str,
  audience: Str = "public",
) -> List<Text> {
  @wait_until(ago)
  who.words().map(name => post(@authors[names.find(name) else panic("a name")], text, audience))
}

// Returns each story's phrase, authors and peak, with the ids that it opens to.
fn Timeline.told(self, query: Str = "") -> List<(Text, List<Text>)> {
  stories_of(@reader, query).map(story => {
    posts = story.posts(@reader)
    expect story.usual_authors == 0 and story.related.is_empty()
    expect story.earliest == posts[0] and story.representative == posts[0]
    expect story.start == posts[0].posted_at and story.end == posts[posts.size - 1].posted_at
    ("{story.phrase} {story.authors}/{story.peak_authors}", posts.map(post => post.id))
  })
}

test "a topic that has passed is a story" with scenarios {
  with_server(() => {
    var line = Timeline()
    ids = line.post(10.5h, "ann", "harbour fire")
      + line.post(10h, "bo", "harbour fire")
      + line.post(9.5h, "cy", "harbour fire")
    line.wait_until(0s)

    expect topics_of(line.reader).is_empty()
    for query in ["", "?hours=11"] { expect line.told(query) == [("harbour fire 3/3", ids)] }
    expect line.reader.get("/catch-up?hours=10").body == `{"stories":[]}`
  })
}

test "a story takes in posts that are under six hours apart" with scenarios {
  first = each(12h, 13h)
  with_server(() => {
    var line = Timeline(), ids = List<Text>()
    for (ago, who) in [(first, "ann"), (7h, "bo"), (3h, "cy"), (2h, "di"), (1h, "bo")] {
      ids += line.post(ago, who, "harbour fire")
    }

    line.wait_until(0s)
    expect topics_of(line.reader) == ["harbour fire 3"]
    expect line.reader.get("/topics").text_at("topics.0.earliest.id") == ids[2]
    expect line.told("?hours=6") == [("harbour fire 3/3", copy ids[2..])]
    if first == 12h {
      expect line.told() == [("harbour fire 4/3", ids)]
    } else {
      expect line.told() == [("harbour fire 3/3", copy ids[1..])]
    }
  })
}

test "a phrase that rises twice is two stories" with scenarios {
  with_server(() => {
    var line = Timeline()
    old_cut = line.post(60h, "ann bo cy", "power cut")
    strike = line.post(30h, "ann bo cy di", "rail strike")
    new_cut = line.post(2h, "bo cy di", "power cut")
    line.wait_until(0s)

    expect line.told("?hours=72")
      == [("rail strike 4/4", strike), ("power cut 3/3", new_cut), ("power cut 3/3", old_cut)]
  })
}

test "a daily greeting is no story" with scenarios {
  with_server(() => {
    var line = Timeline()
    for ago in [82h, 58h, 34h, 10h] { _ = line.post(ago, "ann bo cy", "good morning") }
    line.wait_until(0s)
    expect line.told("?hours=72").is_empty()
  })
}

test "a later topic joins a story as a related phrase" with scenarios {
  with_server(() => {
    var line = Timeline()
    ids = line.post(14.5h, "ann bo cy di ed", "eclipse")
      + line.post(8.75h, "cy di ed", "eclipse glasses")
    line.wait_until(0s)

    [story] = stories_of(line.reader) else panic("there's one story")
    expect story.phrase == "eclipse" and story.related == ["eclipse glasses"]
    expect (story.authors, story.peak_authors, story.usual_authors) == (5, 5, 0)
    expect story.earliest.id == ids[0] and story.representative.id == ids[5]
    expect story.posts(line.reader).map(post => post.id) == ids
  })
}

test "a post that doesn't count is in no story and no list" with scenarios {
  with_server(() => {
    var line = Timeline()
    var ids = line.post(11h, "ed", "harbour fire", "approved")
    for (ago, who) in [(10.5h, "ann"), (10h, "bo"), (9.5h, "cy"), (9h, "di")] {
      ids += line.post(ago, who, "harbour fire")
    }

    line.wait_until(0s)
    expect line.told() == [("harbour fire 4/4", copy ids[1..])]
    story = stories_of(line.reader)[0]

    delete(line.authors[0], "/posts/{ids[1]}")
    expect line.told() == [("harbour fire 3/3", copy ids[2..])]
    expect story.posts(line.reader).map(post => post.author) == ["bo", "cy", "di"]

    put(line.reader, "/me/muted/bo")
    expect line.told().is_empty()
    expect story.posts(line.reader).map(post => post.author) == ["cy", "di"]

    put(log_in("admin"), "/suppressed-phrases/fire")
    expect story.posts(line.reader).is_empty()
  })
}

test "catching up covers 24 hours unless it's told otherwise, and saves nothing" with scenarios {
  with_server(() => {
    var line = Timeline()
    _ = line.post(24h, "ann bo cy", "power cut")
    ids = line.post(24h - 1m, "ann bo cy", "rail strike")
    line.wait_until(0s)

    before = stored_rows()
    expect line.told() == [("rail strike 3/3", ids)]
    expect stored_rows() == before
  })
}

test "catching up gets 400 for bad hours, and 401 for a stranger" with scenarios {
  with_server(() => {
    reader = sign_up("reader")
    for hours in ["5", "73", "6.5", "-24", "day", "", "99999999999999999999"] {
      expect reader.get("/catch-up?hours={hours}").status() == 400
    }

    for hours in [6, 72] { expect reader.get("/catch-up?hours={hours}").status() == 200 }
    expect anonymous().get("/catch-up").status() == 401
  })
}

test "of seven catch-ups at once, one gets 429" with scenarios {
  with_server(() => {
    reader = sign_up("reader")
    statuses = tasks.map_index(7, _ => reader.get("/catch-up").status())
    expect statuses.sorted() == [200, 200, 200, 200, 200, 200, 429]
    for _ in 0..60 {
      expect reader.get("/topics").status() == 200 and open(reader, "fire").status() == 200
    }

    expect sign_up("ann").get("/catch-up").status() == 200
    wait(61s)
    expect reader.get("/catch-up").status() == 200
  })
}
