import ./counted { CountedPost }
import ./samples { recent_posts }

// Has the posts of each line, such as "ann bo: hello", made at its time.
fn posts_at(lines: [(Duration, Str)]) -> List<CountedPost> {
  lines.flat_map(((time, line)) => {
    recent_posts([line]).map(post => CountedPost { ..post, posted_at: Moment.epoch() + time })
  })
}

// The topic of a look whose six hours begin at `from`.
fn topic(posts: [CountedPost], text: Str, from: Duration = 0s, usual: Size = 0) -> Topic {
  inside = List.filled_by(posts.size, at => Size(at)).filter(at => {
    from <= posts[at].posted_at - Moment.epoch() < from + 6h and posts[at].says(text)
  })

  Topic { phrases: [Phrase { text, posts: inside }], usual }
}

fn titles(stories: [Story]) -> List<Text> {
  stories.map(story => story.topic.phrases.map(phrase => phrase.text).join(" + "))
}

fn joined(lines: [Str], texts: [Str]) -> List<Text> {
  posts = recent_posts(lines)
  titles(join(posts, texts.map(text => topic(posts, text))))
}

test "a draft grows both ways, by one author's posts too, until a gap of six hours" {
  posts = posts_at([
    (2us, "a: fire"),
    (3h, "b: smoke"),
    (6h + 2us, "c: fire"),
    (12h + 1us, "c: fire"),
    (18h, "c d e: fire"),
    (24h - 1us, "f: fire"),
    (30h - 2us, "f g: fire"),
    (33h, "h: fires"),
    (36h - 2us, "i: fire"),
  ])

  draft = draft_from(topic(posts, "fire", 15h), posts)
  expect draft.topic.phrases[0].posts == [2, 3, 4, 5, 6, 7, 8, 9]
  expect draft.start == posts[2].posted_at and draft.end == posts[9].posted_at
  expect draft.peak_authors == 3 and draft.topic.authors(posts) == 5
}

test "drafts are ranked by their topics and not by what they took in, and then as they were seen" {
  posts = posts_at([
    (0h, "a b c: tea"),
    (0h, "a b c: yak"),
    (0h, "a b c d: zoo"),
    (0h, "a b c d e: coffee"),
    (5h, "a: tea"),
    (7h, "d e f: tea"),
  ])

  seen = [
    topic(posts, "yak"),
    topic(posts, "coffee", usual: 1),
    topic(posts, "tea"),
    topic(posts, "zoo"),
  ]
  expect titles(join(posts, seen)) == ["zoo", "yak", "coffee", "tea"]
}

test "a draft joins the first story that has posts by more than half of its authors" {
  expect joined(["a b c: fire", "d e e e: fire, smoke", "a b: smoke"], ["fire", "smoke"])
    == ["fire", "smoke"]
  expect joined(
    ["a b c: fire", "d e f: rain", "g h: fire, rain, smoke", "i: smoke"],
    ["fire", "rain", "smoke"],
  ) == ["fire + smoke", "rain"]
}

test "the authors that a draft took in count toward the half that it needs to join a story" {
  posts = posts_at([(5h, "a b c: fire, smoke"), (7h, "d e f: smoke")])
  expect titles(join(posts, [topic(posts, "fire"), topic(posts, "smoke")])) == ["fire", "smoke"]
}

test "a story gains no posts from a draft that joins it" {
  lines = ["a b c: fire", "d e f: fire, smoke", "g h: smoke, ash", "i: ash"]
  expect joined(lines, ["fire", "smoke", "ash"]) == ["fire + smoke", "ash"]
}

test "a story has three related phrases at most, and only one that adds words to its own may overlap" {
  lines = ["a b c: big solar eclipse glasses sale, sun, sunset, moon"]
  expect joined(lines, ["solar eclipse", "solar", "solar eclipse", "big solar eclipse"])
    == ["solar eclipse + big solar eclipse"]
  expect joined(lines, ["solar", "glasses sale", "sale", "eclipse glasses sale"])
    == ["solar + glasses sale"]
  expect joined(lines, ["solar", "sunset", "sun", "sale", "moon"])
    == ["solar + sunset + sun + sale"]
}

test "there are ten stories at most, which later drafts still join" {
  words = List.filled_by(11, at => "w{at}")
  lines = words.map(word => "a b c: {word}, after{word}")
  expect joined(lines.map(line => line[..]), words.map(word => word[..]) + ["afterw9"])
    == words[..9] + ["w9 + afterw9"]
  expect joined([], []).is_empty()
}
