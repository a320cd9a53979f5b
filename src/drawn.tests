// Compares the server with plain.tests, on drawn posts in which phrases of several words meet
// habits, links, muting and suppression. They're drawn from a seed, since lists that are generated
// freely seldom have three authors who agree on five words.
import json
import random { Rng }
import server/scenarios { TestClient, wait }
import ./plain { Said, Shown, Told }
import ./scenes { delete, log_in, post, put, reader_of, repost, stories_of, with_server }
import ./habits

const names: List<Text> = ["ann", "bo", "cy", "di", "ed", "flo", "gus", "hal"]

const link = "https://zoo.example/red-panda/cub%20b%6frn"
const link_pieces: List<Text> = ["https", "zoo", "example", "red", "panda", "cub", "20b", "6frn"]
const decoded_pieces: List<Text> = ["https", "zoo", "example", "red", "panda", "cub", "born"]

const words: List<Text> = [
  "red", "panda", "bred", "zoo", "l'zoo", "パンダ", "izmir", "cub", "born", "today", "the", "of",
]

// How many hours ago posts are written: on the days that make a habit, on one that only counts
// toward the average, in the hours that are ignored, and recently.
const past_ages = [672, 504, 336, 168, 72, 24, 10]
const recent_ages = [5, 0]

// For stories, they're mostly in two spells, with gaps of around six hours.
const story_ages = [
  700, 530, 200, 178, 72, 71, 52, 47, 44, 41, 38, 35, 24, 21, 18, 16, 13, 12, 10, 7, 6,
]

fn pick<T: Copy + Owned>(edit rng: Rng, items: [T]) -> T { items[rng.below(items.size)] }

fn some_of(edit rng: Rng, saying: [Text]) -> List<Text> {
  start = rng.below(saying.size)
  copy saying[start..].first_items(1 + rng.below(saying.size))
}

// A post has all or part of one or two of the sayings that are going around, and perhaps the link.
fn clauses_from(edit rng: Rng, sayings: [List<Text>]) -> List<List<Text>> {
  var clauses = List<List<Text>>()
  for _ in 0..1 + rng.below(2) {
    saying = pick(edit rng, sayings)
    clauses.push(if rng.below(2) == 0 { saying } else { some_of(edit rng, saying) })
    if rng.below(8) == 0 { clauses.push([link]) }
  }

  clauses
}

// Katakana is typed against the other words, and "izmir" has its capital if it comes first.
fn typed(clause: [Text]) -> Text {
  var text: Text = if clause[0] == "izmir" { "İzmir" } else { clause[0] }
  for at in 1..clause.size {
    if (clause[at - 1] == "パンダ") == (clause[at] == "パンダ") { text.push(' ') }
    text.add(clause[at])
  }

  text
}

// The posts are oldest first. Each of `unwanted` is a phrase to mute or suppress.
data Draw { posts: List<Said>, unwanted: List<List<Text>> }

fn draw(seed: u64, ages: [Int] = past_ages, busy_hours: Int = 6) -> Draw {
  var rng = random.new(seed), posts = List<Said>()
  sayings = List.filled_by(4, _ => List.filled_by(1 + rng.below(6), _ => pick(edit rng, words)))
  for hours_ago in ages.filter(_ => rng.below(2) == 0) + recent_ages {
    for _ in 0..1 + rng.below(if hours_ago < 6 { 7 } else { 2 }) {
      clauses = clauses_from(edit rng, sayings)
      for _ in 0..1 + rng.below(if hours_ago < busy_hours { 5 } else { 2 }) {
        author = pick(edit rng, names)
        posts.push(Said { id: "{posts.size}", author, hours_ago, clauses, source: posts.size })
      }
    }
  }

  unwanted = List.filled_by(6, _ => {
    readings = readings_of(pick(edit rng, posts))
    some_of(edit rng, pick(edit rng, readings))
  })

  Draw { posts, unwanted }
}

// An unwanted phrase is found across punctuation, and inside a link, decoded or not.
fn readings_of(post: Said) -> List<List<Text>> {
  [link_pieces, decoded_pieces].map(pieces => {
    post.clauses.flat_map(clause => if clause == [link] { pieces } else { clause })
  })
}

fn without(posts: [Said], unwanted: [List<Text>]) -> List<Said> {
  posts.filter(post => {
    not readings_of(post).any(reading => unwanted.any(phrase => plain.mentions(reading, phrase)))
  })
}

fn shown_to(reader: TestClient) -> List<Shown> {
  json.parse(reader.get("/topics").body).at("topics").items().map(topic => Shown {
    phrases: [topic.at("phrase").text()] + topic.at("related").decode<List<Text>>(),
    authors: topic.at("authors").int(),
    usual: topic.at("usual_authors").int(),
    representative: topic.at("representative").at("id").text(),
    earliest: topic.at("earliest").at("id").text(),
  })
}

// Makes each post that repeats an earlier one a repost of it. Most of the originals gain a word of
// their own, which the sayings seldom give them.
fn with_reposts(posts: [Said]) -> List<Said> {
  posts.map(said => {
    source = posts.find_where(other => other.clauses == said.clauses) else said.source
    clauses = if source % 4 == 0 { said.clauses } else { said.clauses + [["word{source}"]] }
    Said { ..said, source, clauses }
  })
}

// Makes each post at its time and gives it its real id. Returns a reader who follows everyone.
fn post_all(edit posts: List<Said>, reposts: Bool) -> TestClient {
  if reposts { posts = with_reposts(posts) }
  (reader, authors) = reader_of(names.map(name => name[..]))
  var clock = posts[0].hours_ago, latest_ids = Map<Int, Text>()
  for edit said in posts {
    wait(1h * (clock - said.hours_ago))
    clock = said.hours_ago
    author = authors[names.find(said.author) else panic("an author has a name")]
    said.id = match latest_ids.get(said.source) {
      some(id) => repost(author, id)
      none => post(author, said.clauses.map(clause => typed(clause)).join(", "))
    }

    latest_ids[said.source] = said.id
  }

  reader
}

test "topics agree with the plain version, as phrases are muted and suppressed" (
  seed: u64,
  reposts: Bool,
) with scenarios {
  set_time_limit(120s)
  var (Draw { posts, unwanted }) = draw(seed)
  with_server(() => {
    reader = post_all(edit posts, reposts)
    expect shown_to(reader) == plain.topics_among(posts)
    admin = log_in("admin")
    for pair in unwanted.chunks(2) {
      muted = "/muted-phrases/{typed(pair[0]).percent_encode()}"
      suppressed = "/suppressed-phrases/{typed(pair[1]).percent_encode()}"
      put(reader, muted)
      expect shown_to(reader) == plain.topics_among(without(posts, pair[..1]))
      put(admin, suppressed)
      expect shown_to(reader) == plain.topics_among(without(posts, pair))
      delete(reader, muted)
      expect shown_to(reader) == plain.topics_among(without(posts, pair[1..]))
      delete(admin, suppressed)
    }
  })
}

// Without this, a change to `draw` could leave the test above comparing empty lists.
test "the drawn posts often have long phrases, habits, and muted posts and reposts that matter" {
  var long = 0, joined = 0, discounted = 0, thinned = 0, parted = 0
  for seed in 0..40 {
    Draw { posts, unwanted } = draw(u64(seed))
    topics = plain.topics_among(posts)
    if topics.any(topic => topic.phrases.any(phrase => phrase.count(" ") >= 4)) { long += 1 }
    if topics.any(topic => topic.phrases.size > 1) { joined += 1 }
    if topics.any(topic => topic.usual > 0 and topic.phrases[0].has(' ')) { discounted += 1 }
    left = plain.topics_among(without(posts, unwanted[..1]))
    if not left.is_empty() and left != topics { thinned += 1 }
    reposted = with_reposts(posts)
    copied = reposted.map(said => Said { ..said, source: said.id.to_int() else panic("a number") })
    if plain.topics_among(reposted) != plain.topics_among(copied) { parted += 1 }
  }

  expect [long, joined, discounted, thinned, parted].filter(count => count < 5) == []
}

fn told_to(reader: TestClient, hours: Int) -> List<Told> {
  stories_of(reader, "?hours={hours}").map(story => {
    posts = story.posts(reader)
    expect posts[0] == story.earliest
      and Set.of(posts.map(post => post.author)).size == story.authors
    expect story.start == posts[0].posted_at and story.end == posts[posts.size - 1].posted_at
    wait(15s)  // for the limit on pages
    shown = Shown {
      phrases: [story.phrase] + story.related,
      authors: story.authors,
      usual: story.usual_authors,
      representative: story.representative.id,
      earliest: story.earliest.id,
    }

    Told { shown, peak: story.peak_authors, posts: posts.map(post => post.id) }
  })
}

test "stories and their posts agree with the plain version" (
  seed: u64,
  hours: habits.Hours,
  reposts: Bool,
) with scenarios {
  set_time_limit(120s)
  var (Draw { posts, unwanted }) = draw(seed, story_ages, busy_hours: 73)
  with_server(() => {
    reader = post_all(edit posts, reposts)
    expect told_to(reader, hours) == plain.stories_among(posts, hours)
    put(reader, "/muted-phrases/{typed(unwanted[0]).percent_encode()}")
    expect told_to(reader, 72) == plain.stories_among(without(posts, unwanted[..1]), 72)
  })
}

test "the drawn stories often grow, have related phrases and habits, and share a phrase" {
  set_time_limit(120s)
  var grown = 0, joined = 0, discounted = 0, repeated = 0
  for seed in 0..20 {
    stories = plain.stories_among(draw(u64(seed), story_ages, busy_hours: 73).posts, 72)
    if stories.any(story => story.shown.authors > story.peak) { grown += 1 }
    if stories.any(story => story.shown.phrases.size > 1) { joined += 1 }
    if stories.any(story => story.shown.usual > 0) { discounted += 1 }
    if Set.of(stories.map(story => story.shown.phrases[0])).size < stories.size { repeated += 1 }
  }

  expect [grown, joined, discounted, repeated].filter(count => count < 3) == []
}
