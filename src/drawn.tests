// Compares the server with plain.tests, on drawn posts in which phrases of several words meet
// habits, links, muting and suppression. They're drawn from a seed, since lists that are generated
// freely seldom have three authors who agree on five words.
import json
import random { Rng }
import server/scenarios { TestClient, wait }
import ./plain { Said, Shown }
import ./scenes { delete, log_in, post, put, reader_of, with_server }

const names: List<Text> = ["ann", "bo", "cy", "di", "ed", "flo", "gus", "hal"]

const link = "https://zoo.example/red-panda/cub%20b%6frn"
const link_pieces: List<Text> = ["https", "zoo", "example", "red", "panda", "cub", "20b", "6frn"]
const decoded_pieces: List<Text> = ["https", "zoo", "example", "red", "panda", "cub", "born"]

const words: List<Text> = [
  "red", "panda", "bred", "zoo", "l'zoo", "パンダ", "izmir", "cub", "born", "today", "the", "of",
]

// How many hours ago posts are written: on the days that make a habit, on one that only counts
// toward the average, in the hours that are ignored, and recently.
const past_ages = [672, 504, 336, 168, 72, 24, 10]
const recent_ages = [5, 0]

fn pick<T: Copy + Owned>(edit rng: Rng, items: [T]) -> T { items[rng.below(items.size)] }

fn some_of(edit rng: Rng, saying: [Text]) -> List<Text> {
  start = rng.below(saying.size)
  copy saying[start..].first_items(1 + rng.below(saying.size))
}

// A post has all or part of one or two of the sayings that are going around, and perhaps the link.
fn clauses_from(edit rng: Rng, sayings: [List<Text>]) -> List<List<Text>> {
  var clauses = List<List<Text>>()
  for _ in 0..1 + rng.below(2) {
    saying = pick(edit rng, sayings)
    clauses.push(if rng.below(2) == 0 { saying } else { some_of(edit rng, saying) })
    if rng.below(8) == 0 { clauses.push([link]) }
  }

  clauses
}

// Katakana is typed against the other words, and "izmir" has its capital if it comes first.
fn typed(clause: [Text]) -> Text {
  var text: Text = if clause[0] == "izmir" { "İzmir" } else { clause[0] }
  for at in 1..clause.size {
    if (clause[at - 1] == "パンダ") == (clause[at] == "パンダ") { text.push(' ') }
    text.add(clause[at])
  }

  text
}

// The posts are oldest first. Each of `unwanted` is a phrase to mute or suppress.
data Draw { posts: List<Said>, unwanted: List<List<Text>> }

fn draw(seed: u64) -> Draw {
  var rng = random.new(seed), posts = List<Said>()
  sayings = List.filled_by(4, _ => List.filled_by(1 + rng.below(6), _ => pick(edit rng, words)))
  for hours_ago in past_ages.filter(_ => rng.below(2) == 0) + recent_ages {
    for _ in 0..1 + rng.below(if hours_ago < 6 { 7 } else { 2 }) {
      clauses = clauses_from(edit rng, sayings)
      for _ in 0..1 + rng.below(if hours_ago < 6 { 5 } else { 2 }) {
        posts.push(Said { id: "{posts.size}", author: pick(edit rng, names), hours_ago, clauses })
      }
    }
  }

  unwanted = List.filled_by(6, _ => {
    readings = readings_of(pick(edit rng, posts))
    some_of(edit rng, pick(edit rng, readings))
  })

  Draw { posts, unwanted }
}

// An unwanted phrase is found across punctuation, and inside a link, decoded or not.
fn readings_of(post: Said) -> List<List<Text>> {
  [link_pieces, decoded_pieces].map(pieces => {
    post.clauses.flat_map(clause => if clause == [link] { pieces } else { clause })
  })
}

fn without(posts: [Said], unwanted: [List<Text>]) -> List<Said> {
  posts.filter(post => {
    not readings_of(post).any(reading => unwanted.any(phrase => plain.mentions(reading, phrase)))
  })
}

fn shown_to(reader: TestClient) -> List<Shown> {
  json.parse(reader.get("/topics").body).at("topics").items().map(topic => Shown {
    phrases: [topic.at("phrase").text()] + topic.at("related").decode<List<Text>>(),
    authors: topic.at("authors").int(),
    usual: topic.at("usual_authors").int(),
    representative: topic.at("representative").at("id").text(),
    earliest: topic.at("earliest").at("id").text(),
  })
}

test "topics agree with the plain version, as phrases are muted and suppressed" (seed: u64)
    with scenarios {
  set_time_limit(120s)
  var (Draw { posts, unwanted }) = draw(seed)
  with_server(() => {
    (reader, authors) = reader_of(names.map(name => name[..]))
    var clock = posts[0].hours_ago
    for edit said in posts {
      wait(1h * (clock - said.hours_ago))
      clock = said.hours_ago
      author = authors[names.find(said.author) else panic("an author has a name")]
      said.id = post(author, said.clauses.map(clause => typed(clause)).join(", "))
    }

    expect shown_to(reader) == plain.topics_among(posts)
    admin = log_in("admin")
    for pair in unwanted.chunks(2) {
      muted = "/muted-phrases/{typed(pair[0]).percent_encode()}"
      suppressed = "/suppressed-phrases/{typed(pair[1]).percent_encode()}"
      put(reader, muted)
      expect shown_to(reader) == plain.topics_among(without(posts, pair[..1]))
      put(admin, suppressed)
      expect shown_to(reader) == plain.topics_among(without(posts, pair))
      delete(reader, muted)
      expect shown_to(reader) == plain.topics_among(without(posts, pair[1..]))
      delete(admin, suppressed)
    }
  })
}

// Without this, a change to `draw` could leave the test above comparing empty lists.
test "the drawn posts often have long phrases, habits and muted posts that matter" {
  var long = 0, joined = 0, discounted = 0, thinned = 0
  for seed in 0..40 {
    Draw { posts, unwanted } = draw(u64(seed))
    topics = plain.topics_among(posts)
    if topics.any(topic => topic.phrases.any(phrase => phrase.count(" ") >= 4)) { long += 1 }
    if topics.any(topic => topic.phrases.size > 1) { joined += 1 }
    if topics.any(topic => topic.usual > 0 and topic.phrases[0].has(' ')) { discounted += 1 }
    left = plain.topics_among(without(posts, unwanted[..1]))
    if not left.is_empty() and left != topics { thinned += 1 }
  }

  expect [long, joined, discounted, thinned].all(count => count >= 5)
}
