import random
import ./samples { Line, posts_from, recent_posts, rising_in, shown, topics_in }
import ./wording { Wording }

test "a phrase is shown without its fragments" {
  expect shown(recent_posts(["a b c: total solar eclipse"])) == ["total solar eclipse 3"]
}

test "the overlapping parts of a quotation are joined into the whole" {
  quotation = "one small step for a man and one giant leap for mankind"
  expect shown(recent_posts(["a: that is {quotation} to me", "b c: so it is {quotation}"]))
    == ["{quotation} 3"]
}

test "a saying is shown whole, even if someone says a part of it first" {
  news = "earthquake has just been in lisbon"
  expect shown(recent_posts(["a: earthquake! {news}", "b c: {news}"])) == ["{news} 3"]

  chant = "workers want fair pay and we want it today"
  expect shown(recent_posts(["a b c: fair pay and we want... {chant}"])) == ["{chant} 3"]
}

test "overlapping phrases in mostly the same posts are one topic" {
  lines = ["a b: solar eclipse glasses", "c d: solar eclipse", "e: eclipse glasses"]
  expect shown(recent_posts(lines)).size == 1
  expect shown(recent_posts(["a b c: earthquake, lisbon", "d: earthquake"]))
    == ["earthquake + lisbon 4"]
}

test "phrases in different posts are different topics, even from the same authors" {
  expect shown(recent_posts(["a b c: red panda", "a b c d: red wedding"]))
    == ["red wedding 4", "red panda 3"]
}

test "one event is one topic, however many wordings it spreads in" {
  lines = [
    "a b c: big earthquake here",
    "d e f: anyone feel that earthquake",
    "g h i: earthquake drill",
  ]
  expect shown(recent_posts(lines))
    == ["earthquake + feel that earthquake + big earthquake + earthquake drill 9"]
  expect shown(recent_posts(["a b c: lisbon earthquake", "d e f: earthquake in lisbon"]))
    == ["earthquake + lisbon + earthquake in lisbon + lisbon earthquake 6"]
  expect shown(recent_posts(["a b c: total solar eclipse", "d e f: solar eclipse glasses"]))
    == ["solar eclipse + solar eclipse glasses + total solar eclipse 6"]
}

test "a word isn't a fragment of another that has its letters" {
  expect shown(recent_posts(["a b c: rain, ukraine"])) == ["rain + ukraine 3"]
  expect shown(recent_posts(["a b c: ukraine ceasefire, ai"])) == ["ukraine ceasefire + ai 3"]
}

test "a word or a link isn't a fragment of a link that spells it out" {
  expect shown(recent_posts(["a b c: cars https://a.example/cars"]))
    == ["cars + https://a.example/cars 3"]
  expect shown(recent_posts(["a b c: https://a.example https://a.example/cars"]))
    == ["https://a.example + https://a.example/cars 3"]
}

test "one author can't raise a topic or join two by repeating them" {
  lines = ["a b c d: eclipse", "e f g: election", "e e e e e e e e e: eclipse, election"]
  expect shown(recent_posts(lines)) == ["eclipse 5", "election 3"]
}

test "there are at most five topics, of at most four phrases" {
  lines = ["a b c: k", "a b c: l", "a b c: m", "a b c: n", "a b c: o", "a b c d: p, q, r, s, t"]
  expect shown(recent_posts(lines)) == ["p + q + r + s 4", "k 3", "l 3", "m 3", "n 3"]
}

test "the representative post has most in common with the others, and repeats earn nothing" {
  recent = recent_posts([
    "a: eclipse",
    "b b b b: eclipse, buy cheap pills, cheap pills",
    "c: clouds hid the eclipse",
    "d e: eclipse? clouds over lisbon",
  ])

  topic = topics_in(recent)[0]
  expect recent[topic.representative(recent)].author == "d"
  expect recent[topic.earliest(recent)].author == "a"
}

test "the earliest post is found by its time and then its id, in any order" {
  var recent = recent_posts(["a b c d: eclipse"])
  recent[0].posted_at = recent[3].posted_at
  recent[2].posted_at = recent[1].posted_at
  recent.reverse()
  expect recent[topics_in(recent)[0].earliest(recent)].author == "b"
}

// With so few words, generated posts overlap in every way.
type Token = Int where 0 <= it < 6
const tokens: List<Text> = ["red", "panda", "bred", "zoo", "the", ","]
const comma: Token = 5

fn generated(lines: [Line<Token>]) -> List<CountedPost> {
  posts_from(lines, token => tokens[token])
}

// Finds a phrase's posts from what was typed.
fn posts_saying(recent: [CountedPost], phrase: Str) -> List<CountedPost> {
  recent.filter(post => " {post.text} ".contains(" {phrase} "))
}

test "every topic is true of the posts, and no fragment is shown for the same ones" (
  lines: List<Line<Token>>,
) {
  recent = generated(lines)
  found = topics_in(recent)
  for topic in found {
    saying = posts_saying(recent, topic.phrases[0].text)
    expect topic.authors(recent) == Set.of(saying.map(post => post.author)).size
    expect topic.authors(recent) >= 3
    expect recent[topic.earliest(recent)] == saying[0]
    expect saying.has(recent[topic.representative(recent)])
  }

  all = found.flat_map(topic => topic.phrases.map(phrase => phrase.text))
  for i, whole in all {
    for j, part in all {
      if i != j and " {whole} ".contains(" {part} ") {
        expect posts_saying(recent, whole) != posts_saying(recent, part)
      }
    }
  }

  is_anything_shared = tokens[..4].any(word => {
    Set.of(posts_saying(recent, word).map(post => post.author)).size >= 3
  })

  expect found.is_empty() == not is_anything_shared
}

test "while there's room, every rising phrase is shown, by itself or as words of a longer one" (
  lines: List<Line<Token>>,
) {
  recent = generated(lines)
  found = topics_in(recent)
  if found.size == 5 or found.any(topic => topic.phrases.size == 4) { return }
  all = found.flat_map(topic => topic.phrases.map(phrase => " {phrase.text} "))
  for each in rising_in(recent) {
    expect all.any(phrase => phrase.contains(" {each.phrase.text} "))
  }
}

// Returns the runs of a post's words that could be shown, whatever their length.
fn runs_of(post: CountedPost) -> List<Text> {
  post.text.split(',').list().flat_map(clause => {
    words = Wording(clause)
    runs = words.words().flat_map(word => words.runs_from(word)).map(run => Text(words.at(run)))
    runs.filter(run => not run.starts_with("the") and not run.ends_with("the"))
  })
}

// Each author posts one saying, with parts of it before and after. They're drawn from a seed, since
// lists that are generated freely seldom repeat several words.
fn echoing(seed: u64) -> List<CountedPost> {
  var rng = random.new(seed), lines = List<Line<Token>>()
  saying = List.filled_by(1 + rng.below(9), _ => Token(rng.below(5)))
  for author in 0..3 + rng.below(3) {
    var clauses = List.filled_by(rng.below(3), _ => {
      copy saying[rng.below(saying.size)..].first_items(1 + rng.below(5))
    })

    clauses.insert(rng.below(clauses.size + 1), saying)
    lines.push(Line { authors: u8(1 << author), tokens: clauses.join([comma]) })
  }

  generated(lines)
}

test "no phrase is shown if all of its posts have a longer one around it" (seed: u64) {
  recent = echoing(seed)
  for phrase in topics_in(recent).flat_map(topic => topic.phrases) {
    posts = posts_saying(recent, phrase.text)
    around = runs_of(posts[0]).filter(run => {
      " {run} ".contains(" {phrase.text} ") and posts_saying(posts, run) == posts
    })

    expect Set.of(around).keys() == [phrase.text]
  }
}

// Everything about the topics that a reader is sent.
fn presented(recent: [CountedPost]) -> List<(List<Text>, Size, Text, Text)> {
  topics_in(recent).map(
    topic => (
      topic.phrases.map(phrase => phrase.text),
      topic.authors(recent),
      recent[topic.representative(recent)].id,
      recent[topic.earliest(recent)].id,
    )
  )
}

test "repeating any posts changes nothing" (lines: List<Line<Token>>, repeated: List<u8>) {
  recent = generated(lines)
  if recent.is_empty() { return }
  var noisy = copy recent
  for at in repeated {
    noisy.push(CountedPost {
      ..recent[at % recent.size],
      id: "again",
      posted_at: Moment.epoch() + 1m * noisy.size,
    })
  }

  expect presented(noisy) == presented(recent)
}

test "the order that posts are read in changes nothing" (lines: List<Line<Token>>) {
  recent = generated(lines)
  expect presented(recent.reversed()) == presented(recent)
}
