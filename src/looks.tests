import random { Rng }
import ./counted { CountedPost, PastPost }
import ./habits { Window }
import ./samples { topics_in }
import ./wording { Wording }

const now = Moment.from_seconds(1_800_000_000)
const names: List<Text> = ["ann", "bo", "cy", "di", "ed", "flo", "gus"]
const texts: List<Text> = ["red panda", "red panda cub", "red wedding", "storm, power cut", "storm"]

// Posts come in bursts, in the hours that are looked at and on the days that make their habits.
// Most are within a microsecond of a whole hour ago, which is where each period begins and ends.
fn draw(edit rng: Rng) -> List<CountedPost> {
  var posts = List<CountedPost>()
  for _ in 0..40 {
    text = texts[rng.below(texts.size)]
    hours_ago = 24 * [0, 0, 7, 14, 28][rng.below(5)] + rng.below(90)
    for _ in 0..1 + rng.below(9) {
      age = 1h * (hours_ago + rng.below(3)) + [-1us, 0us, 1us, 30m][rng.below(4)]
      author = names[rng.below(names.size)]
      posts.push(CountedPost {
        id: "{posts.size}",
        author,
        posted_at: now - age,
        text,
        wording: Wording(text),
      })
    }
  }

  posts.sorted_by(post => post.order())
}

// Each phrase of a topic with the ids of its posts, and the topic's usual authors.
data Seen { phrases: List<(Text, List<Text>)>, usual: Size }

fn seen(topic: Topic, posts: [CountedPost]) -> Seen {
  Seen {
    phrases: topic.phrases.map(
      phrase => (phrase.text, phrase.posts.map(post => posts[post].id).sorted())
    ),
    usual: topic.usual,
  }
}

// This is how /topics finds them.
fn surveyed(posts: [CountedPost], then: Moment) -> List<Seen> {
  recent = posts
    .filter(post => habits.period_of(post.posted_at, then) is :recent)
    .sorted_by(post => post.author[..])
  history = names.map(name => posts.filter(post => post.author == name).filter_map(post => {
    :past(day) = habits.period_of(post.posted_at, then) else return none
    some(PastPost { day, wording: post.wording })
  }))

  topics_in(recent, history).map(topic => seen(topic, recent))
}

fn looked_at(posts: [CountedPost], hours: Hours) -> List<Seen> {
  inside = posts.filter(post => Window { end: now, length: 1h * hours }.has(post.posted_at))
  var looks = Looks(inside, now, hours)
  remembered = posts.filter(post => looks.remembered().has(post.posted_at))
  for name in names {
    looks.add_author(remembered.filter(post => post.author == name))
  }

  looks.topics(inside).map(topic => seen(topic, inside))
}

test "each look has the topics that a survey at its time finds" (seed: u64, hours: Hours) {
  var rng = random.new(seed), expected = List<Seen>()
  posts = draw(edit rng)
  for hours_ago in 0..=hours - 6 { expected.append(surveyed(posts, now - 1h * hours_ago)) }
  expect looked_at(posts, hours) == expected
}

// Ann, Bo and Cy say the same at each of these ages, which are oldest first.
fn choruses(ages: [Duration]) -> List<CountedPost> {
  ages.flat_map(age => names[..3].map(author => {
    CountedPost {
      id: author,
      author,
      posted_at: now - age,
      text: "storm",
      wording: Wording("storm"),
    }
  }))
}

test "the oldest look reaches to just under the last hour" {
  hours = each(6, 7, 72)
  expect looked_at(choruses([1h * hours - 1us]), hours).size == 1
  expect looked_at(choruses([1h * hours]), hours).is_empty()
}

test "the oldest look remembers its own four weeks" {
  (two_weeks, forgotten) = (66h + 24h * 14, 66h + 24h * 28 + 15h)
  expect looked_at(choruses([forgotten - 1us, two_weeks, 71h]), 72).is_empty()
  expect looked_at(choruses([forgotten, two_weeks, 71h]), 72).size == 1
}

// Stories put the phrases of different looks side by side, and add to their posts. This is why
// that never shows a phrase and its fragment for the same posts.
test "no look has a phrase whose posts all contain a longer one, from any look" (seed: u64) {
  var rng = random.new(seed)
  posts = draw(edit rng)
  shown = Set.of(looked_at(posts, 72).flat_map(topic => topic.phrases))
  for (part, ids) in shown {
    theirs = posts.filter(post => ids.has(post.id))
    for (whole, _) in shown {
      if whole != part and wording.has_part(whole, part) {
        expect not theirs.all(post => post.says(whole))
      }
    }
  }
}
