// A fragment gives way to a longer phrase, however many words that has.
import random { Rng }
import server/scenarios
import ./circle { recent_posts }
import ./originals { Original }
import ./phrases { RecentPost }
import ./plain { Said }
import ./survey { PastPost, Survey }
import ./topics
import ./wording { Wording }
import ./scenes { followed_by, post, reader_after, stories_in_full, topics_in_full, with_server }

const address = "state of the union address"

test "a fragment gives way to a phrase of five words that has three quarters of its authors"
    with scenarios {
  with_server(() => {
    reader = reader_after([address, address, address, "state of the union"])
    expect topics_in_full(reader) == ["{address} 3"] and stories_in_full(reader) == ["{address} 3"]
    _ = post(followed_by(reader, "ed"), "state of the union")
    expect topics_in_full(reader) == ["state of the union + {address} 5"]
  })
}

// Each of `yesterday` is another author's post.
fn shown(recent: [RecentPost], yesterday: [Text] = []) -> List<Text> {
  var survey = Survey(recent)
  for text in yesterday {
    survey.add_author([PastPost { day: 1, wording: Wording(text) }])
  }

  topics.join(recent, survey.rising(recent)).map(topic => {
    "{topic.phrases.map(phrase => phrase.text).join(" + ")} {topic.authors(recent)}"
  })
}

fn any_run(edit rng: Rng, words: [Text]) -> List<Text> {
  copy words[rng.below(words.size)..].first_items(1 + rng.below(words.size))
}

test "a saying of any length is the one topic if it has three quarters of each part's authors" (
  seed: u64,
) {
  var rng = random.new(seed), lines = List<Text>()
  (size, authors) = (2 + rng.below(40), 3 + rng.below(10))
  words = List.filled_by(size, at => {
    if 0 < at < size - 1 and rng.below(2) == 0 { "the" } else { "w{at}" }
  })

  for author in 0..authors { lines.push("a{author}: {words.join(" ")}") }

  // The others have some of its parts, but never all of it.
  for author in 0..authors / 3 {
    cut = 1 + rng.below(size - 1)
    parts = [any_run(edit rng, words[..cut]), words[..cut], words[cut..]]
    lines.push(
      "b{author}: {parts.first_items(1 + rng.below(3)).map(part => part.join(" ")).join(", ")}"
    )
  }

  expect shown(recent_posts(lines.map(line => line[..]))) == ["{words.join(" ")} {authors}"]
}

const few_words: List<Text> = ["ha", "the", "hat", "of", "red", "zoo", "cub"]

// Long runs of two sayings, which may repeat themselves. Some are reposted, and some are habits.
fn echoes(seed: u64) -> List<Said> {
  var rng = random.new(seed), posts = List<Said>()
  variety = 1 + rng.below(few_words.size)
  sayings = List.filled_by(2, _ => {
    List.filled_by(5 + rng.below(8), _ => few_words[rng.below(variety)])
  })

  for _ in 0..2 + rng.below(7) {
    clauses = List.filled_by(1 + rng.below(2), _ => {
      saying = sayings[rng.below(2)]
      copy saying[rng.below(3)..saying.size - rng.below(3)]
    })

    (first, is_reposted, is_past) = (posts.size, rng.below(2) == 0, rng.below(12) == 0)
    for _ in 0..if is_past { 1 } else { 1 + rng.below(5) } {
      posts.push(Said {
        id: "{posts.size}",
        author: if is_past { "old{first}" } else { "a{rng.below(16)}" },
        hours_ago: if is_past { 24 } else { 0 },
        clauses,
        source: if is_reposted { first } else { posts.size },
      })
    }
  }

  posts
}

fn Said.typed(self) -> Text { @clauses.map(clause => clause.join(" ")).join(", ") }

test "long phrases that overlap and repeat themselves agree with the plain version" (seed: u64) {
  posts = echoes(seed)
  recent = posts.filter(said => said.hours_ago == 0).map(said => RecentPost {
    id: said.id,
    author: said.author,
    posted_at: Moment.epoch(),
    text: said.typed(),
    wording: Wording(said.typed()),
    original: Original { key: ("zed", Moment.epoch(), "{said.source}"), author: "zed" },
  })

  expect shown(recent, posts.filter(said => said.hours_ago > 0).map(said => said.typed()))
    == plain.topics_among(posts).map(topic => "{topic.phrases.join(" + ")} {topic.authors}")
}
