// Joins rising phrases into topics, and picks the posts that present each one.
import ./counted { CountedPost }
import ./phrases { Phrase }
import ./survey { Rising }
import ./wording { has_part }

const max_topics = 5
pub const max_phrases_per_topic = 4

// The first phrase names the topic, and its posts are the topic's. The others were joined to it.
pub data Topic { phrases: List<Phrase>, usual: Size }

// `rising` is strongest first, and so is the result.
pub fn join(recent: [CountedPost], rising: [Rising]) -> List<Topic> {
  claim has_no_fragments(result)
  claim every topic in result { topic.comes_from(rising, recent) }
  claim if rising.size > 0 {
    result.size > 0 and result[0].phrases[0].posts == rising[0].phrase.posts
  }

  var topics = List<Topic>(), posts_of_topics = List<Set<Size>>()
  for each in rising {
    home =
      posts_of_topics.find_where(posts => is_mostly_in(recent, each.phrase, each.authors, posts))
    has_room = match home {
      some(at) => topics[at].phrases.size < max_phrases_per_topic
      none => topics.size < max_topics
    }

    // Testing before as well as after saves widening every part of a long quotation.
    if not has_room or is_shown(topics, each.phrase) { continue }
    phrase = each.phrase.widened(recent)
    if is_shown(topics, phrase) { continue }

    match home {
      some(at) => topics[at].phrases.push(phrase)
      none => {
        posts_of_topics.push(Set.of(phrase.posts))
        topics.push(Topic { phrases: [phrase], usual: each.usual })
      }
    }
  }

  topics
}

pub spec fn is_widened(phrase: Phrase, from: Phrase, recent: [CountedPost]) -> Bool {
  phrase.posts == from.posts
    and phrase.includes(from)
    and if from.is_true_of(recent) { phrase.is_true_of(recent) }
}

// Each of its phrases stands for a rising one, and `usual` is that of the first.
pub spec fn Topic.comes_from(self, rising: [Rising], recent: [CountedPost]) -> Bool {
  @phrases.size > 0 and every at, phrase in @phrases {
    any each in rising {
      is_widened(phrase, each.phrase, recent) and (at > 0 or @usual == each.usual)
    }
  }
}

// No phrase is part of another that has the same posts, in its own topic or any other.
pub spec fn has_no_fragments(topics: [Topic]) -> Bool {
  every a, topic in topics {
    every i, whole in topic.phrases {
      every b, other in topics {
        every j, part in other.phrases {
          if (a != b or i != j) and wording.is_part_of(part.text, whole.text) {
            whole.posts != part.posts
          }
        }
      }
    }
  }
}

// This counts authors and not posts, so that nobody can join two topics by repeating themselves.
pub fn is_mostly_in(
  recent: [CountedPost],
  phrase: Phrase,
  authors: Size,
  posts: Set<Size>,
) -> Bool {
  shared = phrase.posts.filter(post => posts.has(post))
  2 * phrases.count_authors(recent, shared) > authors
}

fn is_shown(topics: [Topic], phrase: Phrase) -> Bool {
  topics.any(topic => topic.phrases.any(shown => {
    shown.posts == phrase.posts
      and (has_part(shown.text, phrase.text) or has_part(phrase.text, shown.text))
  }))
}

pub fn Topic.authors(self, recent: [CountedPost]) -> Size {
  claim result == phrases.first_voices(recent, @phrases[0].posts)

  phrases.count_authors(recent, @phrases[0].posts)
}

pub fn Topic.earliest(self, recent: [CountedPost]) -> Size {
  claim @phrases[0].posts.has(result)
  claim every post in @phrases[0].posts { recent[result].posted_at <= recent[post].posted_at }

  @phrases[0].posts.min_by(post => recent[post].order()) else panic("a topic has posts")
}

// Returns the post that has most in common with what the topic's other authors wrote: each of its
// words scores a point for each of them who used it. The earliest wins a tie.
pub fn Topic.representative(self, recent: [CountedPost]) -> Size {
  claim @phrases[0].posts.has(result)

  posts = @phrases[0].posts
  var counted = Set<(Str, Str)>(), authors_using = Map<Str, Int>()
  for post in posts {
    for word in recent[post].wording.telling_words() {
      if counted.add((word, recent[post].author[..])) { authors_using.increment(word) }
    }
  }

  var ranks = List<(Int, Moment, Str)>()
  for post in posts {
    var score = 0
    for word in recent[post].wording.telling_words() {
      score += (authors_using.get(word) else panic("every word was counted")) - 1
    }

    ranks.push((-score, recent[post].posted_at, recent[post].id[..]))
  }

  posts[ranks.find_min_by(rank => rank) else panic("a topic has posts")]
}
