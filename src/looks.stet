// Finds the topics that a reader had now, an hour ago, and so on.
import ./counted { CountedPost }
import ./habits { Hours }
import ./phrases { Phrase, Shared }
import ./ranking
import ./survey { Survey }
import ./topics { Topic }
import ./usage { AgedPost, Usage }

// The recent posts of a look are those from `first` up to `end`. Its phrases count their positions
// from `first`.
type Look { hours_ago: u16, first: Size, end: Size, shared: Shared }
  claim @shared.short.all_distinct(phrase => phrase.text)

// Like a Survey, for all the looks at once. It's given each author's posts in `remembered()`.
pub type Looks { now: Moment, latest_first: List<Look>, usage: Usage }

// `posts` are those of the last `hours`, oldest first.
pub fn Looks.new(posts: [CountedPost], now: Moment, hours: Hours) -> Looks {
  var looks = List<Look>(), texts = Set<Text>()
  for hours_ago in 0..=hours - habits.recent_hours {
    first =
      posts.partition_point(post => now - post.posted_at >= 1h * hours_ago + habits.recent_span)
    end = posts.partition_point(post => now - post.posted_at >= 1h * hours_ago)
    shared = phrases.shared_by(posts[first..end])
    for phrase in shared.short { texts.add(phrase.text) }
    looks.push(Look { hours_ago: u16(hours_ago), first, end, shared })
  }

  Looks { now, latest_first: looks, usage: Usage(texts) }
}

// No post outside this makes a difference to any look.
pub fn Looks.remembered(self) -> habits.Window {
  habits.Window { end: @now, length: 1h * (@latest_first.size - 1) + habits.memory_span }
}

pub fn Looks.add_author(edit self, posts: [CountedPost]) {
  @usage.add_author(posts.map(post => AgedPost {
    hours_ago: u16((@now - post.posted_at).seconds() / 3_600),
    wording: post.wording,
  }))
}

// Returns the topics of the latest look, then those of the one before, and so on. Their phrases
// have positions in all of `posts`.
pub fn Looks.topics(self, posts: [CountedPost]) -> List<Topic> {
  var all = List<Topic>()
  for look in @latest_first {
    recent = posts[look.first..look.end]
    survey = Survey.looking_back(look.hours_ago, look.shared, @usage)
    for topic in topics.join(recent, ranking.strongest_first(survey, recent)) {
      all.push(Topic { ..topic, phrases: topic.phrases.map(phrase => moved(phrase, look.first)) })
    }
  }

  all
}

fn moved(phrase: Phrase, by: Size) -> Phrase {
  Phrase { text: phrase.text, posts: phrase.posts.map(post => Size(post + by)) }
}
