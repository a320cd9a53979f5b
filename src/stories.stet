// Joins the topics of many looks into stories.
import ./counted { CountedPost }
import ./habits
import ./phrases { count_authors, Phrase }
import ./topics { Topic }
import ./wording { has_part }

const max_stories = 10

// A story or a draft. The first phrase of its topic has all of its posts, and `peak_authors` is the
// count that it had in its look.
pub data Story { topic: Topic, peak_authors: Size, start: Moment, end: Moment }

// Whether its posts are exactly those that its phrase and its times would list, and those times are
// two posts' own, so that they're no further apart than the hours that were asked for.
pub spec fn Story.opens_in(self, posts: [CountedPost]) -> Bool {
  phrase = @topic.phrases.first() else return false
  is_exact = every at in phrase.posts { at < posts.size } and every at, post in posts {
    phrase.posts.has(at) == (@start <= post.posted_at <= @end and post.wording.says(phrase.text))
  }

  is_exact and @start <= @end and has_time(posts, @start) and has_time(posts, @end)
}

spec fn has_time(posts: [CountedPost], time: Moment) -> Bool {
  any post in posts { post.posted_at == time }
}

// `posts` are oldest first. `seen` has the topics of the latest look first, which settles a tie.
pub fn join(posts: [CountedPost], seen: [Topic]) -> List<Story> {
  claim result.size <= 10
  claim every story in result { story.opens_in(posts) }

  var stories = List<Story>(), posts_of_stories = List<Set<Size>>()
  for topic in seen.sorted_by(topic => 2 * topic.usual - topic.authors(posts)) {
    draft = draft_from(topic, posts)
    phrase = draft.topic.phrases[0]
    authors = count_authors(posts, phrase.posts)
    match posts_of_stories.find_where(
      theirs => topics.is_mostly_in(posts, phrase, authors, theirs)
    ) {
      some(at) => if stories[at].can_relate(phrase) { stories[at].topic.phrases.push(phrase) }
      none => if stories.size < max_stories {
        posts_of_stories.push(Set.of(phrase.posts))
        stories.push(draft)
      }
    }
  }

  stories
}

// Takes in each post with the topic's phrase that's under six hours from one that it has. A topic's
// own posts are all that close, so it's enough to begin with one.
fn draft_from(take topic: Topic, posts: [CountedPost]) -> Story {
  claim result.opens_in(posts)

  peak_authors = topic.authors(posts)
  phrase = topic.phrases[0]
  var start = posts[phrase.posts[0]].posted_at, end = start
  for post in reverse posts {
    if is_just_before(post.posted_at, start) and post.says(phrase.text) { start = post.posted_at }
  }

  for post in posts {
    if is_just_before(end, post.posted_at) and post.says(phrase.text) { end = post.posted_at }
  }

  var taken = List<Size>()
  for at, post in posts {
    if start <= post.posted_at <= end and post.says(phrase.text) { taken.push(at) }
  }

  topic.phrases[0].posts = taken
  Story { topic, peak_authors, start, end }
}

fn is_just_before(earlier: Moment, later: Moment) -> Bool {
  0s < later - earlier < habits.recent_span
}

fn Story.can_relate(self, phrase: Phrase) -> Bool {
  @topic.phrases.size < topics.max_phrases_per_topic
    and not @topic.phrases.any(shown => has_part(shown.text, phrase.text))
    and not @topic.phrases[1..].any(related => has_part(phrase.text, related.text))
}
