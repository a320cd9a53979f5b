// GET /topic-posts opens a topic or a story, by listing its posts.
import error
import server/http { Request, SignedIn }
import server/rate
import server/verbs { Verbs }
import ./access
import ./circle { Circle }
import ./counted { CountedPost }
import ./habits { Window }
import ./paging { Page, Wanted }
import ./phrases
import ./replies { Quote }
import ./state { database }
import ./wording { Wording }

pub fn add_routes(edit router: http.Router<Text>) { router.read("GET /topic-posts", list) }

data Subject { phrase: Text, start: Moment?, end: Moment? }
Subject is http.Query { null_is_none = false }

const pages = rate.Rate { name: "topic-posts", n: 60, per: 1m }

fn list(caller: SignedIn<Text>, request: Request, subject: Subject, wanted: Wanted) -> Page<Quote> {
  (phrase, window) = (subject.words(), subject.window(Clock.now()))
  rate.enforce(pages, caller.id)
  (everyone, viewer) = (database.members(), access.viewer_for(caller))
  database.read(request, state => {
    circle = Circle(state, everyone, viewer)

    // A few links change if they're read again, as when a ´ has left its accent after an "e". Both
    // forms can be topics, so the one that was sent comes first.
    if phrase.has('/') and phrase != subject.phrase {
      as_shown = circle.posts_oldest_first(window, saying: subject.phrase)
      if not as_shown.is_empty() { return page_of(as_shown, wanted) }
    }

    page_of(circle.posts_oldest_first(window, saying: phrase), wanted)
  })
}

fn Subject.words(self) -> Text {
  words = Wording(@phrase).text
  error.check(
    not words.is_empty() and not words.has('\n'),
    "a phrase needs words, and can't be split by punctuation or a link",
    code: "bad_phrase",
  )

  words
}

fn Subject.window(self, now: Moment) -> Window {
  match (@start, @end) {
    (none, none) => Window.recent(now)
    (some(start), some(end)) if 0s <= end - start <= 1h * habits.max_hours =>
      Window.between(start, end)
    else => fail error.bad_request(
      "start and end go together, and end is 0 to 72 hours after start",
      code: "bad_times",
    )
  }
}

// The store only pages one author's rows. As with its cursors, this one names the last post of a
// page, works even if that's deleted, and gets the first page if it's anything else.
fn page_of(posts: [CountedPost], wanted: Wanted) -> Page<Quote> {
  (time, id) = wanted.from.cut('-')
  seen = match (Moment.from_sort_key(time), id) {
    (some(last_time), some(last_id)) => posts.count(post => post.order() <= (last_time, last_id))
    else => 0
  }

  shown = posts[seen..].first_items(wanted.limit)
  cursor = shown.last().map(last => "{last.posted_at.sort_key()}-{last.id}")
  Page {
    items: shown.map(post => replies.quote(post)),
    next: if seen + shown.size < posts.size { cursor } else { none },
  }
}
