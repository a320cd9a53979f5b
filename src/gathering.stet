// Reads one author's stored posts for a reader's topics.
import server/members { Members }
import ./access { Opened, Pass }
import ./counted { CountedPost, PastPost }
import ./habits { DaysAgo, Window }
import ./phrases
import ./screen { Screen }
import ./state { PostKey, State }
import ./survey

// The post under this key, if it's the pass's author's and the screen admits it.
pub spec fn admitted(
  state: State,
  everyone: Members,
  screen: Screen,
  pass: Pass,
  key: PostKey,
) -> Opened? {
  stored = try state.posts.row(key)
  if key.0 == pass.author_id() { screen.admitted(state, everyone, pass, stored) } else { none }
}

// Whether the store gives this key among an author's posts from `since` on. A proof doesn't know
// how the store orders its keys, so only tests show that those are all of the later ones.
pub spec fn is_since(state: State, key: PostKey, since: Moment) -> Bool {
  state.posts.all().under(key.0).from((key.0, since)).rows_left().has(key)
}

pub spec fn is_copy(copied: CountedPost, key: PostKey, post: Opened, author: Str) -> Bool {
  copied.posted_at == key.1
    and copied.id == key.2
    and copied.author == author
    and copied.text == post.written.text
    and copied.wording == post.written.wording
    and copied.original == post.original
}

pub spec fn is_admitted_copy(
  each: CountedPost,
  state: State,
  everyone: Members,
  screen: Screen,
  pass: Pass,
  window: Window,
) -> Bool {
  key: PostKey = (pass.author_id(), each.posted_at, each.id)
  window.has(each.posted_at)
    and admitted(state, everyone, screen, pass, key) is some(post)
    and is_copy(each, key, post, pass.author.name)
}

pub fn posts_in(
  state: State,
  everyone: Members,
  screen: Screen,
  pass: Pass,
  window: Window,
) -> List<CountedPost> {
  claim every each in result {
    is_admitted_copy(each, state, everyone, screen, pass, window)
  }

  claim every key: PostKey {
    if is_since(state, key, window.end - window.length)
        and window.has(key.1)
        and admitted(state, everyone, screen, pass, key) is some(post) {
      any each in result { is_copy(each, key, post, pass.author.name) }
    }
  }

  var recent = List<CountedPost>()
  for row in state.posts.all()
      .under(pass.author_id())
      .from((pass.author_id(), window.end - window.length)) {
    invariant every each in recent {
      is_admitted_copy(each, state, everyone, screen, pass, window)
    }

    invariant every key: PostKey {
      if is_since(state, key, window.end - window.length)
          and window.has(key.1)
          and admitted(state, everyone, screen, pass, key) is some(post) {
        _rest.rows_left().has(key)
          or any each in recent { is_copy(each, key, post, pass.author.name) }
      }
    }

    (_, posted_at, id) = row.key()
    if not window.has(posted_at) { continue }
    post = screen.admit(state, everyone, pass, row.value()) else continue
    recent.push(CountedPost {
      id,
      author: pass.author.name,
      posted_at,
      text: post.written.text,
      wording: post.written.wording,
      original: post.original,
    })
  }

  recent
}

pub spec fn is_admitted_past(
  each: PastPost,
  state: State,
  everyone: Members,
  screen: Screen,
  pass: Pass,
  now: Moment,
) -> Bool {
  any key: PostKey {
    habits.is_on_day(key.1, now, each.day)
      and admitted(state, everyone, screen, pass, key) is some(post)
      and post.written.wording == each.wording
  }
}

pub fn past_posts(
  state: State,
  everyone: Members,
  screen: Screen,
  pass: Pass,
  now: Moment,
) -> List<PastPost> {
  claim every each in result { is_admitted_past(each, state, everyone, screen, pass, now) }
  claim every key: PostKey {
    every day: DaysAgo {
      if is_since(state, key, now - (24h * 28 + 15h))
          and habits.is_on_day(key.1, now, day)
          and admitted(state, everyone, screen, pass, key) is some(post) {
        any each in result { each.day == day and each.wording == post.written.wording }
      }
    }
  }

  var past = List<PastPost>()
  for row in state.posts.all()
      .under(pass.author_id())
      .from((pass.author_id(), now - habits.memory_span)) {
    invariant every each in past { is_admitted_past(each, state, everyone, screen, pass, now) }
    invariant every key: PostKey {
      every day: DaysAgo {
        if is_since(state, key, now - (24h * 28 + 15h))
            and habits.is_on_day(key.1, now, day)
            and admitted(state, everyone, screen, pass, key) is some(post) {
          _rest.rows_left().has(key)
            or any each in past { each.day == day and each.wording == post.written.wording }
        }
      }
    }

    :past(day) = habits.period_of(row.key().1, now) else continue
    post = screen.admit(state, everyone, pass, row.value()) else continue
    past.push(PastPost { day, wording: post.written.wording })
  }

  past
}
