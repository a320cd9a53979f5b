// Which stored posts count for a reader, in the terms that the claims about routes use. None of
// this is run, and circle.stet is proved to agree with it.
import server/members { Members }
import ./access { Opened }
import ./counted { CountedPost, PastPost }
import ./habits { DaysAgo, is_on_day, is_recent, Window }
import ./screen { is_unwanted, reposts_muted_account }
import ./state { PostKey, State }
import ./wording { Wording }

// Who is reading, and what's stored when they ask.
pub spec data Reading { state: State, everyone: Members, reader: Text }

// The post under this key, if it counts toward the reader's topics.
pub spec fn Reading.counted(self, key: PostKey) -> Opened? {
  stored = try access.readable_post(@state, @reader, key)
  post = try access.as_shown(@state, @everyone, @reader, key.0, stored)
  if reposts_muted_account(@state, @reader, post) { return none }
  is_wanted = every phrase: Text {
    not (is_unwanted(@state, @reader, phrase) and post.written.mentions(phrase))
  }

  if access.is_in_circle(@state, @everyone, @reader, key.0) and is_wanted { post } else { none }
}

// Whether the store gives this key among an author's posts from `since` on. A proof doesn't know
// how the store orders its keys, so only tests show that those are all of the later ones.
pub spec fn is_since(state: State, key: PostKey, since: Moment) -> Bool {
  state.posts.all().under(key.0).from((key.0, since)).rows_left().has(key)
}

spec fn is_copy(copied: CountedPost, key: PostKey, post: Opened, author: Str) -> Bool {
  copied.posted_at == key.1
    and copied.id == key.2
    and copied.author == author
    and copied.text == post.written.text
    and copied.wording == post.written.wording
    and copied.original == post.original
}

pub spec fn Reading.is_counted_copy(self, each: CountedPost, key: PostKey) -> Bool {
  @counted(key) is some(post)
    and @everyone.get(key.0) is some(author)
    and is_copy(each, key, post, author.name)
}

pub spec fn Reading.counts(self, each: CountedPost) -> Bool {
  any key: PostKey { @is_counted_copy(each, key) }
}

spec fn is_asked_for(posted_at: Moment, words: Wording, window: Window, saying: Str?) -> Bool {
  window.has(posted_at) and if saying is some(phrase) { words.says(phrase) }
}

// This and the next say that `posts` are exactly those that count, in a window and with a phrase.
pub spec fn Reading.has_only(self, posts: [CountedPost], window: Window, saying: Str?) -> Bool {
  every each in posts {
    @counts(each) and is_asked_for(each.posted_at, each.wording, window, saying)
  }
}

pub spec fn Reading.has_all_by(
  self,
  author: Str,
  posts: [CountedPost],
  window: Window,
  saying: Str?,
) -> Bool {
  every key: PostKey {
    if key.0 == author
        and is_since(@state, key, window.end - window.length)
        and @counted(key) is some(post)
        and is_asked_for(key.1, post.written.wording, window, saying) {
      any each in posts { @is_counted_copy(each, key) }
    }
  }
}

spec fn Reading.is_recent_copy(self, each: CountedPost, key: PostKey, now: Moment) -> Bool {
  is_recent(key.1, now) and @is_counted_copy(each, key)
}

// This and the next say the same of the last six hours, without relying on a Window.
pub spec fn Reading.has_only_recent(self, recent: [CountedPost], now: Moment) -> Bool {
  every each in recent {
    any key: PostKey { @is_recent_copy(each, key, now) }
  }
}

pub spec fn Reading.has_all_recent_by(
  self,
  author: Str,
  recent: [CountedPost],
  now: Moment,
) -> Bool {
  every key: PostKey {
    is_due = key.0 == author and is_recent(key.1, now) and is_since(@state, key, now - 6h)
    if is_due and @counted(key) is not none {
      any each in recent { @is_recent_copy(each, key, now) }
    }
  }
}

pub spec fn Reading.is_past_copy(self, each: PastPost, key: PostKey, now: Moment) -> Bool {
  is_on_day(key.1, now, each.day)
    and @counted(key) is some(post)
    and post.written.wording == each.wording
}

// Whether `past` has exactly the author's posts that count toward habits.
pub spec fn Reading.is_past_of(self, author: Str, past: [PastPost], now: Moment) -> Bool {
  has_only_counted = every each in past {
    any key: PostKey { key.0 == author and @is_past_copy(each, key, now) }
  }

  has_all = every key: PostKey {
    is_due = key.0 == author and is_since(@state, key, now - (24h * 28 + 15h))
    every day: DaysAgo {
      if is_due and is_on_day(key.1, now, day) and @counted(key) is not none {
        any each in past { each.day == day and @is_past_copy(each, key, now) }
      }
    }
  }

  has_only_counted and has_all
}
