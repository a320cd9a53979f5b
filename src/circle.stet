// Reads the stored posts that count for a reader. Topics, stories and their lists of posts all come
// from here.
import server/members { Members }
import server/private_rows { Private }
import ./access { Opened, Pass, Viewer }
import ./counted { CountedPost, PastPost }
import ./habits { DaysAgo, Window }
import ./reading { is_since, Reading }
import ./screen { is_unwanted, Screen }
import ./state { Post, PostKey, State }

// The accounts whose posts count for a reader, and the screen that those posts have to pass.
pub type Circle {
  state: read State,
  everyone: read Members,
  reader: Text,
  pub readonly passes: List<Pass>,
  screen: Screen,
}
  claim every pass in @passes {
    author = pass.author_id()
    access.is_in_circle(@state, @everyone, @reader, author)
      and pass.is_for(@state, @reader, author)
      and @everyone.get(author) == some(pass.author)
  }

  claim every author: Text {
    if access.is_in_circle(@state, @everyone, @reader, author) {
      @passes.any(pass => pass.author_id() == author)
    }
  }

  claim every phrase: Text {
    @screen.keeps_out(phrase) == is_unwanted(@state, @reader, phrase)
  }

pub spec fn Circle.reading(self) -> Reading {
  Reading { state: @state, everyone: @everyone, reader: @reader }
}

pub fn Circle.new(state: State, everyone: Members, viewer: Viewer) -> Circle {
  claim identical(result.reading(), Reading { state, everyone, reader: viewer.id })
  claim identical(result.passes, access.circle_of(state, everyone, viewer))

  passes = access.circle_of(state, everyone, viewer)
  Circle { state, everyone, reader: viewer.id, passes, screen: Screen(state, viewer) }
}

// Returns everyone's posts, an author at a time. `saying` is a phrase that they have to contain.
pub fn Circle.posts(self, window: Window, saying: Str? = none) -> List<CountedPost> {
  claim @reading().has_only(result, window, saying)
  claim every author: Text { @reading().has_all_by(author, result, window, saying) }

  var posts = List<CountedPost>()
  for done, pass in @passes {
    invariant @reading().has_only(posts, window, saying)
    invariant every i in 0..done {
      @reading().has_all_by(@passes[i].author_id(), posts, window, saying)
    }

    var theirs = @posts_by(pass, window)
    if saying is some(phrase) { theirs.retain(post => post.says(phrase)) }
    posts.append(theirs)
  }

  posts
}

pub fn Circle.posts_oldest_first(self, window: Window, saying: Str? = none) -> List<CountedPost> {
  claim @reading().has_only(result, window, saying)
  claim every author: Text { @reading().has_all_by(author, result, window, saying) }
  claim counted.are_oldest_first(result)

  var posts = @posts(window, saying)
  posts.sort_by(post => post.order())
  posts
}

pub fn Circle.posts_by(self, pass: Pass, window: Window) -> List<CountedPost> {
  proved require @passes.has(pass)
  spec reading = @reading()
  claim every each in result {
    window.has(each.posted_at)
      and reading.is_counted_copy(each, (pass.author_id(), each.posted_at, each.id))
  }

  claim reading.has_all_by(pass.author_id(), result, window, none)

  var posts = List<CountedPost>()
  (author, since) = (pass.author_id(), window.end - window.length)
  for row in @state.posts.all().under(author).from((author, since)) {
    invariant every each in posts {
      window.has(each.posted_at)
        and reading.is_counted_copy(each, (author, each.posted_at, each.id))
    }

    invariant every key: PostKey {
      if key.0 == author
          and is_since(@state, key, since)
          and window.has(key.1)
          and reading.counted(key) is not none {
        _rest.rows_left().has(key) or any each in posts { reading.is_counted_copy(each, key) }
      }
    }

    (_, posted_at, id) = row.key()
    if not window.has(posted_at) { continue }
    post = @admit(pass, row.value()) else continue
    posts.push(CountedPost {
      id,
      author: pass.author.name,
      posted_at,
      text: post.written.text,
      wording: post.written.wording,
      original: post.original,
    })
  }

  posts
}

// Returns one author's posts from the days that make a habit.
pub fn Circle.past_posts_by(self, pass: Pass, now: Moment) -> List<PastPost> {
  proved require @passes.has(pass)
  spec reading = @reading()
  claim reading.is_past_of(pass.author_id(), result, now)

  var past = List<PastPost>()
  (author, since) = (pass.author_id(), now - habits.memory_span)
  for row in @state.posts.all().under(author).from((author, since)) {
    invariant every each in past {
      any key: PostKey { key.0 == author and reading.is_past_copy(each, key, now) }
    }

    invariant every key: PostKey {
      every day: DaysAgo {
        if key.0 == author
            and is_since(@state, key, since)
            and habits.is_on_day(key.1, now, day)
            and reading.counted(key) is some(post) {
          _rest.rows_left().has(key)
            or any each in past { each.day == day and each.wording == post.written.wording }
        }
      }
    }

    :past(day) = habits.period_of(row.key().1, now) else continue
    post = @admit(pass, row.value()) else continue
    past.push(PastPost { day, wording: post.written.wording })
  }

  past
}

// Returns one of this author's stored posts, if it counts.
fn Circle.admit(self, pass: Pass, stored: Private<Post>) -> Opened? {
  proved require @passes.has(pass)
  claim every key: PostKey {
    if key.0 == pass.author_id() and @state.posts.row(key) == some(stored) {
      result == @reading().counted(key)
    }
  }

  @screen.admit(@state, @everyone, pass, stored)
}
