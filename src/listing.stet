// Finds the posts that stories are made of, and those that a topic or a story opens to.
import server/members { Members }
import ./access { Viewer }
import ./counted { CountedPost }
import ./findings { Reading }
import ./gathering
import ./habits { Window }
import ./phrases
import ./screen { Screen }
import ./state { PostKey, State }
import ./wording { Wording }

spec fn is_asked_for(posted_at: Moment, words: Wording, window: Window, saying: Str?) -> Bool {
  window.has(posted_at) and if saying is some(phrase) { words.says(phrase) }
}

pub spec fn has_only(posts: [CountedPost], reading: Reading, window: Window, saying: Str?) -> Bool {
  every each in posts {
    reading.counts(each) and is_asked_for(each.posted_at, each.wording, window, saying)
  }
}

pub spec fn has_all_by(
  author: Str,
  posts: [CountedPost],
  reading: Reading,
  window: Window,
  saying: Str?,
) -> Bool {
  every key: PostKey {
    if key.0 == author
        and gathering.is_since(reading.state, key, window.end - window.length)
        and reading.counted(key) is some(post)
        and is_asked_for(key.1, post.written.wording, window, saying) {
      any each in posts { reading.is_counted_copy(each, key) }
    }
  }
}

// Returns the posts that count toward the viewer's topics, oldest first. `saying` is a phrase that
// they have to contain.
pub fn counted_posts(
  state: State,
  everyone: Members,
  viewer: Viewer,
  window: Window,
  saying: Str?,
) -> List<CountedPost> {
  spec reading = Reading { state, everyone, reader: viewer.id, now: window.end }
  claim has_only(result, reading, window, saying)
  claim every author: Text { has_all_by(author, result, reading, window, saying) }
  claim counted.are_oldest_first(result)

  circle = access.circle_of(state, everyone, viewer)
  screen = Screen(state, viewer)
  prove every pass in circle {
    every key: PostKey {
      gathering.admitted(state, everyone, screen, pass, key)
        == if key.0 == pass.author_id() { reading.counted(key) } else { none }
    }
  }

  var posts = List<CountedPost>()
  for done, pass in circle {
    invariant has_only(posts, reading, window, saying)
    invariant every i in 0..done {
      has_all_by(circle[i].author_id(), posts, reading, window, saying)
    }

    var theirs = gathering.posts_in(state, everyone, screen, pass, window)
    if saying is some(phrase) { theirs.retain(post => post.says(phrase)) }
    posts.append(theirs)
  }

  posts.sort_by(post => post.order())
  posts
}
