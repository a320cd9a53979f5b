// Finds a reader's stories.
import server/members { Members }
import ./access { Viewer }
import ./counted { CountedPost }
import ./findings { Reading }
import ./gathering
import ./habits { Hours, Window }
import ./listing
import ./looks { Looks }
import ./phrases
import ./screen { Screen }
import ./state { PostKey, State }
import ./stories { Story }

pub data Recap { posts: List<CountedPost>, stories: List<Story> }

pub fn find(state: State, everyone: Members, viewer: Viewer, now: Moment, hours: Hours) -> Recap {
  spec reading = Reading { state, everyone, reader: viewer.id, now }
  spec asked = Window { end: now, length: 1h * hours }

  // Stories and their habits are drawn from the posts that count, and from no others.
  claim listing.has_only(result.posts, reading, asked, none)
  claim every author: Text {
    listing.has_all_by(author, result.posts, reading, asked, none)
  }

  claim before Looks.add_author(_, theirs) {
    every each in theirs { reading.counts(each) }
  }

  claim every story in result.stories { story.opens_in(result.posts) }

  window = Window { end: now, length: 1h * hours }
  posts = listing.counted_posts(state, everyone, viewer, window, saying: none)
  circle = access.circle_of(state, everyone, viewer)
  screen = Screen(state, viewer)
  prove every pass in circle {
    every key: PostKey {
      gathering.admitted(state, everyone, screen, pass, key)
        == if key.0 == pass.author_id() { reading.counted(key) } else { none }
    }
  }

  var looks = Looks(posts, now, hours)
  for pass in circle {
    looks.add_author(gathering.posts_in(state, everyone, screen, pass, looks.remembered()))
  }

  Recap { stories: stories.join(posts, looks.topics(posts)), posts }
}
