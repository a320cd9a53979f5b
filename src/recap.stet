// Finds a reader's stories.
import server/members { Members }
import ./access { Viewer }
import ./gathering
import ./habits { Hours, Window }
import ./listing
import ./looks { Looks }
import ./phrases { RecentPost }
import ./screen { Screen }
import ./state { State }
import ./stories { Story }

pub data Recap { posts: List<RecentPost>, stories: List<Story> }

pub fn find(state: State, everyone: Members, viewer: Viewer, now: Moment, hours: Hours) -> Recap {
  window = Window { end: now, length: 1h * hours }
  posts = listing.counted_posts(state, everyone, viewer, window, saying: none)
  screen = Screen(state, viewer)
  var looks = Looks(posts, now, hours)
  for pass in access.circle_of(state, everyone, viewer) {
    looks.add_author(gathering.posts_in(state, screen, pass, looks.remembered()))
  }

  Recap { stories: stories.join(posts, looks.topics(posts)), posts }
}
