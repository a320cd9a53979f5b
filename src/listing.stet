// Finds the posts that a topic or a story opens to.
import server/members { Members }
import ./access { Viewer }
import ./gathering
import ./habits { Window }
import ./phrases { RecentPost }
import ./screen { Screen }
import ./state { State }

// Returns the posts that count toward the viewer's topics and contain the phrase, oldest first.
pub fn posts_saying(
  state: State,
  everyone: Members,
  viewer: Viewer,
  window: Window,
  phrase: Str,
) -> List<RecentPost> {
  screen = Screen(state, viewer)
  var posts = List<RecentPost>()
  for pass in access.circle_of(state, everyone, viewer) {
    theirs = gathering.posts_in(state, screen, pass, window)
    posts.append(theirs.filter(post => post.says(phrase)))
  }

  posts.sort_by(post => post.order())
  posts
}
