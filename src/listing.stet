// Finds the posts that stories are made of, and those that a topic or a story opens to.
import server/members { Members }
import ./access { Viewer }
import ./gathering
import ./habits { Window }
import ./phrases { RecentPost }
import ./screen { Screen }
import ./state { State }

// Returns the posts that count toward the viewer's topics, oldest first. `saying` is a phrase that
// they have to contain.
pub fn counted_posts(
  state: State,
  everyone: Members,
  viewer: Viewer,
  window: Window,
  saying: Str?,
) -> List<RecentPost> {
  screen = Screen(state, viewer)
  var posts = List<RecentPost>()
  for pass in access.circle_of(state, everyone, viewer) {
    var theirs = gathering.posts_in(state, screen, pass, window)
    if saying is some(phrase) { theirs.retain(post => post.says(phrase)) }
    posts.append(theirs)
  }

  posts.sort_by(post => post.order())
  posts
}
