// Finds a reader's stories.
import server/members { Members }
import ./access { Viewer }
import ./circle { Circle }
import ./counted { CountedPost }
import ./habits { Hours, Window }
import ./looks { Looks }
import ./phrases
import ./reading { Reading }
import ./state { State }
import ./stories { Story }

pub data Recap { posts: List<CountedPost>, stories: List<Story> }

pub fn find(state: State, everyone: Members, viewer: Viewer, now: Moment, hours: Hours) -> Recap {
  spec reading = Reading { state, everyone, reader: viewer.id }
  spec asked = Window { end: now, length: 1h * hours }

  // Stories and their habits are drawn from the posts that count, and from no others.
  claim reading.has_only(result.posts, asked, none)
  claim every author: Text { reading.has_all_by(author, result.posts, asked, none) }

  claim before Looks.add_author(_, theirs) {
    every each in theirs { reading.counts(each) }
  }

  claim every story in result.stories { story.opens_in(result.posts) }

  circle = Circle(state, everyone, viewer)
  posts = circle.posts_oldest_first(Window { end: now, length: 1h * hours })
  var looks = Looks(posts, now, hours)
  for pass in circle.passes { looks.add_author(circle.posts_by(pass, looks.remembered())) }
  Recap { stories: stories.join(posts, looks.topics(posts)), posts }
}
