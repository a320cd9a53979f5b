// GET /catch-up tells a reader what rose in their circle while they were away.
import format { Flat }
import json { Json }
import server/http { Request, SignedIn }
import server/members { Members }
import server/rate
import server/verbs { Verbs }
import ./access { Viewer }
import ./circle { Circle }
import ./counted { CountedPost }
import ./habits { Hours, Window }
import ./looks { Looks }
import ./phrases
import ./reading { Reading }
import ./replies { TopicResponse }
import ./state { database, State }
import ./stories { Story }

pub fn add_routes(edit router: http.Router<Text>) { router.read("GET /catch-up", show) }

data Absence is http.Query { hours: Hours = 24 }

data CatchUp is Json { stories: List<StoryResponse> }

data StoryResponse is Json {
  topic: Flat<TopicResponse>,
  peak_authors: Int,
  start: Moment,
  end: Moment,
}

const catch_ups = rate.Rate { name: "catch-up", n: 6, per: 1m }

fn show(caller: SignedIn<Text>, request: Request, absence: Absence) -> CatchUp {
  rate.enforce(catch_ups, caller.id)
  (everyone, now) = (database.members(), Clock.now())
  database.read(request, state => {
    found = find_stories(state, everyone, access.viewer_for(caller), now, absence.hours)
    CatchUp { stories: found.stories.map(story => response_for(story, found.posts)) }
  })
}

fn response_for(story: Story, posts: [CountedPost]) -> StoryResponse {
  StoryResponse {
    topic: Flat(replies.response_for(story.topic, posts)),
    peak_authors: story.peak_authors,
    start: story.start,
    end: story.end,
  }
}

data Findings { posts: List<CountedPost>, stories: List<Story> }

fn find_stories(
  state: State,
  everyone: Members,
  viewer: Viewer,
  now: Moment,
  hours: Hours,
) -> Findings {
  spec reading = Reading { state, everyone, reader: viewer.id }
  spec asked = Window { end: now, length: 1h * hours }

  // Stories and their habits are drawn from the posts that count, and from no others.
  claim reading.has_only(result.posts, asked, none)
  claim every author: Text { reading.has_all_by(author, result.posts, asked, none) }

  claim before Looks.add_author(_, theirs) {
    every each in theirs { reading.counts(each) }
  }

  claim every story in result.stories { story.opens_in(result.posts) }

  circle = Circle(state, everyone, viewer)
  posts = circle.posts_oldest_first(Window { end: now, length: 1h * hours })
  var looks = Looks(posts, now, hours)
  for pass in circle.passes { looks.add_author(circle.posts_by(pass, looks.remembered())) }
  Findings { stories: stories.join(posts, looks.topics(posts)), posts }
}
