// The route that tells a reader what rose in their circle while they were away.
import format { Flat }
import json { Json }
import server/http { Request, SignedIn }
import server/rate
import server/verbs { Verbs }
import ./access
import ./counted { CountedPost }
import ./digest { TopicResponse }
import ./habits { Hours }
import ./phrases
import ./recap
import ./state { database }
import ./stories { Story }

pub fn add_routes(edit router: http.Router<Text>) {
  router.with(digest.long_read, group => group.read("GET /catch-up", show))
}

data Absence is http.Query { hours: Hours = 24 }

data CatchUp is Json { stories: List<StoryResponse> }

data StoryResponse is Json {
  topic: Flat<TopicResponse>,
  peak_authors: Int,
  start: Moment,
  end: Moment,
}

const catch_ups = rate.Rate { name: "catch-up", n: 6, per: 1m }

fn show(caller: SignedIn<Text>, request: Request, absence: Absence) -> CatchUp {
  rate.enforce(catch_ups, caller.id)
  (everyone, now) = (database.members(), Clock.now())
  database.read(request, state => {
    found = recap.find(state, everyone, access.viewer_for(caller), now, absence.hours)
    CatchUp { stories: found.stories.map(story => response_for(story, found.posts)) }
  })
}

fn response_for(story: Story, posts: [CountedPost]) -> StoryResponse {
  StoryResponse {
    topic: Flat(digest.response_for(story.topic, posts)),
    peak_authors: story.peak_authors,
    start: story.start,
    end: story.end,
  }
}
