// The route that tells a reader what's rising in their circle. Topics are worked out from the saved
// posts on every request, so a mute, a block or a deletion takes effect at once.
import json { Json }
import server/http { Request, SignedIn }
import server/members { Members }
import server/rate
import server/verbs { Verbs }
import ./access { Viewer }
import ./gathering
import ./phrases { RecentPost }
import ./screen { Screen }
import ./state { database, State }
import ./survey { Survey }
import ./topics { Topic }
import ./wording

pub fn add_routes(edit router: http.Router<Text>) {
  // A circle that posts all that its quotas allow takes seconds. Such a read gives way to others.
  router.with(
    http.Options { slow: :cut, memory: 2 << 30 },
    group => group.read("GET /topics", show),
  )
}

data Digest is Json { topics: List<TopicResponse> }

data TopicResponse is Json {
  phrase: Text,
  related: List<Text>,
  authors: Int,
  usual_authors: Int,
  representative: Quote,
  earliest: Quote,
}

data Quote is Json { id: Text, author: Text, posted_at: Moment, text: Text }

const digests = rate.Rate { name: "topics", n: 60, per: 1m }

fn show(caller: SignedIn<Text>, request: Request) -> Digest {
  rate.enforce(digests, caller.id)
  (everyone, now) = (database.members(), Clock.now())
  database.read(request, state => digest_for(state, everyone, access.viewer_for(caller), now))
}

fn digest_for(state: State, everyone: Members, viewer: Viewer, now: Moment) -> Digest {
  circle = access.circle_of(state, everyone, viewer)
  screen = Screen(state, viewer)
  var recent = List<RecentPost>()
  for pass in circle {
    recent.append(gathering.recent_posts(state, screen, pass, now))
  }

  var survey = Survey(recent)
  for pass in circle {
    survey.add_author(gathering.past_posts(state, screen, pass, now))
  }

  found = topics.join(recent, survey.rising(recent))
  Digest { topics: found.map(topic => response_for(topic, recent)) }
}

fn response_for(topic: Topic, recent: [RecentPost]) -> TopicResponse {
  TopicResponse {
    phrase: wording.display(topic.phrases[0].text),
    related: topic.phrases[1..].map(phrase => wording.display(phrase.text)),
    authors: topic.authors(recent),
    usual_authors: topic.usual,
    representative: quote(recent[topic.representative(recent)]),
    earliest: quote(recent[topic.earliest(recent)]),
  }
}

fn quote(post: RecentPost) -> Quote {
  Quote { id: post.id, author: post.author, posted_at: post.posted_at, text: post.text }
}
