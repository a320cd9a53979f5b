// The route that tells a reader what's rising in their circle. Topics are worked out from the saved
// posts on every request, so a mute, a block or a deletion takes effect at once.
import json { Json }
import server/http { Request, SignedIn }
import server/members { Members }
import server/rate
import server/verbs { Verbs }
import ./access { Viewer }
import ./counted { CountedPost }
import ./findings
import ./originals { Credit }
import ./phrases
import ./state { database, State }
import ./topics { Topic }
import ./wording

// A circle that posts all that its quotas allow takes seconds. Such a read gives way to others.
pub const long_read = http.Options { slow: :cut, memory: 2 << 30 }

pub fn add_routes(edit router: http.Router<Text>) {
  router.with(long_read, group => group.read("GET /topics", show))
}

data Digest is Json { topics: List<TopicResponse> }

pub data TopicResponse is Json {
  phrase: Text,
  related: List<Text>,
  authors: Int,
  usual_authors: Int,
  representative: Quote,
  earliest: Quote,
}

pub data Quote is Json { id: Text, author: Text, posted_at: Moment, text: Text, original: Credit? }

const digests = rate.Rate { name: "topics", n: 60, per: 1m }

fn show(caller: SignedIn<Text>, request: Request) -> Digest {
  rate.enforce(digests, caller.id)
  (everyone, now) = (database.members(), Clock.now())
  database.read(request, state => digest_for(state, everyone, access.viewer_for(caller), now))
}

fn digest_for(state: State, everyone: Members, viewer: Viewer, now: Moment) -> Digest {
  found = findings.find(state, everyone, viewer, now)
  Digest { topics: found.topics.map(topic => response_for(topic, found.recent)) }
}

pub fn response_for(topic: Topic, recent: [CountedPost]) -> TopicResponse {
  spec posts = topic.phrases[0].posts
  claim result.phrase == wording.display(topic.phrases[0].text)
  claim result.related == topic.phrases[1..].map(phrase => wording.display(phrase.text))
  claim result.authors == phrases.first_voices(recent, posts)
    and result.usual_authors == topic.usual
  claim any post in posts { result.representative.is_of(recent[post]) }
  claim any post in posts { result.earliest.is_of(recent[post]) }
  claim every post in posts { result.earliest.posted_at <= recent[post].posted_at }

  TopicResponse {
    phrase: wording.display(topic.phrases[0].text),
    related: topic.phrases[1..].map(phrase => wording.display(phrase.text)),
    authors: topic.authors(recent),
    usual_authors: topic.usual,
    representative: quote(recent[topic.representative(recent)]),
    earliest: quote(recent[topic.earliest(recent)]),
  }
}

pub spec fn Quote.is_of(self, post: CountedPost) -> Bool {
  @id == post.id
    and @author == post.author
    and @posted_at == post.posted_at
    and @text == post.text
    and @original == post.original.map(original => original.credit())
}

pub fn quote(post: CountedPost) -> Quote {
  claim result.is_of(post)

  Quote {
    id: post.id,
    author: post.author,
    posted_at: post.posted_at,
    text: post.text,
    original: post.original.map(original => original.credit()),
  }
}
