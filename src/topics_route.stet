// GET /topics tells a reader what's rising in their circle. Topics are worked out from the saved
// posts on every request, so a mute, a block or a deletion takes effect at once.
import json { Json }
import server/http { Request, SignedIn }
import server/members { Members }
import server/rate
import server/verbs { Verbs }
import ./access { Viewer }
import ./circle { Circle }
import ./counted { CountedPost, PastPost }
import ./habits { Window }
import ./phrases { first_voices, Phrase }
import ./ranking
import ./reading { Reading }
import ./replies { TopicResponse }
import ./screen { is_unwanted }
import ./state { database, State }
import ./survey { is_regular, more_words_are_no_more_regular, Survey }
import ./topics { Topic }
import ./wording

pub fn add_routes(edit router: http.Router<Text>) { router.read("GET /topics", show) }

data TopicsResponse is Json { topics: List<TopicResponse> }

const requests = rate.Rate { name: "topics", n: 60, per: 1m }

fn show(caller: SignedIn<Text>, request: Request) -> TopicsResponse {
  rate.enforce(requests, caller.id)
  (everyone, now) = (database.members(), Clock.now())
  database.read(request, state => {
    found = find_topics(state, everyone, access.viewer_for(caller), now)
    TopicsResponse { topics: found.topics.map(topic => replies.response_for(topic, found.recent)) }
  })
}

data Findings {
  recent: List<CountedPost>,
  history: ProofOnly<List<List<PastPost>>>,  // for each account in the circle
  topics: List<Topic>,
}

spec fn Findings.has_risen(self, phrase: Phrase) -> Bool {
  authors = first_voices(@recent, phrase.posts)
  phrase.is_true_of(@recent) and authors >= 3 and not is_regular(@history, phrase.text, authors)
}

// The claims here put the other modules' together, so that they reach from the stored rows to the
// topics.
fn find_topics(state: State, everyone: Members, viewer: Viewer, now: Moment) -> Findings {
  spec reading = Reading { state, everyone, reader: viewer.id }
  spec passes = access.circle_of(state, everyone, viewer)

  // Topics are drawn from the posts that count, and from no others.
  claim reading.has_only_recent(result.recent, now)
  claim every author: Text { reading.has_all_recent_by(author, result.recent, now) }
  claim result.history.size == passes.size
  claim every at, pass in passes {
    reading.is_past_of(pass.author_id(), result.history[at], now)
  }

  claim every topic in result.topics {
    topic.phrases.size > 0
      and first_voices(result.recent, topic.phrases[0].posts) >= 2 * topic.usual + 3
      and every phrase in topic.phrases { result.has_risen(phrase) }
  }

  claim topics.has_no_fragments(result.topics)

  // A muted or suppressed phrase is never shown, by itself or inside a longer one.
  claim every topic in result.topics {
    every phrase in topic.phrases {
      every part: Phrase {
        if phrase.includes(part) { not is_unwanted(state, viewer.id, part.text) }
      }
    }
  }

  circle = Circle(state, everyone, viewer)
  recent = circle.posts(Window.recent(now))
  var survey = Survey(recent)
  for done, pass in circle.passes {
    invariant survey.history.size == done
    invariant every i in 0..done {
      reading.is_past_of(circle.passes[i].author_id(), survey.history[i], now)
    }

    survey.add_author(circle.past_posts_by(pass, now))
  }

  rising = ranking.strongest_first(survey, recent)
  found = topics.join(recent, rising)
  prove every each in rising {
    every whole: Phrase {
      if whole.includes(each.phrase) { not is_regular(survey.history, whole.text, each.authors) }
    }
  } by {
    more_words_are_no_more_regular(survey.history, whole, each.phrase, each.authors)
  }

  prove every each in recent {
    every phrase: Text {
      if each.wording.says(phrase) { not is_unwanted(state, viewer.id, phrase) }
    }
  } by {
    wording.says_is_narrower(each.wording, phrase)
  }

  prove every topic in found {
    every phrase in topic.phrases {
      phrase.posts.size > 0 and recent[phrase.posts[0]].wording.says(phrase.text)
    }
  }

  Findings { recent, history: survey.history, topics: found }
}
