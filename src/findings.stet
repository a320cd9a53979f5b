// Finds a reader's topics. The claims here put the other modules' together, so that they reach from
// the stored rows to the topics.
import server/members { Members }
import ./access { Opened, Pass, Viewer }
import ./counted { CountedPost, PastPost }
import ./gathering { is_copy, is_since }
import ./habits { DaysAgo, is_on_day, is_recent, Window }
import ./phrases { first_voices, Phrase }
import ./ranking
import ./screen { is_unwanted, reposts_muted_account, Screen }
import ./state { PostKey, State }
import ./survey { is_regular, more_words_are_no_more_regular, Survey }
import ./topics { Topic }
import ./wording

pub data Findings {
  recent: List<CountedPost>,
  history: ProofOnly<List<List<PastPost>>>,  // for each account in the circle
  topics: List<Topic>,
}

// Whose topics these are, and what's stored when they ask.
pub spec data Reading { state: State, everyone: Members, reader: Text, now: Moment }

// The post under this key, if it counts toward the reader's topics.
pub spec fn Reading.counted(self, key: PostKey) -> Opened? {
  stored = try access.readable_post(@state, @reader, key)
  post = try access.as_shown(@state, @everyone, @reader, key.0, stored)
  if reposts_muted_account(@state, @reader, post) { return none }
  is_wanted = every phrase: Text {
    not (is_unwanted(@state, @reader, phrase) and post.written.mentions(phrase))
  }

  if access.is_in_circle(@state, @everyone, @reader, key.0) and is_wanted { post } else { none }
}

pub spec fn Reading.is_counted_copy(self, each: CountedPost, key: PostKey) -> Bool {
  @counted(key) is some(post)
    and @everyone.get(key.0) is some(author)
    and is_copy(each, key, post, author.name)
}

pub spec fn Reading.counts(self, each: CountedPost) -> Bool {
  any key: PostKey { @is_counted_copy(each, key) }
}

spec fn Reading.is_recent_copy(self, each: CountedPost, key: PostKey) -> Bool {
  is_recent(key.1, @now) and @is_counted_copy(each, key)
}

spec fn Reading.has_only_counted(self, recent: [CountedPost]) -> Bool {
  every each in recent {
    any key: PostKey { @is_recent_copy(each, key) }
  }
}

spec fn Reading.has_all_by(self, author: Str, recent: [CountedPost]) -> Bool {
  every key: PostKey {
    is_due = key.0 == author and is_recent(key.1, @now) and is_since(@state, key, @now - 6h)
    if is_due and @counted(key) is not none {
      any each in recent { @is_recent_copy(each, key) }
    }
  }
}

spec fn Reading.is_past_copy(self, each: PastPost, key: PostKey) -> Bool {
  is_on_day(key.1, @now, each.day)
    and @counted(key) is some(post)
    and post.written.wording == each.wording
}

spec fn Reading.is_past_of(self, author: Str, past: [PastPost]) -> Bool {
  has_only_counted = every each in past {
    any key: PostKey { key.0 == author and @is_past_copy(each, key) }
  }

  has_all = every key: PostKey {
    is_due = key.0 == author and is_since(@state, key, @now - (24h * 28 + 15h))
    every day: DaysAgo {
      if is_due and is_on_day(key.1, @now, day) and @counted(key) is not none {
        any each in past { each.day == day and @is_past_copy(each, key) }
      }
    }
  }

  has_only_counted and has_all
}

spec fn Findings.has_risen(self, phrase: Phrase) -> Bool {
  authors = first_voices(@recent, phrase.posts)
  phrase.is_true_of(@recent) and authors >= 3 and not is_regular(@history, phrase.text, authors)
}

pub fn find(state: State, everyone: Members, viewer: Viewer, now: Moment) -> Findings {
  spec reading = Reading { state, everyone, reader: viewer.id, now }
  spec passes = access.circle_of(state, everyone, viewer)

  // Topics are drawn from the posts that count, and from no others.
  claim reading.has_only_counted(result.recent)
  claim every author: Text { reading.has_all_by(author, result.recent) }
  claim result.history.size == passes.size
  claim every at, pass in passes { reading.is_past_of(pass.author_id(), result.history[at]) }

  claim every topic in result.topics {
    topic.phrases.size > 0
      and first_voices(result.recent, topic.phrases[0].posts) >= 2 * topic.usual + 3
      and every phrase in topic.phrases { result.has_risen(phrase) }
  }

  claim topics.has_no_fragments(result.topics)

  // A muted or suppressed phrase is never shown, by itself or inside a longer one.
  claim every topic in result.topics {
    every phrase in topic.phrases {
      every part: Phrase {
        if phrase.includes(part) { not is_unwanted(state, viewer.id, part.text) }
      }
    }
  }

  circle = access.circle_of(state, everyone, viewer)
  screen = Screen(state, viewer)
  prove every pass in circle {
    every key: PostKey {
      gathering.admitted(state, everyone, screen, pass, key)
        == if key.0 == pass.author_id() { reading.counted(key) } else { none }
    }
  }

  var recent = List<CountedPost>()
  for done, pass in circle {
    invariant reading.has_only_counted(recent)
    invariant every i in 0..done { reading.has_all_by(circle[i].author_id(), recent) }

    recent.append(gathering.posts_in(state, everyone, screen, pass, Window.recent(now)))
  }

  var survey = Survey(recent)
  for done, pass in circle {
    invariant every phrase in survey.short { phrase.is_true_of(recent) }
    invariant survey.history.size == done
    invariant every i in 0..done { reading.is_past_of(circle[i].author_id(), survey.history[i]) }

    survey.add_author(gathering.past_posts(state, everyone, screen, pass, now))
  }

  rising = ranking.strongest_first(survey, recent)
  found = topics.join(recent, rising)
  prove every each in rising {
    every whole: Phrase {
      if whole.includes(each.phrase) { not is_regular(survey.history, whole.text, each.authors) }
    }
  } by {
    more_words_are_no_more_regular(survey.history, whole, each.phrase, each.authors)
  }

  prove every each in recent {
    every phrase: Text {
      if each.wording.says(phrase) { not is_unwanted(state, viewer.id, phrase) }
    }
  } by {
    wording.says_is_narrower(each.wording, phrase)
  }

  prove every topic in found {
    every phrase in topic.phrases {
      phrase.posts.size > 0 and recent[phrase.posts[0]].wording.says(phrase.text)
    }
  }

  Findings { recent, history: survey.history, topics: found }
}
