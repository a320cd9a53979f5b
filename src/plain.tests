// A slow, plain version of how topics and stories are found, written from README.md and NOTES.md.
// It shares no code with the server, and has to stay that way.

// A post as its author built it, so that nothing has to be split into words here. A post and its
// reposts have one `source`.
pub data Said { id: Text, author: Text, hours_ago: Int, clauses: List<List<Text>>, source: Int }

// What a reader is sent of a topic. Its two posts are given by their ids.
pub data Shown {
  phrases: List<Text>,
  authors: Int,
  usual: Int,
  representative: Text,
  earliest: Text,
}

fn has_run(words: [Text], run: [Text]) -> Bool {
  for start in 0..words.size {
    if words[start..].first_items(run.size) == run { return true }
  }

  false
}

// A muted or suppressed phrase begins with a word or after an apostrophe, and ends with a word.
pub fn mentions(words: [Text], phrase: [Text]) -> Bool {
  (text, wanted) = (" {words.join(" ")} ", phrase.join(" "))
  text.contains(" {wanted} ") or text.contains("'{wanted} ")
}

fn is_filler(word: Str) -> Bool { word == "the" or word == "of" }

fn saying(posts: [Said], phrase: [Text]) -> List<Said> {
  posts.filter(post => post.clauses.any(clause => has_run(clause, phrase)))
}

fn between(posts: [Said], from: Int, to: Int) -> List<Said> {
  posts.filter(post => from <= post.hours_ago < to)
}

fn authors_of(posts: [Said]) -> Int { Set.of(posts.map(post => post.author)).size }

fn outside(posts: [Said], others: [Said]) -> List<Said> {
  posts.filter(post => not others.has(post))
}

// Returns each run of words in the clause that could be a phrase, whatever its length.
fn runs_of(clause: [Text]) -> List<List<Text>> {
  var runs = List<List<Text>>()
  for first in 0..clause.size {
    for last in first..clause.size {
      if is_filler(clause[first]) or is_filler(clause[last]) { continue }
      runs.push(copy clause[first..last + 1])
    }
  }

  runs
}

fn runs_in(post: Said) -> List<List<Text>> { post.clauses.flat_map(clause => runs_of(clause)) }

fn usual_for(posts: [Said]) -> Int {
  days = List.filled_by(28, at => authors_of(between(posts, 24 * at + 15, 24 * at + 39)))
  weeks = [days[13], days[20], days[27]].sorted()
  [days[0], days[6], weeks[1], (2 * days.sum() + 28) / 56].sorted()[3]
}

// A phrase and its recent posts.
data Found { words: List<Text>, posts: List<Said>, usual: Int }

fn Found.text(self) -> Text { @words.join(" ") }
fn Found.authors(self) -> Int { authors_of(@posts) }
fn Found.rises_in(self, posts: [Said]) -> Bool { authors_of(posts) - 2 * @usual >= 3 }

fn rising_in(posts: [Said]) -> List<Found> {
  var rising = List<Found>()
  for words in Set.of(between(posts, 0, 6).flat_map(post => runs_in(post))) {
    // A phrase of more than four words goes by its least usual part.
    parts = if words.size > 4 { runs_of(words).filter(run => run.size <= 4) } else { [words] }
    own = saying(between(posts, 0, 6), words)
    if authors_of(own) < 3 { continue }
    usual = parts.map(part => usual_for(saying(posts, part))).min() else panic("it has a word")
    found = Found { words, posts: own, usual }
    if found.rises_in(found.posts) { rising.push(found) }
  }

  rising
}

// Leaves out each phrase that's in two or more posts with a phrase of their own, unless it still
// rises without those and their reposts.
fn apart(rising: [Found]) -> List<Found> {
  own = rising.filter(each => each.posts.all(post => post.source == each.posts[0].source))
  rising.filter(each => {
    theirs = each.posts.filter(post => own.any(phrase => phrase.posts[0].source == post.source))
    Set.of(theirs.map(post => post.source)).size < 2 or each.rises_in(outside(each.posts, theirs))
  })
}

// Returns those of `longer` to which it gives way, if any.
fn Found.gives_way_to(self, longer: [Found]) -> List<Found> {
  largest = longer.min_by(each => -each.authors()) else return []
  if 4 * largest.authors() >= 3 * @authors() { return [largest] }

  rest = outside(@posts, largest.posts)
  if @words.size > 1 or not @rises_in(rest) { return [] }
  second = longer.min_by(each => -authors_of(saying(rest, each.words))) else return []
  is_between = second.words.count(word => not is_filler(word) and largest.words.has(word)) == 1
    and not @rises_in(outside(rest, second.posts))
  if is_between { [largest, second] } else { [] }
}

// A long phrase is shown through a short part that has just its posts, if there's one. Otherwise
// it's only shown if a part has given way to it, or none was left to be compared with it.
fn without_fragments(rising: [Found]) -> List<Found> {
  var short = List<Found>(), long = List<Found>(), preferred = List<Found>()
  var compared = List<Found>()
  for each in rising.sorted_by(each => (-each.words.size, each.text())) {
    is_long = each.words.size > 4
    rivals = long.filter(whole => is_long or whole.posts != each.posts) + short
    longer = rivals.filter(whole => has_run(whole.words, each.words))
    if not each.gives_way_to(longer.filter(whole => whole.words.size <= 4)).is_empty() { continue }
    winners = each.gives_way_to(longer)
    if not is_long {
      compared.push(each)
      preferred.extend(winners)
    }

    if not winners.is_empty() { continue }
    if is_long { long.push(each) } else { short.push(each) }
  }

  short + long.filter(whole => {
    not short.any(part => has_run(whole.words, part.words) and part.posts == whole.posts)
      and (preferred.has(whole) or not compared.any(part => has_run(whole.words, part.words)))
  })
}

fn Found.widened(self) -> Found {
  wholes = runs_in(@posts[0]).filter(run => has_run(run, @words) and saying(@posts, run) == @posts)
  words = wholes.min_by(run => (-run.size, run.join(" "))) else panic("a phrase is a run")
  Found { ..self, words }
}

fn Found.repeats(self, other: Found) -> Bool {
  @posts == other.posts and (has_run(@words, other.words) or has_run(other.words, @words))
}

fn representative_of(posts: [Said]) -> Text {
  best = posts.min_by(post => {
    words = Set.of(post.clauses.flat_map(clause => clause.filter(word => not is_filler(word))))
    -words.keys().sum(word => authors_of(saying(posts, [word])) - 1)
  })

  best?.id else panic("a topic has posts")
}

// Each topic is its phrase, and then the related ones.
fn topics_in(posts: [Said]) -> List<List<Found>> {
  var kept = without_fragments(apart(rising_in(posts)))
  kept.sort_by(each => (2 * each.usual - each.authors(), -min(each.words.size, 4), each.text()))
  var topics = List<List<Found>>()
  for each in kept {
    whole = each.widened()
    if topics.any(topic => topic.any(shown => shown.repeats(each) or shown.repeats(whole))) {
      continue
    }

    home = topics.find_where(topic => {
      2 * authors_of(saying(topic[0].posts, each.words)) > each.authors()
    })

    match home {
      some(at) => if topics[at].size < 4 { topics[at].push(whole) }
      none => if topics.size < 5 { topics.push([whole]) }
    }
  }

  topics
}

fn shown_of(topic: [Found]) -> Shown {
  Shown {
    phrases: topic.map(each => each.text()),
    authors: topic[0].authors(),
    usual: topic[0].usual,
    representative: representative_of(topic[0].posts),
    earliest: topic[0].posts[0].id,
  }
}

// `posts` are those that count toward a reader's topics, oldest first.
pub fn topics_among(posts: [Said]) -> List<Shown> { topics_in(posts).map(topic => shown_of(topic)) }

// What a reader is sent of a story, and the ids of the posts that it opens to.
pub data Told { shown: Shown, peak: Int, posts: List<Text> }

// The first of `phrases` has all of the draft's posts.
data Draft { phrases: List<Found>, peak: Int, look: Int, place: Int }

fn grown(topic: Found, inside: [Said]) -> Found {
  var taken = inside.filter(post => topic.posts.any(own => own.id == post.id))
  loop {
    more = saying(inside, topic.words)
      .filter(post => { taken.any(own => (own.hours_ago - post.hours_ago).abs() < 6) })

    if more == taken { return Found { ..topic, posts: taken } }
    taken = more
  }
}

fn drafts_in(posts: [Said], hours: Int) -> List<Draft> {
  var drafts = List<Draft>()
  for look in 0..=hours - 6 {
    for place, topic in topics_in(posts.map(post => Said {
      ..post,
      hours_ago: post.hours_ago - look,
    })) {
      phrases = [grown(topic[0], between(posts, 0, hours))] + topic[1..]
      drafts.push(Draft { phrases, peak: topic[0].authors(), look, place })
    }
  }

  drafts.sorted_by(draft => (2 * draft.phrases[0].usual - draft.peak, draft.look, draft.place))
}

pub fn stories_among(posts: [Said], hours: Int) -> List<Told> {
  var stories = List<Draft>()
  for draft in drafts_in(posts, hours) {
    own = draft.phrases[0]
    home = stories.find_where(story => {
      2 * authors_of(own.posts.filter(post => story.phrases[0].posts.has(post))) > own.authors()
    })

    if home is some(at) {
      (title, related) = (stories[at].phrases[0], stories[at].phrases[1..])
      is_left_out = related.size == 3
        or has_run(title.words, own.words)
        or related.any(each => has_run(each.words, own.words) or has_run(own.words, each.words))
      if not is_left_out { stories[at].phrases.push(own) }
    } else if stories.size < 10 {
      stories.push(draft)
    }
  }

  stories.map(story => Told {
    shown: shown_of(story.phrases),
    peak: story.peak,
    posts: story.phrases[0].posts.map(post => post.id),
  })
}
