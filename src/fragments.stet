// Leaves out the rising phrases that are mere fragments of longer ones. Phrases are judged from the
// longest down, so that none gives way to a phrase that has given way itself.
import ./counted { CountedPost }
import ./fillers { is_filler }
import ./habits
import ./phrases { Phrase }
import ./survey { Rising }
import ./wording

pub fn without_mere_fragments(recent: [CountedPost], take rising: List<Rising>) -> List<Rising> {
  claim every each in result { (old rising).has(each) }
  claim (result.size == 0) == (old rising.size == 0)

  var long = List<Rising>(), short = List<Rising>()
  for done, each in take rising {
    invariant long.size + short.size == done
    invariant every other in long { (old rising).has(other) }
    invariant every other in short { (old rising).has(other) }

    if each.phrase.is_long() { long.push(each) } else { short.push(each) }
  }

  var kept = Kept {}
  for done, each in take longest_first(long) {
    invariant kept.is_from(old rising) and kept.is_unjudged() and kept.all.is_empty() == (done == 0)

    kept.judge_long(each)
  }

  spec has_long = not kept.all.is_empty()
  for done, each in take longest_first(short) {
    invariant kept.is_from(old rising)
    invariant if has_long or done > 0 { kept.shows_something() } else { kept.all.is_empty() }

    kept.judge_short(each, recent)
  }

  kept.into_shown()
}

fn longest_first(take rising: List<Rising>) -> List<Rising> {
  rising.sort_by(each => (-each.phrase.word_count(), each.phrase.text[..]))
  rising
}

// A long phrase is usually shown through one of its short parts, which topics.stet widens to all
// the words that its posts share. So whether it's needed by itself depends on how those parts were
// judged. It has the last of these standings that applies.
table Standing | is_needed: Bool {
  // Each part had already given way to short phrases, or was a bridge.
  unchallenged | true
  // A part was compared with it.
  passed_over  | false
  // A part gave way to it.
  preferred    | true
  // A part that was kept is in just the same posts, and so will be widened to it.
  covered      | false
}

// A phrase that hasn't given way. Its standing only matters if it's long.
data Candidate { rising: Rising, is_long: Bool, standing: Standing = :unchallenged }

fn Candidate.is_shown(self) -> Bool { not @is_long or @standing.is_needed }

// The phrases that have been kept so far, and two indexes of their positions in `all`.
type Kept {
  all: List<Candidate> = [],
  long_by_first_post: Map<Size, List<Size>> = Map(),
  by_fragment: Map<Text, List<Size>> = Map(),
}

spec fn Kept.is_from(self, rising: [Rising]) -> Bool {
  every each in @all { rising.has(each.rising) }
}

spec fn Kept.is_unjudged(self) -> Bool {
  (if @all.is_empty() { @long_by_first_post.is_empty() })
    and every each in @all { each.standing is :unchallenged }
}

// A short phrase is always shown. Until one is kept, no long one is covered, and one is needed.
spec fn Kept.shows_something(self) -> Bool {
  @all.any(each => not each.is_long)
    or (@all.any(each => each.standing.is_needed)
      and every each in @all { each.standing is not :covered })
}

fn Kept.judge_long(edit self, take long: Rising) {
  proved require @is_unjudged()
  claim @is_unjudged() and not @all.is_empty()
  claim every each in @all { each.rising == long or (old @all).has(each) }

  // A phrase that contains this one has its first post among this one's.
  gives_way = long.phrase.posts.any(post => {
    @long_by_first_post.get(post) is some(nearby) and nearby.any(at => {
      whole = @all[at].rising
      has_most_of(whole, long)
        and whole.phrase.text.contains(long.phrase.text)
        and wording.has_part(whole.phrase.text, long.phrase.text)
    })
  })

  if gives_way { return }
  @long_by_first_post.get_or_insert(long.phrase.posts[0], []).push(@all.size)
  @keep(Candidate { rising: long, is_long: true })
}

fn Kept.judge_short(edit self, take part: Rising, recent: [CountedPost]) {
  claim every each in @all {
    each.rising == part or (old @all).any(other => other.rising == each.rising)
  }

  claim if (old @all).is_empty() or (old self).shows_something() { @shows_something() }

  // If it gives way to short phrases, the long ones aren't compared with it.
  wholes = @by_fragment.get(part.phrase.text) else []
  short = wholes.filter(at => not @all[at].is_long)
  if not @winners_over(part, short, recent).is_empty() { return }

  // A long phrase that's in just the same posts is no rival, since the part will be widened to it.
  long = wholes.filter(at => @all[at].is_long)
  rivals = long.filter(at => @all[at].rising.phrase.posts != part.phrase.posts)
  winners = if rivals.is_empty() { [] } else { @winners_over(part, rivals + short, recent) }
  raise(edit @all, long, to: :passed_over)
  raise(edit @all, winners, to: :preferred)
  if not winners.is_empty() { return }

  in_same_posts = long.filter(at => @all[at].rising.phrase.posts == part.phrase.posts)
  raise(edit @all, in_same_posts, to: :covered)
  @keep(Candidate { rising: part, is_long: false })
}

fn Kept.keep(edit self, take candidate: Candidate) {
  for fragment in candidate.rising.phrase.fragments() {
    @by_fragment.get_or_insert(fragment, []).push(@all.size)
  }

  @all.push(candidate)
}

fn Kept.into_shown(take self) -> List<Rising> {
  claim result == @all.filter(each => each.is_shown()).map(each => each.rising)

  var shown = List<Rising>()
  for candidate in take @all {
    if candidate.is_shown() { shown.push(candidate.rising) }
  }

  shown
}

// Gives a standing to each of these candidates, unless it has a later one.
fn raise(edit all: List<Candidate>, positions: [Size], to: Standing) {
  claim all.size == old all.size and every at, each in all {
    was = (old all)[at]
    is_raised = positions.has(at) and Int(to) > Int(was.standing)
    each == if is_raised { Candidate { ..was, standing: to } } else { was }
  }

  for at in positions {
    if Int(to) > Int(all[at].standing) { all[at].standing = to }
  }
}

// `wholes` are the positions of kept phrases that contain `part`. Returns the one or two to which
// it gives way, or an empty list if it stays.
fn Kept.winners_over(self, part: Rising, wholes: [Size], recent: [CountedPost]) -> List<Size> {
  claim every at in result { at < @all.size }

  first = wholes.min_by(at => -@all[at].rising.authors) else return []
  largest = @all[first].rising
  if has_most_of(largest, part) { return [first] }
  if part.phrase.word_count() > 1 { return [] }

  // "Red" would outrank both "red panda" and "red wedding", and make one topic of the two. But a
  // word that's in more phrases than two, or in two that have more in common, is the subject
  // itself. Usually no two could have enough of its authors, which is quick to see.
  if habits.is_rising(max(part.authors - 2 * largest.authors, 0), part.usual) { return [] }
  rest = without(part.phrase.posts, largest.phrase.posts)
  if not part.rises_in(recent, rest) { return [] }
  in_rest = Set.of(rest)
  second = wholes.min_by(at => {
    -phrases.count_authors(recent, @all[at].rising.phrase.posts.filter(post => in_rest.has(post)))
  }) else return []

  other = @all[second].rising.phrase
  common_words = other.text.words().filter(word => {
    not is_filler(word) and largest.phrase.text.words().has(word)
  })

  if common_words.size != 1 or part.rises_in(recent, without(rest, other.posts)) { return [] }
  [first, second]
}

// "Solar eclipse" names a topic better than "solar" does, even with somewhat fewer authors.
fn has_most_of(whole: Rising, part: Rising) -> Bool { 4 * whole.authors >= 3 * part.authors }

fn without(posts: [Size], others: [Size]) -> List<Size> {
  left_out = Set.of(others)
  posts.filter(post => not left_out.has(post))
}
