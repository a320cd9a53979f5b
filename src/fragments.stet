// Leaves out the rising phrases that are mere fragments of longer ones.
import ./habits
import ./phrases { RecentPost }
import ./survey { Rising }
import ./wording

// What their short parts have made of the long phrases, which go by their positions.
type Verdicts {
  compared: Set<Size> = Set(),
  preferred: Set<Size> = Set(),  // A part has given way to it.
  stood_for: Set<Size> = Set(),  // A part has just its posts, and so is shown as all of it.
}

// A long phrase is only needed in place of a part, or if it had none left to be compared with.
fn Verdicts.need(self, at: Size) -> Bool {
  not @stood_for.has(at) and (@preferred.has(at) or not @compared.has(at))
}

// Leaves out each phrase that adds little to the longer ones that contain it.
pub fn without_mere_fragments(recent: [RecentPost], take rising: List<Rising>) -> List<Rising> {
  claim every each in result { (old rising).has(each) }
  claim (result.size == 0) == (old rising.size == 0)

  // This puts the long phrases first in `kept`.
  rising.sort_by(each => (-each.phrase.word_count(), each.phrase.text[..]))
  var kept = List<Rising>(), containing = Map<Text, List<Size>>()
  var long_count = 0, long_by_first_post = Map<Size, List<Size>>(), verdicts = Verdicts {}
  spec var sure: Size = 0  // a long phrase that's needed, as long as no short one is kept
  for done, each in take rising {
    invariant every other in kept { (old rising).has(other) }
    invariant (kept.size == 0) == (done == 0)
    invariant done > 0 or (containing.is_empty() and long_by_first_post.is_empty())
    invariant kept.any(other => not other.phrase.is_long())
      or (verdicts.stood_for.is_empty() and verdicts.need(sure) and sure < max(kept.size, 1))

    if each.phrase.is_long() {
      if gives_way_to_any(each, kept, long_by_first_post) { continue }
      long_by_first_post.get_or_insert(each.phrase.posts[0], []).push(kept.size)
      long_count += 1
    } else if containing.get(each.phrase.text) is some(longer) {
      long = longer[..longer.partition_point(at => at < long_count)]
      short = longer[long.size..]
      if not gives_way_to(each, recent, kept, short).is_empty() { continue }

      rivals = long.filter(at => kept[at].phrase.posts != each.phrase.posts)
      winners = if rivals.is_empty() {
        []
      } else {
        gives_way_to(each, recent, kept, rivals + short)
      }

      verdicts.compared.extend(long)
      if not winners.is_empty() {
        verdicts.preferred.extend(winners)
        spec sure = winners[0]
        continue
      }

      verdicts.stood_for.extend(long.filter(at => kept[at].phrase.posts == each.phrase.posts))
    }

    for fragment in each.phrase.fragments() {
      containing.get_or_insert(fragment, []).push(kept.size)
    }

    kept.push(each)
  }

  var needed = List<Rising>()
  spec all = kept
  for at, each in take kept {
    invariant (needed.size > 0)
      == any i in 0..at { not all[i].phrase.is_long() or verdicts.need(i) }

    if not each.phrase.is_long() or verdicts.need(at) { needed.push(each) }
  }

  needed
}

// For a long phrase. Any that contains it has its first post among this one's.
fn gives_way_to_any(part: Rising, kept: [Rising], by_first_post: Map<Size, List<Size>>) -> Bool {
  part.phrase.posts.any(post => {
    by_first_post.get(post) is some(nearby) and nearby.any(at => {
      whole = kept[at].phrase.text[..]
      has_most_of(kept[at], part)
        and whole.contains(part.phrase.text)
        and wording.has_part(whole, part.phrase.text)
    })
  })
}

// "Solar eclipse" names a topic better than "solar" does, even with somewhat fewer authors.
fn has_most_of(whole: Rising, part: Rising) -> Bool { 4 * whole.authors >= 3 * part.authors }

// `longer` has the positions in `kept` of phrases that contain this one. Returns those to which it
// gives way, if it does.
fn gives_way_to(part: Rising, recent: [RecentPost], kept: [Rising], longer: [Size]) -> List<Size> {
  claim every at in result { at < kept.size }

  first = longer.min_by(at => -kept[at].authors) else return []
  largest = kept[first]
  if has_most_of(largest, part) { return [first] }

  if part.phrase.word_count() > 1 { return [] }

  // "Red" would outrank both "red panda" and "red wedding", and make one topic of the two. But a
  // word that's in more phrases than two, or in two that have more in common, is the subject
  // itself. Usually no two could have enough of its authors, which is quick to see.
  if habits.is_rising(max(part.authors - 2 * largest.authors, 0), part.usual) { return [] }
  rest = without(part.phrase.posts, largest.phrase.posts)
  if not part.rises_in(recent, rest) { return [] }
  in_rest = Set.of(rest)
  second = longer.min_by(at => {
    -phrases.count_authors(recent, kept[at].phrase.posts.filter(post => in_rest.has(post)))
  }) else return []

  other = kept[second].phrase
  common_words = other.text.words().filter(word => {
    not wording.is_filler(word) and largest.phrase.text.words().has(word)
  })

  if common_words.size != 1 or part.rises_in(recent, without(rest, other.posts)) { return [] }
  [first, second]
}

fn without(posts: [Size], others: [Size]) -> List<Size> {
  left_out = Set.of(others)
  posts.filter(post => not left_out.has(post))
}
