// Keeps reposted posts apart. Every reposter repeats all of a post's words, so a phrase that two
// such posts happen to share would outrank both, and make one topic of them.
import ./counted { CountedPost }
import ./phrases { Phrase }
import ./survey { Rising }

// Leaves out each phrase that only rises by bridging posts which have phrases of their own.
pub fn without_bridges(recent: [CountedPost], take rising: List<Rising>) -> List<Rising> {
  claim every each in result { (old rising).has(each) }
  claim (result.size == 0) == (old rising.size == 0)

  var with_own_phrase = Set<Str>()
  for each in rising {
    if has_one_source(each.phrase, recent) {
      with_own_phrase.add(recent[each.phrase.posts[0]].source())
    }
  }

  if with_own_phrase.is_empty() { return rising }
  rising.retain(
    each => has_one_source(each.phrase, recent) or not is_bridge(each, recent, with_own_phrase)
  )
  rising
}

// Whether it's only in one post and its reposts, which makes it a phrase of that post's own.
fn has_one_source(phrase: Phrase, recent: [CountedPost]) -> Bool {
  first = recent[phrase.posts[0]].source()
  phrase.posts.all(post => recent[post].source() == first)
}

fn is_bridge(rising: Rising, recent: [CountedPost], with_own_phrase: Set<Str>) -> Bool {
  var bridged = Set<Str>(), rest = List<Size>()
  for post in rising.phrase.posts {
    source = recent[post].source()
    if with_own_phrase.has(source) { bridged.add(source) } else { rest.push(post) }
  }

  bridged.size >= 2 and not rising.rises_in(recent, rest)
}
