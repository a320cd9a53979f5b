// Searches a post for many phrases at once.
import ./wording { Span, Wording }

// Each phrase leads to its id. Its beginnings are keys too, and lead to none unless they're phrases
// themselves, so that a search knows when to stop.
pub type Lexicon { ids: Map<Text, Size?>, pub readonly phrases: ProofOnly<List<Text>> }
  claim has_only(@ids, @phrases)
  claim every phrase in @phrases { can_find(@ids, phrase) }

spec fn has_only(ids: Map<Text, Size?>, phrases: [Text]) -> Bool {
  every key: Text {
    if ids.get(key) is some(some(id)) { id < phrases.size and phrases[id] == key }
  }
}

spec fn has_beginnings(ids: Map<Text, Size?>, phrase: Str, size: Int) -> Bool {
  every at in 0..min(size, phrase.size) {
    if phrase[at] == ' ' { ids.has(phrase[..at]) }
  }
}

spec fn can_find(ids: Map<Text, Size?>, phrase: Str) -> Bool {
  ids.get(phrase) is some(some(_)) and has_beginnings(ids, phrase, phrase.size)
}

// A phrase's id is its position in `phrases`.
pub fn Lexicon.new(phrases: [Text]) -> Lexicon {
  claim result.phrases == phrases

  var ids = Map<Text, Size?>()
  for id, phrase in phrases {
    invariant has_only(ids, phrases)

    for at, byte in phrase.bytes {
      invariant has_only(ids, phrases)
      invariant every earlier in 0..id { can_find(ids, phrases[earlier]) }
      invariant has_beginnings(ids, phrase, at)

      if byte == ' ' and not ids.has(phrase[..at]) { ids[phrase[..at]] = none }
    }

    ids[phrase] = some(id)
  }

  Lexicon { ids, phrases: proof_only(phrases) }
}

pub fn Lexicon.is_empty(self) -> Bool {
  claim if result { @phrases.size == 0 }

  @ids.is_empty()
}

pub fn Lexicon.id_of(self, phrase: Str) -> Size? {
  claim if result is some(id) { id < @phrases.size and @phrases[id] == phrase }

  try @ids.get(phrase)
}

pub spec fn Lexicon.is_among(self, phrase: Str, found: [Size]) -> Bool {
  any id in found { id < @phrases.size and @phrases[id] == phrase }
}

// Returns a phrase's id for each time that it occurs.
pub fn Lexicon.matches(self, wording: Wording) -> List<Size> {
  claim every id in result { id < @phrases.size and wording.says(@phrases[id]) }
  claim every phrase in @phrases {
    if wording.says(phrase) { @is_among(phrase, result) }
  }

  var found = List<Size>()
  words = wording.words()
  for done, word in words {
    invariant every phrase in @phrases {
      every i in 0..done {
        if wording.says_at(phrase, words[i].start) { @is_among(phrase, found) }
      }
    }

    @add_matches_from(word, wording, edit found)
  }

  found
}

// Like `matches`, except that a phrase may begin just after an apostrophe too.
pub fn Lexicon.is_mentioned_in(self, wording: Wording) -> Bool {
  claim result == any phrase in @phrases { wording.mentions(phrase) }

  var found = List<Size>()
  openings = wording.openings()
  for done, opening in openings {
    // No phrase begins at an opening that has been passed.
    invariant every phrase in @phrases {
      every i in 0..done { not wording.has_at(phrase, openings[i].start) }
    }

    @add_matches_from(opening, wording, edit found)
    if not found.is_empty() { return true }
  }

  false
}

spec fn Lexicon.is_at(self, id: Size, wording: Wording, start: Int) -> Bool {
  id < @phrases.size and wording.has_at(@phrases[id], start)
}

// Adds the phrases that begin with `first`, which is a word or the end of one.
fn Lexicon.add_matches_from(self, first: Span, wording: Wording, edit found: List<Size>) {
  proved require wording.is_word_tail(first)
  claim every id in found { (old found).has(id) or @is_at(id, wording, first.start) }
  claim every id in old found { found.has(id) }
  claim every phrase in @phrases {
    if wording.has_at(phrase, first.start) { @is_among(phrase, found) }
  }

  var span = first
  while @ids.get(wording.at(span)) is some(entry) {
    invariant span.start == first.start and wording.is_tail(span.start, span.end)
    invariant every phrase in @phrases {
      if wording.has_at(phrase, first.start) and first.start + phrase.size < span.end {
        @is_among(phrase, found)
      }
    }

    prove wording.has_at(wording.at(span), span.start)
    if entry is some(id) { found.push(id) }
    span = wording.with_next_word(span) else break
  }
}
