// Searches a post for many phrases at once.
import ./wording { is_gap, Span, Wording }

// Each phrase leads to its id. Its beginnings are keys too, and lead to none unless they're phrases
// themselves, so that a search knows when to stop.
pub type Lexicon { ids: Map<Text, Size?>, pub readonly phrases: ProofOnly<List<Text>> }
  claim has_only(@ids, @phrases)
  claim every phrase in @phrases { can_find(@ids, phrase) }

spec fn has_only(ids: Map<Text, Size?>, phrases: [Text]) -> Bool {
  every key: Text {
    if ids.get(key) is some(some(id)) { id < phrases.size and phrases[id] == key }
  }
}

spec fn has_beginnings(ids: Map<Text, Size?>, phrase: Str, size: Int) -> Bool {
  every at in 0..min(size, phrase.size) {
    if phrase[at] == ' ' { ids.has(phrase[..at]) }
  }
}

spec fn can_find(ids: Map<Text, Size?>, phrase: Str) -> Bool {
  ids.get(phrase) is some(some(_)) and has_beginnings(ids, phrase, phrase.size)
}

// A phrase's id is its position in `phrases`.
pub fn Lexicon.new(phrases: [Text]) -> Lexicon {
  claim result.phrases == phrases

  var ids = Map<Text, Size?>()
  for id, phrase in phrases {
    invariant has_only(ids, phrases)

    for at, byte in phrase.bytes {
      invariant has_only(ids, phrases)
      invariant every earlier in 0..id { can_find(ids, phrases[earlier]) }
      invariant has_beginnings(ids, phrase, at)

      if byte == ' ' and not ids.has(phrase[..at]) { ids[phrase[..at]] = none }
    }

    ids[phrase] = some(id)
  }

  Lexicon { ids, phrases: proof_only(phrases) }
}

pub fn Lexicon.is_empty(self) -> Bool {
  claim if result { @phrases.size == 0 }

  @ids.is_empty()
}

spec fn Lexicon.are_said(self, found: [Size], wording: Wording) -> Bool {
  every id in found { id < @phrases.size and wording.says(@phrases[id]) }
}

pub spec fn Lexicon.is_among(self, phrase: Str, found: [Size]) -> Bool {
  any id in found { id < @phrases.size and @phrases[id] == phrase }
}

// Returns a phrase's id for each time that it occurs.
pub fn Lexicon.matches(self, wording: Wording) -> List<Size> {
  claim every id in result { id < @phrases.size and wording.says(@phrases[id]) }
  claim every phrase in @phrases {
    if wording.says(phrase) { @is_among(phrase, result) }
  }

  var found = List<Size>()
  words = wording.words()
  for done, word in words {
    invariant every phrase in @phrases {
      every i in 0..done {
        if wording.says_at(phrase, words[i].start) { @is_among(phrase, found) }
      }
    }

    @add_matches_from(word, wording, edit found)
  }

  found
}

// Adds the phrases that begin with this word.
fn Lexicon.add_matches_from(self, word: Span, wording: Wording, edit found: List<Size>) {
  proved require wording.is_phrase(word.start, word.end)
  proved require every at in word.start..word.end { not is_gap(wording.text[at]) }
  proved require @are_said(found, wording)
  claim @are_said(found, wording)
  claim every id in old found { found.has(id) }
  claim every phrase in @phrases {
    if wording.says_at(phrase, word.start) { @is_among(phrase, found) }
  }

  var span = word
  while @ids.get(wording.at(span)) is some(entry) {
    invariant span.start == word.start and wording.is_phrase(span.start, span.end)
    invariant @are_said(found, wording)
    invariant every id in old found { found.has(id) }
    invariant every phrase in @phrases {
      if wording.says_at(phrase, word.start) and word.start + phrase.size < span.end {
        @is_among(phrase, found)
      }
    }

    prove wording.says_at(wording.at(span), span.start)
    if entry is some(id) { found.push(id) }
    span = wording.with_next_word(span) else break
  }
}
