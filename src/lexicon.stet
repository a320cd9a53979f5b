// Searches a post for many phrases at once.
import ./wording { Wording }

// Each phrase leads to its id. Its beginnings are keys too, and lead to none unless they're phrases
// themselves, so that a search knows when to stop.
pub type Lexicon { ids: Map<Text, Size?> = Map() }

// A phrase's id is its position in `phrases`.
pub fn Lexicon.new(phrases: [Text]) -> Lexicon {
  var ids = Map<Text, Size?>()
  for id, phrase in phrases {
    for at, byte in phrase.bytes {
      if byte == ' ' and not ids.has(phrase[..at]) { ids[phrase[..at]] = none }
    }

    ids[phrase] = some(id)
  }

  Lexicon { ids }
}

pub fn Lexicon.is_empty(self) -> Bool { @ids.is_empty() }

// Returns a phrase's id for each time that it occurs.
pub fn Lexicon.matches(self, wording: Wording) -> List<Size> {
  var found = List<Size>()
  for word in wording.words() {
    var span = word
    while @ids.get(wording.at(span)) is some(entry) {
      if entry is some(id) { found.push(id) }
      span = wording.with_next_word(span) else break
    }
  }

  found
}
