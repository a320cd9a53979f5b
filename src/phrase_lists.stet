// How a phrase is added to a list of muted or suppressed ones, listed and lifted. One that earlier
// releases saved may have several rows (see state.SavedAs), and to a member those are one phrase.
import error
import server/saved_state { Tx }
import ./state { Listed, PhraseKey, SavedAs, State, Suppression }
import ./wording { Wording }

// `muted_by` has the reader's id.
pub type PhraseList = muted_by(Text) | suppressed

data Row { saved_as: SavedAs, since: Moment }

fn PhraseList.rows_of(self, state: State, key: Str) -> List<Row> {
  match self {
    :muted_by(reader) => state.muted_phrases.all()
      .under((reader, key))
      .map(row => { Row { saved_as: row.key().2, since: row.value().since } })
    :suppressed => state.suppressed.all()
      .under(key)
      .map(row => { Row { saved_as: row.key().1, since: row.value().since } })
  }
}

// A phrase is listed once, by its earliest row.
pub fn PhraseList.shows_row(self, state: State, key: Str, saved_as: Str) -> Bool {
  earliest = @rows_of(state, key).min_by(row => (row.since, row.saved_as[..]))
  earliest is some(row) and row.saved_as == saved_as
}

// A phrase that's already on the list keeps its time and its moderator.
pub fn PhraseList.add(self, edit state: State, tx: Tx, key: PhraseKey) {
  if not @rows_of(state, key).is_empty() { return }
  match self {
    :muted_by(reader) => state.muted_phrases.insert((reader, key, ""), Listed { since: tx.now })
    :suppressed =>
      state.suppressed.insert((key, ""), Suppression { moderator: tx.user_id, since: tx.now })
  }
}

// Removes all of the phrase's rows.
pub fn PhraseList.lift(self, edit state: State, key: PhraseKey) {
  match self {
    :muted_by(reader) => _ = state.muted_phrases.remove_range(:under((reader, key)))
    :suppressed => _ = state.suppressed.remove_range(:under(key))
  }
}

const max_phrase_size = 200

// Fails with 400 if the phrase has no words, or is too long.
pub fn key_for(phrase: Str) -> PhraseKey {
  if not (1 <= wording.phrase_size(phrase) <= max_phrase_size) {
    fail error.bad_request("a phrase needs words, and may take 200 bytes", code: "bad_phrase")
  }

  Wording.in_pieces(phrase).text
}

// Like `key_for`, but a phrase that's on the list is never too long. It may be as it's shown, with
// spaces that nobody typed.
pub fn PhraseList.key_to_lift(self, state: State, phrase: Str) -> PhraseKey {
  key = Wording.in_pieces(phrase).text
  if not @rows_of(state, key).is_empty() { return key }

  // The first two releases saved a phrase with its signs as letters.
  old_key = Wording.in_pieces(phrase, :as_letters).text
  if @rows_of(state, old_key).any(row => not row.saved_as.is_empty()) { return old_key }
  key_for(phrase)
}
