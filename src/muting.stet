// The routes for the phrases that a reader has muted.
import error
import json { Json }
import server/http { Request, Response, SignedIn }
import server/verbs { Verbs }
import ./paging { Page, Wanted }
import ./state { database, Listed, PhraseKey, SavedAs }
import ./wording { Wording }

pub fn add_routes(edit router: http.Router<Text>) {
  router.read("GET /muted-phrases", list)
  router.write("PUT /muted-phrases/:phrase", mute)
  router.write("DELETE /muted-phrases/:phrase", unmute)
}

const max_phrase_size = 200

// Fails with 400 if the phrase has no words, or is too long.
pub fn key_for(phrase: Str) -> PhraseKey {
  if not (1 <= wording.phrase_size(phrase) <= max_phrase_size) {
    fail error.bad_request("a phrase needs words, and may take 200 bytes", code: "bad_phrase")
  }

  Wording.in_pieces(phrase).text
}

// Like `key_for`, but a phrase that's on the list is never too long. It may be as it's shown, with
// spaces that nobody typed. `rows_of` gives the SavedAs of each row that a phrase has.
pub fn key_to_lift(phrase: Str, rows_of: fn(Str) -> List<SavedAs>) -> PhraseKey {
  key = Wording.in_pieces(phrase).text
  if not rows_of(key).is_empty() { return key }

  // The first two releases saved a phrase with its signs spelled out.
  old_key = Wording.in_pieces(phrase, :as_letters).text
  if rows_of(old_key).any(saved_as => not saved_as.is_empty()) { return old_key }
  key_for(phrase)
}

data MutedPhrase is Json { phrase: Text, since: Moment }

fn list(caller: SignedIn<Text>, request: Request, wanted: Wanted) -> Page<MutedPhrase> {
  database.read(request, state => {
    rows = state.muted_phrases.all().under(caller.id)
    Page.of(rows.page(wanted.from, wanted.limit, ((_, phrase, saved_as), listed) => {
      // A phrase is listed by its earliest row.
      same = state.muted_phrases.all().under((caller.id, phrase)).to_list()
      if same.any(((key, other)) => (other.since, key.2) < (listed.since, saved_as)) { return none }
      some(MutedPhrase { phrase: wording.display(phrase), since: listed.since })
    }))
  })
}

fn mute(caller: SignedIn<Text>, request: Request, phrase: Str) -> Response {
  key = key_for(phrase)
  database.write(request, caller, (state, tx) => {
    if state.muted_phrases.count_under((tx.user_id, key)) == 0 {
      state.muted_phrases.insert((tx.user_id, key, ""), Listed { since: tx.now })
    }

    http.empty(204)
  })
}

fn unmute(caller: SignedIn<Text>, request: Request, phrase: Str) -> Response {
  key = key_to_lift(phrase, asked => {
    database.state().muted_phrases.all().under((caller.id, asked)).keys().map(row => row.2)
  })

  database.write(request, caller, (state, tx) => {
    _ = state.muted_phrases.remove_range(:under((tx.user_id, key)))
    http.empty(204)
  })
}
