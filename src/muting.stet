// The routes for the phrases that a reader has muted.
import json { Json }
import server/http { Request, Response, SignedIn }
import server/verbs { Verbs }
import ./paging { Page, Wanted }
import ./phrase_lists { PhraseList }
import ./state { database }
import ./wording

pub fn add_routes(edit router: http.Router<Text>) {
  router.read("GET /muted-phrases", list)
  router.write("PUT /muted-phrases/:phrase", mute)
  router.write("DELETE /muted-phrases/:phrase", unmute)
}

data MutedPhrase is Json { phrase: Text, since: Moment }

fn list(caller: SignedIn<Text>, request: Request, wanted: Wanted) -> Page<MutedPhrase> {
  database.read(request, state => {
    rows = state.muted_phrases.all().under(caller.id)
    Page.of(rows.page(wanted.from, wanted.limit, ((reader, key, saved_as), listed) => {
      if not PhraseList.muted_by(reader).shows_row(state, key, saved_as) { return none }
      some(MutedPhrase { phrase: wording.display(key), since: listed.since })
    }))
  })
}

fn mute(caller: SignedIn<Text>, request: Request, phrase: Str) -> Response {
  key = phrase_lists.key_for(phrase)
  database.write(request, caller, (state, tx) => {
    PhraseList.muted_by(tx.user_id).add(edit state, tx, key)
    http.empty(204)
  })
}

fn unmute(caller: SignedIn<Text>, request: Request, phrase: Str) -> Response {
  key = PhraseList.muted_by(caller.id).key_to_lift(database.state(), phrase)
  database.write(request, caller, (state, tx) => {
    PhraseList.muted_by(tx.user_id).lift(edit state, key)
    http.empty(204)
  })
}
