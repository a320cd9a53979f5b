// The routes by which moderators suppress phrases, and an admin appoints moderators.
import error
import json { Json }
import server/http { Request, Response, Staff }
import server/members
import server/saved_state { Tx }
import server/verbs { Verbs }
import ./paging { Page, Wanted }
import ./phrase_lists { PhraseList }
import ./state { admin_role, database, member_role, moderator_role }
import ./wording

pub fn add_routes(edit router: http.Router<Text>) {
  router.read("GET /suppressed-phrases", list)
  router.write("PUT /suppressed-phrases/:phrase", suppress)
  router.write("DELETE /suppressed-phrases/:phrase", restore)
  router.write("PUT /moderators/:name", appoint)
  router.write("DELETE /moderators/:name", dismiss)
}

// `moderator` is null if they've left.
data SuppressedPhrase { phrase: Text, moderator: Text?, since: Moment }
SuppressedPhrase is Json { writes_null = true }

fn list(_: Staff<Text>, request: Request, wanted: Wanted) -> Page<SuppressedPhrase> {
  everyone = database.members()
  database.read(request, state => {
    rows = state.suppressed.all()
    Page.of(rows.page(wanted.from, wanted.limit, ((key, saved_as), suppression) => {
      if not PhraseList.suppressed.shows_row(state, key, saved_as) { return none }
      moderator = everyone.get(suppression.moderator)?.name
      some(SuppressedPhrase { phrase: wording.display(key), moderator, since: suppression.since })
    }))
  })
}

fn suppress(caller: Staff<Text>, request: Request, phrase: Str) -> Response {
  key = phrase_lists.key_for(phrase)
  database.write(request, caller, (state, tx) => {
    PhraseList.suppressed.add(edit state, tx, key)
    http.empty(204)
  })
}

fn restore(caller: Staff<Text>, request: Request, phrase: Str) -> Response {
  key = PhraseList.suppressed.key_to_lift(database.state(), phrase)
  database.write(request, caller, (state, _) => {
    PhraseList.suppressed.lift(edit state, key)
    http.empty(204)
  })
}

fn appoint(caller: Staff<Text>, request: Request, name: Str) -> Response {
  set_role(caller, request, name, moderator_role)
}

fn dismiss(caller: Staff<Text>, request: Request, name: Str) -> Response {
  set_role(caller, request, name, member_role)
}

fn set_role(caller: Staff<Text>, request: Request, name: Str, role: Int) -> Response {
  database.write(request, caller, (_, tx) => {
    change_role(edit tx, caller, name, role)
    http.empty(204)
  })
}

// The library refuses to change the role of another admin, or the caller's own.
pub fn change_role(edit tx: Tx, caller: Staff<Text>, name: Str, role: Int) {
  claim before members.set_role(_, _, _, _, _) { old tx.role >= admin_role }

  if tx.role < admin_role { fail error.forbidden() }
  member = error.found(tx.members.by_name(name))
  members.set_role(edit tx, member.id, role, members.as_staff(caller), database)
}
