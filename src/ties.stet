// The routes for a member's lists of other members: whom they follow, mute, block and approve.
import error
import json { Json }
import server/http { Request, Response, SignedIn }
import server/members { Members }
import server/verbs { Verbs }
import ./paging { Page, Wanted }
import ./state { database, Listed, Tie }

pub fn add_routes(edit router: http.Router<Text>) {
  router.read("GET /me/:tie", list)
  router.write("PUT /me/:tie/:name", add)
  router.write("DELETE /me/:tie/:name", remove)
  router.read("GET /me/followers", list_followers)
}

data TieResponse is Json { name: Text, since: Moment }

// Returns none for a member who has left, and whose rows are still being deleted.
fn response_for(everyone: Members, id: Str, listed: Listed) -> TieResponse? {
  member = try everyone.get(id)
  TieResponse { name: member.name, since: listed.since }
}

fn list(caller: SignedIn<Text>, request: Request, tie: Tie, wanted: Wanted) -> Page<TieResponse> {
  everyone = database.members()
  database.read(request, state => {
    rows = state.ties.all().under((caller.id, tie.name))
    Page.of(
      rows.page(
        wanted.from,
        wanted.limit,
        ((_, _, other), listed) => response_for(everyone, other, listed),
      )
    )
  })
}

fn list_followers(caller: SignedIn<Text>, request: Request, wanted: Wanted) -> Page<TieResponse> {
  everyone = database.members()
  database.read(request, state => {
    rows = state.ties.all_by(it => it.other).under((caller.id, Tie.following.name))
    Page.of(
      rows.page(
        wanted.from,
        wanted.limit,
        ((owner, _, _), listed) => response_for(everyone, owner, listed),
      )
    )
  })
}

fn add(caller: SignedIn<Text>, request: Request, tie: Tie, name: Str) -> Response {
  database.write(request, caller, (state, tx) => {
    other = error.found(tx.members.by_name(name))
    error.check(other.id != tx.user_id, "you can't be on your own list", code: "yourself")
    if not state.has_tie(tx.user_id, tie, other.id) {
      state.ties.insert((tx.user_id, tie.name, other.id), Listed { since: tx.now })
    }

    http.empty(204)
  })
}

fn remove(caller: SignedIn<Text>, request: Request, tie: Tie, name: Str) -> Response {
  database.write(request, caller, (state, tx) => {
    other = error.found(tx.members.by_name(name))
    state.ties.remove((tx.user_id, tie.name, other.id))
    http.empty(204)
  })
}
