// The routes for writing, reading and deleting posts.
import error
import json { Json }
import server/http { Created, Reply, Request, Response, SignedIn }
import server/private_rows { Private }
import server/verbs { Verbs }
import ./access
import ./paging { Page, Wanted }
import ./state { database, Audience, Post, PostKey, PostText }

pub fn add_routes(edit router: http.Router<Text>) {
  router.write("POST /posts", create)
  router.read("GET /posts/:id", show)
  router.write("DELETE /posts/:id", delete)
  router.read("GET /members/:name/posts", list)
}

// The audience has no default, so that a post is never made public by an oversight.
data NewPost is Json { text: PostText, audience: Audience }

data PostResponse is Json {
  id: Text,
  author: Text,
  posted_at: Moment,
  text: Text,
  audience: Audience,
}

fn response_for(key: PostKey, author_name: Str, post: Post) -> PostResponse {
  (_, posted_at, id) = key
  PostResponse { id, author: author_name, posted_at, text: post.text, audience: post.audience }
}

fn create(caller: SignedIn<Text>, request: Request, new: NewPost) -> Response {
  post = Post(new.text, new.audience)
  database.write(request, caller, (state, tx) => {
    author = tx.members.get(tx.user_id) else panic("only a member can sign in")
    id = tx.new_id()
    key: PostKey = (tx.user_id, tx.now, id)
    state.posts.insert(key, Private(tx.user_id, post))
    Created(response_for(key, author.name, post)).respond()
  })
}

// A post that the caller may not read gets 404, as if it didn't exist.
fn show(caller: SignedIn<Text>, id: Str) -> PostResponse {
  state = database.state()
  (key, stored) = error.found(state.posts.find(it => it.id, id))
  pass =
    error.found(access.pass_for(state, database.members(), access.viewer_for(caller), stored.owner))
  response_for(key, pass.author.name, error.found(pass.read(stored)))
}

fn delete(caller: SignedIn<Text>, request: Request, id: Str) -> Response {
  database.write(request, caller, (state, tx) => {
    (key, _) = error.found(state.posts.find(it => it.id, id))
    if key.0 != tx.user_id { fail error.not_found() }
    state.posts.remove(key)
    http.empty(204)
  })
}

// Lists the posts by one member that the caller may read, newest first.
fn list(caller: SignedIn<Text>, request: Request, name: Str, wanted: Wanted) -> Page<PostResponse> {
  everyone = database.members()
  author = error.found(everyone.by_name(name))
  database.read(request, state => {
    pass = access.pass_for(state, everyone, access.viewer_for(caller), author.id)
      else return Page<PostResponse> { items: [], next: none }

    rows = state.posts.all().under(author.id).reversed()
    Page.of(rows.page(wanted.from, wanted.limit, (key, stored) => {
      some(response_for(key, author.name, try pass.read(stored)))
    }))
  })
}
