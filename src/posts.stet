// The routes for writing, reposting, reading and deleting posts.
import error
import json { Json }
import server/http { Created, Reply, Request, Response, SignedIn }
import server/members { Members }
import server/private_rows { Private }
import server/verbs { Verbs }
import ./access { Opened, Viewer }
import ./originals { Credit }
import ./paging { Page, Wanted }
import ./state { database, Audience, Post, PostKey, PostText, State }

pub fn add_routes(edit router: http.Router<Text>) {
  router.write("POST /posts", create)
  router.read("GET /posts/:id", show)
  router.write("DELETE /posts/:id", delete)
  router.read("GET /members/:name/posts", list)
}

// The audience has no default, so that a post is never made public by an oversight.
data NewPost { text: PostText?, repost_of: Text?, audience: Audience }
NewPost is Json { null_is_none = false }

type Draft = written(Post) | repost_of(Text)

fn NewPost.draft(self) -> Draft {
  if @repost_of is some(id) {
    error.check(@text is none, "a repost can't have a text of its own")
    return :repost_of(id)
  }

  :written(Post(error.check_field("text", @text, "is needed"), @audience))
}

data PostResponse is Json {
  id: Text,
  author: Text,
  posted_at: Moment,
  text: Text,
  audience: Audience,
  original: Credit?,
}

fn response_for(key: PostKey, author_name: Str, post: Opened) -> PostResponse {
  (_, posted_at, id) = key
  PostResponse {
    id,
    author: author_name,
    posted_at,
    text: post.written.text,
    audience: post.audience,
    original: post.original.map(original => original.credit()),
  }
}

data Found { key: PostKey, author_name: Text, post: Opened }

// A post that the viewer may not read gets 404, as if it didn't exist.
fn find(state: State, everyone: Members, viewer: Viewer, id: Str) -> Found {
  (key, stored) = error.found(state.posts.find(it => it.id, id))
  pass = error.found(access.pass_for(state, everyone, viewer, stored.owner))
  Found {
    key,
    author_name: pass.author.name,
    post: error.found(pass.open(state, everyone, stored)),
  }
}

fn create(caller: SignedIn<Text>, request: Request, new: NewPost) -> Response {
  (draft, viewer) = (new.draft(), access.viewer_for(caller))
  database.write(request, caller, (state, tx) => {
    post = match draft {
      :written(written) => written
      :repost_of(named_id) => {
        named = find(state, tx.members, viewer, named_id)
        Post.repost_of(named.post.original?.key else named.key, new.audience)
      }
    }

    id = tx.new_id()
    state.posts.insert((tx.user_id, tx.now, id), Private(tx.user_id, post))
    saved = find(state, tx.members, viewer, id)
    Created(response_for(saved.key, saved.author_name, saved.post)).respond()
  })
}

fn show(caller: SignedIn<Text>, id: Str) -> PostResponse {
  found = find(database.state(), database.members(), access.viewer_for(caller), id)
  response_for(found.key, found.author_name, found.post)
}

fn delete(caller: SignedIn<Text>, request: Request, id: Str) -> Response {
  database.write(request, caller, (state, tx) => {
    (key, _) = error.found(state.posts.find(it => it.id, id))
    if key.0 != tx.user_id { fail error.not_found() }
    state.posts.remove(key)
    http.empty(204)
  })
}

// Lists the posts by one member that the caller may read, newest first.
fn list(caller: SignedIn<Text>, request: Request, name: Str, wanted: Wanted) -> Page<PostResponse> {
  everyone = database.members()
  author = error.found(everyone.by_name(name))
  database.read(request, state => {
    pass = access.pass_for(state, everyone, access.viewer_for(caller), author.id)
      else return Page<PostResponse> { items: [], next: none }

    rows = state.posts.all().under(author.id).reversed()
    Page.of(rows.page(wanted.from, wanted.limit, (key, stored) => {
      some(response_for(key, author.name, try pass.open(state, everyone, stored)))
    }))
  })
}
