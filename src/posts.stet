// The routes for posts.
import json { Json }
import server/http { Created, Reply, Request, Response, SignedIn }
import server/private_rows { Private }
import server/verbs { Verbs }
import ./state { database, Audience, Post, PostText }

pub fn add_routes(edit router: http.Router<Text>) { router.write("POST /posts", create) }

// The audience has no default, so that a post is never made public by an oversight.
data NewPost is Json { text: PostText, audience: Audience }

data PostResponse is Json {
  id: Text,
  author: Text,
  posted_at: Moment,
  text: Text,
  audience: Audience,
}

fn create(caller: SignedIn<Text>, request: Request, new: NewPost) -> Response {
  database.write(request, caller, (state, tx) => {
    author = tx.members.get(tx.user_id) else panic("only a member can sign in")
    id = tx.new_id()
    post = Post { text: new.text, audience: new.audience }
    state.posts.insert((tx.user_id, tx.now, id), Private(tx.user_id, post))
    Created(PostResponse {
      id,
      author: author.name,
      posted_at: tx.now,
      text: new.text,
      audience: new.audience,
    }).respond()
  })
}
