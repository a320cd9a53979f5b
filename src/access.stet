// Who may read which post. Nothing else can look inside a stored post.
import server/http
import server/members { Member, Members }
import server/private_rows { Private, Reader }
import ./originals { Original }
import ./state { Audience, Post, PostKey, State, Tie }

// Who is asking.
pub check Viewer { pub readonly id: Text }

pub fn viewer_for(caller: http.SignedIn<Text>) -> Viewer { Viewer { id: caller.id } }

// A viewer's right to read one author's posts.
pub check Pass {
  pub readonly viewer: Viewer,
  pub readonly author: Member,
  reader: Reader,
  is_approved: Bool,
}

pub fn Pass.author_id(self) -> Str { @reader.owner }

pub spec fn is_listed(state: State, owner: Str, list: Str, other: Str) -> Bool {
  state.ties.row((owner, list, other)) is not none
}

spec fn is_blocked(state: State, reader: Str, author: Str) -> Bool {
  is_listed(state, reader, "blocked", author) or is_listed(state, author, "blocked", reader)
}

pub spec fn Pass.is_for(self, state: State, reader: Str, author: Str) -> Bool {
  @viewer.id == reader
    and @reader.owner == author
    and @is_approved == (reader == author or is_listed(state, author, "approved", reader))
}

// Returns none if the viewer may read nothing by this author. The posts of a member who has left
// are deleted in the background, and this hides them meanwhile.
pub fn pass_for(state: State, everyone: Members, viewer: Viewer, author_id: Str) -> Pass? {
  claim (result is not none)
    == (everyone.get(author_id) is not none and not is_blocked(state, viewer.id, author_id))
  claim if result is some(pass) {
    pass.is_for(state, viewer.id, author_id) and everyone.get(author_id) == some(pass.author)
  }

  author = try everyone.get(author_id)
  if has_block(state, viewer.id, author_id) { return none }
  is_approved = has_approval(state, viewer.id, author_id)
  Pass { viewer, author, reader: private_rows.read_as(author_id), is_approved }
}

fn has_block(state: State, reader: Str, author: Str) -> Bool {
  state.has_tie(author, :blocked, reader) or state.has_tie(reader, :blocked, author)
}

fn has_approval(state: State, reader: Str, author: Str) -> Bool {
  author == reader or state.has_tie(author, :approved, reader)
}

// Whether the author's posts count toward the reader's topics.
pub spec fn is_in_circle(state: State, everyone: Members, reader: Str, author: Str) -> Bool {
  is_listed(state, reader, "following", author)
    and not is_listed(state, reader, "muted", author)
    and not is_blocked(state, reader, author)
    and everyone.get(author) is not none
}

// Returns a pass for each account whose posts count toward the viewer's topics.
pub fn circle_of(state: State, everyone: Members, viewer: Viewer) -> List<Pass> {
  claim every pass in result {
    author = pass.reader.owner
    is_in_circle(state, everyone, viewer.id, author)
      and pass.is_for(state, viewer.id, author)
      and everyone.get(author) == some(pass.author)
  }

  // Nobody is left out, and nobody is in it twice.
  claim every author: Text {
    if is_in_circle(state, everyone, viewer.id, author) {
      result.any(pass => pass.reader.owner == author)
    }
  }

  claim every i, pass in result {
    every j, other in result { i == j or pass.reader.owner != other.reader.owner }
  }

  var circle = List<Pass>()
  followed = state.ties.all().under((viewer.id, Tie.following.name)).keys()
  prove every key in followed { key.0 == viewer.id and key.1 == "following" }

  prove every author: Text {
    if is_listed(state, viewer.id, "following", author) { followed.any(key => key.2 == author) }
  }

  for done, (_, _, author_id) in followed {
    invariant every pass in circle {
      every later in done..followed.size { pass.reader.owner != followed[later].2 }
    }

    invariant every i in 0..done {
      if is_in_circle(state, everyone, viewer.id, followed[i].2) {
        circle.any(pass => pass.reader.owner == followed[i].2)
      }
    }

    if state.has_tie(viewer.id, :muted, author_id) { continue }
    circle.push(pass_for(state, everyone, viewer, author_id) else continue)
  }

  circle
}

// The post under this key, unless it's only for approved readers and this one isn't.
pub spec fn readable_post(state: State, reader: Str, key: PostKey) -> Post? {
  stored = try state.posts.row(key)
  post = try stored.read(private_rows.read_as(key.0))
  is_open =
    post.audience is :public or reader == key.0 or is_listed(state, key.0, "approved", reader)
  if is_open { post } else { none }
}

// Returns none if the post isn't for this pass's viewer.
fn Pass.read(self, stored: Private<Post>) -> Post? {
  claim if result is some(post) {
    stored.owner == @reader.owner and (post.audience is :public or @is_approved)
  }

  // Any other is returned as it was stored.
  claim if stored.read(@reader) is some(post) and (post.audience is :public or @is_approved) {
    result == some(post)
  }

  post = try stored.read(@reader)
  match post.audience {
    :public => post
    :approved => if @is_approved { post } else { none }
  }
}

// A post as it's shown. `written` has its words, so for a repost that's the original.
pub data Opened { audience: Audience, written: Post, original: Original? }

// What a reader is shown of an author's post that they may read. A repost needs its original to be
// there, and open to both of them.
pub spec fn as_shown(
  state: State,
  everyone: Members,
  reader: Str,
  author: Str,
  post: Post,
) -> Opened? {
  key = post.original else return Opened { audience: post.audience, written: post, original: none }
  writer = try everyone.get(key.0)
  written = try readable_post(state, reader, key)
  if is_blocked(state, reader, key.0) { return none }
  if is_blocked(state, author, key.0) or readable_post(state, author, key) is none { return none }
  Opened { audience: post.audience, written, original: Original { key, author: writer.name } }
}

pub spec fn Pass.opened(self, state: State, everyone: Members, stored: Private<Post>) -> Opened? {
  as_shown(state, everyone, @viewer.id, @author_id(), try @read(stored))
}

// Returns none unless the viewer may read the post and, if it's a repost, both they and its
// reposter may read its original.
pub fn Pass.open(self, state: State, everyone: Members, stored: Private<Post>) -> Opened? {
  claim result == @opened(state, everyone, stored)

  // A repost has the words of a post that's still stored, names the member who wrote them, and
  // never shows them to someone whom they weren't for.
  claim if result is some(shown) and shown.original is some(original) {
    writer = original.key.0
    state.posts.row(original.key) is some(row)
      and row.read(private_rows.read_as(writer)) == some(shown.written)
      and shown.written.original is none
      and everyone.get(writer)?.name == some(original.author)
      and not is_blocked(state, @viewer.id, writer)
      and (shown.written.audience is :public
        or @viewer.id == writer
        or is_listed(state, writer, "approved", @viewer.id))
  }

  // Nobody is shown anything under a member's name that isn't shown to that member too.
  claim if result is some(shown) {
    stored.read(@reader) is some(own)
      and as_shown(state, everyone, @author_id(), @author_id(), own) == some(shown)
  }

  post = try @read(stored)
  key = post.original else return Opened { audience: post.audience, written: post, original: none }
  writer_pass = try pass_for(state, everyone, @viewer, key.0)
  written = try writer_pass.read(try state.posts.get(key))
  if written.original is not none { panic("an original is never a repost") }
  if has_block(state, @author_id(), key.0) { return none }
  if written.audience is :approved and not has_approval(state, @author_id(), key.0) { return none }
  Opened {
    audience: post.audience,
    written,
    original: Original { key, author: writer_pass.author.name },
  }
}
