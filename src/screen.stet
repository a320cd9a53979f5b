// Keeps the posts that contain a muted or a suppressed phrase out of a reader's topics.
import server/private_rows { Private }
import ./access { Pass, Viewer }
import ./lexicon { Lexicon }
import ./state { Post, State }

pub type Screen { unwanted: Lexicon }

pub fn Screen.new(state: State, viewer: Viewer) -> Screen {
  muted = state.muted_phrases.all().under(viewer.id).map(row => row.key().1)
  Screen { unwanted: Lexicon(muted + state.suppressed.all().keys()) }
}

// Returns the post if it counts toward the reader's topics. Punctuation inside an unwanted phrase
// doesn't get it through, and nor does a link around it.
pub fn Screen.admit(self, pass: Pass, stored: Private<Post>) -> Post? {
  post = try pass.read(stored)
  if @unwanted.is_empty() { return post }
  found = match post.pieces {
    some(pieces) => @unwanted.matches(pieces)
    none => @unwanted.matches(post.wording.as_one_clause())
  }

  if found.is_empty() { post } else { none }
}
