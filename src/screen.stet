// Keeps the posts that contain a muted or a suppressed phrase out of a reader's topics.
import server/private_rows { Private }
import ./access { Pass, Viewer }
import ./lexicon { Lexicon }
import ./state { Post, State }
import ./wording

pub type Screen { unwanted: Lexicon }

pub spec fn is_unwanted(state: State, reader: Str, phrase: Str) -> Bool {
  state.is_muted(reader, phrase) or state.is_suppressed(phrase)
}

pub spec fn Screen.keeps_out(self, phrase: Str) -> Bool { @unwanted.phrases.has(phrase) }

pub fn Screen.new(state: State, viewer: Viewer) -> Screen {
  claim every phrase: Text {
    result.keeps_out(phrase) == is_unwanted(state, viewer.id, phrase)
  }

  Screen { unwanted: Lexicon(state.phrases_muted_by(viewer.id) + state.suppressed_phrases()) }
}

pub spec fn Screen.allows(self, post: Post) -> Bool {
  every phrase in @unwanted.phrases { not post.mentions(phrase) }
}

// Returns the post if it counts toward the reader's topics. Punctuation inside an unwanted phrase
// doesn't get it through, and nor does a link around it.
pub fn Screen.admit(self, pass: Pass, stored: Private<Post>) -> Post? {
  claim result == if pass.read(stored) is some(post) and @allows(post) { some(post) } else { none }

  post = try pass.read(stored)
  if @unwanted.is_empty() { return post }

  // Topics are made of the wording, so that's searched whatever the saved pieces say.
  if @unwanted.is_mentioned_in(post.wording.as_one_clause()) { return none }
  if post.pieces is some(pieces) and @unwanted.is_mentioned_in(pieces) { return none }
  post
}
