// Keeps some posts out of a reader's topics: those that contain a muted or a suppressed phrase, and
// reposts of what a muted account wrote.
import server/members { Members }
import server/private_rows { Private }
import ./access { Opened, Pass, Viewer }
import ./lexicon { Lexicon }
import ./state { Post, State }
import ./wording

pub type Screen { unwanted: Lexicon }

pub spec fn is_unwanted(state: State, reader: Str, phrase: Str) -> Bool {
  state.is_muted(reader, phrase) or state.is_suppressed(phrase)
}

pub spec fn Screen.keeps_out(self, phrase: Str) -> Bool { @unwanted.phrases.has(phrase) }

pub fn Screen.new(state: State, viewer: Viewer) -> Screen {
  claim every phrase: Text {
    result.keeps_out(phrase) == is_unwanted(state, viewer.id, phrase)
  }

  Screen { unwanted: Lexicon(state.phrases_muted_by(viewer.id) + state.suppressed_phrases()) }
}

pub spec fn Screen.allows(self, post: Post) -> Bool {
  every phrase in @unwanted.phrases { not post.mentions(phrase) }
}

pub spec fn reposts_muted_account(state: State, reader: Str, post: Opened) -> Bool {
  post.original is some(original) and access.is_listed(state, reader, "muted", original.key.0)
}

pub spec fn Screen.admitted(
  self,
  state: State,
  everyone: Members,
  pass: Pass,
  stored: Private<Post>,
) -> Opened? {
  post = try pass.opened(state, everyone, stored)
  if @allows(post.written) and not reposts_muted_account(state, pass.viewer.id, post) {
    post
  } else {
    none
  }
}

// Returns the post if it counts toward the reader's topics. Punctuation inside an unwanted phrase
// doesn't get it through, and nor does a link around it.
pub fn Screen.admit(
  self,
  state: State,
  everyone: Members,
  pass: Pass,
  stored: Private<Post>,
) -> Opened? {
  claim result == @admitted(state, everyone, pass, stored)

  post = try pass.open(state, everyone, stored)
  if post.original is some(original) and state.has_tie(pass.viewer.id, :muted, original.key.0) {
    return none
  }

  if @unwanted.is_empty() { return post }

  // Topics are made of the wording, so that's searched whatever the saved pieces say.
  if @unwanted.is_mentioned_in(post.written.wording.as_one_clause()) { return none }
  if post.written.pieces is some(pieces) and @unwanted.is_mentioned_in(pieces) { return none }
  post
}
