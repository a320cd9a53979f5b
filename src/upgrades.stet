// Converts what earlier releases saved, as the server starts. A post goes through each version in
// turn, and the newest is first here.
part of state

// Each upgrade splits only the posts that it may change, which keeps the start quick.
pub Post is store.Row {
  version = 5

  fn upgrade(take old: PostV4) -> Post {
    if old.pieces is not none
        and (old.wording.may_have_escapes()
          or wording.has_signs(old.text)
          or wording.has_signs(old.wording.text)) {
      old.pieces = old.wording.pieces(old.text)
    }

    PostV4 { text, audience, wording, pieces, original } = take old
    Post { text, audience, wording, pieces, original }
  }
}

// Its pieces lack the words that are spelled with a sign and cut off by a link.
data PostV4 {
  text: OwnText,
  audience: Audience,
  wording: Wording,
  pieces: Wording?,
  original: PostKey? = none,
}

pub PostV4 is store.Row {
  version = 4

  fn upgrade(take old: PostV3) -> PostV4 {
    if old.wording.may_have_escapes()
        or old.wording.may_be_respelled()
        or (old.pieces is some(pieces) and pieces.may_be_respelled()) {
      Post { text, audience, wording, pieces, original: _ } = Post(old.text, old.audience)
      return PostV4 { text, audience, wording, pieces }
    }

    PostV4 { text: old.text, audience: old.audience, wording: old.wording, pieces: old.pieces }
  }
}

// Its links weren't decoded, its İ has a dot, and its katakana joins other letters.
data PostV3 { text: PostText, audience: Audience, wording: Wording, pieces: Wording? }

pub PostV3 is store.Row {
  version = 3

  fn upgrade(take old: PostV2) -> PostV3 {
    if wording.has_signs(old.text) {
      Post { text, audience, wording, pieces, original: _ } = Post(old.text, old.audience)
      return PostV3 { text, audience, wording, pieces }
    }

    PostV3 { text: old.text, audience: old.audience, wording: old.wording, pieces: old.pieces }
  }
}

// Its wording has each sign spelled out.
data PostV2 { text: PostText, audience: Audience, wording: Wording, pieces: Wording? }

pub PostV2 is store.Row {
  version = 2

  fn upgrade(take old: PostV1) -> PostV2 {
    if old.wording.text.contains("http") {
      Post { text, audience, wording, pieces, original: _ } = Post(old.text, old.audience)
      return PostV2 { text, audience, wording, pieces }
    }

    PostV2 { text: old.text, audience: old.audience, wording: old.wording, pieces: none }
  }
}

// Its wording has each link in pieces.
data PostV1 { text: PostText, audience: Audience, wording: Wording }
pub PostV1 is store.Row

// A saved phrase is respelled, and keeps its old spelling as its SavedAs.
pub State is store.Tables {
  muted_phrases as store.key_version(2, by: respell_muted)
  suppressed as store.key_version(2, by: respell_suppressed)
}

fn respell_muted(old: (Text, Text)) -> MutedKey? { (old.0, wording.respelled(old.1), old.1) }

fn respell_suppressed(old: Text) -> SuppressedKey? { (wording.respelled(old), old) }
