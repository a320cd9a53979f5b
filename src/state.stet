// The stored data, as it is today. rules.stet and quotas.stet have what every change to it has to
// pass, and upgrades.stet reads what earlier releases saved.
part quotas, rules, upgrades

import json { Json }
import server/private_rows { Private }
import server/saved_state { Tx }
import server/store
import ./wording { Wording }

pub type PostText = Text where 1 <= it.char_count() <= 280, "must have 1 to 280 characters"
pub type OwnText = Text where it.char_count() <= 280  // A PostText, or empty for a repost.

// Whom a post is for: every member, or just those whom its author has approved.
pub type Audience = public | approved

// The wording is kept, since finding one reader's topics reads four weeks of their circle's posts.
// A post with a link or a sign such as ™ also keeps its `pieces` (pieces.stet), where muted and
// suppressed phrases are looked for. No other module can set a field, so these can't fall out of
// step with the text.
//
// A repost has no text or words of its own, just the key of its `original`, which is never a
// repost. So deleting a post leaves no copy of it.
pub type Post {
  pub readonly text: OwnText,
  pub readonly audience: Audience,
  pub readonly wording: Wording,
  pub readonly pieces: Wording?,
  pub readonly original: PostKey? = none,
}

pub Post is Equal

// Whether muting or suppressing the phrase covers this post.
pub spec fn Post.mentions(self, phrase: [u8]) -> Bool {
  @wording.mentions_across(phrase) or (@pieces is some(pieces) and pieces.mentions(phrase))
}

pub fn Post.new(take text: PostText, audience: Audience) -> Post {
  claim result.text == text and result.audience == audience and result.wording == Wording(text)
  claim result.original is none

  // A link doesn't hide a phrase that's in it, or that runs into it.
  claim if result.wording.text.has('/') {
    every phrase: Text {
      if Wording.in_pieces(text).mentions(phrase) { result.mentions(phrase) }
    }
  }

  wording = Wording(text)
  Post { pieces: wording.pieces(text), wording, text, audience }
}

pub fn Post.repost_of(take original: PostKey, audience: Audience) -> Post {
  claim result.original == some(original) and result.audience == audience and result.text == ""

  Post { text: "", audience, wording: Wording(""), pieces: none, original }
}

// A post's author, time and id, so that one author's posts from a span of time lie together.
pub type PostKey = (Text, Moment, Text)

pub data PostIndexes { id: store.Index<Text> }

pub PostIndexes is store.Indexes<PostKey, Private<Post>> {
  fn add_keys(edit self, key: PostKey, _post: Private<Post>) { @id.add_unique(key.2) }
}

// The lists of other members that each member keeps.
pub type Tie = following | muted | blocked | approved
pub Tie is Json

// The list's owner, the name of its Tie, and the member who is on it.
pub type TieKey = (Text, Text, Text)

pub data Listed { since: Moment }

pub data TieIndexes { other: store.Index<(Text, Text)> }

pub TieIndexes is store.Indexes<TieKey, Listed> {
  fn add_keys(edit self, key: TieKey, _listed: Listed) {
    (_, tie, other) = key
    @other.add((other, tie))
  }
}

// A phrase as a Wording's text, in one clause.
pub type PhraseKey = Text

// A phrase on a list has one row, whose SavedAs is empty, unless an earlier release saved it. Then
// that's how it was spelled. Several such rows may have become one phrase, and this keeps them
// apart, since the store can't merge rows as it upgrades them.
pub type SavedAs = Text

pub type MutedKey = (Text, PhraseKey, SavedAs)  // The first is the reader.
pub type SuppressedKey = (PhraseKey, SavedAs)

pub data Suppression { moderator: Text, since: Moment }

pub const member_role = 0
pub const moderator_role = 1
pub const admin_role = 2

pub type State {
  pub posts: store.Table<PostKey, Private<Post>, store.InMemory, PostIndexes> = store.Table(),
  pub ties: store.Table<TieKey, Listed, store.InMemory, TieIndexes> = store.Table(),
  pub muted_phrases: store.Table<MutedKey, Listed> = store.Table(),
  pub suppressed: store.Table<SuppressedKey, Suppression> = store.Table(),
}

pub const database = saved_state.Database<State>.new()

pub fn State.has_tie(self, owner: Str, tie: Tie, other: Str) -> Bool {
  @ties.has((owner, tie.name, other))
}

pub spec fn State.is_muted(self, reader: Str, phrase: Str) -> Bool {
  any key: MutedKey {
    key.0 == reader and key.1 == phrase and @muted_phrases.row(key) is not none
  }
}

pub spec fn State.is_suppressed(self, phrase: Str) -> Bool {
  any key: SuppressedKey { key.0 == phrase and @suppressed.row(key) is not none }
}

// This and the next have a phrase for each row, so one may be repeated.
pub fn State.phrases_muted_by(self, reader: Str) -> List<Text> {
  claim every phrase: Text { result.has(phrase) == @is_muted(reader, phrase) }

  @muted_phrases.all().under(reader).keys().map(key => key.1)
}

pub fn State.suppressed_phrases(self) -> List<Text> {
  claim every phrase: Text { result.has(phrase) == @is_suppressed(phrase) }

  @suppressed.all().keys().map(key => key.0)
}

const rows_per_batch = 1_000

// Deletes a batch of a removed member's rows, and returns whether there may be more. The library
// calls it as that member. What they suppressed as a moderator stays suppressed.
pub fn State.remove_member(edit self, edit tx: Tx, _member_id: Str) -> Bool {
  // A new table won't compile until it's listed here.
  State { posts: _, ties: _, muted_phrases: _, suppressed: _ } = self
  @posts.remove_range(:under(tx.user_id), limit: rows_per_batch).size > 0
    or @muted_phrases.remove_range(:under(tx.user_id), limit: rows_per_batch).size > 0
    or @ties.remove_range(:under(tx.user_id), limit: rows_per_batch).size > 0
    or @take_off_lists(tx)
}

fn State.take_off_lists(edit self, tx: Tx) -> Bool {
  if tx.members.get(tx.user_id) is not none { panic("the member has been removed") }
  keys = @ties.all_by(it => it.other).under(tx.user_id).limit(rows_per_batch).keys()
  for key in keys {
    if key.2 != tx.user_id { panic("the index finds only the ties to this member") }
    @ties.remove(key)
  }

  not keys.is_empty()
}
