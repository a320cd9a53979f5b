// The stored data, and the rules that every change to it has to pass.
import json { Json }
import server/private_rows { Private }
import server/saved_state { Tx }
import server/store
import ./wording { Wording }

pub type PostText = Text where 1 <= it.char_count() <= 280, "must have 1 to 280 characters"
pub type OwnText = Text where it.char_count() <= 280  // A PostText, or empty for a repost.

// Whom a post is for: every member, or just those whom its author has approved.
pub type Audience = public | approved

// The wording is kept, since finding one reader's topics reads four weeks of their circle's posts.
// A post with a link or a sign such as ™ also keeps its `pieces`, where muted and suppressed
// phrases are looked for. No other module can set a field, so these can't fall out of step with the
// text.
//
// A repost has no text or words of its own, just the key of its `original`, which is never a
// repost. So deleting a post leaves no copy of it.
pub type Post {
  pub readonly text: OwnText,
  pub readonly audience: Audience,
  pub readonly wording: Wording,
  pub readonly pieces: Wording?,
  pub readonly original: PostKey? = none,
}

pub Post is Equal

// Whether muting or suppressing the phrase covers this post.
pub spec fn Post.mentions(self, phrase: [u8]) -> Bool {
  @wording.mentions_across(phrase) or (@pieces is some(pieces) and pieces.mentions(phrase))
}

pub fn Post.new(take text: PostText, audience: Audience) -> Post {
  claim result.text == text and result.audience == audience and result.wording == Wording(text)
  claim result.original is none

  // A link doesn't hide a phrase that's in it, or that runs into it.
  claim if result.wording.text.has('/') {
    every phrase: Text {
      if Wording.in_pieces(text).mentions(phrase) { result.mentions(phrase) }
    }
  }

  wording = Wording(text)
  Post { pieces: wording.pieces(text), wording, text, audience }
}

pub fn Post.repost_of(take original: PostKey, audience: Audience) -> Post {
  claim result.original == some(original) and result.audience == audience and result.text == ""

  Post { text: "", audience, wording: Wording(""), pieces: none, original }
}

// Each upgrade splits only the posts that it may change, which keeps the start quick.
pub Post is store.Row {
  version = 5

  fn upgrade(take old: PostV4) -> Post {
    if old.pieces is not none
        and (old.wording.may_have_escapes()
          or wording.has_signs(old.text)
          or wording.has_signs(old.wording.text)) {
      old.pieces = old.wording.pieces(old.text)
    }

    PostV4 { text, audience, wording, pieces, original } = take old
    Post { text, audience, wording, pieces, original }
  }
}

// Its pieces lack the words that are spelled with a sign and cut off by a link.
data PostV4 {
  text: OwnText,
  audience: Audience,
  wording: Wording,
  pieces: Wording?,
  original: PostKey? = none,
}

pub PostV4 is store.Row {
  version = 4

  fn upgrade(take old: PostV3) -> PostV4 {
    if old.wording.may_have_escapes()
        or old.wording.may_be_respelled()
        or (old.pieces is some(pieces) and pieces.may_be_respelled()) {
      Post { text, audience, wording, pieces, original: _ } = Post(old.text, old.audience)
      return PostV4 { text, audience, wording, pieces }
    }

    PostV4 { text: old.text, audience: old.audience, wording: old.wording, pieces: old.pieces }
  }
}

// Its links weren't decoded, its İ has a dot, and its katakana joins other letters.
data PostV3 { text: PostText, audience: Audience, wording: Wording, pieces: Wording? }

pub PostV3 is store.Row {
  version = 3

  fn upgrade(take old: PostV2) -> PostV3 {
    if wording.has_signs(old.text) {
      Post { text, audience, wording, pieces, original: _ } = Post(old.text, old.audience)
      return PostV3 { text, audience, wording, pieces }
    }

    PostV3 { text: old.text, audience: old.audience, wording: old.wording, pieces: old.pieces }
  }
}

// Its wording has each sign spelled out.
data PostV2 { text: PostText, audience: Audience, wording: Wording, pieces: Wording? }

pub PostV2 is store.Row {
  version = 2

  fn upgrade(take old: PostV1) -> PostV2 {
    if old.wording.text.contains("http") {
      Post { text, audience, wording, pieces, original: _ } = Post(old.text, old.audience)
      return PostV2 { text, audience, wording, pieces }
    }

    PostV2 { text: old.text, audience: old.audience, wording: old.wording, pieces: none }
  }
}

// Its wording has each link in pieces.
data PostV1 { text: PostText, audience: Audience, wording: Wording }
pub PostV1 is store.Row

// A post's author, time and id, so that one author's posts from a span of time lie together.
pub type PostKey = (Text, Moment, Text)

pub data PostIndexes { id: store.Index<Text> }

pub PostIndexes is store.Indexes<PostKey, Private<Post>> {
  fn add_keys(edit self, key: PostKey, _post: Private<Post>) { @id.add_unique(key.2) }
}

// The lists of other members that each member keeps.
pub type Tie = following | muted | blocked | approved
pub Tie is Json

// The list's owner, the name of its Tie, and the member who is on it.
pub type TieKey = (Text, Text, Text)

pub data Listed { since: Moment }

pub data TieIndexes { other: store.Index<(Text, Text)> }

pub TieIndexes is store.Indexes<TieKey, Listed> {
  fn add_keys(edit self, key: TieKey, _listed: Listed) {
    (_, tie, other) = key
    @other.add((other, tie))
  }
}

// A phrase as a Wording's text, in one clause.
pub type PhraseKey = Text

// A phrase on a list has one row, whose SavedAs is empty, unless an earlier release saved it. Then
// that's how it was spelled. Several such rows may have become one phrase, and this keeps them
// apart, since the store can't merge rows as it upgrades them.
pub type SavedAs = Text

pub type MutedKey = (Text, PhraseKey, SavedAs)  // The first is the reader.
pub type SuppressedKey = (PhraseKey, SavedAs)

pub data Suppression { moderator: Text, since: Moment }

pub const member_role = 0
pub const moderator_role = 1
pub const admin_role = 2

pub type State {
  pub posts: store.Table<PostKey, Private<Post>, store.InMemory, PostIndexes> = store.Table(),
  pub ties: store.Table<TieKey, Listed, store.InMemory, TieIndexes> = store.Table(),
  pub muted_phrases: store.Table<MutedKey, Listed> = store.Table(),
  pub suppressed: store.Table<SuppressedKey, Suppression> = store.Table(),
}

pub State is store.Tables {
  muted_phrases as store.key_version(2, by: respell_muted)
  suppressed as store.key_version(2, by: respell_suppressed)
}

fn respell_muted(old: (Text, Text)) -> MutedKey? { (old.0, wording.respelled(old.1), old.1) }

fn respell_suppressed(old: Text) -> SuppressedKey? { (wording.respelled(old), old) }

pub const database = saved_state.Database<State>.new()

pub fn State.has_tie(self, owner: Str, tie: Tie, other: Str) -> Bool {
  @ties.has((owner, tie.name, other))
}

pub spec fn State.is_muted(self, reader: Str, phrase: Str) -> Bool {
  any key: MutedKey {
    key.0 == reader and key.1 == phrase and @muted_phrases.row(key) is not none
  }
}

pub spec fn State.is_suppressed(self, phrase: Str) -> Bool {
  any key: SuppressedKey { key.0 == phrase and @suppressed.row(key) is not none }
}

// This and the next have a phrase for each row, so one may be repeated.
pub fn State.phrases_muted_by(self, reader: Str) -> List<Text> {
  claim every phrase: Text { result.has(phrase) == @is_muted(reader, phrase) }

  @muted_phrases.all().under(reader).keys().map(key => key.1)
}

pub fn State.suppressed_phrases(self) -> List<Text> {
  claim every phrase: Text { result.has(phrase) == @is_suppressed(phrase) }

  @suppressed.all().keys().map(key => key.0)
}

const max_posts = 100_000
const max_daily_posts = 100
const max_following = 1_000
const max_ties = 50_000
const max_muted_phrases = 1_000
const max_suppressed = 10_000
const rows_per_batch = 1_000

// Deletes a batch of a removed member's rows, and returns whether there may be more. The library
// calls it as that member. What they suppressed as a moderator stays suppressed.
pub fn State.remove_member(edit self, edit tx: Tx, _member_id: Str) -> Bool {
  // A new table won't compile until it's listed here.
  State { posts: _, ties: _, muted_phrases: _, suppressed: _ } = self
  @posts.remove_range(:under(tx.user_id), limit: rows_per_batch).size > 0
    or @muted_phrases.remove_range(:under(tx.user_id), limit: rows_per_batch).size > 0
    or @ties.remove_range(:under(tx.user_id), limit: rows_per_batch).size > 0
    or @take_off_lists(tx)
}

fn State.take_off_lists(edit self, tx: Tx) -> Bool {
  if tx.members.get(tx.user_id) is not none { panic("the member has been removed") }
  keys = @ties.all_by(it => it.other).under(tx.user_id).limit(rows_per_batch).keys()
  for key in keys {
    if key.2 != tx.user_id { panic("the index finds only the ties to this member") }
    @ties.remove(key)
  }

  not keys.is_empty()
}

pub State is saved_state.Stored {
  keeps_members = true

  fn rules(before: State, after: State, edit tx: Tx) {
    // A new table won't compile until it's listed here.
    State { posts, ties, muted_phrases, suppressed } = after

    only_own_posts = posts.all_changes(before.posts, ((author, _, _), _, _) => author == tx.user_id)
    kept_only_own_posts = tx.keeps_rule("a member can change only their own posts", only_own_posts)
    proved require kept_only_own_posts

    true_owner = posts.all_new_values(before.posts, row => row.owner, id => id == tx.user_id)
    kept_true_owner = tx.keeps_rule("a post belongs to the member who wrote it", true_owner)
    proved require kept_true_owner

    // A member who has left is taken off everyone's lists.
    has_left = tx.members.get(tx.user_id) is none
    only_own_ties = ties.all_changes(before.ties, ((owner, _, other), _, listed) => {
      owner == tx.user_id or (has_left and other == tx.user_id and listed is none)
    })

    kept_only_own_ties = tx.keeps_rule("a member can change only their own lists", only_own_ties)
    proved require kept_only_own_ties

    only_own_phrases = muted_phrases.all_changes(
      before.muted_phrases,
      ((reader, _, _), _, _) => reader == tx.user_id,
    )
    kept_only_own_phrases =
      tx.keeps_rule("a member can mute phrases only for themselves", only_own_phrases)
    proved require kept_only_own_phrases

    only_moderators =
      suppressed.all_changes(before.suppressed, (_, _, _) => tx.role >= moderator_role)
    kept_only_moderators =
      tx.keeps_rule("only a moderator can suppress a phrase or restore it", only_moderators)
    proved require kept_only_moderators

    // A request may go over a quota, so these have a message, which is sent with a 409.
    if posts.count_under(tx.user_id) > before.posts.count_under(tx.user_id) {
      tx.guard_rule(
        "the quota of posts",
        posts.count_under(tx.user_id) <= max_posts,
        message: "You have too many posts.",
      )

      today = posts.all().after((tx.user_id, tx.now - 24h)).through((tx.user_id, tx.now)).count()
      tx.guard_rule(
        "the daily quota of posts",
        today <= max_daily_posts,
        message: "You have posted too often in the last 24 hours.",
      )
    }

    if ties.count_under(tx.user_id) > before.ties.count_under(tx.user_id) {
      tx.guard_rule(
        "the quota of followed members",
        ties.count_under((tx.user_id, Tie.following.name)) <= max_following,
        message: "You follow too many members.",
      )

      tx.guard_rule(
        "the quota of listed members",
        ties.count_under(tx.user_id) <= max_ties,
        message: "Your lists are full.",
      )
    }

    // Rows are quicker to count, but a phrase counts once however many it has.
    tx.guard_rule(
      "the quota of muted phrases",
      muted_phrases.count_under(tx.user_id)
          <= max(max_muted_phrases, before.muted_phrases.count_under(tx.user_id))
        or Set.of(after.phrases_muted_by(tx.user_id)).size <= max_muted_phrases,
      message: "You have muted too many phrases.",
    )

    tx.guard_rule(
      "the quota of suppressed phrases",
      suppressed.size() <= max(max_suppressed, before.suppressed.size())
        or Set.of(after.suppressed_phrases()).size <= max_suppressed,
      message: "Too many phrases are suppressed.",
    )
  }
}
