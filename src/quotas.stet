// How much may be stored. A request may go over a quota, so each has a message, which is sent with
// a 409.
part of state

const max_posts = 100_000
const max_daily_posts = 100
const max_following = 1_000
const max_ties = 50_000
const max_muted_phrases = 1_000
const max_suppressed = 10_000

fn guard_quotas(before: State, after: State, edit tx: Tx) {
  guard_posts(before, after, edit tx)
  guard_ties(before, after, edit tx)
  guard_phrases(before, after, edit tx)
}

fn guard_posts(before: State, after: State, edit tx: Tx) {
  count = after.posts.count_under(tx.user_id)
  if count <= before.posts.count_under(tx.user_id) { return }
  tx.guard_rule("the quota of posts", count <= max_posts, message: "You have too many posts.")

  today = after.posts.all().after((tx.user_id, tx.now - 24h)).through((tx.user_id, tx.now)).count()
  tx.guard_rule(
    "the daily quota of posts",
    today <= max_daily_posts,
    message: "You have posted too often in the last 24 hours.",
  )
}

fn guard_ties(before: State, after: State, edit tx: Tx) {
  count = after.ties.count_under(tx.user_id)
  if count <= before.ties.count_under(tx.user_id) { return }
  tx.guard_rule(
    "the quota of followed members",
    after.ties.count_under((tx.user_id, Tie.following.name)) <= max_following,
    message: "You follow too many members.",
  )

  tx.guard_rule("the quota of listed members", count <= max_ties, message: "Your lists are full.")
}

// Rows are quicker to count, but a phrase counts once however many it has.
fn guard_phrases(before: State, after: State, edit tx: Tx) {
  tx.guard_rule(
    "the quota of muted phrases",
    after.muted_phrases.count_under(tx.user_id)
        <= max(max_muted_phrases, before.muted_phrases.count_under(tx.user_id))
      or Set.of(after.phrases_muted_by(tx.user_id)).size <= max_muted_phrases,
    message: "You have muted too many phrases.",
  )

  tx.guard_rule(
    "the quota of suppressed phrases",
    after.suppressed.size() <= max(max_suppressed, before.suppressed.size())
      or Set.of(after.suppressed_phrases()).size <= max_suppressed,
    message: "Too many phrases are suppressed.",
  )
}
