// Who may change which rows. Every route is proved to keep these rules.
part of state

pub State is saved_state.Stored {
  keeps_members = true

  fn rules(before: State, after: State, edit tx: Tx) {
    // A new table won't compile until it's listed here.
    State { posts, ties, muted_phrases, suppressed } = after

    only_own_posts = posts.all_changes(before.posts, ((author, _, _), _, _) => author == tx.user_id)
    kept_only_own_posts = tx.keeps_rule("a member can change only their own posts", only_own_posts)
    proved require kept_only_own_posts

    true_owner = posts.all_new_values(before.posts, row => row.owner, id => id == tx.user_id)
    kept_true_owner = tx.keeps_rule("a post belongs to the member who wrote it", true_owner)
    proved require kept_true_owner

    // A member who has left is taken off everyone's lists.
    has_left = tx.members.get(tx.user_id) is none
    only_own_ties = ties.all_changes(before.ties, ((owner, _, other), _, listed) => {
      owner == tx.user_id or (has_left and other == tx.user_id and listed is none)
    })

    kept_only_own_ties = tx.keeps_rule("a member can change only their own lists", only_own_ties)
    proved require kept_only_own_ties

    only_own_phrases = muted_phrases.all_changes(
      before.muted_phrases,
      ((reader, _, _), _, _) => reader == tx.user_id,
    )
    kept_only_own_phrases =
      tx.keeps_rule("a member can mute phrases only for themselves", only_own_phrases)
    proved require kept_only_own_phrases

    only_moderators =
      suppressed.all_changes(before.suppressed, (_, _, _) => tx.role >= moderator_role)
    kept_only_moderators =
      tx.keeps_rule("only a moderator can suppress a phrase or restore it", only_moderators)
    proved require kept_only_moderators

    guard_quotas(before, after, edit tx)
  }
}
