// These tests break each rule in `State.rules` on purpose, which the routes never do.
const now = Moment.from_seconds(1_800_000_000)

// Returns whether the rules let `user_id` make this edit, starting from a State in which Ann has
// one post and has blocked Bo.
fn is_allowed(user_id: Str, make_edit: fn(edit State), role: Int = member_role) -> Bool {
  var before = State {}
  add_post(edit before, "ann", 0)
  add_tie(edit before, "ann", :blocked, "bo")
  var after = copy before, tx = saved_state.fake_tx(user_id, now, role)
  make_edit(edit after)
  saved_state.run_rules(before, after, edit tx)
  tx.broken_rule is none
}

fn post_by(author: Str) -> Private<Post> { Private(author, Post("hello", :public)) }

fn add_post(edit state: State, author: Str, number: Int, age: Duration = 0s) {
  state.posts.put((author, now - age, "{author}{number}"), post_by(author))
}

test "a member can change only their own posts" {
  expect is_allowed("ann", state => state.posts.remove(("ann", now, "ann0")))
  expect not is_allowed("bo", state => state.posts.remove(("ann", now, "ann0")))
  expect not is_allowed("bo", state => add_post(edit state, "ann", 1))
}

test "a post belongs to the member who wrote it" {
  expect not is_allowed("bo", state => state.posts.insert(("bo", now, "1"), post_by("ann")))
}

test "a member has at most 100 posts from the last 24 hours" {
  expect is_allowed("ann", state => for i in 1..100 { add_post(edit state, "ann", i) })
  expect not is_allowed("ann", state => for i in 1..101 { add_post(edit state, "ann", i, 23h) })
  expect is_allowed("ann", state => for i in 1..101 { add_post(edit state, "ann", i, 24h) })

  // Posts from before the clock was set back don't lock their author out.
  expect is_allowed("ann", state => for i in 1..101 { add_post(edit state, "ann", i, 0s - 48h) })
}

test "a member has at most 100,000 posts" {
  set_time_limit(120s)
  expect is_allowed("ann", state => for i in 1..100_000 { add_post(edit state, "ann", i, 48h) })
  expect not is_allowed("ann", state => for i in 1..100_001 { add_post(edit state, "ann", i, 48h) })
}

fn add_tie(edit state: State, owner: Str, tie: Tie, other: Str) {
  state.ties.put((owner, tie.name, other), Listed { since: now })
}

test "a member can change only their own lists" {
  expect is_allowed("ann", state => add_tie(edit state, "ann", :approved, "bo"))
  expect not is_allowed("bo", state => add_tie(edit state, "ann", :approved, "bo"))
  expect not is_allowed("cy", state => state.ties.remove(("ann", "blocked", "bo")))
}

test "a member follows at most 1,000 others, and lists at most 50,000" {
  set_time_limit(120s)
  expect is_allowed(
    "bo",
    state => for i in 0..1_000 { add_tie(edit state, "bo", :following, "{i}") },
  )
  expect not is_allowed(
    "bo",
    state => for i in 0..1_001 { add_tie(edit state, "bo", :following, "{i}") },
  )
  expect is_allowed("bo", state => for i in 0..50_000 { add_tie(edit state, "bo", :muted, "{i}") })
  expect not is_allowed(
    "bo",
    state => for i in 0..50_001 { add_tie(edit state, "bo", :muted, "{i}") },
  )
}

fn mute_phrases(edit state: State, reader: Str, count: Int) {
  for i in 0..count {
    state.muted_phrases.put((reader, "{i}", ""), Listed { since: now })
  }
}

test "a member mutes at most 1,000 phrases, and only for themselves" {
  expect is_allowed("bo", state => mute_phrases(edit state, "bo", 1_000))
  expect not is_allowed("bo", state => mute_phrases(edit state, "bo", 1_001))
  expect not is_allowed("bo", state => mute_phrases(edit state, "ann", 1))
}

fn suppress_phrases(edit state: State, count: Int) {
  for i in 0..count {
    state.suppressed.put(("{i}", ""), Suppression { moderator: "mo", since: now })
  }
}

test "at most 10,000 phrases are suppressed, and only by moderators" {
  expect is_allowed("mo", state => suppress_phrases(edit state, 10_000), moderator_role)
  expect not is_allowed("mo", state => suppress_phrases(edit state, 10_001), moderator_role)
  expect not is_allowed("mo", state => suppress_phrases(edit state, 1))
}

test "a phrase that has two rows counts once toward a quota" {
  extra = each(0, 1)
  expect (extra == 0) == is_allowed("bo", state => {
    mute_phrases(edit state, "bo", 1_000 + extra)
    state.muted_phrases.put(("bo", "0", "0"), Listed { since: now })
  })

  expect (extra == 0) == is_allowed("mo", role: moderator_role, make_edit: state => {
    suppress_phrases(edit state, 10_000 + extra)
    state.suppressed.put(("0", "0"), Suppression { moderator: "mo", since: now })
  })
}

test "a removed member's rows are deleted in batches, and nobody else's are" {
  var state = State {}, tx = saved_state.fake_tx("ann", now)
  for i in 0..2_500 { add_post(edit state, "ann", i) }
  add_post(edit state, "bo", 0)
  for (owner, other) in [("ann", "bo"), ("bo", "ann"), ("bo", "cy")] {
    add_tie(edit state, owner, :following, other)
  }

  for reader in ["ann", "bo"] { mute_phrases(edit state, reader, 1) }
  while state.remove_member(edit tx, "ann") {}
  expect state.posts.all().keys() == [("bo", now, "bo0")]
  expect state.ties.all().keys() == [("bo", "following", "cy")]
  expect state.muted_phrases.all().keys() == [("bo", "0", "")]
}
