const now = Moment.from_seconds(1_800_000_000)

test "each period begins and ends where it should" {
  expect period_of(now + 1ms, now) == :ignored
  expect period_of(now, now) == :recent
  expect period_of(now - 6h + 1ms, now) == :recent
  expect period_of(now - 6h, now) == :ignored
  expect period_of(now - 15h + 1ms, now) == :ignored
  expect period_of(now - 15h, now) == :past(1)
  expect period_of(now - 39h + 1ms, now) == :past(1)
  expect period_of(now - 39h, now) == :past(2)
  expect period_of(now - 24h * 7, now) == :past(7)
  expect period_of(now - 24h * 28 - 15h + 1ms, now) == :past(28)
  expect period_of(now - 24h * 28 - 15h, now) == :ignored
}

test "a window has its end, and not the moment that's a whole length before" {
  window = Window { end: now, length: 10h }
  expect window.has(now) and not window.has(now + 1us)
  expect window.has(now - 10h + 1us) and not window.has(now - 10h)
}

// Returns what's usual for a phrase that ten authors used on each of these days.
fn usual_after(days: [DaysAgo]) -> Size {
  var habit = Habit()
  for day in days {
    for _ in 0..10 { habit.add_author(day) }
  }

  habit.usual()
}

test "yesterday and last week set what's usual" {
  expect usual_after([]) == 0
  expect usual_after([1]) == 10
  expect usual_after([7]) == 10
}

test "a weekly habit outlasts a missed week, but one old event isn't a habit" {
  expect usual_after([14, 28]) == 10
  expect usual_after([21]) == 0
}

test "days that aren't yesterday or this weekday count by their average" {
  expect usual_after([2, 3, 4, 5, 6]) == 2
}

test "a phrase rises at three more than twice its usual authors" {
  expect is_rising(3, 0) and not is_rising(2, 0)
  expect is_rising(23, 10) and not is_rising(22, 10)
}
