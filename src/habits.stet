// What a circle usually says, and whether a phrase has risen above that.
import ./phrases { min_authors }

pub const recent_hours = 6
pub const recent_span = 1h * recent_hours
pub const days_remembered = 28

// How far back a reader can catch up, and so how long a story that they open can be.
pub const max_hours = 72

pub type Hours = Int where recent_hours <= it <= max_hours

// Each past day is the 24 hours around the middle of the recent span, so a greeting is still
// recognized if it comes some hours earlier or later than it did last week.
const yesterday_ends = recent_span / 2 + 12h

// No post that's this old makes a difference.
pub const memory_span = yesterday_ends + 24h * days_remembered

pub type DaysAgo = Int where 1 <= it <= days_remembered

pub type Period = recent | past(DaysAgo) | ignored

const hour_in_micros = 3_600_000_000

pub spec fn is_recent(posted_at: Moment, now: Moment) -> Bool {
  0 <= now.micros() - posted_at.micros() < 6 * hour_in_micros
}

// A stretch of time. A post at its end is inside it, and one that's a whole `length` older isn't.
pub data Window { end: Moment, length: Duration }

pub fn Window.recent(now: Moment) -> Window {
  claim every posted_at: Moment { result.has(posted_at) == is_recent(posted_at, now) }

  Window { end: now, length: recent_span }
}

// Both ends are inside it.
pub fn Window.between(start: Moment, end: Moment) -> Window {
  require end - start <= 1h * max_hours
  claim every posted_at: Moment { result.has(posted_at) == (start <= posted_at <= end) }

  Window { end, length: end - start + 1us }
}

pub fn Window.has(self, posted_at: Moment) -> Bool { 0s <= @end - posted_at < @length }

// A past day runs from 15 hours before this time of day to 9 hours after it.
pub spec fn is_on_day(posted_at: Moment, now: Moment, day: Int) -> Bool {
  that_time = now.micros() - 24 * day * hour_in_micros
  that_time - 15 * hour_in_micros < posted_at.micros() <= that_time + 9 * hour_in_micros
}

// The hours between the recent span and yesterday are ignored, so that an event which is still
// unfolding isn't taken for a habit. A post is only from the future if the clock was set back.
pub fn period_of(posted_at: Moment, now: Moment) -> Period {
  claim (result is :recent) == is_recent(posted_at, now)
  claim every day: DaysAgo { (result == :past(day)) == is_on_day(posted_at, now, day) }

  period_at(now - posted_at)
}

pub fn period_at(age: Duration) -> Period {
  if 0s <= age < recent_span { return :recent }
  if yesterday_ends <= age < memory_span {
    return :past((age - yesterday_ends).seconds() / 86_400 + 1)
  }

  :ignored
}

// How many authors used a phrase on each past day, starting with yesterday.
pub type Habit { authors: [u32; days_remembered] = [0; days_remembered] }

pub fn Habit.new() -> Habit {
  claim every day: DaysAgo { result.on(day) == 0 }

  Habit {}
}

pub fn Habit.add_author(edit self, day: DaysAgo) {
  claim every other: DaysAgo { @on(other) == (old self).on(other) + Int(other == day) }

  @authors[day - 1] += 1
}

pub fn Habit.on(self, day: DaysAgo) -> Size { @authors[day - 1] }

// Returns how many authors would use the phrase today if nothing had happened. Yesterday and last
// week count by themselves, so that a new habit is known from its second time. An older week only
// counts if another agrees, since one event some weeks ago isn't a habit.
pub fn Habit.usual(self) -> Size {
  claim if every day: DaysAgo { @on(day) == 0 } { result == 0 }

  average = (@authors.sum(count => Int(count)) + days_remembered / 2) / days_remembered
  weekly = max(@on(7), median(@on(14), @on(21), @on(28)))
  max(max(average, @on(1)), weekly)
}

fn median(a: Size, b: Size, c: Size) -> Size { max(min(a, b), min(max(a, b), c)) }

pub fn is_rising(authors: Size, usual: Size) -> Bool {
  claim result == (authors >= 2 * usual + 3)

  authors >= 2 * usual + min_authors
}

// Whatever else is in its history, a phrase isn't rising if about as many authors used it
// yesterday, a week ago, or on this weekday in two earlier weeks.
pub proof fn a_regular_event_never_rises(habit: Habit, authors: Size) {
  spec bar = authors / 2
  claim if habit.on(1) >= bar
      or habit.on(7) >= bar
      or [14, 21, 28].count(day => habit.on(day) >= bar) >= 2 {
    not is_rising(authors, habit.usual())
  }
}

pub proof fn a_new_phrase_rises_with_three_authors(authors: Size) {
  claim is_rising(authors, Habit().usual()) == (authors >= 3)
}
