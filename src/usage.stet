// Who used each of some phrases, and in which hours. Periods begin a whole number of hours before a
// look, so one reading of a circle's posts gives its habits for every look.
import ./habits { DaysAgo, Habit }
import ./lexicon { Lexicon }
import ./survey { PastPost }
import ./wording { Wording }

// A post's age is rounded down.
pub data AgedPost { hours_ago: u16, wording: Wording }

spec fn AgedPost.as_past(self, look: u16) -> PastPost? {
  :past(day) = habits.period_at(1h * (Int(@hours_ago) - look)) else return none
  PastPost { day, wording: @wording }
}

// This is kept small, since a busy circle has tens of millions. `author` is a position in it.
data Use { author: u16, hours_ago: u16 }

pub type Usage {
  lexicon: Lexicon,
  uses: List<List<Use>>,  // for each phrase, in order of their authors
  author_count: Size = 0,
  pub readonly posts: ProofOnly<List<List<AgedPost>>> = proof_only([]),  // each author's
}

// Each author's past posts, for a look this many hours ago.
pub spec fn Usage.history_at(self, look: u16) -> [List<PastPost>] {
  @posts.map(theirs => theirs.filter_map(post => post.as_past(look)))
}

pub fn Usage.new(phrases: Set<Text>) -> Usage {
  Usage { lexicon: Lexicon(phrases.keys()), uses: List.filled(phrases.size, List<Use>()) }
}

// Call this once for each author, with all of their posts.
pub fn Usage.add_author(edit self, posts: [AgedPost]) {
  for post in posts {
    use = Use { author: u16(@author_count), hours_ago: post.hours_ago }
    for id in @lexicon.matches(post.wording) {
      if @uses[id].last() != some(use) { @uses[id].push(use) }
    }
  }

  @author_count += 1
  @posts = proof_only(@posts + [posts])
}

// Returns the habit of one of its phrases, for a look this many hours ago.
pub fn Usage.habit_at(self, look: u16, phrase: Str) -> Habit {
  id = @lexicon.id_of(phrase) else panic("the phrase is one of those that were looked for")

  // For each day, the first author who can't have been counted yet.
  var habit = Habit(), next_author = [0; habits.days_remembered]
  for use in @uses[id] {
    :past(day) = habits.period_at(1h * (Int(use.hours_ago) - look)) else continue
    if use.author >= next_author[day - 1] {
      habit.add_author(day)
      next_author[day - 1] = Int(use.author) + 1
    }
  }

  habit
}
