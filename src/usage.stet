// Who used each of some phrases, and in which hours. Periods begin a whole number of hours before a
// look, so one reading of a circle's posts gives its habits for every look.
import ./counted { PastPost }
import ./habits { DaysAgo, Habit }
import ./lexicon { Lexicon }
import ./survey
import ./wording { Wording }

// A post's age is rounded down.
pub data AgedPost { hours_ago: u16, wording: Wording }

fn period_in(look: u16, hours_ago: u16) -> habits.Period {
  habits.period_at(1h * (Int(hours_ago) - look))
}

spec fn AgedPost.as_past(self, look: u16) -> PastPost? {
  :past(day) = period_in(look, @hours_ago) else return none
  PastPost { day, wording: @wording }
}

// This is kept small, since a busy circle has tens of millions. `author` is a position in the
// circle.
data Use { author: u16, hours_ago: u16 }

pub type Usage {
  lexicon: Lexicon,
  uses: List<List<Use>>,  // for each phrase, in order of their authors
  author_count: Size = 0,
  pub readonly posts: ProofOnly<List<List<AgedPost>>> = proof_only([]),  // each author's
}
  claim @lexicon.phrases.all_distinct(text => text)
  claim @uses.size == @lexicon.phrases.size
    and @author_count == @posts.size
    and @author_count <= 1 << 16
  claim every id, phrase in @lexicon.phrases { are_uses_of(@uses[id], phrase, @posts) }

spec fn has_said(theirs: [AgedPost], phrase: Str, hours_ago: u16) -> Bool {
  any post in theirs { post.hours_ago == hours_ago and post.wording.says(phrase) }
}

spec fn is_in_order(uses: [Use]) -> Bool {
  every j, later in uses {
    every i in 0..j { uses[i].author <= later.author }
  }
}

spec fn are_uses_of(uses: [Use], phrase: Str, posts: [List<AgedPost>]) -> Bool {
  is_in_order(uses) and every use: Use {
    uses.has(use)
      == (use.author < posts.size and has_said(posts[use.author], phrase, use.hours_ago))
  }
}

// Each author's past posts, for a look this many hours ago.
pub spec fn Usage.history_at(self, look: u16) -> [List<PastPost>] {
  @posts.map(theirs => theirs.filter_map(post => post.as_past(look)))
}

pub fn Usage.new(phrases: Set<Text>) -> Usage {
  Usage { lexicon: Lexicon(phrases.keys()), uses: List.filled(phrases.size, List<Use>()) }
}

// Call this once for each author, with all of their posts.
pub fn Usage.add_author(edit self, posts: [AgedPost]) {
  claim @posts == old @posts + [posts]

  author = u16(@author_count)
  for done, post in posts {
    invariant @uses.size == @lexicon.phrases.size

    invariant every id, phrase in @lexicon.phrases {
      every use: Use {
        @uses[id].has(use)
          == ((old @uses)[id].has(use)
            or (use.author == author and has_said(posts[..done], phrase, use.hours_ago)))
      }
    }

    add_use(edit @uses, @lexicon.matches(post.wording), Use { author, hours_ago: post.hours_ago })
  }

  @author_count += 1
  @posts = proof_only(@posts + [posts])
}

fn add_use(edit all: List<List<Use>>, ids: [Size], use: Use) {
  proved require every uses in all {
    is_in_order(uses) and every each in uses { each.author <= use.author }
  }

  claim all.size == old all.size
  claim every uses in all {
    is_in_order(uses) and every each in uses { each.author <= use.author }
  }

  claim every id, uses in all {
    every each: Use {
      uses.has(each) == ((old all)[id].has(each) or (each == use and ids.has(id)))
    }
  }

  for id in ids {
    if all[id].last() != some(use) { all[id].push(use) }
  }
}

// Returns the habit of one of its phrases, for a look this many hours ago.
pub fn Usage.habit_at(self, look: u16, phrase: Str) -> Habit {
  claim survey.is_habit_of(result, phrase, @history_at(look))

  id = @lexicon.id_of(phrase) else panic("the phrase is one of those that were looked for")
  spec history = @history_at(look)
  prove every day: DaysAgo {
    every author, past in history {
      survey.has_used(past, phrase, day) == is_heard(@uses[id], author, look, day)
    }
  } by {
    uses_tell_the_day(@posts[author], author, phrase, @uses[id], look, day)
  }

  habit_from(@uses[id], look, proof_only(@author_count))
}

spec fn is_heard(uses: [Use], author: Int, look: u16, day: DaysAgo) -> Bool {
  any use in uses {
    use.author == author and period_in(look, use.hours_ago) == :past(day)
  }
}

// How many of the first `authors` used the phrase on that day.
spec fn heard_among(authors: Int, uses: [Use], look: u16, day: DaysAgo) -> Int {
  claim if uses.size == 0 { result == 0 }

  if authors <= 0 { return 0 }
  heard_among(authors - 1, uses, look, day) + Int(is_heard(uses, authors - 1, look, day))
}

proof fn uses_tell_the_day(
  theirs: [AgedPost],
  author: Int,
  phrase: Str,
  uses: [Use],
  look: u16,
  day: DaysAgo,
) {
  require 0 <= author < 1 << 16
  require every use: Use {
    if use.author == author { uses.has(use) == has_said(theirs, phrase, use.hours_ago) }
  }

  claim survey.has_used(theirs.filter_map(post => post.as_past(look)), phrase, day)
    == is_heard(uses, author, look, day)

  prove every post in theirs {
    if post.wording.says(phrase) {
      uses.has(Use { author: u16(author), hours_ago: post.hours_ago })
    }
  }
}

proof fn one_more_use(authors: Int, uses: [Use], at: Int, look: u16, day: DaysAgo) {
  require 0 <= at < uses.size
  decreases max(authors, 0)
  claim heard_among(authors, uses[..at + 1], look, day)
    == heard_among(authors, uses[..at], look, day) + Int(
      uses[at].author < authors
        and period_in(look, uses[at].hours_ago) == :past(day)
        and not is_heard(uses[..at], uses[at].author, look, day)
    )

  if authors > 0 { one_more_use(authors - 1, uses, at, look, day) }
}

fn habit_from(uses: [Use], look: u16, authors: ProofOnly<Size>) -> Habit {
  proved require is_in_order(uses) and every use in uses { use.author < authors }
  claim every day: DaysAgo { result.on(day) == heard_among(authors, uses, look, day) }

  // For each day, the first author who can't have been counted yet.
  var habit = Habit(), next_author = [0; habits.days_remembered]
  for done, use in uses {
    // Each day has the authors of the uses so far, once each.
    invariant every day: DaysAgo {
      habit.on(day) == heard_among(authors, uses[..done], look, day)
    }

    invariant every day: DaysAgo {
      next = next_author[day - 1]
      (next == 0 or is_heard(uses[..done], next - 1, look, day)) and every author: Int {
        if author >= next { not is_heard(uses[..done], author, look, day) }
      }
    }

    prove every day: DaysAgo {
      heard_among(authors, uses[..done + 1], look, day)
        == heard_among(authors, uses[..done], look, day) + Int(
          period_in(look, use.hours_ago) == :past(day)
            and not is_heard(uses[..done], use.author, look, day)
        )
    } by {
      one_more_use(authors, uses, done, look, day)
    }

    :past(day) = period_in(look, use.hours_ago) else continue
    if use.author >= next_author[day - 1] {
      habit.add_author(day)
      next_author[day - 1] = Int(use.author) + 1
    }
  }

  habit
}
