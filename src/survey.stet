// Counts a circle's habits, and compares its recent phrases with them. ranking.stet then chooses
// among those that are rising.

import ./counted { CountedPost, PastPost }
import ./habits { DaysAgo, Habit }
import ./lexicon { Lexicon }
import ./phrases { Phrase, Shared }
import ./usage { Usage }
import ./wording { Wording }

// The recent phrases, and the habits of the short ones as far as those have been read. Past posts
// are given to it an author at a time, since all four weeks of them might not fit in a request's
// memory.
pub type Survey {
  pub readonly short: List<Phrase>,
  long: List<Phrase>,
  lexicon: Lexicon,
  habits: List<Habit>,
  pub readonly history: ProofOnly<List<List<PastPost>>>,  // each author's past posts
}
  claim @short.all_distinct(phrase => phrase.text)
  claim @lexicon.phrases == @short.map(phrase => phrase.text)
  claim @habits.size == @short.size
  claim every id, phrase in @short { is_habit_of(@habits[id], phrase.text, @history) }

pub spec fn has_used(past: [PastPost], phrase: Str, day: Int) -> Bool {
  any post in past { post.day == day and post.wording.says(phrase) }
}

// Each author counts once, however often they used the phrase that day.
pub spec fn authors_on(history: [List<PastPost>], phrase: Str, day: Int) -> Int {
  history.count(past => has_used(past, phrase, day))
}

pub spec fn is_habit_of(habit: Habit, phrase: Str, history: [List<PastPost>]) -> Bool {
  every day: DaysAgo { habit.on(day) == authors_on(history, phrase, day) }
}

// Whether at least half of `authors`, rounded down, used the phrase yesterday, a week ago, or on
// this weekday in two earlier weeks.
pub spec fn is_regular(history: [List<PastPost>], phrase: Str, authors: Int) -> Bool {
  bar = authors / 2
  authors_on(history, phrase, 1) >= bar
    or authors_on(history, phrase, 7) >= bar
    or [14, 21, 28].count(day => authors_on(history, phrase, day) >= bar) >= 2
}

// So a phrase can be shown with more words than it was found by.
pub proof fn more_words_are_no_more_regular(
  history: [List<PastPost>],
  whole: Phrase,
  part: Phrase,
  authors: Size,
) {
  require whole.includes(part)
  claim if is_regular(history, whole.text, authors) { is_regular(history, part.text, authors) }

  prove every day in 1..=28 {
    authors_on(history, whole.text, day) <= authors_on(history, part.text, day)
  }
}

pub data Rising { phrase: Phrase, authors: Size, usual: Size }

// Whether the phrase would still rise if it were only in these posts.
pub fn Rising.rises_in(self, recent: [CountedPost], posts: [Size]) -> Bool {
  habits.is_rising(phrases.count_authors(recent, posts), @usual)
}

pub spec fn Survey.finds_rising(self, rising: Rising, recent: [CountedPost]) -> Bool {
  // A phrase's posts are right if those of the short phrase that it was found by are.
  has_right_posts = any part in @short {
    if part.is_true_of(recent) { rising.phrase.is_true_of(recent) }
  }

  has_right_posts
    and rising.authors == phrases.first_voices(recent, rising.phrase.posts)
    and rising.authors >= 2 * rising.usual + 3
    and not is_regular(@history, rising.phrase.text, rising.authors)
}

// Whether three authors have just used the phrase, and nobody did on any past day.
pub spec fn Survey.is_news(self, phrase: Phrase, recent: [CountedPost]) -> Bool {
  phrases.first_voices(recent, phrase.posts) >= 3
    and every day: DaysAgo { authors_on(@history, phrase.text, day) == 0 }
}

pub fn Survey.new(recent: [CountedPost]) -> Survey {
  claim result.history.size == 0
  claim every phrase in result.short { phrase.is_true_of(recent) }

  Shared { short, long } = take phrases.shared_by(recent)
  lexicon = Lexicon(short.map(phrase => phrase.text))
  Survey { habits: List.filled(short.size, Habit()), lexicon, short, long, history: proof_only([]) }
}

// Returns the finished survey of a look this many hours ago.
pub fn Survey.looking_back(look: u16, shared: Shared, usage: Usage) -> Survey {
  proved require shared.short.all_distinct(phrase => phrase.text)
  claim result.short == shared.short and result.history == usage.history_at(look)

  Survey {
    short: shared.short,
    long: shared.long,
    lexicon: Lexicon(shared.short.map(phrase => phrase.text)),
    habits: shared.short.map(phrase => usage.habit_at(look, phrase.text)),
    history: proof_only(usage.history_at(look)),
  }
}

// Call this once for each author, with all of their past posts.
pub fn Survey.add_author(edit self, past: [PastPost]) {
  claim @short == old @short and @history == old @history + [past]

  count_author(past, @lexicon, edit @habits)
  @history = proof_only(@history + [past])
}

fn count_author(past: [PastPost], lexicon: Lexicon, edit habits: List<Habit>) {
  proved require habits.size == lexicon.phrases.size and lexicon.phrases.all_distinct(text => text)
  claim habits.size == old habits.size
  claim every id, phrase in lexicon.phrases {
    every day: DaysAgo {
      habits[id].on(day) == (old habits)[id].on(day) + Int(has_used(past, phrase, day))
    }
  }

  var counted = Set<(Size, DaysAgo)>()
  for done, post in past {
    invariant have_counted(habits, old habits, counted)
    invariant every id, phrase in lexicon.phrases {
      every day: DaysAgo {
        counted.has((id, day)) == has_used(past[..done], phrase, day)
      }
    }

    spec before = counted
    found = lexicon.matches(post.wording)
    for at, id in found {
      invariant have_counted(habits, old habits, counted)
      invariant every other in 0..habits.size {
        every day: DaysAgo {
          counted.has((other, day))
            == (before.has((other, day)) or (day == post.day and found[..at].has(other)))
        }
      }

      if counted.add((id, post.day)) { habits[id].add_author(post.day) }
    }
  }
}

spec fn have_counted(habits: [Habit], before: [Habit], counted: Set<(Size, DaysAgo)>) -> Bool {
  habits.size == before.size and every id, habit in habits {
    every day: DaysAgo {
      habit.on(day) == before[id].on(day) + Int(counted.has((id, day)))
    }
  }
}

// Returns every phrase that's rising. Nothing is proved of a long one until it's `recounted`.
pub fn Survey.all_rising(self, recent: [CountedPost]) -> List<Rising> {
  claim every each in result { each.phrase.is_long() or @finds_rising(each, recent) }
  claim if any phrase in @short { @is_news(phrase, recent) } { result.size > 0 }

  var rising = List<Rising>()
  for id, phrase in @short {
    invariant every each in rising { @finds_rising(each, recent) }
    invariant rising.size > 0 or every earlier in 0..id { not @is_news(@short[earlier], recent) }

    authors = phrases.count_authors(recent, phrase.posts)
    usual = @habits[id].usual()

    // This is why a phrase that rises is no daily or weekly event.
    proof habits.a_regular_event_never_rises(@habits[id], authors)
    if habits.is_rising(authors, usual) { rising.push(Rising { phrase, authors, usual }) }
  }

  for phrase in @long {
    authors = phrases.count_authors(recent, phrase.posts)
    usual = @usual_of(phrase)
    if phrase.is_long() and habits.is_rising(authors, usual) {
      rising.push(Rising { phrase, authors, usual })
    }
  }

  rising
}

fn Survey.usual_of(self, long: Phrase) -> Size {
  // Most have a part that's new, and finding one saves looking up the rest.
  for fragment in reverse long.fragments() {
    if @lexicon.id_of(fragment) is some(id) and @habits[id].usual() == 0 { return 0 }
  }

  @habits[@part_of(long)].usual()
}

// Returns the id of the part by which a long phrase goes: the least usual, and then the rarest.
fn Survey.part_of(self, long: Phrase) -> Size {
  parts = long.fragments().filter_map(fragment => @lexicon.id_of(fragment))
  parts.min_by(id => (@habits[id].usual(), @short[id].posts.size))
    else panic("whoever shares a phrase shares its first word")
}

// Finds a long phrase's posts again among its part's, in a way that's proved.
pub fn Survey.recounted(self, long: Phrase, recent: [CountedPost]) -> Rising {
  claim @finds_rising(result, recent)

  id = @part_of(long)
  phrase = @short[id].lengthened_to(long.text, recent)
  (authors, usual) = (phrases.count_authors(recent, phrase.posts), @habits[id].usual())
  if not habits.is_rising(authors, usual) { panic("a long phrase was counted rightly") }
  proof more_words_are_no_more_regular(@history, phrase, @short[id], authors)
  Rising { phrase, authors, usual }
}
