// Compares a circle's recent phrases with its habits.
part sources

import ./habits { DaysAgo, Habit }
import ./lexicon { Lexicon }
import ./phrases { Phrase, RecentPost, Shared }
import ./usage { Usage }
import ./wording { Wording }

// The recent phrases, and the habits that have been read so far. Past posts are given to it an
// author at a time, since all four weeks of them might not fit in a request's memory.
pub type Survey {
  pub readonly shared: List<Phrase>,
  long: List<Phrase>,
  lexicon: Lexicon,
  habits: List<Habit>,
  pub readonly history: ProofOnly<List<List<PastPost>>>,  // each author's past posts
}
  claim @shared.all_distinct(phrase => phrase.text)
  claim @lexicon.phrases == @shared.map(phrase => phrase.text)
  claim @habits.size == @shared.size
  claim every id, phrase in @shared { is_habit_of(@habits[id], phrase.text, @history) }

pub data PastPost { day: DaysAgo, wording: Wording }

pub spec fn has_used(past: [PastPost], phrase: Str, day: Int) -> Bool {
  any post in past { post.day == day and post.wording.says(phrase) }
}

// Each author counts once, however often they used the phrase that day.
pub spec fn authors_on(history: [List<PastPost>], phrase: Str, day: Int) -> Int {
  history.count(past => has_used(past, phrase, day))
}

pub spec fn is_habit_of(habit: Habit, phrase: Str, history: [List<PastPost>]) -> Bool {
  every day: DaysAgo { habit.on(day) == authors_on(history, phrase, day) }
}

// Whether at least half of `authors`, rounded down, used the phrase yesterday, a week ago, or on
// this weekday in two earlier weeks.
pub spec fn is_regular(history: [List<PastPost>], phrase: Str, authors: Int) -> Bool {
  bar = authors / 2
  authors_on(history, phrase, 1) >= bar
    or authors_on(history, phrase, 7) >= bar
    or [14, 21, 28].count(day => authors_on(history, phrase, day) >= bar) >= 2
}

// So a phrase can be shown with more words than it was found by.
pub proof fn more_words_are_no_more_regular(
  history: [List<PastPost>],
  whole: Phrase,
  part: Phrase,
  authors: Size,
) {
  require whole.includes(part)
  claim if is_regular(history, whole.text, authors) { is_regular(history, part.text, authors) }

  prove every day in 1..=28 {
    authors_on(history, whole.text, day) <= authors_on(history, part.text, day)
  }
}

pub data Rising { phrase: Phrase, authors: Size, usual: Size }

pub spec fn Survey.finds_rising(self, rising: Rising, recent: [RecentPost]) -> Bool {
  is_shared = any part in @shared {
    if part.is_true_of(recent) { rising.phrase.is_true_of(recent) }
  }

  is_shared
    and rising.authors == phrases.first_voices(recent, rising.phrase.posts)
    and rising.authors >= 2 * rising.usual + 3
    and not is_regular(@history, rising.phrase.text, rising.authors)
}

// Whether three authors have just used the phrase, and nobody did on any past day.
spec fn Survey.is_news(self, phrase: Phrase, recent: [RecentPost]) -> Bool {
  phrases.first_voices(recent, phrase.posts) >= 3
    and every day: DaysAgo { authors_on(@history, phrase.text, day) == 0 }
}

pub fn Survey.new(recent: [RecentPost]) -> Survey {
  claim result.history.size == 0
  claim every phrase in result.shared { phrase.is_true_of(recent) }

  Shared { short: shared, long } = take phrases.shared_by(recent)
  lexicon = Lexicon(shared.map(phrase => phrase.text))
  Survey {
    habits: List.filled(shared.size, Habit()),
    lexicon,
    shared,
    long,
    history: proof_only([]),
  }
}

// Returns the finished survey of a look this many hours ago.
pub fn Survey.looking_back(look: u16, shared: Shared, usage: Usage) -> Survey {
  proved require shared.short.all_distinct(phrase => phrase.text)
  claim result.shared == shared.short and result.history == usage.history_at(look)

  Survey {
    shared: shared.short,
    long: shared.long,
    lexicon: Lexicon(shared.short.map(phrase => phrase.text)),
    habits: shared.short.map(phrase => usage.habit_at(look, phrase.text)),
    history: proof_only(usage.history_at(look)),
  }
}

// Call this once for each author, with all of their past posts.
pub fn Survey.add_author(edit self, past: [PastPost]) {
  claim @shared == old @shared and @history == old @history + [past]

  count_author(past, @lexicon, edit @habits)
  @history = proof_only(@history + [past])
}

fn count_author(past: [PastPost], lexicon: Lexicon, edit habits: List<Habit>) {
  proved require habits.size == lexicon.phrases.size and lexicon.phrases.all_distinct(text => text)
  claim habits.size == old habits.size
  claim every id, phrase in lexicon.phrases {
    every day: DaysAgo {
      habits[id].on(day) == (old habits)[id].on(day) + Int(has_used(past, phrase, day))
    }
  }

  var counted = Set<(Size, DaysAgo)>()
  for done, post in past {
    invariant have_counted(habits, old habits, counted)
    invariant every id, phrase in lexicon.phrases {
      every day: DaysAgo {
        counted.has((id, day)) == has_used(past[..done], phrase, day)
      }
    }

    spec before = counted
    found = lexicon.matches(post.wording)
    for at, id in found {
      invariant have_counted(habits, old habits, counted)
      invariant every other in 0..habits.size {
        every day: DaysAgo {
          counted.has((other, day))
            == (before.has((other, day)) or (day == post.day and found[..at].has(other)))
        }
      }

      if counted.add((id, post.day)) { habits[id].add_author(post.day) }
    }
  }
}

spec fn have_counted(habits: [Habit], before: [Habit], counted: Set<(Size, DaysAgo)>) -> Bool {
  habits.size == before.size and every id, habit in habits {
    every day: DaysAgo {
      habit.on(day) == before[id].on(day) + Int(counted.has((id, day)))
    }
  }
}

// Returns the phrases that are rising, strongest first.
pub fn Survey.rising(self, recent: [RecentPost]) -> List<Rising> {
  claim every each in result { @finds_rising(each, recent) }
  claim if any phrase in @shared { @is_news(phrase, recent) } { result.size > 0 }

  var rising = List<Rising>()
  for id, phrase in @shared {
    invariant every each in rising { @finds_rising(each, recent) }
    invariant rising.size > 0 or every earlier in 0..id { not @is_news(@shared[earlier], recent) }

    authors = phrases.count_authors(recent, phrase.posts)
    usual = @habits[id].usual()
    proof habits.a_regular_event_never_rises(@habits[id], authors)
    if habits.is_rising(authors, usual) { rising.push(Rising { phrase, authors, usual }) }
  }

  for phrase in @long {
    invariant every each in rising { each.phrase.is_long() or @finds_rising(each, recent) }

    authors = phrases.count_authors(recent, phrase.posts)
    usual = @usual_of(phrase)
    if phrase.is_long() and habits.is_rising(authors, usual) {
      rising.push(Rising { phrase, authors, usual })
    }
  }

  var strongest = without_mere_fragments(recent, without_bridges(recent, rising))
  for at in 0..strongest.size {
    invariant every i, each in strongest {
      (i >= at and each.phrase.is_long()) or @finds_rising(each, recent)
    }

    if strongest[at].phrase.is_long() { strongest[at] = @recounted(strongest[at].phrase, recent) }
  }

  strongest.sort_by(each => {
    (-each.strength(), -min(each.phrase.word_count(), phrases.max_words), each.phrase.text[..])
  })

  strongest
}

fn Survey.usual_of(self, long: Phrase) -> Size {
  // Most have a part that's new, and finding one saves looking up the rest.
  for fragment in reverse long.fragments() {
    if @lexicon.id_of(fragment) is some(id) and @habits[id].usual() == 0 { return 0 }
  }

  @habits[@part_of(long)].usual()
}

// Returns the id of the part by which a long phrase goes: the least usual, and then the rarest.
fn Survey.part_of(self, long: Phrase) -> Size {
  parts = long.fragments().filter_map(fragment => @lexicon.id_of(fragment))
  parts.min_by(id => (@habits[id].usual(), @shared[id].posts.size))
    else panic("whoever shares a phrase shares its first word")
}

// Finds a long phrase's posts again among its part's, in a way that's proved.
fn Survey.recounted(self, long: Phrase, recent: [RecentPost]) -> Rising {
  claim @finds_rising(result, recent)

  id = @part_of(long)
  phrase = @shared[id].lengthened_to(long.text, recent)
  (authors, usual) = (phrases.count_authors(recent, phrase.posts), @habits[id].usual())
  if not habits.is_rising(authors, usual) { panic("a long phrase was counted rightly") }
  proof more_words_are_no_more_regular(@history, phrase, @shared[id], authors)
  Rising { phrase, authors, usual }
}

fn Rising.strength(self) -> Int { @authors - 2 * @usual }

// What their short parts have made of the long phrases, which go by their positions.
type Verdicts {
  compared: Set<Size> = Set(),
  preferred: Set<Size> = Set(),  // A part has given way to it.
  stood_for: Set<Size> = Set(),  // A part has just its posts, and so is shown as all of it.
}

// A long phrase is only needed in place of a part, or if it had none left to be compared with.
fn Verdicts.need(self, at: Size) -> Bool {
  not @stood_for.has(at) and (@preferred.has(at) or not @compared.has(at))
}

// Leaves out each phrase that adds little to the longer ones that contain it.
fn without_mere_fragments(recent: [RecentPost], take rising: List<Rising>) -> List<Rising> {
  claim every each in result { (old rising).has(each) }
  claim (result.size == 0) == (old rising.size == 0)

  // This puts the long phrases first in `kept`.
  rising.sort_by(each => (-each.phrase.word_count(), each.phrase.text[..]))
  var kept = List<Rising>(), containing = Map<Text, List<Size>>()
  var long_count = 0, long_by_first_post = Map<Size, List<Size>>(), verdicts = Verdicts {}
  spec var sure: Size = 0  // a long phrase that's needed, as long as no short one is kept
  for done, each in take rising {
    invariant every other in kept { (old rising).has(other) }
    invariant (kept.size == 0) == (done == 0)
    invariant done > 0 or (containing.is_empty() and long_by_first_post.is_empty())
    invariant kept.any(other => not other.phrase.is_long())
      or (verdicts.stood_for.is_empty() and verdicts.need(sure) and sure < max(kept.size, 1))

    if each.phrase.is_long() {
      if each.gives_way_to_any(kept, long_by_first_post) { continue }
      long_by_first_post.get_or_insert(each.phrase.posts[0], []).push(kept.size)
      long_count += 1
    } else if containing.get(each.phrase.text) is some(longer) {
      long = longer[..longer.partition_point(at => at < long_count)]
      short = longer[long.size..]
      if not each.gives_way_to(recent, kept, short).is_empty() { continue }

      rivals = long.filter(at => kept[at].phrase.posts != each.phrase.posts)
      winners = if rivals.is_empty() { [] } else { each.gives_way_to(recent, kept, rivals + short) }
      verdicts.compared.extend(long)
      if not winners.is_empty() {
        verdicts.preferred.extend(winners)
        spec sure = winners[0]
        continue
      }

      verdicts.stood_for.extend(long.filter(at => kept[at].phrase.posts == each.phrase.posts))
    }

    for fragment in each.phrase.fragments() {
      containing.get_or_insert(fragment, []).push(kept.size)
    }

    kept.push(each)
  }

  var needed = List<Rising>()
  spec all = kept
  for at, each in take kept {
    invariant (needed.size > 0)
      == any i in 0..at { not all[i].phrase.is_long() or verdicts.need(i) }

    if not each.phrase.is_long() or verdicts.need(at) { needed.push(each) }
  }

  needed
}

// For a long phrase. Any that contains it has its first post among this one's.
fn Rising.gives_way_to_any(self, kept: [Rising], by_first_post: Map<Size, List<Size>>) -> Bool {
  @phrase.posts.any(post => {
    by_first_post.get(post) is some(nearby) and nearby.any(at => {
      whole = kept[at].phrase.text[..]
      kept[at].has_most_of(self)
        and whole.contains(@phrase.text)
        and wording.has_part(whole, @phrase.text)
    })
  })
}

// "Solar eclipse" names a topic better than "solar" does, even with somewhat fewer authors.
fn Rising.has_most_of(self, fragment: Rising) -> Bool { 4 * @authors >= 3 * fragment.authors }

// `longer` has the positions in `kept` of phrases that contain this one. Returns those to which it
// gives way, if it does.
fn Rising.gives_way_to(self, recent: [RecentPost], kept: [Rising], longer: [Size]) -> List<Size> {
  claim every at in result { at < kept.size }

  first = longer.min_by(at => -kept[at].authors) else return []
  largest = kept[first]
  if largest.has_most_of(self) { return [first] }

  if @phrase.word_count() > 1 { return [] }

  // "Red" would outrank both "red panda" and "red wedding", and make one topic of the two. But a
  // word that's in more phrases than two, or in two that have more in common, is the subject
  // itself. Usually no two could have enough of its authors, which is quick to see.
  if habits.is_rising(max(@authors - 2 * largest.authors, 0), @usual) { return [] }
  rest = without(@phrase.posts, largest.phrase.posts)
  if not @rises_in(recent, rest) { return [] }
  in_rest = Set.of(rest)
  second = longer.min_by(at => {
    -phrases.count_authors(recent, kept[at].phrase.posts.filter(post => in_rest.has(post)))
  }) else return []

  other = kept[second].phrase
  common_words = other.text.words().filter(word => {
    not wording.is_filler(word) and largest.phrase.text.words().has(word)
  })

  if common_words.size != 1 or @rises_in(recent, without(rest, other.posts)) { return [] }
  [first, second]
}

fn Rising.rises_in(self, recent: [RecentPost], posts: [Size]) -> Bool {
  habits.is_rising(phrases.count_authors(recent, posts), @usual)
}

fn without(posts: [Size], others: [Size]) -> List<Size> {
  left_out = Set.of(others)
  posts.filter(post => not left_out.has(post))
}
