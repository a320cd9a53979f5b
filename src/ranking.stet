// Chooses which of a survey's rising phrases may be shown, and puts them in order.
import ./bridges
import ./counted { CountedPost }
import ./fragments
import ./phrases
import ./survey { Rising, Survey }

pub fn strongest_first(survey: Survey, recent: [CountedPost]) -> List<Rising> {
  claim every each in result { survey.finds_rising(each, recent) }
  claim if any phrase in survey.short { survey.is_news(phrase, recent) } { result.size > 0 }

  // Bridges go first, so that no fragment gives way to one.
  apart = bridges.without_bridges(recent, survey.all_rising(recent))
  var chosen = fragments.without_mere_fragments(recent, apart)
  for at in 0..chosen.size {
    invariant every i, each in chosen {
      (i >= at and each.phrase.is_long()) or survey.finds_rising(each, recent)
    }

    if chosen[at].phrase.is_long() { chosen[at] = survey.recounted(chosen[at].phrase, recent) }
  }

  chosen.sort_by(each => {
    (-strength(each), -min(each.phrase.word_count(), phrases.max_words), each.phrase.text[..])
  })

  chosen
}

fn strength(rising: Rising) -> Int { rising.authors - 2 * rising.usual }
