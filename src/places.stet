// Lists the places where phrases are used, with none missing and none wrong.
part of phrases

import ./counted

// One use of a phrase.
data Place { post: Size, span: Span }

spec fn Place.is_use_of(self, text: Str, recent: [CountedPost]) -> Bool {
  @post < recent.size
    and recent[@post].wording.says_at(text, @span.start)
    and @span.end == @span.start + text.size
}

spec fn has_place(places: [Place], post: Int, start: Int) -> Bool {
  any place in places { place.post == post and place.span.start == start }
}

// Whether these are uses of the phrase, in order, and none is in a later post than `last`.
spec fn are_uses(recent: [CountedPost], text: Str, places: [Place], last: Int) -> Bool {
  every place in places { place.is_use_of(text, recent) and place.post <= last }
    and every j, later in places {
      every i in 0..j { places[i].post <= later.post }
    }
}

spec fn are_all_uses(recent: [CountedPost], text: Str, places: [Place]) -> Bool {
  are_uses(recent, text, places, recent.size) and every post, each in recent {
    every start in 0..=each.wording.text.size {
      if each.wording.says_at(text, start) { has_place(places, post, start) }
    }
  }
}

spec fn is_filed(places: Map<Str, List<Place>>, text: Str, post: Int, start: Int) -> Bool {
  places.get(text) is some(uses) and has_place(uses, post, start)
}

spec fn is_one_word(text: [u8]) -> Bool {
  every byte in text { not is_gap(byte) }
}

// Whether a phrase can begin with it.
spec fn is_first_word(text: Str) -> Bool { is_one_word(text) and not is_filler(text) }

// Returns the places of each word that isn't a filler.
fn places_of_words(recent: [CountedPost]) -> Map<Str, List<Place>> {
  claim every word, places in result { is_one_word(word) and are_all_uses(recent, word, places) }

  var places = Map<Str, List<Place>>()
  for post, each in recent {
    invariant every word, uses in places {
      is_first_word(word) and are_uses(recent, word, uses, post)
    }

    invariant every earlier in 0..post {
      every start in 0..=recent[earlier].wording.text.size {
        every word: Text {
          if is_first_word(word) and recent[earlier].wording.says_at(word, start) {
            is_filed(places, word, earlier, start)
          }
        }
      }
    }

    spec before = places
    spans = each.wording.words()
    for done, span in spans {
      invariant every word, uses in places {
        is_first_word(word) and are_uses(recent, word, uses, post)
      }

      invariant every word, uses in before {
        every place in uses { is_filed(places, word, place.post, place.span.start) }
      }

      invariant every i in 0..done {
        every word: Text {
          if is_first_word(word) and each.wording.says_at(word, spans[i].start) {
            is_filed(places, word, post, spans[i].start)
          }
        }
      }

      word = each.wording.at(span)
      prove each.wording.says_at(word, span.start)

      if not is_filler(word) { places.get_or_insert(word, []).push(Place { post, span }) }
    }
  }

  places
}

// Whether `longer` is `text` and one more word.
spec fn is_next_after(longer: Str, text: Str) -> Bool {
  longer.size > text.size
    and longer.bytes[..text.size] == text.bytes
    and longer[text.size] == ' '
    and every at in text.size + 1..longer.size { not is_gap(longer[at]) }
}

// Returns the places of each phrase that's this one and one more word.
fn places_of_longer(recent: [CountedPost], text: Str, places: [Place]) -> Map<Str, List<Place>> {
  proved require are_all_uses(recent, text, places)
  claim every longer, uses in result {
    is_next_after(longer, text) and are_all_uses(recent, longer, uses)
  }

  var longer = Map<Str, List<Place>>()
  for done, place in places {
    invariant every key, uses in longer {
      is_next_after(key, text) and done > 0 and are_uses(recent, key, uses, places[done - 1].post)
    }

    invariant every i in 0..done {
      every key: Text {
        if is_next_after(key, text)
            and recent[places[i].post].wording.says_at(key, places[i].span.start) {
          is_filed(longer, key, places[i].post, places[i].span.start)
        }
      }
    }

    source = recent[place.post].wording
    span = source.with_next_word(place.span) else continue

    longer.get_or_insert(source.at(span), []).push(Place { post: place.post, span })
  }

  longer
}

proof fn dedup_of_sorted(posts: [Size]) {
  require every j, later in posts {
    every i in 0..j { posts[i] <= later }
  }

  claim posts.deduped().strictly_sorted((a, b) => a < b)
  claim every post in posts.deduped() { posts.has(post) }
}
