// Finds the links in a text. For topics, each is one word.
part of wording

// Each run but the last ends with its only white space.
fn cut_after_spaces(typed: Str) -> List<Str> {
  var runs = List<Str>(), start = 0
  for (at, char) in unicode.char_indices(typed) {
    if char.is_space() {
      runs.push(typed[start..at + char.utf8_size()])
      start = at + char.utf8_size()
    }
  }

  runs.push(typed[start..])
  runs
}

const schemes: List<List<Char>> = ["http://".char_list(), "https://".char_list()]

// A link goes from a run's first scheme to its last letter or digit, with any accents on that.
fn find_link(run: [Char]) -> Span? {
  claim if result is some(link) {
    link.start <= link.end <= run.size and has_scheme(run[link.start..link.end])
  }

  last = try run.find_last_where(char => is_letter_or_number(char))
  for start in 0..last {
    if schemes.any(scheme => run[start..last].first_items(scheme.size) == scheme) {
      var end = last + 1
      while end < run.size and is_mark(run[end]) { end += 1 }
      return Span { start, end }
    }
  }

  none
}

// Folding turns a few signs, such as ´, into a space and an accent.
fn link_word(link: [Char]) -> Text {
  proved require has_scheme(link)
  claim is_one_link(result)

  var word = ""
  for done, char in link {
    invariant has_copied(word, link, min(done, 7))
      and (done < 8 or link[7] != '/' or has_copied(word, link, 8))
    invariant done > 7 or word.size == done

    if char is not ' ' | '\n' { word.push_char(char) }
  }

  word
}

pub spec fn is_one_link(text: [u8]) -> Bool {
  (text.starts_with("http://") or text.starts_with("https://"))
    and every byte in text { not is_gap(byte) }
}
