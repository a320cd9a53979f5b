// What a post is searched for when phrases are muted or suppressed.
part of wording

// The form in which muted and suppressed phrases are kept and looked for: one clause, in which a
// link is split up like any other text.
pub fn Wording.in_pieces(typed: Str) -> Wording { Wording.spelled_out(with_plain_signs(typed)) }

// A phrase's size for its limit: that of its words, and a byte wherever something was typed between
// two. It's never more than was typed, though folding makes a few letters longer.
pub fn phrase_size(typed: Str) -> Size {
  chars = folded_chars(with_plain_signs(typed))
  var size = 0, at = 0, last_end = 0
  while at < chars.size {
    end = word_end(chars, at)
    if end == at {
      at += 1
      continue
    }

    if 0 < last_end < at { size += 1 }
    size += chars[at..end].sum(char => char.utf8_size())
    (at, last_end) = (end, end)
  }

  min(size, typed.size)
}

// Like `in_pieces`, except that a sign such as ™ is read as its letters.
pub fn Wording.spelled_out(typed: Str) -> Wording {
  Wording { text: split_into_words(folded_chars(typed)) }.as_one_clause()
}

// Returns the pieces of a text that has this wording, or none if they're just its words. Each way
// of reading the text is a clause.
pub fn Wording.pieces(self, typed: Str) -> Wording? {
  claim if @text.has('/') { result is not none }
  claim if result is some(pieces) {
    every phrase: Text {
      if Wording.in_pieces(typed).mentions(phrase) { pieces.mentions(phrase) }
    }
  }

  if not @text.has('/') and not has_signs(typed) { return none }  // Only a link has a slash.
  versions = @other_versions(typed, text => Wording(text))
  var readings = versions.map(text => Wording.in_pieces(text))

  // Each is also read with its signs spelled out, as in "ℹ️nsult". A phrase that an earlier release
  // saved may be too.
  if has_signs(typed) or versions.any(text => has_signs(text)) {
    readings.push(Wording.spelled_out(typed))
    spelled = Wording.with_signs_as_letters(typed)
    for version in spelled.other_versions(typed, text => Wording.with_signs_as_letters(text)) {
      readings.push(Wording.spelled_out(version))
    }
  }

  as_typed = Wording.in_pieces(typed)
  var pieces = copy as_typed
  for at, other in readings {
    if other != as_typed and not readings[..at].has(other) {
      pieces = Wording { text: "{pieces.text}\n{other.text}" }
    }
  }

  pieces
}

// Besides as it was typed, a text that `split` gave this wording is read:
// - As topics show it, since a link cuts off a word that it's typed against, as in
//   "insulthttps://a.example".
// - With its links decoded, and then as topics would show that.
fn Wording.other_versions(self, typed: Str, split: fn(Str) -> Wording) -> List<Text> {
  var versions: List<Text> = [@text]
  if not @may_have_escapes() { return versions }

  // Folding can make an escape, as from "％２０", and a topic would show it as one.
  for encoded in [typed, @text] {
    decoded = with_links_decoded(encoded)
    versions.append([decoded, split(decoded).text])
  }

  versions
}
