// A post is searched for muted and suppressed phrases in these versions of its text:
// 1. As it was typed.
// 2. As topics show it, since a link cuts off a word that it's typed against, as in
//    "insulthttps://a.example".
// 3. Each of those two with its links decoded, and then as topics would show that. The second is
//    needed because folding can make an escape, as from "％２０".
//
// Each version is put in pieces with its signs as punctuation. If any has a sign, that's all done
// again with signs as letters. So no version has one sign as a letter and another as punctuation.
part of wording

// Returns a text's words as one clause, in which a link is split up like any other text.
pub fn Wording.in_pieces(typed: Str, signs: Signs = :as_punctuation) -> Wording {
  Wording { text: split_into_words(folded_chars(signs.applied_to(typed))) }.as_one_clause()
}

// Returns each different version of a text in pieces, with a clause for each. `self` is the text's
// wording. Returns none if the pieces would be just its words, as they are for most posts.
pub fn Wording.pieces(self, typed: Str) -> Wording? {
  claim if @text.has('/') { result is not none }
  claim if result is some(pieces) {
    every phrase: Text {
      if Wording.in_pieces(typed).mentions(phrase) { pieces.mentions(phrase) }
    }
  }

  if not @text.has('/') and not has_signs(typed) { return none }  // Only a link has a slash.
  versions = versions_of(typed, self, :as_punctuation)
  var clauses = versions.map(text => Wording.in_pieces(text))
  if versions.any(text => has_signs(text)) {
    for text in versions_of(typed, Wording(typed, :as_letters), :as_letters) {
      clauses.push(Wording.in_pieces(text, :as_letters))
    }
  }

  var pieces = copy clauses[0]
  for at, clause in clauses {
    if at > 0 and not clauses[..at].has(clause) {
      pieces = Wording { text: "{pieces.text}\n{clause.text}" }
    }
  }

  pieces
}

// `shown` is the text's wording, with its signs read in the same way.
fn versions_of(typed: Str, shown: Wording, signs: Signs) -> List<Text> {
  var versions: List<Text> = [typed, shown.text]
  if not shown.may_have_escapes() { return versions }

  for encoded in [typed, shown.text] {
    decoded = with_links_decoded(encoded)
    versions.append([decoded, Wording(decoded, signs).text])
  }

  versions
}
