// Imitates how earlier releases split a text, and checks that what they saved still works.
import ./phrase_lists { PhraseList }
import ./scraps { Scrap, searched_in, short_runs, typed_from }
import ./state { Listed, State }

fn first_folding(typed: Str) -> List<Char> {
  visible = typed.char_list().filter(char => not unicode.is_default_ignorable(char))
  text = visible.map(char => "{char}").join("").replace("’", "'")
  unicode.nfkc(unicode.fold_full(unicode.nfkc(text))).char_list()
}

// How the first release split a text. The third split a phrase so too, once its signs were plain.
fn first_wording(typed: Str) -> Wording { Wording { text: split_at_gaps(first_folding(typed)) } }

// How the second split a post, with each link as one word. The third made its signs plain first.
fn second_wording(typed: Str) -> Text {
  var parts = List<Text>(), prose = List<Char>()
  for chars in cut_after_spaces(typed).map(run => first_folding(run)) {
    link = find_link(chars)
    prose.extend(chars[..link?.start else chars.size])
    if link is some(Span { start, end }) {
      parts.push(split_at_gaps(replace(edit prose, [])))
      parts.push(chars[start..end].map(char => "{char}").join("").replace(" ", ""))
    }
  }

  (parts + [split_at_gaps(prose)]).join("\n")
}

// Each text in which one of the first three releases looked for a phrase.
fn old_readings(typed: Str) -> List<Text> {
  plain = with_plain_signs(typed)
  [typed, second_wording(typed), plain, with_plain_signs(second_wording(plain))]
}

test "a phrase that an earlier release muted or suppressed still covers every post that had it" (
  scraps: List<Scrap>,
) {
  typed = typed_from(scraps)
  searched = searched_in(typed)
  for read_as in old_readings(typed) {
    old_post = first_wording(read_as).as_one_clause()
    expect searched.text.split('\n').has(respelled(old_post.text))
    for run in short_runs(old_post) { expect searched.find(respelled(run)) is not none }
  }
}

test "a saved phrase still covers a post whose keycap only folding makes a sign" {
  expect searched_in("xhttps://a.example/２\u{20e3}z").find("x https a example 2 z") is not none
}

test "a saved phrase becomes what it would be if it were typed again, and is no larger for its limit" (
  scraps: List<Scrap>,
) {
  typed = typed_from(scraps)
  old_key = first_wording(with_plain_signs(typed)).as_one_clause().text
  expect respelled(old_key) == Wording.in_pieces(typed).text
  expect phrase_size(typed) <= old_key.size
}

test "whichever release saved a phrase, typing it again lifts it" (scraps: List<Scrap>) {
  typed = "x {typed_from(scraps)}"
  saved_as = first_wording(each(typed, with_plain_signs(typed))).as_one_clause().text
  key = respelled(saved_as)
  var state = State {}
  state.muted_phrases.insert(("ann", key, saved_as), Listed { since: Moment.epoch() })
  expect PhraseList.muted_by("ann").key_to_lift(state, typed) == key
}

// The upgrades of Post rely on this to leave most old posts as they are.
test "the first release's wording is still right, unless it has http, a sign or a new spelling" (
  scraps: List<Scrap>,
) {
  typed = typed_from(scraps)
  first = first_wording(typed)
  expect first.text.contains("http")
    or has_signs(typed)
    or first.may_be_respelled()
    or first == Wording(typed)
}
