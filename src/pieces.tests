import ./scraps { Scrap, searched_in, short_runs, typed_from }

// Only a post with a link or a sign keeps its pieces.
test "a text that keeps no pieces has the same words as its pieces would" (typed: Text) {
  wording = Wording(typed)
  if wording.pieces(typed) is none { expect wording.as_one_clause() == Wording.in_pieces(typed) }
}

// Screen.admit is proved to look for an unwanted phrase in the wording and in any pieces.
test "whether it's copied from a post or from a topic, a phrase is in the post's words or pieces" (
  scraps: List<Scrap>,
) {
  typed = typed_from(scraps)
  wording = Wording(typed)
  searched = searched_in(typed)
  for copied in [typed] + wording.text.split('\n').map(clause => display(clause)) {
    key = Wording.in_pieces(copied).text
    expect searched.text.split('\n').any(clause => " {clause} ".contains(" {key} "))
  }
}

test "whatever keeps a text out does so too if it's typed against a link, or inside one" (
  scraps: List<Scrap>,
) {
  typed = typed_from(scraps.filter(scrap => scrap is not :scheme | :wide_scheme))
  searched = searched_in(each("{typed}https://a.example/1", "https://a.example/{typed}"))
  expect short_runs(searched_in(typed)).filter(run => searched.find(run) is none) == []
}
