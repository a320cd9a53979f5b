import server/scenarios { day, wait }
import ./counted { PastPost }
import ./samples { address, ranked, recent_posts, shown }
import ./scenes { all_post, post, reader_of, topics_in_full, with_server }
import ./wording { Wording }

// Returns a history in which each text is another author's post of a week ago, made twice.
fn last_week(texts: [Str]) -> List<List<PastPost>> {
  texts.map(text => List.filled(2, PastPost { day: 7, wording: Wording(text) }))
}

test "a habit is discounted, along with its fragments" {
  greeting = ["a b c d e: happy friday"]
  expect ranked(recent_posts(greeting)) == ["happy friday 5/0"]
  expect ranked(recent_posts(greeting), last_week(["Happy Friday!", "happy friday all"])).is_empty()
}

test "an author counts once toward a day's habit" {
  expect ranked(recent_posts(["a b c d e: eclipse"]), last_week(["eclipse eclipse"]))
    == ["eclipse 5/1"]
}

test "a new phrase of usual words rises" {
  expect ranked(recent_posts(["a b c: coffee shortage"]), last_week(["coffee", "shortage"]))
    == ["coffee shortage 3/0"]
}

test "the furthest above its threshold comes first, and then the longest" {
  lines = ["a b c d e: coffee", "a b c d: tea", "a b c d: zebra crossing", "a b c d e: yak"]
  expect ranked(recent_posts(lines), last_week(["coffee"]))
    == ["yak 5/0", "zebra crossing 4/0", "tea 4/0", "coffee 5/1"]
}

test "words after the fourth don't count when tied topics are ranked" {
  lines = [
    "a b c: rail workers vote tomorrow on national strike",
    "a b c: big harbour fire tonight",
    "a b c: ant farm sale",
  ]
  expect shown(recent_posts(lines)) == [
    "big harbour fire tonight 3",
    "rail workers vote tomorrow on national strike 3",
    "ant farm sale 3",
  ]
}

test "a long phrase ranks as its best part that's in just the same posts" with scenarios {
  with_server(() => {
    (reader, authors) = reader_of(["ann", "bo", "cy", "di", "ed", "flo", "gus"])
    all_post(authors[..3], address)
    all_post(authors[3..6], "ant farm sale")
    expect topics_in_full(reader) == ["{address} 3", "ant farm sale 3"]
    _ = post(authors[6], "state of the union")
    expect topics_in_full(reader) == ["ant farm sale 3", "{address} 3"]
  })
}

test "a long phrase has to rise above the habits of its parts" with scenarios {
  with_server(() => {
    (reader, authors) = reader_of(["ann", "bo", "cy", "di", "ed", "flo"])
    _ = post(authors[0], address)
    wait(day)
    all_post(authors[1..5], address)
    expect topics_in_full(reader) == []
    _ = post(authors[5], address)
    expect topics_in_full(reader) == ["{address} 5"]
    expect reader.get("/topics").int_at("topics.0.usual_authors") == 1
  })
}
