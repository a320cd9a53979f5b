// How apostrophes, İ and katakana are read, on the real server.
import server/scenarios { day, wait }
import ./scenes {
  expect_one_topic, keep_out, post, reader_after, reader_of, topics_of, with_server,
}

test "for topics, a word with an apostrophe is still one word" with scenarios {
  with_server(() => {
    reader = reader_after(["éclipse", "L'éclipse totale", "l’éclipse totale", "l'éclipse totale"])
    expect_one_topic(reader, "l'éclipse totale 3", earliest: "bo")
    keep_out(reader, "éclipse")
    expect topics_of(reader) == []
  })
}

test "the capital İ is a plain i" with scenarios {
  with_server(() => {
    expect_one_topic(reader_after(["İzmir", "izmir", "IZMIR", "ızmır"]), "izmir 3", earliest: "ann")
  })
}

const spoilers = ["ネタバレOK", "iPhoneネタバレ", "ネタバレ2"]

test "a run of katakana is one word, whatever stands beside it" with scenarios {
  with_server(() => {
    reader = reader_after(spoilers)
    expect_one_topic(reader, "ネタバレ 3", earliest: "ann")
    keep_out(reader, "ネタ")
    expect_one_topic(reader, "ネタバレ 3", earliest: "ann")
  })
}

test "an unwanted phrase is found on either side of katakana's edge" with scenarios {
  with_server(() => {
    reader = reader_after(spoilers)
    expect topics_of(reader) == ["ネタバレ 3"]
    keep_out(reader, each("ネタバレ", "iphone", "ネタバレOK"))
    expect topics_of(reader) == []
  })
}

test "katakana that's typed against another word counts toward a habit" with scenarios {
  with_server(() => {
    (reader, authors) = reader_of(["ann", "bo", "cy"])
    _ = post(authors[0], "ネタバレOK")
    wait(day)
    for author in authors { _ = post(author, "ネタバレ") }
    expect topics_of(reader) == []
  })
}
