// Muted and suppressed phrases are found in the ways that people and browsers spell them.
import server/scenarios { TestClient, day, wait }
import ./scenes {
  delete, each_list, keep_out, post, put, reader_after, reader_of, topics_of, with_server,
}

fn expect_one_topic(reader: TestClient, topic: Str, earliest: Str) {
  expect topics_of(reader) == [Text(topic)]
  reply = reader.get("/topics")
  expect reply.json_at("topics.0.related") == "[]"
  expect reply.text_at("topics.0.earliest.author") == earliest
}

const french_lunch = ["lunch, j'ai vu l’éclipse d'été", "lunch", "lunch", "lunch"]

test "an unwanted phrase may begin after an apostrophe" with scenarios {
  with_server(() => {
    reader = reader_after(french_lunch)
    keep_out(reader, each("éclipse", "éclipse d'été", "été", "vu l'éclipse"))
    expect_one_topic(reader, "lunch 3", earliest: "bo")
  })
}

test "an unwanted phrase can't begin in the middle of a word, or skip what's before an apostrophe"
    with scenarios {
  with_server(() => {
    reader = reader_after(french_lunch)
    keep_out(reader, each("clipse", "vu éclipse"))
    expect_one_topic(reader, "lunch 4", earliest: "ann")
  })
}

test "an unwanted phrase can't end at an apostrophe" with scenarios {
  with_server(() => {
    reader = reader_after(List.filled(3, "don't panic"))
    keep_out(reader, "don")
    expect_one_topic(reader, "panic 3", earliest: "ann")
  })
}

test "for topics, a word with an apostrophe is still one word" with scenarios {
  with_server(() => {
    reader = reader_after(["éclipse", "L'éclipse totale", "l’éclipse totale", "l'éclipse totale"])
    expect_one_topic(reader, "l'éclipse totale 3", earliest: "bo")
    keep_out(reader, "éclipse")
    expect topics_of(reader) == []
  })
}

test "an unwanted phrase is found in an encoded link, which is otherwise shown as it was typed"
    with scenarios {
  with_server(() => {
    reader = reader_after(List.filled(3, "https://a.example/vile%20insult"))
    (keeper, list) = each_list(reader)
    put(keeper, "{list}/vile%20insult")
    expect topics_of(reader) == []
    delete(keeper, "{list}/vile%20insult")
    expect_one_topic(reader, "https://a.example/vile%20insult 3", earliest: "ann")
  })
}

test "a link's escapes are UTF-8, and its undecoded pieces are still found" with scenarios {
  with_server(() => {
    reader = reader_after([
      "lunch https://fr.example/wiki/%C3%89clipse_solaire",
      "lunch",
      "lunch",
      "lunch",
    ])
    keep_out(reader, each("éclipse", "c3 89clipse"))
    expect_one_topic(reader, "lunch 3", earliest: "bo")
  })
}

test "only a link is decoded, just once, and a bad escape hides nothing" with scenarios {
  with_server(() => {
    reader = reader_after([
      "lunch https://a.example/100%/%FFvile%20insult",
      "lunch https://a.example/vile%2520insult",
      "lunch vile%20insult",
      "lunch",
    ])

    keep_out(reader, "vile insult")
    expect_one_topic(reader, "lunch 3", earliest: "bo")
  })
}

test "the capital İ is a plain i" with scenarios {
  with_server(() => {
    expect_one_topic(reader_after(["İzmir", "izmir", "IZMIR", "ızmır"]), "izmir 3", earliest: "ann")
  })
}

test "an unwanted phrase is found with İ in it or in the post" with scenarios {
  (text, phrase) = each(("izmir", "İZMİR"), ("İzmir", "izmir"), ("IZMIR", "i\u{307}zmir"))
  with_server(() => {
    reader = reader_after(List.filled(3, text))
    keep_out(reader, phrase)
    expect topics_of(reader) == []
  })
}

const spoilers = ["ネタバレOK", "iPhoneネタバレ", "ネタバレ2"]

test "a run of katakana is one word, whatever stands beside it" with scenarios {
  with_server(() => {
    reader = reader_after(spoilers)
    expect_one_topic(reader, "ネタバレ 3", earliest: "ann")
    keep_out(reader, "ネタ")
    expect_one_topic(reader, "ネタバレ 3", earliest: "ann")
  })
}

test "an unwanted phrase is found on either side of katakana's edge" with scenarios {
  with_server(() => {
    reader = reader_after(spoilers)
    expect topics_of(reader) == ["ネタバレ 3"]
    keep_out(reader, each("ネタバレ", "iphone", "ネタバレOK"))
    expect topics_of(reader) == []
  })
}

test "katakana that's typed against another word counts toward a habit" with scenarios {
  with_server(() => {
    (reader, authors) = reader_of(["ann", "bo", "cy"])
    _ = post(authors[0], "ネタバレOK")
    wait(day)
    for author in authors { _ = post(author, "ネタバレ") }
    expect topics_of(reader) == []
  })
}
