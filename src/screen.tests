// Which posts a muted or suppressed phrase keeps out, on the real server.
import server/scenarios
import ./scenes {
  all_post, delete, each_list, expect_one_topic, ids_in, keep_out, open, put, reader_after,
  reader_of, stories_of, topics_of, with_server,
}

test "a muted phrase is matched by its words, for one reader, until it's unmuted" with scenarios {
  with_server(() => {
    (reader, authors) = reader_of(["ann", "bo", "cy"])
    all_post(authors, "RED... wedding")
    all_post(authors, "red weddings")
    put(authors[0], "/muted-phrases/weddings")
    put(reader, "/muted-phrases/Red-Wedding!")
    expect reader.get("/muted-phrases").text_at("items.0.phrase") == "red wedding"
    expect topics_of(reader) == ["red weddings 3"]

    delete(reader, "/muted-phrases/red%20wedding")
    expect topics_of(reader) == ["red weddings 3", "wedding 3"]
    expect reader.put("/muted-phrases/!!", "").status() == 400
    expect reader.put("/muted-phrases/{"a".repeat(201)}", "").status() == 400
  })
}

const french_lunch = ["lunch, j'ai vu l’éclipse d'été", "lunch", "lunch", "lunch"]

test "an unwanted phrase may begin after an apostrophe" with scenarios {
  with_server(() => {
    reader = reader_after(french_lunch)
    keep_out(reader, each("éclipse", "éclipse d'été", "été", "vu l'éclipse"))
    expect_one_topic(reader, "lunch 3", earliest: "bo")
  })
}

test "an unwanted phrase can't begin in the middle of a word, or skip what's before an apostrophe"
    with scenarios {
  with_server(() => {
    reader = reader_after(french_lunch)
    keep_out(reader, each("clipse", "vu éclipse"))
    expect_one_topic(reader, "lunch 4", earliest: "ann")
  })
}

test "an unwanted phrase can't end at an apostrophe" with scenarios {
  with_server(() => {
    reader = reader_after(List.filled(3, "don't panic"))
    keep_out(reader, "don")
    expect_one_topic(reader, "panic 3", earliest: "ann")
  })
}

test "an unwanted phrase is found with İ in it or in the post" with scenarios {
  (text, phrase) = each(("izmir", "İZMİR"), ("İzmir", "izmir"), ("IZMIR", "i\u{307}zmir"))
  with_server(() => {
    reader = reader_after(List.filled(3, text))
    keep_out(reader, phrase)
    expect topics_of(reader) == []
  })
}

test "a sign that's typed against a muted or suppressed phrase doesn't get it through"
    with scenarios {
  text = each(
    "Squid Game™ finale",
    "Squℹ\u{fe0f}d Game",
    "ℹ\u{fe0f}Squid Game",
    "1\u{fe0f}\u{20e3}Squid Game",
  )
  with_server(() => {
    reader = reader_after(List.filled(3, text))
    keep_out(reader, "squid game")
    expect topics_of(reader) == []
  })
}

// README.md lists this among the limits.
test "a word is missed if one of its signs is a letter and another is punctuation" with scenarios {
  with_server(() => {
    reader = reader_after(List.filled(3, "ℹ\u{fe0f}nsult™"))
    (keeper, list) = each_list(reader)
    put(keeper, "{list}/insult")
    expect topics_of(reader) == ["nsult 3"]
    put(keeper, "{list}/nsult")
    expect topics_of(reader) == []
  })
}

test "a muted or suppressed phrase is found inside a link" with scenarios {
  with_server(() => {
    reader =
      reader_after(["eclipse https://a.example/vile-insult", "eclipse", "eclipse", "eclipse"])
    keep_out(reader, "vile insult")
    expect topics_of(reader) == ["eclipse 3"]
    expect reader.get("/topics").text_at("topics.0.earliest.author") == "bo"
  })
}

// This is the way that README.md gives.
test "a link is muted or suppressed with spaces in place of its slashes" with scenarios {
  with_server(() => {
    reader = reader_after(List.filled(3, "https://news.example/2027/cars?page=2"))
    expect topics_of(reader) == ["https://news.example/2027/cars?page=2 3"]
    expect reader.put("/muted-phrases/news.example%2F2027", "").status() == 400
    keep_out(reader, "news.example 2027 cars?page=2")
    expect topics_of(reader) == []
  })
}

test "an unwanted phrase is found across a link's edges, and can't rise by being typed against one"
    with scenarios {
  with_server(() => {
    reader = reader_after(List.filled(3, "vile insulthttps://a.example/1 again"))
    expect topics_of(reader) == ["vile insult 3"]
    keep_out(reader, each("insult", "https a example 1", "insulthttps a", "1 again"))
    expect topics_of(reader) == []
  })
}

test "an unwanted word that's spelled with a sign doesn't get through by being typed against a link"
    with scenarios {
  with_server(() => {
    reader = reader_after(List.filled(3, "ℹ\u{fe0f}nsulthttps://a.example/1"))
    expect topics_of(reader) == ["https://a.example/1 3"]
    keep_out(reader, "insult")
    expect topics_of(reader) == [] and stories_of(reader) == []
    expect ids_in(open(reader, "https://a.example/1")) == []
  })
}

test "an unwanted phrase is found in an encoded link, which is otherwise shown as it was typed"
    with scenarios {
  with_server(() => {
    reader = reader_after(List.filled(3, "https://a.example/vile%20insult"))
    (keeper, list) = each_list(reader)
    put(keeper, "{list}/vile%20insult")
    expect topics_of(reader) == []
    delete(keeper, "{list}/vile%20insult")
    expect_one_topic(reader, "https://a.example/vile%20insult 3", earliest: "ann")
  })
}

test "a link's escapes are UTF-8, and its undecoded pieces are still found" with scenarios {
  with_server(() => {
    reader = reader_after([
      "lunch https://fr.example/wiki/%C3%89clipse_solaire",
      "lunch",
      "lunch",
      "lunch",
    ])
    keep_out(reader, each("éclipse", "c3 89clipse"))
    expect_one_topic(reader, "lunch 3", earliest: "bo")
  })
}

test "only a link is decoded, just once, and a bad escape hides nothing" with scenarios {
  with_server(() => {
    reader = reader_after([
      "lunch https://a.example/100%/%FFvile%20insult",
      "lunch https://a.example/vile%2520insult",
      "lunch vile%20insult",
      "lunch",
    ])

    keep_out(reader, "vile insult")
    expect_one_topic(reader, "lunch 3", earliest: "bo")
  })
}
