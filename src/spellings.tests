// Muted and suppressed phrases are found in the ways that people and browsers spell them.
import server/scenarios { TestClient }
import ./scenes { keep_out, reader_after, topics_of, with_server }

fn expect_one_topic(reader: TestClient, topic: Str, earliest: Str) {
  expect topics_of(reader) == [Text(topic)]
  reply = reader.get("/topics")
  expect reply.json_at("topics.0.related") == "[]"
  expect reply.text_at("topics.0.earliest.author") == earliest
}

const french_lunch = ["lunch, j'ai vu l’éclipse d'été", "lunch", "lunch", "lunch"]

test "an unwanted phrase may begin after an apostrophe" with scenarios {
  with_server(() => {
    reader = reader_after(french_lunch)
    keep_out(reader, each("éclipse", "éclipse d'été", "été", "vu l'éclipse"))
    expect_one_topic(reader, "lunch 3", earliest: "bo")
  })
}

test "it can't begin elsewhere in a word, or skip what's before an apostrophe" with scenarios {
  with_server(() => {
    reader = reader_after(french_lunch)
    keep_out(reader, each("clipse", "vu éclipse"))
    expect_one_topic(reader, "lunch 4", earliest: "ann")
  })
}

test "nor can it end at an apostrophe" with scenarios {
  with_server(() => {
    reader = reader_after(List.filled(3, "don't panic"))
    keep_out(reader, "don")
    expect_one_topic(reader, "panic 3", earliest: "ann")
  })
}

test "for topics, a word with an apostrophe is still one word" with scenarios {
  with_server(() => {
    reader = reader_after(["éclipse", "L'éclipse totale", "l’éclipse totale", "l'éclipse totale"])
    expect_one_topic(reader, "l'éclipse totale 3", earliest: "bo")
    keep_out(reader, "éclipse")
    expect topics_of(reader) == []
  })
}
