import server/scenarios { kill, start }
import ./scenes { delete, each_list, log_in, put, reader_after, sign_up, topics_of, with_server }
import ./scraps { chars_with, Scrap, typed_from }

test "a topic of 198 bytes in a script without spaces can be suppressed or muted" with scenarios {
  cats = "猫".repeat(66)
  with_server(() => {
    (reader, admin) = (reader_after(List.filled(3, cats[..])), log_in("admin"))
    expect topics_of(reader) == ["{cats} 3"]
    put(admin, "/suppressed-phrases/{cats.percent_encode()}")
    expect topics_of(reader) == []
    kill()
    start([])
    expect topics_of(reader) == []

    delete(admin, "/suppressed-phrases/{cats.percent_encode()}")
    expect topics_of(reader) == ["{cats} 3"]
    put(reader, "/muted-phrases/{cats.percent_encode()}")
    expect topics_of(reader) == []
  })
}

test "spaces that nobody typed don't count toward a phrase's 200 bytes" with scenarios {
  with_server(() => {
    (keeper, list) = each_list(sign_up("reader"))
    for phrase in ["猫".repeat(51), "ก".repeat(51), "あ".repeat(51), "{"a".repeat(198)}'s"] {
      put(keeper, "{list}/{phrase.percent_encode()}")
    }

    for phrase in ["猫".repeat(67), "a".repeat(201), "{"猫 ".repeat(50)}a"] {
      expect keeper.put("{list}/{phrase.percent_encode()}", "").status() == 400
    }
  })
}

fn is_accepted(phrase: Str) -> Bool {
  _ = key_for(phrase) catch _ { return false }
  true
}

test "200 bytes of any letter are accepted as a phrase" {
  set_time_limit(120s)
  refused = chars_with("Letter").filter(char => {
    not Wording("{char}").text.is_empty()
      and not is_accepted("{char}".repeat(200 / char.utf8_size()))
  })

  expect refused == []
}

test "200 bytes of anything are accepted as a phrase, if they have a word" (scraps: List<Scrap>) {
  expect is_accepted("x {typed_from(scraps).repeat(200)}".first_bytes(200))
}

// Folding leaves these as long as they were typed.
table Unfolded | typed: Str {
  latin        | "e"
  han          | "地"
  thai         | "ก\u{e48}"
  katakana     | "ア"
  possessive   | "e's地"
  spaced       | "e e"
  hyphenated   | "地-地"
}

type Unfoldeds = List<Unfolded> where it.size <= 25

test "a phrase's limit falls at 200 typed bytes, apart from any punctuation around them" (
  parts: Unfoldeds,
) {
  (end, around) = (parts.map(each => each.typed).join(""), each("", "!", " "))
  phrase = "x".repeat(200 - end.size) + end
  expect is_accepted("{around}{phrase}{around}") and not is_accepted("{around}x{phrase}{around}")
}
