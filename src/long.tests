// A fragment gives way to a longer phrase, however many words that has.
import server/scenarios
import ./scenes { followed_by, post, reader_after, stories_in_full, topics_in_full, with_server }

const address = "state of the union address"

test "a fragment gives way to a phrase of five words that has three quarters of its authors"
    with scenarios {
  with_server(() => {
    reader = reader_after([address, address, address, "state of the union"])
    expect topics_in_full(reader) == ["{address} 3"] and stories_in_full(reader) == ["{address} 3"]
    _ = post(followed_by(reader, "ed"), "state of the union")
    expect topics_in_full(reader) == ["state of the union + {address} 5"]
  })
}
