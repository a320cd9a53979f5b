// Proves that a phrase with a slash is one whole link, and nothing more.
part of wording

// Whether the word begins with this many of the link's characters, at a byte each.
spec fn has_copied(word: Str, link: [Char], count: Int) -> Bool {
  count <= word.size and every at in 0..count { Int(word[at]) == Int(link[at]) }
}

spec fn has_scheme(chars: [Char]) -> Bool {
  chars.first_items(7) == ['h', 't', 't', 'p', ':', '/', '/']
    or chars.first_items(8) == ['h', 't', 't', 'p', 's', ':', '/', '/']
}

spec fn is_prose_or_link(part: [u8]) -> Bool { not part.has('/') or is_one_link(part) }

// Whether these bytes are a link, in a clause of its own.
spec fn is_link_clause(text: [u8], start: Int, end: Int) -> Bool {
  0 <= start <= end <= text.size
    and (start == 0 or text[start - 1] == '\n')
    and (end == text.size or text[end] == '\n')
    and is_one_link(text[start..end])
}

spec fn is_in_link(text: [u8], at: Int) -> Bool {
  any start in 0..=at {
    any end in at + 1..=text.size { is_link_clause(text, start, end) }
  }
}

spec fn has_links_apart(text: [u8]) -> Bool {
  every at, byte in text {
    if byte == '/' { is_in_link(text, at) }
  }
}

proof fn joining_keeps_links_apart(parts: [[u8]]) {
  require every part in parts { is_prose_or_link(part) }
  decreases parts.size
  claim has_links_apart(parts.join("\n"))

  last = parts.last() else return
  text = parts.join("\n")
  joining_keeps_links_apart(parts[..parts.size - 1])
  prove if last.has('/') { is_link_clause(text, text.size - last.size, text.size) }
}

proof fn a_slash_is_one_link(wording: Wording) {
  require has_links_apart(wording.text)
  claim every phrase: Text {
    if wording.says(phrase) and phrase.has('/') { is_one_link(phrase) }
  }
}
