// Decodes the %XX escapes in a text's links, so that they can't hide a muted or suppressed phrase.
part of wording

const escape_size = 3

// Only a link keeps a %.
pub fn Wording.may_have_escapes(self) -> Bool { @text.has('%') }

// Bytes that aren't UTF-8 become U+FFFD, which is punctuation.
fn with_links_decoded(typed: Str) -> Text {
  var decoded = List<u8>()
  for run in cut_after_spaces(typed) {
    var at = 0, is_in_link = false
    while at < run.size {
      next = run.bytes[at..].first_items(escape_size)
      if run[at] == '%' and next.percent_decode() is some(byte) {
        // An escape ends with a letter or a digit, so every one after a link's start is inside it.
        is_in_link = is_in_link or has_link(run.bytes[..at + next.size].utf8_lossy())
        decoded.extend(if is_in_link { byte[..] } else { next })
        at += next.size
      } else {
        decoded.push(run[at])
        at += 1
      }
    }
  }

  decoded.utf8_lossy()
}

fn has_link(run: Str) -> Bool { find_link(folded_chars(run)) is not none }
