// Finds the emoji and symbols that folding would spell out, such as ™ as "tm". Their letters would
// join the word beside them, and so hide it from topics and from muting.
part of wording

// How signs are read. Topics only take them as punctuation, so "Game™" has the word "game". A post
// is searched both ways, so that "ℹ️nsult" doesn't hide "insult".
pub type Signs = as_punctuation | as_letters

fn Signs.applied_to(self, typed: Str) -> Text {
  match self {
    :as_punctuation => with_plain_signs(typed)
    :as_letters => typed  // Folding will spell them out.
  }
}

// Any symbol would do, so long as folding leaves it alone.
const plain_sign = '\u{fffd}'

const as_emoji = '\u{fe0f}'
const keycap = '\u{20e3}'

pub fn has_signs(typed: Str) -> Bool { with_plain_signs(typed) != typed }

fn with_plain_signs(typed: Str) -> Text {
  chars = typed.char_list()
  var plain = ""
  for at, char in chars {
    plain.push_char(if is_sign(char, chars[at + 1..]) { plain_sign } else { char })
  }

  plain
}

// A symbol that stands for one letter or digit, such as Ⓢ or ₂, is only a style of it.
fn is_sign(char: Char, following: [Char]) -> Bool {
  match char {
    '0'..='9' => following.first() == some(keycap) or following.first_items(2) == [as_emoji, keycap]
    'Ⓜ' => following.first() == some(as_emoji)
    'ℹ' | '㊗' | '㊙' | '🈂' | '🈚' | '🈯' | '🈲'..='🈺' | '🉐' | '🉑' => true  // These are emoji.
    'ﷺ' | 'ﷻ' => true  // Unicode calls these letters, but each is several words.
    else => Int(char) > 127 and not is_letter_or_number(char) and is_abbreviation(char)
  }
}

fn is_abbreviation(symbol: Char) -> Bool {
  spelled = unicode.nfkc("{symbol}").char_list()
  spelled.size > 1 and spelled.any(char => is_letter_or_number(char))
}
