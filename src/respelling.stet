// Brings up to date the words that a release saved before İ was folded and katakana was set apart.
// Both rules can be applied to saved words, so there's no need to know how those were typed.
part of wording

// Returns a saved phrase as it would be saved today.
pub fn respelled(phrase: Str) -> Text { with_katakana_apart(with_plain_i(phrase)) }

// Whether those two rules may change a saved wording.
pub fn Wording.may_be_respelled(self) -> Bool { @text.contains(dot_above) or has_katakana(@text) }
