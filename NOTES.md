# Notes

## Open questions about the spec
None.

## Rules that must always hold
1. Nobody counts more than once toward a topic, however often they repeat it.
2. A post that I've muted, that was deleted or that I may not read changes nothing in my topics or
   their counts, even through a repost. Nor does a post by someone I don't follow, except that a
   repost counts as its reposter's saying those words, at the time that they reposted.
3. I'm never shown a phrase and its own fragment separately when the same posts support both.
4. A phrase that a moderator has suppressed is in nobody's topics, and only moderators decide that.
5. What my circle says every day or every week isn't shown to me as rising.
6. Only those I wrote a post for can read it, and nobody else can change my posts or my lists.
7. A piece of a link is never a topic, and never counts toward one or toward a habit.
8. A post with a muted or suppressed phrase stays out of my topics, even if the phrase is inside a
   link, encoded or not.
9. Whatever I muted, or a moderator suppressed, under an earlier release still keeps out every post
   that it kept out then.
10. Every topic or story that I'm shown opens. If nothing has changed since, the list begins with its
    `earliest`, and has exactly as many different authors as its `authors`.
11. A post that doesn't count toward my topics is never listed, and changes nothing in my stories.
12. A repost that I'm shown has exactly its original's text, and names the member who wrote it.
13. Nobody is shown a repost under my name that I can't see myself.

## Other rules
- A post is inaccessible if its author wrote it for the members they've approved and the reader isn't
  one, or if either of the two has blocked the other.
- A repost is inaccessible unless, at the time that they ask, the reader may read both it and its
  original, and its reposter may read the original too.
- Reposting a post that I may not read gets 404, as if there were none. A `text` or a `repost_of` that's
  null gets 400.
- A reader can mute an account, which also mutes everyone's reposts of what it wrote, or a phrase, which
  mutes every post that contains it.
- Every post that contains a suppressed phrase is left out of everyone's topics, but can still be
  read directly.
- "Recent" and "earliest" both cover the last six hours. Someone who used the phrase before that
  isn't the topic's earliest speaker.
- Regular events are the daily and weekly ones. Habits go back four weeks, so a monthly or a yearly
  greeting does rise.
- Anyone may follow anyone, which opens only their public posts. Approval is separate, covers old
  posts too, and ends when it's withdrawn. A block leaves follows and approvals in place, unused, so
  someone who is blocked is still listed as a follower.
- Muting only affects topics. A reader's own posts never count toward their topics, but their circle's
  reposts of them do.
- Phrases ignore case, styled letters and invisible characters, and are shown in lower case. Accents
  count, and so do endings: suppressing "insult" doesn't cover "insults".
- `İ`, and an `i` followed by U+0307, are compared and shown as a plain `i`. The dotless `ı` is a letter
  of its own.
- A phrase that an earlier release saved follows today's rules, and is lifted by typing it as it was
  first typed. If two on a list have become one phrase, it's listed once, with the earlier time and
  that one's moderator. It counts once toward the quota, and lifting it lifts both.
- Punctuation and emoji end a phrase, apart from hyphens, English quotation marks, `_`, `*`, `#` and
  `@`. A muted or suppressed phrase is found even across them. It needs a word, and may take 200
  bytes, either as it's typed or as it's compared. That leaves out spaces that nobody typed and any
  punctuation at its ends, and counts one byte for whatever was typed between two words.
- A muted or suppressed phrase begins with a word or just after an apostrophe, and ends where a word
  ends. So "éclipse" covers "l'éclipse", but "don" doesn't cover "don't". For topics, "l'éclipse" is
  one word.
- An emoji such as ℹ️ or 1️⃣ is no word, and nor is a sign for several characters, such as ™ or ½. In a
  topic's link it's shown as U+FFFD. A muted or suppressed phrase is also found with such signs
  spelled out, so "insult" covers "ℹ️nsult".
- A link is found and shown with case, styled letters and invisible characters ignored, as any word
  is. It keeps the accents on its last letter.
- When a link is decoded, bytes that aren't UTF-8 are punctuation, and a `%` without two hex digits
  stays as it is. An escape in styled characters, such as `％２０`, is decoded too.
- A link cuts off a word that it's typed against. So muting or suppressing "insult" covers
  "insulthttps://a.example", where it could otherwise be a topic, and "ℹ️nsulthttps://a.example" too.
- A fragment is a run of whole words. So "rain" is no fragment of "Ukraine", or of a link that spells
  it out, and both can be shown for the same posts.
- In scripts that have no spaces, such as Chinese and Thai, each letter counts as a word.
- Outside a link, a run of katakana is a word by itself, whatever stands beside it, and `ー` counts as
  katakana. So "ネタバレOK" is shown as "ネタバレ ok".
- A past day runs from 15 hours before this time of day to 9 hours after it. So posts from 6 to 15
  hours ago are neither recent nor part of a habit. Nor are any that are dated in the future.
- Topics are ranked by their authors less twice the usual, then by more words up to four, then
  alphabetically. A longer phrase is ranked as the first, in that order, of its parts of up to four
  words that are in just the same posts, or as four words if it has none. So words after the fourth
  don't count, and "state of the union address" ranks as "union address" if others say the rest.
- A topic has up to three related phrases. Its count and its two posts come from its main phrase alone.
- A fragment gives way to a longer phrase, of any length, that has three quarters of its authors, is
  rising and hasn't given way itself. A single word also gives way if it only rises inside two phrases
  that have no other word in common.
- If each short part of a phrase of more than four words is in other posts too, that phrase is only
  shown when a part has given way to it, or when all of them have given way to other short phrases or
  by README.md's rule on reposted posts.
- Whether a phrase rises without some reposted posts is judged by its whole habit, even if earlier
  reposts of them are part of that. It's judged first, so no fragment gives way to a phrase that fails.
- A phrase is shown as the longest one around it that all of its posts have, by words and then
  alphabetically.
- For a phrase of more than four words, `usual_authors` is that of the part by which it was found. It
  rises if it would with the least usual of its parts.
- Stories are in the order of the drafts that began them. One phrase can be related to several.
- A phrase that's opened may have punctuation around it, and be of any length that fits in a request.
  Its times may be in any form of RFC 3339. An empty `hours`, `start` or `end` is a bad one.
- A link that's opened is looked for just as it was sent, and only read as a post's text if that finds
  nothing. The two differ for a few that are shown, such as one that was typed with "e´".
- A request that gets 400 uses up none of a reader's catch-ups or pages.
- A member may keep 100 posts from any 24 hours and 100,000 in all, follow 1,000 members, have 50,000
  on all their lists, and mute 1,000 phrases. 10,000 phrases may be suppressed. Past a quota, the
  reply is 409. A reader may ask for topics 60 times a minute.
- A name can't be an email address. Ten minutes after logging in, deleting an account takes its
  `password`. What a moderator suppressed stays so after they leave.
