# Notes

## Open questions about the spec
None.

## Rules that must always hold
1. Nobody counts more than once toward a topic, however often they repeat it.
2. A post that I've muted, that was deleted or that I may not read changes nothing in my topics or
   their counts, even through a repost. Nor does a post by someone I don't follow, except that a
   repost counts as its reposter's saying those words, at the time that they reposted.
3. I'm never shown a phrase and its own fragment separately when the same posts support both.
4. A phrase that a moderator has suppressed is in nobody's topics, and only moderators decide that.
5. What my circle says every day or every week isn't shown to me as rising.
6. Only those I wrote a post for can read it, and nobody else can change my posts or my lists.
7. A piece of a link is never a topic, and never counts toward one or toward a habit.
8. A post with a muted or suppressed phrase stays out of my topics, even if the phrase is inside a
   link, encoded or not.
9. Whatever I muted, or a moderator suppressed, under an earlier release still keeps out every post
   that it kept out then.
10. Every topic or story that I'm shown opens. If nothing has changed since, the list begins with its
    `earliest`, and has exactly as many different authors as its `authors`.
11. A post that doesn't count toward my topics is never listed, and changes nothing in my stories.
12. A repost that I'm shown has exactly its original's text, and names the member who wrote it.
13. Nobody is shown a repost under my name that I can't see myself.

## Other rules

### Members and reposts
- Anyone may follow anyone, which opens only their public posts. Approval is separate, covers old posts
  too, and ends when it's withdrawn. A block works both ways, and leaves follows and approvals on their
  lists, unused.
- Muting and suppression don't stop a post from being read directly. A reader's own posts never count
  for them, but their circle's reposts of them do.
- A hidden repost comes back when the block or the withdrawal is undone. Meanwhile, or if its original
  is gone, it still uses its reposter's quotas, and can only be deleted by its id. Deleting a repost
  leaves the others alone.
- A name can't be an email address. Ten minutes after logging in, deleting an account takes its
  `password`. What a moderator suppressed stays so after they leave.

### Words
- Words and links ignore case, styled letters and invisible characters, and are shown in lower case.
  Accents and endings count. `İ`, and an `i` followed by U+0307, are a plain `i`, but the dotless `ı` is
  a letter of its own.
- A phrase is whole words of one clause, so "rain" is no fragment of "Ukraine" or of a link. Punctuation
  and emoji end a clause, apart from hyphens, English quotation marks, `_`, `*`, `#` and `@`.
  "L'éclipse" is one word. An emoji such as ℹ️ or 1️⃣, or a sign for several characters such as ™ or ½, is
  no word, and in a link it's shown as U+FFFD.
- In scripts that have no spaces, such as Chinese and Thai, each letter is a word. Outside a link, a run
  of katakana, with any `ー`, is a word whatever stands beside it, so "ネタバレOK" is shown as "ネタバレ ok".
- A link begins at `http://` or `https://`, even inside a word, which it cuts off. It ends at its last
  letter or digit before any white space, with that letter's accents, and needs one after the slashes.
  It's counted and shown with its escapes.

### Muted and suppressed phrases
- One begins with a word or just after an apostrophe, and ends where a word ends. So "éclipse" covers
  "l'éclipse", but "don" doesn't cover "don't". It's also found with signs spelled out and with a link
  cut off, so "insult" covers "ℹ️nsult", "insulthttps://a.example" and the two together.
- A link's `%XX` escapes are decoded for it, once and as UTF-8, even in styled characters such as `％２０`.
  Bytes that aren't UTF-8 are punctuation, and a `%` without two hex digits stays. Nothing outside a
  link is decoded.
- One needs a word, and may take 200 bytes, either as it's typed or as it's compared. That leaves out
  spaces that nobody typed and any punctuation at its ends, and counts one byte for whatever was typed
  between two words.
- One that an earlier release saved follows today's rules, and is lifted by typing it as it was first
  typed. If two on a list have become one, it's listed, counted and lifted as one, with the earlier time
  and that one's moderator.

### Topics
A phrase is *long* if it has more than four words, and its *parts* are its runs of up to four. The
first five of these rules are applied in order.
- **Rising.** A past day runs from 15 hours before this time of day to 9 hours after it. So posts from 6
  to 15 hours ago are neither recent nor part of a habit, and nor are any dated in the future. A long
  phrase rises if it would with the least usual of its parts, and its `usual_authors` is that of the
  part by which it was found.
- **Bridges.** A post has a phrase of its own if some rising phrase is, among the recent posts that
  count, only in that post and its reposts. A phrase that's in two or more such posts is left out,
  unless it still rises without them and their reposts, and then it keeps all of its authors. It's
  judged by its whole habit, even if earlier reposts of them are part of that.
- **Fragments.** A fragment gives way to a longer rising phrase that has three quarters of its authors
  and hasn't given way itself. A single word also gives way if it only rises inside two phrases that
  have no other word in common. If each part of a long phrase is in other posts too, that phrase is only
  shown when a part has given way to it, or when all of them are bridges or gave way to short phrases.
- **Ranking.** Phrases go by their authors less twice the usual, then by more words up to four, then
  alphabetically. A long one ranks as the first, in that order, of its parts that are in just the same
  posts, or as four words if it has none. So "state of the union address" ranks as "union address" if
  others say the rest.
- **Widening.** A phrase is shown as the longest one around it that all of its posts have, by words and
  then alphabetically.
- A topic's count and its two posts come from its main phrase alone, and from the last six hours.

### Stories
- A *look* has the topics of one time: now, an hour ago, and so on back to six hours short of `hours`.
  Its habits are counted back from then, but today's lists, deletions and suppressions decide which
  posts count.
- Each topic of each look is a *draft*. It keeps taking in any post of those hours that has its phrase
  and is less than six hours from one that it has. Drafts are ranked by their topic's authors less twice
  the usual, then by the later look, then by their order in it.
- A draft joins the first story with which it shares posts by more than half of its own authors, or else
  becomes the next story, with its topic's `usual_authors`. Its `representative` is chosen from all of
  its posts.
- Joining only adds the draft's phrase to `related`, unless that has three already, it's a run of the
  words of a phrase that the story has, or a related one is a run of its words. One phrase can be
  related to several stories.

### Requests
- Reposting a post that I may not read gets 404, as if there were none. A public repost of one for
  approved readers gets 201. A `text` or a `repost_of` that's null gets 400.
- A phrase that's opened may have punctuation around it, and be of any length that fits in a request. It
  gets 400 if it has no words, or is split by punctuation or a link. A link is looked for just as it was
  sent, and only read as a post's text if that finds nothing, since one typed with "e´" reads back
  differently.
- `start` and `end` go together, in any form of RFC 3339, and `end` is 0 to 72 hours after `start`.
  Anything else gets 400, as does an empty `hours`, `start` or `end`. A request that gets 400 uses up
  none of a reader's catch-ups or pages.
