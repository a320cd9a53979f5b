# Rising Among Those You Follow

An HTTP posting service that tells each reader what the accounts they follow are suddenly talking
about. It shows up to five topics, each with a representative post and its earliest speaker. A
reader who was away can catch up on three days, and open any topic or story to read its posts.

## Running it

    stet build
    ADMIN_NAME=admin ADMIN_PASSWORD='a long admin password' tmp/main

It listens on `HOST` and `PORT` (127.0.0.1:8080), and keeps its data in the folder `DATA` (data/).
In another terminal, have a reader follow three members who have all just seen something:

    join() { curl -s 127.0.0.1:8080/join --json "{\"name\": \"$1\", \"password\": \"a long password\"}" | sed 's/.*"token":"\([^"]*\)".*/\1/'; }
    reader=$(join reader)
    for name in ann bo cy; do
      curl 127.0.0.1:8080/posts --oauth2-bearer "$(join $name)" --json '{"text": "A solar eclipse!", "audience": "public"}'
      curl -X PUT 127.0.0.1:8080/me/following/$name --oauth2-bearer "$reader"
    done
    curl 127.0.0.1:8080/topics --oauth2-bearer "$reader"

The reply has `topics`, strongest first. Each has its `phrase`, the `related` phrases that were
joined to it, how many `authors` used the phrase, its `usual_authors`, and two posts:
`representative` and `earliest`.

Topics last six hours. To catch up on a longer time, and then read the first story's posts:

    stories=$(curl -s '127.0.0.1:8080/catch-up?hours=48' --oauth2-bearer "$reader")
    first() { echo "$stories" | grep -o "\"$1\":\"[^\"]*" | head -1 | cut -d'"' -f4; }
    curl -G 127.0.0.1:8080/topic-posts --oauth2-bearer "$reader" \
      --data-urlencode "phrase=$(first phrase)" -d "start=$(first start)" -d "end=$(first end)"

The first reply has up to ten `stories`. Each has a topic's fields, its `peak_authors`, and the times
of its first and last posts as `start` and `end`. To open a topic, send its phrase alone.

To repost, send a post's `id` as `repost_of`, in place of `text`:

    curl 127.0.0.1:8080/posts --oauth2-bearer "$reader" --json "{\"repost_of\": \"$(first id)\", \"audience\": \"public\"}"

The reply is a post of your own with the same `text`, and an `original` that has the `id`, `author`
and `posted_at` of the post that you reposted.

Posts and phrases that an earlier release saved are converted as the server starts. That takes about
3 s for each million posts, and up to 40 s for each million that have to be split into words again, for
a link, a sign such as ™, katakana or İ. The longest posts with an encoded link take 2 to 5 minutes a
million. Posts that are several releases old may be split more than once. Going back to that release
then takes a backup.

## Routes
All but `/join`, `/login` and `/healthz` need a bearer token. A list has `items` and `next`, and takes
`?limit=` and `?from=`, which is the `next` of the page before.

| Route | What it does |
|-|-|
| `POST /join`, `POST /login` | Take a `name` and a `password`, and return a `token` |
| `POST /logout`, `DELETE /me` | End the session, or the account with its posts |
| `POST /posts` | Takes a `text` of up to 280 characters or else a `repost_of`, and an `audience` of `public` or `approved` |
| `GET`, `DELETE /posts/:id` | Read a post, or delete your own |
| `GET /members/:name/posts` | Lists a member's posts, newest first |
| `PUT`, `DELETE /me/:list/:name` | Edit your list `following`, `muted`, `blocked` or `approved` |
| `GET /me/:list`, `GET /me/followers` | Show one of those lists, or who follows you |
| `PUT`, `DELETE /muted-phrases/:phrase`, `GET /muted-phrases` | Keep posts with a phrase out of your topics |
| `GET /topics` | What's rising in your circle |
| `GET /catch-up?hours=` | The stories of the last 6 to 72 hours, or 24 if you don't say. 6 times a minute |
| `GET /topic-posts?phrase=&start=&end=` | Lists a topic's or a story's posts, oldest first. 60 pages a minute |
| `PUT`, `DELETE /suppressed-phrases/:phrase`, `GET /suppressed-phrases` | For moderators: keep posts with a phrase out of everyone's topics |
| `PUT`, `DELETE /moderators/:name` | For the admin: appoint or dismiss a moderator |

## How topics are found
1. **Phrases** are counted by their authors in the last six hours.
2. **What's usual** for a phrase is the most of these counts of its authors: yesterday's, that of a
   week ago, the middle one of this weekday two, three and four weeks ago, and the daily average over
   four weeks. A phrase is rising once it has three more authors than twice that. One of more than four
   words goes by the habits of its parts.
3. **A rising phrase joins a stronger topic** if most of its authors used it in that topic's posts.
   Each is shown with the words that all of its posts have around it, so a quotation appears whole.
4. **The representative post** is the one that shares most words with the topic's other authors.

Nothing is cached. For 300 accounts that post eight times a day, a request takes about 0.1 s. With
every quota used up for four weeks, it takes 9 s for 300 accounts and 50 s for 1,000, close to the
limit of 60 s. A busy circle that shares millions of phrases can pass a request's 2 GiB, and gets 507.
Phrases of more than four words add little to those times, unless a great many are rising at once, as
in a new circle that writes in Thai. Then a request takes about three times as long.
Posts are kept in memory. The longest English ones take about 1 KB each, or 1.5 KB with a link, and
other scripts can take several times that.

## How stories are found
1. **A look** has the topics of one time: now, an hour ago, and so on back to six hours short of
   `hours`. Its habits are counted back from then, but today's lists, deletions and suppressions decide
   which posts count.
2. **Each topic of each look is a draft.** It keeps taking in any post of those hours that has its
   phrase and is less than six hours from one that it has.
3. **Drafts are ranked** by their topic's authors less twice the usual, then by the later look, then by
   their order in it.
4. **A draft joins the first story** with which it shares posts by more than half of its own authors,
   or else becomes one. Joining only adds its phrase to `related`, unless that has three already, it's
   a run of the words of a phrase that the story has, or a related one is a run of its words.

A story's `usual_authors` and `peak_authors` are its topic's. Its `authors`, `representative` and
`earliest` come from all of its posts.

**Opening** lists every post that counts toward your topics and has the phrase, which needn't be
rising. `start` and `end` are written as `posted_at` is, and both are included. Without them, it covers
the last six hours. It gets 400 if the phrase has no words or is split by punctuation or a link, or if
a time is bad or alone, or `end` isn't 0 to 72 hours after `start`.

**A circle is too busy** if catching up takes over 60 s, which gets 504, or over 2 GiB, which gets 507.
There's never part of an answer, and fewer hours may still work. For 72 hours of the longest English
posts, expect that from about 45,000 posts a day, or 15,000 if the accounts copy each other. These
circles had posted for a month, 280 characters at a time unless it says otherwise. A page of posts took
under 0.3 s for all of them.

| Accounts | Posts a day each | 24 hours | 72 hours |
|-|-|-|-|
| 300 | 8, of 15 words | 0.2 s | 0.4 s |
| 300 | 8 | 0.6 s | 1.5 s |
| 300 | 8, each copied by two others | 1.4 s | 4.3 s |
| 300 | 8, in Chinese, where each letter is a word | 5 s | 13 s |
| 1,000 | 8 | 2.6 s | 7 s |
| 300 | 100 | 14 s | 37 s |
| 150 | 100, each copied by two others | 15 s | 49 s |
| 300 | 100, each copied by two others | 30 s | 507 |
| 1,000 | 100 | 504 | 507 |

## Reposts
A repost counts toward your quotas, and toward your followers' topics, habits and stories as your
saying those words when you reposted. They needn't follow the original's author. It has its `original`
wherever it's shown. Reposting a repost reposts its original, and deleting one leaves the rest alone.

**A repost never takes a post further than its author allowed.** It's only shown to those who may read
both it and its original, so it's hidden by a block between the reader and either member. Reposting a
post for approved readers gets 201, and reaches nobody new. Muting the original's author keeps a repost
out of your topics.

**A repost is only shown and counted while its reposter may read its original.** So it's hidden from
everyone by a block between those two members or a withdrawn approval, and comes back when that's
undone. It's hidden for good once the original is deleted or its author leaves. A hidden repost still
uses its reposter's quotas, and can only be deleted by its id.

**Reposted posts aren't joined just by what they share.** A post has a phrase of its own if some rising
phrase is, among the recent posts that count, only in that post and its reposts. A phrase that's in two
or more such posts gives way, and is neither a topic nor a related phrase, unless it still rises when
those posts and their reposts are left out. If it stays, it keeps all of its authors. So two reposted
posts about one event can be two topics, and unrelated ones are still joined by a phrase that rises
without them.

In the times and limits above, a repost is a copy of its original, and takes 1 to 2 µs more to read.
It's saved without the text. Once anyone has reposted, going back to an earlier release takes a backup.

## Links
A link begins at `http://` or `https://`, in any case and wherever that stands, and ends at its last
letter or digit before the next white space or the post's end. With no letter or digit after the
slashes, it's no link. For topics it's one word, shown in lower case, and no phrase runs into it, out
of it or across it. So one link from enough authors is a topic, and its pieces never are.

There are two limits. An address without `http://` or `https://` is ordinary text, so its pieces are
words. And two different links to one page are two words.

Muted and suppressed phrases are found inside links too, both as they were typed and with their `%XX`
escapes decoded, once, as UTF-8. So "éclipse" covers `https://fr.example/%C3%89clipse`. Nothing outside
a link is decoded, and a link is counted and shown with its escapes.

A phrase with a slash is refused, so **to mute or suppress a link,** leave out its `http://` or
`https://`, put a space for each slash, and percent-encode the result. For
`https://news.example/2027/cars?page=2`:

    curl -X PUT 127.0.0.1:8080/muted-phrases/news.example%202027%20cars%3Fpage=2 --oauth2-bearer "$reader"

A moderator does the same under `/suppressed-phrases`. That covers every post with those words in a
row, such as one with a longer link. If a link is over a phrase's 200 bytes, use a telling part of it.

## Limits
- A regular greeting still rises if it's reworded, as "happy friday folks" for "happy friday", or if
  it comes ten hours earlier in the day.
- Muting or suppressing "spoiler" misses "spoiler¹" and "①spoiler", and a blank letter such as U+3164
  joins two words into one.
- `ʼ` (U+02BC) is a letter and no apostrophe, so muting or suppressing "éclipse" misses "lʼéclipse".
- The apostrophe of "Lisbon's" is inside a word, so muting "s" covers it, as "t" covers "don't".
- Only English has a list of common words, so "de" or "の" can be a new circle's topic.
- Phrases are shown as they're compared, which misspells "σεισμός" as "σεισμόσ".
- No phrase begins or ends with a common English word, so "Will Smith" is shown as "smith", and "Me
  too" never rises.
- One reader's topics may take 2 GiB a request before it gets 507, as when 150 followed accounts copy
  each other at full quota, and 55 requests at once have taken 8 GB with 30 such accounts.
- Posts made of just two words in random order share a great many long phrases. Following 30 accounts
  that fill a day's quota with those makes a request take 6 s and 700 MB.

## What's proved, and what's only tested
The proofs assume that the library's store and sign-in work, and that no two members have one name.
Where a rule says that no post is missed, it also relies on the store giving all of an author's posts
from a time on, which is only tested. src/findings.stet has the main claims about topics,
src/recap.stet about stories, and src/listing.stet about opening them.

**Proved**
- **Reading.** A post for approved readers can only be read by them and its author, and no post can be
  read across a block. The compiler checks that there's no other way to read one.
- **Reposts.** A repost can only be read by someone who may also read its original, and only while
  that's stored, its author is a member and the reposter may read it. It then has the original's text
  and that member's name, in topics, stories and opened lists too.
- **Changing.** No route changes another member's posts, lists or muted phrases, except that a member
  who leaves is taken off everyone's lists. Only a moderator or the admin changes what's suppressed,
  and only the admin appoints or dismisses a moderator.
- **Which posts count.** A stored post counts toward a reader's topics and habits if all of these hold,
  and only then. None from the hours that matter is missed.
  - They may read it.
  - It's by a current member whom they follow and haven't muted.
  - It has no phrase that they've muted or that's suppressed.
  - If it's a repost, they haven't muted the original's author.
- **Counts.** A topic's count is the number of different authors of the recent posts that count and
  contain its phrase, as whole words of one clause. Its `representative` is one of those posts, and
  its `earliest` is the oldest of them.
- **Rising.** A topic has at least three more authors than twice its `usual_authors`. No phrase is in
  a reader's topics, even as a related one, if at least half as many of the circle used it yesterday,
  a week ago, or on this weekday in two of the three weeks before that. That's about the phrase as it's
  shown, so a greeting with a new word added can still rise.
- **Fragments.** A reader's topics never have both a phrase and a run of its words, if the two are in
  exactly the same posts.
- **Muting and suppression.** A muted or suppressed phrase is never in a reader's topics, by itself or
  as words of a longer phrase. It's found across punctuation, and inside a new post's links as they
  were typed. It has to begin with a word or just after an apostrophe, and end with a word.
- **Links.** Once a link has been found in a text, no phrase runs into it or out of it.
- **Opening.** The posts that are found for a phrase and two times are exactly those that count, contain
  it and lie between them, oldest first.
- **Stories.** Only posts that count go into a story or its habits. A story's posts are exactly those
  that count, contain its phrase and lie between its `start` and `end`. Its `authors` is the number of
  their different authors, and its `earliest` is the oldest.

**Only tested**
- That each route passes on its real caller, saves what was asked, and sends what was worked out. That
  includes saving a post's audience, a block, a mute, and which post is a repost's original.
- How text becomes words, in a post or in a muted or suppressed phrase: ignoring case and style, where a
  word or a clause ends, and decoding a link. Also finding all of each link, so that its pieces can't be
  topics. The proofs are about the words that were saved, and not how a phrase is written out for people.
- That every rising phrase is found: the proofs would allow a reply with no topics. Also the exact value
  of `usual_authors`, ranking, joining, which fragments and which phrases of reposted posts give way,
  how far a phrase is widened, and the choice of a representative.
- Which stories there are: the proofs would allow none. So the rules on rising, on fragments and on
  never showing a muted or suppressed phrase are proved for topics, and only tested for stories. A
  story's `related`, `usual_authors` and `peak_authors`, its length and its rank are only tested too.
- That a phrase which is sent as it was shown finds the same words, that a list has each post once with
  ties in the order saved, and how it's cut into pages.
- That nobody can tell from a reply that there's a post which they may not read, or whom and what
  another member has muted. The tests don't compare how long a reply takes. They also leave out
  writes in the same millisecond, where a gap between two posts' ids can show that something else
  was saved, though not what or by whom.
- That saved posts survive crashes, and that the upgrades give old posts the right words and pieces.
- The 200 bytes that a muted or suppressed phrase may take.
- That a phrase which an earlier release saved keeps out all that it did, is listed once, and can be
  lifted.

The tests compare the server with two plain models. One has follows, blocks, approvals and deletions,
and the other has long phrases with habits, links, spellings, muting and suppression, for both topics
and stories. Both have reposts. The tests also run 30,000 posts and 29,000 reposts through the built
program.

**Checked at run time:** the quotas, on every change, and that an original is no repost, each time
that a repost is read. The search for phrases of more than four words isn't proved, so proved code
counts each again before it's shown, and checks that it's rising.
