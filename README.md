# Rising Among Those You Follow

This is an HTTP posting service that tells each reader what the accounts they follow are suddenly
talking about. It compares their last six hours of posts with their usual habits, and shows up to
five topics, each with a representative post and its earliest speaker. A reader who was away can
catch up on three days of stories, and open any topic or story to read its posts.

## Try it

Build the server and start it:

    stet build
    ADMIN_NAME=admin ADMIN_PASSWORD='a long admin password' tmp/main

In another terminal, have a reader follow three members who have all just seen something:

    join() { curl -s 127.0.0.1:8080/join --json "{\"name\": \"$1\", \"password\": \"a long password\"}" | sed 's/.*"token":"\([^"]*\)".*/\1/'; }
    reader=$(join reader)
    for name in ann bo cy; do
      curl -s -o /dev/null 127.0.0.1:8080/posts --oauth2-bearer "$(join $name)" --json '{"text": "A solar eclipse!", "audience": "public"}'
      curl -s -X PUT 127.0.0.1:8080/me/following/$name --oauth2-bearer "$reader"
    done
    curl -s 127.0.0.1:8080/topics --oauth2-bearer "$reader"

The reply is this, on one line and with ids and times of its own:

    {"topics": [{
      "phrase": "solar eclipse", "related": [], "authors": 3, "usual_authors": 0,
      "representative": {"id": "0664a1bccb671838dec2b5ad8f80b60d", "author": "ann",
        "posted_at": "2027-01-09T11:54:40.223Z", "text": "A solar eclipse!"},
      "earliest": {"id": "0664a1bccb671838dec2b5ad8f80b60d", "author": "ann",
        "posted_at": "2027-01-09T11:54:40.223Z", "text": "A solar eclipse!"}
    }]}

To list that topic's three posts, and to catch up on two days:

    curl -s '127.0.0.1:8080/topic-posts?phrase=solar+eclipse' --oauth2-bearer "$reader"
    curl -s '127.0.0.1:8080/catch-up?hours=48' --oauth2-bearer "$reader"

## What's proved, and what's only tested

The proofs assume that the library's store and sign-in work, and that no two members have one name.

**These rules are proved.**
- A post for approved readers can only be read by them and its author, and no post can be read across
  a block. The compiler checks that there's no other way to read one.
- A repost can only be read while its original is stored, that post's author is a member, and both the
  reader and the reposter may read it. It has the original's text and names its author.
- No route changes another member's posts, lists or muted phrases, except to take a member who leaves
  off everyone's lists. Only a moderator or the admin changes what's suppressed, and only the admin
  appoints or dismisses a moderator.
- A post *counts* for a reader exactly when they may read it, it's by a current member whom they
  follow, they've muted neither that member nor its original's author, and it has no phrase that
  they've muted or that's suppressed. Topics, stories and habits are made of those posts alone, and
  topics miss none from the hours that matter.
- A topic's `authors` is the number of different authors of the recent posts that count and contain its
  phrase. Its `representative` is one of those posts, and its `earliest` is the oldest.
- A topic has at least three more authors than twice its `usual_authors`. No phrase is shown in it if
  at least half as many of the circle used that whole phrase yesterday, a week ago, or on this weekday
  in two of the three weeks before that.
- A reader's topics never have both a phrase and a run of its words that are in exactly the same posts.
- A muted or suppressed phrase is never in a reader's topics, even as words of a longer one. It's found
  across punctuation, and inside a new post's links as they were typed.
- Once a link has been found in a text, no phrase runs into it or out of it.
- The posts of a story, and those that are found for a phrase and two times, are exactly those that
  count, contain the phrase and lie between the times. They're listed oldest first. A story's `authors`
  and `earliest` come from those posts, as a topic's do.

**These things are only tested.**
- Each route passes on its real caller, saves what was asked, and sends what was worked out.
- The store gives all of an author's posts from a time on. The proofs that no post is missed rely on it.
- Text becomes the right words, which includes finding and decoding links and limiting a phrase's size.
  A phrase is written out properly, and finds the same words when it's sent back.
- Every rising phrase and every story is found, since the proofs would allow an empty reply. The same
  goes for the value of `usual_authors` and `peak_authors`, which phrases give way, widening, ranking,
  joining, a story's length, and the choice of a representative.
- Stories keep the rules above on rising, on fragments and on unwanted phrases, which are only proved
  for topics.
- A list has each post once, with ties in the order saved, however it's cut into pages.
- No reply reveals a post that its reader may not read, or whom and what another member has muted. The
  tests leave out timing, and writes in one millisecond, where a gap in ids can show that something was
  saved.
- Saved posts survive crashes, and the posts and phrases that earlier releases saved still work.

**Three things are checked as it runs:** the quotas, that an original is never a repost, and the count
of each phrase of more than four words, which proved code works out again before it's shown.

## Routes

All but `/join`, `/login` and `/healthz` need a bearer token. A list has `items` and `next`, and takes
`?limit=` and `?from=`, which is the `next` of the page before.

| Route | What it does |
|-|-|
| `POST /join`, `POST /login` | Take a `name` and a `password`, and return a `token` |
| `POST /logout`, `DELETE /me` | End the session, or the account with its posts |
| `POST /posts` | Takes a `text` of up to 280 characters or a post's id as `repost_of`, and an `audience` of `public` or `approved` |
| `GET`, `DELETE /posts/:id` | Read a post, or delete your own |
| `GET /members/:name/posts` | Lists a member's posts, newest first |
| `PUT`, `DELETE /me/:list/:name` | Edit your list `following`, `muted`, `blocked` or `approved` |
| `GET /me/:list`, `GET /me/followers` | Show one of those lists, or who follows you |
| `PUT`, `DELETE /muted-phrases/:phrase`, `GET /muted-phrases` | Keep posts with a phrase out of your topics |
| `GET /topics` | Shows what's rising in your circle, strongest first |
| `GET /catch-up?hours=` | Shows up to ten `stories` of the last 6 to 72 hours, or 24 if you don't say |
| `GET /topic-posts?phrase=&start=&end=` | Lists the posts that count and have a phrase, which needn't be rising |
| `PUT`, `DELETE /suppressed-phrases/:phrase`, `GET /suppressed-phrases` | Let moderators keep posts with a phrase out of everyone's topics |
| `PUT`, `DELETE /moderators/:name` | Let the admin appoint or dismiss a moderator |

**A topic** is a phrase that's rising. What's usual for a phrase is the greatest of four counts of its
authors: yesterday's, that of a week ago, the middle one of this weekday two, three and four weeks ago,
and the daily average over four weeks. A rising phrase joins a stronger topic, as one of up to three
`related` phrases, if most of its authors used it in that topic's posts. The representative post shares
most words with the topic's other authors.

**A story** is a topic of one of the past hours, with the later and earlier posts that carry it on. It
has a topic's fields, the `peak_authors` that its topic had, and the times of its first and last posts
as `start` and `end`. To open it, send those with its phrase. Both ends are included, and without them
the list covers the last six hours.

**A repost** is a post of your own, with the same `text` and an `original` that has the `id`, `author`
and `posted_at` of what you reposted. It counts as your saying those words at that time, even for
followers who don't follow their author. Reposting a repost reposts its original.

**A link** is one word that no phrase runs across, so it can be a topic and its pieces can't. A phrase
with a slash is refused, so to mute or suppress a link, leave out its scheme, put a space for each slash,
and percent-encode the result. If it's over 200 bytes, use a telling part. This covers
`https://news.example/2027/cars?page=2`, and any other post with those words in a row:

    curl -X PUT 127.0.0.1:8080/muted-phrases/news.example%202027%20cars%3Fpage=2 --oauth2-bearer "$reader"

NOTES.md has the finer rules.

## Limits

- A member may keep 100 posts or reposts from any 24 hours and 100,000 in all, follow 1,000 members,
  have 50,000 on all their lists, and mute 1,000 phrases. 10,000 phrases may be suppressed. Past a
  quota, the reply is 409.
- Each minute, a reader may ask for topics 60 times, open 60 pages and catch up 6 times.
- A regular greeting still rises if it's reworded, as "happy friday folks" for "happy friday", if it
  comes ten hours earlier in the day, or if it's monthly or yearly.
- Muting or suppressing "insult" misses "ℹ️nsult™", where one sign is a letter and the other isn't.
  Likewise "spoiler" misses "spoiler¹" and "①spoiler", and "éclipse" misses "lʼéclipse", since U+02BC is
  a letter. A blank letter such as U+3164 joins two words into one.
- Muting "s" covers "Lisbon's", and "t" covers "don't".
- No phrase begins or ends with a common English word, so "Will Smith" is shown as "smith", and "Me too"
  never rises. Other languages have no such list, so "de" or "の" can be a new circle's topic.
- Phrases are shown as they're compared, which misspells "σεισμός" as "σεισμόσ".
- An address without `http://` or `https://` is ordinary text, and two links to one page are two words.

## Running a server

It listens on `HOST` and `PORT` (127.0.0.1:8080), and keeps its data in the folder `DATA` (data/).

**Memory.** Posts are kept in memory. The longest English ones take about 1 KB each, or 1.5 KB with a
link, and other scripts can take several times that. Requests take more: 55 at once have taken 8 GB, for
30 followed accounts that copy each other at full quota.

**Time.** Nothing is cached. A request that takes over 60 s gets 504, and one that takes over 2 GiB gets
507. There's never part of an answer, but fewer hours may still work. These circles had posted for a
month, 280 characters at a time unless it says otherwise. A repost costs about as much as a copy, and a
page of posts took under 0.3 s.

| Accounts | Posts a day each | Topics | 24 hours | 72 hours |
|-|-|-|-|-|
| 300 | 8, of 15 words | 0.1 s | 0.2 s | 0.4 s |
| 300 | 8 | | 0.6 s | 1.5 s |
| 300 | 8, each copied by two others | | 1.4 s | 4.3 s |
| 300 | 8, in Chinese | | 5 s | 13 s |
| 1,000 | 8 | | 2.6 s | 7 s |
| 300 | 100 | 9 s | 14 s | 37 s |
| 150 | 100, each copied by two others | | 15 s | 49 s |
| 300 | 100, each copied by two others | | 30 s | 507 |
| 1,000 | 100 | 50 s | 504 | 507 |

Topics can get 507 too, as when 150 followed accounts copy each other at full quota. A request takes
about three times as long if a great many long phrases are rising, as in a new circle that writes in
Thai. Thirty accounts that fill a day's quota with two words in random order make it take 6 s and 700 MB.

**Upgrades.** What an earlier release saved is converted as the server starts, and going back then takes
a backup. So does going back to before reposts, once anyone has reposted. A million posts take about
3 s, or up to 40 s if they have a link, a sign such as ™, katakana or İ, and 2 to 5 minutes if they're
long and have encoded links. Posts that are several releases old may be converted more than once.

## Reading the code

Start with src/topics_route.stet. Its `find_topics` has the main claims, and calls these in turn:

1. circle.stet reads the posts that count, through access.stet and screen.stet.
2. survey.stet finds their shared phrases (phrases.stet) and compares them with habits.stet.
3. ranking.stet chooses among those that rise, and topics.stet joins them into topics.

catch_up_route.stet does that for each past hour (looks.stet), and stories.stet joins the results.
wording.stet turns text into words, state.stet has the stored data, and main.stet lists the routes.

Run `stet prove`, and then `stet test --scripts`. The tests compare the server with two plain models,
in model.tests and plain.tests, which must share no code with it. Their helpers are in scenes.tests,
samples.tests and scraps.tests, and test/run.stet puts 59,000 posts through the built program.
