# Reviews

A ticket has since dealt with all that these two reviews found. README.md and NOTES.md say what holds
today.

## 2027-01-09, second review, of 20de82b
This looked where the review below didn't. Three small bugs. I found
no lost data, leak, panic or wrong count. Each reader here follows everyone who posts or reposts, but
not zed.

### Bug 1: a muted or suppressed word gets through if it has a sign and is typed against a link
- **Input.** On the build of 2b05318, three members each post `Squid Game™https://a.example/1`, and the
  reader mutes "Squid Game™", or the admin suppresses it. There are no topics. Start today's build on
  that data.
- **Right answer.** Still no topics, by rule 9 of NOTES.md: it keeps out every post that it kept out then.
- **What happened.** The topic is "squid game", with 3 authors. The phrase is still on its list.
- **It needs no upgrade.** With "insult" suppressed, three posts of `ℹ️nsulthttps://a.example/1` make the
  link a topic, with "nsult" related. NOTES.md says that "insult" covers "ℹ️nsult" and
  "insulthttps://a.example", and each of those alone is kept out.

### Bug 2: a fragment doesn't give way to a phrase of five words
- **Input.** Three members post `state of the union address`, and a fourth `state of the union`.
- **Right answer.** The topic "state of the union address", with 3 authors. NOTES.md says that "a
  fragment gives way to a longer phrase that has three quarters of its authors", with no limit on length.
- **What happened.** The topic is "state of the union", with 4 authors, and the longer phrase is related.
  `rail strike vote` does give way to `rail strike vote today`.

### Bug 3: words after the fourth don't count in the ranking, so the wrong topic can be left out
- **Input.** Three members each post `big harbour fire tonight`, `city council budget vote`,
  `dock road closed early`, `east bridge opens today`, `free museum entry sunday` and
  `rail workers vote tomorrow on national strike`.
- **Right answer.** The last comes first, since NOTES.md ranks a tie "by more words, then alphabetically".
- **What happened.** `/topics` and `/catch-up` have the other five. With only the first and the last,
  `/topics` has the longer one second.

### For the owner to decide
1. **Two unrelated posts that are reposted become one topic, and one of them can vanish.** Six members
   repost zed's `The harbour caught fire last night. Two boats sank, nobody was hurt, and the ferry is
   cancelled.` Five others repost his `Our team won the cup last night!` The only topic, and the only
   story, is "last night", with 11 authors. Its related phrases and both of its posts are about the
   fire. The cup is a topic by itself, but here it's nowhere in the reply, though four places are free.
   It's the same if two of the circle said "last night" every day for four weeks. Likewise,
   `BREAKING: harbour fire` and `BREAKING: rail strike` are one topic, "breaking". This follows
   README.md's rule on joining, but reposts make it easy to meet, and I'd look at it before the bugs.
2. **Ordinary spellings get past a suppressed phrase.** "world cup" misses `#WorldCup`, "izmir" misses
   `İzmir'de`, "ırmak" misses `IRMAK`, "σεισμός" misses `ΣΕΙΣΜΟΣ`, and "covid19" misses `COVID-19`.
3. **More topics that mislead.** `-5 degrees` is shown as "5 degrees", `50% off sale` as "50", and
   `ㅋㅋㅠㅠ` as "ᄏ큐ᅲ". A link that ends in `Mercury_(planet)` loses its last bracket. In a new circle,
   three different addresses at gmail.com make "gmail" a topic, and "haven't" and "she'll" rise too.

### What I tried
All of it ran on the built program. Old posts were saved by a copy that could backdate them.
- **Upgrades,** from real builds of six earlier commits, directly and through each in turn, with about
  5,000 generated texts and two muted phrases for each. Every text read as it was typed, and gave the
  same topics as a fresh one. Every topic opened, and every phrase could be lifted. Only bug 1 broke a
  rule. 30,000 long posts took 7 s to upgrade, and nine kills, during it or just after, lost nothing.
- **A month of posts** by 300 accounts, in six mixes, took no longer than README.md says. For 72 hours,
  that was 1 s at eight long posts or reposts a day, 9 to 10 s in Chinese, and 25 s at 95 a day.
- **The other quotas,** with 16 callers at once: follows, 100,000 posts, and muted and suppressed phrases
  each stopped exactly at the limit.
- **Leaving** with 100,000 posts and 1,020 followers, and a kill straight after. No post, repost, follow
  or approval came back, or passed to a new member of the same name.
- **A disk that refuses writes** gave 507, and recovered without a restart. Just the acknowledged posts
  were kept. Inputs of 30 KB, and times from the years 0 to 9999, did no harm.
- I didn't check README.md's part on proofs again, or try a circle that's too busy.

## 2027-01-09, of 901ad3f
One small bug. I found no lost data, leak, panic or wrong count.

### Bug: a Chinese or Thai phrase that's well under 200 bytes can't be muted or suppressed
- **Input.** Three followed members each post `猫` 51 times in a row, which is 153 bytes and becomes
  a topic. The admin sends that phrase to `PUT /suppressed-phrases/:phrase`, and the reader sends it
  to `PUT /muted-phrases/:phrase`.
- **Right answer.** 204, and the topic goes. NOTES.md says that a phrase "may take 200 bytes".
- **What happened.** Both get 400, "a phrase needs words, and may take 200 bytes", and the topic stays.
- **How far it goes.** An ordinary Chinese sentence of 57 letters (171 bytes) is refused too, as are
  51 Thai letters or hiragana, and 198 `a`s followed by `'s`. 50 such letters, 66 katakana (198 bytes)
  and 200 `a`s are accepted. A moderator can get round it by suppressing a part of the phrase.

### For the owner to decide
I saw each of these. They follow README.md or NOTES.md, or neither says, but they could hurt a user.
1. **One reader can take gigabytes.** With 30 accounts that post and repost 100 of the longest Chinese
   posts in threes, one reader's 20 requests for `/topics` at once took 4.6 GB. The rate limit allows
   60. With 150 such accounts, `/topics` gets 507. Other members were still served.
2. **Suppression is easy to dodge.** With "spoiler" muted, `ꜱᴘᴏɪʟᴇʀ`, `s̶p̶o̶i̶l̶e̶r̶`, `spoiler¹` and
   `①spoiler` still rise, as does `spoiler` joined to a word by U+3164. Muting and suppression match
   alike. NOTES.md says that styled letters are ignored, which holds for `𝐬𝐩𝐨𝐢𝐥𝐞𝐫` but not for the
   first two. "éclipse" misses `lʼéclipse` and `https://xn--clipse-9ua.example`, "vile insult" misses
   `vile%2520insult` in a link, and "زلزال" misses the stretched `زلـــزال`.
3. **A member can lose hold of their reposts.** After the writer blocks them, others still see and
   count the repost, but it's gone from the reposter's own list. After the original is deleted, nobody
   sees it: a member with 100 such reposts had an empty list, and got 409 for their next post. Either
   way they can only delete it if they kept its id.
4. **A public repost of a post for approved readers** gets 201 and reaches nobody new, with no warning.
5. **A story can come and go between requests.** Three posts that spanned 5 h 40 min were a story at
   one time, and none at another within the hour. They're a topic for just 20 minutes, which the
   hourly looks can miss.
6. **Greetings can rise.** "happy friday folks" did a week after "happy friday", and "good morning" did
   when it came ten hours early. So did one that was reposted daily for nine days, once its writer had
   deleted it and posted it afresh.
7. **A link swallows the Chinese that follows it.** Three different links, each followed by
   `。港口发生火灾`, give no topic. Links that differ only in case, such as `https://bit.ly/AbC` and
   `https://bit.ly/aBc`, are one topic, shown as a third link, `https://bit.ly/abc`.
8. **Muting can cover too much.** "c++" is kept as "c", and hides `vitamin C works`.
9. **Some topics are badly named:** "smith" for `Will Smith`, "d budget cut" for `R&D budget cut`,
   "30 train" for `10:30 train`, "2027" for `www.news.example/2027/cars`, and "すご ー い" for `すごーい`.
   `Me too` never rises.
10. **The admin can delete their own account.** Any member can then take the name, though not the role.
    There's no admin until the server is started with another `ADMIN_NAME`, as its log says.

### What I tried
- **On the built program:** strangers, dismissed moderators, odd names, bodies, cursors and times, and
  42 texts in several scripts, each reposted, opened and muted. Reposts met blocks, approvals, deletion
  and leaving, and raced with the quota and with a deletion. A repeat with one `Idempotency-Key` gets
  its first reply, even after the original is deleted.
- **Its data:** a kill while busy lost none of 910 acknowledged posts. A journal that's cut short or has
  a changed bit stops the start, as does a second server on one folder. A linked folder works.
- **Its size:** 300 accounts with 29,700 reposts of eight of the longest Chinese posts took 9 s for
  `/topics` and 6 s for `/catch-up`. I didn't time a month of posts, or try the upgrades.
- **In tests that I didn't commit:** nine days of habits, a story at the edge of 72 hours, and whether
  a phrase reads back as it's shown, for every character below U+20000 in four settings.
