# Reviews

## 2027-01-09, of 901ad3f
One small bug. I found no lost data, leak, panic or wrong count.

### Bug: a Chinese or Thai phrase that's well under 200 bytes can't be muted or suppressed
- **Input.** Three followed members each post `猫` 51 times in a row, which is 153 bytes and becomes
  a topic. The admin sends that phrase to `PUT /suppressed-phrases/:phrase`, and the reader sends it
  to `PUT /muted-phrases/:phrase`.
- **Right answer.** 204, and the topic goes. NOTES.md says that a phrase "may take 200 bytes".
- **What happened.** Both get 400, "a phrase needs words, and may take 200 bytes", and the topic stays.
- **How far it goes.** An ordinary Chinese sentence of 57 letters (171 bytes) is refused too, as are
  51 Thai letters or hiragana, and 198 `a`s followed by `'s`. 50 such letters, 66 katakana (198 bytes)
  and 200 `a`s are accepted. A moderator can get round it by suppressing a part of the phrase.

### For the owner to decide
I saw each of these. They follow README.md or NOTES.md, or neither says, but they could hurt a user.
1. **One reader can take gigabytes.** With 30 accounts that post and repost 100 of the longest Chinese
   posts in threes, one reader's 20 requests for `/topics` at once took 4.6 GB. The rate limit allows
   60. With 150 such accounts, `/topics` gets 507. Other members were still served.
2. **Suppression is easy to dodge.** With "spoiler" muted, `ꜱᴘᴏɪʟᴇʀ`, `s̶p̶o̶i̶l̶e̶r̶`, `spoiler¹` and
   `①spoiler` still rise, as does `spoiler` joined to a word by U+3164. Muting and suppression match
   alike. NOTES.md says that styled letters are ignored, which holds for `𝐬𝐩𝐨𝐢𝐥𝐞𝐫` but not for the
   first two. "éclipse" misses `lʼéclipse` and `https://xn--clipse-9ua.example`, "vile insult" misses
   `vile%2520insult` in a link, and "زلزال" misses the stretched `زلـــزال`.
3. **A member can lose hold of their reposts.** After the writer blocks them, others still see and
   count the repost, but it's gone from the reposter's own list. After the original is deleted, nobody
   sees it: a member with 100 such reposts had an empty list, and got 409 for their next post. Either
   way they can only delete it if they kept its id.
4. **A public repost of a post for approved readers** gets 201 and reaches nobody new, with no warning.
5. **A story can come and go between requests.** Three posts that spanned 5 h 40 min were a story at
   one time, and none at another within the hour. They're a topic for just 20 minutes, which the
   hourly looks can miss.
6. **Greetings can rise.** "happy friday folks" did a week after "happy friday", and "good morning" did
   when it came ten hours early. So did one that was reposted daily for nine days, once its writer had
   deleted it and posted it afresh.
7. **A link swallows the Chinese that follows it.** Three different links, each followed by
   `。港口发生火灾`, give no topic. Links that differ only in case, such as `https://bit.ly/AbC` and
   `https://bit.ly/aBc`, are one topic, shown as a third link, `https://bit.ly/abc`.
8. **Muting can cover too much.** "c++" is kept as "c", and hides `vitamin C works`.
9. **Some topics are badly named:** "smith" for `Will Smith`, "d budget cut" for `R&D budget cut`,
   "30 train" for `10:30 train`, "2027" for `www.news.example/2027/cars`, and "すご ー い" for `すごーい`.
   `Me too` never rises.
10. **The admin can delete their own account.** Any member can then take the name, though not the role.
    There's no admin until the server is started with another `ADMIN_NAME`, as its log says.

### What I tried
- **On the built program:** strangers, dismissed moderators, odd names, bodies, cursors and times, and
  42 texts in several scripts, each reposted, opened and muted. Reposts met blocks, approvals, deletion
  and leaving, and raced with the quota and with a deletion. A repeat with one `Idempotency-Key` gets
  its first reply, even after the original is deleted.
- **Its data:** a kill while busy lost none of 910 acknowledged posts. A journal that's cut short or has
  a changed bit stops the start, as does a second server on one folder. A linked folder works.
- **Its size:** 300 accounts with 29,700 reposts of eight of the longest Chinese posts took 9 s for
  `/topics` and 6 s for `/catch-up`. I didn't time a month of posts, or try the upgrades.
- **In tests that I didn't commit:** nine days of habits, a story at the edge of 72 hours, and whether
  a phrase reads back as it's shown, for every character below U+20000 in four settings.
