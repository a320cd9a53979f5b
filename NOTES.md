# Notes

## Open questions about the spec
Each has the answer that the program gives today.
- **What makes a post inaccessible?** Its author wrote it for the members they've approved and the
  reader isn't one, or either of the two has blocked the other.
- **What can be muted?** An account, or a phrase, which mutes every post that contains it.
- **How far does suppressing a phrase go?** Every post that contains it is left out of everyone's
  topics, or its fragments would rise in its place and a representative post would show it. Those
  posts can still be read directly.
- **How recent is "recent", and how early is "earliest"?** The last six hours, for both. Someone who
  used the phrase before that isn't the topic's earliest speaker.
- **Which events are regular?** Daily and weekly ones. Habits go back four weeks, so a monthly or a
  yearly greeting does rise.

## Rules that must always hold
1. Nobody counts more than once toward a topic, however often they repeat it.
2. A post that I've muted, that was deleted or that I may not read changes nothing in my topics or
   their counts. Nor does a post by someone I don't follow.
3. I'm never shown a phrase and its own fragment separately when the same posts support both.
4. A phrase that a moderator has suppressed is in nobody's topics, and only moderators decide that.
5. What my circle says every day or every week isn't shown to me as rising.
6. Only those I wrote a post for can read it, and nobody else can change my posts or my lists.
