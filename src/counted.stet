// The copies of stored posts from which topics, stories and habits are worked out.
import ./habits { DaysAgo }
import ./originals { Original }
import ./wording { Wording }

// A post that counts toward a reader's topics, whatever its age. `author` is a name, which no other
// member has.
pub data CountedPost {
  id: Text,
  author: Text,
  posted_at: Moment,
  text: Text,
  wording: Wording,
  original: Original? = none,
}

// Sorts posts oldest first. Ids are in the order that posts were saved, so they settle a tie.
pub fn CountedPost.order(self) -> (Moment, Str) { (@posted_at, @id[..]) }

// The id of the post that its words come from, which a post shares with its reposts.
pub fn CountedPost.source(self) -> Str {
  if @original is some(original) { original.key.2 } else { @id }
}

pub spec fn are_oldest_first(posts: [CountedPost]) -> Bool {
  every j, later in posts {
    every i in 0..j { posts[i].posted_at <= later.posted_at }
  }
}

pub fn CountedPost.says(self, phrase: Str) -> Bool {
  claim result == @wording.says(phrase)

  @wording.find(phrase) is not none
}

// As much of a counted post as a habit needs.
pub data PastPost { day: DaysAgo, wording: Wording }
