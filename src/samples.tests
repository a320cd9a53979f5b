// Helpers that make up a circle's posts.
import ./counted { CountedPost }
import ./originals { Original }
import ./wording { Wording }

// Reads lines such as "ann bo: hello", which is a post by each of the two. The posts are a minute
// apart, and their ids are their positions.
pub fn recent_posts(lines: [Str]) -> List<CountedPost> {
  var posts = List<CountedPost>()
  for line in lines {
    (authors, rest) = line.cut(':')
    text = (rest else panic("a line has no colon")).trim()
    for author in authors.words() {
      posted_at = Moment.epoch() + 1m * posts.size
      posts.push(CountedPost {
        id: "{posts.size}",
        author,
        posted_at,
        text,
        wording: Wording(text),
      })
    }
  }

  posts
}

// Like `recent_posts`, but each line's posts are reposts of one by Zed, whose id is the line.
pub fn recent_reposts(lines: [Str]) -> List<CountedPost> {
  lines.flat_map(line => {
    original = Original { key: ("zed", Moment.epoch(), line), author: "zed" }
    recent_posts([line]).map(post => CountedPost { ..post, original })
  })
}

// Three posts whose links have pieces in common.
pub const videos = [
  "my new song https://www.youtube.com/watch?v=aaa111",
  "cat fails https://www.youtube.com/watch?v=bbb222",
  "a lecture https://www.youtube.com/watch?v=ccc333",
]
