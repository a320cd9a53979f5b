// Helpers that make up a circle's posts, and find its topics without a server.
import ./counted { CountedPost, PastPost }
import ./originals { Original }
import ./ranking
import ./survey { Rising, Survey }
import ./topics { Topic }
import ./wording { Wording }

// Reads lines such as "ann bo: hello", which is a post by each of the two. The posts are a minute
// apart, and their ids are their positions.
pub fn recent_posts(lines: [Str]) -> List<CountedPost> {
  var posts = List<CountedPost>()
  for line in lines {
    (authors, rest) = line.cut(':')
    text = (rest else panic("a line has no colon")).trim()
    for author in authors.words() {
      posted_at = Moment.epoch() + 1m * posts.size
      posts.push(CountedPost {
        id: "{posts.size}",
        author,
        posted_at,
        text,
        wording: Wording(text),
      })
    }
  }

  posts
}

// Like `recent_posts`, but each line's posts are reposts of one by Zed, whose id is the line.
pub fn recent_reposts(lines: [Str]) -> List<CountedPost> {
  lines.flat_map(line => {
    original = Original { key: ("zed", Moment.epoch(), line), author: "zed" }
    recent_posts([line]).map(post => CountedPost { ..post, original })
  })
}

// A post that a test generates. Each of the low six bits of `authors` stands for one who made it.
pub data Line<Token> { authors: u8, tokens: List<Token> }

pub fn posts_from<Token>(lines: [Line<Token>], write: fn(Token) -> Text) -> List<CountedPost> {
  typed = lines.map(line => {
    authors = [0, 1, 2, 3, 4, 5].filter(bit => (line.authors >> bit) & 1 == 1).map(bit => "a{bit}")
    "{authors.join(" ")}: {line.tokens.map(token => write(token)).join(" ")}"
  })

  recent_posts(typed.map(line => line[..]))
}

// Three posts whose links have pieces in common.
pub const videos = [
  "my new song https://www.youtube.com/watch?v=aaa111",
  "cat fails https://www.youtube.com/watch?v=bbb222",
  "a lecture https://www.youtube.com/watch?v=ccc333",
]

// Returns a history in which each text is another author's post of yesterday.
pub fn yesterday(texts: [Text]) -> List<List<PastPost>> {
  texts.map(text => List.filled(1, PastPost { day: 1, wording: Wording(text) }))
}

// `history` has each author's past posts.
pub fn rising_in(recent: [CountedPost], history: [List<PastPost>] = []) -> List<Rising> {
  var survey = Survey(recent)
  for past in history { survey.add_author(past) }
  ranking.strongest_first(survey, recent)
}

pub fn topics_in(recent: [CountedPost], history: [List<PastPost>] = []) -> List<Topic> {
  topics.join(recent, rising_in(recent, history))
}

// Returns each rising phrase with its authors and its usual authors, as in "coffee 5/1".
pub fn ranked(recent: [CountedPost], history: [List<PastPost>] = []) -> List<Text> {
  rising_in(recent, history).map(each => "{each.phrase.text} {each.authors}/{each.usual}")
}

// Returns each topic's phrases and its count of authors, as in "earthquake + lisbon 4".
pub fn shown(recent: [CountedPost], history: [List<PastPost>] = []) -> List<Text> {
  topics_in(recent, history).map(topic => {
    "{topic.phrases.map(phrase => phrase.text).join(" + ")} {topic.authors(recent)}"
  })
}

// A phrase of five words.
pub const address = "state of the union address"
