// How a topic and a counted post are sent, by all three routes that show them.
import json { Json }
import ./counted { CountedPost }
import ./originals { Credit }
import ./phrases
import ./topics { Topic }
import ./wording

pub data TopicResponse is Json {
  phrase: Text,
  related: List<Text>,
  authors: Int,
  usual_authors: Int,
  representative: Quote,
  earliest: Quote,
}

pub data Quote is Json { id: Text, author: Text, posted_at: Moment, text: Text, original: Credit? }

// `posts` are those that the topic was found among.
pub fn response_for(topic: Topic, posts: [CountedPost]) -> TopicResponse {
  spec theirs = topic.phrases[0].posts
  claim result.phrase == wording.display(topic.phrases[0].text)
  claim result.related == topic.phrases[1..].map(phrase => wording.display(phrase.text))
  claim result.authors == phrases.first_voices(posts, theirs)
    and result.usual_authors == topic.usual
  claim any post in theirs { result.representative.is_of(posts[post]) }
  claim any post in theirs { result.earliest.is_of(posts[post]) }
  claim every post in theirs { result.earliest.posted_at <= posts[post].posted_at }

  TopicResponse {
    phrase: wording.display(topic.phrases[0].text),
    related: topic.phrases[1..].map(phrase => wording.display(phrase.text)),
    authors: topic.authors(posts),
    usual_authors: topic.usual,
    representative: quote(posts[topic.representative(posts)]),
    earliest: quote(posts[topic.earliest(posts)]),
  }
}

pub spec fn Quote.is_of(self, post: CountedPost) -> Bool {
  @id == post.id
    and @author == post.author
    and @posted_at == post.posted_at
    and @text == post.text
    and @original == post.original.map(original => original.credit())
}

pub fn quote(post: CountedPost) -> Quote {
  claim result.is_of(post)

  Quote {
    id: post.id,
    author: post.author,
    posted_at: post.posted_at,
    text: post.text,
    original: post.original.map(original => original.credit()),
  }
}
