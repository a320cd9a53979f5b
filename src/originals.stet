// How a repost names the post that it passes on.
import json { Json }
import ./state { PostKey }

// `author` is the name of the member who wrote it.
pub data Original { key: PostKey, author: Text }

// What a reader is sent of an Original.
pub data Credit is Json { id: Text, author: Text, posted_at: Moment }

pub fn Original.credit(self) -> Credit {
  claim result.id == @key.2 and result.posted_at == @key.1 and result.author == @author

  (_, posted_at, id) = @key
  Credit { id, author: @author, posted_at }
}
