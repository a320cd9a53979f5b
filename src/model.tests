// Compares the real server with a plain model, which shares no code with it. Each post's subject is
// one word or one link, so that every topic is one phrase. drawn.tests has posts of several
// words.
import json
import server/scenarios { wait }
import ./scenes { delete, log_in, post, put, reader_of, topics_of, try_repost, with_server }

const names = ["ann", "bo", "cy", "di", "ed", "flo"]

type Author = Int where 0 <= it < 6
type Link = following | muted | blocked | blocked_by | approved_by

// A post says `text`, and `phrase` is what someone would mute or suppress to be rid of it.
table Word     | text: Str                   | phrase: Str {
  eclipse      | "eclipse"                   | "eclipse"
  storm        | "storm"                     | "storm"
  eclipse_page | "https://a.example/eclipse" | "example%20eclipse"
}

// A link counts only as itself, but an unwanted phrase is found inside it.
fn Word.has_phrase_of(self, other: Word) -> Bool {
  self == other or (self is :eclipse_page and other is :eclipse)
}

table Pause | hours: Int {
  short     | 4
  overnight | 12
  day       | 24
  week      | 168
}

type Step =
  | post(Author, Word, Bool)  // The Bool says whether it's only for approved readers.
  | chorus(Word)  // Everyone posts it, since random posts would seldom make a topic.
  | repost(Author, Author, Bool)  // The first reposts the second's latest post.
  | echo(Author)  // Everyone reposts that author's latest post.
  | delete_latest(Author)
  | toggle_link(Author, Link)
  | toggle_tie(Author, Author, Bool)  // The first blocks the second, or else approves them.
  | toggle_muted(Word)
  | toggle_suppressed(Word)
  | pause(Pause)

// A repost has the id of its `original`.
data Said {
  id: Text,
  author: Author,
  word: Word,
  is_closed: Bool,
  hour: Int,
  original: Text? = none,
}

data Model {
  hour: Int = 0,
  posts: List<Said> = [],
  links: List<(Author, Link)> = [],
  blocks: List<(Author, Author)> = [],
  approvals: List<(Author, Author)> = [],
  muted: List<Word> = [],
  suppressed: List<Word> = [],
}

// Returns the post that first had these words, unless it's been deleted.
fn Model.source(self, said: Said) -> Said? {
  @posts.first_where(other => other.id == (said.original else said.id))
}

fn Model.is_open(self, said: Said) -> Bool {
  not @links.has((said.author, :blocked))
    and not @links.has((said.author, :blocked_by))
    and (not said.is_closed or @links.has((said.author, :approved_by)))
}

fn Model.is_open_to(self, member: Author, said: Said) -> Bool {
  not @blocks.has((said.author, member))
    and not @blocks.has((member, said.author))
    and (not said.is_closed or said.author == member or @approvals.has((said.author, member)))
}

// Returns a post's source, as long as its own author may read that.
fn Model.standing_source(self, said: Said) -> Said? {
  source = try @source(said)
  if @is_open_to(said.author, source) { source } else { none }
}

fn Model.is_shown(self, said: Said) -> Bool {
  @is_open(said) and @standing_source(said) is some(source) and @is_open(source)
}

fn Model.counts(self, said: Said) -> Bool {
  source = @source(said) else return false
  @links.has((said.author, :following))
    and @is_shown(said)
    and not @links.has((said.author, :muted))
    and not @links.has((source.author, :muted))
    and not @muted.any(word => said.word.has_phrase_of(word))
    and not @suppressed.any(word => said.word.has_phrase_of(word))
}

// Counts who used the word at least `from` hours ago, and less than `to`.
fn Model.authors(self, word: Word, from: Int, to: Int) -> Int {
  matching =
    @posts.filter(said => @counts(said) and said.word == word and from <= @hour - said.hour < to)
  Set.of(matching.map(said => said.author)).size
}

fn Model.topics(self) -> List<Text> {
  var found = List<(Int, Text)>()
  for word in Word.all {
    days = List.filled_by(29, day => if day == 0 {
      0
    } else {
      @authors(word, 24 * day - 9, 24 * day + 15)
    })

    weeks = [days[7], days[14], days[21], days[28]].sorted()
    usual = [days[1], days[7], weeks[2], (2 * days.sum() + 28) / 56].sorted()[3]
    authors = @authors(word, 0, 6)
    if authors - 2 * usual >= 3 { found.push((2 * usual - authors, "{word.text} {authors}")) }
  }

  found.sorted().map(each => each.1)
}

// Adds the item to the list or takes it off, and has the server do the same.
fn toggle<T: Equal + Copy + Owned>(
  edit list: List<T>,
  item: T,
  client: scenarios.TestClient,
  path: Str,
) {
  if list.find(item) is some(at) {
    _ = list.remove(at)
    delete(client, path)
  } else {
    list.push(item)
    put(client, path)
  }
}

fn Model.post(
  edit self,
  clients: [scenarios.TestClient],
  author: Author,
  word: Word,
  is_closed: Bool,
) {
  id = post(clients[author], word.text, if is_closed { "approved" } else { "public" })
  @posts.push(Said { id, author, word, is_closed, hour: @hour })
}

fn Model.toggle_tie(
  edit self,
  clients: [scenarios.TestClient],
  owner: Author,
  other: Author,
  is_block: Bool,
) {
  if owner == other { return }
  if is_block {
    toggle(edit @blocks, (owner, other), clients[owner], "/me/blocked/{names[other]}")
  } else {
    toggle(edit @approvals, (owner, other), clients[owner], "/me/approved/{names[other]}")
  }
}

fn Model.repost(
  edit self,
  clients: [scenarios.TestClient],
  reposter: Author,
  author: Author,
  is_closed: Bool,
) {
  named = @posts.last_where(said => said.author == author) else return
  reply = try_repost(clients[reposter], named.id, if is_closed { "approved" } else { "public" })
  if @standing_source(named) is some(source)
      and [named, source].all(said => @is_open_to(reposter, said)) {
    expect reply.status() == 201
    id = reply.text_at("id")
    @posts.push(Said {
      id,
      author: reposter,
      word: source.word,
      is_closed,
      hour: @hour,
      original: source.id,
    })
  } else {
    expect reply.status() == 404
  }
}

// The id and text of a post that the reader is shown, and the id and author of any original.
data Listed { id: Text, text: Text, original: (Text, Text)? }

fn Model.listed(self, author: Author) -> List<Listed> {
  @posts.filter(said => said.author == author and @is_shown(said)).reversed().map(said => {
    source = @source(said) else panic("a post that's shown has a source")
    Listed {
      id: said.id,
      text: source.word.text,
      original: said.original.map(id => (id, Text(names[source.author]))),
    }
  })
}

fn listed_for(reader: scenarios.TestClient, name: Str) -> List<Listed> {
  items = reader.get("/members/{name}/posts").json_at("items")
  json.decode<List<scenes.Quote>>(items).map(post => Listed {
    id: post.id,
    text: post.text,
    original: post.original.map(original => (original.id, original.author)),
  })
}

type Steps = List<Step> where it.size <= 30

test "a reader's topics agree with a plain model" (steps: Steps) with scenarios {
  set_time_limit(120s)
  with_server(() => {
    var model = Model { links: List.filled_by(6, author => (Author(author), Link.following)) }
    var (reader, clients) = reader_of(names)
    for other in 1..5 { model.toggle_tie(clients, 0, other, is_block: false) }
    for step in steps {
      match step {
        :post(author, word, is_closed) => model.post(clients, author, word, is_closed)
        :chorus(word) => for author in 0..6 { model.post(clients, author, word, author == 0) }
        :repost(reposter, author, is_closed) => model.repost(clients, reposter, author, is_closed)
        :echo(author) => for reposter in 0..6 { model.repost(clients, reposter, author, false) }
        :delete_latest(author) => if model.posts.find_last_where(said => said.author == author)
            is some(at) {
          delete(clients[author], "/posts/{model.posts.remove(at).id}")
        }
        :toggle_link(author, link) => {
          (client, path) = match link {
            :blocked_by => (clients[author], "/me/blocked/reader")
            :approved_by => (clients[author], "/me/approved/reader")
            :following | :muted | :blocked => (reader, "/me/{link.name}/{names[author]}")
          }

          toggle(edit model.links, (author, link), client, path)
        }
        :toggle_tie(owner, other, is_block) => model.toggle_tie(clients, owner, other, is_block)
        :toggle_muted(word) =>
          toggle(edit model.muted, word, reader, "/muted-phrases/{word.phrase}")
        :toggle_suppressed(word) =>
          toggle(edit model.suppressed, word, log_in("admin"), "/suppressed-phrases/{word.phrase}")
        :pause(pause) => {
          wait(1h * pause.hours)
          model.hour += pause.hours
          if model.hour >= 24 * 29 {  // Sessions end after thirty days.
            reader = log_in("reader")
            clients = names.map(name => log_in(name))
          }
        }
      }

      expect topics_of(reader) == model.topics()
    }

    for author in 0..6 {
      listed = listed_for(reader, names[author])
      expect listed == model.listed(author)

      // An author can find all that's shown under their name.
      own = listed_for(clients[author], names[author])
      expect listed.all(post => own.has(post))
    }
  })
}
