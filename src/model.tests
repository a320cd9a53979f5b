// Compares the real server with a plain model, which shares no code with it. Each post's subject is
// one word or one link, so that every topic is one phrase. drawn.tests has posts of several
// words.
import server/scenarios { wait }
import ./scenes { delete, log_in, post, put, reader_of, topics_of, with_server }

const names = ["ann", "bo", "cy", "di", "ed", "flo"]

type Author = Int where 0 <= it < 6
type Link = following | muted | blocked | blocked_by | approved_by

// A post says `text`, and `phrase` is what someone would mute or suppress to be rid of it.
table Word     | text: Str                   | phrase: Str {
  eclipse      | "eclipse"                   | "eclipse"
  storm        | "storm"                     | "storm"
  eclipse_page | "https://a.example/eclipse" | "example%20eclipse"
}

// A link counts only as itself, but an unwanted phrase is found inside it.
fn Word.has_phrase_of(self, other: Word) -> Bool {
  self == other or (self is :eclipse_page and other is :eclipse)
}

table Pause | hours: Int {
  short     | 4
  overnight | 12
  day       | 24
  week      | 168
}

type Step =
  | post(Author, Word, Bool)  // The Bool says whether it's only for approved readers.
  | chorus(Word)              // Everyone posts it, since random posts would seldom make a topic.
  | delete_latest(Author)
  | toggle_link(Author, Link)
  | toggle_muted(Word)
  | toggle_suppressed(Word)
  | pause(Pause)

data Said { id: Text, author: Author, word: Word, is_closed: Bool, hour: Int }

data Model {
  hour: Int = 0,
  posts: List<Said> = [],
  links: List<(Author, Link)> = [],
  muted: List<Word> = [],
  suppressed: List<Word> = [],
}

fn Model.counts(self, said: Said) -> Bool {
  @links.has((said.author, :following))
    and not @links.has((said.author, :muted))
    and not @links.has((said.author, :blocked))
    and not @links.has((said.author, :blocked_by))
    and (not said.is_closed or @links.has((said.author, :approved_by)))
    and not @muted.any(word => said.word.has_phrase_of(word))
    and not @suppressed.any(word => said.word.has_phrase_of(word))
}

// Counts who used the word at least `from` hours ago, and less than `to`.
fn Model.authors(self, word: Word, from: Int, to: Int) -> Int {
  matching =
    @posts.filter(said => @counts(said) and said.word == word and from <= @hour - said.hour < to)
  Set.of(matching.map(said => said.author)).size
}

fn Model.topics(self) -> List<Text> {
  var found = List<(Int, Text)>()
  for word in Word.all {
    days = List.filled_by(29, day => if day == 0 {
      0
    } else {
      @authors(word, 24 * day - 9, 24 * day + 15)
    })

    weeks = [days[7], days[14], days[21], days[28]].sorted()
    usual = [days[1], days[7], weeks[2], (2 * days.sum() + 28) / 56].sorted()[3]
    authors = @authors(word, 0, 6)
    if authors - 2 * usual >= 3 { found.push((2 * usual - authors, "{word.text} {authors}")) }
  }

  found.sorted().map(each => each.1)
}

// Adds the item to the list or takes it off, and has the server do the same.
fn toggle<T: Equal + Copy + Owned>(
  edit list: List<T>,
  item: T,
  client: scenarios.TestClient,
  path: Str,
) {
  if list.find(item) is some(at) {
    _ = list.remove(at)
    delete(client, path)
  } else {
    list.push(item)
    put(client, path)
  }
}

fn Model.post(
  edit self,
  clients: [scenarios.TestClient],
  author: Author,
  word: Word,
  is_closed: Bool,
) {
  id = post(clients[author], word.text, if is_closed { "approved" } else { "public" })
  @posts.push(Said { id, author, word, is_closed, hour: @hour })
}

type Steps = List<Step> where it.size <= 30

test "a reader's topics agree with a plain model" (steps: Steps) with scenarios {
  set_time_limit(120s)
  with_server(() => {
    var model = Model { links: List.filled_by(6, author => (Author(author), Link.following)) }
    var (reader, clients) = reader_of(names)
    for step in steps {
      match step {
        :post(author, word, is_closed) => model.post(clients, author, word, is_closed)
        :chorus(word) => for author in 0..6 { model.post(clients, author, word, author == 0) }
        :delete_latest(author) => if model.posts.find_last_where(said => said.author == author)
            is some(at) {
          delete(clients[author], "/posts/{model.posts.remove(at).id}")
        }
        :toggle_link(author, link) => {
          (client, path) = match link {
            :blocked_by => (clients[author], "/me/blocked/reader")
            :approved_by => (clients[author], "/me/approved/reader")
            :following | :muted | :blocked => (reader, "/me/{link.name}/{names[author]}")
          }

          toggle(edit model.links, (author, link), client, path)
        }
        :toggle_muted(word) =>
          toggle(edit model.muted, word, reader, "/muted-phrases/{word.phrase}")
        :toggle_suppressed(word) =>
          toggle(edit model.suppressed, word, log_in("admin"), "/suppressed-phrases/{word.phrase}")
        :pause(pause) => {
          wait(1h * pause.hours)
          model.hour += pause.hours
          if model.hour >= 24 * 29 {  // Sessions end after thirty days.
            reader = log_in("reader")
            clients = names.map(name => log_in(name))
          }
        }
      }

      expect topics_of(reader) == model.topics()
    }
  })
}
