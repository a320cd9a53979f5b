// Checks the built server on real sockets and files, with a reader who follows three hundred
// members. Each of them fills a day's quota with posts of the greatest length. Another reader
// follows nearly as many more, who fill theirs with reposts of those.
import exec
import json { Json }
import random
import settings
import tasks
import unix
import web

data Login is Json { name: Text, password: Text }
data Joined is Json { token: Text }
data Draft is Json { text: Text, audience: Text = "public" }
data Repost is Json { repost_of: Text, audience: Text = "public" }
data Post is Json { id: Text, text: Text }

data Topic is Json { phrase: Text, authors: Int }
data Digest is Json { topics: List<Topic> }

data Credit is Json { author: Text }
data Quote is Json { id: Text, author: Text, original: Credit? }
data Story is Json { phrase: Text, authors: Int, earliest: Quote, start: Text, end: Text }
data CatchUp is Json { stories: List<Story> }
data Page is Json { items: List<Quote>, next: Text? }

const longest_post = 280
const daily_posts = 100
const circle_size = 300
const reposters = 290  // One address may only sign up 600 members in an hour.

// Starts the server, and waits until it says that it's ready.
fn start() -> exec.Child {
  program = settings.program("PROGRAM") else panic("PROGRAM isn't set")
  options = exec.Start { output: :pipe, error: :inherit, overrides: exec.any_environment() }
  :started(server) = exec.start(program, options) else panic("the server didn't start")
  if Exec.stream(server, :output)?.next() is none { panic("the server didn't start") }
  server
}

fn join(name: Str) -> web.Client {
  url = settings.url("URL") else panic("URL isn't set")
  var api = web.Client { site: web.site(url) }
  login = Login { name, password: "a long password" }
  api.auth = web.bearer_from_secret(api.post_json<Joined>("/join", json.encode(login)).token, url)
  api
}

// The first post has the news. All are filled with words that other authors also use.
fn post_all_day(author: web.Client, seed: Int) {
  var rng = random.new(u64(seed))
  for number in 0..daily_posts {
    var text: Text = if number == 0 { "Solar eclipse!" } else { "" }
    while text.size < longest_post { text.add(" w{rng.below(20_000)}") }
    text.truncate(longest_post)
    _ = author.post_json<Post>("/posts", json.encode(Draft { text }))
  }
}

fn repost_all_by(reposter: web.Client, name: Str) {
  for post in reposter.get_json<Page>("/members/{name}/posts?limit={daily_posts}").items {
    _ = reposter.post_json<Post>("/posts", json.encode(Repost { repost_of: post.id }))
  }
}

fn check_opens(reader: web.Client, story: Story) {
  var posts = List<Quote>(), from = ""
  loop {
    page = reader.get_json<Page>(
      "/topic-posts?phrase={story.phrase}&start={story.start}&end={story.end}&limit=200&from={from}"
    )

    posts.append(page.items)
    from = page.next else break
  }

  if posts[0] != story.earliest or Set.of(posts.map(post => post.author)).size != story.authors {
    panic("a story opens to the wrong posts")
  }
}

fn main() {
  var server = start()
  reader = join("reader")
  text = "𝕒".repeat(longest_post)
  post = reader.post_json<Post>("/posts", json.encode(Draft { text }))
  _ = tasks.map_index(circle_size, max_tasks: 16, number => {
    post_all_day(join("author{number}"), number)
    _ = reader.request("/me/following/author{number}", web.Request { method: "PUT" })
  })

  bystander = join("bystander")
  _ = tasks.map_index(reposters, max_tasks: 16, number => {
    repost_all_by(join("reposter{number}"), "author{number}")
    _ = bystander.request("/me/following/reposter{number}", web.Request { method: "PUT" })
  })

  // It's all really on the disk.
  _ = exec.stop(server, :kill, 0s)
  server = start()
  if reader.get_json<Post>("/posts/{post.id}").text != text { panic("the post is lost") }

  found = reader.get_json<Digest>("/topics").topics
  if found.size != 5 or found[0] != (Topic { phrase: "solar eclipse", authors: circle_size }) {
    panic("the topics are wrong")
  }

  stories = reader.get_json<CatchUp>("/catch-up?hours=72").stories
  if stories.size != 5
      or stories[0].phrase != "solar eclipse"
      or stories[0].authors != circle_size {
    panic("the stories are wrong")
  }

  for story in stories { check_opens(reader, story) }

  echoed = bystander.get_json<Digest>("/topics").topics
  if echoed.size != 5 or echoed[0] != (Topic { phrase: "solar eclipse", authors: reposters }) {
    panic("the topics of reposts are wrong")
  }

  passed_on = bystander.get_json<CatchUp>("/catch-up?hours=72").stories
  if passed_on.size != 5 { panic("the stories of reposts are wrong") }
  for story in passed_on {
    if story.earliest.original?.author != story.earliest.author.replace("reposter", "author") {
      panic("a repost names the wrong writer")
    }

    check_opens(bystander, story)
  }

  // On Windows, :term is a kill.
  stopped = exec.stop(server, :term, 10s)
  if stopped is not :exited(0) and Process.system() is not :windows {
    panic("the server didn't stop cleanly")
  }
}
