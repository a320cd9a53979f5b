// Helpers for the tests that run the real server on a simulated network, disk and clock.
import json { Json }
import server/scenarios { Reply, TestClient, anonymous, as_user }
import ./main

pub fn with_server(scenario: fn()) {
  scenarios.run(
    main.main,
    settings: ["ADMIN_NAME=admin", "ADMIN_PASSWORD=admin password"],
    scenario,
  )
}

pub fn sign_up(name: Str) -> TestClient {
  as_user(name).with_login(anonymous().post("/join", "name={name}&password={name}+password", :form))
}

pub fn log_in(name: Str) -> TestClient {
  as_user(name)
    .with_login(anonymous().post("/login", "name={name}&password={name}+password", :form))
}

pub fn try_post(author: TestClient, text: Str, audience: Str = "public") -> Reply {
  author.post("/posts", json.object().put("text", text).put("audience", audience).finish())
}

// Returns the new post's id.
pub fn post(author: TestClient, text: Str, audience: Str = "public") -> Text {
  reply = try_post(author, text, audience)
  expect reply.status() == 201
  reply.text_at("id")
}

pub fn all_post(authors: [TestClient], text: Str, audience: Str = "public") {
  for author in authors { _ = post(author, text, audience) }
}

pub fn try_repost(reposter: TestClient, id: Str, audience: Str = "public") -> Reply {
  reposter.post("/posts", json.object().put("repost_of", id).put("audience", audience).finish())
}

// Returns the repost's own id.
pub fn repost(reposter: TestClient, id: Str, audience: Str = "public") -> Text {
  reply = try_repost(reposter, id, audience)
  expect reply.status() == 201
  reply.text_at("id")
}

pub fn put(client: TestClient, path: Str) { expect client.put(path, "").status() == 204 }

pub fn delete(client: TestClient, path: Str) { expect client.delete(path).status() == 204 }

pub fn followed_by(reader: TestClient, name: Str) -> TestClient {
  author = sign_up(name)
  put(reader, "/me/following/{name}")
  author
}

// Returns a reader called "reader", and the authors whom they follow.
pub fn reader_of(names: [Str]) -> (TestClient, List<TestClient>) {
  reader = sign_up("reader")
  (reader, names.map(name => followed_by(reader, name)))
}

// Has Ann post the first text, Bo the second, and so on, and returns a reader who follows them.
pub fn reader_after(texts: [Str]) -> TestClient {
  (reader, authors) = reader_of(["ann", "bo", "cy", "di"])
  for at, text in texts { _ = post(authors[at], text) }
  reader
}

// Mutes the phrase for the reader or suppresses it, and runs the test once each way.
pub fn keep_out(reader: TestClient, phrase: Str) {
  (keeper, list) = each_list(reader)
  put(keeper, "{list}/{phrase.percent_encode()}")
}

// Returns a list of phrases that applies to the reader, and who keeps it. The test runs for both.
pub fn each_list(reader: TestClient) -> (TestClient, Text) {
  if each(true, false) { return (reader, "/muted-phrases") }
  (log_in("admin"), "/suppressed-phrases")
}

// Returns each topic's phrase and its count of authors.
pub fn topics_of(reader: TestClient) -> List<Text> {
  reply = reader.get("/topics")
  var shown = List<Text>()
  for at in 0..reply.int_at("topics.size") {
    shown.push("{reply.text_at("topics.{at}.phrase")} {reply.int_at("topics.{at}.authors")}")
  }

  shown
}

pub fn expect_one_topic(reader: TestClient, topic: Str, earliest: Str) {
  expect topics_of(reader) == [Text(topic)]
  reply = reader.get("/topics")
  expect reply.json_at("topics.0.related") == "[]"
  expect reply.text_at("topics.0.earliest.author") == earliest
}

// Like `topics_of`, with the related phrases too, as in "earthquake + lisbon 4".
pub fn topics_in_full(reader: TestClient) -> List<Text> {
  json.parse(reader.get("/topics").body).at("topics").items().map(topic => {
    phrases = [topic.at("phrase").text()] + topic.at("related").decode<List<Text>>()
    "{phrases.join(" + ")} {topic.at("authors").int()}"
  })
}

// `rest` is more of the query, such as "&limit=3".
pub fn open(reader: TestClient, phrase: Str, rest: Str = "") -> Reply {
  reader.get("/topic-posts?phrase={phrase.percent_encode()}{rest}")
}

pub fn ids_in(page: Reply) -> List<Text> {
  json.parse(page.body).at("items").items().map(item => item.at("id").text())
}

pub data Credit is Json { id: Text, author: Text, posted_at: Text }
pub data Quote is Json { id: Text, author: Text, posted_at: Text, text: Text, original: Credit? }

pub data Story is Json {
  phrase: Text,
  related: List<Text>,
  authors: Int,
  usual_authors: Int,
  peak_authors: Int,
  representative: Quote,
  earliest: Quote,
  start: Text,
  end: Text,
}

pub fn stories_of(reader: TestClient, query: Str = "") -> List<Story> {
  json.decode_strict<List<Story>>(reader.get("/catch-up{query}").json_at("stories"))
}

// Returns each story as `topics_in_full` does a topic.
pub fn stories_in_full(reader: TestClient) -> List<Text> {
  stories_of(reader).map(story => "{([story.phrase] + story.related).join(" + ")} {story.authors}")
}

// Opens the story, and reads all of its pages.
pub fn Story.posts(self, reader: TestClient) -> List<Quote> {
  var posts = List<Quote>(), from = ""
  loop {
    page = open(reader, @phrase, "&start={@start}&end={@end}&limit=7&from={from}")
    posts.append(json.decode_strict<List<Quote>>(page.json_at("items")))
    if page.json_at("next") == "null" { return posts }
    from = page.text_at("next")
  }
}
