import tasks
import server/scenarios { kill, start }
import ./scenes { delete, log_in, post, put, reader_of, sign_up, topics_of, with_server }

test "a suppressed phrase leaves everyone's topics along with its fragments, until it's restored"
    with scenarios {
  with_server(() => {
    (reader, authors) = reader_of(["ann", "bo", "cy"])
    for author in authors {
      _ = post(author, "vile insult")
      _ = post(author, "Eclipse, you ＶＩＬＥ... in\u{200b}sult")
      _ = post(author, "eclipse")
    }

    expect reader.get("/topics").contains("vile insult")
    admin = log_in("admin")
    put(admin, "/suppressed-phrases/Vile%20Insult")
    kill()
    start([])
    expect topics_of(reader) == ["eclipse 3"]
    reply = reader.get("/topics")
    for quote in ["representative", "earliest"] {
      expect reply.text_at("topics.0.{quote}.text") == "eclipse"
    }

    expect reader.get("/members/ann/posts").int_at("items.size") == 3
    delete(admin, "/suppressed-phrases/vile%20insult")
    expect reader.get("/topics").contains("vile insult")
  })
}

test "only moderators suppress phrases, and only an admin appoints them" with scenarios {
  with_server(() => {
    (admin, mo, bo) = (log_in("admin"), sign_up("mo"), sign_up("bo"))
    expect mo.put("/suppressed-phrases/insult", "").status() == 403
    expect mo.put("/moderators/mo", "").status() == 403

    put(admin, "/moderators/mo")
    put(mo, "/suppressed-phrases/insult")
    expect mo.put("/moderators/bo", "").status() == 403
    expect bo.get("/suppressed-phrases").status() == 403
    expect bo.delete("/suppressed-phrases/insult").status() == 403
    expect admin.delete("/moderators/admin").status() == 403

    delete(admin, "/moderators/mo")
    expect mo.delete("/suppressed-phrases/insult").status() == 403
    expect admin.get("/suppressed-phrases").text_at("items.0.moderator") == "mo"

    delete(mo, "/me")
    listed = admin.get("/suppressed-phrases")
    expect listed.text_at("items.0.phrase") == "insult"
    expect listed.json_at("items.0.moderator") == "null"
  })
}

test "two moderators who suppress a phrase at once both succeed, and it's listed once"
    with scenarios {
  with_server(() => {
    (admin, mo) = (log_in("admin"), sign_up("mo"))
    put(admin, "/moderators/mo")
    _ = simulate(
      only: [],
      () => tasks.map([admin, mo], each => put(each, "/suppressed-phrases/insult")),
    )
    expect mo.get("/suppressed-phrases").int_at("items.size") == 1
  })
}
