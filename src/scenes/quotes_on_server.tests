// What the server does with a reply that quotes a post. quotes_on_page.tests has the rest.
import calls { Edit, Seen }
import tasks
import server/scenarios { TestClient, kill, start, wait }
import ../account { joined, signed_in }
import ../cast {
  bodies, news, overturn, quote, quotes_in, regular, remove, reply, set_body, start_bread, titles,
  vouch_for,
}
import ../main { play }
import ../posting { Quoting }
import ../profiles
import ../reading
import ../revising
import ../shown { PostVersion, Wording }

with scenarios

fn texts(reader: TestClient, topic_id: Str) -> List<Text> {
  quotes_in(reader, topic_id).map(shown => match shown {
    :hidden => Text("(hidden)")
    :of(post) => "{post.author}: {post.text}{if post.is_edited { " (edited)" } else { "" }}"
  })
}

test "a quote has its author's present name, sends no notice, and outlasts a restart" {
  play(() => {
    (ann, bo) = (regular("ann"), regular("bo"))
    bread = start_bread(ann)
    earlier = news(ann)
    _ = quote(bo, bread, bread, "Why?")
    expect news(ann) == earlier + ["bo replied to “Bread”."]
    _ = ann.send(Server.profiles.rename(Edit.of("ann", "Anna")))
    kill()
    start([])
    expect texts(joined("nia"), bread) == ["Anna: Use rye."]
  })
}

test "a quote has 200 characters at most, and the reply still needs, and has room for, its own" {
  letter = each("é", "a", "😀")
  play(() => {
    (ann, bo) = (regular("ann"), regular("bo"))
    bread = start_bread(ann)
    (whole, cut) = (reply(ann, bread, letter.repeat(200)), reply(ann, bread, letter.repeat(201)))
    _ = (quote(bo, bread, whole, "Why?"), quote(bo, bread, cut, letter.repeat(10_000)))
    expect texts(ann, bread) == ["ann: {letter.repeat(200)}", "ann: {letter.repeat(200)}…"]
    for body in ["", " ", letter.repeat(10_001)] {
      sent = `{"topic_id":"`
        + bread
        + `","quoting":{"post_id":"`
        + cut
        + `","edits":0},"body":"`
        + body
        + `"}`
      answer = bo.post("/_calls/posting/reply", sent)
      expect answer.status() == 400 and answer.body.contains("Write something")
    }

    expect bodies(ann, bread).size == 5
  })
}

test "a quote keeps its words through edits of the post and of the reply, and search ignores it" {
  play(() => {
    (ann, bo) = (regular("ann"), regular("bo"))
    bread = start_bread(ann)
    why = quote(bo, bread, bread, "Why?")
    wait(1h)
    set_body(ann, bread, "Use spelt.")
    expect texts(ann, bread) == ["ann: Use rye. (edited)"]
    expect titles(ann, search: "rye") == [] and titles(ann, search: "why") == ["Bread"]
    change = Edit.of(Wording { body: "Why?" }, Wording { body: "Why not wheat?" })
    _ = bo.send(Server.revising.reword(why, change))
    expect texts(ann, bread) == ["ann: Use rye. (edited)"]
    expect bodies(ann, bread) == ["Use spelt.", "Why not wheat?"]
  })
}

test "any edit counts, even one that leaves the quoted words as they were, but an idle save doesn't" {
  play(() => {
    (ann, bo) = (regular("ann"), regular("bo"))
    first = Wording { title: "Bread", body: "x".repeat(200) + "rye" }
    bread = ann.send(Server.posting.start_topic(:general, "Bread", first.body))
    _ = ann.send(Server.revising.reword(bread, Edit.of(first, first)))
    _ = quote(bo, bread, bread, "Why?")
    expect texts(bo, bread) == ["ann: {"x".repeat(200)}…"]
    second =
      each(Wording { ..first, title: "Loaves" }, Wording { ..first, body: "x".repeat(200) + "oat" })
    _ = ann.send(Server.revising.reword(bread, Edit.of(first, second)))
    if each(false, true) {
      _ = ann.send(Server.revising.reword(bread, Edit.of(second, first)))
    }

    expect texts(bo, bread) == ["ann: {"x".repeat(200)}… (edited)"]
    expect quote(bo, bread, bread, "Late") fails e and e.message.contains("has been edited since")
  })
}

test "a reply that races an edit is refused, or else quotes the words that its writer saw" {
  play(() => {
    (ann, bo) = (regular("ann"), regular("bo"))
    bread = start_bread(ann)
    sending = Server.posting.reply(bread, Quoting { post_id: bread, edits: 0 }, "Why?")
    rye = Wording { title: "Bread", body: "Use rye." }
    editing = Server.revising.reword(bread, Edit.of(rye, Wording { ..rye, body: "Use spelt." }))
    simulate(only: [], () => {
      statuses = tasks.map_index(2, i => {
        if i == 0 { bo.post_call(sending).status() } else { ann.post_call(editing).status() }
      })

      if statuses == [200, 200] {
        expect texts(bo, bread) == ["ann: Use rye. (edited)"]
      } else {
        expect statuses == [400, 200] and bodies(bo, bread) == ["Use spelt."]
      }
    })
  })
}

test "only a post that's up in the same topic can be quoted, and the refusals are all alike" {
  play(() => {
    (mo, ann, nia) = (signed_in("admin"), regular("ann"), joined("nia"))
    bread = start_bread(ann)
    (waiting, removed) = (reply(nia, bread, "Waiting"), reply(ann, bread, "Removed"))
    remove(mo, removed)
    withdrawn = PostVersion { id: reply(ann, bread, "Oops"), words: Wording { body: "Oops" } }
    ann.send(Server.revising.withdraw(Seen.of(withdrawn)))
    for id in [cast.start_topic(ann, "Jam"), "nothing", "", waiting, removed, withdrawn.id] {
      for writer in [copy mo, copy ann, copy nia] {
        for edits in [0, 1] {
          expect quote(writer, bread, id, "Why?", edits: edits) fails e
            and e.message.starts_with("The post that you quoted isn't up in this topic.")
        }
      }
    }
  })
}

test "a quote of a removed post is read just by those who can read that, until it's overturned" {
  play(() => {
    (mo, ann, bo) = (signed_in("admin"), regular("ann"), regular("bo"))
    (nia, ola, bread) = (joined("nia"), joined("ola"), start_bread(ann))
    vouch_for(ann, nia)
    spam = reply(nia, bread, "Buy mine")
    _ = quote(bo, bread, spam, "No")
    remove(mo, spam)
    expect [mo, nia, ann].all(reader => texts(reader, bread) == ["nia: Buy mine"])
    expect [bo, ola].all(reader => texts(reader, bread) == ["(hidden)"])
    overturn(mo, spam)
    expect texts(ola, bread) == ["nia: Buy mine"]
  })
}

test "a quote of a withdrawn post is read only by that post's author" {
  play(() => {
    (mo, ann, bo) = (signed_in("admin"), regular("ann"), regular("bo"))
    bread = start_bread(ann)
    oops = PostVersion { id: reply(ann, bread, "Oops"), words: Wording { body: "Oops" } }
    _ = quote(bo, bread, oops.id, "What?")
    ann.send(Server.revising.withdraw(Seen.of(oops)))
    expect texts(ann, bread) == ["ann: Oops"]
    expect [mo, bo].all(reader => texts(reader, bread) == ["(hidden)"])
  })
}
