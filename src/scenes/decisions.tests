// What has to hold for each decision that rests on a post's words.
import calls { ExportCall }
import server/scenarios { TestClient }
import ../account { joined, signed_in }
import ../cast { dismissal, lending, regular, seen, set_body, start_topic }
import ../main { play }
import ../moderating
import ../posting
import ../reporting
import ../revising

with scenarios

type Decision = approve | decline | vouch | withdraw | let_stand

test "a decision is refused if the post was edited after it was read, and taken once it's reread" {
  (decision, earlier_edits) = (Decision.all[each(0..Decision.all.size)], each(0..3))
  play(() => {
    author = if decision is :let_stand { regular("nia") } else { joined("nia") }
    decider = if decision is :withdraw { copy author } else { signed_in("admin") }
    id = start_topic(author, "Bread")
    if decision is :let_stand { _ = decider.send(Server.reporting.report(id, 0, "Rude")) }
    for number in 0..earlier_edits { set_body(author, id, "Edit {number}") }

    out_of_date = call_for(decision, decider, author, id)
    set_body(author, id, "Abuse")
    expect decider.send(out_of_date) fails e and e.code == "changed_elsewhere"
    decider.send(call_for(decision, decider, author, id))
  })
}

fn call_for(
  decision: Decision,
  decider: TestClient,
  author: TestClient,
  id: Str,
) -> ExportCall<()> {
  match decision {
    :approve => Server.moderating.approve(seen(decider, id))
    :decline => Server.moderating.decline(seen(decider, id), "No")
    :vouch => lending(decider, author)
    :withdraw => Server.revising.withdraw(seen(decider, id))
    :let_stand => dismissal(decider)
  }
}

// A request has a limit on its size, so others mustn't be able to make a decision outgrow that.
test "letting a post stand takes no more bytes however many have reported it" {
  play(() => {
    (mo, bread) = (signed_in("admin"), start_topic(regular("ann"), "Bread"))
    sizes = ["nia", "ola", "pip"].map(name => {
      _ = joined(name).send(Server.reporting.report(bread, 0, "Rude"))
      dismissal(mo).body.size
    })

    expect sizes.min() == sizes.max()
  })
}

test "a vouch can be lent to someone with ten of the longest posts waiting" {
  play(() => {
    (ann, nia) = (regular("ann"), joined("nia"))
    longest = "\u{1}".repeat(10_000)  // JSON takes six bytes for each of these.
    for _ in 0..10 {
      _ = nia.send(Server.posting.start_topic(:general, "Long", longest))
    }

    ann.send(lending(ann, nia))
  })
}
