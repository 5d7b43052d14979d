import calls { ExportCall }
import test_tabs { css }
import server/scenarios { TestClient }
import ./account { joined, signed_in }
import ./cast { approve, bodies, is_regular, regular, remove, seen, start_topic, titles }
import ./main { play }
import ./posting
import ./reading
import ./revising { set_body }

with scenarios

test "a moderator sees what was reported even after an edit, and lets it stand" with test_tabs {
  play(() => {
    (ann, nia) = (regular("ann"), joined("nia"))
    bread = start_topic(ann, "Bread")
    reader = nia.open_tab("/topics/{bread}")
    reader.click("Report")
    reader.type("Reason", "Rude")
    reader.click("Send report")
    expect reader.is_disabled("Reported")
    set_body(ann, bread, "Polite")
    joined("ola").send(Server.reporting.report(bread, "Dull"))

    tab = signed_in("admin").open_tab("/queue?tray=reported")
    expect tab.texts(css(".count")) == ["1", "1"]
    expect tab.texts(css(".reports p")) == ["nia: Rude", "ola: Dull"]
    expect tab.texts(css(".reports blockquote"))
      == ["When they reported it, it said: Bread About Bread"]
    tab.click("Let it stand")
    expect tab.is_visible("Nothing has been reported.") and titles(nia) == ["Bread"]
  })
}

test "someone who has reported a post is offered a way to replace their report" with test_tabs {
  play(() => {
    reader = joined("nia").open_tab("/topics/{start_topic(regular("ann"), "Bread")}")
    expect not reader.is_visible("Report again")
    for (button, reason) in [("Report", "Dull"), ("Report again", "Rude")] {
      reader.click(button)
      reader.type("Reason", reason)
      reader.click("Send report")
    }

    tab = signed_in("admin").open_tab("/queue?tray=reported")
    expect tab.texts(css(".reports p")) == ["nia: Rude"]
  })
}

test "letting a newcomer's post stand publishes no other, and doesn't make them a regular" {
  play(() => {
    (mo, ann, ola) = (signed_in("admin"), regular("ann"), joined("ola"))
    (bread, jam) = (start_topic(ola, "Bread"), start_topic(ola, "Jam"))
    approve(mo, bread)
    ann.send(Server.reporting.report(bread, "Dull"))
    mo.send(dismissal(mo))
    expect ola.send(Server.reading.my_waiting_posts()).map(it => it.id) == [jam]
    expect titles(ann) == ["Bread"] and not is_regular(ola)
  })
}

test "a report isn't dismissed unread, and a removal closes them all" {
  play(() => {
    (mo, ann, nia) = (signed_in("admin"), regular("ann"), joined("nia"))
    bread = start_topic(ann, "Bread")
    nia.send(Server.reporting.report(bread, "Dull"))
    call = dismissal(mo)
    expect ann.send(call) fails e and e.kind is :forbidden
    joined("ola").send(Server.reporting.report(bread, "A threat"))
    expect mo.send(call) fails e and e.code == "changed_elsewhere"
    remove(mo, bread)
    expect mo.send(call) fails e and e.message == "Those reports have already been dealt with."
    for id in [bread, start_topic(ann, "Mine"), start_topic(nia, "Waiting")] {
      expect ann.send(Server.reporting.report(id, "Bad")) fails e and e.kind is :invalid
    }
  })
}

pub fn dismissal(moderator: TestClient) -> ExportCall<()> {
  Server.reporting.dismiss(Seen.of(moderator.send(Server.reporting.open())[0].complaint))
}

test "a withdrawn post's report stays open, with just the words that it was about" with test_tabs {
  play(() => {
    (mo, ann, bo) = (signed_in("admin"), regular("ann"), regular("bo"))
    id = bo.send(Server.posting.start_topic(:general, "Bread", "first words"))
    ann.send(Server.reporting.report(id, "Rude"))
    set_body(bo, id, "second words")
    bo.send(Server.revising.withdraw(seen(bo, id)))

    tab = mo.open_tab("/queue?tray=reported")
    expect tab.texts(css(".reports p")) == ["ann: Rude"]
    expect tab.texts(css(".post .author, .post .badge")) == ["bo", "Withdrawn"]
    expect tab.texts(css(".reports blockquote"))
      == ["When they reported it, it said: Bread first words"]
    expect tab.received_text().contains("first words")
      and not tab.received_text().contains("second words")
    for other in [copy mo, copy ann] { expect bodies(other, id) fails e and e.kind is :not_found }

    tab.click("Close the reports")
    expect tab.is_visible("Nothing has been reported.")
    expect bo.send(Server.reading.thread(id, "")).posts[0].status is :withdrawn
    expect bodies(bo, id) == ["second words"] and titles(ann) == []
  })
}

test "a report can be replaced once its post is withdrawn, but gains no later words" {
  play(() => {
    (mo, nia) = (signed_in("admin"), joined("nia"))
    author = if each(false, true) { copy mo } else { regular("bo") }
    bread = start_topic(author, "Bread")
    nia.send(Server.reporting.report(bread, "Dull"))
    set_body(author, bread, "Abuse")
    author.send(Server.revising.withdraw(seen(author, bread)))
    nia.send(Server.reporting.report(bread, "Rude"))
    expect joined("ola").send(Server.reporting.report(bread, "Rude")) fails e and e.kind is :invalid

    entry = mo.send(Server.reporting.open())[0]
    expect entry.post is none and entry.reports.map(it => it.reason) == ["Rude"]
    expect entry.reports[0].earlier_text == "Bread\nAbout Bread"
    mo.send(dismissal(mo))
    expect nia.send(Server.reporting.report(bread, "Rude")) fails e and e.kind is :invalid
  })
}

test "a moderator who has read an apology doesn't let the abuse that replaced it stand" {
  play(() => {
    (mo, ann) = (signed_in("admin"), regular("ann"))
    bread = start_topic(ann, "Bread")
    joined("nia").send(Server.reporting.report(bread, "Rude"))
    set_body(ann, bread, "Sorry")
    out_of_date = dismissal(mo)
    set_body(ann, bread, "Abuse")
    expect mo.send(out_of_date) fails e and e.code == "changed_elsewhere"
  })
}

test "the longest post can be left standing, though a crowd reported it before an edit" {
  set_time_limit(2m)
  play(() => {
    (mo, ann) = (signed_in("admin"), regular("ann"))
    bread = start_topic(ann, "Bread")
    set_body(ann, bread, "🍞".repeat(10_000))
    for number in 1..=51 {
      joined("reader{number}").send(Server.reporting.report(bread, "Long"))
    }

    set_body(ann, bread, "Sorry")
    mo.send(dismissal(mo))
    expect mo.send(Server.reporting.open()) == []
  })
}
