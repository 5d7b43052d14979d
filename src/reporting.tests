import calls { ExportCall }
import test_tabs { BrowserTab, css }
import server/scenarios { TestClient, wait }
import ./account { joined, signed_in }
import ./cast {
  approve, bodies, dismissal, is_regular, regular, remove, seen, set_body, start_topic, titles,
}
import ./main { play }
import ./posting
import ./reading
import ./revising

with scenarios

test "a moderator sees what was reported even after an edit, and lets it stand" with test_tabs {
  play(() => {
    (ann, nia) = (regular("ann"), joined("nia"))
    bread = start_topic(ann, "Bread")
    reader = nia.open_tab("/topics/{bread}")
    reader.click("Report")
    reader.type("Reason", "Rude")
    reader.click("Send report")
    expect reader.is_disabled("Reported")
    set_body(ann, bread, "Polite")
    _ = joined("ola").send(Server.reporting.report(bread, 1, "Dull"))

    tab = signed_in("admin").open_tab("/queue?tray=reported")
    expect tab.texts(css(".count")) == ["1", "1"]
    expect tab.texts(css(".reports p")) == ["nia: Rude", "ola: Dull"]
    expect tab.texts(css(".reports blockquote"))
      == ["When they reported it, it said: Bread About Bread"]
    tab.click("Let it stand")
    expect tab.is_visible("Nothing has been reported.") and titles(nia) == ["Bread"]
  })
}

test "someone who has reported a post is offered a way to replace their report" with test_tabs {
  play(() => {
    reader = joined("nia").open_tab("/topics/{start_topic(regular("ann"), "Bread")}")
    expect not reader.is_visible("Report again")
    for (button, reason) in [("Report", "Dull"), ("Report again", "Rude")] {
      reader.click(button)
      reader.type("Reason", reason)
      reader.click("Send report")
    }

    tab = signed_in("admin").open_tab("/queue?tray=reported")
    expect tab.texts(css(".reports p")) == ["nia: Rude"]
  })
}

test "letting a newcomer's post stand publishes no other, and doesn't make them a regular" {
  play(() => {
    (mo, ann, ola) = (signed_in("admin"), regular("ann"), joined("ola"))
    (bread, jam) = (start_topic(ola, "Bread"), start_topic(ola, "Jam"))
    approve(mo, bread)
    _ = ann.send(Server.reporting.report(bread, 0, "Dull"))
    mo.send(dismissal(mo))
    expect ola.send(Server.reading.my_waiting_posts()).map(it => it.id) == [jam]
    expect titles(ann) == ["Bread"] and not is_regular(ola)
  })
}

test "a report isn't dismissed unread, and a removal closes them all" {
  play(() => {
    (mo, ann, nia) = (signed_in("admin"), regular("ann"), joined("nia"))
    bread = start_topic(ann, "Bread")
    _ = nia.send(Server.reporting.report(bread, 0, "Dull"))
    call = dismissal(mo)
    expect ann.send(call) fails e and e.kind is :forbidden
    _ = joined("ola").send(Server.reporting.report(bread, 0, "A threat"))
    expect mo.send(call) fails e and e.code == "changed_elsewhere"
    remove(mo, bread)
    expect mo.send(call) fails e and e.message == "Those reports have already been dealt with."
    for id in [bread, start_topic(ann, "Mine"), start_topic(nia, "Waiting")] {
      expect ann.send(Server.reporting.report(id, 0, "Bad")) fails e and e.kind is :invalid
    }
  })
}

test "a withdrawn post's report stays open, with just the words that it was about" with test_tabs {
  play(() => {
    (mo, ann, bo) = (signed_in("admin"), regular("ann"), regular("bo"))
    id = bo.send(Server.posting.start_topic(:general, "Bread", "first words"))
    _ = ann.send(Server.reporting.report(id, 0, "Rude"))
    set_body(bo, id, "second words")
    bo.send(Server.revising.withdraw(seen(bo, id)))

    tab = mo.open_tab("/queue?tray=reported")
    expect tab.texts(css(".reports p")) == ["ann: Rude"]
    expect tab.texts(css(".post .author, .post .badge")) == ["bo", "Withdrawn"]
    expect tab.texts(css(".reports blockquote"))
      == ["When they reported it, it said: Bread first words"]
    expect tab.received_text().contains("first words")
      and not tab.received_text().contains("second words")
    for other in [copy mo, copy ann] { expect bodies(other, id) fails e and e.kind is :not_found }

    tab.click("Close the reports")
    expect tab.is_visible("Nothing has been reported.")
    expect bo.send(Server.reading.thread(id, "")).posts[0].status is :withdrawn
    expect bodies(bo, id) == ["second words"] and titles(ann) == []
  })
}

test "a report can be replaced once its post is withdrawn, but gains no later words" {
  play(() => {
    (mo, nia) = (signed_in("admin"), joined("nia"))
    author = if each(false, true) { copy mo } else { regular("bo") }
    bread = start_topic(author, "Bread")
    _ = nia.send(Server.reporting.report(bread, 0, "Dull"))
    set_body(author, bread, "Abuse")
    author.send(Server.revising.withdraw(seen(author, bread)))
    _ = nia.send(Server.reporting.report(bread, 0, "Rude"))
    expect joined("ola").send(Server.reporting.report(bread, 0, "Rude")) fails e
      and e.kind is :invalid

    entry = mo.send(Server.reporting.open())[0]
    expect entry.post is none and entry.reports.map(it => it.reason) == ["Rude"]
    expect entry.reports[0].earlier_text == "Bread\nAbout Bread"
    mo.send(dismissal(mo))
    expect nia.send(Server.reporting.report(bread, 0, "Rude")) fails e and e.kind is :invalid
  })
}

test "a moderator who has read an apology doesn't let the abuse that replaced it stand" {
  play(() => {
    (mo, ann) = (signed_in("admin"), regular("ann"))
    bread = start_topic(ann, "Bread")
    _ = joined("nia").send(Server.reporting.report(bread, 0, "Rude"))
    set_body(ann, bread, "Sorry")
    out_of_date = dismissal(mo)
    set_body(ann, bread, "Abuse")
    expect mo.send(out_of_date) fails e and e.code == "changed_elsewhere"
  })
}

test "the longest post can be left standing, though a crowd reported it before an edit" {
  set_time_limit(2m)
  play(() => {
    (mo, ann) = (signed_in("admin"), regular("ann"))
    bread = start_topic(ann, "Bread")
    set_body(ann, bread, "🍞".repeat(10_000))
    for number in 1..=51 {
      _ = joined("reader{number}").send(Server.reporting.report(bread, 1, "Long"))
    }

    set_body(ann, bread, "Sorry")
    mo.send(dismissal(mo))
    expect mo.send(Server.reporting.open()) == []
  })
}

// ## An edit while the report is being written

const warning = "The post was edited while they were writing this report."

fn start_report(tab: BrowserTab, reason: Str) {
  tab.click(if tab.is_visible("Report again") { "Report again" } else { "Report" })
  tab.type("Reason", reason)
}

// Returns whether the reporter is told of an edit.
fn send_report(tab: BrowserTab) -> Bool {
  tab.click("Send report")
  expect tab.has_text(css("body"), "Thank you.") and tab.count(css("dialog")) == 0
  tab.has_text(css("body"), "The post was edited while you were writing")
}

fn report_lines(moderator: BrowserTab) -> List<Text> {
  wait(5s)
  moderator.texts(css(".reports :is(p, blockquote)"))
}

test "a report is taken, and overtaken, if its post was edited while it was being written"
    with test_tabs {
  play(() => {
    (ann, bo, nia) = (regular("ann"), regular("bo"), joined("nia"))
    cast.vouch_for(ann, nia)
    id = nia.send(Server.posting.start_topic(:general, "Hi", "You are all idiots"))
    (of_bo, of_ann) = (bo.open_tab("/topics/{id}"), ann.open_tab("/topics/{id}"))
    queue = signed_in("admin").open_tab("/queue?tray=reported")
    start_report(of_bo, "Insults everyone")
    set_body(nia, id, "You are all lovely")
    wait(5s)
    expect send_report(of_bo)
    expect report_lines(queue) == ["bo: Insults everyone", warning]

    start_report(of_ann, "Flattery")
    expect not send_report(of_ann)
    expect report_lines(queue) == ["ann: Flattery", "bo: Insults everyone", warning]

    set_body(nia, id, "Good morning")
    anns: List<Text> = ["ann: Flattery", "When they reported it, it said: Hi You are all lovely"]
    expect report_lines(queue)
      == anns + ["bo: Insults everyone", warning, "It had been changed to: Hi You are all lovely"]

    of_bo.reload()
    start_report(of_bo, "Dull")
    expect not send_report(of_bo)
    expect report_lines(queue) == anns + ["bo: Dull"]
  })
}

type Meanwhile = nothing | edited | edited_unseen | edited_and_undone
type Afterward = nothing | edited | withdrawn

test "whenever a post is edited, no other words pass for the ones that Report was pressed on"
    with test_tabs {
  set_time_limit(2m)
  has_history = each(false, true)
  meanwhile: Meanwhile = each(:nothing, :edited, :edited_unseen, :edited_and_undone)
  afterward: Afterward = each(:nothing, :edited, :withdrawn)
  play(() => {
    ann = regular("ann")
    id = start_topic(ann, "Bread")
    tab = joined("nia").open_tab("/topics/{id}")
    if has_history {
      start_report(tab, "Dull")
      _ = send_report(tab)
      set_body(ann, id, "Pressed on")
      wait(10s)
    }

    pressed_on = tab.texts(css(".body"))[0]
    start_report(tab, "Rude")
    if meanwhile is not :nothing { set_body(ann, id, "Swapped") }
    if meanwhile is :edited_and_undone { set_body(ann, id, pressed_on) }
    if meanwhile is not :edited_unseen { wait(5s) }
    expect send_report(tab) == (meanwhile is not :nothing)

    sent_on = bodies(ann, id)[0]
    if afterward is not :nothing { set_body(ann, id, "Later") }
    if afterward is :withdrawn { ann.send(Server.revising.withdraw(seen(ann, id))) }
    notes: List<Text> = match (meanwhile, afterward) {
      (:nothing, :nothing) => []
      (:nothing, _) => ["When they reported it, it said: Bread {pressed_on}"]
      (_, :nothing) => [warning]
      else => [warning, "It had been changed to: Bread {sent_on}"]
    }

    expect report_lines(signed_in("admin").open_tab("/queue?tray=reported"))
      == ["nia: Rude"] + notes
  })
}

test "a withdrawn post's report stays overtaken, unless it's made again for the words that it keeps" {
  pressed_on = each(0, 1, 2)
  play(() => {
    (mo, ann, nia) = (signed_in("admin"), regular("ann"), joined("nia"))
    bread = start_topic(ann, "Bread")
    set_body(ann, bread, "First edit")
    expect nia.send(Server.reporting.report(bread, 0, "Rude"))
    set_body(ann, bread, "Second edit")
    ann.send(Server.revising.withdraw(seen(ann, bread)))
    expect not nia.send(Server.reporting.report(bread, pressed_on, "Still rude"))
    shown = mo.send(Server.reporting.open())[0].reports[0]
    expect shown.earlier_text == "Bread\nFirst edit" and shown.is_overtaken == (pressed_on != 1)
  })
}

test "no count of edits overtakes the report of a post that was never edited" {
  edits = each(-1, 0, 1)
  play(() => {
    bread = start_topic(regular("ann"), "Bread")
    expect not joined("nia").send(Server.reporting.report(bread, edits, "Rude"))
    expect not signed_in("admin").send(Server.reporting.open())[0].reports[0].is_overtaken
  })
}

test "a post isn't left standing if a report has been replaced by an overtaken one since it was read" {
  play(() => {
    (mo, ann, nia) = (signed_in("admin"), regular("ann"), joined("nia"))
    bread = start_topic(ann, "Bread")
    set_body(ann, bread, "Sorry")
    expect not nia.send(Server.reporting.report(bread, 1, "Rude"))
    out_of_date = dismissal(mo)
    expect nia.send(Server.reporting.report(bread, 0, "Rude"))
    expect mo.send(out_of_date) fails e and e.code == "changed_elsewhere"
  })
}
