import test_tabs { css }
import server/scenarios
import ./account { joined, signed_in }
import ./cast { regular, remove, start_topic, titles }
import ./main { play }
import ./revising { set_body }

with scenarios

test "a moderator sees what was reported even after an edit, and lets it stand" with test_tabs {
  play(() => {
    (ann, nia) = (regular("ann"), joined("nia"))
    bread = start_topic(ann, "Bread")
    reader = nia.open_tab("/topics/{bread}")
    reader.click("Report")
    reader.type("Reason", "Rude")
    reader.click("Send report")
    expect reader.is_disabled("Reported")
    set_body(ann, bread, "Polite")
    joined("ola").send(Server.reporting.report(bread, "Dull"))

    tab = signed_in("admin").open_tab("/queue?tray=reported")
    expect tab.texts(css(".count")) == ["1", "1"]
    expect tab.texts(css(".reports p")) == ["nia: Rude", "ola: Dull"]
    expect tab.texts(css(".reports blockquote"))
      == ["When they reported it, it said: Bread About Bread"]
    tab.click("Let it stand")
    expect tab.is_visible("Nothing has been reported.") and titles(nia) == ["Bread"]
  })
}

test "a report isn't dismissed unread, and a removal closes them all" {
  play(() => {
    (mo, ann, nia) = (signed_in("admin"), regular("ann"), joined("nia"))
    bread = start_topic(ann, "Bread")
    nia.send(Server.reporting.report(bread, "Dull"))
    dismissal = Server.reporting.dismiss(Seen.of(mo.send(Server.reporting.open())[0].complaint))
    expect ann.send(dismissal) fails e and e.kind is :forbidden
    joined("ola").send(Server.reporting.report(bread, "A threat"))
    expect mo.send(dismissal) fails e and e.code == "changed_elsewhere"
    remove(mo, bread)
    expect mo.send(dismissal) fails e and e.message == "Those reports have already been dealt with."
    for id in [bread, start_topic(ann, "Mine"), start_topic(nia, "Waiting")] {
      expect ann.send(Server.reporting.report(id, "Bad")) fails e and e.kind is :invalid
    }
  })
}
