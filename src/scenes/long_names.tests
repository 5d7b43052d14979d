// The widest name has to fit, which takes a real browser to see.
import calls { Edit }
import test_tabs { BrowserTab, css }
import server/scenarios { TestClient, day, wait }
import ../account { joined, signed_in }
import ../cast { appeal, id_of, quote, regular, remove, reply, seen, start_topic, vouch_for }
import ../home
import ../main { play }
import ../people
import ../profiles
import ../reporting
import ../revising

with scenarios, test_tabs

const widest = "W".repeat(40)

fn renamed(member: TestClient, name: Str) -> TestClient {
  _ = member.send(Server.profiles.rename(Edit.of(member.send(Server.home.me()).name, name)))
  member
}

test "a name of 40 Ws fits the vouch dialog on a phone" {
  play(() => {
    _ = renamed(joined("nia"), widest)
    tab = regular("ann").open_tab("/vouches")
    tab.resize(360, 740)
    tab.click("Vouch for {widest}")
    expect tab.texts(css("dialog h2")) == ["Vouch for {widest}?"]
    expect not tab.overflows_horizontally(css("html, dialog, dialog h2"))
    box = tab.bounding_box(css("dialog"))
    expect box.x >= 0.0 and box.x + box.width <= 360.0
  })
}

// All that can hold a name. An excerpt is meant to be cut off, and a table's menu button to be
// wider than its cell.
const boxes = """
  html header main aside dialog article li h1 h2 h3 p:not(.excerpt) .card .row .badge
  figure div:has(>table) td:not(:has(button))
  """

fn check_fit(tab: BrowserTab, screen: Str) {
  expect tab.has_text(css("body"), widest[1..])
  spilling = boxes.words()
    .list()
    .filter(it => tab.count(css(it)) > 0 and tab.overflows_horizontally(css(it)))
  expect (screen, spilling) == (screen, [])
}

fn check_screens(member: TestClient, width: Int, addresses: [Text]) -> BrowserTab {
  tab = member.open_tab("/")
  tab.resize(width, 740)
  for address in addresses {
    tab.visit(address)
    check_fit(tab, address)
  }

  tab
}

fn check_dialog(tab: BrowserTab, address: Str, button: Str) {
  tab.visit(address)
  tab.click(button)
  expect tab.has_text(css("dialog"), widest[1..])
  check_fit(tab, button)
}

fn widely_named(member: TestClient, initial: Str) -> TestClient {
  renamed(member, initial + widest[1..])
}

test "the widest names fit on every screen and in every dialog" {
  set_time_limit(5m)

  // The last has room for a sidebar, and one's own name in the header.
  width = each(360, 800, 1100)
  play(() => {
    (mo, ann) = (widely_named(signed_in("admin"), "M"), widely_named(regular("ann"), "A"))
    (nia, ola, pip) = (
      widely_named(joined("nia"), "N"),
      widely_named(joined("ola"), "O"),
      widely_named(joined("pip"), "P"),
    )
    vouch_for(ann, pip)
    (bread, jam) = (start_topic(ann, widest.repeat(3)), start_topic(ann, widest.repeat(3)))
    vouch_for(ann, ola)
    spam = start_topic(ola, "Spam")
    remove(mo, spam, reason: widest.repeat(7))
    junk = start_topic(ann, "Junk")
    remove(mo, junk)
    appeal(ann, spam, reason: widest.repeat(7))
    (_, waiting) = (reply(pip, bread, "Rye"), start_topic(nia, widest.repeat(3)))
    long = reply(ann, bread, widest.repeat(6))
    for writer in [copy pip, copy nia] { _ = quote(writer, bread, long, "Why?") }
    hi = start_topic(pip, "Hi")
    for id in [copy bread, copy jam] { _ = pip.send(Server.reporting.report(id, 0, "Dull")) }
    ann.send(Server.revising.withdraw(seen(ann, jam)))
    (of_ann, of_nia, of_pip) =
      ("/members/{id_of(ann)}", "/members/{id_of(nia)}", "/members/{id_of(pip)}")

    _ = check_screens(pip, width, [
      "/",
      "/new",
      "/topics/{bread}",
      "/inbox",
      "/members",
      of_ann,
      of_pip,
    ])
    _ = check_screens(ola, width, ["/topics/{spam}"])
    sponsor = check_screens(ann, width, ["/vouches", "/inbox"])
    sponsor.visit("/topics/{bread}")
    sponsor.click(css("#post-{long} button", text: "Quote"))
    check_fit(sponsor, "the reply form")
    check_dialog(sponsor, "/topics/{hi}", "Report")
    check_dialog(sponsor, "/topics/{junk}", "Appeal")
    moderator = check_screens(mo, width, [
      "/queue", "/queue?tray=reported", "/queue?tray=appealed", "/people",
    ])
    check_dialog(moderator, "/queue", css("#post-{waiting} button", text: "Decline"))
    check_dialog(moderator, "/queue?tray=appealed", "Reject")
    check_dialog(moderator, "/queue?tray=appealed", "Overturn")
    check_dialog(moderator, "/topics/{hi}", "Remove")
    check_dialog(moderator, of_nia, "Make a regular")
    check_dialog(moderator, of_nia, "Vouch for them")
    moderator.click("Lend my vouch")
    check_fit(moderator, "the toast")
    for tab in [sponsor, moderator] { tab.close() }

    wait(day * 31, jumps: 1)
    later = check_screens(signed_in("ann"), width, ["/vouches"])  // with one that has thawed
    expect later.bounding_box(css(".past a")).width > 200.0
    check_dialog(later, "/vouches", "Take back my vouch")
  })
}
