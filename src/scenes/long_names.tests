// The widest name has to fit, which takes a real browser to see.
import calls { Edit }
import test_tabs { css }
import server/scenarios { TestClient }
import ../account { joined }
import ../cast { regular }
import ../home
import ../main { play }
import ../profiles

with scenarios, test_tabs

const widest = "W".repeat(40)

fn renamed(member: TestClient, name: Str) -> TestClient {
  _ = member.send(Server.profiles.rename(Edit.of(member.send(Server.home.me()).name, name)))
  member
}

test "a name of 40 Ws fits the vouch dialog on a phone" {
  play(() => {
    _ = renamed(joined("nia"), widest)
    tab = regular("ann").open_tab("/vouches")
    tab.resize(360, 740)
    tab.click("Vouch for {widest}")
    expect tab.texts(css("dialog h2")) == ["Vouch for {widest}?"]
    expect not tab.overflows_horizontally(css("html, dialog, dialog h2"))
    box = tab.bounding_box(css("dialog"))
    expect box.x >= 0.0 and box.x + box.width <= 360.0
  })
}
