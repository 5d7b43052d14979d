// A vouch that's lent to someone who has only been invited.
import calls { Seen }
import test_tabs { css }
import server/scenarios { TestClient }
import ../account { signed_in }
import ../cast { id_of, regular, wallet }
import ../main { play }
import ../people
import ../vouching { Stake }

with scenarios

// Returns Pia's id.
fn invite_pia_with(sponsor: TestClient) -> Text {
  admin = signed_in("admin")
  admin.send(Server.people.invite("Pia", "pia@example.com", :member))
  pia = admin.send(Server.people.list()).first_where(it => it.is_invited) else panic("she's listed")
  sponsor.send(Server.vouching.lend(Seen.of(Stake { newcomer_id: pia.id, waiting: [] })))
  pia.id
}

test "a withdrawn invitation frees its vouch at once, and only the sponsor hears of it"
    with test_tabs {
  play(() => {
    ann = regular("ann")
    pia_id = invite_pia_with(ann)
    tab = ann.open_tab("/members/{id_of(ann)}")
    expect wallet(ann) == (1, 1, 0)
      and tab.texts(css("aside h2, aside a")) == ["Has vouched for", "Pia"]
    signed_in("admin").send(Server.people.withdraw(pia_id))
    expect wallet(ann) == (2, 0, 0)

    for id in [id_of(ann), pia_id] {
      tab.visit("/members/{id}")
      expect tab.count(css("aside a")) == 0
    }

    tab.visit("/inbox")
    expect tab.texts(css(".notice a"))[0]
      == "Someone you vouched for had their invitation withdrawn, so your vouch is free again."
    tab.visit("/vouches")
    expect tab.texts(css(".past .status")) == ["Invitation withdrawn on Mar 1, 2027"]
    expect tab.count(css(".past .success")) == 0
  })
}
