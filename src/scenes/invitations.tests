// A vouch that's lent to someone who has only been invited.
import calls { ExportCall, Seen }
import tasks
import test_tabs { css }
import server/scenarios { TestClient, kill, start }
import ../account { signed_in }
import ../cast { id_of, regular, wallet }
import ../main { play }
import ../people
import ../vouching { Stake }

with scenarios

// Returns Pia's id.
fn invite_pia() -> Text {
  admin = signed_in("admin")
  admin.send(Server.people.invite("Pia", "pia@example.com", :member))
  pia = admin.send(Server.people.list()).first_where(it => it.is_invited) else panic("she's listed")
  pia.id
}

fn lending_to(newcomer_id: Str) -> ExportCall<()> {
  Server.vouching.lend(Seen.of(Stake { newcomer_id, waiting: [] }))
}

test "a withdrawn invitation frees its vouch at once, and only the sponsor hears of it"
    with test_tabs {
  play(() => {
    (ann, pia_id) = (regular("ann"), invite_pia())
    ann.send(lending_to(pia_id))
    tab = ann.open_tab("/members/{id_of(ann)}")
    expect wallet(ann) == (1, 1, 0)
      and tab.texts(css("aside h2, aside a")) == ["Has vouched for", "Pia"]
    signed_in("admin").send(Server.people.withdraw(pia_id))
    expect wallet(ann) == (2, 0, 0)

    for id in [id_of(ann), pia_id] {
      tab.visit("/members/{id}")
      expect tab.count(css("aside a")) == 0
    }

    tab.visit("/inbox")
    expect tab.texts(css(".notice a"))[0]
      == "Someone you vouched for had their invitation withdrawn, so your vouch is free again."
    tab.visit("/vouches")
    expect tab.texts(css(".past .status")) == ["Invitation withdrawn on Mar 1, 2027"]
    expect tab.count(css(".past .success")) == 0
  })
}

test "disabling an invited person leaves the vouch lent, even after a restart" {
  play(() => {
    (ann, pia_id) = (regular("ann"), invite_pia())
    ann.send(lending_to(pia_id))
    signed_in("admin").send(Server.people.set_disabled(pia_id, true))
    kill()
    start([])
    expect wallet(ann) == (1, 1, 0)
  })
}

test "an invitation that's withdrawn just as two regulars vouch for it holds no vouch" {
  play(() => {
    (mo, sponsors, pia_id) = (signed_in("admin"), [regular("ann"), regular("bo")], invite_pia())
    simulate(only: [], () => {
      replies = tasks.map_index(3, i => {
        if i == 2 { return mo.post_call(Server.people.withdraw(pia_id)) }
        sponsors[i].post_call(lending_to(pia_id))
      })

      expect replies[2].status() == 200 and replies.all(reply => reply.status() < 500)
    })

    expect sponsors.all(sponsor => wallet(sponsor) == (2, 0, 0))
  })
}
