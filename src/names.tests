import calls { Edit }
import server/scenarios { TestClient, anonymous, checkpoint }
import ./account { joined, mailed_code, signed_in }
import ./main { play }
import ./people
import ./profiles
import ./rows/person { UserName }

type Way = joining | inviting | renaming

// Has `account` try to get that name, in a forum that has "Admin".
fn take_name(way: Way, account: Str, name: UserName) {
  email = "{account}@example.com"
  match way {
    :joining => {
      since = checkpoint()
      _ = anonymous().post_call(Server.account.join(name, email, "a-password", none))
      anonymous().send(Server.account.join(name, email, "a-password", mailed_code(account, since)))
    }
    :inviting => signed_in("admin").send(Server.people.invite(name, email, :member))
    :renaming => _ = joined(account).send(Server.profiles.rename(Edit.of(account, name)))
  }
}

const members: List<UserName> = ["Ann84", "שרה", "שרה48"]

fn add_members() {
  for number, name in members { take_name(:inviting, "member{number}", name) }
}

fn all_names() -> List<Text> {
  signed_in("admin").send(Server.profiles.everyone()).map(it => it.name)
}

test "a name that's drawn like a member's, or has a direction mark, is refused" with scenarios {
  way = each(Way.joining, Way.inviting, Way.renaming)
  refused: List<UserName> = [
    "Admin\u{fff9}",
    "Admin\u{fffa}",
    "Admin\u{fffb}",
    "Admin\u{fffc}",
    "\u{fff9}",
    "\u{fffa}",
    "\u{fffb}",
    "\u{fffc}",
    "Ann\u{200f}4\u{200f}8",
    "ה\u{200e}ר\u{200e}ש",
    "Zed\u{61c}",
    "שרה8\u{fffc}4",
    "ה\u{1160}ר\u{1160}ש",
  ]

  play(() => {
    add_members()
    for number, name in refused {
      expect take_name(way, "copier{number}", name) fails e
        and (e.message == "Enter a name with no hidden characters."
          or e.message == "Someone here already has that name.")
      expect not all_names().has(name)
    }
  })
}

test "a name in any script is accepted, with the joiners that it needs" with scenarios {
  way = each(Way.joining, Way.inviting, Way.renaming)
  accepted: List<UserName> = [
    "Ann48",
    "דוד",
    "דוד לוי",
    "علی\u{200c}رضا",
    "Cy 👩\u{200d}🍳",
    "Zed\u{fffc}",
  ]
  play(() => {
    add_members()
    for number, name in accepted {
      take_name(way, "honest{number}", name)
      expect all_names().has(name)
    }
  })
}
