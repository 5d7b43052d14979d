import calls { Edit }
import test_tabs
import server/scenarios { TestClient, anonymous, checkpoint }
import ../share/characters { characters_with, invisible_characters }
import ./account { joined, mailed_code, signed_in }
import ./cast { id_of }
import ./main { play }
import ./people
import ./profiles
import ./rows/person { Person }

type Way = joining | inviting | renaming

// Has `account` try to get that name, in a forum that has "Admin".
fn take_name(way: Way, account: Str, name: UserName) {
  email = "{account}@example.com"
  match way {
    :joining => {
      since = checkpoint()
      _ = anonymous().post_call(Server.account.join(name, email, "a-password", none))
      anonymous().send(Server.account.join(name, email, "a-password", mailed_code(account, since)))
    }
    :inviting => signed_in("admin").send(Server.people.invite(name, email, :member))
    :renaming => _ = joined(account).send(Server.profiles.rename(Edit.of(account, name)))
  }
}

const members: List<UserName> = ["Ann84", "Ann Lee", "שרה", "שרה48"]

fn add_members() {
  for number, name in members { take_name(:inviting, "member{number}", name) }
}

fn all_names() -> List<Text> {
  signed_in("admin").send(Server.profiles.everyone()).map(it => it.name)
}

test "a name that's drawn like a member's, or has a direction mark, is refused" with scenarios {
  way = each(Way.joining, Way.inviting, Way.renaming)
  refused: List<UserName> = [
    "Ann  Lee",
    "Admin\u{200b}",
    "\u{202e}nimdA",
    "\u{3164}",
    "Admin\u{fff9}",
    "Admin\u{fffa}",
    "Admin\u{fffb}",
    "Admin\u{fffc}",
    "\u{fff9}",
    "\u{fffa}",
    "\u{fffb}",
    "\u{fffc}",
    "Ann\u{200f}4\u{200f}8",
    "ה\u{200e}ר\u{200e}ש",
    "Zed\u{61c}",
    "שרה8\u{fffc}4",
    "ה\u{1160}ר\u{1160}ש",
  ]

  play(() => {
    add_members()
    for number, name in refused {
      expect take_name(way, "copier{number}", name) fails e
        and e.kind is :invalid
        and (e.message == "Enter a name with no hidden characters."
          or e.message == "Someone here already has that name.")
      expect not all_names().has(name)
    }
  })
}

test "a name in any script is accepted, with the joiners that it needs" with scenarios {
  way = each(Way.joining, Way.inviting, Way.renaming)
  accepted: List<UserName> = [
    "Ann48",
    "דוד",
    "דוד לוי",
    "علی\u{200c}رضا",
    "Cy 👩\u{200d}🍳",
    "Zed\u{fffc}",
  ]
  play(() => {
    add_members()
    for number, name in accepted {
      take_name(way, "honest{number}", name)
      expect all_names().has(name)
    }
  })
}

test "nobody can take a name that's in use, but a withdrawn invitation frees its name"
    with scenarios {
  play(() => {
    admin = signed_in("admin")
    admin.send(Server.people.invite("Ann", "typo@example.com", :member))
    again = Server.people.invite("ANN ", "ann@example.com", :member)
    expect admin.send(again) fails e and e.message == "Someone here already has that name."
    admin.send(Server.people.withdraw(admin.send(Server.people.list())[1].id))
    admin.send(again)
  })
}

test "nobody can pass for a member who has been disabled" with scenarios {
  play(() => {
    admin = signed_in("admin")
    admin.send(Server.people.set_disabled(id_of(joined("ann")), true))
    expect admin.send(Server.people.invite("Ann", "other@example.com", :member)) fails e
      and e.message == "Someone here already has that name."
  })
}

test "someone changes their name, but not to another member's" with scenarios, test_tabs {
  play(() => {
    tab = joined("nia").open_tab("/account")
    tab.type("Your name", "admin")
    tab.click("Change name")
    expect tab.is_visible("Someone here already has that name.")
    tab.type("Your name", "Nia O.")
    tab.click("Change name")
    expect tab.has_text("Your account", "Nia O.")
  })
}

// ## The rule by itself

fn forum_of(saved: [UserName]) -> State {
  var db = State {}
  for number, name in saved {
    db.people.put("{number}", Person { name, joined_at: Moment.epoch() })
  }

  db
}

fn may_take(db: State, typed: Str, id: Str = "new") -> Bool {
  name = UserName.of(typed) else return false
  check_new(db, id, name) catch _ { return false }
  true
}

test "a name is a new one if its letters differ, and not just their style" {
  db = forum_of(["Ann Lée"])
  copies: List<Text> = ["ANN LÉE", "AnnLée", "Ａnn Lée", "𝖠nn Lée", "Ann\u{2800}Lée"]
  expect copies.filter(name => may_take(db, name)) == []

  // Persian and emoji both need characters that can't be seen.
  others: List<Text> = ["Ann Lee", "Ann L.", "李安", "علی\u{200c}رضا", "👩\u{200d}🍳"]
  expect others.filter(name => may_take(db, name)) == others
}

test "no invisible character makes a taken name free, or is a name by itself" {
  db = forum_of(["Admin", "Ann Lée", "שרה"])
  for it in invisible_characters() {
    copies: List<Text> = [
      "{it}",
      "{it}Admin",
      "Ad{it}min",
      "Admin{it}",
      "שר{it}ה",
      "{it}Ann Lée",
      "Ann{it}Lée",
      "Ann Le{it}\u{301}e",
    ]
    expect copies.filter(name => may_take(db, name)) == []
  }
}

// The invisible characters that have no say in the order of their neighbors, as their Bidi_Class is
// BN or NSM. This leaves out the controls and the blanks, which no name needs.
fn is_skipped_in_ordering(character: Char) -> Bool {
  character is '\u{ad}' | '\u{34f}' | '\u{17b4}'..='\u{17b5}' | '\u{180b}'..='\u{180f}'
    or character is '\u{200b}'..='\u{200d}' | '\u{2060}'..='\u{2065}' | '\u{206a}'..='\u{206f}'
    or character is '\u{fe00}'..='\u{fe0f}' | '\u{feff}' | '\u{fff0}'..='\u{fff8}'
    or character is '\u{1bca0}'..='\u{1bca3}' | '\u{1d173}'..='\u{1d17a}'
    or character is '\u{e0000}'..='\u{e0fff}'
}

// Names are compared in the order that they're written, so that has to settle how they're drawn.
test "no invisible character can change the order in which a name is drawn" {
  db = forum_of([])

  // These can reorder even a name in Latin letters.
  expect characters_with(["Bidi_Control"]).filter(it => may_take(db, "Ann{it}4{it}8")) == []

  for it in invisible_characters() {
    is_harmless = is_skipped_in_ordering(it) or it is ' ' | '\u{a0}'
    reordered: List<Text> = ["ה{it}ר{it}ש", "שרה8{it}4"]
    expect reordered.filter(name => may_take(db, name) != is_harmless) == []
  }

  scripts: [Str] = ["Hebrew", "Arabic", "Syriac", "Thaana", "Nko", "Phoenician", "Adlam"]
  letters = characters_with(scripts).filter(it => unicode.is_letter(it))
  expect letters.filter(it => may_take(db, "{it}8\u{fffc}4")) == []
}

test "someone whose name an earlier release allowed can keep it or change it, but not copy another" {
  saved: List<UserName> = ["Admin", "Admin\u{fffc}", "Zed\u{200e}"]
  db = forum_of(saved)
  for number, name in saved {
    expect may_take(db, name, id: "{number}") and may_take(db, "Eve", id: "{number}")
  }

  expect not may_take(db, "Admin", id: "1") and not may_take(db, "Admin\u{fffb}", id: "1")
  expect may_take(db, "Zed", id: "2") and not may_take(db, "Zed")
}
