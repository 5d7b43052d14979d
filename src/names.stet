// Which names someone may take. That goes by what a reader sees of a name.
import error
import unicode
import ../share/characters { is_invisible, is_right_to_left, sets_direction }
import ./rows/person { UserName }
import ./state { State }

// People vouch for someone by their name, so no two may share one.
pub fn check_new(db: State, id: Str, name: UserName) {
  // An earlier release may have allowed it, and they can carry on with it.
  if db.people.get(id)?.name == name { return }

  if not is_legible(name) {
    fail error.bad_request("Enter a name with no hidden characters.")
  }

  is_own = db.people.get(id) is some(person) and key(person.name) == key(name)
  if db.count_named(name) > if is_own { 1 } else { 0 } {
    fail error.conflict("Someone here already has that name.")
  }
}

// Two names have the same key if they differ only in case, spacing, the style of their letters, or
// characters that can't be seen.
pub fn key(name: Str) -> Text {
  var visible = ""
  for character in unicode.nfkd(name).chars {
    if not is_invisible(character) { visible.push_char(character) }
  }

  unicode.name_key(visible)
}

// Whether it has something to see, and nothing unseen changes the order in which that's drawn.
fn is_legible(name: Str) -> Bool {
  var has_right_to_left = false, has_hidden_break = false
  for character in name.chars {
    if sets_direction(character) { return false }
    if is_right_to_left(character) { has_right_to_left = true }
    if is_hidden_break(character) { has_hidden_break = true }
  }

  not (has_right_to_left and has_hidden_break) and not key(name).is_empty()
}

// In right-to-left text, one of these can swap the letters or digits on either side of it. A joiner
// or the like can't, and an ordinary space is plain to see.
fn is_hidden_break(character: Char) -> Bool {
  is_skipped = unicode.is_default_ignorable(character) and not unicode.is_letter(character)
  is_invisible(character) and not is_skipped and character is not ' ' | '\u{a0}'
}
