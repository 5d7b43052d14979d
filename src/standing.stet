// How someone's place in the forum changes, from joining to becoming a regular.
import error
import unicode
import server/backend { Tx }
import ./publishing
import ./rows/person { Person, UserName }
import ./state { State }

// People vouch for someone by their name, so no two may share one. Inviting someone again may
// correct theirs.
pub fn welcome(edit db: State, tx: Tx, id: Str, name: UserName) {
  check_name_is_free(db, id, name)
  known = db.people.get(id) else Person { name, joined_at: tx.now }
  db.people.put(id, Person { ..known, name })
}

fn check_name_is_free(db: State, id: Str, name: UserName) {
  namesakes = db.people.all_with_key(it => it.name, unicode.name_key(name)).to_map()
  if namesakes.any((other_id, other) => other_id != id and not other.has_left) {
    fail error.conflict("Someone here already has that name.")
  }
}

// A job runs this at the time in `State.graduations`.
pub fn graduate_if_due(edit db: State, edit tx: Tx, id: Str) {
  if db.has_earned_trust(id, tx.now) { make_regular(edit db, edit tx, id) }
}

pub fn make_regular(edit db: State, edit tx: Tx, id: Str) {
  newcomer = db.people.get(id) else fail error.not_found("There's no such member.")
  if newcomer.regular_since is not none { return }
  db.people.put(id, Person { ..newcomer, regular_since: tx.now })
  db.graduations.remove(id)
  publishing.publish_waiting(edit db, id, tx.now)
}
