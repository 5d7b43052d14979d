// How someone's standing in the forum changes, from joining to becoming a regular.
import calls
import server/backend { Tx }
import ./names
import ./publishing
import ./rows/person { Person, UserName }
import ./rows/ruling
import ./rows/vouch { Vouch }
import ./state { State }

// Inviting someone again may correct their name.
pub fn welcome(edit db: State, tx: Tx, id: Str, name: UserName) {
  names.check_new(db, id, name)
  known = db.people.get(id) else Person { name, joined_at: tx.now }
  db.people.put(id, Person { ..known, name })
}

// A job runs this at the time in `State.graduations`. That's too early if it was saved by a release
// in which a removal didn't restart the count, so the time is then set afresh.
pub fn graduate_or_reschedule(edit db: State, edit tx: Tx, id: Str) {
  claim if (old db).week_old_rows(id, old tx.now) >= 5 {
    db.people.row(id)?.regular_since is not none
  }

  graduate_if_due(edit db, edit tx, id)
  publishing.schedule_graduation(edit db, id)
}

pub fn graduate_if_due(edit db: State, edit tx: Tx, id: Str) {
  // The rules would all hold if this did nothing, so these say what it has to do.
  spec is_due = (old db).week_old_rows(id, old tx.now) >= 5
  claim if is_due { db.people.row(id)?.regular_since is not none } else { identical(db, old db) }
  claim if is_due { db.week_old_rows(id, tx.now) >= 5 }
  claim every vouch_id: Text {
    if (old db).vouches.row(vouch_id) is some(it) {
      comes_back = is_due and it.newcomer_id == id and it.status is :lent
      db.vouches.row(vouch_id)
        == if comes_back { Vouch { ..it, status: :returned(tx.now) } } else { it }
    }
  }

  if not db.has_earned_trust(id, tx.now) { return }
  if db.vouch_for(id) is some((vouch_id, lent)) {
    db.vouches.put(vouch_id, Vouch { ..lent, status: :returned(tx.now) })
  }

  make_regular(edit db, edit tx, id)
}

// Makes someone a regular on a moderator's word. That would let a sponsor off their risk, so it's
// not for someone who has one.
pub fn name_regular(edit db: State, edit tx: Tx, id: Str) {
  if not db.people.has(id) { fail calls.not_found("There's no such member.") }
  if db.has_sponsor(id) {
    fail calls.invalid(
      "{db.name_of(id)} has a sponsor, so they become a regular by five posts that stand for a week."
    )
  }

  db.rulings.put(tx.user_id, ruling.naming(id))
  make_regular(edit db, edit tx, id)
}

fn make_regular(edit db: State, edit tx: Tx, id: Str) {
  if db.is_regular(id) { return }
  db.people.put(id, Person { ..db.person(id), regular_since: tx.now })
  db.graduations.remove(id)

  // What a disabled member left waiting may be why they were disabled.
  if not db.person(id).has_left { publishing.publish_waiting(edit db, id, tx.now) }
}
