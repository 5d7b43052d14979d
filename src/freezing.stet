// The sponsor's risk: a removal freezes their vouch for a month, unless it's overturned.
import server/backend { Tx }
import ../share/terms { month }
import ./rows/vouch { Freeze, Vouch }
import ./state { State }

// Freezes the vouch that's lent to the author of this removed post. A frozen vouch is no longer
// lent, which both puts the author back in the queue and leaves nothing for a later removal to
// freeze.
pub fn freeze(edit db: State, edit tx: Tx, post_id: Str) {
  claim if db.posts.row(post_id) is some(it) { not db.has_sponsor(it.author_id) }

  // Nobody pays for a post unless they're its author's sponsor right now.
  claim every other_id: Text {
    if (old db).vouches.row(other_id) is some(other)
        and (other.status is not :lent or db.posts.row(post_id)?.author_id != other.newcomer_id) {
      db.vouches.row(other_id) == other
    }
  }

  (id, lent) = db.vouch_for(db.post(post_id).author_id) else return
  db.vouches.put(id, Vouch { ..lent, status: :frozen(Freeze { post_id, until: tx.now + month }) })
}

// A job runs this when a freeze ends.
pub fn thaw_if_due(edit db: State, edit tx: Tx, id: Str) {
  // The rules would all hold if this did nothing, so this says what it has to do.
  claim if (old db).vouches.row(id) is some(it)
      and it.status is :frozen(due)
      and due.until <= tx.now {
    db.vouches.row(id) == Vouch { ..it, status: :thawed(due) }
      and db.vouches.differs_only_at((old db).vouches, id)
  } else {
    identical(db, old db)
  }

  saved = db.vouches.get(id) else return
  :frozen(ended) = saved.status else return
  if tx.now < ended.until { return }
  db.vouches.put(id, Vouch { ..saved, status: :thawed(ended) })
}

// Takes the vouches that an overturned removal held, and frees those that no other removal holds.
pub fn clear(edit db: State, ids: [Text], now: Moment) {
  claim clears(old db, db, ids, now)

  spec before = db
  for done, id in ids {
    invariant clears(before, db, ids[..done], now)

    saved = db.vouch(id)
    if not db.is_held(saved) and saved.status is :frozen(_) {
      db.vouches.put(id, Vouch { ..saved, status: :cleared(now) })
    }
  }
}

// The rules' proofs can't see through the loop above, so this says all that it changes.
spec fn clears(before: State, after: State, ids: [Text], now: Moment) -> Bool {
  identical(after, State { ..before, vouches: after.vouches }) and every id: Text {
    if before.vouches.row(id) is some(it)
        and ids.has(id)
        and it.status is :frozen(_)
        and not before.is_held(it) {
      after.vouches.row(id) == Vouch { ..it, status: :cleared(now) }
    } else {
      after.vouches.row(id) == before.vouches.row(id)
    }
  }
}
