// Putting a mistaken removal right.
import calls { Seen }
import server/backend { Staff, Tx }
import ./access
import ./appealing
import ./freezing
import ./publishing
import ./removals { Removal }
import ./rows/post { Post }
import ./rows/ruling
import ./rows/vouch { Vouch }
import ./standing
import ./state { State }

export mutation overturn(_: Staff, edit db: State, edit tx: Tx, seen: Seen<Removal>) {
  // The rules would all hold if this were always refused, or if it put nothing right.
  claim succeeds == may_overturn(old db, tx, seen.value)
  claim if succeeds {
    db.posts.row(seen.value.post_id) is some(it)
      and it.status == :published(tx.now)
      and (db.week_old_rows(it.author_id, tx.now) < 5 or db.is_regular(it.author_id))
  }

  claim every vouch_id: Text {
    if succeeds
        and (old db).vouches.row(vouch_id) is some(it)
        and (old db).holds_row(seen.value.post_id, it) {
      db.vouches.row(vouch_id)
        == if db.is_held(it) { it } else { Vouch { ..it, status: :cleared(tx.now) } }
    }
  }

  id = seen.value.post_id
  (removed, _) = removals.standing(db, seen)
  moderator = access.judge(db, tx)
  if access.overturn_refusal(db, moderator, id) is some(reason) { fail calls.forbidden(reason) }

  held = db.held_vouch_ids(id)
  db.rulings.put(tx.user_id, ruling.overturning(id, removed.overturns))
  db.posts.put(id, Post { ..removed, status: :published(tx.now), overturns: removed.overturns + 1 })
  publishing.follow_up(edit db, id)
  appealing.grant_if_open(edit db, id, removed.overturns)

  // Their earlier posts may count again.
  standing.graduate_if_due(edit db, edit tx, removed.author_id)
  freezing.clear(edit db, held, tx.now)
}

spec fn may_overturn(db: State, tx: Tx, removal: Removal) -> Bool {
  tx.role >= 1
    and db.posts.row(removal.post_id) is some(it)
    and it.status is :removed(_)
    and it.overturns == removal.number
    and it.author_id != tx.user_id
    and not db.holds_row_of(removal.post_id, tx.user_id)
}
