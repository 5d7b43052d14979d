// Putting a mistaken removal right.
import calls { Seen }
import server/backend { Staff, Tx, User }
import ./access
import ./appealing
import ./freezing
import ./publishing
import ./removals { Removal }
import ./rows/post { Post }
import ./rows/ruling
import ./standing
import ./state { State }

export mutation overturn(staff: Staff, edit db: State, edit tx: Tx, seen: Seen<Removal>) {
  id = seen.value.post_id
  (removed, _) = removals.standing(db, seen)
  moderator = access.viewer(db, User.of_staff(staff))
  if access.overturn_refusal(db, moderator, id) is some(reason) { fail calls.forbidden(reason) }

  held = db.vouches_held_by(id)
  db.rulings.put(tx.user_id, ruling.overturning(id, removed.overturns))
  db.posts.put(id, Post { ..removed, status: :published(tx.now), overturns: removed.overturns + 1 })
  publishing.follow_up(edit db, id)
  appealing.grant_if_open(edit db, id, removed.overturns)
  freezing.clear(edit db, held, tx.now)

  // Their earlier posts may count again.
  standing.graduate_if_due(edit db, edit tx, removed.author_id)
}
