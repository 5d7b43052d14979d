// Asking the moderators to think again about a removal.
import calls { Seen }
import server/backend { Tx, User }
import server/private_rows { Private }
import ../share/terms { time_to_appeal }
import ./access
import ./removals { Removal }
import ./rows/appeal { Appeal, Plea }
import ./rows/post { Reason }
import ./state { State }

export mutation appeal(
  user: User,
  edit db: State,
  edit tx: Tx,
  seen: Seen<Removal>,
  reason: Reason,
) {
  Removal { post_id, number } = seen.value

  // This comes first, so that nobody else learns what became of the post.
  if not access.is_party(db, access.viewer(db, user), post_id) {
    fail calls.forbidden(
      "Only a post's author can appeal, or a sponsor whose vouch its removal holds."
    )
  }

  (_, verdict) = removals.standing(db, seen)
  if db.appeals.has((post_id, number)) {
    fail calls.invalid("That removal has already been appealed.")
  }

  if tx.now >= verdict.at + time_to_appeal {
    fail calls.invalid("A removal can only be appealed for 14 days.")
  }

  db.appeals.insert((post_id, number), Appeal {
    plea: Private(user.id, Plea { reason }),
    at: tx.now,
  })
}

// For a removal that's being overturned. An appeal that was rejected stays so.
pub fn grant_if_open(edit db: State, post_id: Str, number: Int) {
  if db.appeals.get((post_id, number)) is some(saved) and saved.status is :open {
    db.appeals.put((post_id, number), Appeal { ..saved, status: :granted })
  }
}
