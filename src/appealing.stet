// Asking the moderators to think again about a removal.
import calls { Seen }
import server/backend { Staff, Tx, User }
import server/private_rows { Private }
import ../share/terms { days_to_appeal }
import ./access
import ./removals { Removal }
import ./rows/appeal { Appeal, Plea }
import ./rows/post { Reason, Verdict }
import ./state { State }

export mutation appeal(
  user: User,
  edit db: State,
  edit tx: Tx,
  seen: Seen<Removal>,
  reason: Reason,
) {
  // The rules would all hold if every appeal were refused.
  claim succeeds == may_appeal(old db, user.id, seen.value, tx.now)

  Removal { post_id, number } = seen.value
  right = access.appeal_right(db, access.viewer(db, user), post_id)

  // This comes first, so that nobody else learns what became of the post.
  if right is :not_a_party {
    fail calls.forbidden(
      "Only a post's author can appeal, or a sponsor whose vouch its removal holds."
    )
  }

  _ = removals.standing(db, seen)
  if right is :already_used {
    fail calls.invalid("That removal has already been appealed.")
  }

  if not right.is_usable_at(tx.now) {
    fail calls.invalid("A removal can only be appealed for {days_to_appeal} days.")
  }

  db.appeals.insert((post_id, number), Appeal {
    plea: Private(user.id, Plea { reason }),
    at: tx.now,
  })
}

spec fn may_appeal(db: State, user_id: Str, removal: Removal, now: Moment) -> Bool {
  db.posts.row(removal.post_id) is some(it)
    and it.status is :removed(verdict)
    and it.overturns == removal.number
    and now < verdict.at + 336h
    and db.appeals.row((removal.post_id, removal.number)) is none
    and (it.author_id == user_id or db.holds_row_of(removal.post_id, user_id))
}

export mutation reject(_: Staff, edit db: State, edit tx: Tx, seen: Seen<Removal>, reason: Reason) {
  claim succeeds == may_reject(old db, tx, seen.value)
  claim if succeeds {
    db.appeals.row((seen.value.post_id, seen.value.number))?.status is some(:rejected(it))
      and it.reason == reason
  }

  key = (copy seen.value.post_id, seen.value.number)
  (_, removal) = removals.standing(db, seen)
  saved = db.appeals.get(key) else fail calls.invalid("That removal hasn't been appealed.")
  if saved.status is not :open { fail calls.invalid("That appeal has already been rejected.") }
  if not access.may_reject_appeal(access.judge(db, tx), removal) {
    fail calls.forbidden("You removed this post, so only another moderator can reject its appeal.")
  }

  verdict = Verdict { moderator_id: tx.user_id, reason, at: tx.now }
  db.appeals.put(key, Appeal { ..saved, status: :rejected(verdict) })
}

spec fn may_reject(db: State, tx: Tx, removal: Removal) -> Bool {
  db.posts.row(removal.post_id) is some(it)
    and it.status is :removed(verdict)
    and it.overturns == removal.number
    and db.appeals.row((removal.post_id, removal.number))?.status is some(:open)
    and (tx.role >= 5 or (tx.role >= 1 and verdict.moderator_id != tx.user_id))
}

// For a removal that's being overturned. An appeal that was rejected stays so.
pub fn grant_if_open(edit db: State, post_id: Str, number: Int) {
  if db.appeals.get((post_id, number)) is some(saved) and saved.status is :open {
    db.appeals.put((post_id, number), Appeal { ..saved, status: :granted })
  }
}
