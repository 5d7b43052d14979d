// The approval queue, and what moderators do to posts.
import calls { Seen }
import server/backend { Staff, Tx, User }
import ./access { Viewer }
import ./freezing
import ./publishing
import ./rows/post { Post, Reason, Verdict }
import ./shown { PostVersion, ShownPost, ShownStatus }
import ./standing
import ./state { State }

const shown_at_once = 50

// The posts that have waited longest come first.
export query queue(staff: Staff, db: State) -> List<ShownPost> {
  viewer = access.viewer(db, User.of_staff(staff))
  var ids = db.posts.all_by(it => it.waiting).keys().sorted()
  ids.truncate(shown_at_once)
  ids.filter_map(id => shown.post(db, viewer, id))
}

export mutation approve(staff: Staff, edit db: State, edit tx: Tx, seen: Seen<PostVersion>) {
  check_still_waiting(db, staff, seen)
  publishing.set_status(edit db, seen.value.id, :published(tx.now))
}

export mutation decline(
  staff: Staff,
  edit db: State,
  edit tx: Tx,
  seen: Seen<PostVersion>,
  reason: Reason,
) {
  check_still_waiting(db, staff, seen)
  publishing.set_status(edit db, seen.value.id, :declined(verdict(tx, reason)))
}

// This doesn't ask which version the moderator saw, or an author could keep a bad post up by
// editing it again and again.
export mutation remove(_: Staff, edit db: State, edit tx: Tx, id: Text, reason: Reason) {
  judged = post_with_status(db, id, :published)

  // The job may be late, and a vouch that has already been earned back mustn't be frozen.
  standing.graduate_if_due(edit db, edit tx, judged.author_id)
  publishing.set_status(edit db, id, :removed(verdict(tx, reason)))
  freezing.freeze(edit db, edit tx, id)
}

fn verdict(tx: Tx, reason: Reason) -> Verdict {
  Verdict { moderator_id: tx.user_id, reason, at: tx.now }
}

fn check_still_waiting(db: State, staff: Staff, seen: Seen<PostVersion>) {
  _ = post_with_status(db, seen.value.id, :waiting)
  moderator = access.viewer(db, User.of_staff(staff))
  seen.check_unchanged(shown.version(db, moderator, seen.value.id))
}

fn post_with_status(db: State, id: Str, needed: ShownStatus) -> Post {
  saved = db.posts.get(id) else fail calls.not_found("There's no such post.")
  status = shown.status_of(saved)
  if status != needed { fail calls.invalid(too_late(status)) }
  saved
}

table too_late(status: ShownStatus) -> Str {
  :waiting   => "That post hasn't been published."
  :published => "That post has already been published."
  :declined  => "A moderator has already declined that post."
  :removed   => "A moderator has already removed that post."
  :withdrawn => "Its author has withdrawn that post."
}
