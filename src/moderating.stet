// The approval queue, and what moderators do to posts.
import calls { Seen }
import server/backend { Staff, Tx, User }
import ./access { Viewer }
import ./freezing
import ./publishing
import ./rows/post { Post, Reason, Verdict }
import ./shown { PostVersion, ShownPost, ShownStatus }
import ./standing
import ./state { State }

const shown_at_once = 50

// The posts that have waited longest come first.
export query queue(staff: Staff, db: State) -> List<ShownPost> {
  viewer = access.viewer(db, User.of_staff(staff))
  var ids = db.posts.all_by(it => it.waiting).keys().sorted()
  ids.truncate(shown_at_once)
  ids.filter_map(id => shown.post(db, viewer, id))
}

export mutation approve(staff: Staff, edit db: State, edit tx: Tx, seen: Seen<PostVersion>) {
  _ = post_to_judge(db, staff, seen, :waiting)
  publishing.set_status(edit db, seen.value.id, :published(tx.now))
}

export mutation decline(
  staff: Staff,
  edit db: State,
  edit tx: Tx,
  seen: Seen<PostVersion>,
  reason: Reason,
) {
  _ = post_to_judge(db, staff, seen, :waiting)
  publishing.set_status(edit db, seen.value.id, :declined(verdict(tx, reason)))
}

export mutation remove(
  staff: Staff,
  edit db: State,
  edit tx: Tx,
  seen: Seen<PostVersion>,
  reason: Reason,
) {
  judged = post_to_judge(db, staff, seen, :published)

  // The job may be late, and a vouch that has already been earned back mustn't be frozen.
  standing.graduate_if_due(edit db, edit tx, judged.author_id)
  publishing.set_status(edit db, seen.value.id, :removed(verdict(tx, reason)))
  freezing.freeze(edit db, edit tx, seen.value.id)
}

fn verdict(tx: Tx, reason: Reason) -> Verdict {
  Verdict { moderator_id: tx.user_id, reason, at: tx.now }
}

// Refuses unless the post has the status that the decision needs, and is just as the moderator saw
// it.
fn post_to_judge(db: State, staff: Staff, seen: Seen<PostVersion>, needed: ShownStatus) -> Post {
  id = seen.value.id
  saved = db.posts.get(id) else fail calls.not_found("There's no such post.")
  status = shown.status_of(saved)
  if status != needed { fail calls.invalid(too_late(status)) }
  viewer = access.viewer(db, User.of_staff(staff))
  current =
    shown.post(db, viewer, id) else panic("a moderator reads all waiting and published posts")
  seen.check_unchanged(current.version)
  saved
}

table too_late(status: ShownStatus) -> Str {
  :waiting   => "That post hasn't been published."
  :published => "That post has already been published."
  :declined  => "A moderator has already declined that post."
  :removed   => "A moderator has already removed that post."
}
