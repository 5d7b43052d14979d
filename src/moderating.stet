// The approval queue, and what moderators do to posts.
import calls { Seen }
import server/backend { Staff, Tx, User }
import ../share/terms { posts_per_tray }
import ./access { Viewer }
import ./freezing
import ./publishing
import ./reporting
import ./rows/post { Post, PostStatus, Reason, Verdict }
import ./rows/ruling
import ./shown { PostVersion, ShownPost, ShownStatus }
import ./standing
import ./state { State }

// `waiting` has the posts that have waited longest, `appealed` those with the oldest open appeals,
// and `vouched` the latest that a vouch let through.
pub data Queue {
  waiting: List<ShownPost>,
  appealed: List<ShownPost>,
  vouched: List<ShownPost>,
  waiting_count: Int,
  reported_count: Int,
  appealed_count: Int,
}

export query queue(staff: Staff, db: State) -> Queue {
  moderator = access.viewer(db, User.of_staff(staff))
  Queue {
    waiting: first_posts(db, moderator, db.posts.all_by(it => it.waiting).keys().sorted()),
    appealed: first_posts(db, moderator, db.appeals.all_by(it => it.open).map(row => row.key().0)),
    vouched: first_posts(db, moderator, vouched_post_ids(db)),
    waiting_count: db.waiting_count(),
    reported_count: db.reported_post_ids().size,
    appealed_count: db.open_appeal_count(),
  }
}

fn first_posts(db: State, moderator: Viewer, ids: [Text]) -> List<ShownPost> {
  ids[..min(ids.size, posts_per_tray)].filter_map(id => shown.post(db, moderator, id))
}

// The posts that were published or edited under a vouch that's still lent, with the latest first.
fn vouched_post_ids(db: State) -> List<Text> {
  var found = List<(Moment, Text)>()
  for lent in db.vouches.all_by(it => it.lent_to).values() {
    for row in db.posts.all_with_key(it => it.published, lent.newcomer_id) {
      // One that has come back goes by its place, since it wasn't this vouch that put it up.
      post = row.value()
      since = if post.edited_at is some(edited) { max(edited, post.place()) } else { post.place() }
      if since >= lent.lent_at { found.push((since, row.key())) }
    }
  }

  found.sorted().reversed().map(((_, id)) => id)
}

export mutation approve(staff: Staff, edit db: State, edit tx: Tx, seen: Seen<PostVersion>) {
  claim if succeeds { decides_only(old db, db, seen.value.id, :published(tx.now)) }

  check_still_waiting(db, staff, seen)
  db.rulings.put(tx.user_id, ruling.approval(seen.value.id))
  publishing.set_status(edit db, seen.value.id, :published(tx.now))
}

export mutation decline(
  staff: Staff,
  edit db: State,
  edit tx: Tx,
  seen: Seen<PostVersion>,
  reason: Reason,
) {
  claim if succeeds {
    given = Verdict { moderator_id: tx.user_id, reason, at: tx.now }
    decides_only(old db, db, seen.value.id, :declined(given))
  }

  check_still_waiting(db, staff, seen)
  publishing.set_status(edit db, seen.value.id, :declined(verdict(tx, reason)))
}

// The rules let a moderator approve or decline any post, so this says that it's just the
// one that they chose.
spec fn decides_only(before: State, after: State, id: Str, status: PostStatus) -> Bool {
  before.posts.row(id) is some(it)
    and it.status is :waiting
    and after.posts.row(id) == Post { ..it, status }
    and after.posts.differs_only_at(before.posts, id)
}

// This doesn't ask which version the moderator saw, or an author could keep a bad post up by
// editing it again and again.
export mutation remove(_: Staff, edit db: State, edit tx: Tx, id: Text, reason: Reason) {
  claim never uses ruling.approval
  claim succeeds == (old db).is_published(id)
  claim if succeeds {
    db.posts.row(id)?.status is some(:removed(it)) and it.reason == reason
  }

  claim every other_id: Text {
    if other_id != id and (old db).posts.row(other_id) is some(it) and it.status is :published(_) {
      db.posts.row(other_id) == it
    }
  }

  judged = post_with_status(db, id, :published)

  // The job may be late, and a vouch that has already been earned back mustn't be frozen.
  standing.graduate_if_due(edit db, edit tx, judged.author_id)
  db.posts.put(id, judged.brought_down(:removed(verdict(tx, reason))))
  publishing.follow_up(edit db, id)
  reporting.close(edit db, id)
  freezing.freeze(edit db, edit tx, id)
}

fn verdict(tx: Tx, reason: Reason) -> Verdict {
  Verdict { moderator_id: tx.user_id, reason, at: tx.now }
}

fn check_still_waiting(db: State, staff: Staff, seen: Seen<PostVersion>) {
  _ = post_with_status(db, seen.value.id, :waiting)
  moderator = access.viewer(db, User.of_staff(staff))
  seen.check_unchanged(shown.version(db, moderator, seen.value.id))
}

fn post_with_status(db: State, id: Str, needed: ShownStatus) -> Post {
  saved = db.posts.get(id) else fail calls.not_found("There's no such post.")
  status = shown.status_of(saved)
  if status != needed { fail calls.invalid(too_late(status)) }
  saved
}

table too_late(status: ShownStatus) -> Str {
  :waiting   => "That post hasn't been published."
  :published => "That post has already been published."
  :declined  => "A moderator has already declined that post."
  :removed   => "A moderator has already removed that post."
  :withdrawn => "Its author has withdrawn that post."
}
