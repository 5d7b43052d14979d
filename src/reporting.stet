// Members point the moderators to posts that are already up. A vouch lets posts skip the queue, so
// this is how most bad ones are found.
import calls { Seen }
import server/backend { Staff, Tx, User }
import server/private_rows { Private }
import ./access { Viewer }
import ./rows/post { Reason, Report }
import ./shown { ShownPost }
import ./state { State }

const shown_at_once = 50

// Reporting a post again replaces the earlier report.
export mutation report(user: User, edit db: State, id: Text, reason: Reason) {
  reporter = access.viewer(db, user)
  if not access.may_report(db, reporter, id) {
    fail calls.invalid("You can only report someone else's post, while it's published.")
  }

  words = access.words(db, reporter, id) else panic("anyone may read a published post")
  db.reports.put((id, reporter.id), Private(reporter.id, Report { reason, words }))
}

// `earlier_text` is what the post said when it was reported, if it has been edited since.
pub data ShownReport { key reporter_id: Text, reporter: Text, reason: Text, earlier_text: Text? }
pub data Complaint { key post_id: Text, reports: List<ShownReport> }
pub data ReportedPost { post: ShownPost, complaint: Complaint }

export query open(staff: Staff, db: State) -> List<ReportedPost> {
  moderator = access.viewer(db, User.of_staff(staff))
  var ids = db.reported_post_ids()
  ids.truncate(shown_at_once)
  ids.filter_map(id => some(ReportedPost {
    post: try shown.post(db, moderator, id),
    complaint: complaint(db, moderator, id),
  }))
}

// Leaves the post up, and closes its reports.
export mutation dismiss(staff: Staff, edit db: State, seen: Seen<Complaint>) {
  current = complaint(db, access.viewer(db, User.of_staff(staff)), seen.value.post_id)
  if current.reports.is_empty() {
    fail calls.invalid("Those reports have already been dealt with.")
  }

  seen.check_unchanged(current)
  close(edit db, current.post_id)
}

pub fn close(edit db: State, post_id: Str) { _ = db.reports.remove_range(:under(post_id)) }

fn complaint(db: State, moderator: Viewer, post_id: Str) -> Complaint {
  current = access.words(db, moderator, post_id)
  reports = access.reports(db, moderator, post_id).map(((reporter_id, saved)) => ShownReport {
    reporter_id,
    reporter: db.name_of(reporter_id),
    reason: saved.reason,
    earlier_text: if current == saved.words { none } else { saved.words.as_text() },
  })

  Complaint { post_id, reports }
}
