// Members point the moderators to posts that are already up. A vouch lets posts skip the queue, so
// this is how most bad ones are found.
import calls { Seen }
import codec
import json
import sha256
import server/backend { Staff, Tx, User }
import server/private_rows { Private }
import ../share/terms { max_open_reports, posts_per_tray }
import ./access { Viewer }
import ./rows/post { Reason, Words }
import ./rows/report { Report }
import ./shown { Byline, ShownPost, ShownQuote }
import ./state { State }

// Reporting a post again replaces the earlier report. `edits` is how many the post had had when
// Report was pressed. A later edit overtakes the report, and doesn't stop it, or an author could
// dodge reports by editing. Returns whether one did.
export mutation report(user: User, edit db: State, id: Text, edits: Int, reason: Reason) -> Bool {
  claim if (old db).is_published(id) and (old db).posts.row(id)?.author_id != user.id {
    succeeds == ((old db).reports.has((id, user.id)) or (old db).report_rows(user.id) < 30)
  }

  // It's saved with the post's words, and is overtaken just when they've been edited since the
  // press.
  claim if succeeds and (old db).is_published(id) {
    db.posts.row(id) is some(it)
      and result == (0 <= edits < it.edits)
      and db.reports.row((id, user.id)) is some(stored)
      and stored.read(private_rows.read_as(user.id)) is some(saved)
      and saved.reason == reason
      and (saved.overtaken_by is not none) == result
      and db.words.row(id) is some(current)
      and current.read(private_rows.read_as(current.owner)) == saved.words
  }

  reporter = access.viewer(db, user)
  key = (copy id, copy reporter.id)
  if access.may_report(db, reporter, id) {
    if not db.reports.has(key) { check_has_room(db, reporter) }
    words = access.words(db, reporter, id) else panic("anyone may read a published post")
    made = Report.of(db.post(id), words, reason, edits)
    is_overtaken = made.is_overtaken()
    db.reports.put(key, Private(reporter.id, made))
    is_overtaken
  } else if not db.is_published(id) and db.reports.get(key) is some(earlier) {
    // A report only outlasts its post if that was withdrawn.
    db.reports.put(key, access.with_reason(earlier, reason, edits))
    false
  } else {
    fail calls.invalid("You can only report someone else's post, while it's published.")
  }
}

fn check_has_room(db: State, reporter: Viewer) {
  if db.open_report_count(reporter.id) >= max_open_reports {
    fail calls.invalid(
      "You have {max_open_reports} reports open, which is the limit. Give the moderators time to read them."
    )
  }
}

// `earlier_text` is what the post said when the report was sent, if it has since been edited or
// withdrawn.
pub data ShownReport {
  key reporter_id: Text,
  reporter: Text,
  reason: Text,
  is_overtaken: Bool,
  earlier_text: Text?,
}

// What letting a post stand rests on: its words, and each report. There can be more of those than
// fit in a request, so the page passes back only their digest.
pub data Complaint { key post_id: Text, digest: Text }

// `post` is none if it has been withdrawn. Its `quote` is still the one that was reported.
pub data ReportedPost {
  author: Byline,
  post: ShownPost?,
  quote: ShownQuote?,
  reports: List<ShownReport>,
  complaint: Complaint,
}

export query open(staff: Staff, db: State) -> List<ReportedPost> {
  moderator = access.viewer(db, User.of_staff(staff))
  var ids = db.reported_post_ids()
  ids.truncate(posts_per_tray)
  ids.map(id => ReportedPost {
    author: shown.byline(db, db.post(id).author_id),
    post: if db.is_published(id) { shown.post(db, moderator, id) } else { none },
    quote: shown.quote_in(db, moderator, id),
    reports: shown_reports(db, moderator, id),
    complaint: complaint(db, moderator, id),
  })
}

// Closes a post's reports, and leaves it as it is.
export mutation dismiss(staff: Staff, edit db: State, seen: Seen<Complaint>) {
  post_id = seen.value.post_id
  if db.reports.count_under(post_id) == 0 {
    fail calls.invalid("Those reports have already been dealt with.")
  }

  seen.check_unchanged(complaint(db, access.viewer(db, User.of_staff(staff)), post_id))
  close(edit db, post_id)
}

pub fn close(edit db: State, post_id: Str) {
  claim every key: (Text, Text) {
    db.reports.row(key) == if key.0 == post_id { none } else { (old db).reports.row(key) }
  }

  _ = db.reports.remove_range(:under(post_id))
}

// The list is the same for every moderator, even one who wrote the post and has withdrawn it.
fn published_words(db: State, moderator: Viewer, post_id: Str) -> Words? {
  if db.is_published(post_id) { access.words(db, moderator, post_id) } else { none }
}

fn shown_reports(db: State, moderator: Viewer, post_id: Str) -> List<ShownReport> {
  current = published_words(db, moderator, post_id)
  access.reports(db, moderator, post_id).map(((reporter_id, saved)) => ShownReport {
    reporter_id,
    reporter: db.name_of(reporter_id),
    reason: saved.reason,
    is_overtaken: saved.is_overtaken(),
    earlier_text: if current == saved.words { none } else { saved.words.as_text() },
  })
}

fn complaint(db: State, moderator: Viewer, post_id: Str) -> Complaint {
  var parts: List<Text> = [published_words(db, moderator, post_id)?.as_text() else ""]
  for (reporter_id, saved) in access.reports(db, moderator, post_id) {
    parts.extend([reporter_id, saved.reason, saved.words.as_text(), "{not saved.is_overtaken()}"])
  }

  Complaint { post_id, digest: codec.hex(sha256.sha256(json.encode(parts))) }
}
