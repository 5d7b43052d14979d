// A member's report of a post. It keeps the words that it's about, so that an edit can't hide them
// from the moderators.
//
// A report is *overtaken* if its post was edited between pressing Report and sending, so that its
// words aren't those that Report was pressed on. `pressed_on` is how many edits the post had had
// then.
import server/private_rows { Private }
import server/store
import ./post { Post, Reason, Words }

// If it's overtaken, `overtaken_by` is the number of the edit that its words come from.
pub data Report { reason: Reason, words: Words, overtaken_by: Int? = none }

pub Report is store.Row { overtaken_by as "unseen_edit" }

pub fn Report.is_overtaken(self) -> Bool { @overtaken_by is not none }

// For a post that's up, and has these words now.
pub fn Report.of(post: Post, words: Words, reason: Reason, pressed_on: Int) -> Report {
  overtaken_by = if 0 <= pressed_on < post.edits { some(post.edits) } else { none }
  Report { reason, words, overtaken_by }
}

// For a post that's been withdrawn, whose last words may not be those that were reported. So the
// report keeps its own, and stays overtaken unless Report has now been pressed on those very words.
pub fn Report.with_reason(self, reason: Reason, pressed_on: Int) -> Report {
  overtaken_by = if @overtaken_by == pressed_on { none } else { @overtaken_by }
  Report { ..self, reason, overtaken_by }
}

pub data ReportIndexes { reporter: store.Index<Text> }

pub ReportIndexes is store.Indexes<(Text, Text), Private<Report>> {
  fn add_keys(edit self, key: (Text, Text), _report: Private<Report>) { @reporter.add(key.1) }
}
