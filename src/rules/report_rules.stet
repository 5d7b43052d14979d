// The rules about reports. `State.rules` holds every change to them.
import server/saved_state { Tx }
import ../roles
import ../state { State }

// Only a new report is counted, since an earlier release may have saved more than this.
pub fn thirty_open_at_most(before: State, after: State) -> Bool {
  after.reports.all_changes(before.reports, (key, old_report, _) => {
    old_report is not none or after.reports.count_by(it => it.reporter, key.1) <= 30
  })
}

// A moderator can be an author too, so their withdrawal mustn't close a report either. Nor may
// anyone else erase one by writing over it.
pub fn only_moderators_close(before: State, after: State, tx: Tx) -> Bool {
  after.reports.all_changes(before.reports, (key, _, new_report) => {
    (post_id, reporter_id) = key
    if new_report is not none { return reporter_id == tx.user_id }
    status = after.posts.get(post_id)?.status
    roles.is_moderator(tx.role)
      and (status == before.posts.get(post_id)?.status or status is some(:removed(_)))
  })
}
