// The rules about reports. `State.rules` holds every change to them.
import ../state { State }

// Only a new report is counted, since an earlier release may have saved more than this.
pub fn thirty_open_at_most(before: State, after: State) -> Bool {
  after.reports.all_changes(before.reports, (key, old_report, _) => {
    old_report is not none or after.reports.count_by(it => it.reporter, key.1) <= 30
  })
}
