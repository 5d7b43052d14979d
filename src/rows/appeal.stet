// An appeal against a removal. Its row stays once it's decided, since there can't be a second.
import server/private_rows { Private }
import server/store
import ../../share/terms { time_to_appeal }
import ./post { Reason, Verdict }

// An appeal is granted when its removal is overturned.
pub type AppealStatus = open | granted | rejected(Verdict)

pub data Plea { reason: Reason }

// The plea's owner is the appellant. Only `access.appeal_reason` can look inside it.
pub data Appeal { plea: Private<Plea>, at: Moment, status: AppealStatus = :open }

pub fn Appeal.appellant_id(self) -> Str { @plea.owner }

// A removal can be appealed before this moment, and not at it.
pub fn deadline(removal: Verdict) -> Moment { removal.at + time_to_appeal }

pub data AppealIndexes { open: store.Index<Moment> }

pub AppealIndexes is store.Indexes<(Text, Int), Appeal> {
  fn add_keys(edit self, _key: (Text, Int), appeal: Appeal) {
    if appeal.status is :open { @open.add(appeal.at) }
  }
}
