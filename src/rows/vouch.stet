// Each time that a regular vouches for a newcomer is a row. Nothing else records who sponsors whom,
// or how many vouches are free, so there are no counts to fall out of step.
import server/store
import ../../share/terms { month }
import ./post { Post }

// `post_id` is the post whose removal began it.
pub data Freeze { post_id: Text, until: Moment }

// A vouch is returned when its newcomer has earned trust, taken back if they've gone silent, and
// released if their invitation is withdrawn. A frozen one is cleared when the last removal that
// holds it is overturned.
pub type VouchStatus =
  | lent
  | returned(at: Moment)
  | frozen(Freeze)
  | thawed(Freeze)
  | taken_back(at: Moment)
  | released(at: Moment)
  | cleared(at: Moment)

pub data Vouch { sponsor_id: Text, newcomer_id: Text, lent_at: Moment, status: VouchStatus = :lent }

// A frozen vouch is held by the removal that froze it, and by each later removal of a post that its
// newcomer wrote before that freeze.
pub fn Vouch.is_held_by(self, post_id: Str, post: Post) -> Bool {
  (:frozen(freeze), some(removed_at)) = (@status, post.removed_at()) else return false
  frozen_at = freeze.until - month
  post.author_id == @newcomer_id
    and (post_id == freeze.post_id or post.written_at <= frozen_at <= removed_at)
}

pub data VouchIndexes {
  sponsor: store.Index<Text>,
  newcomer: store.Index<Text>,
  lent_by: store.Index<Text>,
  lent_to: store.Index<Text>,
  frozen_for: store.Index<Text>,
  thaws: store.Due,
}

pub VouchIndexes is store.Indexes<Text, Vouch> {
  fn add_keys(edit self, _id: Text, vouch: Vouch) {
    @sponsor.add(vouch.sponsor_id)
    @newcomer.add(vouch.newcomer_id)
    if vouch.status is :lent {
      @lent_by.add(vouch.sponsor_id)
      @lent_to.add_unique(vouch.newcomer_id)
    }

    if vouch.status is :frozen(freeze) {
      @frozen_for.add(vouch.sponsor_id)
      @thaws.add(freeze.until)
    }
  }
}
