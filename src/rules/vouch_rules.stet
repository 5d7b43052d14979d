// The rules about vouches. `State.rules` and `State.invariants` hold every change to them. They
// spell out the brief's numbers, so that a slip in share/terms.stet can't loosen them too.
import server/saved_state { Tx }
import ../rows/vouch { Vouch }
import ../state { State }

pub fn one_sponsor_at_most(before: State, after: State) -> Bool {
  after.vouches.all_changes(before.vouches, (_, _, new_vouch) => {
    vouch = new_vouch else return true
    vouch.status is not :lent or after.vouches.count_by(it => it.lent_to, vouch.newcomer_id) <= 1
  })
}

// A vouch is free if it's neither lent nor frozen. So the three add up to two unless more than two
// are in use, and only a new row can add to those.
pub fn two_vouches_each(before: State, after: State) -> Bool {
  after.vouches.all_new_values(
    before.vouches,
    vouch => vouch.sponsor_id,
    id => after.vouches_in_use(id) <= 2,
  )
}

pub fn only_regulars_vouch(before: State, after: State, tx: Tx) -> Bool {
  after.vouches.all_changes(before.vouches, (_, old_vouch, new_vouch) => {
    vouch = new_vouch else return false
    if old_vouch is some(earlier) { return vouch == Vouch { ..earlier, status: vouch.status } }
    vouch.status is :lent
      and vouch.sponsor_id == tx.user_id
      and after.is_regular(vouch.sponsor_id)
      and after.is_newcomer(vouch.newcomer_id)
  })
}

// A month of silence is counted from `lent_at`, so a vouch that was backdated could be taken back
// early.
pub fn vouches_are_dated_truly(before: State, after: State, tx: Tx) -> Bool {
  after.vouches.all_changes(before.vouches, (_, old_vouch, new_vouch) => {
    vouch = new_vouch else return true
    earlier = old_vouch else return vouch.lent_at == tx.now
    vouch.lent_at == earlier.lent_at and match (earlier.status, vouch.status) {
      (:lent, :returned(at) | :taken_back(at) | :released(at)) => at == tx.now
      (:frozen(_), :cleared(at)) => at == tx.now
      (:frozen(freeze), :thawed(ended)) => ended == freeze
      else => true
    }
  })
}

pub fn regulars_have_no_sponsor(before: State, after: State) -> Bool {
  after.people.all_changes(before.people, (id, _, _) => {
    not (before.is_newcomer(id) and after.is_regular(id) and after.has_sponsor(id))
  })
}

// Withdrawing an invitation deletes its account, where disabling someone doesn't.
pub fn releases_follow_withdrawals(before: State, after: State, tx: Tx) -> Bool {
  after.people.all_changes(before.people, (id, old_person, person) => {
    is_leaving = person?.has_left == true and old_person?.has_left != true
    not (is_leaving and tx.members.get(id) is none and after.has_sponsor(id))
  })
    and after.vouches.all_changes(before.vouches, (_, _, new_vouch) => {
      vouch = new_vouch else return true
      vouch.status is not :released(_) or tx.members.get(vouch.newcomer_id) is none
    })
}

pub fn vouches_end_fairly(before: State, after: State, tx: Tx) -> Bool {
  after.vouches.all_changes(before.vouches, (_, old_vouch, new_vouch) => {
    (some(earlier), some(vouch)) = (old_vouch, new_vouch) else return true
    match (earlier.status, vouch.status) {
      (:lent, :returned(_)) => before.has_earned_trust(vouch.newcomer_id, tx.now)
        or after.has_earned_trust(vouch.newcomer_id, tx.now)  // once a removal is overturned
      (:lent, :frozen(freeze)) => freeze.until == tx.now + 720h
        and is_being_removed(before, after, freeze.post_id)
        and after.posts.get(freeze.post_id)?.author_id == vouch.newcomer_id
        and not before.has_earned_trust(vouch.newcomer_id, tx.now)
      (:frozen(freeze), :thawed(_)) => freeze.until <= tx.now
      (:frozen(_), :cleared(_)) => true  // removal_rules.stet says when.
      (:lent, :taken_back(_)) =>
        vouch.sponsor_id == tx.user_id and before.is_silent_for(earlier, 720h, tx.now)
      (:lent, :released(_)) => after.people.get(vouch.newcomer_id)?.has_left == true

      // So nothing can freeze a vouch for a second time, or move the end of its freeze.
      (old_status, new_status) => old_status == new_status
    }
  })
}

pub fn removals_end_the_vouch(before: State, after: State) -> Bool {
  after.posts.all_changes(before.posts, (id, _, new_post) => {
    post = new_post else return true
    not (is_being_removed(before, after, id) and after.has_sponsor(post.author_id))
  })
}

// The rule above would be met if the vouch were just handed back.
pub fn removals_cost_the_sponsor(before: State, after: State, tx: Tx) -> Bool {
  after.posts.all_changes(before.posts, (id, _, new_post) => {
    post = new_post else return true
    if not is_being_removed(before, after, id) { return true }
    (vouch_id, _) = before.vouch_for(post.author_id) else return true
    status = after.vouches.get(vouch_id)?.status else return false
    if before.has_earned_trust(post.author_id, tx.now) {
      status is :returned(_)
    } else {
      status is :frozen(freeze) and freeze.until == tx.now + 720h
    }
  })
}

fn is_being_removed(before: State, after: State, post_id: Str) -> Bool {
  before.is_published(post_id) and after.posts.get(post_id)?.status is some(:removed(_))
}
