// The rules about appealing a removal, and undoing one. `State.rules` holds every change to them.
import server/saved_state { Tx }
import ../roles
import ../rows/appeal { Appeal }
import ../state { State }

// Each overturning is counted, so a ruling on one removal is no good for the next.
pub fn overturned_impartially(before: State, after: State, tx: Tx) -> Bool {
  after.posts.all_changes(before.posts, (id, old_post, new_post) => {
    (some(earlier), some(post)) = (old_post, new_post) else return true
    if not is_being_overturned(before, after, id) { return post.overturns == earlier.overturns }
    roles.is_moderator(tx.role)
      and after.rulings.get(tx.user_id) is some(it)
      and it.overturns(id, earlier.overturns)
      and post.overturns > earlier.overturns
      and earlier.author_id != tx.user_id
      and not before.holds_vouch_of(id, tx.user_id)
  })
}

// A removal only stops holding a frozen vouch when it's overturned.
pub fn freezes_end_early_by_overturning(before: State, after: State, tx: Tx) -> Bool {
  after.vouches.all_changes(before.vouches, (_, old_vouch, new_vouch) => {
    (some(earlier), some(vouch)) = (old_vouch, new_vouch) else return true
    if not (earlier.status is :frozen(_) and vouch.status is :cleared(_)) { return true }
    earlier.sponsor_id != tx.user_id and before.is_held(earlier) and not after.is_held(earlier)
  })
}

pub fn appealed_by_a_party(before: State, after: State, tx: Tx) -> Bool {
  after.appeals.all_changes(before.appeals, (key, old_appeal, new_appeal) => {
    (none, some(appeal)) = (old_appeal, new_appeal) else return true
    (post_id, number) = key
    post = after.posts.get(post_id) else return false
    :removed(verdict) = post.status else return false
    number == post.overturns
      and appeal.status is :open
      and appeal.at == tx.now
      and tx.now < verdict.at + 336h
      and appeal.plea.owner == tx.user_id
      and (post.author_id == tx.user_id or before.holds_vouch_of(post_id, tx.user_id))
  })
}

pub fn appeals_await_a_decision(before: State, after: State, tx: Tx) -> Bool {
  after.appeals.all_changes(before.appeals, (key, old_appeal, new_appeal) => {
    (post_id, number) = key
    earlier = old_appeal else return true
    appeal = new_appeal else return false
    post = before.posts.get(post_id) else return false
    appeal == Appeal { ..earlier, status: appeal.status }
      and match (earlier.status, appeal.status) {
        (:open, :granted) =>
          number == post.overturns and is_being_overturned(before, after, post_id)
        (:open, :rejected(given)) => roles.is_moderator(tx.role)
          and given.moderator_id == tx.user_id
          and number == post.overturns
          and post.status is :removed(verdict)
          and (verdict.moderator_id != tx.user_id or tx.role >= 5)  // an admin's rank
        (old_status, new_status) => old_status == new_status
      }
  })
    and after.posts.all_changes(before.posts, (id, old_post, _) => {
      earlier = old_post else return true
      not is_being_overturned(before, after, id)
        or after.appeals.get((id, earlier.overturns))?.status is not some(:open)
    })
}

fn is_being_overturned(before: State, after: State, post_id: Str) -> Bool {
  before.posts.get(post_id)?.status is some(:removed(_))
    and after.posts.get(post_id)?.status is not some(:removed(_))
}
