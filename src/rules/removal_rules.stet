// The rules about undoing a removal. `State.rules` holds every change to them.
import server/saved_state { Tx }
import ../roles
import ../state { State }

// Each overturning is counted, so a ruling on one removal is no good for the next.
pub fn overturned_impartially(before: State, after: State, tx: Tx) -> Bool {
  after.posts.all_changes(before.posts, (id, old_post, new_post) => {
    (some(earlier), some(post)) = (old_post, new_post) else return true
    if not is_being_overturned(before, after, id) { return post.overturns == earlier.overturns }
    roles.is_moderator(tx.role)
      and after.rulings.get(tx.user_id) is some(it)
      and it.overturns(id, earlier.overturns)
      and post.overturns > earlier.overturns
      and earlier.author_id != tx.user_id
      and not before.holds_vouch_of(id, tx.user_id)
  })
}

pub fn freezes_end_early_by_overturning(before: State, after: State, tx: Tx) -> Bool {
  after.vouches.all_changes(before.vouches, (_, old_vouch, new_vouch) => {
    (some(earlier), some(vouch)) = (old_vouch, new_vouch) else return true
    if not (earlier.status is :frozen(_) and vouch.status is :cleared(_)) { return true }
    earlier.sponsor_id != tx.user_id
      and before.holding_post_ids(earlier).any(id => is_being_overturned(before, after, id))
      and after.holding_post_ids(earlier).is_empty()
  })
}

fn is_being_overturned(before: State, after: State, post_id: Str) -> Bool {
  before.posts.get(post_id)?.status is some(:removed(_))
    and after.posts.get(post_id)?.status is not some(:removed(_))
}
