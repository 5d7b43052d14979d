// The rules about posts. `State.rules` holds every change to them.
import time
import server/saved_state { Tx }
import ../roles
import ../state { State }

pub fn only_authors_write(before: State, after: State, tx: Tx) -> Bool {
  after.posts.all_changes(before.posts, (_, old_post, new_post) => {
    new_post is none or new_post?.author_id == (old_post?.author_id else tx.user_id)
  })
    and after.words.all_changes(before.words, (id, _, words) => {
      words is not none and after.posts.get(id)?.author_id == tx.user_id
    })
}

pub fn nobody_jumps_the_queue(before: State, after: State, tx: Tx) -> Bool {
  after.posts.all_changes(
    before.posts,
    (id, _, _) => roles.is_moderator(tx.role) or not needs_approval(after, id),
  ) and after.words.all_changes(before.words, (id, _, _) => not needs_approval(after, id))
}

pub fn waiting_ends_for_a_reason(before: State, after: State, tx: Tx) -> Bool {
  after.posts.all_changes(before.posts, (id, old_post, new_post) => {
    (some(earlier), some(post)) = (old_post, new_post) else return true
    if not (earlier.status is :waiting and post.status is :published(_)) { return true }
    (roles.is_moderator(tx.role) and after.rulings.get(tx.user_id) is some(it) and it.approves(id))
      or (after.has_sponsor(post.author_id) and not before.has_sponsor(post.author_id))
      or (after.is_regular(post.author_id) and not before.is_regular(post.author_id))
  })
}

// The rules above would hold if every post had to wait.
pub fn the_trusted_never_wait(before: State, after: State) -> Bool {
  after.posts.all_changes(before.posts, (_, old_post, new_post) => {
    (none, some(post)) = (old_post, new_post) else return true
    post.status is :published(_) or not after.skips_queue(post.author_id)
  })
}

// Anyone can join and no post is ever deleted, so this limits what a stranger can make the server
// keep, unless a moderator or a sponsor takes part.
pub fn strangers_write_little(before: State, after: State, tx: Tx) -> Bool {
  after.posts.all_changes(before.posts, (_, old_post, new_post) => {
    (none, some(post)) = (old_post, new_post) else return true
    after.skips_queue(post.author_id)
      or (post.written_at == tx.now
        and after.posts.count_by(it => it.unjudged, (post.author_id, time.date(tx.now))) <= 30)
  })
}

// A post counts whatever becomes of it, so it can't be moved to another day.
pub fn a_hundred_a_day(before: State, after: State, tx: Tx) -> Bool {
  after.posts.all_changes(before.posts, (_, old_post, new_post) => {
    post = new_post else return true
    if old_post is some(earlier) { return post.written_at == earlier.written_at }
    post.written_at == tx.now
      and after.posts.count_by(it => it.written, (post.author_id, time.date(tx.now))) <= 100
  })
}

fn needs_approval(db: State, id: Str) -> Bool {
  db.posts.get(id) is some(post)
    and post.status is :published(_)
    and not db.skips_queue(post.author_id)
}

pub fn posts_only_move_forward(before: State, after: State, tx: Tx) -> Bool {
  after.posts.all_changes(before.posts, (_, old_post, new_post) => {
    post = new_post else return false
    if old_post?.status == post.status { return true }
    match (old_post?.status, post.status) {
      (none, :waiting) => true
      (none | some(:waiting), :published(at)) => at == tx.now
      (some(:waiting), :declined(_)) => roles.is_moderator(tx.role)

      // A newcomer's count restarts from this date, so it can't be backdated.
      (some(:published(_)), :removed(verdict)) =>
        roles.is_moderator(tx.role) and verdict.at == tx.now
      (some(:removed(_)), :published(at)) => at == tx.now  // removal_rules.stet says by whom.
      (some(:waiting), :withdrawn) => post.author_id == tx.user_id
      (some(:published(_)), :withdrawn) =>
        post.author_id == tx.user_id and after.is_regular(tx.user_id)
      else => false
    }
  })
}

// A post's week is counted from `edited_at`. So new words have to move that to the present, and
// nothing else may move it.
pub fn edits_restart_the_week(before: State, after: State, tx: Tx) -> Bool {
  after.words.all_changes(before.words, (id, _, _) => {
    not before.posts.has(id) or after.posts.get(id)?.edited_at == tx.now
  })
    and after.posts.all_changes(before.posts, (id, old_post, new_post) => {
      post = new_post else return true
      earlier = old_post else return post.edited_at is none
      post.edited_at == earlier.edited_at or after.words.get(id) != before.words.get(id)
    })
}
