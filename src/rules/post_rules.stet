// The rules about posts. `State.rules` holds every change to them.
import server/saved_state { Tx }
import ../roles
import ../state { State }

pub fn only_authors_write(before: State, after: State, tx: Tx) -> Bool {
  after.posts.all_new_values(before.posts, post => post.author_id, id => id == tx.user_id)
    and after.words.all_changes(before.words, (_, old_words, new_words) => {
      new_words?.owner == tx.user_id and (old_words is none or old_words?.owner == tx.user_id)
    })
}

pub fn nobody_jumps_the_queue(before: State, after: State, tx: Tx) -> Bool {
  after.posts.all_changes(before.posts, (_, _, new_post) => {
    post = new_post else return true
    post.status is not :published(_)
      or after.skips_queue(post.author_id)
      or roles.is_moderator(tx.role)
  })
}

pub fn posts_only_move_forward(before: State, after: State, tx: Tx) -> Bool {
  after.posts.all_changes(before.posts, (_, old_post, new_post) => {
    post = new_post else return false
    if old_post?.status == post.status { return true }
    match (old_post?.status, post.status) {
      (none, :waiting) => true
      (none | some(:waiting), :published(at)) => at == tx.now
      (some(:waiting), :declined(_)) | (some(:published(_)), :removed(_)) =>
        roles.is_moderator(tx.role)
      else => false
    }
  })
}
