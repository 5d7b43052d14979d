// The rules about who is a regular. `State.rules` holds every change to them.
import server/saved_state { Tx }
import ../names
import ../progress
import ../roles
import ../state { State }

pub fn nobody_loses_their_place(before: State, after: State) -> Bool {
  after.people.all_changes(before.people, (id, _, person) => {
    person is not none and (after.is_regular(id) or not before.is_regular(id))
  })
}

// Those whose invitations were withdrawn are all given the same name.
pub fn new_names_are_unique(before: State, after: State) -> Bool {
  after.people.all_changes(before.people, (_, old_person, new_person) => {
    person = new_person else return true
    old_person?.name == person.name
      or person.has_left
      or after.people.count_by(it => it.name, names.key(person.name)) <= 1
  })
}

pub fn regulars_have_earned_it(before: State, after: State, tx: Tx) -> Bool {
  after.people.all_changes(before.people, (id, _, _) => {
    is_new_regular = after.is_regular(id) and not before.is_regular(id)
    is_named =
      roles.is_moderator(tx.role) and after.rulings.get(tx.user_id) is some(it) and it.names(id)

    // A removal brings their count down, and overturning one can bring it up.
    not is_new_regular
      or is_named
      or before.has_earned_trust(id, tx.now)
      or after.has_earned_trust(id, tx.now)
  })
}

// The job may be late, and nothing that happens to a post in the meantime may undo its week.
pub fn earned_trust_is_kept(before: State, after: State, tx: Tx) -> Bool {
  after.posts.all_changes(before.posts, (_, old_post, _) => {
    post = old_post else return true
    post.status is not :published(_)
      or after.is_regular(post.author_id)
      or not before.has_earned_trust(post.author_id, tx.now)
  })
}

// The job that returns a vouch only runs at the time that's saved for it.
pub fn graduations_are_scheduled(before: State, after: State) -> Bool {
  after.posts.all_changes(before.posts, (_, _, new_post) => {
    post = new_post else return true
    is_scheduled(after, post.author_id)
  }) and after.graduations.all_changes(before.graduations, (id, _, _) => is_scheduled(after, id))
}

pub fn is_scheduled(db: State, id: Str) -> Bool {
  db.is_regular(id) or db.graduations.get(id) == progress.graduation_time(db.posts_by(id))
}
