// A post can be removed again once a removal is overturned, so whatever is done about one has to
// say which it means.
import calls { Seen }
import ./rows/post { Post, Verdict }
import ./state { State }

// A post's removals are numbered from 0.
pub data Removal { key post_id: Text, number: Int }

// Returns the post and the verdict on it, if that removal is the one that stands.
pub fn standing(db: State, seen: Seen<Removal>) -> (Post, Verdict) {
  Removal { post_id, number } = seen.value
  saved = db.posts.get(post_id) else fail calls.not_found("There's no such post.")
  if number < saved.overturns {
    fail calls.invalid("That removal has already been overturned.")
  }

  :removed(verdict) = saved.status else fail calls.invalid("That post hasn't been removed.")
  seen.check_unchanged(Removal { post_id, number: saved.overturns })
  (copy saved, verdict)
}
