// What authors do to posts that they've already sent.
import calls { Edit, Seen }
import server/backend { Tx, User }
import server/private_rows { Private }
import ./access
import ./publishing
import ./rows/post { Post, Words }
import ./shown { PostVersion, Wording }
import ./standing
import ./state { State }

export mutation reword(
  user: User,
  edit db: State,
  edit tx: Tx,
  id: Text,
  change: Edit<Wording>,
) -> Wording {
  author = access.viewer(db, user)
  saved = access.own_post(db, author, id, :reword)
  current = shown.version(db, author, id).words
  typed = change.over(current)
  if (typed.title is none) != (current.title is none) {
    fail calls.invalid("A topic needs a title, and a reply can't have one.")
  }

  // Saving the form as it was mustn't restart the post's week.
  if typed == current { return typed }

  // The job may be late, and a week that has already made them a regular mustn't be restarted.
  if saved.status is :published(_) { standing.graduate_if_due(edit db, edit tx, author.id) }
  db.words.put(id, Private(author.id, Words { title: typed.title, body: typed.body }))
  db.posts.put(id, Post { ..saved, edited_at: tx.now, edits: saved.edits + 1 })
  publishing.follow_up(edit db, id)
  typed
}

// Any reports stay open, and nothing here depends on them, so the author learns nothing of them.
export mutation withdraw(user: User, edit db: State, seen: Seen<PostVersion>) {
  (author, id) = (access.viewer(db, user), seen.value.id)
  saved = access.own_post(db, author, id, :withdraw)
  seen.check_unchanged(shown.version(db, author, id))
  db.posts.put(id, saved.brought_down(:withdrawn))
  publishing.follow_up(edit db, id)
}
