// What follows when a post goes up or comes down.
import ./progress
import ./rows/post { Post, PostStatus, Topic }
import ./rules/people_rules
import ./state { State }

pub fn set_status(edit db: State, id: Str, status: PostStatus) {
  claim db.posts.differs_only_at((old db).posts, id)
  claim (old db).posts.row(id) is some(it)
    and db.posts.row(id) == Post { ..it, status }
    and db.graduations.differs_only_at((old db).graduations, it.author_id)
    and people_rules.is_scheduled(db, it.author_id)

  db.posts.put(id, Post { ..db.post(id), status })
  follow_up(edit db, id)
}

// For someone who has just come to skip the queue.
pub fn publish_waiting(edit db: State, author_id: Str, now: Moment) {
  claim only_publishes(old db, db, author_id, now)
  claim publishes_all(old db, db, author_id, now)
  claim db.week_old_rows(author_id, now) >= (old db).week_old_rows(author_id, now)
  claim identical(db, old db) or people_rules.is_scheduled(db, author_id)

  spec before = db
  ids = db.waiting_post_ids(author_id)
  for done, id in ids {
    invariant only_publishes(before, db, author_id, now)
    invariant identical(db, before) or people_rules.is_scheduled(db, author_id)
    invariant every i in 0..done { db.posts.row(ids[i])?.status == :published(now) }

    set_status(edit db, id, :published(now))
  }

  proof state.publishing_keeps_count(before, db, author_id, now)
}

// Every post that the author had waiting is now published.
pub spec fn publishes_all(before: State, after: State, author_id: Str, now: Moment) -> Bool {
  every id: Text {
    if before.posts.row(id) is some(it) and it.author_id == author_id and it.status is :waiting {
      after.posts.row(id)?.status == :published(now)
    }
  }
}

// The rules' proofs can't see through the loop above, so this says all that it may change.
spec fn only_publishes(before: State, after: State, author_id: Str, now: Moment) -> Bool {
  identical(after, State {
    ..before,
    posts: after.posts,
    topics: after.topics,
    graduations: after.graduations,
  })
    and (every id: Text {
      id == author_id or after.graduations.row(id) == before.graduations.row(id)
    })
    and every id: Text {
      after.posts.row(id) == before.posts.row(id)
        or (before.posts.row(id) is some(it)
          and it.author_id == author_id
          and it.status is :waiting
          and after.posts.row(id) == Post { ..it, status: :published(now) })
    }
}

// Brings up to date all that's worked out from a post, once that has been saved.
pub fn follow_up(edit db: State, id: Str) {
  changed = db.post(id)
  refresh_topic(edit db, changed.topic_id)
  schedule_graduation(edit db, changed.author_id)
}

pub fn schedule_graduation(edit db: State, id: Str) {
  if not db.is_regular(id) and progress.graduation_time(db.posts_by(id)) is some(due) {
    db.graduations.put(id, due)
  } else {
    db.graduations.remove(id)
  }
}

// Gives a topic its place in the list. Only published posts count, so a waiting or removed reply
// doesn't keep it at the top.
fn refresh_topic(edit db: State, topic_id: Str) {
  posts = db.posts.all_with_key(it => it.topic, topic_id).values()
  latest = posts.filter_map(post => post.published_at()).max()
  active_at = if db.is_published(topic_id) { latest } else { none }
  db.topics.put(topic_id, Topic { ..db.topic(topic_id), active_at })
}
