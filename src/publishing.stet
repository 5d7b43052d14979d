// What follows when a post goes up or comes down.
import ./rows/post { Post, PostStatus }
import ./state { State }

pub fn set_status(edit db: State, id: Str, status: PostStatus) {
  saved = db.posts.get(id) else panic("the caller has found the post")
  db.posts.put(id, Post { ..saved, status })
  refresh_topic(edit db, saved.topic_id)
}

// Gives a topic its place in the list. Only published posts count, so a waiting or removed reply
// doesn't keep it at the top.
pub fn refresh_topic(edit db: State, topic_id: Str) {
  posts = db.posts.all_with_key(it => it.topic, topic_id).values()
  latest = posts.filter_map(post => post.published_at()).max()
  active_at = if db.is_published(topic_id) { latest } else { none }
  _ = db.topics.update(topic_id, topic => { topic.active_at = active_at })
}
