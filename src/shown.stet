// People and posts as the page gets them.
import ./access { Viewer }
import ./rows/post { Body, Post, Title }
import ./state { State }

pub data Byline { key id: Text, name: Text, is_regular: Bool }

pub fn byline(db: State, id: Str) -> Byline {
  Byline { id, name: db.name_of(id), is_regular: db.is_regular(id) }
}

pub data Wording { title: Title? = none, body: Body }

pub type ShownStatus = waiting | published

pub data ShownPost {
  key id: Text,
  topic_id: Text,
  topic_title: Text,
  author: Byline,
  at: Moment,
  words: Wording,
  status: ShownStatus,
  is_in_topic: Bool,
}

// Returns none if the viewer may not read the post.
pub fn post(db: State, viewer: Viewer, id: Str) -> ShownPost? {
  saved = try db.posts.get(id)
  words = try access.words(db, viewer, id)
  ShownPost {
    id,
    topic_id: saved.topic_id,
    topic_title: topic_title(db, viewer, saved.topic_id),
    author: byline(db, saved.author_id),
    at: saved.published_at() else saved.written_at,
    words: Wording { title: words.title, body: words.body },
    status: status_of(saved),
    is_in_topic: access.shows_in_topic(viewer, saved),
  }
}

pub fn topic_title(db: State, viewer: Viewer, topic_id: Str) -> Text {
  access.words(db, viewer, topic_id)?.title else "A topic that was taken down"
}

fn status_of(saved: Post) -> ShownStatus {
  match saved.status {
    :waiting => :waiting
    :published(_) => :published
  }
}
