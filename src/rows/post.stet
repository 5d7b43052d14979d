// Posts, and the topics that they make up. A topic has the id of the post that opens it.
import time
import unicode
import server/store
import ../../share/boards { Board }

pub type Title = Text
  where not unicode.trim(it).is_empty() and it.char_count() <= 120,
    "Enter a title of up to 120 characters."

pub type Body = Text
  where not unicode.trim(it).is_empty() and it.char_count() <= 10_000,
    "Write something, in up to 10,000 characters."

pub type Reason = Text
  where not unicode.trim(it).is_empty() and it.char_count() <= 300,
    "Give a reason, in up to 300 characters."

// Only a post that opens a topic has a title. This is what's saved, and the page gets a `Wording`.
pub data Words { title: Title? = none, body: Body }

pub fn Words.as_text(self) -> Text {
  if @title is some(title) { "{title}\n{@body}" } else { @body }
}

pub data Verdict { moderator_id: Text, reason: Reason, at: Moment }

// A moderator declines a post that's waiting, and removes one that was published. An author
// withdraws their own.
pub type PostStatus =
  | waiting
  | published(at: Moment)
  | declined(Verdict)
  | removed(Verdict)
  | withdrawn

pub data Post {
  topic_id: Text,
  author_id: Text,
  written_at: Moment,
  edited_at: Moment? = none,
  status: PostStatus,

  // How many of its removals have been overturned. That's also the number of the one that stands,
  // or is next to come.
  overturns: Int = 0,

  // Where `brought_down` keeps its place, once its status no longer has that. Read it by `place`.
  old_place: Moment? = none,

  // This tells its versions apart, even within a millisecond. Earlier releases didn't count edits.
  edits: Int = 0,
}

pub fn Post.published_at(self) -> Moment? {
  if @status is :published(at) { at } else { none }
}

// A topic's replies are in the order of their places. A post's place is when it first went up,
// whatever has become of it since. It's when the post was written if it has never been up, or if it
// came down under an earlier release, which saved no place.
pub fn Post.place(self) -> Moment {
  if @status is :published(at) and @overturns == 0 { at } else { @old_place else @written_at }
}

pub fn Post.has_been_up(self) -> Bool {
  @status is :published(_) | :removed(_) or @old_place is not none
}

// No row records a wait. But a post that skips the queue goes up at the very moment that it's
// written, so one whose place is any other has been in the queue.
pub fn Post.went_up_after_waiting(self) -> Bool { @place() != @written_at }

// The date that readers see on it.
pub fn Post.shown_date(self) -> Moment {
  if @status is :published(_) { @place() } else { @written_at }
}

// The post once it's removed or withdrawn, with the place that it had.
pub fn Post.brought_down(self, status: PostStatus) -> Post {
  Post { ..self, status, old_place: if @has_been_up() { @place() } else { none } }
}

pub fn Post.removed_at(self) -> Moment? {
  if @status is :removed(verdict) { verdict.at } else { none }
}

pub fn Post.is_taken_down(self) -> Bool { @status is :declined(_) | :removed(_) }

// When its week began, if it's published. An edit restarts it, since it's the words that have to
// stand.
pub fn Post.standing_since(self) -> Moment? {
  claim (result is none) == (@status is not :published(_))
  claim if result is some(since) and @status is :published(at) {
    since == if @edited_at is some(edited) and edited > at { edited } else { at }
  }

  published = try @published_at()
  max(published, @edited_at else published)
}

// `waiting` and `published` find those posts by their author. `written` finds every post by its
// author and the day that it was written, and `unjudged` just those that are waiting or withdrawn.
pub data PostIndexes {
  topic: store.Index<Text>,
  author: store.Index<Text>,
  waiting: store.Index<Text>,
  published: store.Index<Text>,
  written: store.Index<(Text, time.Date)>,
  unjudged: store.Index<(Text, time.Date)>,
}

pub PostIndexes is store.Indexes<Text, Post> {
  fn add_keys(edit self, _id: Text, post: Post) {
    @topic.add(post.topic_id)
    @author.add(post.author_id)
    if post.status is :waiting { @waiting.add(post.author_id) }
    if post.status is :published(_) { @published.add(post.author_id) }
    @written.add((post.author_id, time.date(post.written_at)))
    if post.status is :waiting | :withdrawn {
      @unjudged.add((post.author_id, time.date(post.written_at)))
    }
  }
}

// `active_at` is when its latest post was published. It's none, and the topic isn't listed, unless
// its opening post is published.
pub data Topic { board: Board, active_at: Moment? = none }

pub data TopicIndexes { activity: store.Index<Moment> }

pub TopicIndexes is store.Indexes<Text, Topic> {
  fn add_keys(edit self, _id: Text, topic: Topic) {
    if topic.active_at is some(at) { @activity.add(at) }
  }
}
