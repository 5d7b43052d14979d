// Starting a topic, and replying to one.
import calls
import time
import server/backend { Tx, User }
import server/private_rows { Private }
import ../share/boards { Board }
import ../share/quotes
import ../share/terms { max_daily_posts, max_daily_unjudged_posts, max_waiting_posts }
import ./access { Viewer }
import ./publishing
import ./rows/post { Body, Post, PostStatus, Title, Topic, Words }
import ./rows/quote { Quote }
import ./rules/quote_rules
import ./state { State }

// Returns the topic's id.
export mutation start_topic(
  edit db: State,
  edit tx: Tx,
  board: Board,
  title: Title,
  body: Body,
) -> Text {
  claim if may_publish(old db, tx) { succeeds and is_up(db, tx, result) }

  id = tx.new_id()
  db.topics.insert(id, Topic { board })
  add_post(edit db, edit tx, id, id, Words { title, body })
  id
}

// The post that the writer pressed Quote on, and how many edits it had had. The page sends none of
// its words.
pub data Quoting { post_id: Text, edits: Int }

// Returns the reply's id.
export mutation reply(
  user: User,
  edit db: State,
  edit tx: Tx,
  topic_id: Text,
  quoting: Quoting?,
  body: Body,
) -> Text {
  spec is_open = (old db).posts.row(topic_id) is some(it)
    and it.topic_id == topic_id
    and it.status is :published(_)
  claim if is_open and may_quote(old db, topic_id, quoting) and may_publish(old db, tx) {
    succeeds and is_up(db, tx, result)
  }

  // A fair quote has no bearing on whether the reply is taken, or on the post that it becomes.
  claim if is_open {
    succeeds == (may_quote(old db, topic_id, quoting) and has_room(old db, tx))
  }

  claim if succeeds {
    status: PostStatus = if (old db).skips_queue(tx.user_id) {
      :published(tx.now)
    } else {
      :waiting
    }

    db.posts.row(result) == Post { topic_id, author_id: tx.user_id, written_at: tx.now, status }
  }

  // The rules would all hold if the quote were dropped, or were of some other post.
  claim if succeeds and quoting is some(chosen) {
    db.quotes.row(result) is some(it) and it.post_id == chosen.post_id and it.edits == chosen.edits
  }

  claim if quoting is none { identical(db.quotes, (old db).quotes) }

  author = access.viewer(db, user)
  access.check_can_reply(db, author, topic_id)
  quote = if quoting is some(chosen) { some(quote_of(db, author, topic_id, chosen)) } else { none }
  id = tx.new_id()
  add_post(edit db, edit tx, id, topic_id, Words { body })
  if quote is some(it) { db.quotes.insert(id, it) }
  id
}

fn quote_of(db: State, reader: Viewer, topic_id: Str, chosen: Quoting) -> Quote {
  claim if succeeds { quote_rules.is_faithful(db, result) }

  Quoting { post_id, edits } = chosen

  // One refusal for all of these, so that nobody learns of a post that's hidden from them.
  if not db.is_published(post_id) or db.post(post_id).topic_id != topic_id {
    fail calls.invalid(
      "The post that you quoted isn't up in this topic. Drop the quote, or choose another."
    )
  }

  quoted = db.post(post_id)
  if quoted.edits != edits {
    fail calls.invalid(
      "The post that you quoted has been edited since. Read it and press Quote again, or drop the quote."
    )
  }

  words = access.words(db, reader, post_id) else panic("anyone may read a published post")
  Quote { post_id, edits, passage: Private(quoted.author_id, quotes.passage(words.body)) }
}

spec fn may_quote(db: State, topic_id: Str, quoting: Quoting?) -> Bool {
  if quoting is some(chosen) {
    db.posts.row(chosen.post_id) is some(it)
      and it.topic_id == topic_id
      and it.status is :published(_)
      and it.edits == chosen.edits
  } else {
    true
  }
}

spec fn may_publish(db: State, tx: Tx) -> Bool {
  db.skips_queue(tx.user_id) and db.written_rows(tx.user_id, time.date(tx.now)) < 100
}

spec fn has_room(db: State, tx: Tx) -> Bool {
  db.written_rows(tx.user_id, time.date(tx.now)) < 100
    and (db.skips_queue(tx.user_id)
      or (db.posts.count_by(it => it.waiting, tx.user_id) < 10
        and db.posts.count_by(it => it.unjudged, (tx.user_id, time.date(tx.now))) < 30))
}

// The caller's post was published by this very change.
spec fn is_up(db: State, tx: Tx, id: Str) -> Bool {
  db.posts.row(id) is some(it) and it.author_id == tx.user_id and it.status == :published(tx.now)
}

fn add_post(edit db: State, edit tx: Tx, id: Str, topic_id: Str, words: Words) {
  // The rule of 100 posts a day isn't proved for a reply without this.
  claim fails or db.posts.count_by(it => it.written, (tx.user_id, time.date(tx.now))) <= 100

  author_id = copy tx.user_id
  if db.written_count(author_id, time.date(tx.now)) >= max_daily_posts {
    fail calls.invalid(
      "You've written {max_daily_posts} posts today, which is the limit. Try again after midnight UTC."
    )
  }

  has_to_wait = not db.skips_queue(author_id)
  if has_to_wait { check_room_in_queue(db, author_id, tx.now) }
  status: PostStatus = if has_to_wait { :waiting } else { :published(tx.now) }
  db.posts.insert(id, Post { topic_id, author_id, written_at: tx.now, status })
  db.words.insert(id, Private(author_id, words))
  publishing.follow_up(edit db, id)
}

fn check_room_in_queue(db: State, author_id: Text, now: Moment) {
  if db.posts.count_by(it => it.waiting, author_id) >= max_waiting_posts {
    fail calls.invalid(
      "You already have {max_waiting_posts} posts waiting. Give the moderators time to read them."
    )
  }

  if db.posts.count_by(it => it.unjudged, (author_id, time.date(now))) >= max_daily_unjudged_posts {
    fail calls.invalid("You've written {max_daily_unjudged_posts} posts today. Try again tomorrow.")
  }
}
