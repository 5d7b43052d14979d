// People and posts as the page gets them.
import json { Json }
import unicode
import ../share/characters { sets_direction }
import ./access { Viewer }
import ./removals { Removal }
import ./rows/appeal { Appeal }
import ./rows/post { Body, Post, Title }
import ./state { State }

pub data Byline { key id: Text, name: Text, is_regular: Bool, sponsor: Text? }

pub fn byline(db: State, id: Str) -> Byline {
  Byline { id, name: db.name_of(id), is_regular: db.is_regular(id), sponsor: db.sponsor_name(id) }
}

// A post's words as the page reads and edits them. It has the fields of the saved `Words`, and is
// kept apart so that one which is added there can't be read or set from a browser by accident.
pub data Wording { title: Title? = none, body: Body }

// What a decision about a post rests on. The page passes it back, to show what the person saw.
pub data PostVersion { key id: Text, words: Wording }

pub type ShownStatus = waiting | published | declined | removed | withdrawn

pub data ShownVerdict { moderator: Text, reason: Text }

// Only the appellant and the moderators get a plea.
pub data ShownPlea { appellant: Text, reason: Text }

// It's open unless it has a `rejection`, which is the reason for that.
pub data ShownAppeal { plea: ShownPlea?, rejection: Text? }

// A removal that stands, and what the viewer can do about it. The page goes by its own clock to
// tell whether `deadline` has passed.
pub data ShownRemoval {
  which: Removal,
  deadline: Moment,
  appeal: ShownAppeal?,
  may_appeal_until_deadline: Bool,
  may_reject: Bool,
  may_overturn: Bool,
}

// Tabs that an earlier release opened go by the shorter name.
pub ShownRemoval is Json { may_appeal_until_deadline as "may_appeal" }

// `is_edited` and `is_up` are about the quoted post as it is now.
pub data QuotedPost {
  id: Text,
  topic_id: Text,
  author: Text,
  text: Text,
  is_edited: Bool,
  is_up: Bool,
}

// One that's hidden doesn't say whose post was taken down, or how.
pub type ShownQuote = hidden | of(QuotedPost)

pub data ShownPost {
  key id: Text,
  topic_id: Text,
  topic_title: Text,
  author: Byline,
  at: Moment,
  version: PostVersion,
  edits: Int,
  quote: ShownQuote?,
  status: ShownStatus,
  verdict: ShownVerdict?,
  removal: ShownRemoval?,
  is_in_topic: Bool,
  is_edited: Bool,
  may_reword: Bool,
  may_withdraw: Bool,
  may_report: Bool,
  is_reported_by_me: Bool,
  may_moderate: Bool,
}

// Returns none if the viewer may not read the post.
pub fn post(db: State, viewer: Viewer, id: Str) -> ShownPost? {
  saved = try db.posts.get(id)
  words = try access.words(db, viewer, id)
  ShownPost {
    id,
    topic_id: saved.topic_id,
    topic_title: topic_title(db, viewer, saved.topic_id),
    author: byline(db, saved.author_id),
    at: saved.shown_date(),
    version: PostVersion { id, words: Wording { title: words.title, body: words.body } },
    edits: saved.edits,
    quote: quote_in(db, viewer, id),
    status: status_of(saved),
    verdict: verdict_on(db, viewer, saved),
    removal: removal_of(db, viewer, id, saved),
    is_in_topic: access.shows_in_topic(db, viewer, id, saved),
    is_edited: saved.edited_at is not none,
    may_reword: access.revision_refusal(db, viewer, id, :reword) is none,
    may_withdraw: access.revision_refusal(db, viewer, id, :withdraw) is none,
    may_report: access.may_report(db, viewer, id),
    is_reported_by_me: db.reports.has((id, viewer.id)),
    may_moderate: viewer.is_moderator,
  }
}

// For a post that the viewer is known to be allowed to read.
pub fn version(db: State, viewer: Viewer, id: Str) -> PostVersion {
  post(db, viewer, id)?.version else panic("the caller has checked that they may read it")
}

// For a reply that the viewer is known to be allowed to read, if only in a report. Returns none if
// it quotes nothing.
pub fn quote_in(db: State, viewer: Viewer, reply_id: Str) -> ShownQuote? {
  saved = try db.quotes.get(reply_id)
  passage = access.quoted_passage(db, viewer, reply_id) else return :hidden
  quoted = db.post(saved.post_id)
  :of(QuotedPost {
    id: saved.post_id,
    topic_id: quoted.topic_id,
    author: db.name_of(quoted.author_id),
    text: passage.as_text(),
    is_edited: quoted.edits != saved.edits,
    is_up: quoted.status is :published(_),
  })
}

// It's on one line. A heading may draw a line break as nothing, and so join an address to more
// words.
pub fn topic_title(db: State, viewer: Viewer, topic_id: Str) -> Text {
  title = access.words(db, viewer, topic_id)?.title else return "A topic that was taken down"
  title.replace("\n", " ")
}

pub fn status_of(saved: Post) -> ShownStatus {
  match saved.status {
    :waiting => :waiting
    :published(_) => :published
    :declined(_) => :declined
    :removed(_) => :removed
    :withdrawn => :withdrawn
  }
}

fn verdict_on(db: State, viewer: Viewer, saved: Post) -> ShownVerdict? {
  match saved.status {
    :declined(verdict) | :removed(verdict) => ShownVerdict {
      moderator: if access.may_see_who_judged(viewer, saved) {
        db.name_of(verdict.moderator_id)
      } else {
        "A moderator"
      },
      reason: verdict.reason,
    }
    else => none
  }
}

fn removal_of(db: State, viewer: Viewer, id: Str, saved: Post) -> ShownRemoval? {
  :removed(verdict) = saved.status else return none
  appealed = db.appeals.get((id, saved.overturns))
  ShownRemoval {
    which: Removal { post_id: id, number: saved.overturns },
    deadline: appeal.deadline(verdict),
    appeal: appealed.map(it => appeal_of(db, viewer, it)),
    may_appeal_until_deadline: access.appeal_right(db, viewer, id) is :until(_),
    may_reject: appealed?.status is some(:open) and access.may_reject_appeal(viewer, verdict),
    may_overturn: access.overturn_refusal(db, viewer, id) is none,
  }
}

fn appeal_of(db: State, viewer: Viewer, saved: Appeal) -> ShownAppeal {
  ShownAppeal {
    rejection: if saved.status is :rejected(verdict) { some(Text(verdict.reason)) } else { none },
    plea: access.appeal_reason(viewer, saved)
      .map(reason => ShownPlea { appellant: db.name_of(saved.appellant_id()), reason }),
  }
}

const excerpt_bytes = 200

// The start of a post, on one line. Characters that set a direction take no room, so they aren't
// counted, or a run of them could push an address out.
pub fn excerpt(body: Str) -> Text {
  var counted = 0
  for (at, character) in unicode.char_indices(body) {
    if not sets_direction(character) { counted += character.utf8_size() }
    if counted > excerpt_bytes { return body[..at].replace("\n", " ") + "…" }
  }

  body.replace("\n", " ")
}
