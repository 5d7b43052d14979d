// Who may see and do what. Queries and mutations ask here, and don't test the user themselves.
import calls
import server/backend { Tx, User }
import server/private_rows { Private }
import ../share/quotes { Passage }
import ../share/terms { days_in_month, month, vouches_each }
import ./roles { Role }
import ./rows/appeal { Appeal }
import ./rows/post { Post, Reason, Verdict, Words }
import ./rows/report { Report }
import ./rows/vouch { Vouch }
import ./state { State }

// The person who is calling. Only this module can make one, so a query can't ask as someone else.
pub check Viewer {
  pub readonly id: Text,
  pub readonly is_regular: Bool,
  pub readonly is_moderator: Bool,
  pub readonly is_admin: Bool,
}

pub fn viewer(db: State, user: User) -> Viewer {
  // The claims about who may read or decide something all go by these.
  claim result.id == user.id
  claim result.is_regular == (db.people.row(user.id)?.regular_since is not none)
  claim result.is_moderator == (user.role >= 1)
  claim result.is_admin == (user.role >= 5)

  viewer_with(db, user.id, user.role)
}

// For a mutation that takes `Staff`. It's the same person as `viewer` would give, but has to stay
// for the proofs: the rules go by `tx`, and the prover can't tell that the `Staff` agrees with
// that.
pub fn judge(db: State, tx: Tx) -> Viewer { viewer_with(db, tx.user_id, tx.role) }

fn viewer_with(db: State, id: Str, rank: Int) -> Viewer {
  Viewer {
    id,
    is_regular: db.is_regular(id),
    is_moderator: roles.is_moderator(rank),
    is_admin: rank >= Role.admin.rank(),
  }
}

// For the queries and mutations about vouches.
pub fn regular_viewer(db: State, user: User) -> Viewer {
  caller = viewer(db, user)
  if not caller.is_regular {
    fail calls.forbidden("You'll have vouches to lend once you're a regular.")
  }

  caller
}

// ## Reading

fn may_read(db: State, reader: Viewer, post_id: Str, saved: Post) -> Bool {
  saved.author_id == reader.id or match saved.status {
    :published(_) => true
    :waiting => reader.is_regular or reader.is_moderator
    :declined(_) => reader.is_moderator
    :removed(_) => reader.is_moderator or db.holds_vouch_of(post_id, reader.id)
    :withdrawn => false
  }
}

// The claims below hold `may_read` to this. It has to stay a separate copy, or one slip would
// change both.
spec fn is_open_to(db: State, reader: Viewer, post_id: Str) -> Bool {
  db.posts.row(post_id) is some(it)
    and (it.author_id == reader.id
      or it.status is :published(_)
      or (it.status is :waiting and reader.is_regular)
      or (it.status is not :withdrawn and reader.is_moderator)
      or db.holds_row_of(post_id, reader.id))
}

// Returns what a post says, or none if it's hidden from the reader.
pub fn words(db: State, reader: Viewer, post_id: Str) -> Words? {
  claim if result is not none { is_open_to(db, reader, post_id) }

  // The claim above would hold if nobody could read anything.
  claim if is_open_to(db, reader, post_id) and db.words.row(post_id) is not none {
    result is not none
  }

  // And both would hold if this gave out some other post's words.
  claim if result is some(found) {
    db.posts.row(post_id) is not none
      and db.words.row(post_id) is some(it)
      and it.read(private_rows.read_as(it.owner)) == found
  }

  if not may_read(db, reader, post_id, try db.posts.get(post_id)) { return none }
  stored = try db.words.get(post_id)
  copy try stored.read(private_rows.read_as(stored.owner))
}

// Returns the words that a reply quotes. They're still the quoted post's, so they're hidden
// whenever that is, as well as whenever the reply is. A report of a reply is about its quote too.
pub fn quoted_passage(db: State, reader: Viewer, reply_id: Str) -> Passage? {
  claim (result is not none)
    == (db.quotes.row(reply_id) is some(it)
      and is_open_to(db, reader, it.post_id)
      and db.posts.row(reply_id) is not none
      and (is_open_to(db, reader, reply_id)
        or (reader.is_moderator and db.reports.count_under(reply_id) > 0)))
  claim if result is some(found) {
    db.quotes.row(reply_id) is some(it)
      and it.passage.read(private_rows.read_as(it.passage.owner)) == found
  }

  saved = try db.quotes.get(reply_id)
  reads_report = reader.is_moderator and db.reports.count_under(reply_id) > 0
  if not (may_read(db, reader, reply_id, try db.posts.get(reply_id)) or reads_report) {
    return none
  }

  if not may_read(db, reader, saved.post_id, try db.posts.get(saved.post_id)) { return none }
  copy try saved.passage.read(private_rows.read_as(saved.passage.owner))
}

// A regular reads a waiting post to decide on a vouch, and not as part of the conversation.
pub fn shows_in_topic(db: State, reader: Viewer, post_id: Str, saved: Post) -> Bool {
  may_read(db, reader, post_id, saved)
    and (saved.status is not :waiting or sees_it_wait(reader, saved))
}

pub fn sees_it_wait(reader: Viewer, saved: Post) -> Bool {
  saved.author_id == reader.id or reader.is_moderator
}

// Returns all of a topic's rows, even those of hidden posts, provided that the reader sees one.
pub fn posts_in_topic(db: State, reader: Viewer, topic_id: Str) -> List<(Text, Post)> {
  rows = db.posts.all_with_key(it => it.topic, topic_id).to_list()
  if not rows.any(((id, saved)) => shows_in_topic(db, reader, id, saved)) {
    fail calls.not_found("There's no such topic.")
  }

  rows
}

// A sponsor is given the reason for a removal, but not the moderator's name.
pub fn may_see_who_judged(reader: Viewer, saved: Post) -> Bool {
  reader.is_moderator or saved.author_id == reader.id
}

pub fn may_see_progress(db: State, reader: Viewer, id: Str) -> Bool {
  db.is_newcomer(id) and (reader.is_regular or reader.id == id)
}

pub fn may_see_setbacks(db: State, reader: Viewer, id: Str) -> Bool {
  db.is_newcomer(id) and reader.is_regular
}

// ## Writing

pub fn check_can_reply(db: State, author: Viewer, topic_id: Str) {
  claim if db.posts.row(topic_id) is some(it)
      and it.topic_id == topic_id
      and it.status is :published(_) {
    succeeds
  }

  _ = posts_in_topic(db, author, topic_id)
  if not db.is_published(topic_id) { fail calls.invalid("This topic isn't open for replies.") }
}

pub type Revision = reword | withdraw

// Returns the post if this is its author, and they may make that revision.
pub fn own_post(db: State, author: Viewer, id: Str, revision: Revision) -> Post {
  if revision_refusal(db, author, id, revision) is some(reason) { fail calls.forbidden(reason) }
  db.post(id)
}

// The page asks this too, so it offers only what the server would allow.
pub fn revision_refusal(db: State, author: Viewer, id: Str, revision: Revision) -> Text? {
  if db.posts.get(id)?.author_id != author.id { return "That isn't a post of yours." }
  match (db.post(id).status, revision) {
    (:published(_), :reword) if not db.skips_queue(author.id) =>
      "Without a sponsor, you can't edit a post that's been published."

    // Otherwise a newcomer could take a bad post down just ahead of the moderators.
    (:published(_), :withdraw) if not author.is_regular =>
      "Only a regular can withdraw a post that's been published."
    (:published(_), :withdraw) if db.published_ids_in(id).size > 1 =>
      "A topic that has replies can't be withdrawn."
    (:waiting | :published(_), _) => none
    else => "That post has been taken down."
  }
}

// ## Reporting

pub fn may_report(db: State, reporter: Viewer, post_id: Str) -> Bool {
  db.is_published(post_id) and db.post(post_id).author_id != reporter.id
}

// Returns a post's open reports, each with its reporter's id.
pub fn reports(db: State, reader: Viewer, post_id: Str) -> List<(Text, Report)> {
  claim reader.is_moderator or result.is_empty()

  if not reader.is_moderator { return [] }
  db.reports.all().under(post_id).values().filter_map(stored => {
    some((stored.owner, copy try stored.read(private_rows.read_as(stored.owner))))
  })
}

// Calls `Report.with_reason` on a saved report, without showing it to the caller.
pub fn with_reason(stored: Private<Report>, reason: Reason, pressed_on: Int) -> Private<Report> {
  claim stored.read(private_rows.read_as(stored.owner)) is some(it)
    and result.read(private_rows.read_as(stored.owner)) == Report {
      ..it,
      reason,
      overtaken_by: if it.overtaken_by == pressed_on { none } else { it.overtaken_by },
    }

  saved = stored.read(private_rows.read_as(stored.owner)) else panic("that's its owner")
  Private(stored.owner, saved.with_reason(reason, pressed_on))
}

// ## Removals

// Where someone stands on appealing a post's removal. A *party* is the post's author, or a sponsor
// whose vouch the removal holds.
pub type AppealRight = not_a_party | not_removed | already_used | until(deadline: Moment)

pub fn appeal_right(db: State, member: Viewer, post_id: Str) -> AppealRight {
  saved = db.posts.get(post_id) else return :not_a_party
  if saved.author_id != member.id and not db.holds_vouch_of(post_id, member.id) {
    return :not_a_party
  }

  :removed(removal) = saved.status else return :not_removed
  if db.appeals.has((post_id, saved.overturns)) { return :already_used }
  :until(appeal.deadline(removal))
}

pub fn AppealRight.is_usable_at(self, now: Moment) -> Bool {
  self is :until(deadline) and now < deadline
}

// Returns none unless the reader gave the reason, or is a moderator.
pub fn appeal_reason(reader: Viewer, saved: Appeal) -> Text? {
  claim (result is not none) == (reader.is_moderator or reader.id == saved.plea.owner)

  owner = if reader.is_moderator { saved.plea.owner } else { reader.id }
  Text(try saved.plea.read(private_rows.read_as(owner))?.reason)
}

pub fn may_reject_appeal(decider: Viewer, removal: Verdict) -> Bool {
  decider.is_admin or (decider.is_moderator and removal.moderator_id != decider.id)
}

// Returns why the removal of this post can't be overturned by them, or none if it can.
pub fn overturn_refusal(db: State, decider: Viewer, post_id: Str) -> Str? {
  if not decider.is_moderator { return "Only a moderator can overturn a removal." }
  if db.post(post_id).author_id == decider.id {
    return "You can't overturn the removal of your own post."
  }

  if db.holds_vouch_of(post_id, decider.id) {
    return "You can't overturn a removal that holds your own vouch."
  }

  none
}

// ## Vouching

// Returns why this regular may not vouch for the newcomer, or none if they may.
pub fn vouch_refusal(db: State, sponsor: Viewer, newcomer_id: Str) -> Text? {
  // The rules would all hold if every vouch were refused, so this says just when one isn't.
  claim (result is none)
    == (db.people.get(newcomer_id) is some(it)
      and not it.has_left
      and it.regular_since is none
      and not db.has_sponsor(newcomer_id)
      and db.vouches_in_use(sponsor.id) < 2)

  newcomer = db.people.get(newcomer_id) else return "There's no such member."
  if newcomer.has_left { return "{newcomer.name} is no longer a member." }
  if db.is_regular(newcomer_id) { return "{newcomer.name} is already a regular." }
  if db.sponsor_name(newcomer_id) is some(name) {
    return "{name} has already vouched for {newcomer.name}."
  }

  if db.vouches_in_use(sponsor.id) >= vouches_each { return "Both of your vouches are in use." }
  none
}

// Returns why this vouch can't be taken back, or none if it can. It takes a month of silence, so
// that the moderators have had that long to remove a post.
pub fn take_back_refusal(db: State, sponsor: Viewer, lent: Vouch, now: Moment) -> Text? {
  if lent.sponsor_id != sponsor.id { return not_your_vouch }
  if lent.status is not :lent { return "That vouch is no longer lent." }
  if not db.is_silent_for(lent, month, now) {
    return "You can only take a vouch back once its newcomer has been silent for {days_in_month} days."
  }

  none
}

const not_your_vouch = "That isn't a vouch of yours."

pub fn vouch_to_take_back(db: State, sponsor: Viewer, id: Str, now: Moment) -> Vouch {
  lent = db.vouches.get(id) else fail calls.forbidden(not_your_vouch)
  if take_back_refusal(db, sponsor, lent, now) is some(reason) { fail calls.forbidden(reason) }
  lent
}
