// These tests break each rule on purpose. The mutations never do, so nothing else would notice if a
// rule were weakened or removed.
import ../share/quotes { Passage }

const start = Moment.epoch()

// Ann and Bo are regulars, Mo is a moderator, and Nia, Ola and Pip are newcomers.
fn forum() -> State {
  var db = State {}
  for id in ["ann", "bo", "mo"] { put_person(edit db, id, is_regular: true) }
  for id in ["nia", "ola", "pip"] { put_person(edit db, id) }
  db
}

fn put_person(edit db: State, id: Str, is_regular: Bool = false) {
  regular_since = if is_regular { some(start) } else { none }
  db.people.put(id, Person { name: "Someone", joined_at: start, regular_since })
}

// Returns the rule that `user_id` breaks by making this edit, or "" if there's none.
fn broken(before: State, user_id: Str, at: Duration = 0s, make_edit: fn(edit State)) -> Text {
  role: Role = match user_id {
    "mo" => :moderator
    "admin" => :admin
    else => :member
  }

  var after = copy before, tx = saved_state.fake_tx(user_id, start + at, role.rank())
  make_edit(edit after)
  saved_state.run_rules(before, after, edit tx)
  if tx.broken_rule is some(rule) { "{rule.text()}" } else { "" }
}

test "nobody is forgotten, and a regular stays one" {
  rule = "nobody is forgotten, and a regular stays one"
  expect broken(forum(), "mo", db => db.people.remove("nia")) == rule
  expect broken(forum(), "mo", db => put_person(edit db, "ann")) == rule
}

test "only a moderator can name a regular, and only the one that their ruling names" {
  user_id = each("mo", "nia", "ann", "")
  given =
    each(none, some(ruling.naming("nia")), some(ruling.naming("ola")), some(ruling.approval("nia")))
  rule = broken(forum(), user_id, db => {
    if given is some(it) { db.rulings.put(user_id, it) }
    put_person(edit db, "nia", is_regular: true)
  })

  is_meant = user_id == "mo" and given == ruling.naming("nia")
  expect rule == if is_meant { "" } else { "becoming a regular takes five posts or a moderator" }
}

test "nobody takes another member's name" {
  var before = forum()
  before.people.put("quin", Person { name: "Quin", joined_at: start })
  name: person.UserName = each("QUIN", "Quinn")
  rule = broken(before, "mo", db => {
    db.people.put(each("nia", "new"), Person { name, joined_at: start })
  })

  expect rule == if name == "QUIN" { "nobody takes another member's name" } else { "" }
}

test "two names that an earlier release told apart stop neither member's row from changing" {
  var before = forum()
  copier = Person { name: "Admin\u{fffc}", joined_at: start }
  before.people.put("admin", Person { name: "Admin", joined_at: start })
  before.people.put("eve", copier)
  expect broken(before, "mo", db => db.people.put("eve", Person { ..copier, name: "Eve" })) == ""
  expect broken(before, "mo", db => {
    db.rulings.put("mo", ruling.naming("eve"))
    db.people.put("eve", Person { ..copier, regular_since: start })
  }) == ""
}

// ## Posts

fn put_post(edit db: State, id: Str, author_id: Str, status: post.PostStatus) {
  db.posts.put(id, Post { topic_id: id, author_id, written_at: start, status })
}

test "only its author writes a post" {
  rule = "only its author writes a post"
  var before = forum()
  put_post(edit before, "1", "ann", :published(start))
  before.words.put("1", Private("ann", Words { body: "Hello" }))
  expect broken(before, "mo", db => put_post(edit db, "1", "mo", :published(start))) == rule
  forged = Private(each("ann", "mo"), Words { body: "Goodbye" })
  expect broken(before, "mo", db => db.words.put("1", forged)) == rule
  expect broken(before, "mo", db => put_post(edit db, "2", "ann", :published(start))) == rule
}

fn approve(edit db: State, id: Str) {
  db.rulings.put("mo", ruling.approval(id))
  db.posts.put(id, Post { ..db.post(id), status: :published(start) })
}

test "a post waits until it's approved, or its author is vouched for or becomes a regular" {
  rule = "a post waits until it's approved, or its author is vouched for or becomes a regular"
  author_id = each("nia", "ann")  // A regular's post still waits if they were disabled.
  var before = forum()
  for id in ["1", "2"] { put_post(edit before, id, author_id, :waiting) }
  approves_another = each(false, true)
  expect broken(before, "mo", db => {
    if approves_another { approve(edit db, "2") }
    put_post(edit db, "1", author_id, :published(start))
  }) == rule
}

test "a newcomer with no sponsor is only published by a moderator" {
  var before = forum()
  put_post(edit before, "1", "nia", :waiting)
  expect broken(before, "mo", db => approve(edit db, "1")) == ""
  expect broken(before, "nia", db => put_post(edit db, each("1", "2"), "nia", :published(start)))
    == "a newcomer with no sponsor is only published by a moderator"
}

test "a newcomer with no sponsor writes 30 unjudged posts a day at most" {
  (count, status) = (each(29, 30), each(post.PostStatus.waiting, :withdrawn))
  var before = forum()
  for number in 1..=count { put_post(edit before, "{number}", "nia", status) }
  rule = broken(before, "nia", db => put_post(edit db, "next", "nia", :waiting))
  too_many = "a newcomer with no sponsor writes 30 unjudged posts a day at most"
  expect rule == if count == 30 { too_many } else { "" }
}

test "nobody writes more than 100 posts on a day" {
  rule = "nobody writes more than 100 posts on a day"
  count = each(99, 100)
  status = each(post.PostStatus.published(start), :withdrawn, removed())
  var before = forum()
  for number in 1..=count { put_post(edit before, "{number}", "ann", status) }
  expect broken(before, "ann", db => put_post(edit db, "next", "ann", :published(start)))
    == if count == 100 { rule } else { "" }
  expect broken(
    before,
    "ann",
    at: 24h,
    db => put_post(edit db, "next", "ann", :published(start + 24h)),
  ) == rule
  expect broken(before, "ann", db => db.posts.put("1", Post {
    ..db.post("1"),
    written_at: start - 24h,
  })) == rule
}

fn verdict_by(moderator_id: Str, at: Duration = 0s) -> post.Verdict {
  post.Verdict { moderator_id, reason: "Spam", at: start + at }
}

fn removed(at: Duration = 0s) -> post.PostStatus { :removed(verdict_by("mo", at: at)) }

test "only a moderator removes a post, and it stays gone unless that's overturned" {
  rule = "only a moderator declines or removes a post, and only a removed one comes back"
  var before = forum()
  put_post(edit before, "1", "ann", :published(start))
  put_post(edit before, "2", "ann", removed())
  expect broken(before, "mo", db => put_post(edit db, "1", "ann", removed())) == ""
  expect broken(before, "bo", db => put_post(edit db, "1", "ann", removed())) == rule
  expect broken(before, "mo", at: 1h, db => put_post(edit db, "1", "ann", removed())) == rule
  expect broken(before, "mo", db => put_post(edit db, "2", "ann", :published(start))) == impartial
  expect broken(before, "mo", db => db.posts.remove("2")) == rule
  expect broken(before, "mo", at: 1h, db => overturn(edit db, "2", "mo")) == rule  // backdated
  put_post(edit before, "3", "ann", each(post.PostStatus.withdrawn, :declined(verdict_by("mo"))))
  expect broken(before, "mo", db => overturn(edit db, "3", "mo")) == rule
}

fn with_posts_by_nia(take db: State, count: Int) -> State {
  for number in 1..=count { put_post(edit db, "{number}", "nia", :published(start)) }
  db
}

test "without a moderator, becoming a regular takes five posts and a whole week" {
  (count, at) = (each(4, 5), each(168h - 1ms, 168h))
  rule = broken(
    with_posts_by_nia(forum(), count),
    "",
    at: at,
    db => put_person(edit db, "nia", is_regular: true),
  )
  expect rule.is_empty() == (count == 5 and at == 168h)
}

test "once five posts have stood for a week, nothing sets their author back" {
  (at, graduates) = (each(168h - 1ms, 168h), each(false, true))
  rule = broken(with_posts_by_nia(forum(), 5), "mo", at: at, db => {
    put_post(edit db, "1", "nia", removed(at: at))
    db.rulings.put("mo", ruling.naming("nia"))
    put_person(edit db, "nia", is_regular: graduates)
  })

  setback = "once five posts have stood for a week, nothing sets their author back"
  expect rule == if at == 168h and not graduates { setback } else { "" }
}

test "a newcomer can neither reword nor withdraw what a moderator has published" {
  before = with_posts_by_nia(forum(), 1)
  expect broken(before, "nia", db => db.words.put("1", Private("nia", Words { body: "Spam" })))
    == "a newcomer with no sponsor is only published by a moderator"
  expect broken(before, "nia", db => put_post(edit db, "1", "nia", :withdrawn)) != ""
}

fn set_words(edit db: State, body: post.Body) {
  db.words.put("1", Private("ann", Words { body }))
  db.posts.put("1", Post { ..db.post("1"), edits: db.post("1").edits + 1 })
}

fn set_edited(edit db: State, at: Duration?) {
  db.posts.put("1", Post { ..db.post("1"), edited_at: at.map(it => start + it) })
}

test "an edit restarts a post's week, and nothing else does" {
  var before = forum()
  put_post(edit before, "1", "ann", :published(start))
  set_words(edit before, "Hello")
  set_edited(edit before, 1h)
  (is_reworded, dated) = (each(false, true), each(none, some(1h), some(2h), some(3h), some(4h)))
  rule = broken(before, "ann", at: 3h, db => {
    if is_reworded { set_words(edit db, "Goodbye") }
    set_edited(edit db, dated)
  })

  is_true = dated == if is_reworded { 3h } else { 1h }
  expect rule == if is_true { "" } else { "an edit restarts a post's week, and nothing else does" }
}

test "a new post's week starts neither earlier nor later than it's published" {
  expect broken(forum(), "ann", at: 1h, db => put_post(edit db, "1", "ann", :published(start)))
    == "only a moderator declines or removes a post, and only a removed one comes back"
  rule = broken(forum(), "ann", db => {
    put_post(edit db, "1", "ann", :published(start))
    set_edited(edit db, 1h)
  })

  expect rule == "an edit restarts a post's week, and nothing else does"
}

// ## Quotes

// Ann's topic "1", which has had one edit.
fn with_topic(body: post.Body) -> State {
  var db = forum()
  put_post(edit db, "1", "ann", :published(start))
  set_words(edit db, body)
  db
}

fn quote_of(text: Str, has_more: Bool = false, owner: Str = "ann") -> Quote {
  Quote { post_id: "1", edits: 1, passage: Private(owner, Passage { start: text, has_more }) }
}

fn put_reply(edit db: State, quote: Quote?, topic_id: Str = "1") {
  db.posts.put("2", Post {
    topic_id,
    author_id: "bo",
    written_at: start,
    status: :published(start),
  })

  if quote is some(it) { db.quotes.put("2", it) }
}

test "each edit is counted, and nothing else is" {
  (is_reworded, edits) = (each(false, true), each(0, 1, 2))
  rule = broken(with_topic("Hello"), "ann", db => {
    if is_reworded {
      set_words(edit db, "Goodbye")
      set_edited(edit db, 0s)
    }

    db.posts.put("1", Post { ..db.post("1"), edits })
  })

  is_true = edits == if is_reworded { 2 } else { 1 }
  expect rule == if is_true { "" } else { "each edit is counted, and nothing else is" }
}

test "a quote comes with a new reply, is of a post that's up in its topic, and never changes" {
  rule = "a quote comes with a new reply, is of a post that's up in its topic, and never changes"
  (before, fair) = (with_topic("Use rye."), quote_of("Use rye."))
  expect broken(before, "bo", db => put_reply(edit db, fair)) == ""
  expect broken(before, "bo", db => put_reply(edit db, fair, topic_id: "2")) == rule
  expect broken(before, "bo", db => db.quotes.put("2", fair)) == rule
  var hidden = copy before, plain = copy before, quoting = copy before
  put_post(edit hidden, "1", "ann", each(removed(), :withdrawn, :waiting))
  expect broken(hidden, "bo", db => put_reply(edit db, fair)) == rule
  put_reply(edit plain, none)
  expect broken(plain, "bo", db => db.quotes.put("2", fair)) == rule
  put_reply(edit quoting, quote_of("Use oats."))
  expect broken(quoting, "bo", db => db.quotes.put("2", fair)) == rule
  expect broken(quoting, "mo", db => db.quotes.remove("2")) == rule
}

test "a quote is the first 200 characters that its post had then" {
  rule = "a quote is the first 200 characters that its post had then"
  for forged in [
    quote_of("Use oat."),
    quote_of("Use"),
    quote_of("Use rye.", has_more: true),
    quote_of("Use rye.", owner: "bo"),
    Quote { ..quote_of("Use rye."), edits: 0 },
  ] {
    expect broken(with_topic("Use rye."), "bo", db => put_reply(edit db, forged)) == rule
  }

  (count, has_more) = (each(199, 200, 201), each(false, true))
  cut = quote_of("é".repeat(count), has_more: has_more)
  expect broken(with_topic("é".repeat(201)), "bo", db => put_reply(edit db, cut))
    == if count == 200 and has_more { "" } else { rule }
}

// ## Reports

fn put_report(edit db: State, post_id: Str, reporter_id: Str, reason: post.Reason = "Rude") {
  report = Report { reason, words: Words { body: "Hello" } }
  db.reports.put((post_id, reporter_id), Private(reporter_id, report))
}

test "nobody has more than 30 reports open, but any can be replaced" {
  count = each(29, 30, 31)
  var before = forum()
  for number in 1..=count { put_report(edit before, "{number}", "ann") }
  expect broken(before, "ann", db => put_report(edit db, "next", "ann"))
    == if count >= 30 { "nobody has more than 30 reports open" } else { "" }
  expect broken(before, "ann", db => put_report(edit db, "1", "ann", reason: "Worse")) == ""
  expect broken(before, "bo", db => put_report(edit db, "1", "bo")) == ""
}

test "only a moderator closes a report, and not by withdrawing the post" {
  rule = "only a moderator closes a report"
  var before = forum()
  put_post(edit before, "1", "mo", :published(start))
  put_report(edit before, "1", "ann")
  expect broken(before, "mo", db => db.reports.remove(("1", "ann"))) == ""
  expect broken(before, each("ann", "bo", ""), db => db.reports.remove(("1", "ann"))) == rule
  expect broken(before, "mo", db => put_report(edit db, "1", "ann", reason: "Fine")) == rule
  status = each(removed(), :withdrawn)
  expect broken(before, "mo", db => {
    put_post(edit db, "1", "mo", status)
    db.reports.remove(("1", "ann"))
  }) == if status is :withdrawn { rule } else { "" }
}

// ## Vouches

fn put_vouch(edit db: State, sponsor_id: Str, newcomer_id: Str, status: vouch.VouchStatus = :lent) {
  db.vouches.put("{sponsor_id}-{newcomer_id}", Vouch {
    sponsor_id,
    newcomer_id,
    lent_at: start,
    status,
  })
}

// Ann has vouched for Nia, who has this many posts.
fn with_vouch(posts: Int) -> State {
  var db = with_posts_by_nia(forum(), posts)
  put_vouch(edit db, "ann", "nia")
  db
}

test "a new post by a regular or a vouched newcomer is published at once" {
  author_id = each("ann", "nia")
  expect broken(with_vouch(0), author_id, db => put_post(edit db, "1", author_id, :waiting))
    == "a new post by a regular or a vouched newcomer is published at once"
  expect broken(
    with_vouch(0),
    author_id,
    db => put_post(edit db, "1", author_id, :published(start)),
  ) == ""
  expect broken(with_vouch(0), "ola", db => put_post(edit db, "1", "ola", :waiting)) == ""
}

test "a newcomer has one sponsor at most" {
  expect broken(with_vouch(0), "bo", db => put_vouch(edit db, "bo", "nia"))
    == "a newcomer has one sponsor at most"
}

test "nobody has a third vouch" {
  var before = with_vouch(0)
  expect broken(before, "ann", db => put_vouch(edit db, "ann", "ola")) == ""
  put_vouch(edit before, "ann", "ola")
  expect broken(before, "ann", db => put_vouch(edit db, "ann", "pip"))
    == "free, lent and frozen vouches add up to two"
}

test "a regular lends only their own vouch, and only to a newcomer" {
  rule = "a regular lends only their own vouch, and only to a newcomer"
  expect broken(forum(), "mo", db => put_vouch(edit db, "ann", "nia")) == rule
  expect broken(forum(), "ola", db => put_vouch(edit db, "ola", "nia")) == rule
  expect broken(forum(), "ann", db => put_vouch(edit db, "ann", "bo")) == rule
  expect broken(with_vouch(0), "ann", db => db.vouches.remove("ann-nia")) == rule
}

test "a vouch comes back with its newcomer's fifth post's week, and not before" {
  (count, at) = (each(4, 5), each(168h - 1ms, 168h))
  rule = broken(
    with_vouch(count),
    "ann",
    at: at,
    db => put_vouch(edit db, "ann", "nia", :returned(start + at)),
  )
  expect rule.is_empty() == (count == 5 and at == 168h)
  expect broken(with_vouch(5), "", at: 168h, db => put_person(edit db, "nia", is_regular: true))
    == "a vouch comes back when its newcomer becomes a regular"
}

test "a post only makes a regular, or earns a vouch back, if it's later than every removal" {
  (removed_at, was_edited) = (each(-1ms, 0s, 1ms), each(false, true))
  var before = with_vouch(5)
  put_post(edit before, "earlier", "nia", removed(at: -1h))
  put_post(edit before, "latest", "nia", removed(at: removed_at))
  put_post(edit before, "not hers", "ola", removed(at: 1h))
  if was_edited {
    for id in ["1", "2", "3", "4", "5"] {
      before.posts.put(id, Post { ..before.post(id), edited_at: start + 1h })
    }
  }

  graduates = each(false, true)
  rule = broken(before, "", at: 200h, db => {
    put_vouch(edit db, "ann", "nia", :returned(start + 200h))
    put_person(edit db, "nia", is_regular: graduates)
  })

  expect rule.is_empty() == (removed_at < 0s)
}

test "a job is set for the end of each newcomer's fifth post's week" {
  rule = "a job is set for the end of each newcomer's fifth post's week"
  due = each(none, some(168h - 1ms), some(168h), some(168h + 1ms))
  after_fifth_post = broken(with_vouch(4), "nia", db => {
    put_post(edit db, "5", "nia", :published(start))
    if due is some(wait) { db.graduations.put("nia", start + wait) }
  })

  expect after_fifth_post == if due == 168h { "" } else { rule }

  var scheduled = with_vouch(5)
  scheduled.graduations.put("nia", start + 168h)
  expect broken(scheduled, "mo", db => db.graduations.remove("nia")) == rule
}

const ends_fairly = "a vouch only comes back, freezes or thaws when that's due"

fn freeze_for(length: Duration) -> vouch.Freeze {
  vouch.Freeze { post_id: "1", until: start + length }
}

fn remove_and_freeze(edit db: State, post_id: Str, until: Duration, at: Duration = 0s) {
  put_post(edit db, post_id, "nia", removed(at: at))
  put_vouch(edit db, "ann", "nia", :frozen(vouch.Freeze { post_id, until: start + until }))
}

test "a removal has to freeze the vouch for just a month, and nothing else may" {
  expect broken(with_vouch(1), "mo", db => remove_and_freeze(edit db, "1", 720h)) == ""
  expect broken(with_vouch(1), "mo", db => remove_and_freeze(edit db, "1", each(719h, 721h)))
    == ends_fairly
  expect broken(
    with_vouch(5),
    "mo",
    at: 168h,
    db => remove_and_freeze(edit db, "1", 888h, at: 168h),
  ) == ends_fairly
  expect broken(
    with_vouch(1),
    "mo",
    db => put_vouch(edit db, "ann", "nia", :frozen(freeze_for(720h))),
  ) == ends_fairly
  expect broken(with_vouch(1), "mo", db => put_post(edit db, "1", "nia", removed()))
    == "a removal leaves the newcomer with no sponsor"
}

test "a moderator who is the sponsor can't take their vouch back as they remove a post" {
  var before = with_posts_by_nia(forum(), each(1, 5))
  put_vouch(edit before, "mo", "nia")
  rule = broken(before, "mo", at: 720h, db => {
    put_post(edit db, "1", "nia", removed(at: 720h))
    put_vouch(edit db, "mo", "nia", :taken_back(start + 720h))
  })

  expect rule == "a removal freezes the vouch, unless it has been earned back"
}

test "a removal returns a vouch that had just been earned back" {
  rule = broken(with_vouch(5), "mo", at: 168h, db => {
    put_post(edit db, "1", "nia", removed(at: 168h))
    put_vouch(edit db, "ann", "nia", :returned(start + 168h))
    put_person(edit db, "nia", is_regular: true)
  })

  expect rule == ""
}

test "a freeze is never lengthened and doesn't thaw early, and counts as one of the two" {
  var before = with_vouch(2)
  remove_and_freeze(edit before, "1", 720h)
  expect broken(before, "mo", at: 1h, db => remove_and_freeze(edit db, "2", 721h, at: 1h))
    == ends_fairly
  at = each(720h - 1ms, 720h)
  rule =
    broken(before, "", at: at, db => put_vouch(edit db, "ann", "nia", :thawed(freeze_for(720h))))
  expect rule.is_empty() == (at == 720h)

  put_vouch(edit before, "ann", "ola")
  expect broken(before, "ann", db => put_vouch(edit db, "ann", "pip"))
    == "free, lent and frozen vouches add up to two"
}

// "Add up to two" only counts when a row is added, so it rests on this.
test "a vouch that has ended is never lent or frozen again" {
  ended = each(
    vouch.VouchStatus.returned(start),
    :thawed(freeze_for(0s)),
    :taken_back(start),
    :released(start),
    :cleared(start),
  )
  var before = with_posts_by_nia(forum(), 1)
  put_vouch(edit before, "ann", "nia", ended)
  expect broken(before, "ann", db => put_vouch(edit db, "ann", "nia")) == ends_fairly
  expect broken(before, "mo", db => remove_and_freeze(edit db, "1", 720h)) == ends_fairly
}

test "only its sponsor takes a vouch back, after a whole month" {
  (user_id, at) = (each("ann", "mo"), each(720h - 1ms, 720h))
  rule = broken(
    with_vouch(each(0, 1)),
    user_id,
    at: at,
    db => put_vouch(edit db, "ann", "nia", :taken_back(start + at)),
  )
  expect rule.is_empty() == (user_id == "ann" and at == 720h)
}

// Nobody has an account in these tests, so whoever has left was never more than invited.
fn set_left(edit db: State, id: Str) {
  db.people.put(id, Person { ..db.person(id), has_left: true })
}

test "a vouch is released just when its newcomer's invitation is withdrawn" {
  expect broken(with_vouch(0), "mo", db => set_left(edit db, "ola")) == ""
  expect broken(with_vouch(0), "mo", db => set_left(edit db, "nia"))
    == "a vouch is released just when its newcomer's invitation is withdrawn"
  has_left = each(false, true)
  rule = broken(with_vouch(0), "mo", db => {
    if has_left { set_left(edit db, "nia") }
    put_vouch(edit db, "ann", "nia", :released(start))
  })

  expect rule == if has_left { "" } else { ends_fairly }
}

test "a vouch can't be backdated, and nor can its end" {
  rule = "a vouch's dates are when it was lent and when it ended"
  expect broken(forum(), "ann", at: each(-1ms, 1ms, 720h), db => put_vouch(edit db, "ann", "nia"))
    == rule
  for status in [vouch.VouchStatus.returned(start), :taken_back(start)] {
    expect broken(with_vouch(5), "ann", at: 720h, db => put_vouch(edit db, "ann", "nia", status))
      == rule
  }

  var frozen = with_vouch(1)
  remove_and_freeze(edit frozen, "1", 720h)
  shortened = vouch.VouchStatus.thawed(freeze_for(1h))
  expect broken(frozen, "", at: 720h, db => put_vouch(edit db, "ann", "nia", shortened)) == rule
}

// ## Overturning

const impartial =
  "a removed post only comes back when a moderator with no stake in it overturns that removal"

fn overturn(edit db: State, id: Str, user_id: Str) {
  saved = db.post(id)
  db.rulings.put(user_id, ruling.overturning(id, saved.overturns))
  db.posts.put(id, Post { ..saved, status: :published(start), overturns: saved.overturns + 1 })
}

test "only a moderator overturns a removal, and not of their own post" {
  (user_id, author_id) = (each("mo", "bo", ""), each("ann", "mo"))
  var before = forum()
  put_post(edit before, "1", author_id, removed())
  expect broken(before, user_id, db => overturn(edit db, "1", user_id))
    == if user_id == "mo" and author_id == "ann" { "" } else { impartial }
}

test "a post only comes back by a ruling on that very removal, which is then counted" {
  var before = forum()
  put_post(edit before, "1", "ann", removed())
  before.posts.put("1", Post { ..before.post("1"), overturns: 1 })
  given = each(ruling.overturning("1", 0), ruling.overturning("2", 1), ruling.approval("1"))
  expect broken(before, "mo", db => {
    overturn(edit db, "1", "mo")
    db.rulings.put("mo", given)
  }) == impartial

  expect broken(before, "mo", db => {
    overturn(edit db, "1", "mo")
    db.posts.put("1", Post { ..db.post("1"), overturns: 1 })
  }) == impartial

  expect broken(before, "mo", db => db.posts.put("1", Post { ..db.post("1"), overturns: 2 }))
    == impartial
}

// The removal of Nia's post "1" froze the sponsor's vouch an hour before the start. Her post "2"
// was written and removed at these times.
fn with_two_removals(sponsor_id: Str, written: Duration, removed_at: Duration) -> State {
  var db = forum()
  put_post(edit db, "1", "nia", removed(at: -1h))
  put_post(edit db, "2", "nia", removed(at: removed_at))
  db.posts.put("2", Post { ..db.post("2"), written_at: start + written })
  put_vouch(edit db, sponsor_id, "nia", :frozen(freeze_for(719h)))
  db
}

const ends_early = "a freeze only ends early when the last removal that holds it is overturned"

test "a vouch stays held by a later removal of an earlier post, and by no other" {
  (written, removed_at) = (each(-2h, -1h, -1h + 1ms), each(-1h - 1ms, -1h, 0s))
  holds = written <= -1h and removed_at >= -1h
  expect broken(with_two_removals("ann", written, removed_at), "mo", db => {
    overturn(edit db, "1", "mo")
    put_vouch(edit db, "ann", "nia", :cleared(start))
  }) == if holds { ends_early } else { "" }

  own = with_two_removals("mo", written, removed_at)
  expect broken(own, "mo", db => overturn(edit db, "1", "mo")) == impartial
  expect broken(own, "mo", db => overturn(edit db, "2", "mo")) == if holds { impartial } else { "" }
}

test "a freeze doesn't end early unless a removal that holds it is overturned just then" {
  var before = with_two_removals("ann", 0s, 0s)
  if each(false, true) { put_post(edit before, "1", "nia", :published(start)) }
  expect broken(before, "mo", db => {
    if each(false, true) { overturn(edit db, "2", "mo") }
    put_vouch(edit db, "ann", "nia", :cleared(start))
  }) == ends_early

  expect broken(with_vouch(0), "mo", db => put_vouch(edit db, "ann", "nia", :cleared(start)))
    == ends_fairly
}

test "a post that an earlier release removed comes back in the place where it was written" {
  var db = forum()
  db.posts.put("1", Post {
    topic_id: "1",
    author_id: "ann",
    written_at: start - 5h,
    status: removed(),
  })

  overturn(edit db, "1", "mo")
  expect db.post("1").place() == start - 5h and db.post("1").shown_date() == start - 5h
}

// ## Appeals

fn put_appeal(
  edit db: State,
  key: (Text, Int),
  appellant_id: Str,
  status: appeal.AppealStatus = :open,
  at: Duration = 0s,
) {
  plea = Private(appellant_id, appeal.Plea { reason: "It's fine" })
  db.appeals.put(key, Appeal { plea, at: start + at, status })
}

test "only its author or a sponsor whose vouch it holds appeals a removal, within 14 days" {
  rule = "only its author or a sponsor whose vouch it holds appeals a removal, within 14 days"
  (user_id, holds, at) = (each("nia", "ann", "bo", "mo"), each(false, true), each(336h - 1ms, 336h))
  before = with_two_removals("ann", if holds { -2h } else { 0s }, 0s)
  is_fair = at < 336h and (user_id == "nia" or (user_id == "ann" and holds))
  expect broken(before, user_id, at: at, db => put_appeal(edit db, ("2", 0), user_id, at: at))
    == if is_fair { "" } else { rule }
}

test "an appeal is in its sender's name, against the removal that stands, and starts out open" {
  rule = "only its author or a sponsor whose vouch it holds appeals a removal, within 14 days"
  var before = with_two_removals("ann", 0s, 0s)
  put_post(edit before, "3", "nia", :declined(verdict_by("mo")))
  expect broken(before, "nia", db => put_appeal(edit db, ("1", 0), "ann")) == rule
  expect broken(before, "nia", db => put_appeal(edit db, ("1", 1), "nia")) == rule
  expect broken(before, "nia", db => put_appeal(edit db, ("3", 0), "nia")) == rule
  expect broken(before, "nia", db => put_appeal(edit db, ("1", 0), "nia", at: -1ms)) == rule
  expect broken(before, "nia", db => put_appeal(edit db, ("1", 0), "nia", :granted)) == rule
}

const awaits_decision = "an appeal stays open until it's decided, and there's never a second"

test "an appeal stays open until it's decided, and overturning closes it" {
  var before = with_two_removals("ann", -2h, 0s)
  put_appeal(edit before, ("1", 0), "nia")
  expect broken(before, each("nia", "mo"), db => db.appeals.remove(("1", 0))) == awaits_decision
  expect broken(before, "ann", db => put_appeal(edit db, ("1", 0), "ann")) == awaits_decision
  (overturns, grants) = (each(false, true), each(false, true))
  expect broken(before, "mo", db => {
    if overturns { overturn(edit db, "1", "mo") }
    if grants { put_appeal(edit db, ("1", 0), "nia", :granted) }
  }) == if overturns == grants { "" } else { awaits_decision }
}

test "a moderator rejects an appeal, once, but only an admin if they removed the post" {
  (user_id, remover_id) = (each("nia", "mo", "admin"), each("mo", "admin"))
  var before = forum()
  put_post(edit before, "1", "nia", :removed(verdict_by(remover_id)))
  put_appeal(edit before, ("1", 0), "nia")
  rejected = appeal.AppealStatus.rejected(verdict_by(user_id))
  is_fair = user_id == "admin" or (user_id == "mo" and remover_id == "admin")
  expect broken(before, user_id, db => put_appeal(edit db, ("1", 0), "nia", rejected))
    == if is_fair { "" } else { awaits_decision }
  put_appeal(edit before, ("1", 0), "nia", rejected)
  expect broken(before, user_id, db => put_appeal(edit db, ("1", 0), "nia")) == awaits_decision
}
