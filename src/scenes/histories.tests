// Plays long random histories against the real server, and against the plain model in model.tests.
// They have to agree after every step.
import calls { Edit, Seen }
import random { Rng }
import server/scenarios { TestClient, anonymous, day, kill, start, wait }
import ../account { joined, signed_in }
import ../cast
import ../home
import ../main { play }
import ../moderating
import ../people
import ../posting { Quoting }
import ../reading
import ../reporting { Complaint }
import ../revising
import ../shown { PostVersion, QuotedPost, ShownPost, ShownQuote, ShownStatus, Wording }
import ../sponsors
import ../vouching { Stake }
import ./dice { by_weight }
import ./model { Answer, Fate, Member, Model, ModelAppeal, ModelPost, ModelQuote, Step, Turn }

const first_regulars: List<Text> = ["ann", "bo"]

// The server's side of a history. Each list is in the model's order.
data Forum {
  moderator: TestClient,
  clients: List<TestClient>,
  member_ids: List<Text>,
  post_ids: List<Text> = [],
  loan_ids: List<Text> = [],
}

test "the server does just what a plain model of the brief does" with scenarios {
  set_time_limit(10m)
  play_history(each(1..=8), :brief)
}

test "and it does in histories that are thick with removals, appeals and overturnings"
    with scenarios {
  set_time_limit(10m)
  play_history(each(1..=4), :removals)
}

// Time passes once in so many goes. It has to pass slowly for much to happen within one freeze.
table Focus | time_odds: Int {
  brief     | 8
  removals  | 24
}

table focus_for(turn: Turn) -> Focus {
  :cleared or :still_held or :regular_by_overturning or :removed_again => :removals
  :appealed_by_sponsor or :appealed_too_late or :rejected or :quoted_post_removed => :removals
  else => :brief
}

fn missing_turns(plain: Model, focus: Focus) -> List<Turn> {
  Turn.all.filter(turn => focus_for(turn) == focus and not plain.turns.has(turn))
}

fn play_history(seed: Int, focus: Focus) {
  play(() => {
    members = first_regulars.map(name => Member { name, is_regular: true })
    clients = first_regulars.map(name => cast.regular(name))
    member_ids = clients.map(client => cast.id_of(client))
    var forum = Forum { moderator: signed_in("admin"), clients, member_ids }
    var plain = Model { members }, dice = random.new(seed)

    // A history goes on until it has been through each of the rare turns.
    for count in 0..1000 {
      if count >= 200 and missing_turns(plain, focus).is_empty() { break }
      if dice.below(focus.time_odds) == 0 {
        pass_time(edit forum, plain, some_time(plain, edit dice), dice.below(4) == 0)
      } else if some_step(plain, edit dice, focus) is some(step) {
        answer = answer_to(edit forum, plain, step)
        expected = plain.apply(step)
        expect (step, answer) == (step, expected)
      }

      catch_up(edit plain)
      compare_members(forum, plain)
      compare_reports(forum, plain)
      compare_appeals(forum, plain)
      if dice.choice(plain.posts) is some(post) {
        compare_thread(forum, plain, dice.below(plain.members.size), post.topic)
      }
    }

    for post in plain.posts { compare_thread(forum, plain, post.author, post.topic) }
    expect missing_turns(plain, focus) == []
  })
}

// ## Choosing what happens

// What's tried, and how often. A go is skipped if there's no post or member to try it on.
table Move                      | weight: Size {
  start_topic                   | 7
  reply                         | 3
  quote                         | 4
  reword                        | 4
  withdraw                      | 2
  vouch                         | 6
  take_back                     | 4
  approve                       | 2
  decline                       | 1
  remove                        | 3
  name_any_or_disable_on_course | 1
  disable_one_waiting           | 2
  name_one_stranded             | 2
  enable                        | 2
  report                        | 3
  report_again                  | 1
  withdraw_reported             | 1
  close_reports                 | 1
  vouch_for_invitee             | 3
  withdraw_invitation           | 1
  change_quoted                 | 3
}

// A history that's thick with removals tries one of these instead, once in three goes.
table RemovalMove           | weight: Size {
  appeal                    | 4
  reject                    | 2
  overturn                  | 1
  overturn_one_that_holds   | 2
  remove_from_before_freeze | 2
  remove_under_vouch        | 2
  remove_again_or_on_course | 1
}

// Mostly it's the right person who tries something, and now and then it's anyone.
fn some_step(plain: Model, edit dice: Rng, focus: Focus) -> Step? {
  if plain.members.count(it => is_joined_newcomer(it)) < 4 {
    return :join("new{plain.members.size}")
  }

  (anyone, is_stranger) = (dice.below(plain.members.size), dice.below(5) == 0)
  if focus is :removals and dice.below(3) == 0 {
    return some_removal_step(plain, edit dice, is_stranger)
  }

  newcomer =
    pick(edit dice, plain.members.size, at => is_joined_newcomer(plain.members[at])) else anyone
  regular = pick(edit dice, plain.members.size, at => plain.members[at].is_regular) else anyone
  author = if dice.below(4) == 0 { regular } else { newcomer }
  own = pick(edit dice, plain.posts.size, at => is_stranger or plain.posts[at].author == author)
  waiting = pick(edit dice, plain.posts.size, at => is_stranger or plain.posts[at].fate is :waiting)
  disabled = pick(edit dice, plain.members.size, at => plain.members[at].is_disabled)
  invitee = plain.members.find_where(it => it.account is :invited)
  match by_weight(edit dice, Move.all, it => it.weight) {
    :start_topic => :start_topic(author)
    :reply => :reply(author, try dice.choice(plain.posts)?.topic, none)
    :quote => {
      post =
        try pick(edit dice, plain.posts.size, at => is_stranger or plain.posts[at].fate is :up(_))
      topic = if is_stranger {
        try dice.choice(plain.posts)?.topic
      } else {
        plain.posts[post].topic
      }

      latest = plain.posts[post].edits
      edits = if dice.below(3) == 0 { dice.below(latest + 1) } else { latest }
      :reply(author, topic, ModelQuote { post, edits })
    }
    :reword => :reword(author, try own)
    :withdraw => :withdraw(author, try own)
    :vouch if is_stranger => :vouch(anyone, author)
    :vouch => :vouch(regular, newcomer)
    :take_back if is_stranger => :take_back(anyone, try pick(edit dice, plain.loans, _ => true))
    :take_back => {
      (sponsor, token) = try plain.token_for(newcomer)
      :lent(_, _, loan) = plain.members[sponsor].tokens[token] else panic("it was found as lent")
      :take_back(sponsor, loan)
    }
    :approve => :approve(try waiting)
    :decline => :decline(try waiting)
    :remove => :remove(try own)
    :name_any_or_disable_on_course if is_stranger => :name_regular(author)
    :name_any_or_disable_on_course =>
      :set_disabled(try pick(edit dice, plain.members.size, at => is_on_course(plain, at)), true)
    :disable_one_waiting => :set_disabled(plain.posts[try waiting].author, true)
    :name_one_stranded =>
      :name_regular(try pick(edit dice, plain.members.size, at => is_stranded(plain, at)))
    :enable => :set_disabled(try disabled, false)
    :report => some_report(plain, anyone, try own)
    :report_again => {
      open = try dice.choice(plain.reports)
      some_report(plain, open.by, open.post)
    }
    :withdraw_reported => {
      post = try dice.choice(plain.reports)?.post
      :withdraw(plain.posts[post].author, post)
    }
    :close_reports if is_stranger => :close_reports(try own)
    :close_reports => :close_reports(try dice.choice(plain.reports)?.post)
    :vouch_for_invitee | :withdraw_invitation if invitee is none =>
      :invite("guest{plain.members.size}")
    :vouch_for_invitee => :vouch(regular, try invitee)
    :withdraw_invitation => :withdraw_invitation(try invitee)
    :change_quoted => {
      post = try dice.choice(plain.posts.filter_map(it => it.quote?.post))
      if is_stranger {
        :withdraw(plain.posts[post].author, post)
      } else {
        :reword(plain.posts[post].author, post)
      }
    }
  }
}

// Report may have been pressed on any of the post's versions.
fn some_report(plain: Model, member: Int, post: Int) -> Step {
  :report(member, post, plain.step % (plain.posts[post].edits + 1))
}

fn some_removal_step(plain: Model, edit dice: Rng, is_stranger: Bool) -> Step? {
  posts = plain.posts
  costly = pick(edit dice, posts.size, at => is_costly_removal(plain, at))
  if costly is some(it) and not plain.turns.has(:regular_by_overturning) { return :overturn(it) }
  post = try pick(edit dice, posts.size, at => is_stranger or posts[at].fate is :removed(_))
  frosts = plain.members.flat_map(member => {
    member.tokens.filter_map(token => if token is :frozen(frost) { some(copy frost) } else { none })
  })

  match by_weight(edit dice, RemovalMove.all, it => it.weight) {
    :appeal => {
      // A removal that holds a vouch is usually still in time.
      chosen = if dice.below(4) > 0 and dice.choice(frosts) is some(frost) {
        try frost.held_by.last()
      } else {
        post
      }

      :appeal(
        try pick(edit dice, plain.members.size, at => is_stranger or plain.is_party(at, chosen)),
        chosen,
      )
    }
    :reject if is_stranger => :reject(post)
    :reject => :reject(try pick(edit dice, posts.size, at => appeal_of(posts[at]) is not none))
    :overturn => :overturn(post)
    :overturn_one_that_holds =>
      :overturn(try frosts.max_by(frost => frost.held_by.size)?.held_by[0])
    :remove_from_before_freeze => :remove(
      try pick(
        edit dice,
        posts.size,
        at => posts[at].fate is :up(_) and frosts.any(frost => frost.covers.has(at)),
      )
    )
    :remove_under_vouch => :remove(
      try pick(
        edit dice,
        posts.size,
        at => plain.counts(posts[at]) and plain.token_for(posts[at].author) is not none,
      )
    )
    :remove_again_or_on_course => :remove(
      try pick(
        edit dice,
        posts.size,
        at => plain.counts(posts[at])
          and (posts[at].overturns > 0 or is_on_course(plain, posts[at].author)),
      )
    )
  }
}

fn is_joined_newcomer(member: Member) -> Bool {
  member.account is :joined and not member.is_regular
}

// A newcomer who only has to wait for their fifth post's week.
fn is_on_course(plain: Model, member: Int) -> Bool {
  not plain.members[member].is_regular
    and plain.posts.count(post => post.author == member and plain.counts(post)) >= 5
}

// A removal of a post by a newcomer who has five others that are a week old.
fn is_costly_removal(plain: Model, post: Int) -> Bool {
  author = plain.posts[post].author
  plain.posts[post].fate is :removed(_)
    and not plain.members[author].is_regular
    and plain.posts.count(
      it => it.author == author and it.fate is :up(since) and since + 168h <= plain.now
    ) >= 5
}

fn appeal_of(post: ModelPost) -> ModelAppeal? {
  if post.fate is :removed(removal) { copy removal.appeal } else { none }
}

// A newcomer who was disabled with posts still waiting.
fn is_stranded(plain: Model, member: Int) -> Bool {
  plain.members[member].is_disabled
    and not plain.members[member].is_regular
    and plain.posts.any(post => post.author == member and post.fate is :waiting)
}

// Returns one of the positions below `count` that suit, if any does.
fn pick(edit dice: Rng, count: Int, suits: fn(Int) -> Bool) -> Int? {
  dice.choice(List.filled_by(count, at => at).filter(suits))
}

type Wait = until_just_before_deadline | until_deadline | whole_days | any_length

// A clock that's out by a little only shows close to a deadline, so half of the waits end there.
fn some_time(plain: Model, edit dice: Rng) -> Duration {
  coming = plain.deadlines().filter(time => time > plain.now + margin * 2)
  match Wait.all[dice.below(Wait.all.size)] {
    :until_just_before_deadline if dice.choice(coming) is some(time) =>
      time - plain.now - margin * 2
    :until_deadline if dice.choice(coming) is some(time) => time - plain.now
    :whole_days => day * [1, 1, 6, 7, 23, 30][dice.below(6)]
    else => 1s * dice.below(200_000)
  }
}

// ## Time

// A call or a job takes a moment, so the model can't say what's right this close to a deadline.
const margin = 10s

fn catch_up(edit plain: Model) {
  for time in plain.deadlines() {
    now = Duration.from_ms(scenarios.now())
    if time - margin < now < time + margin { wait(time + margin - now) }
  }

  plain.move_to(Duration.from_ms(scenarios.now()))
}

fn pass_time(edit forum: Forum, plain: Model, time: Duration, is_down: Bool) {
  if is_down { kill() }
  wait(time)
  if is_down { start([]) }
  wait(3s)  // for the jobs to notice
  forum.moderator = signed_in("admin")
  for at, member in plain.members {
    if member.can_sign_in() { forum.clients[at] = signed_in(member.name) }
  }
}

// ## Asking the server

fn answer_to(edit forum: Forum, plain: Model, step: Step) -> Answer {
  send(edit forum, plain, step) catch refusal {
    return Answer.from_name(refusal.kind.name) else fail refusal
  }

  :done
}

// What a call says that its sender has seen comes from the model, so the server checks that too.
fn send(edit forum: Forum, plain: Model, step: Step) {
  match step {
    :join(name) => {
      client = joined(name)
      forum.member_ids.push(cast.id_of(client))
      forum.clients.push(client)
    }
    :invite(name) => {
      forum.moderator.send(Server.people.invite(name, "{name}@example.com", :member))
      accounts = forum.moderator.send(Server.people.list())
      forum.member_ids.push(
        accounts.first_where(it => it.name == name)?.id else panic("not listed")
      )
      forum.clients.push(anonymous())
    }
    :withdraw_invitation(member) =>
      forum.moderator.send(Server.people.withdraw(forum.member_ids[member]))
    :start_topic(author) => {
      call = Server.posting.start_topic(:general, "Hello", "Version 0")
      forum.post_ids.push(forum.clients[author].send(call))
    }
    :reply(author, topic, quote) => {
      quoting = quote.map(it => Quoting { post_id: forum.post_ids[it.post], edits: it.edits })
      call = Server.posting.reply(forum.post_ids[topic], quoting, "Version 0")
      forum.post_ids.push(forum.clients[author].send(call))
    }
    :reword(member, post) => {
      PostVersion { id, words } = version(forum, plain, post)
      typed = Wording { ..words, body: "Version {plain.posts[post].edits + 1}" }
      _ = forum.clients[member].send(Server.revising.reword(id, Edit.of(words, typed)))
    }
    :withdraw(member, post) =>
      forum.clients[member].send(Server.revising.withdraw(Seen.of(version(forum, plain, post))))
    :vouch(sponsor, newcomer) => {
      waiting = waiting_versions(forum, plain, newcomer)
      stake = Stake { newcomer_id: forum.member_ids[newcomer], waiting }
      forum.clients[sponsor].send(Server.vouching.lend(Seen.of(stake)))
      own = forum.clients[sponsor].send(Server.sponsors.mine()).current
      forum.loan_ids.push(own[own.size - 1].id)
    }
    :take_back(sponsor, loan) =>
      forum.clients[sponsor].send(Server.vouching.take_back(forum.loan_ids[loan]))
    :report(member, post, edits) => {
      is_told =
        forum.clients[member].send(Server.reporting.report(forum.post_ids[post], edits, "Rude"))
      expect is_told == (plain.posts[post].fate is :up(_) and plain.posts[post].edits > edits)
    }
    :close_reports(post) => {
      post_id = forum.post_ids[post]
      listed = forum.moderator.send(Server.reporting.open()).map(it => it.complaint)
      complaint = listed.first_where(it => it.post_id == post_id)
        else Complaint { post_id, digest: "" }
      forum.moderator.send(Server.reporting.dismiss(Seen.of(complaint)))
    }
    :approve(post) =>
      forum.moderator.send(Server.moderating.approve(Seen.of(version(forum, plain, post))))
    :decline(post) =>
      forum.moderator.send(Server.moderating.decline(Seen.of(version(forum, plain, post)), "No"))
    :remove(post) => cast.remove(forum.moderator, forum.post_ids[post])
    :appeal(member, post) =>
      cast.appeal(forum.clients[member], forum.post_ids[post], number: plain.posts[post].overturns)
    :reject(post) =>
      cast.reject(forum.moderator, forum.post_ids[post], number: plain.posts[post].overturns)
    :overturn(post) =>
      cast.overturn(forum.moderator, forum.post_ids[post], number: plain.posts[post].overturns)
    :name_regular(member) =>
      forum.moderator.send(Server.people.name_regular(forum.member_ids[member]))
    :set_disabled(member, is_disabled) => {
      forum.moderator.send(Server.people.set_disabled(forum.member_ids[member], is_disabled))
      if not is_disabled {
        forum.clients[member] = signed_in(plain.members[member].name)
      }
    }
  }
}

fn version(forum: Forum, plain: Model, at: Int) -> PostVersion {
  var words = Wording { body: "Version {plain.posts[at].edits}" }
  if plain.posts[at].topic == at { words.title = "Hello" }
  PostVersion { id: forum.post_ids[at], words }
}

fn waiting_versions(forum: Forum, plain: Model, author: Int) -> List<PostVersion> {
  var found = List<PostVersion>()
  for at, post in plain.posts {
    if post.author == author and post.fate is :waiting { found.push(version(forum, plain, at)) }
  }

  found
}

fn compare_members(forum: Forum, plain: Model) {
  for at, member in plain.members {
    if not member.can_sign_in() { continue }
    client = forum.clients[at]
    expect client.send(Server.reading.my_waiting_posts()).map(post => post.version)
      == waiting_versions(forum, plain, at)
    standing = client.send(Server.home.standing())
    expect (standing is :regular(_)) == member.is_regular
    match standing {
      :regular(wallet) => {
        expect wallet.free == member.tokens.count(token => token is :free)
        expect wallet.lent == member.tokens.count(token => token is :lent(_, _, _))
        expect wallet.frozen == member.tokens.count(token => token is :frozen(_))
        if wallet.frozen > 0 { compare_holds(forum, client, member) }
      }
      :newcomer(progress, sponsor, _) => {
        expect progress.stood == plain.stood(at)
        expect sponsor == plain.token_for(at).map(((lender, _)) => copy plain.members[lender].name)
      }
    }
  }
}

fn compare_holds(forum: Forum, client: TestClient, sponsor: Member) {
  listed = client.send(Server.sponsors.mine()).current.filter_map(own => {
    :frozen(_, holds) = own.outcome else return none
    some(holds.map(hold => copy hold.post_id))
  })

  expected = sponsor.tokens.filter_map(token => {
    :frozen(frost) = token else return none
    some(frost.held_by.sorted().map(post => copy forum.post_ids[post]))
  })

  expect listed.sorted() == expected.sorted()
}

// A report's own words are shown unless the moderator can read the same ones in the post.
fn compare_reports(forum: Forum, plain: Model) {
  listed = forum.moderator.send(Server.reporting.open()).flat_map(entry => {
    entry.reports.map(
      it => (
        copy entry.complaint.post_id,
        copy it.reporter_id,
        copy it.earlier_text,
        it.is_overtaken,
      )
    )
  })

  expected = plain.reports.map(report => {
    post = plain.posts[report.post]
    title = if post.topic == report.post { "Hello\n" } else { "" }
    is_current = post.fate is :up(_) and post.edits == report.edits
    words: Text? = if is_current { none } else { "{title}Version {report.edits}" }
    (copy forum.post_ids[report.post], copy forum.member_ids[report.by], words, report.is_overtaken)
  })

  expect listed == expected.sorted_by(it => (copy it.0, copy it.1))
}

fn compare_appeals(forum: Forum, plain: Model) {
  var open = List<(Int, Text, Text)>()
  for at, post in plain.posts {
    if appeal_of(post) is some(appeal) and not appeal.is_rejected {
      open.push((appeal.step, forum.post_ids[at], plain.members[appeal.by].name))
    }
  }

  tray = forum.moderator.send(Server.moderating.queue()).appealed
  expect tray.map(post => (copy post.id, Text(post.removal?.appeal?.plea?.appellant else "")))
    == open.sorted().map(((_, id, appellant)) => (copy id, copy appellant))
}

fn compare_thread(forum: Forum, plain: Model, reader: Int, topic: Int) {
  if not plain.members[reader].can_sign_in() { return }
  (id, expected) = (forum.post_ids[topic], plain.thread(reader, topic))
  if expected.is_empty() {
    expect cast.bodies(forum.clients[reader], id) fails e and e.kind is :not_found
    return
  }

  var posts = List<ShownPost>(), next: Text? = ""
  while next is some(at) {
    page = forum.clients[reader].send(Server.reading.thread(id, at))
    posts += page.posts
    next = page.later
  }

  posts.sort_by(post => copy post.id)
  expect posts.map(post => post.version) == expected.map(at => version(forum, plain, at))
  expect posts.map(post => post.status) == expected.map(at => shown_as(plain.posts[at].fate))
  expect posts.map(post => post.quote)
    == expected.map(at => plain.posts[at].quote.map(it => quote_for(forum, plain, reader, it)))

  // Whether each appeal was rejected, and whether the reader is given its reason.
  expect posts.map(
    post => post.removal?.appeal.map(it => (it.rejection is not none, it.plea is not none))
  ) == expected.map(at => appeal_of(plain.posts[at]).map(it => (it.is_rejected, it.by == reader)))
}

fn quote_for(forum: Forum, plain: Model, reader: Int, quote: ModelQuote) -> ShownQuote {
  quoted = plain.posts[quote.post]
  if quoted.fate is not :up(_) and not plain.is_party(reader, quote.post) { return :hidden }
  :of(QuotedPost {
    id: forum.post_ids[quote.post],
    topic_id: forum.post_ids[quoted.topic],
    author: plain.members[quoted.author].name,
    text: "Version {quote.edits}",
    is_edited: quoted.edits > quote.edits,
    is_up: quoted.fate is :up(_),
  })
}

table shown_as(fate: Fate) -> ShownStatus {
  :waiting    => :waiting
  :up(_)      => :published
  :declined   => :declined
  :removed(_) => :removed
  :withdrawn  => :withdrawn
}
