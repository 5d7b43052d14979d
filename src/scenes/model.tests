// A plain model of the brief and NOTES.md, in which each regular holds two tokens. histories.tests
// compares it with the server, so it mustn't use any of the server's code.

// Members, posts and loans are known by their positions in the model's lists, and a time is how
// long the scene has run.
pub type Token = free | lent(to: Int, on: Duration, loan: Int) | frozen(Frost)

// `covers` has the posts that the newcomer had written when the token froze, and `held_by` those of
// them that were removed then or since.
pub data Frost { until: Duration, covers: List<Int>, held_by: List<Int> = [] }

pub type Fate = waiting | up(since: Duration) | declined | removed(ModelRemoval) | withdrawn

// A `step` is how many steps came before something, which tells what happened first.
pub data ModelRemoval { on: Duration, step: Int, appeal: ModelAppeal? = none }
pub data ModelAppeal { by: Int, step: Int, is_rejected: Bool = false }

// Nobody in a history accepts an invitation.
pub type Account = joined | invited | withdrawn

pub data Member {
  name: Text,
  account: Account = :joined,
  is_regular: Bool = false,
  is_disabled: Bool = false,
  was_vouched_for: Bool = false,
  tokens: List<Token> = [:free, :free],
}

pub fn Member.can_sign_in(self) -> Bool { @account is :joined and not @is_disabled }

// `topic` is the post that opens its topic, and `went_up` the step that last published it.
pub data ModelPost {
  author: Int,
  topic: Int,
  day: Int,
  fate: Fate,
  edits: Int = 0,
  went_up: Int = 0,
  overturns: Int = 0,
  quote: ModelQuote? = none,
}

// `edits` is how many the post had had when Quote was pressed.
pub data ModelQuote { post: Int, edits: Int }

// `edits` is how many the post had had when the report was sent.
pub data ModelReport { post: Int, by: Int, edits: Int, is_overtaken: Bool }

pub data Model {
  now: Duration = 0s,
  step: Int = 0,
  members: List<Member>,
  posts: List<ModelPost> = [],
  reports: List<ModelReport> = [],
  loans: Int = 0,
  turns: Set<Turn> = Set(),
}

// The events that take many steps to set up. A history that had none would test little.
pub type Turn =
  | returned
  | frozen
  | thawed
  | taken_back
  | released
  | week_restarted
  | regular_after_restart
  | lent_by_former_newcomer
  | regular_left_waiting
  | reported_post_withdrawn
  | cleared
  | still_held
  | regular_by_overturning
  | appealed_by_sponsor
  | appealed_too_late
  | rejected
  | removed_again
  | quoted_post_edited
  | quoted_post_removed

pub type Step =
  | join(name: Text)
  | invite(name: Text)
  | withdraw_invitation(member: Int)
  | start_topic(by: Int)
  | reply(by: Int, topic: Int, quote: ModelQuote?)
  | reword(by: Int, post: Int)
  | withdraw(by: Int, post: Int)
  | vouch(by: Int, newcomer: Int)
  | take_back(by: Int, loan: Int)
  | report(by: Int, post: Int, pressed_on: Int)
  | close_reports(post: Int)
  | approve(post: Int)
  | decline(post: Int)
  | remove(post: Int)
  | appeal(by: Int, post: Int)
  | reject(post: Int)
  | overturn(post: Int)
  | name_regular(member: Int)
  | set_disabled(member: Int, is_disabled: Bool)

pub type Answer = done | invalid | forbidden | not_found | signed_out

const week = 168h
const fortnight = 336h
const month = 720h

// Returns the sponsor, and which of their tokens is lent.
pub fn Model.token_for(self, newcomer: Int) -> (Int, Int)? {
  for sponsor, member in @members {
    if member.tokens.find_where(it => it is :lent(to, _, _) and to == newcomer) is some(token) {
      return (sponsor, token)
    }
  }

  none
}

fn Model.is_trusted(self, member: Int) -> Bool {
  @members[member].is_regular or @token_for(member) is not none
}

// Whether a post is up, and has gone up since each removal of its author's that still stands.
pub fn Model.counts(self, post: ModelPost) -> Bool {
  post.fate is :up(_) and not @posts.any(other => {
    other.author == post.author and other.fate is :removed(removal) and removal.step > post.went_up
  })
}

pub fn Model.stood(self, author: Int) -> Int {
  @posts.count(post => {
    post.author == author and post.fate is :up(since) and since + week <= @now and @counts(post)
  })
}

// The posts that a member who isn't a moderator sees in a topic.
pub fn Model.thread(self, reader: Int, topic: Int) -> List<Int> {
  List.filled_by(@posts.size, at => at).filter(at => {
    @posts[at].topic == topic and (@posts[at].fate is :up(_) or @is_party(reader, at))
  })
}

// Whether the member wrote the post, or has a token that its removal holds.
pub fn Model.is_party(self, member: Int, post: Int) -> Bool {
  @posts[post].author == member
    or @members[member].tokens.any(token => token is :frozen(frost) and frost.held_by.has(post))
}

// ## What people do

pub fn Model.apply(edit self, step: Step) -> Answer {
  @step += 1
  match step {
    :start_topic(member)
        | :reply(member, _, _)
        | :reword(member, _)
        | :withdraw(member, _)
        | :report(member, _, _)
        | :appeal(member, _)
        | :vouch(member, _)
        | :take_back(member, _) if not @members[member].can_sign_in() => :signed_out
    :join(name) => {
      @members.push(Member { name })
      :done
    }
    :invite(name) => {
      @members.push(Member { name, account: :invited })
      :done
    }
    :withdraw_invitation(member) => @withdraw_invitation(member)
    :start_topic(author) => @write(author, @posts.size)
    :reply(author, topic, quote) => @reply(author, topic, quote)
    :reword(member, post) => @reword(member, post)
    :withdraw(member, post) => @withdraw(member, post)
    :vouch(sponsor, newcomer) => @vouch(sponsor, newcomer)
    :take_back(sponsor, loan) => @take_back(sponsor, loan)
    :report(member, post, pressed_on) => @report(member, post, pressed_on)
    :close_reports(post) => @close_reports(post)
    :approve(post) => @judge(post, :up(@now))
    :decline(post) => @judge(post, :declined)
    :remove(post) => @remove(post)
    :appeal(member, post) => @appeal(member, post)
    :reject(post) => @reject(post)
    :overturn(post) => @overturn(post)
    :name_regular(member) => @name_regular(member)
    :set_disabled(member, is_disabled) => {
      @members[member].is_disabled = is_disabled
      :done
    }
  }
}

fn Model.withdraw_invitation(edit self, member: Int) -> Answer {
  @members[member].account = :withdrawn
  if @token_for(member) is some((sponsor, token)) {
    @members[sponsor].tokens[token] = :free
    @turns.add(:released)
  }

  :done
}

fn Model.write(edit self, author: Int, topic: Int) -> Answer {
  fate: Fate = if @is_trusted(author) { :up(@now) } else { :waiting }
  waiting = @posts.count(post => post.author == author and post.fate is :waiting)
  if fate is :waiting and waiting >= 10 { return :invalid }
  day = (@now + 9h).ms() / 24h.ms()  // A scene starts at 09:00 UTC.
  if @posts.count(post => post.author == author and post.day == day) >= 100 { return :invalid }
  @posts.push(ModelPost { author, topic, day, fate, went_up: @step })
  :done
}

fn Model.reply(edit self, author: Int, topic: Int, quote: ModelQuote?) -> Answer {
  if @thread(author, topic).is_empty() { return :not_found }
  if @posts[topic].fate is not :up(_) { return :invalid }
  if quote is some(it) {
    quoted = @posts[it.post]
    if quoted.topic != topic or quoted.fate is not :up(_) or quoted.edits != it.edits {
      return :invalid
    }
  }

  answer = @write(author, topic)
  if answer is :done { @posts[@posts.size - 1].quote = quote }
  answer
}

fn Model.reword(edit self, member: Int, post: Int) -> Answer {
  if @posts[post].author != member { return :forbidden }
  match @posts[post].fate {
    :waiting => {}
    :up(_) if @is_trusted(member) => {
      @posts[post].fate = :up(@now)
      if not @members[member].is_regular { @turns.add(:week_restarted) }
    }
    else => return :forbidden
  }

  @posts[post].edits += 1
  if @posts.any(it => it.quote?.post == post) { @turns.add(:quoted_post_edited) }
  :done
}

fn Model.withdraw(edit self, member: Int, post: Int) -> Answer {
  if @posts[post].author != member { return :forbidden }
  has_replies = @posts[post + 1..].any(it => it.topic == post and it.fate is :up(_))
  may_come_down = @posts[post].fate is :up(_) and @members[member].is_regular and not has_replies
  if @posts[post].fate is not :waiting and not may_come_down { return :forbidden }
  @posts[post].fate = :withdrawn
  if @reports.any(it => it.post == post) { @turns.add(:reported_post_withdrawn) }
  :done
}

fn Model.report(edit self, member: Int, post: Int, pressed_on: Int) -> Answer {
  (is_up, edits) = (@posts[post].fate is :up(_), @posts[post].edits)
  report = ModelReport { post, by: member, edits, is_overtaken: pressed_on != edits }
  if @reports.find_where(it => it.post == post and it.by == member) is some(earlier) {
    if is_up { @reports[earlier] = report }
    if pressed_on == @reports[earlier].edits { @reports[earlier].is_overtaken = false }
    return :done
  }

  if not is_up or @posts[post].author == member { return :invalid }
  if @reports.count(it => it.by == member) >= 30 { return :invalid }
  @reports.push(report)
  :done
}

fn Model.close_reports(edit self, post: Int) -> Answer {
  if not @reports.any(it => it.post == post) { return :invalid }
  @reports.retain(it => it.post != post)
  :done
}

fn Model.vouch(edit self, sponsor: Int, newcomer: Int) -> Answer {
  if not @members[sponsor].is_regular { return :forbidden }
  if @is_trusted(newcomer) or @members[newcomer].is_disabled { return :invalid }
  if @members[newcomer].account is :withdrawn { return :invalid }
  token = @members[sponsor].tokens.find(:free) else return :invalid
  @members[sponsor].tokens[token] = :lent(newcomer, @now, @loans)
  @loans += 1
  if @members[sponsor].was_vouched_for { @turns.add(:lent_by_former_newcomer) }
  @members[newcomer].was_vouched_for = true
  @publish_waiting(newcomer)
  :done
}

fn Model.take_back(edit self, sponsor: Int, loan: Int) -> Answer {
  month_ago = @now - month
  for token in 0..2 {
    :lent(to, on, number) = @members[sponsor].tokens[token] else continue
    has_spoken = @posts.any(it => it.author == to and it.fate is :up(since) and since > month_ago)
    if number == loan and on <= month_ago and not has_spoken {
      @members[sponsor].tokens[token] = :free
      @turns.add(:taken_back)
      return :done
    }
  }

  :forbidden
}

fn Model.judge(edit self, post: Int, fate: Fate) -> Answer {
  if @posts[post].fate is not :waiting { return :invalid }
  @posts[post].fate = fate
  @posts[post].went_up = @step
  :done
}

fn Model.remove(edit self, post: Int) -> Answer {
  if @posts[post].fate is not :up(_) { return :invalid }
  @posts[post].fate = :removed(ModelRemoval { on: @now, step: @step })
  if @posts.any(it => it.quote?.post == post) { @turns.add(:quoted_post_removed) }
  if @posts[post].overturns > 0 { @turns.add(:removed_again) }
  @reports.retain(it => it.post != post)
  author = @posts[post].author
  if @token_for(author) is some((sponsor, token)) {
    covers = List.filled_by(@posts.size, at => at).filter(at => @posts[at].author == author)
    @members[sponsor].tokens[token] = :frozen(Frost { until: @now + month, covers })
    @turns.add(:frozen)
  }

  for edit member in @members {
    for edit token in member.tokens {
      if edit token is :frozen(frost) and frost.covers.has(post) { frost.held_by.push(post) }
    }
  }

  :done
}

fn Model.appeal(edit self, member: Int, post: Int) -> Answer {
  if not @is_party(member, post) { return :forbidden }
  :removed(removal) = copy @posts[post].fate else return :invalid
  if removal.appeal is not none { return :invalid }
  if @now >= removal.on + fortnight {
    @turns.add(:appealed_too_late)
    return :invalid
  }

  @posts[post].fate =
    :removed(ModelRemoval { ..removal, appeal: ModelAppeal { by: member, step: @step } })
  if member != @posts[post].author { @turns.add(:appealed_by_sponsor) }
  :done
}

// The moderator in a history is an admin, who neither posts nor vouches.
fn Model.reject(edit self, post: Int) -> Answer {
  if edit @posts[post].fate is :removed(removal) {
    if edit removal.appeal is some(appeal) and not appeal.is_rejected {
      appeal.is_rejected = true
      @turns.add(:rejected)
      return :done
    }
  }

  :invalid
}

fn Model.overturn(edit self, post: Int) -> Answer {
  if @posts[post].fate is not :removed(_) { return :invalid }
  @posts[post].fate = :up(@now)
  @posts[post].went_up = @step
  @posts[post].overturns += 1
  for edit member in @members {
    for edit token in member.tokens {
      :frozen(frost) = copy token else continue
      if not frost.held_by.has(post) { continue }
      held_by = frost.held_by.filter(other => other != post)
      token = if held_by.is_empty() { :free } else { :frozen(Frost { ..frost, held_by }) }
      @turns.add(if held_by.is_empty() { :cleared } else { :still_held })
    }
  }

  // `move_to` then makes them one, with no time passing.
  author = @posts[post].author
  if not @members[author].is_regular and @stood(author) >= 5 { @turns.add(:regular_by_overturning) }
  :done
}

fn Model.name_regular(edit self, member: Int) -> Answer {
  if @token_for(member) is not none { return :invalid }
  if not @members[member].is_regular { @make_regular(member) }
  :done
}

fn Model.publish_waiting(edit self, author: Int) {
  (now, step) = (@now, @step)
  for edit post in @posts {
    if post.author == author and post.fate is :waiting {
      post.fate = :up(now)
      post.went_up = step
    }
  }
}

// ## What happens by itself

pub fn Model.move_to(edit self, now: Duration) {
  @now = now
  for member in 0..@members.size {
    if not @members[member].is_regular and @stood(member) >= 5 {
      if @token_for(member) is some((sponsor, token)) {
        @members[sponsor].tokens[token] = :free
        @turns.add(:returned)
      }

      if @posts.any(post => post.author == member and post.fate is :up(_) and not @counts(post)) {
        @turns.add(:regular_after_restart)
      }

      @make_regular(member)
    }

    for edit token in @members[member].tokens {
      if token is :frozen(frost) and frost.until <= now {
        token = :free
        @turns.add(:thawed)
      }
    }
  }
}

fn Model.make_regular(edit self, member: Int) {
  @members[member].is_regular = true
  if not @members[member].is_disabled { @publish_waiting(member) }
  if @posts.any(post => post.author == member and post.fate is :waiting) {
    @turns.add(:regular_left_waiting)
  }
}

// Each time at which a week, a fortnight or a month ends that might matter, with the earliest
// first.
pub fn Model.deadlines(self) -> List<Duration> {
  var times = List<Duration>()
  for post in @posts {
    if post.fate is :removed(removal) { times.push(removal.on + fortnight) }
    :up(since) = post.fate else continue
    if not @members[post.author].is_regular { times.push(since + week) }
    if @token_for(post.author) is not none { times.push(since + month) }
  }

  for token in @members.flat_map(member => copy member.tokens) {
    if token is :lent(_, on, _) { times.push(on + month) }
    if token is :frozen(frost) { times.push(frost.until) }
  }

  times.sorted()
}
