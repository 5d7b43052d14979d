// A plain model of the brief and NOTES.md, in which each regular holds two tokens. histories.tests
// compares it with the server, so it mustn't use any of the server's code.

// Members, posts and loans are known by their positions in the model's lists, and a time is how
// long the scene has run.
pub type Token = free | lent(to: Int, on: Duration, loan: Int) | frozen(until: Duration)
pub type Fate = waiting | up(since: Duration) | removed

pub data Member { name: Text, is_regular: Bool, tokens: List<Token> = [:free, :free] }
pub data ModelPost { author: Int, fate: Fate }

pub data Model {
  now: Duration = 0s,
  members: List<Member>,
  posts: List<ModelPost> = [],
  loans: Int = 0,
}

pub type Step =
  | start_topic(by: Int)
  | vouch(by: Int, newcomer: Int)
  | take_back(by: Int, loan: Int)
  | approve(post: Int)
  | remove(post: Int)

pub type Answer = done | invalid | forbidden

const week = 168h
const month = 720h

// Returns the sponsor, and which of their tokens is lent.
pub fn Model.token_for(self, newcomer: Int) -> (Int, Int)? {
  for sponsor, member in @members {
    if member.tokens.find_where(it => it is :lent(to, _, _) and to == newcomer) is some(token) {
      return (sponsor, token)
    }
  }

  none
}

fn Model.is_trusted(self, member: Int) -> Bool {
  @members[member].is_regular or @token_for(member) is not none
}

pub fn Model.stood(self, author: Int) -> Int {
  @posts.count(post => post.author == author and post.fate is :up(since) and since + week <= @now)
}

// ## What people do

pub fn Model.apply(edit self, step: Step) -> Answer {
  match step {
    :start_topic(author) => @write(author)
    :vouch(sponsor, newcomer) => @vouch(sponsor, newcomer)
    :take_back(sponsor, loan) => @take_back(sponsor, loan)
    :approve(post) => @judge(post, :up(@now))
    :remove(post) => @remove(post)
  }
}

fn Model.write(edit self, author: Int) -> Answer {
  fate: Fate = if @is_trusted(author) { :up(@now) } else { :waiting }
  waiting = @posts.count(post => post.author == author and post.fate is :waiting)
  if fate is :waiting and waiting >= 10 { return :invalid }
  @posts.push(ModelPost { author, fate })
  :done
}

fn Model.vouch(edit self, sponsor: Int, newcomer: Int) -> Answer {
  if not @members[sponsor].is_regular { return :forbidden }
  if @is_trusted(newcomer) { return :invalid }
  token = @members[sponsor].tokens.find(:free) else return :invalid
  @members[sponsor].tokens[token] = :lent(newcomer, @now, @loans)
  @loans += 1
  @publish_waiting(newcomer)
  :done
}

fn Model.take_back(edit self, sponsor: Int, loan: Int) -> Answer {
  month_ago = @now - month
  for token in 0..2 {
    :lent(to, on, number) = @members[sponsor].tokens[token] else continue
    has_spoken = @posts.any(it => it.author == to and it.fate is :up(since) and since > month_ago)
    if number == loan and on <= month_ago and not has_spoken {
      @members[sponsor].tokens[token] = :free
      return :done
    }
  }

  :forbidden
}

fn Model.judge(edit self, post: Int, fate: Fate) -> Answer {
  if @posts[post].fate is not :waiting { return :invalid }
  @posts[post].fate = fate
  :done
}

fn Model.remove(edit self, post: Int) -> Answer {
  if @posts[post].fate is not :up(_) { return :invalid }
  @posts[post].fate = :removed
  if @token_for(@posts[post].author) is some((sponsor, token)) {
    @members[sponsor].tokens[token] = :frozen(@now + month)
  }

  :done
}

fn Model.publish_waiting(edit self, author: Int) {
  now = @now
  for edit post in @posts {
    if post.author == author and post.fate is :waiting { post.fate = :up(now) }
  }
}

// ## What happens by itself

pub fn Model.move_to(edit self, now: Duration) {
  @now = now
  for member in 0..@members.size {
    if not @members[member].is_regular and @stood(member) >= 5 {
      if @token_for(member) is some((sponsor, token)) { @members[sponsor].tokens[token] = :free }
      @make_regular(member)
    }

    for edit token in @members[member].tokens {
      if token is :frozen(until) and until <= now { token = :free }
    }
  }
}

fn Model.make_regular(edit self, member: Int) {
  @members[member].is_regular = true
  @publish_waiting(member)
}

// Each time at which a week or a month ends that might matter, with the earliest first.
pub fn Model.deadlines(self) -> List<Duration> {
  var times = List<Duration>()
  for post in @posts {
    :up(since) = post.fate else continue
    if not @members[post.author].is_regular { times.push(since + week) }
    if @token_for(post.author) is not none { times.push(since + month) }
  }

  for token in @members.flat_map(member => copy member.tokens) {
    if token is :lent(_, on, _) { times.push(on + month) }
    if token is :frozen(until) { times.push(until) }
  }

  times.sorted()
}
