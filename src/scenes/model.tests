// Plays long random histories against the real server, and against a plain model of the brief in
// which each regular holds two tokens. They have to agree after every step.
import random
import server/scenarios { TestClient, day, kill, start, wait }
import ../account { joined, signed_in }
import ../cast
import ../home
import ../main { play }
import ../reading
import ../sponsors
import ../vouching

const sponsor_names: List<Text> = ["ann", "bo"]
const newcomer_names: List<Text> = ["nia", "ola", "pip", "quin"]

// Times are in days, and people are positions in the lists above.
type Token = free | lent(to: Int, on: Int) | frozen(until: Int)
type Fate = waiting | up(since: Int) | gone
data ModelPost { id: Text, author: Int, fate: Fate = :waiting }

data Model {
  today: Int = 0,
  tokens: List<Token> = [:free, :free, :free, :free],  // Ann's two, and then Bo's
  graduates: List<Int> = [],
  posts: List<ModelPost> = [],
}

fn Model.token_for(self, newcomer: Int) -> Int? {
  @tokens.find_where(token => token is :lent(to, _) and to == newcomer)
}

fn Model.stood(self, newcomer: Int) -> Int {
  @posts.count(post => post.author == newcomer and post.fate is :up(since) and since + 7 <= @today)
}

// Does all that happens by itself.
fn Model.settle(edit self) {
  today = @today
  for newcomer in 0..newcomer_names.size {
    if @graduates.has(newcomer) or @stood(newcomer) < 5 { continue }
    @graduates.push(newcomer)
    if @token_for(newcomer) is some(at) { @tokens[at] = :free }
  }

  for edit token in @tokens {
    if token is :frozen(until) and until <= today { token = :free }
  }

  for at in 0..@posts.size {
    author = @posts[at].author
    is_trusted = @graduates.has(author) or @token_for(author) is not none
    if is_trusted and @posts[at].fate is :waiting { @posts[at].fate = :up(today) }
  }
}

data Clients { moderator: TestClient, sponsors: List<TestClient>, newcomers: List<TestClient> }

fn sign_everyone_in() -> Clients {
  Clients {
    moderator: signed_in("admin"),
    sponsors: sponsor_names.map(name => signed_in(name)),
    newcomers: newcomer_names.map(name => signed_in(name)),
  }
}

fn vouch(edit model: Model, clients: Clients, sponsor: Int, newcomer: Int) {
  free = [sponsor * 2, sponsor * 2 + 1].first_where(at => model.tokens[at] is :free)
  is_needed = model.token_for(newcomer) is none and not model.graduates.has(newcomer)
  if is_needed and free is some(at) {
    cast.vouch_for(clients.sponsors[sponsor], clients.newcomers[newcomer])
    model.tokens[at] = :lent(newcomer, model.today)
  } else {
    expect cast.vouch_for(clients.sponsors[sponsor], clients.newcomers[newcomer]) fails e
      and e.kind is :invalid
  }
}

fn take_back(edit model: Model, clients: Clients, newcomer: Int) {
  at = model.token_for(newcomer) else return
  sponsor = clients.sponsors[at / 2]
  own = sponsor.send(Server.sponsors.mine()).current
  lent = own.filter(it => it.newcomer.name == newcomer_names[newcomer] and it.outcome is :lent(_))
  call = Server.vouching.take_back(lent[0].id)
  month_ago = model.today - 30
  has_spoken = model.posts.any(
    post => post.author == newcomer and post.fate is :up(since) and since > month_ago
  )
  if model.tokens[at] is :lent(_, lent_on) and lent_on <= month_ago and not has_spoken {
    sponsor.send(call)
    model.tokens[at] = :free
  } else {
    expect sponsor.send(call) fails e and e.kind is :forbidden
  }
}

// Approves the post if it's waiting, and removes it if it's up.
fn moderate(edit model: Model, clients: Clients, at: Int) {
  post = copy (model.posts.get(at) else return)
  match post.fate {
    :waiting => {
      cast.approve(clients.moderator, post.id)
      model.posts[at].fate = :up(model.today)
    }
    :up(_) => {
      cast.remove(clients.moderator, post.id)
      model.posts[at].fate = :gone
      if model.token_for(post.author) is some(lent) {
        model.tokens[lent] = :frozen(model.today + 30)
      }
    }
    :gone => {
      expect cast.remove(clients.moderator, post.id) fails e and e.kind is :invalid
    }
  }
}

fn pass_days(edit model: Model, edit clients: Clients, days: Int, is_down: Bool) {
  if is_down { kill() }
  wait(day * days)
  if is_down { start([]) }
  wait(1m)
  clients = sign_everyone_in()
  for _ in 0..days {
    model.today += 1
    if not is_down { model.settle() }
  }
}

fn compare(model: Model, clients: Clients) {
  for at, sponsor in clients.sponsors {
    (wallet, tokens) =
      (sponsor.send(Server.sponsors.mine()).wallet, model.tokens[at * 2..at * 2 + 2])
    expect wallet.free == tokens.count(token => token is :free)
    expect wallet.lent == tokens.count(token => token is :lent(_, _))
    expect wallet.frozen == tokens.count(token => token is :frozen(_))
  }

  for at, newcomer in clients.newcomers {
    waiting = model.posts.filter(post => post.author == at and post.fate is :waiting)
    expect newcomer.send(Server.reading.my_waiting_posts()).map(it => it.id)
      == waiting.map(it => it.id)
    standing = newcomer.send(Server.home.standing())
    expect (standing is :regular(_)) == model.graduates.has(at)
    :newcomer(progress, sponsor) = standing else continue
    expect progress.stood == model.stood(at)
    expect sponsor == model.token_for(at).map(token => sponsor_names[token / 2])
  }
}

test "the server does just what a plain model of the brief does" with scenarios {
  set_time_limit(5m)
  seed = each(1..=8)
  play(() => {
    for name in sponsor_names { _ = cast.regular(name) }
    for name in newcomer_names { _ = joined(name) }
    var model = Model {}, clients = sign_everyone_in(), dice = random.new(seed)
    for _ in 0..100 {
      newcomer = dice.below(newcomer_names.size)
      match dice.below(12) {
        0..=3 => model.posts.push(ModelPost {
          id: cast.start_topic(clients.newcomers[newcomer], "Hello"),
          author: newcomer,
        })
        4..=6 => vouch(edit model, clients, dice.below(2), newcomer)
        7..=8 => moderate(edit model, clients, dice.below(model.posts.size + 1))
        9 => take_back(edit model, clients, newcomer)
        else => pass_days(
          edit model,
          edit clients,
          [1, 1, 6, 7, 23, 30][dice.below(6)],
          dice.below(4) == 0,
        )
      }

      model.settle()
      compare(model, clients)
    }
  })
}
