// Plays long random histories against the real server, and against the plain model in model.tests.
// They have to agree after every step.
import calls { Seen }
import random { Rng }
import server/scenarios { TestClient, day, kill, start, wait }
import ../account { joined, signed_in }
import ../cast
import ../home
import ../main { play }
import ../moderating
import ../reading
import ../shown { PostVersion, Wording }
import ../sponsors
import ../vouching { Stake }
import ./model { Answer, Member, Model, Step }

const first_regulars: List<Text> = ["ann", "bo"]
const names: List<Text> = first_regulars + ["nia", "ola", "pip", "quin", "rex", "sid"]

// The server's side of a history. Each list is in the model's order.
data Forum {
  moderator: TestClient,
  clients: List<TestClient>,
  member_ids: List<Text>,
  post_ids: List<Text> = [],
  loan_ids: List<Text> = [],
}

test "the server does just what a plain model of the brief does" with scenarios {
  set_time_limit(10m)
  seed = each(1..=8)
  play(() => {
    members = names.map(name => Member { name, is_regular: first_regulars.has(name) })
    clients = members.map(it => if it.is_regular { cast.regular(it.name) } else { joined(it.name) })
    member_ids = clients.map(client => cast.id_of(client))
    var forum = Forum { moderator: signed_in("admin"), clients, member_ids }
    var plain = Model { members }, dice = random.new(seed)
    for _ in 0..200 {
      if dice.below(6) == 0 {
        pass_time(edit forum, some_time(plain, edit dice), dice.below(4) == 0)
      } else if some_step(plain, edit dice) is some(step) {
        answer = answer_to(edit forum, plain, step)
        expected = plain.apply(step)
        expect (step, answer) == (step, expected)
      }

      catch_up(edit plain)
      compare_members(forum, plain)
    }
  })
}

// ## Choosing what happens

// Mostly it's the right person who tries something, and now and then it's anyone.
fn some_step(plain: Model, edit dice: Rng) -> Step? {
  (anyone, is_stranger) = (dice.below(names.size), dice.below(5) == 0)
  newcomer = pick(edit dice, names.size, at => not plain.members[at].is_regular) else anyone
  regular = pick(edit dice, names.size, at => plain.members[at].is_regular) else anyone
  post = pick(edit dice, plain.posts.size, at => is_stranger or plain.posts[at].author == newcomer)
  match dice.below(12) {
    0..=4 => :start_topic(if is_stranger { anyone } else { newcomer })
    5..=7 if is_stranger => :vouch(anyone, dice.below(names.size))
    5..=7 => :vouch(regular, newcomer)
    8..=9 if is_stranger => :take_back(anyone, try pick(edit dice, plain.loans, _ => true))
    8..=9 => {
      (sponsor, token) = try plain.token_for(newcomer)
      :lent(_, _, loan) = plain.members[sponsor].tokens[token] else panic("it was found as lent")
      :take_back(sponsor, loan)
    }
    10 => :approve(try post)
    else => :remove(try post)
  }
}

// Returns one of the positions below `count` that suit, if any does.
fn pick(edit dice: Rng, count: Int, suits: fn(Int) -> Bool) -> Int? {
  dice.choice(List.filled_by(count, at => at).filter(suits))
}

// A clock that's out by a little only shows close to a deadline, so half of the waits end there.
fn some_time(plain: Model, edit dice: Rng) -> Duration {
  coming = plain.deadlines().filter(time => time > plain.now + margin * 2)
  match dice.below(4) {
    0 if dice.choice(coming) is some(time) => time - plain.now - margin * 2
    1 if dice.choice(coming) is some(time) => time - plain.now
    2 => day * [1, 1, 6, 7, 23, 30][dice.below(6)]
    else => 1s * dice.below(200_000)
  }
}

// ## Time

// A call or a job takes a moment, so the model can't say what's right this close to a deadline.
const margin = 10s

fn catch_up(edit plain: Model) {
  for time in plain.deadlines() {
    now = Duration.from_ms(scenarios.now())
    if time - margin < now < time + margin { wait(time + margin - now) }
  }

  plain.move_to(Duration.from_ms(scenarios.now()))
}

fn pass_time(edit forum: Forum, time: Duration, is_down: Bool) {
  if is_down { kill() }
  wait(time)
  if is_down { start([]) }
  wait(3s)  // for the jobs to notice
  forum.moderator = signed_in("admin")
  forum.clients = names.map(name => signed_in(name))
}

// ## Asking the server

fn answer_to(edit forum: Forum, plain: Model, step: Step) -> Answer {
  send(edit forum, plain, step) catch refusal {
    return Answer.from_name(refusal.kind.name) else fail refusal
  }

  :done
}

// What a call says that its sender has seen comes from the model, so the server checks that too.
fn send(edit forum: Forum, plain: Model, step: Step) {
  match step {
    :start_topic(author) => forum.post_ids.push(cast.start_topic(forum.clients[author], "Hello"))
    :vouch(sponsor, newcomer) => {
      waiting = waiting_versions(forum, plain, newcomer)
      stake = Stake { newcomer_id: forum.member_ids[newcomer], waiting }
      forum.clients[sponsor].send(Server.vouching.lend(Seen.of(stake)))
      own = forum.clients[sponsor].send(Server.sponsors.mine()).current
      forum.loan_ids.push(own[own.size - 1].id)
    }
    :take_back(sponsor, loan) =>
      forum.clients[sponsor].send(Server.vouching.take_back(forum.loan_ids[loan]))
    :approve(post) => forum.moderator.send(Server.moderating.approve(Seen.of(version(forum, post))))
    :remove(post) => cast.remove(forum.moderator, forum.post_ids[post])
  }
}

fn version(forum: Forum, post: Int) -> PostVersion {
  PostVersion { id: forum.post_ids[post], words: Wording { title: "Hello", body: "About Hello" } }
}

fn waiting_versions(forum: Forum, plain: Model, author: Int) -> List<PostVersion> {
  var found = List<PostVersion>()
  for at, post in plain.posts {
    if post.author == author and post.fate is :waiting { found.push(version(forum, at)) }
  }

  found
}

fn compare_members(forum: Forum, plain: Model) {
  for at, member in plain.members {
    client = forum.clients[at]
    expect client.send(Server.reading.my_waiting_posts()).map(post => post.version)
      == waiting_versions(forum, plain, at)
    standing = client.send(Server.home.standing())
    expect (standing is :regular(_)) == member.is_regular
    match standing {
      :regular(wallet) => {
        expect wallet.free == member.tokens.count(token => token is :free)
        expect wallet.lent == member.tokens.count(token => token is :lent(_, _, _))
        expect wallet.frozen == member.tokens.count(token => token is :frozen(_))
      }
      :newcomer(progress, sponsor) => {
        expect progress.stood == plain.stood(at)
        expect sponsor == plain.token_for(at).map(((lender, _)) => names[lender])
      }
    }
  }
}
