// What a regular sees: how their own newcomers are doing, and who needs a sponsor.
import server/backend { Now, User }
import ../share/terms { vouches_each }
import ./access { Viewer }
import ./progress { Progress }
import ./rows/vouch { Vouch }
import ./shown { Byline }
import ./state { State }

const candidates_shown = 30

pub data Wallet { free: Int, lent: Int, frozen: Int }

pub fn wallet(db: State, sponsor_id: Str) -> Wallet {
  claim result.free + result.lent + result.frozen == 2

  // `State.invariants` keeps the condition true, so the sum never rests on a negative count.
  claim if db.vouches_in_use(sponsor_id) <= 2 { result.free >= 0 }
  claim if result.free >= 0 {
    result.lent == db.lent_rows(sponsor_id) and result.frozen == db.frozen_rows(sponsor_id)
  }

  (lent, frozen) = (db.lent_count(sponsor_id), db.frozen_count(sponsor_id))
  Wallet { free: vouches_each - lent - frozen, lent, frozen }
}

// A removal that holds a frozen vouch. The post itself is read in its topic.
pub data Hold { key post_id: Text, topic_id: Text, reason: Text, may_appeal: Bool }

pub type Outcome =
  | lent(Progress)
  | frozen(until: Moment, holds: List<Hold>)
  | returned(at: Moment)
  | thawed(at: Moment)
  | taken_back(at: Moment)
  | released(at: Moment)
  | cleared(at: Moment)

pub data OwnVouch {
  key id: Text,
  newcomer: Byline,
  lent_at: Moment,
  outcome: Outcome,
  may_take_back: Bool,
}

// `current` has those that are lent or frozen, oldest first, and `past` has the rest, newest first.
pub data OwnVouches { wallet: Wallet, current: List<OwnVouch>, past: List<OwnVouch> }

export query mine(user: User, db: State, now: Now) -> OwnVouches {
  sponsor = access.regular_viewer(db, user)
  all = db.vouches
    .all_with_key(it => it.sponsor, sponsor.id)
    .map(row => own_vouch(db, sponsor, row.key(), row.value(), now))
  OwnVouches {
    wallet: wallet(db, sponsor.id),
    current: all.filter(it => is_in_use(it)),
    past: all.filter(it => not is_in_use(it)).reversed(),
  }
}

fn is_in_use(own: OwnVouch) -> Bool { own.outcome is :lent(_) | :frozen(_, _) }

fn own_vouch(db: State, sponsor: Viewer, id: Str, saved: Vouch, now: Moment) -> OwnVouch {
  outcome: Outcome = match saved.status {
    :lent => :lent(progress.of(db.posts_by(saved.newcomer_id), now))
    :frozen(freeze) => :frozen(
      freeze.until,
      db.holding_post_ids(saved).map(post_id => hold(db, sponsor, post_id, now)),
    )
    :returned(at) => :returned(at)
    :thawed(freeze) => :thawed(freeze.until)
    :taken_back(at) => :taken_back(at)
    :released(at) => :released(at)
    :cleared(at) => :cleared(at)
  }

  OwnVouch {
    id,
    newcomer: shown.byline(db, saved.newcomer_id),
    lent_at: saved.lent_at,
    outcome,
    may_take_back: access.take_back_refusal(db, sponsor, saved, now) is none,
  }
}

fn hold(db: State, sponsor: Viewer, post_id: Str, now: Moment) -> Hold {
  removed = db.post(post_id)
  :removed(verdict) = removed.status else panic("only a removed post holds a vouch")
  may_appeal = access.appeal_right(db, sponsor, post_id).is_usable_at(now)
  Hold { post_id, topic_id: removed.topic_id, reason: verdict.reason, may_appeal }
}

pub data Candidate {
  key id: Text,
  name: Text,
  joined_at: Moment,
  waiting: Int,
  published: Int,
  taken_down: Int,
  latest_words: Text?,
}

pub data Candidates { first: List<Candidate>, total: Int }

export query candidate_count(user: User, db: State) -> Int {
  _ = access.regular_viewer(db, user)
  db.unsponsored_ids().size
}

// Those who have a post waiting come first, by how long it has waited, and then the latest to join.
export query candidates(user: User, db: State) -> Candidates {
  sponsor = access.regular_viewer(db, user)
  var ids = db.unsponsored_ids()
  ids.sort_by(id => place_in_queue(db, id))
  total = ids.size
  ids.truncate(candidates_shown)
  Candidates { first: ids.map(id => candidate(db, sponsor, id)), total }
}

// A post's id sorts after those of earlier posts.
fn place_in_queue(db: State, id: Str) -> (Bool, Text) {
  waiting = db.waiting_post_ids(id)
  (waiting.is_empty(), waiting.first() else "")
}

fn candidate(db: State, sponsor: Viewer, id: Str) -> Candidate {
  (person, posts) = (db.person(id), db.posts_by(id))
  readable = db.posts
    .all_with_key(it => it.author, id)
    .keys()
    .filter_map(post_id => access.words(db, sponsor, post_id))
  Candidate {
    id,
    name: person.name,
    joined_at: person.joined_at,
    waiting: posts.count(post => post.status is :waiting),
    published: posts.count(post => post.status is :published(_)),
    taken_down: posts.count(post => post.is_taken_down()),
    latest_words: readable.last().map(words => shown.excerpt(words.body)),
  }
}
