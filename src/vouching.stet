// Lending a vouch, and taking one back.
import calls { Seen }
import server/backend { Tx, User }
import ./access { Viewer }
import ./publishing
import ./rows/vouch { Vouch }
import ./shown { PostVersion, ShownQuote }
import ./state { State }

// A vouch publishes the newcomer's waiting posts, so it's only lent if its sponsor has seen them.
pub data Stake { key newcomer_id: Text, waiting: List<PostVersion> }

// `quotes` has those of the waiting posts, by their ids. They aren't part of the stake, since they
// can't change. `refusal` is why the user can't vouch for this newcomer just now.
pub data Offer { stake: Stake, quotes: Map<Text, ShownQuote>, refusal: Text? }

export query offer(user: User, db: State, newcomer_id: Text) -> Offer {
  sponsor = access.regular_viewer(db, user)
  var quotes = Map<Text, ShownQuote>()
  for id in db.waiting_post_ids(newcomer_id) {
    if shown.quote_in(db, sponsor, id) is some(quote) { quotes[id] = quote }
  }

  Offer {
    stake: stake(db, sponsor, newcomer_id),
    quotes,
    refusal: access.vouch_refusal(db, sponsor, newcomer_id),
  }
}

export mutation lend(user: User, edit db: State, edit tx: Tx, seen: Seen<Stake>) {
  claim if succeeds {
    publishing.publishes_all(old db, db, seen.value.newcomer_id, tx.now)
  }

  claim fails or any id: Text {
    db.vouches.row(id) is some(it)
      and it.status is :lent
      and it.sponsor_id == user.id
      and it.newcomer_id == seen.value.newcomer_id
  }

  // The rule of two vouches each is too slow to prove without this.
  claim fails or db.vouches_in_use(user.id) <= 2

  sponsor = access.regular_viewer(db, user)
  newcomer_id = seen.value.newcomer_id
  if access.vouch_refusal(db, sponsor, newcomer_id) is some(reason) { fail calls.invalid(reason) }
  seen.check_unchanged(
    stake(db, sponsor, newcomer_id),
    message: "Their waiting posts have changed. Read them again before you vouch.",
  )

  db.vouches.insert(tx.new_id(), Vouch { sponsor_id: sponsor.id, newcomer_id, lent_at: tx.now })
  publishing.publish_waiting(edit db, newcomer_id, tx.now)
}

export mutation take_back(user: User, edit db: State, edit tx: Tx, id: Text) {
  claim succeeds
    == ((old db).is_regular(user.id)
      and (old db).vouches.row(id) is some(it)
      and it.sponsor_id == user.id
      and it.status is :lent
      and (old db).is_silent_for(it, 720h, tx.now))
  claim if succeeds { db.vouches.row(id)?.status == :taken_back(tx.now) }

  lent = access.vouch_to_take_back(db, access.regular_viewer(db, user), id, tx.now)
  db.vouches.put(id, Vouch { ..lent, status: :taken_back(tx.now) })
}

fn stake(db: State, sponsor: Viewer, newcomer_id: Str) -> Stake {
  waiting = db.waiting_post_ids(newcomer_id).filter_map(id => shown.post(db, sponsor, id)?.version)
  Stake { newcomer_id, waiting }
}
