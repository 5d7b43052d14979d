// Works out who should be told of a change by comparing the rows before it and after, so that no
// mutation or job can forget to.
import server/store { Table }
import ./rows/notice { Event, Notice }
import ./rows/post { Post }
import ./rows/vouch { Vouch }
import ./state { State }

const kept_notices = 100

pub data Delivery { to: Text, event: Event }

pub fn deliveries(before: State, after: State) -> List<Delivery> {
  var found = List<Delivery>()
  _ = after.posts.all_changes(before.posts, (id, old_post, new_post) => {
    if new_post is some(post) and old_post?.status != post.status {
      found += about_post(before, after, id, post)
    }

    true
  })

  _ = after.appeals.all_changes(before.appeals, (key, _, new_appeal) => {
    if new_appeal?.status is some(:rejected(_)) {
      found += parties(before, key.0).map(party => tell(party, :rejected(key.0, key.1)))
    }

    true
  })

  _ = after.vouches.all_changes(before.vouches, (_, _, new_vouch) => {
    if new_vouch is some(vouch) { found += about_vouch(vouch) }
    true
  })

  _ = after.people.all_changes(before.people, (id, _, _) => {
    if before.is_newcomer(id) and after.is_regular(id) {
      found.push(tell(id, :person(:became_regular, id)))
    }

    true
  })

  found
}

fn tell(to: Str, event: Event) -> Delivery { Delivery { to, event } }

fn about_vouch(vouch: Vouch) -> List<Delivery> {
  Vouch { sponsor_id, newcomer_id, .. } = vouch
  sponsor_lost = tell(newcomer_id, :person(:sponsor_lost, sponsor_id))
  match vouch.status {
    :lent => [tell(newcomer_id, :person(:vouched, sponsor_id))]
    :returned(_) => [tell(sponsor_id, :person(:vouch_returned, newcomer_id))]
    :frozen(_) => [tell(sponsor_id, :person(:vouch_frozen, newcomer_id)), sponsor_lost]
    :thawed(_) => [tell(sponsor_id, :person(:vouch_thawed, newcomer_id))]
    :taken_back(_) => [sponsor_lost]
    :released(_) => [tell(sponsor_id, :person(:vouch_released, newcomer_id))]
    :cleared(_) => []  // The news of the overturning says so.
  }
}

fn about_post(before: State, after: State, id: Str, post: Post) -> List<Delivery> {
  match post.status {
    :waiting | :withdrawn => []
    :declined(_) => [tell(post.author_id, :post(:declined, id))]
    :removed(_) if after.is_newcomer(post.author_id) => [
      tell(post.author_id, :post(:restarted_count, id)),
    ]
    :removed(_) => [tell(post.author_id, :post(:removed, id))]
    :published(_) if before.posts.get(id)?.status is some(:removed(_)) => {
      parties(before, id).map(party => {
        tell(party, :overturned(id, after.frozen_count(party) < before.frozen_count(party)))
      })
    }
    :published(_) => {
      var found = others_in_topic(after, post).map(other => tell(other, :post(:replied, id)))

      // A waiting post was approved, unless its author has just come to skip the queue.
      was_waiting = before.posts.has(id)
      if was_waiting and before.skips_queue(post.author_id) == after.skips_queue(post.author_id) {
        found.push(tell(post.author_id, :post(:approved, id)))
      }

      found
    }
  }
}

// Those who are told of a decision on the post's removal, once each.
fn parties(before: State, post_id: Str) -> Set<Text> {
  removed = before.post(post_id)
  var found = Set<Text>()
  found.add(removed.author_id)
  if before.appeals.get((post_id, removed.overturns)) is some(appeal) {
    found.add(appeal.appellant_id())
  }

  for id in before.held_vouch_ids(post_id) { found.add(before.vouch(id).sponsor_id) }
  found
}

fn others_in_topic(db: State, post: Post) -> List<Text> {
  var others = List<Text>()
  for id in db.published_ids_in(post.topic_id) {
    author_id = db.post(id).author_id
    if author_id != post.author_id and not others.has(author_id) { others.push(author_id) }
  }

  others
}

// Each person's notices are numbered from 1, and only their latest are kept.
pub fn deliver(edit notices: Table<(Text, Int), Notice>, all: [Delivery], now: Moment) {
  for Delivery { to, event } in all {
    number = (notices.all().under(to).reversed().limit(1).keys().first()?.1 else 0) + 1
    notices.put((to, number), Notice { event, at: now })
    notices.remove((to, number - kept_notices))
  }
}
