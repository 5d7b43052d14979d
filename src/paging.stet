// How a topic is cut into pages. A page is thirty places, and not thirty posts. A post that comes
// down or moves leaves its place empty, and new places are only added at the end. So nothing that
// happens to one post can move another to a different page.
import ./access { Viewer }
import ./state { State }

const places_per_page = 30

// `since` is when its post took it. It's not current if the post has moved on.
data Place { post_id: Text, since: Moment, is_current: Bool, is_shown: Bool }

fn Place.is_filled(self) -> Bool { @is_current and @is_shown }

// A reply that waits has one place from when it's written, for those who see it wait, and gets
// another when it's published.
fn places_in(db: State, reader: Viewer, topic_id: Str, held_ids: Set<Text>) -> List<Place> {
  var places = List<Place>()
  for (post_id, saved) in access.posts_in_topic(db, reader, topic_id) {
    is_shown = access.shows_in_topic(db, reader, post_id, saved)
    placed = if post_id == topic_id { some(saved.written_at) } else { saved.last_place() }
    has_waited = placed != saved.written_at and access.sees_it_wait(reader, saved)
    is_held = has_waited and (placed is none or held_ids.has(post_id))
    if has_waited {
      places.push(Place { post_id, since: saved.written_at, is_current: is_held, is_shown })
    }

    if placed is some(since) {
      places.push(Place { post_id, since, is_current: not is_held, is_shown })
    }
  }

  places.sort_by(place => (place.post_id != topic_id, place.since))
  places
}

pub data Page {
  post_ids: List<Text>,

  // A post on the page before this one, and on the page after it.
  earlier: Text?,
  later: Text?,

  // If the page that was asked for is empty, this is the nearest post, and the page is that one's.
  nearest: Text?,
}

// Returns the page that has the place of the post `at`, or else the first page. A reply in
// `held_ids` stays on the page where it waited.
pub fn page(db: State, reader: Viewer, topic_id: Str, at: Str, held_ids: [Text]) -> Page {
  places = places_in(db, reader, topic_id, Set.of(held_ids))
  asked = page_start(places.find_where(it => it.is_current and it.post_id == at) else 0)
  nearest = nearest_filled(places, asked)
  start = page_start(nearest)
  end = min(start + places_per_page, places.size)

  // One that's held and has been published still goes after those that were published before it.
  var post_ids = places[start..end].filter(it => it.is_filled()).map(it => it.post_id)
  post_ids.sort_by(id => (id != topic_id, db.post(id).last_place() else db.post(id).written_at))
  Page {
    post_ids,
    earlier: places[..start].last_where(it => it.is_filled())?.post_id,
    later: places[end..].first_where(it => it.is_filled())?.post_id,
    nearest: if start == asked { none } else { places[nearest].post_id },
  }
}

fn page_start(position: Int) -> Int { position / places_per_page * places_per_page }

// The position of the filled place that's nearest to the middle of the page which starts there.
fn nearest_filled(places: [Place], start: Int) -> Int {
  twice_middle = 2 * start + places_per_page - 1
  filled = List.filled_by(places.size, at => at).filter(at => places[at].is_filled())
  filled.min_by(at => (2 * at - twice_middle).abs()) else panic("the reader sees a post in it")
}
