// How a topic is cut into pages. A page is thirty places, and not thirty posts. A post that comes
// down or moves leaves its place empty, and new places are only added at the end. So nothing that
// happens to one post can move another to a different page.
import ./access { Viewer }
import ./state { State }

const places_per_page = 30

// `since` is when its post took it. A reply that has two is in just one of them at a time.
data Place { post_id: Text, since: Moment, is_current: Bool = true, is_shown: Bool }

fn Place.is_filled(self) -> Bool { @is_current and @is_shown }

// Lists a topic's places in order, as this reader has them.
fn places_in(db: State, reader: Viewer, topic_id: Str, kept_ids: Set<Text>) -> List<Place> {
  var places = List<Place>()
  for (post_id, saved) in access.posts_in_topic(db, reader, topic_id) {
    is_shown = access.shows_in_topic(db, reader, post_id, saved)
    place = Place { post_id, since: saved.place(), is_shown }
    if post_id == topic_id {
      places.push(place)
    } else if not saved.has_been_up() {
      // It leaves no trace in anyone else's pages.
      if access.sees_it_wait(reader, saved) { places.push(place) }
    } else if saved.went_up_after_waiting() and access.sees_it_wait(reader, saved) {
      // For this reader it also has the place where it waited, and it's still there if it's kept.
      is_kept = kept_ids.has(post_id)
      places.push(Place { ..place, since: saved.written_at, is_current: is_kept })
      places.push(Place { ..place, is_current: not is_kept })
    } else {
      places.push(place)
    }
  }

  places.sort_by(place => (place.post_id != topic_id, place.since))
  places
}

pub data Page {
  post_ids: List<Text>,

  // A post on the page before this one, and on the page after it.
  earlier: Text?,
  later: Text?,

  // If the page that was asked for is empty, this is the nearest post, and the page is that one's.
  nearest: Text?,
}

// Returns the page that has the place of the post `at`, or else the first page. A reply in
// `kept_ids` is kept on the page where it waited.
pub fn page(db: State, reader: Viewer, topic_id: Str, at: Str, kept_ids: [Text]) -> Page {
  places = places_in(db, reader, topic_id, Set.of(kept_ids))
  asked = page_start(places.find_where(it => it.is_current and it.post_id == at) else 0)
  nearest = nearest_filled(places, asked)
  start = page_start(nearest)
  end = min(start + places_per_page, places.size)

  // One that's kept and has been published still goes after those that were published before it.
  var post_ids = places[start..end].filter(it => it.is_filled()).map(it => it.post_id)
  post_ids.sort_by(id => (id != topic_id, db.post(id).place()))
  Page {
    post_ids,
    earlier: places[..start].last_where(it => it.is_filled())?.post_id,
    later: places[end..].first_where(it => it.is_filled())?.post_id,
    nearest: if start == asked { none } else { places[nearest].post_id },
  }
}

fn page_start(position: Int) -> Int { position / places_per_page * places_per_page }

// The position of the filled place that's nearest to the middle of the page which starts there.
fn nearest_filled(places: [Place], start: Int) -> Int {
  twice_middle = 2 * start + places_per_page - 1
  filled = List.filled_by(places.size, at => at).filter(at => places[at].is_filled())
  filled.min_by(at => (2 * at - twice_middle).abs()) else panic("the reader sees a post in it")
}
