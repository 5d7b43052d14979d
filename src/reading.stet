// The list of topics, and each topic's posts.
import calls
import text_search
import server/backend { User }
import ../share/boards { Board }
import ./access { Viewer }
import ./paging
import ./rows/post { Topic }
import ./shown { Byline, ShownPost }
import ./state { State }

const topics_per_page = 20

pub data ListedTopic {
  key id: Text,
  board: Board,
  title: Text,
  excerpt: Text,
  author: Byline,
  replies: Int,
  active_at: Moment,
}

// `next` is what to pass as `after` for the following page, if there is one.
pub data TopicList { topics: List<ListedTopic>, next: Text? }

// Lists the published topics, with the most recently active first.
export query topics(user: User, db: State, board: Board?, search: Text, after: Text) -> TopicList {
  viewer = access.viewer(db, user)
  folded_search = text_search.fold(search.trim())  // just once, since it can be long
  latest_first = db.topics.all_by(it => it.activity).reversed()
  page = latest_first.page(after, topics_per_page, (id, topic) => {
    if board is some(wanted) and wanted != topic.board { return none }
    listed(db, viewer, id, topic, folded_search)
  })

  TopicList { topics: page.items, next: page.next }
}

// Returns none unless one of the topic's published posts has `folded_search` in it.
fn listed(db: State, viewer: Viewer, id: Str, topic: Topic, folded_search: Str) -> ListedTopic? {
  published = db.published_ids_in(id)
  if not published.any(post_id => mentions(db, viewer, post_id, folded_search)) { return none }
  opening = try shown.post(db, viewer, id)
  ListedTopic {
    id,
    board: topic.board,
    title: opening.topic_title,
    excerpt: shown.excerpt(opening.version.words.body),
    author: opening.author,
    replies: published.size - 1,
    active_at: try topic.active_at,
  }
}

fn mentions(db: State, viewer: Viewer, post_id: Str, folded_search: Str) -> Bool {
  if folded_search.is_empty() { return true }
  words = access.words(db, viewer, post_id) else return false
  text_search.fold(words.body).contains(folded_search)
    or (words.title is some(title) and text_search.fold(title).contains(folded_search))
}

pub data Thread {
  title: Text,
  board: Board,
  posts: List<ShownPost>,
  takes_replies: Bool,

  // These are as in `paging.Page`.
  earlier: Text?,
  later: Text?,
  nearest: Text?,
}

// Returns the page of a topic that has the post `at`, or else its first page. The replies that the
// screen has shown waiting are *kept* on its page once they're published. Only the request calls
// those `held`, since open tabs send that name. Anywhere else, what's held is a frozen vouch.
export query thread(user: User, db: State, id: Text, at: Text, held: List<Text> = []) -> Thread {
  viewer = access.viewer(db, user)
  page = paging.page(db, viewer, id, at, held)
  Thread {
    title: shown.topic_title(db, viewer, id),
    board: db.topic(id).board,
    posts: page.post_ids.filter_map(post_id => shown.post(db, viewer, post_id)),
    takes_replies: db.is_published(id),
    earlier: page.earlier,
    later: page.later,
    nearest: page.nearest,
  }
}

export query my_waiting_posts(user: User, db: State) -> List<ShownPost> {
  viewer = access.viewer(db, user)
  db.waiting_post_ids(viewer.id).filter_map(id => shown.post(db, viewer, id))
}
