// The list of members, and each one's own page.
import calls { Edit }
import fields
import server/backend { Now, User }
import ./access
import ./names
import ./progress { Progress }
import ./rows/person { Person, UserName }
import ./rows/post { Post }
import ./rows/vouch { Vouch }
import ./shown { Byline, ShownPost }
import ./state { State }

const posts_per_page = 20

pub type ListedStanding = regular | vouched | in_queue

pub data ListedMember {
  key id: Text,
  name: Text,
  place: ListedStanding,
  sponsor: Text,
  posts: Int,
  joined_at: Moment,
}

pub ListedMember is fields.Fields

export query everyone(_user: User, db: State) -> List<ListedMember> {
  present = db.people.all().to_list().filter(((_, person)) => not person.has_left)
  present.map(((id, person)) => ListedMember {
    id,
    name: person.name,
    place: standing_of(db, id),
    sponsor: sponsor_of(db, id)?.name else "",
    posts: db.posts.count_by(it => it.published, id),
    joined_at: person.joined_at,
  })
}

fn standing_of(db: State, id: Str) -> ListedStanding {
  if db.is_regular(id) { :regular } else if db.has_sponsor(id) { :vouched } else { :in_queue }
}

// Everyone may know of a vouch that's lent or that ended well.
fn is_public(vouch: Vouch) -> Bool { vouch.status is :lent | :returned(_) }

// A newcomer's sponsor, or the one who saw a regular through.
fn sponsor_of(db: State, id: Str) -> Byline? {
  vouch = try db.vouches.all_with_key(it => it.newcomer, id).values().first_where(is_public)
  shown.byline(db, vouch.sponsor_id)
}

// Why a newcomer's count may be lower than their posts suggest. It doesn't say what, why or when.
pub data Setbacks { taken_down: Int, has_restarted: Bool }

fn setbacks(posts: [Post]) -> Setbacks {
  Setbacks {
    taken_down: posts.count(post => post.is_taken_down()),
    has_restarted: progress.restarted_at(posts) is not none,
  }
}

pub data Profile {
  name: Text,
  joined_at: Moment,
  regular_since: Moment?,
  has_left: Bool,
  sponsor: Byline?,
  vouched_for: List<Byline>,
  progress: Progress?,
  setbacks: Setbacks?,
  may_offer_vouch: Bool,
  may_name_regular: Bool,
  posts: List<ShownPost>,
  next: Text?,
}

// `posts` has the latest that the user may read, and `next` is the `after` for older ones.
export query one(user: User, db: State, now: Now, id: Text, after: Text) -> Profile {
  viewer = access.viewer(db, user)
  person = db.people.get(id) else fail calls.not_found("There's no such member.")
  needs_sponsor = not person.has_left and not db.skips_queue(id)
  vouches = db.vouches.all_with_key(it => it.sponsor, id).values().filter(is_public)
  latest_first = db.posts.all_with_key(it => it.author, id).reversed()
  page = latest_first.page(after, posts_per_page, (post_id, _) => shown.post(db, viewer, post_id))
  Profile {
    name: person.name,
    joined_at: person.joined_at,
    regular_since: person.regular_since,
    has_left: person.has_left,
    sponsor: sponsor_of(db, id),
    vouched_for: vouches.map(vouch => shown.byline(db, vouch.newcomer_id)),
    progress: if access.may_see_progress(db, viewer, id) {
      some(progress.of(db.posts_by(id), now))
    } else {
      none
    },
    setbacks: if access.may_see_setbacks(db, viewer, id) {
      some(setbacks(db.posts_by(id)))
    } else {
      none
    },
    may_offer_vouch: needs_sponsor and viewer.is_regular,
    may_name_regular: needs_sponsor and viewer.is_moderator,
    posts: page.items,
    next: page.next,
  }
}

export mutation rename(user: User, edit db: State, change: Edit<UserName>) -> UserName {
  person = db.person(user.id)
  name = change.over(person.name)
  names.check_new(db, user.id, name)
  db.people.put(user.id, Person { ..person, name })
  name
}
