// What every screen shows about the person who is signed in.
import server/backend { User }
import ./access
import ./state { State }

pub data Me { id: Text, name: Text, is_regular: Bool, is_moderator: Bool, to_moderate: Int }

export query me(user: User, db: State) -> Me {
  viewer = access.viewer(db, user)
  Me {
    id: viewer.id,
    name: db.name_of(viewer.id),
    is_regular: viewer.is_regular,
    is_moderator: viewer.is_moderator,
    to_moderate: if viewer.is_moderator { db.posts.all_by(it => it.waiting).count() } else { 0 },
  }
}
