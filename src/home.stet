// What every screen shows about the person who is signed in.
import server/backend { Now, User }
import ./access
import ./inbox
import ./progress { Progress }
import ./rows/person { UserName }
import ./sponsors { Wallet }
import ./state { State }

pub data Me {
  id: Text,
  name: UserName,
  is_regular: Bool,
  is_moderator: Bool,
  sponsor: Text?,
  unread: Int,
  to_moderate: Int,
}

export query me(user: User, db: State) -> Me {
  viewer = access.viewer(db, user)
  Me {
    id: viewer.id,
    name: db.person(viewer.id).name,
    is_regular: viewer.is_regular,
    is_moderator: viewer.is_moderator,
    sponsor: db.sponsor_name(viewer.id),
    unread: inbox.unread_count(db, viewer),
    to_moderate: if viewer.is_moderator {
      db.waiting_count() + db.reported_post_ids().size + db.open_appeal_count()
    } else {
      0
    },
  }
}

// `restarted_at` isn't part of `Progress`, since regulars see that too.
pub type Standing =
  | newcomer(progress: Progress, sponsor: Text?, restarted_at: Moment?)
  | regular(wallet: Wallet)

export query standing(user: User, db: State, now: Now) -> Standing {
  viewer = access.viewer(db, user)
  if viewer.is_regular {
    :regular(sponsors.wallet(db, viewer.id))
  } else {
    posts = db.posts_by(viewer.id)
    :newcomer(progress.of(posts, now), db.sponsor_name(viewer.id), progress.restarted_at(posts))
  }
}
