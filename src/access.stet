// Who may see and do what. Queries and mutations ask here, and don't test the user themselves.
import server/backend { User }
import ./roles
import ./state { State }

// The person who is calling. Only this module can make one, so a query can't ask as someone else.
pub check Viewer {
  pub readonly id: Text,
  pub readonly is_regular: Bool,
  pub readonly is_moderator: Bool,
}

pub fn viewer(db: State, user: User) -> Viewer {
  Viewer {
    id: user.id,
    is_regular: db.is_regular(user.id),
    is_moderator: roles.is_moderator(user.role),
  }
}
