// Who may see and do what. Queries and mutations get their rows from these functions, and don't
// test the user themselves. What only a publicist may do takes `Staff` instead.
import calls
import server/backend { User }
import ./roles
import ./state { Show, State }

// Someone who is signed in. Only this module can make one, so nobody can ask as someone else.
pub check Caller { pub readonly id: Text, pub readonly is_publicist: Bool }

pub fn viewer(user: User) -> Caller {
  Caller { id: user.id, is_publicist: roles.is_publicist(user.role) }
}

// Everyone on the team may read every show.
pub fn show(db: State, id: Str) -> Show {
  db.shows.get(id) else fail calls.not_found("That show has been deleted.")
}
