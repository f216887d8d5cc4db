// Who may see and do what. Queries and mutations get their rows from these functions, and don't
// test the user themselves. What only a publicist may do takes `Staff` instead.
import calls
import server/backend { User }
import ./roles
import ./state { Performance, Show, State }

// Someone who is signed in. Only this module can make one, so nobody can ask as someone else.
pub check Caller { pub readonly id: Text, pub readonly is_publicist: Bool }

pub fn viewer(user: User) -> Caller {
  Caller { id: user.id, is_publicist: roles.is_publicist(user.role) }
}

// ## What everyone on the team may read

pub fn show(db: State, id: Str) -> Show {
  db.shows.get(id) else fail calls.not_found("That show has been deleted.")
}

// The earliest comes first.
pub fn performances(db: State, show_id: Str) -> List<Performance> {
  _ = show(db, show_id)
  db.performances.all().under(show_id).values()
}

pub fn performance(db: State, show_id: Str, starts: Moment) -> Performance {
  db.performances.get((show_id, starts))
    else fail calls.not_found("That performance has been deleted.")
}
