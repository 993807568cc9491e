// Who may see and do what. Queries and mutations get their rows from these functions, and don't
// test the user themselves.
import server/backend { User }
import ./state { Person, State }
import ./watch { Watch }

pub fn person(db: State, user: User) -> Person {
  db.people.get(user.id) else panic("joining saves a person")
}

pub fn own_watch(db: State, user: User) -> Watch { db.watches.get(user.id) else Watch {} }
