// The brief's words, defined from the saved rows, for claims to use. Nothing here calls the code
// that those claims check, so one slip can't change both.
import ./state { State }

// They have accepted her invitation, and haven't left or been removed since.
pub spec fn is_editor(db: State, user_id: Str, owner: Str) -> Bool {
  db.people.row(user_id) is some(person)
    and db.watches.row(owner) is some(hers)
    and hers.editors.get(person.address)?.standing == :accepted
}

pub spec fn is_overdue(db: State, owner: Str, now: Moment) -> Bool {
  db.watches.row(owner)?.latest is some(latest) and now >= latest.deadline
}

// A screen that shows this round has shown her latest check-in.
pub spec fn is_current(db: State, owner: Str, round: Int) -> Bool {
  db.watches.row(owner)?.latest is some(latest) and round == latest.round
}

pub spec fn has_confirmed(db: State, user_id: Str, owner: Str) -> Bool {
  db.people.row(user_id) is some(person)
    and db.watches.row(owner) is some(hers)
    and hers.confirmations.has(person.address)
}
