// What's true of all the saved rows. `State.invariants` tests it when a new release starts, and
// proves that every change keeps it true.
import ./state { State }
import ./watch { Watch }

pub spec fn is_valid(db: State) -> Bool { has_right_owners(db) and has_sound_watches(db) }

// A private row that was in someone else's name would be lost to her and to her readers.
pub spec fn has_right_owners(db: State) -> Bool {
  of_notes = every key: (Text, Text) {
    if db.notes.row(key) is some(note) { note.contents.owner == key.0 }
  }

  of_readings = every key: (Text, Int, Text, Text) {
    if db.readings.row(key) is some(row) { row.owner == key.0 }
  }

  of_events = every key: (Text, Int, Text) {
    if db.events.row(key) is some(row) { row.owner == key.0 }
  }

  of_notes and of_readings and of_events
}

pub spec fn has_sound_watches(db: State) -> Bool {
  every owner: Text {
    if db.watches.row(owner) is some(hers) { is_sound(hers) }
  }
}

// So the number of confirmations is how many of her editors have confirmed in this round.
fn is_sound(hers: Watch) -> Bool {
  claim result == every address, confirmation in hers.confirmations {
    hers.editors.get(address)?.standing == :accepted and hers.latest?.round == confirmation.round
  }

  hers.confirmations.all((address, confirmation) => {
    hers.standing_of(address) == :accepted and hers.latest?.round == confirmation.round
  })
}

// This reads every row, so it's only for a start.
pub fn all_rows_pass(db: State) -> Bool {
  claim if result { is_valid(db) }

  for row in db.notes.all() {
    if row.value().contents.owner != row.key().0 { return false }
  }

  for row in db.readings.all() {
    if row.value().owner != row.key().0 { return false }
  }

  for row in db.events.all() {
    if row.value().owner != row.key().0 { return false }
  }

  for row in db.watches.all() {
    if not is_sound(row.value()) { return false }
  }

  true
}
