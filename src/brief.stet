// The brief's words, defined from the saved rows, for claims to use. Nothing here calls the code
// that those claims check, so one slip can't change both.
import unicode
import server/private_rows
import ./state { Contents, Event, Note, Reading, State }
import ./watch { EntryKind, Standing, Watch }

pub spec fn standing(db: State, user_id: Str, owner: Str) -> Standing? {
  (person, hers) = (try db.people.row(user_id), try db.watches.row(owner))
  hers.editors.get(person.address)?.standing
}

// They have accepted her invitation, and haven't left or been removed since.
pub spec fn is_editor(db: State, user_id: Str, owner: Str) -> Bool {
  standing(db, user_id, owner) == :accepted
}

pub spec fn has_an_editor(db: State, owner: Str) -> Bool {
  db.watches.row(owner) is some(hers) and any _, it in hers.editors { it.standing == :accepted }
}

// They differ only in case, spacing or how an accent is encoded.
pub spec fn is_same_name(a: Str, b: Str) -> Bool {
  unicode.name_key(unicode.words(a).join(" ")) == unicode.name_key(unicode.words(b).join(" "))
}

// The editor whom her screen showed with this name and address is still on her list there.
pub spec fn is_as_shown(db: State, owner: Str, name: Str, address: Str) -> Bool {
  db.watches.row(owner)?.editors.get(address) is some(editor) and is_same_name(editor.name, name)
}

pub spec fn is_overdue(db: State, owner: Str, now: Moment) -> Bool {
  db.watches.row(owner)?.latest is some(latest) and now >= latest.deadline
}

// She's overdue, or else the clock has been set back since her editors acted on a missed deadline.
pub spec fn is_silent(db: State, owner: Str, now: Moment) -> Bool {
  db.watches.row(owner)?.latest is some(latest)
    and (now >= latest.deadline
      or db.readings.count_in(:under((owner, latest.round))) > 0
      or db.events.count_in(:under((owner, latest.round))) > 0)
}

// A screen that shows this round has shown her latest check-in.
pub spec fn is_current(db: State, owner: Str, round: Int) -> Bool {
  db.watches.row(owner)?.latest is some(latest) and round == latest.round
}

pub spec fn has_confirmed(db: State, user_id: Str, owner: Str) -> Bool {
  db.people.row(user_id) is some(person)
    and db.watches.row(owner) is some(hers)
    and hers.confirmations.has(person.address)
}

// This is for the round that she's in, and counts those that they've withdrawn.
pub spec fn times_confirmed(db: State, user_id: Str, owner: Str) -> Int {
  person = db.people.row(user_id) else return 0
  db.watches.row(owner)?.times_confirmed.get(person.address) else 0
}

// This is for the round that she's in.
pub spec fn entries_added(db: State, user_id: Str, owner: Str, kind: EntryKind) -> Int {
  person = db.people.row(user_id) else return 0
  db.watches.row(owner)?.entries_added.get((person.address, kind)) else 0
}

// Her deadline, her editors and what the others have done are all as they were.
pub spec fn only_theirs_differs(before: Watch, after: Watch, address: Str) -> Bool {
  after.latest == before.latest and identical(after.editors, before.editors) and every other: Text {
    other == address
      or (after.confirmations.get(other) == before.confirmations.get(other)
        and after.times_confirmed.get(other) == before.times_confirmed.get(other)
        and after.contacts.get(other) == before.contacts.get(other))
  }
}

// Both its delay has passed, and enough different editors have confirmed.
pub spec fn is_open(db: State, owner: Str, note: Note, now: Moment) -> Bool {
  db.watches.row(owner) is some(hers)
    and hers.latest is some(latest)
    and now.micros() >= latest.deadline.micros() + note.terms.delay_hours * 3_600_000_000
    and hers.confirmations.size >= note.terms.quorum
}

pub spec fn lacks_only_confirmations(db: State, owner: Str, id: Str, now: Moment) -> Bool {
  db.notes.row((owner, id)) is some(note)
    and db.watches.row(owner) is some(hers)
    and hers.latest is some(latest)
    and now.micros() >= latest.deadline.micros() + note.terms.delay_hours * 3_600_000_000
    and hers.confirmations.size < note.terms.quorum
}

pub spec fn is_reminder_hour(hour: Int) -> Bool {
  hour == 1 or hour == 3 or hour == 6 or hour == 12 or (24 <= hour <= 720 and hour % 24 == 0)
}

// It's open, it names this address, and they're still her editor.
pub spec fn is_open_to(db: State, owner: Str, id: Str, address: Str, now: Moment) -> Bool {
  db.notes.row((owner, id)) is some(note)
    and is_open(db, owner, note, now)
    and note.terms.readers.has(address)
    and db.watches.row(owner)?.editors.get(address)?.standing == :accepted
}

// This is none only if the note isn't in her name, which validity.stet rules out.
pub spec fn contents(owner: Str, note: Note) -> Contents? {
  note.contents.read(private_rows.read_as(owner))
}

pub spec fn reading(db: State, key: (Text, Int, Text, Text)) -> Reading? {
  (try db.readings.row(key)).read(private_rows.read_as(key.0))
}

// An event of the round that she's in.
pub spec fn current_event(db: State, owner: Str, id: Str) -> Event? {
  latest = try db.watches.row(owner)?.latest
  (try db.events.row((owner, latest.round, id))).read(private_rows.read_as(owner))
}

// No note names an address that isn't on her list, so whoever is added to it starts with none.
pub spec fn readers_are_listed(db: State) -> Bool {
  every key: (Text, Text) {
    if db.notes.row(key) is some(note) {
      every address in note.terms.readers {
        db.watches.row(key.0) is some(hers) and hers.editors.has(address)
      }
    }
  }
}

// Each reading is from the round that she's in, or from a silence that has been saved.
pub spec fn no_reading_is_lost(db: State) -> Bool {
  every key: (Text, Int, Text, Text) {
    if db.readings.row(key) is not none {
      is_current(db, key.0, key.1) or db.silences.row((key.0, key.1)) is not none
    }
  }
}
