// Who may see and do what. Queries and mutations get their rows from these functions, and don't
// test the user themselves.
import calls
import settings { Given }
import server/backend { User }
import server/private_rows { Private }
import ./brief
import ./roster { Roster }
import ./site_settings { Settings }
import ./state { Contents, Event, Note, Person, Reading, Silence, State }
import ./validity
import ./watch { CheckIn, Standing, Watch }

pub fn person(db: State, user: User) -> Person { db.person(user.id) }

// Ask this only once they've shown that the address is theirs, since it tells who is invited.
pub fn may_join(db: State, roster: Roster, address: Str) -> Bool {
  claim result
    == (roster.lists(address) or any owner: Text {
      db.watches.row(owner)?.editors.get(address)?.standing == :invited
    })

  owners = db.watches.all_with_key(it => it.editor, address).keys()
  roster.lists(address) or owners.any(owner => db.watch_of(owner).standing_of(address) == :invited)
}

// ## A correspondent

// Only adding a note and inviting need this, so that taking her off the list never silences her.
pub fn check_listed(db: State, user: User) {
  if not Given<Settings>.get().roster.lists(person(db, user).address) {
    fail calls.forbidden(
      "Your address isn't on this site's newsroom list, so you can't add notes or send invitations."
    )
  }
}

pub fn own_watch(db: State, user: User) -> Watch { db.watch_of(user.id) }

pub fn own_notes(db: State, user: User) -> List<(Text, Note)> { db.notes_of(user.id) }

pub fn own_note(db: State, user: User, id: Str) -> Note {
  db.notes.get((user.id, id)) else fail calls.not_found("That note has been deleted.")
}

pub fn own_silent_since(db: State, user: User, now: Moment) -> CheckIn? {
  db.silent_since(user.id, now)
}

// Gives her past silences by their rounds, newest first.
pub fn own_silences(db: State, user: User) -> List<(Int, Silence)> {
  claim every (round, it) in result { db.silences.row((user.id, round)) == it }
  claim every round: Int {
    if db.silences.row((user.id, round)) is some(it) { result.has((round, it)) }
  }

  rows = db.silences.all().under(user.id).reversed().to_list()
  rows.map(((key, it)) => (key.1, it))
}

// Gives each reading with its note's id and its reader's address.
pub fn own_readings(db: State, user: User, round: Int) -> List<(Text, Text, Reading)> {
  claim if validity.has_right_owners(db) { succeeds }
  claim if succeeds {
    every (id, address, it) in result { brief.reading(db, (user.id, round, id, address)) == it }
  }

  claim if succeeds {
    every id: Text {
      every address: Text {
        if db.readings.row((user.id, round, id, address)) is not none {
          brief.reading(db, (user.id, round, id, address)) is some(it)
            and result.has((id, address, it))
        }
      }
    }
  }

  rows = db.readings.all().under((user.id, round)).to_list()
  prove every (key, stored) in rows {
    identical(db.readings.row((user.id, round, key.2, key.3)), some(stored))
  }

  rows.map(((key, stored)) => (key.2, key.3, own(user, stored)))
}

pub fn own_events(db: State, user: User, round: Int) -> List<Event> {
  claim if validity.has_right_owners(db) { succeeds }

  db.events.all().under((user.id, round)).values().map(stored => own(user, stored))
}

// Looks inside a private row of the user's own.
pub fn own<T: Copy + Owned>(user: User, stored: Private<T>) -> T {
  claim if succeeds { stored.owner == user.id }

  stored.read(private_rows.read_as(user.id)) else fail calls.not_found()
}

// ## An editor

// Gives the ids of the people with whom the user has this standing.
pub fn correspondents(db: State, user: User, standing: Standing) -> List<Text> {
  claim every owner in result { brief.standing(db, user.id, owner) == standing }
  claim every owner: Text {
    if brief.standing(db, user.id, owner) == standing { result.has(owner) }
  }

  address = person(db, user).address
  owners = db.watches.all_with_key(it => it.editor, address).keys()
  owners.filter(owner => db.watch_of(owner).standing_of(address) == standing)
}

// The watch whose invitation the user is answering. They can step down later in the same way.
pub fn watch_to_answer(db: State, user: User, owner: Str) -> Watch {
  hers = db.watch_of(owner)
  match hers.standing_of(person(db, user).address) {
    some(:invited) | some(:accepted) => hers
    else => fail calls.not_found("That invitation is no longer open.")
  }
}

// The user as one of a correspondent's editors. Only `seat` can make one, so a query can't skip the
// check, or ask as someone else.
pub check Seat { pub readonly owner: Text, pub readonly address: Text, pub readonly watch: Watch }

pub fn seat(db: State, user: User, owner: Str) -> Seat {
  address = person(db, user).address
  if db.watches.get(owner) is some(hers) and hers.standing_of(address) == :accepted {
    return Seat { owner, address, watch: hers }
  }

  fail calls.not_found("You aren't one of this correspondent's editors.")
}

// An open note's title is shown to all her editors, and goes in her history. This is none for a
// note that's sealed.
pub fn open_title(db: State, owner: Str, note: Note, now: Moment) -> Text? {
  claim result
    == if brief.is_open(db, owner, note, now) { brief.contents(owner, note)?.title } else { none }

  if not db.watch_of(owner).opens(note.terms, now) { return none }
  note.contents.read(private_rows.read_as(owner))?.title
}

// Gives what has happened in the silence that she's in, oldest first. This is none while she's on
// time, even if that's because the clock was set back.
pub fn events_of_search(db: State, seat: Seat, now: Moment) -> List<Event>? {
  claim (result is not none) == seat.watch.is_overdue(now)
  claim if result is some(events) and identical(db.watches.row(seat.owner), some(seat.watch)) {
    every event in events {
      any id: Text { brief.current_event(db, seat.owner, id) == event }
    }
  }

  claim if result is some(events) and identical(db.watches.row(seat.owner), some(seat.watch)) {
    every id: Text {
      if brief.current_event(db, seat.owner, id) is some(event) { events.has(event) }
    }
  }

  if not seat.watch.is_overdue(now) { return none }
  rows = db.events.all().under((seat.owner, seat.watch.round())).to_list()
  prove every (key, stored) in rows {
    identical(db.events.row((seat.owner, seat.watch.round(), key.2)), some(stored))
  }

  rows.filter_map(
    ((_, stored)) => stored.read(private_rows.read_as(seat.owner)).map(event => copy event)
  )
}

// Gives the text of one entry in that silence. This too is none while she's on time.
pub fn entry_text(db: State, seat: Seat, id: Str, now: Moment) -> Text? {
  claim if result is not none and identical(db.watches.row(seat.owner), some(seat.watch)) {
    brief.is_overdue(db, seat.owner, now)
      and brief.current_event(db, seat.owner, id)?.what is some(:entry(_, _, text))
      and result == text
  }

  if not seat.watch.is_overdue(now) { return none }
  stored = try db.events.get((seat.owner, seat.watch.round(), id))
  event = try stored.read(private_rows.read_as(seat.owner))
  if event.what is :entry(_, _, text) { text } else { none }
}

// This is none unless the note is open, and names this editor.
pub fn note_to_read(db: State, seat: Seat, id: Str, now: Moment) -> Note? {
  note = try db.notes.get((seat.owner, id))
  if note.terms.readers.has(seat.address) and seat.watch.opens(note.terms, now) {
    note
  } else {
    none
  }
}

pub fn Seat.reading_key(self, id: Str) -> (Text, Int, Text, Text) {
  (@owner, @watch.round(), id, @address)
}

// A reader only gets the text once it's on record that they asked for it in this silence.
pub fn open_contents(db: State, seat: Seat, id: Str, now: Moment) -> Contents? {
  claim if result is not none {
    note_to_read(db, seat, id, now) is not none and db.readings.has(seat.reading_key(id))
  }

  note = try note_to_read(db, seat, id, now)
  if not db.readings.has(seat.reading_key(id)) { return none }
  note.contents.read(private_rows.read_as(seat.owner))
}
