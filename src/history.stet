// What happened in each of her silences, and who read what.
import fields
import server/backend { Now, Tx, User }
import server/private_rows { Private }
import ./access
import ./brief
import ./state { Event, Happening, Silence, State }
import ./validity

// `ended` is none for the silence that she's in now.
pub data ListedSilence { key round: Int, began: Moment, ended: Moment? }

pub data ReadingRow {
  note_id: Text,
  title: Text,
  reader: Text,
  address: Text,
  at: Moment,
  events_before: Int?,
}

pub ReadingRow is fields.Fields

// This is what the page gets. `Event` is what's saved, and a field that's added to it mustn't be
// sent unless it's added here too.
pub data ListedEvent { at: Moment, what: Happening }

pub data Report { silence: ListedSilence, readings: List<ReadingRow>, events: List<ListedEvent> }

pub data News { silence: ListedSilence, notes_read: Int }

export query silences(user: User, db: State, now: Now) -> List<ListedSilence> {
  // It lists all her silences, with their times, and nothing else.
  claim succeeds
    and every it: ListedSilence { result.has(it) == is_her_silence(db, user.id, it, now) }

  newest_first(db, user, now)
}

// With no round, this is about her latest silence.
export query report(user: User, db: State, now: Now, round: Int?) -> Report? {
  claim if validity.has_right_owners(db) { succeeds }

  // There's a report on each of her silences, and on nothing else.
  claim if succeeds {
    if result is some(found) {
      is_her_silence(db, user.id, found.silence, now)
        and (round is none or round == found.silence.round)
    } else {
      every it: ListedSilence {
        if is_her_silence(db, user.id, it, now) { round is not none and round != it.round }
      }
    }
  }

  // It lists every reading that's on record for that silence, as it was recorded, and no others.
  claim if succeeds and result is some(found) {
    every id: Text {
      every address: Text {
        if recorded(db, (user.id, found.silence.round, id, address)) is some(row) {
          found.readings.has(row)
        }
      }
    }
  }

  claim if succeeds and result is some(found) {
    every row in found.readings {
      recorded(db, (user.id, found.silence.round, row.note_id, row.address)) == row
    }
  }

  // So nobody has read a note without her being able to see it, whatever the time is now.
  claim if succeeds and brief.no_reading_is_lost(db) and round is some(asked) {
    every id: Text {
      every address: Text {
        if db.readings.row((user.id, asked, id, address)) is not none {
          result is some(found)
            and recorded(db, (user.id, asked, id, address)) is some(row)
            and found.readings.has(row)
        }
      }
    }
  }

  all = newest_first(db, user, now)
  silence = try all.first_where(it => round is none or round == it.round)
  readings = access.own_readings(db, user, silence.round).map(((note_id, address, it)) => {
    ReadingRow {
      note_id,
      title: it.title,
      reader: it.reader,
      address,
      at: it.at,
      events_before: it.events_before,
    }
  })

  events =
    access.own_events(db, user, silence.round).map(it => ListedEvent { at: it.at, what: it.what })
  Report { silence, readings: readings.sorted_by(it => it.at), events }
}

// Her check-in screen asks for this and not the report, which may be too long for a poor
// connection.
export query news(user: User, db: State, now: Now) -> News? {
  silence = try newest_first(db, user, now).first()
  note_ids = access.own_readings(db, user, silence.round).map(((note_id, _, _)) => note_id)
  News { silence, notes_read: Set.of(note_ids).size }
}

fn newest_first(db: State, user: User, now: Moment) -> List<ListedSilence> {
  claim every it in result { is_her_silence(db, user.id, it, now) }
  claim every it: ListedSilence {
    if is_her_silence(db, user.id, it, now) { result.has(it) }
  }

  var listed = access.own_silences(db, user)
    .map(((round, it)) => { ListedSilence { round, began: it.began, ended: it.ended } })

  if access.own_silent_since(db, user, now) is some(latest) {
    listed.insert(0, ListedSilence { round: latest.round, began: latest.deadline, ended: none })
  }

  listed
}

spec fn is_her_silence(db: State, owner: Str, it: ListedSilence, now: Moment) -> Bool {
  if it.ended is some(ended) {
    return db.silences.row((owner, it.round)) == Silence { began: it.began, ended }
  }

  brief.is_silent(db, owner, now)
    and db.watches.row(owner)?.latest is some(latest)
    and (it.round, it.began) == (latest.round, latest.deadline)
}

spec fn recorded(db: State, key: (Text, Int, Text, Text)) -> ReadingRow? {
  reading = try brief.reading(db, key)
  ReadingRow {
    note_id: key.2,
    title: reading.title,
    reader: reading.reader,
    address: key.3,
    at: reading.at,
    events_before: reading.events_before,
  }
}

// ## Writing it

// Call this just before she checks in. It does nothing unless she's in a silence.
pub fn end_silence(edit db: State, owner: Str, now: Moment) {
  latest = db.silent_since(owner, now) else return
  db.silences.insert((owner, latest.round), Silence { began: latest.deadline, ended: now })
}

pub fn add(edit db: State, edit tx: Tx, owner: Str, what: Happening) {
  id = tx.new_id()
  insert(edit db, owner, id, Event { at: tx.now, what })
}

// `id` has to be new, since a silence's events are in the order of their ids.
pub fn insert(edit db: State, owner: Str, id: Str, event: Event) {
  round = db.watch_of(owner).round()
  db.events.insert((owner, round, id), Private(owner, event))
}
