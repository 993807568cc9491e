// What happened in each of her silences, and who read what.
import fields
import server/backend { Now, Tx, User }
import server/private_rows { Private }
import ./access
import ./state { Event, Happening, Silence, State }

// `ended` is none for the silence that she's in now.
pub data ListedSilence { key round: Int, began: Moment, ended: Moment? }

pub data ReadingRow { note_id: Text, title: Text, reader: Text, at: Moment }
pub ReadingRow is fields.Fields

pub data ListedEvent { at: Moment, what: Happening }

pub data Report { silence: ListedSilence, readings: List<ReadingRow>, events: List<ListedEvent> }

// So that an editor can't make a report too long to load, by confirming and withdrawing endlessly.
const max_events_shown = 500

export query silences(user: User, db: State, now: Now) -> List<ListedSilence> {
  newest_first(db, user, now)
}

// With no round, this is about her latest silence.
export query report(user: User, db: State, now: Now, round: Int?) -> Report? {
  all = newest_first(db, user, now)
  silence = try all.first_where(it => round is none or round == it.round)
  readings = access.own_readings(db, user, silence.round).map(((note_id, it)) => {
    ReadingRow { note_id, title: it.title, reader: it.reader, at: it.at }
  })

  events = access.own_events(db, user, silence.round, max_events_shown)
    .map(it => ListedEvent { at: it.at, what: it.what })
  Report { silence, readings: readings.sorted_by(it => it.at), events }
}

fn newest_first(db: State, user: User, now: Moment) -> List<ListedSilence> {
  var listed = access.own_silences(db, user)
    .map(((round, it)) => { ListedSilence { round, began: it.began, ended: it.ended } })

  if access.own_silent_since(db, user, now) is some(latest) {
    listed.insert(0, ListedSilence { round: latest.round, began: latest.deadline, ended: none })
  }

  listed
}

// ## Writing it

// Call this just before she checks in. It does nothing unless she's in a silence.
pub fn end_silence(edit db: State, owner: Str, now: Moment) {
  latest = db.silent_since(owner, now) else return
  db.silences.insert((owner, latest.round), Silence { began: latest.deadline, ended: now })
}

pub fn add(edit db: State, edit tx: Tx, owner: Str, what: Happening) {
  round = db.watch_of(owner).round()
  db.events.insert((owner, round, tx.new_id()), Private(owner, Event { at: tx.now, what }))
}

// Call this just before an editor leaves. It's only an event if their confirmation goes with them.
pub fn add_departure(edit db: State, edit tx: Tx, owner: Str, address: Str) {
  hers = db.watch_of(owner)
  if hers.confirmations.has(address) { add(edit db, edit tx, owner, :left(hers.name_of(address))) }
}
