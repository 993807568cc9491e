// What an editor sees of one correspondent, and what they can do when she goes silent.
import calls { Seen }
import server/backend { Now, Tx, User }
import ./access { Seat }
import ./alerts
import ./history
import ./state { Note, State }
import ./watch { CheckIn, Confirmation, Remark }

pub data Colleague { key address: Text, name: Text, is_you: Bool, confirmation: Confirmation? }

pub data Opened { title: Text, readers: List<Text> }

pub data NoteStatus {
  key id: Text,
  delay_hours: Int,
  quorum: Int,
  is_for_you: Bool,
  opened: Opened?,
}

pub data Situation {
  name: Text,
  round: Int,
  latest: CheckIn?,
  is_overdue: Bool,
  editors: List<Colleague>,
  notes: List<NoteStatus>,
}

export query situation(user: User, db: State, now: Now, owner: Text) -> Situation {
  seat = access.seat(db, user, owner)
  Situation {
    name: db.person(owner).name,
    round: seat.watch.round(),
    latest: seat.watch.latest,
    is_overdue: seat.watch.is_overdue(now),
    editors: colleagues(seat),
    notes: db.notes_of(seat.owner).map(((id, note)) => note_status(db, seat, id, note, now)),
  }
}

fn note_status(db: State, seat: Seat, id: Str, note: Note, now: Moment) -> NoteStatus {
  readers = note.terms.readers
    .filter(address => seat.watch.standing_of(address) == :accepted)
    .map(address => seat.watch.name_of(address))

  NoteStatus {
    id,
    delay_hours: note.terms.delay_hours,
    quorum: note.terms.quorum,
    is_for_you: note.terms.readers.has(seat.address),
    opened: access.open_title(db, seat.owner, note, now)
      .map(title => Opened { title, readers: readers.sorted() }),
  }
}

fn colleagues(seat: Seat) -> List<Colleague> {
  var found = List<Colleague>()
  for address, editor in seat.watch.editors {
    if editor.standing != :accepted { continue }
    confirmation = seat.watch.confirmations.get(address)
    found.push(Colleague {
      address,
      name: editor.name,
      is_you: address == seat.address,
      confirmation,
    })
  }

  found.sorted_by(it => it.name.lower_ascii())
}

export mutation confirm(
  user: User,
  edit db: State,
  edit tx: Tx,
  owner: Text,
  round: Seen<Int>,
  tried: Remark,
) {
  // It doesn't count from a screen that's older than her latest check-in.
  claim if succeeds {
    (old db).watches.row(owner)?.latest is some(latest) and round.value == latest.round
  }

  seat = access.seat(db, user, owner)
  var hers = seat.watch
  hers.confirm(seat.address, round.value, tx.now, tried)
  db.watches.put(owner, hers)
  history.add(edit db, edit tx, owner, :confirmed(hers.name_of(seat.address), tried))
  alerts.catch_up(edit db, edit tx, owner)
}

export mutation withdraw(user: User, edit db: State, edit tx: Tx, owner: Text, round: Seen<Int>) {
  seat = access.seat(db, user, owner)
  var hers = seat.watch
  hers.withdraw(seat.address, round.value)
  db.watches.put(owner, hers)
  history.add(edit db, edit tx, owner, :withdrew(hers.name_of(seat.address)))
}
