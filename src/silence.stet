// What an editor sees of one correspondent, and what they can do when she goes silent.
import calls { Seen }
import server/backend { Now, Tx, User }
import ./access { Seat }
import ./alerts
import ./brief
import ./history
import ./reminders
import ./state { Note, State }
import ./watch { CheckIn, Confirmation, Remark, Watch }

pub data Colleague { key address: Text, name: Text, is_you: Bool, confirmation: Confirmation? }

pub data Opened { title: Text, readers: List<Text> }

pub data NoteStatus {
  key id: Text,
  delay_hours: Int,
  quorum: Int,
  is_for_you: Bool,
  opened: Opened?,
}

pub data ShownContact { editor: Text, at: Moment, text: Text }

pub data Situation {
  name: Text,
  round: Int,
  latest: CheckIn?,
  is_overdue: Bool,
  editors: List<Colleague>,
  notes: List<NoteStatus>,
  contact: ShownContact?,  // the newest that stands
}

export query situation(user: User, db: State, now: Now, owner: Text) -> Situation {
  claim succeeds == brief.is_editor(db, user.id, owner)

  // They see her latest check-in, the round to confirm for, and whether she's overdue.
  claim if succeeds {
    result.latest == db.watches.row(owner)?.latest
      and result.round == (result.latest?.round else 0)
      and result.is_overdue == brief.is_overdue(db, owner, now)
      and db.people.row(owner)?.name == result.name
  }

  // They see how each of her notes stands, and no one else's.
  claim if succeeds {
    every status in result.notes { is_true_status(db, user.id, owner, status, now) }
  }

  claim if succeeds {
    every id: Text {
      if db.notes.row((owner, id)) is not none {
        any status in result.notes { status.id == id }
      }
    }
  }

  claim if succeeds { result.notes.size == db.notes.count_in(:under(owner)) }

  // No title is sent while she's keeping her deadlines, whatever her editors have done.
  claim if succeeds and result.latest is some(latest) and now < latest.deadline {
    every status in result.notes { status.opened is none }
  }

  // They see just the editors who have accepted, each with their own confirmation.
  claim if succeeds {
    db.people.row(user.id) is some(viewer)
      and db.watches.row(owner) is some(hers)
      and are_her_editors(result.editors, hers, viewer.address)
  }

  // A contact is only sent while she's overdue, and is then an entry of this silence.
  claim if succeeds and result.contact is some(shown) {
    brief.is_overdue(db, owner, now) and any id: Text {
      brief.current_event(db, owner, id)?.what is some(:entry(_, _, text)) and text == shown.text
    }
  }

  seat = access.seat(db, user, owner)
  Situation {
    name: db.person(owner).name,
    round: seat.watch.round(),
    latest: seat.watch.latest,
    is_overdue: seat.watch.is_overdue(now),
    editors: colleagues(seat),
    notes: db.notes_of(seat.owner).map(((id, note)) => note_status(db, seat, id, note, now)),
    contact: shown_contact(db, seat, now),
  }
}

fn shown_contact(db: State, seat: Seat, now: Moment) -> ShownContact? {
  (address, contact) = try seat.watch.newest_contact(now)
  text =
    access.entry_text(db, seat, contact.id, now) else panic("a contact is saved with its event")
  ShownContact { editor: seat.watch.name_of(address), at: contact.at, text }
}

fn note_status(db: State, seat: Seat, id: Str, note: Note, now: Moment) -> NoteStatus {
  NoteStatus {
    id,
    delay_hours: note.terms.delay_hours,
    quorum: note.terms.quorum,
    is_for_you: note.terms.readers.has(seat.address),
    opened: access.open_title(db, seat.owner, note, now)
      .map(title => Opened { title, readers: readers_of(seat.watch, note) }),
  }
}

fn readers_of(hers: Watch, note: Note) -> List<Text> {
  claim are_its_readers(result, hers, note)

  accepted = note.terms.readers.filter(address => hers.standing_of(address) == :accepted)
  accepted.map(address => hers.name_of(address)).sorted()
}

fn colleagues(seat: Seat) -> List<Colleague> {
  claim are_her_editors(result, seat.watch, seat.address)

  var found = List<Colleague>()
  for address, editor in seat.watch.editors {
    if editor.standing != :accepted { continue }
    confirmation = seat.watch.confirmations.get(address)
    found.push(Colleague {
      address,
      name: editor.name,
      is_you: address == seat.address,
      confirmation,
    })
  }

  found.sorted_by(it => it.name.lower_ascii())
}

// It has the note's terms, and its title and readers exactly when it's open.
spec fn is_true_status(
  db: State,
  user_id: Str,
  owner: Str,
  status: NoteStatus,
  now: Moment,
) -> Bool {
  db.people.row(user_id) is some(viewer)
    and db.notes.row((owner, status.id)) is some(note)
    and (status.delay_hours, status.quorum) == (note.terms.delay_hours, note.terms.quorum)
    and status.is_for_you == note.terms.readers.has(viewer.address)
    and status.opened?.title
      == if brief.is_open(db, owner, note, now) { brief.contents(owner, note)?.title } else { none }
    and if status.opened is some(opened) {
      db.watches.row(owner) is some(hers) and are_its_readers(opened.readers, hers, note)
    }
}

spec fn are_its_readers(names: [Text], hers: Watch, note: Note) -> Bool {
  all_are_right = every name in names {
    any address in note.terms.readers {
      hers.editors.get(address) is some(editor)
        and editor.standing == :accepted
        and editor.name == name
    }
  }

  none_is_missing = every address in note.terms.readers {
    if hers.editors.get(address) is some(editor) and editor.standing == :accepted {
      names.has(editor.name)
    }
  }

  all_are_right and none_is_missing
}

spec fn are_her_editors(listed: [Colleague], hers: Watch, viewer: Str) -> Bool {
  all_are_right = every it in listed {
    hers.editors.get(it.address) is some(editor)
      and editor.standing == :accepted
      and it.name == editor.name
      and it.is_you == (it.address == viewer)
      and it.confirmation == hers.confirmations.get(it.address)
  }

  none_is_missing = every address, editor in hers.editors {
    if editor.standing == :accepted {
      any it in listed { it.address == address }
    }
  }

  all_are_right and none_is_missing
}

export mutation confirm(
  user: User,
  edit db: State,
  edit tx: Tx,
  owner: Text,
  round: Seen<Int>,
  tried: Remark,
) {
  // It doesn't count from a screen that's older than her latest check-in.
  claim if succeeds {
    (old db).watches.row(owner)?.latest is some(latest) and round.value == latest.round
  }

  // Each of her editors can confirm while she's overdue, and again after withdrawing. Nobody else
  // can.
  claim succeeds
    == (brief.is_editor(old db, user.id, owner)
      and brief.is_current(old db, owner, round.value)
      and brief.is_overdue(old db, owner, tx.now)
      and not brief.has_confirmed(old db, user.id, owner)
      and brief.times_confirmed(old db, user.id, owner) < 15)
  claim if succeeds {
    brief.times_confirmed(db, user.id, owner) == brief.times_confirmed(old db, user.id, owner) + 1
  }

  // It's saved under their address, with what they tried, and beside everyone else's.
  claim if succeeds {
    db.people.row(user.id) is some(editor)
      and (old db).watches.row(owner) is some(before)
      and db.watches.row(owner) is some(after)
      and after.confirmations.get(editor.address)
        == Confirmation { round: round.value, at: tx.now, tried }
      and after.confirmations.size == before.confirmations.size + 1
      and brief.only_theirs_differs(before, after, editor.address)
  }

  tx.allow_when_full()
  seat = access.seat(db, user, owner)
  var hers = seat.watch
  hers.confirm(seat.address, round.value, tx.now, tried)
  db.watches.put(owner, hers)
  history.add(edit db, edit tx, owner, :confirmed(hers.name_of(seat.address), tried))
  reminders.cancel(edit db, owner, seat.address)
  alerts.after_editor_acts(edit db, edit tx, owner)
}

export mutation withdraw(user: User, edit db: State, edit tx: Tx, owner: Text, round: Seen<Int>) {
  claim succeeds
    == (brief.is_editor(old db, user.id, owner)
      and round.value == ((old db).watches.row(owner)?.latest?.round else 0)
      and brief.has_confirmed(old db, user.id, owner))

  // Theirs no longer counts, and everyone else's still does.
  claim if succeeds {
    db.people.row(user.id) is some(editor)
      and (old db).watches.row(owner) is some(before)
      and db.watches.row(owner) is some(after)
      and not after.confirmations.has(editor.address)
      and brief.only_theirs_differs(before, after, editor.address)
  }

  tx.allow_when_full()
  seat = access.seat(db, user, owner)
  var hers = seat.watch
  hers.withdraw(seat.address, round.value)
  db.watches.put(owner, hers)
  history.add(edit db, edit tx, owner, :withdrew(hers.name_of(seat.address)))
  reminders.excuse(edit db, edit tx, owner, seat.address)
  alerts.after_editor_acts(edit db, edit tx, owner)
}
