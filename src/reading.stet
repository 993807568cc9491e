// An editor reads an open note. A mutation records that they asked, and a query then gives the
// text. So the text is in no stored reply, and it leaves their screen when she checks in.
import calls
import server/backend { Now, Tx, User }
import server/private_rows { Private }
import ./access
import ./brief
import ./state { Contents, Reading, State }

pub type Letter = sealed | unread(title: Text) | shown(Contents)
pub data Envelope { sender: Text, letter: Letter }

export query envelope(user: User, db: State, now: Now, owner: Text, id: Text) -> Envelope {
  // The text is sent exactly when the brief's rule allows, and the reading is on record.
  claim (succeeds and result.letter is :shown(_))
    == (may_read(db, user.id, owner, id, now) and is_on_record(db, user.id, owner, id))

  // Nothing of a note is sent while she's keeping her deadlines, whatever her editors have done.
  claim if succeeds and db.watches.row(owner)?.latest is some(latest) and now < latest.deadline {
    result.letter is :sealed
  }

  // Only her editors get an answer, and any title or text in it is that of the note they asked for.
  claim succeeds == brief.is_editor(db, user.id, owner)
  claim if succeeds {
    match result.letter {
      :sealed => not may_read(db, user.id, owner, id, now)
      :unread(title) =>
        may_read(db, user.id, owner, id, now) and saved_contents(db, owner, id)?.title == title
      :shown(contents) => saved_contents(db, owner, id) == contents
    }
  }

  seat = access.seat(db, user, owner)
  sender = db.person(owner).name
  if access.open_contents(db, seat, id, now) is some(contents) {
    return Envelope { sender, letter: :shown(contents) }
  }

  title = title_to_read(db, seat, id, now) else return Envelope { sender, letter: :sealed }
  Envelope { sender, letter: :unread(title) }
}

export mutation record(user: User, edit db: State, edit tx: Tx, owner: Text, id: Text) {
  claim succeeds == may_read(old db, user.id, owner, id, tx.now)
  claim if succeeds { is_on_record(db, user.id, owner, id) }

  // A first reading is recorded with the note's title, her name for the reader, and the time.
  claim if succeeds and not is_on_record(old db, user.id, owner, id) {
    db.people.row(user.id) is some(reader)
      and db.watches.row(owner) is some(hers)
      and hers.latest is some(latest)
      and brief.reading(db, (owner, latest.round, id, reader.address)) is some(saved)
      and saved_contents(db, owner, id)?.title == saved.title
      and hers.editors.get(reader.address)?.name == saved.reader
      and saved.at == tx.now
  }

  tx.allow_when_full()
  seat = access.seat(db, user, owner)
  title = title_to_read(db, seat, id, tx.now)
    else fail calls.forbidden("That note isn't open to you now.")
  if db.readings.has(seat.reading_key(id)) { return }
  reading = Reading {
    title,
    reader: seat.watch.name_of(seat.address),
    at: tx.now,
    events_before: db.events.count_under((owner, seat.watch.round())),
  }

  db.readings.insert(seat.reading_key(id), Private(owner, reading))
}

fn title_to_read(db: State, seat: access.Seat, id: Str, now: Moment) -> Text? {
  access.open_title(db, seat.owner, try access.note_to_read(db, seat, id, now), now)
}

// The brief's rule, written from the saved rows. It shares no code with what it checks.
spec fn may_read(db: State, user_id: Str, owner: Str, id: Str, now: Moment) -> Bool {
  db.people.row(user_id) is some(reader)
    and db.notes.row((owner, id)) is some(note)
    and note.contents.owner == owner
    and brief.is_editor(db, user_id, owner)
    and note.terms.readers.has(reader.address)
    and brief.is_open(db, owner, note, now)
}

spec fn saved_contents(db: State, owner: Str, id: Str) -> Contents? {
  brief.contents(owner, try db.notes.row((owner, id)))
}

spec fn is_on_record(db: State, user_id: Str, owner: Str, id: Str) -> Bool {
  db.people.row(user_id) is some(reader)
    and db.watches.row(owner)?.latest is some(latest)
    and db.readings.row((owner, latest.round, id, reader.address)) is not none
}
