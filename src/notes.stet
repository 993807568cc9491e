// A correspondent writes her notes.
import calls { Edit, Seen }
import settings { Given }
import server/backend { Tx, User }
import server/private_rows { Private }
import ../share/terms { PickedEditor, PickedTerms, Terms }
import ./access
import ./brief
import ./site_settings { Settings }
import ./state { Contents, Note, State }

pub data Details { contents: Contents, terms: PickedTerms }
pub data OwnNote { key id: Text, details: Details }

// A list leaves out the text, so that it's only on her screen when she asks for it.
pub data Summary { key id: Text, title: Text, terms: Terms, edited_at: Moment }

const max_notes = 50

// They're in the order in which they would open.
export query list(user: User, db: State) -> List<Summary> {
  // Her preview and her warnings go by this, so it has every note, with the terms that it opens on.
  claim if succeeds {
    every id: Text {
      if db.notes.row((user.id, id)) is not none {
        any it in result { it.id == id }
      }
    }
  }

  claim if succeeds {
    every it in result {
      db.notes.row((user.id, it.id)) is some(note)
        and it.terms == note.terms
        and brief.contents(user.id, note)?.title == it.title
    }
  }

  access.own_notes(db, user).map(((id, note)) => summary_of(user, id, note))
}

export query one(user: User, db: State, id: Text) -> OwnNote {
  OwnNote { id, details: details_of(db, user, access.own_note(db, user, id)) }
}

export mutation add(user: User, edit db: State, edit tx: Tx, details: Details) -> Text {
  claim if succeeds {
    is_saved(db, user.id, result, details)
      and not brief.is_overdue(db, user.id, tx.now)
      and db.notes.differs_only_at((old db).notes, (user.id, result))
  }

  access.check_listed(db, user)
  if db.notes.count_under(user.id) >= max_notes {
    fail calls.invalid("You can have up to {max_notes} notes. Delete one first.")
  }

  id = tx.new_id()
  save(edit db, user, id, details, tx.now)
  id
}

export mutation update(
  user: User,
  edit db: State,
  edit tx: Tx,
  id: Text,
  change: Edit<Details>,
) -> Details {
  claim if succeeds {
    is_saved(db, user.id, id, result)
      and not brief.is_overdue(db, user.id, tx.now)
      and db.notes.differs_only_at((old db).notes, (user.id, id))
  }

  // That's all that she typed.
  claim if succeeds {
    every seen: Details {
      every typed: Details {
        if identical(change, Edit.of(seen, typed)) { result == typed }
      }
    }
  }

  // Otherwise each reply would be kept for a day, and enough edits would fill the server.
  tx.mark_response_secret()
  details = change.over(details_of(db, user, access.own_note(db, user, id)))
  save(edit db, user, id, details, tx.now)
  details
}

export mutation delete(user: User, edit db: State, seen: Seen<Summary>) {
  claim if succeeds {
    db.notes.row((user.id, seen.value.id)) is none
      and db.notes.differs_only_at((old db).notes, (user.id, seen.value.id))
  }

  id = seen.value.id
  seen.check_unchanged(summary_of(user, id, access.own_note(db, user, id)))
  db.notes.remove((user.id, id))
}

fn save(edit db: State, user: User, id: Str, details: Details, now: Moment) {
  own = access.own_watch(db, user)
  if own.is_overdue(now) {
    fail calls.invalid(
      "You're overdue, so this note might open at once. Check in, and then save it."
    )
  }

  if details.terms.readers.first_where(it => not own.has_picked(it)) is some(gone) {
    fail calls.invalid(
      "{gone.name} is no longer on your list at {gone.address}. Take them off the note, and choose them again if they've moved."
    )
  }

  by_address = details.terms.by_address()
  readers = by_address.readers
  if readers.is_empty() { fail calls.invalid("Choose at least one reader.") }
  if Set.of(readers).size < readers.size { fail calls.invalid("Name each reader only once.") }

  // An edit that doesn't make a note longer is saved however full the server is.
  room = max(Given<Settings>.get().room_for_notes, db.size_of_notes())
  contents = Private(user.id, details.contents)
  db.notes.put((user.id, id), Note { terms: by_address, contents, edited_at: now })
  if db.size_of_notes() > room {
    fail calls.invalid(
      "This site has no room for new or longer notes, since it keeps the rest for check-ins. Shorten or delete a note, or tell whoever runs it."
    )
  }
}

fn details_of(db: State, user: User, note: Note) -> Details {
  own = access.own_watch(db, user)
  Terms { delay_hours, quorum, readers } = note.terms
  named = readers.map(address => PickedEditor { name: own.name_of(address), address })
  Details {
    contents: access.own(user, note.contents),
    terms: PickedTerms { delay_hours, quorum, readers: named },
  }
}

fn summary_of(user: User, id: Str, note: Note) -> Summary {
  title = access.own(user, note.contents).title
  Summary { id, title, terms: note.terms, edited_at: note.edited_at }
}

// It has what she typed, and its readers are exactly the editors that she picked.
spec fn is_saved(db: State, owner: Str, id: Str, details: Details) -> Bool {
  picked = details.terms
  db.notes.row((owner, id)) is some(note)
    and brief.contents(owner, note) == details.contents
    and (note.terms.delay_hours, note.terms.quorum) == (picked.delay_hours, picked.quorum)
    and note.terms.readers.size == picked.readers.size
    and every i, reader in picked.readers {
      note.terms.readers[i] == reader.address
        and brief.is_as_shown(db, owner, reader.name, reader.address)
    }
}
