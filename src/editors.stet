// A correspondent chooses her editors. desk.stet has their side.
import calls
import email { Email }
import server/backend { Tx, User }
import ./access
import ./alert_mail
import ./alerts
import ./history
import ./state { Note, State }
import ./validity
import ./watch { Standing, UserName }

pub data ListedEditor { key address: Text, name: UserName, standing: Standing }

export query list(user: User, db: State) -> List<ListedEditor> {
  // Nobody is her editor without being on her list.
  claim succeeds and every address, editor in db.watch_of(user.id).editors {
    result.has(ListedEditor { address, name: editor.name, standing: editor.standing })
  }

  listed = access.own_watch(db, user).editors.map((address, editor) => {
    ListedEditor { address, name: editor.name, standing: editor.standing }
  })

  listed.sorted_by(editor => (editor.name.lower_ascii(), editor.address))
}

// This goes the same way whether or not the address has an account, so it reveals no members.
export mutation invite(user: User, edit db: State, edit tx: Tx, name: UserName, to: Email) {
  // Those who have accepted stay her editors.
  claim if succeeds {
    every other, editor in (old db).watch_of(user.id).editors {
      if editor.standing == :accepted { db.watch_of(user.id).editors.get(other) == editor }
    }
  }

  access.check_listed(db, user)
  address = address_to_invite(db, user, to)
  var own = access.own_watch(db, user)
  own.invite(address, name, tx.now)
  db.watches.put(user.id, own)
  alert_mail.queue(db, edit tx, user.id, address, :invited)
}

fn address_to_invite(db: State, user: User, to: Email) -> Text {
  address = "{to.local_part}@{to.domain}".lower_ascii()
  if address == access.person(db, user).address {
    fail calls.invalid("You can't be your own editor.", field: "to")
  }

  address
}

// `name` and `from` are what her list showed. Returns false if `to` is already their address.
export mutation change_address(
  user: User,
  edit db: State,
  edit tx: Tx,
  name: Text,
  from: Text,
  to: Email,
) -> Bool {
  address = address_to_invite(db, user, to)
  var own = access.own_watch(db, user)
  if not own.change_address(name, from, address, tx.now) { return false }
  access.check_listed(db, user)

  // A false alarm that has yet to be undone may have left them a confirmation or a reminder.
  history.add_departure(edit db, edit tx, user.id, from)
  alerts.drop_reminder(edit db, user.id, from)
  db.watches.put(user.id, own)
  for (id, _) in access.own_notes(db, user) {
    _ = db.notes.update((user.id, id), note => {
      note.terms.readers = note.terms.readers.map(it => if it == from { address } else { it })
    })
  }

  alert_mail.move_departure(db, edit tx, user.id, from, address)
  alert_mail.queue(db, edit tx, user.id, address, :invited)
  true
}

export mutation remove(user: User, edit db: State, edit tx: Tx, address: Text) {
  // She can always remove an editor, even while she's overdue.
  claim succeeds
    and db.watches.row(user.id) is some(hers)
    and not hers.editors.has(address)
    and not hers.confirmations.has(address)

  // Inviting them back doesn't give them any note.
  claim every id: Text {
    if db.notes.row((user.id, id)) is some(note) { not note.terms.readers.has(address) }
  }

  // Her other editors stay, and so do their confirmations.
  claim every other: Text {
    (before, after) = ((old db).watch_of(user.id), db.watch_of(user.id))
    other == address
      or (after.editors.get(other) == before.editors.get(other)
        and after.confirmations.get(other) == before.confirmations.get(other))
  }

  // No note opens sooner, or to anyone new, and none is lost to its other readers.
  claim every id: Text {
    differs_only_by_reader((old db).notes.row((user.id, id)), db.notes.row((user.id, id)), address)
  }

  tx.allow_when_full()
  var own = access.own_watch(db, user)
  history.add_departure(edit db, edit tx, user.id, address)
  alerts.drop_reminder(edit db, user.id, address)
  own.remove_editor(address)
  db.watches.put(user.id, own)
  for (id, _) in access.own_notes(db, user) {
    invariant if validity.has_sound_watches(old db) { validity.has_sound_watches(db) }
    invariant every key: (Text, Text) {
      db.notes.row(key)?.contents == (old db).notes.row(key)?.contents
    }

    _ = db.notes.update((user.id, id), note => note.terms.readers.retain(it => it != address))
  }
}

spec fn differs_only_by_reader(before: Note?, after: Note?, address: Str) -> Bool {
  was = before else return after is none
  after is some(note)
    and identical(note.contents, was.contents)
    and (note.terms.delay_hours, note.terms.quorum) == (was.terms.delay_hours, was.terms.quorum)
    and every other: Text {
      other == address or note.terms.readers.has(other) == was.terms.readers.has(other)
    }
}
