// A correspondent chooses her editors. desk.stet has their side.
//
// `change_address` and `remove` take a PickedEditor as two parameters. Nesting them would change
// the calls, and the server would refuse those from a tab that's been open since before a deploy.
import calls
import email { Email }
import server/backend { Tx, User }
import ../share/terms { PickedEditor, Terms }
import ./access
import ./alert_mail
import ./brief
import ./leaving
import ./state { Note, State }
import ./watch { Standing, UserName, Watch }

pub data ListedEditor { key address: Text, name: UserName, standing: Standing }

export query list(user: User, db: State) -> List<ListedEditor> {
  // Nobody is her editor without being on her list.
  claim succeeds and every address, editor in db.watch_of(user.id).editors {
    result.has(ListedEditor { address, name: editor.name, standing: editor.standing })
  }

  listed = access.own_watch(db, user).editors.map((address, editor) => {
    ListedEditor { address, name: editor.name, standing: editor.standing }
  })

  listed.sorted_by(editor => (editor.name.lower_ascii(), editor.address))
}

// This goes the same way whether or not the address has an account, so it reveals no members.
export mutation invite(user: User, edit db: State, edit tx: Tx, name: UserName, to: Email) {
  // Those who have accepted stay her editors.
  claim if succeeds {
    every other, editor in (old db).watch_of(user.id).editors {
      if editor.standing == :accepted { db.watch_of(user.id).editors.get(other) == editor }
    }
  }

  access.check_listed(db, user)
  address = address_to_invite(db, user, to)
  var own = access.own_watch(db, user)
  own.invite(address, name, tx.now)
  db.watches.put(user.id, own)
  alert_mail.queue(db, edit tx, user.id, address, :invited)
}

fn address_to_invite(db: State, user: User, to: Email) -> Text {
  claim if succeeds { identical(result, lower_case(to)) }

  address = "{to.local_part}@{to.domain}".lower_ascii()
  if address == access.person(db, user).address {
    fail calls.invalid("You can't be your own editor.", field: "to")
  }

  address
}

spec fn lower_case(to: Email) -> Text { "{to.local_part}@{to.domain}".lower_ascii() }

// `name` and `from` are the editor that she picked. Returns false if `to` is already their address.
export mutation change_address(
  user: User,
  edit db: State,
  edit tx: Tx,
  name: Text,
  from: Text,
  to: Email,
) -> Bool {
  spec wanted = lower_case(to)
  spec before = (old db).watches.row(user.id) else Watch {}

  // It only works while she's on time, on the editor that she saw, and for an address that's free.
  claim if succeeds {
    not brief.is_overdue(old db, user.id, (old tx).now)
      and before.editors.get(from)?.name == name
      and (old db).people.row(user.id)?.address != wanted
      and (wanted == from or not before.editors.has(wanted))
  }

  // A refusal changes nothing, and nor does the address that they already have.
  claim if succeeds { result == (wanted != from) }
  claim if fails or wanted == from { identical(db, old db) }

  // They keep their name and their place, but have to accept. The old address is off her list.
  claim if succeeds and result {
    db.watches.row(user.id) is some(after)
      and after.editors.get(wanted) is some(moved)
      and moved.name == name
      and moved.standing == :invited
      and not after.editors.has(from)
      and not after.confirmations.has(from)
      and after.editors.size == before.editors.size
  }

  // Her deadline and her other editors stay, and so do their confirmations.
  claim if succeeds {
    db.watches.row(user.id) is some(after) and after.latest == before.latest and every other: Text {
      other == from
        or other == wanted
        or (after.editors.get(other) == before.editors.get(other)
          and after.confirmations.get(other) == before.confirmations.get(other))
    }
  }

  // Each note has the new address in the old one's place, and is otherwise the same.
  claim if succeeds and result {
    every id: Text {
      is_readdressed((old db).notes.row((user.id, id)), db.notes.row((user.id, id)), from, wanted)
    }
  }

  // They lose no note and gain none, and the old address keeps none.
  claim if succeeds and result and brief.readers_are_listed(old db) {
    every id: Text {
      if db.notes.row((user.id, id)) is some(note) {
        (old db).notes.row((user.id, id)) is some(was)
          and note.terms.readers.has(wanted) == was.terms.readers.has(from)
          and not note.terms.readers.has(from)
      }
    }
  }

  address = address_to_invite(db, user, to)
  var own = access.own_watch(db, user)
  picked = PickedEditor { name, address: from }
  if not own.change_address(picked, address, tx.now) { return false }
  access.check_listed(db, user)

  // A false alarm that has yet to be undone may have left them a confirmation or a reminder.
  leaving.save(edit db, edit tx, user.id, from, own)
  readdress_notes(edit db, user, from, address)
  alert_mail.move_stepped_down(db, edit tx, user.id, from, address)
  alert_mail.queue(db, edit tx, user.id, address, :invited)
  true
}

fn readdress_notes(edit db: State, user: User, from: Str, to: Str) {
  claim identical(db, State { ..old db, notes: db.notes })
  claim every key: (Text, Text) {
    (was, now) = ((old db).notes.row(key), db.notes.row(key))
    if key.0 == user.id { is_readdressed(was, now, from, to) } else { identical(now, was) }
  }

  claim every id: Text {
    if db.notes.row((user.id, id)) is some(note) {
      (old db).notes.row((user.id, id)) is some(was)
        and note.terms.readers.has(to) == (was.terms.readers.has(from) or was.terms.readers.has(to))
        and (from == to or not note.terms.readers.has(from))
    }
  }

  notes = access.own_notes(db, user)
  for at, (id, note) in notes {
    invariant identical(db, State { ..old db, notes: db.notes })
    invariant every key: (Text, Text) {
      (was, now) = ((old db).notes.row(key), db.notes.row(key))
      is_done = key.0 == user.id and any i in 0..at { notes[i].0 == key.1 }
      if is_done { is_readdressed(was, now, from, to) } else { identical(now, was) }
    }

    readers = note.terms.readers.map(it => if it == from { Text(to) } else { it })
    db.notes.put((user.id, id), Note { ..note, terms: Terms { ..note.terms, readers } })
  }
}

spec fn is_readdressed(before: Note?, after: Note?, from: Str, to: Str) -> Bool {
  was = before else return after is none
  after is some(note)
    and identical(note.contents, was.contents)
    and note.edited_at == was.edited_at
    and (note.terms.delay_hours, note.terms.quorum) == (was.terms.delay_hours, was.terms.quorum)
    and note.terms.readers.size == was.terms.readers.size
    and every i in 0..was.terms.readers.size {
      note.terms.readers[i] == if was.terms.readers[i] == from { to } else { was.terms.readers[i] }
    }
}

// `name` and `address` are the editor that she picked.
export mutation remove(user: User, edit db: State, edit tx: Tx, name: Text, address: Text) {
  // She can remove the editor that she picked, even while she's overdue, and nobody in their place.
  claim succeeds == brief.is_as_shown(old db, user.id, name, address)
  claim if fails { identical(db, old db) }
  claim if succeeds {
    db.watches.row(user.id) is some(hers)
      and not hers.editors.has(address)
      and not hers.confirmations.has(address)
  }

  // Inviting them back doesn't give them any note.
  claim if succeeds {
    every id: Text {
      if db.notes.row((user.id, id)) is some(note) { not note.terms.readers.has(address) }
    }
  }

  // Her other editors stay, and so do their confirmations.
  claim every other: Text {
    (before, after) = ((old db).watch_of(user.id), db.watch_of(user.id))
    other == address
      or (after.editors.get(other) == before.editors.get(other)
        and after.confirmations.get(other) == before.confirmations.get(other))
  }

  // Nobody else's list or notes change.
  claim every owner: Text {
    owner == user.id
      or (identical(db.watches.row(owner), (old db).watches.row(owner)) and every id: Text {
        identical(db.notes.row((owner, id)), (old db).notes.row((owner, id)))
      })
  }

  // No note opens sooner, or to anyone new, and none is lost to its other readers.
  claim every id: Text {
    differs_only_by_reader((old db).notes.row((user.id, id)), db.notes.row((user.id, id)), address)
  }

  tx.allow_when_full()
  var own = access.own_watch(db, user)
  if not own.has_picked(PickedEditor { name, address }) {
    fail calls.not_found(
      "{name} wasn't removed, since they're no longer on your list at {address}. Look at your editors again."
    )
  }

  own.remove_editor(address)
  leaving.save(edit db, edit tx, user.id, address, own)
  take_off_notes(edit db, user, address)
}

fn take_off_notes(edit db: State, user: User, address: Str) {
  claim identical(db, State { ..old db, notes: db.notes })
  claim every key: (Text, Text) {
    (was, now) = ((old db).notes.row(key), db.notes.row(key))
    if key.0 == user.id { differs_only_by_reader(was, now, address) } else { identical(now, was) }
  }

  claim every id: Text {
    if db.notes.row((user.id, id)) is some(note) { not note.terms.readers.has(address) }
  }

  for (id, _) in access.own_notes(db, user) {
    invariant identical(db, State { ..old db, notes: db.notes })
    invariant every key: (Text, Text) {
      (was, now) = ((old db).notes.row(key), db.notes.row(key))
      if key.0 == user.id { differs_only_by_reader(was, now, address) } else { identical(now, was) }
    }

    _ = db.notes.update((user.id, id), note => note.terms.readers.retain(it => it != address))
  }
}

spec fn differs_only_by_reader(before: Note?, after: Note?, address: Str) -> Bool {
  was = before else return after is none
  after is some(note)
    and identical(note.contents, was.contents)
    and (note.terms.delay_hours, note.terms.quorum) == (was.terms.delay_hours, was.terms.quorum)
    and every other: Text {
      other == address or note.terms.readers.has(other) == was.terms.readers.has(other)
    }
}
