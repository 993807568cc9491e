// An editor's desk has the correspondents whom they watch over, and their invitations.
import server/backend { Now, Tx, User }
import ./access { Seat }
import ./alert_mail
import ./alerts
import ./brief
import ./first_alerts
import ./leaving
import ./state { State }
import ./watch { CheckIn, Watch }

pub data Invitation { key owner: Text, name: Text, address: Text }

pub data Heard { editor: Text, at: Moment }

pub data Correspondent {
  key owner: Text,
  name: Text,
  latest: CheckIn?,
  confirmations: Int,
  open_notes: Int,
  contact: Heard?,  // the newest that stands
}

pub data Desk { invitations: List<Invitation>, correspondents: List<Correspondent> }

// Whoever has been overdue longest, or is due soonest, comes first.
export query overview(user: User, db: State, now: Now) -> Desk {
  // It has just the people whose editor they are, and says truly how each one stands.
  claim succeeds and every it in result.correspondents {
    brief.is_editor(db, user.id, it.owner) and is_true_summary(db, it, now)
  }

  claim succeeds and every owner: Text {
    if brief.is_editor(db, user.id, owner) {
      any it in result.correspondents { it.owner == owner }
    }
  }

  // An invitation is an open one of theirs, and says truly who sent it.
  claim succeeds and every it in result.invitations {
    brief.standing(db, user.id, it.owner) == :invited
      and db.people.row(it.owner) is some(sender)
      and it.name == sender.name
      and it.address == sender.address
  }

  invitations = access.correspondents(db, user, :invited).map(owner => {
    person = db.person(owner)
    Invitation { owner, name: person.name, address: person.address }
  })

  owners = access.correspondents(db, user, :accepted)
  var correspondents = owners.map(owner => summary_of(db, access.seat(db, user, owner), now))
  prove every i in 0..owners.size { correspondents[i].owner == owners[i] }
  prove every owner in owners {
    any it in correspondents { it.owner == owner }
  }

  correspondents.sort_by(it => (it.latest is none, it.latest?.deadline else Moment.epoch()))
  Desk { invitations, correspondents }
}

fn summary_of(db: State, seat: Seat, now: Moment) -> Correspondent {
  claim result.owner == seat.owner
  claim if identical(db.watches.row(seat.owner), some(seat.watch)) {
    is_true_summary(db, result, now)
  }

  Correspondent {
    owner: seat.owner,
    name: db.person(seat.owner).name,
    latest: seat.watch.latest,
    confirmations: seat.watch.confirmations.size,
    open_notes: db.notes_of(seat.owner).count(((_, note)) => seat.watch.opens(note.terms, now)),
    contact: seat.watch.newest_contact(now)
      .map(((address, it)) => Heard { editor: seat.watch.name_of(address), at: it.at }),
  }
}

spec fn is_true_summary(db: State, it: Correspondent, now: Moment) -> Bool {
  db.watches.row(it.owner) is some(hers)
    and db.people.row(it.owner)?.name == it.name
    and it.latest == hers.latest
    and (it.contact is none or brief.is_overdue(db, it.owner, now))
    and it.confirmations == hers.confirmations.size
    and it.open_notes
      == db.notes_of(it.owner).count(((_, note)) => brief.is_open(db, it.owner, note, now))
}

export mutation answer(user: User, edit db: State, edit tx: Tx, owner: Text, accepts: Bool) {
  claim succeeds == (brief.standing(old db, user.id, owner) is some(:invited) | some(:accepted))
  claim if succeeds { brief.is_editor(db, user.id, owner) == accepts }

  tx.allow_when_full()
  hers = access.watch_to_answer(db, user, owner)
  address = access.person(db, user).address
  if accepts {
    accept(edit db, edit tx, owner, address, hers)
  } else {
    decline(edit db, edit tx, owner, address, hers)
  }
}

fn accept(edit db: State, edit tx: Tx, owner: Str, address: Str, take hers: Watch) {
  alert_mail.cancel_stepped_down(edit tx, owner, address)
  if hers.standing_of(address) == :invited { first_alerts.owe_to_newcomer(edit db, owner, address) }
  hers.accept(address)
  db.watches.put(owner, hers)
  alerts.after_editor_acts(edit db, edit tx, owner)
}

// For an editor who had accepted, this is stepping down.
fn decline(edit db: State, edit tx: Tx, owner: Str, address: Str, take hers: Watch) {
  had_accepted = hers.standing_of(address) == :accepted
  hers.decline(address)
  leaving.save(edit db, edit tx, owner, address, hers)
  if had_accepted { alert_mail.queue_stepped_down(db, edit tx, owner, address) }
}
