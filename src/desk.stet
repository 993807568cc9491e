// An editor's desk has the correspondents whom they watch over, and their invitations.
import server/backend { Now, Tx, User }
import ./access
import ./history
import ./state { State }
import ./watch { CheckIn }

pub data Invitation { key owner: Text, name: Text, address: Text }

pub data Correspondent {
  key owner: Text,
  name: Text,
  latest: CheckIn?,
  confirmations: Int,
  open_notes: Int,
}

pub data Desk { invitations: List<Invitation>, correspondents: List<Correspondent> }

// Whoever has been overdue longest, or is due soonest, comes first.
export query overview(user: User, db: State, now: Now) -> Desk {
  invitations = access.correspondents(db, user, :invited).map((owner, person) => {
    Invitation { owner, name: person.name, address: person.address }
  })

  var correspondents = List<Correspondent>()
  for owner, person in access.correspondents(db, user, :accepted) {
    hers = access.seat(db, user, owner).watch
    correspondents.push(Correspondent {
      owner,
      name: person.name,
      latest: hers.latest,
      confirmations: hers.confirmations.size,
      open_notes: db.notes_of(owner).count(((_, note)) => hers.opens(note.terms, now)),
    })
  }

  correspondents.sort_by(it => (it.latest is none, it.latest?.deadline else Moment.epoch()))
  Desk { invitations, correspondents }
}

export mutation answer(user: User, edit db: State, edit tx: Tx, owner: Text, accepts: Bool) {
  var hers = access.watch_to_answer(db, user, owner)
  address = access.person(db, user).address
  if not accepts { history.add_departure(edit db, edit tx, owner, address) }
  hers.answer(address, accepts)
  db.watches.put(owner, hers)
}
