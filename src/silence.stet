// What an editor sees of one correspondent, and what they can do when she goes silent.
import calls { Seen }
import server/backend { Now, Tx, User }
import ./access { Seat }
import ./state { State }
import ./watch { CheckIn, Confirmation, Remark }

pub data Colleague { key address: Text, name: Text, is_you: Bool, confirmation: Confirmation? }

pub data Situation {
  name: Text,
  round: Int,
  latest: CheckIn?,
  is_overdue: Bool,
  editors: List<Colleague>,
}

export query situation(user: User, db: State, now: Now, owner: Text) -> Situation {
  seat = access.seat(db, user, owner)
  Situation {
    name: db.person(owner).name,
    round: seat.watch.round(),
    latest: seat.watch.latest,
    is_overdue: seat.watch.is_overdue(now),
    editors: colleagues(seat),
  }
}

fn colleagues(seat: Seat) -> List<Colleague> {
  var found = List<Colleague>()
  for address, editor in seat.watch.editors {
    if editor.standing != :accepted { continue }
    confirmation = seat.watch.confirmations.get(address)
    found.push(Colleague {
      address,
      name: editor.name,
      is_you: address == seat.address,
      confirmation,
    })
  }

  found.sorted_by(it => it.name.lower_ascii())
}

export mutation confirm(
  user: User,
  edit db: State,
  edit tx: Tx,
  owner: Text,
  round: Seen<Int>,
  tried: Remark,
) {
  seat = access.seat(db, user, owner)
  var hers = seat.watch
  hers.confirm(seat.address, round.value, tx.now, tried)
  db.watches.put(owner, hers)
}

export mutation withdraw(user: User, edit db: State, owner: Text, round: Seen<Int>) {
  seat = access.seat(db, user, owner)
  var hers = seat.watch
  hers.withdraw(seat.address, round.value)
  db.watches.put(owner, hers)
}
