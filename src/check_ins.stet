// A correspondent checks in, and sets her next deadline.
import calls { Seen }
import server/backend { Now, Tx, User }
import ./access
import ./alerts
import ./history
import ./state { State }
import ./watch { CheckIn, Remark }

pub type Hours = Int where 1 <= it <= 8_760

// The server counts the hours, since a traveler's clock may be wrong.
pub type Due = in_hours(Hours) | at(Moment)

export query latest(user: User, db: State) -> CheckIn? { access.own_watch(db, user).latest }

// The page counts down by this clock, which is the one that deadlines are judged by.
export query server_time(_user: User, now: Now) -> Moment { now }

export mutation check_in(
  user: User,
  edit db: State,
  edit tx: Tx,
  round: Seen<Int>,
  due: Due,
  message: Remark,
) {
  // It only counts from an up-to-date screen, and makes every screen that's open out of date.
  claim if succeeds {
    round.value == (old db).watch_of(user.id).round()
      and db.watch_of(user.id).round() > round.value
      and db.watch_of(user.id).confirmations.size == 0
  }

  deadline = match due {
    :in_hours(hours) => (tx.now + 1h * hours).round_down(1m)
    :at(moment) => moment
  }

  var own = access.own_watch(db, user)
  history.end_silence(edit db, user.id, tx.now)
  own.check_in(round.value, tx.now, deadline, message)
  db.watches.put(user.id, own)
  alerts.begin_round(edit db, edit tx, user.id)
}
