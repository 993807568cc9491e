// A correspondent checks in, and sets her next deadline.
import calls { Seen }
import server/backend { Now, Tx, User }
import ./access
import ./alerts
import ./brief
import ./history
import ./mail_settings
import ./state { Silence, State }
import ./watch { CheckIn, Remark }

pub type Hours = Int where 1 <= it <= 8_760

// The server counts the hours, since a traveler's clock may be wrong.
pub type Due = in_hours(Hours) | at(Moment)

export query latest(user: User, db: State) -> CheckIn? {
  claim succeeds and result == db.watches.row(user.id)?.latest

  access.own_watch(db, user).latest
}

// The page counts down by this clock, which is the one that deadlines are judged by.
export query server_time(_user: User, now: Now) -> Moment { now }

// This goes by the settings, and not by whether the relay is answering.
export query can_send_alerts(_user: User) -> Bool {
  _ = mail_settings.read() catch _ { return false }
  true
}

export mutation check_in(
  user: User,
  edit db: State,
  edit tx: Tx,
  round: Seen<Int>,
  due: Due,
  message: Remark,
) {
  // It only counts from an up-to-date screen, and makes every screen that's open out of date.
  claim if succeeds {
    round.value == (old db).watch_of(user.id).round()
      and db.watch_of(user.id).round() > round.value
      and db.watch_of(user.id).confirmations.size == 0
      and db.watch_of(user.id).times_confirmed.size == 0
  }

  // From such a screen, she's only refused a deadline that has passed or is over a year away.
  spec chosen = chosen_micros(due, (old tx).now)
  claim succeeds
    == (round.value == ((old db).watches.row(user.id)?.latest?.round else 0)
      and 0 < chosen - tx.now.micros() <= 365 * 24 * 3_600_000_000)

  // What's saved is the deadline that she chose, with her message.
  claim if succeeds {
    db.watches.row(user.id)?.latest is some(saved)
      and saved.deadline.micros() == chosen
      and saved.message == message
      and saved.at == tx.now
  }

  // She keeps her editors and her notes.
  claim if succeeds {
    identical(db.watch_of(user.id).editors, (old db).watch_of(user.id).editors)
      and identical(db.notes, (old db).notes)
  }

  // If it ends a silence, her history keeps that. Otherwise nothing is added for that round.
  claim if succeeds and (old db).watches.row(user.id)?.latest is some(previous) {
    db.silences.row((user.id, previous.round))
      == if brief.is_silent(old db, user.id, tx.now) {
        Silence { began: previous.deadline, ended: tx.now }
      } else {
        (old db).silences.row((user.id, previous.round))
      }
  }

  deadline = match due {
    :in_hours(hours) => (tx.now + 1h * hours).round_down(1m)
    :at(moment) => moment
  }

  tx.allow_when_full()  // Otherwise strangers' notes could use up the room, and keep hers open.
  var own = access.own_watch(db, user)
  history.end_silence(edit db, user.id, tx.now)
  own.check_in(round.value, tx.now, deadline, message)
  db.watches.put(user.id, own)
  alerts.begin_round(edit db, user.id, tx.now)
}

// The deadline that she asked for. A wait is counted from the start of the current minute.
spec fn chosen_micros(due: Due, now: Moment) -> Int {
  match due {
    :in_hours(hours) => now.micros() - now.micros().floor_mod(60_000_000) + hours * 3_600_000_000
    :at(moment) => moment.micros()
  }
}
