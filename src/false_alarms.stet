// Undoes a silence that the server's clock began by running fast, once the clock is put right.
import logging
import tasks
import server/rules
import server/saved_state { Tx }
import ./alerts
import ./brief
import ./history
import ./reminders { Reminders }
import ./state { database, State }

// A step can't be scheduled for the clock's going back, so this looks each minute, by the steady
// clock, until the server stops.
pub fn keep_undoing() {
  loop {
    for owner in owners(database.state(), Clock.now()) {
      database.change(rules.no_caller(), (db, tx) => undo(edit db, edit tx, owner)) catch e {
        logging.warn("a false alarm couldn't be undone, and will be tried again: {e}")
      }
    }

    if tasks.sleep(1m) is not :woke { return }
  }
}

fn owners(db: State, now: Moment) -> List<Text> {
  db.alarms.all().keys().filter(owner => is_false_alarm(db, owner, now))
}

fn is_false_alarm(db: State, owner: Str, now: Moment) -> Bool {
  db.alarm_of(owner).is_raised and not db.watch_of(owner).is_overdue(now)
}

fn undo(edit db: State, edit tx: Tx, owner: Str) {
  // Nothing is left of it to open a note, or to hold back an email.
  claim if (old db).alarms.row(owner)?.is_raised == true
      and not brief.is_overdue(old db, owner, tx.now) {
    db.watch_of(owner).confirmations.size == 0
      and db.watch_of(owner).contacts.size == 0
      and db.alarms.row(owner) is some(alarm)
      and not alarm.is_raised
      and alarm.emailed_openings.is_empty()
      and identical(alarm.reminders, Reminders {})
  }

  if not is_false_alarm(db, owner, tx.now) { return }
  tx.allow_when_full()
  if db.watch_of(owner).confirmations.size > 0 { history.add(edit db, edit tx, owner, :cleared) }
  _ = db.watches.update(owner, hers => {
    hers.confirmations = Map()
    hers.contacts = Map()
  })

  alerts.start_over(edit db, owner)
}
