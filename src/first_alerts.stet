// The first email of a silence, which tells her and each editor who has accepted that she's
// overdue. Three fields of her alarm say who has yet to hear.
//
// - `owed_first_alert` has everyone for whom one has yet to be queued. An email that's dropped as
//   untrue puts its address back, and an editor who has left stays in it, in case they return.
// - `reminders.awaiting_first_alert` has each editor from when theirs is queued until it's sent or
//   dropped. It's kept with the reminders because they get none meanwhile.
// - `has_told_her` is set once hers has been sent. Until then, an editor who accepts is owed one
//   too, since hers will say that her editors are being told.
import server/saved_state { Tx }
import ./alert_mail
import ./alerts
import ./state { Alarm, State }

// Only the first call in a silence does anything.
pub fn raise_alarm(db: State, owner: Str, edit alarm: Alarm) {
  if not alarm.is_raised {
    alarm.owed_first_alert = [db.person(owner).address] + db.watch_of(owner).accepted()
  }

  alarm.is_raised = true
}

// Call this when someone accepts an invitation.
pub fn owe_to_newcomer(edit db: State, owner: Str, address: Str) {
  var alarm = db.alarm_of(owner)
  is_on_its_way =
    alarm.owed_first_alert.has(address) or alarm.reminders.awaiting_first_alert.has(address)
  if not alarm.is_raised or alarm.has_told_her or is_on_its_way { return }
  alarm.owed_first_alert.push(address)
  alarm.due = db.watch_of(owner).latest.map(alerts.at_once)
  db.alarms.put(owner, alarm)
}

pub fn queue_emails(db: State, edit tx: Tx, owner: Str, edit alarm: Alarm) {
  (own_address, accepted) = (db.person(owner).address, db.watch_of(owner).accepted())
  for address in replace(edit alarm.owed_first_alert, []) {
    if address == own_address {
      alert_mail.queue(db, edit tx, owner, address, :missed)
    } else if accepted.has(address) {
      alert_mail.queue(db, edit tx, owner, address, :overdue)
      _ = alarm.reminders.awaiting_first_alert.add(address)
    } else {
      alarm.owed_first_alert.push(address)
    }
  }
}

pub fn record_telling_her(edit db: State, owner: Str) {
  db.alarms.put(owner, Alarm { ..db.alarm_of(owner), has_told_her: true })
}
