// Each correspondent has an alarm, which says when to run a step that queues the emails that are
// due. This file sets that time and runs the step. Who gets each kind of email is in
// first_alerts.stet, opening_alerts.stet, contact_alerts.stet and reminders.stet. Nothing in them
// opens or closes a note, so a step that runs late only delays an email.
//
// A full server's reserve only takes a change of about 2 KB, which three emails would exceed. So a
// call that may need it leaves its emails to the step, `catch_up`, which has no such limit.
import server/saved_state { Tx }
import ./alert_mail { Alert, Outcome }
import ./contact_alerts
import ./first_alerts
import ./opening_alerts
import ./reminders
import ./state { Alarm, State }
import ./watch { CheckIn }

// Call this just after she checks in.
pub fn begin_round(edit db: State, owner: Str, now: Moment) {
  alarm = db.alarm_of(owner)
  owes_all_clear = alarm.is_raised or alarm.false_alarms > 0 or alarm.owes_all_clear
  due = if owes_all_clear { some(now) } else { db.watch_of(owner).latest.map(first_due) }
  db.alarms.put(owner, Alarm { due, owes_all_clear })
}

// Call this if she turns out to be on time, so that missing the deadline alerts everyone afresh.
pub fn start_over(edit db: State, owner: Str) {
  false_alarms = db.alarm_of(owner).false_alarms + 1
  db.alarms.put(owner, Alarm { due: db.watch_of(owner).latest.map(first_due), false_alarms })
}

// She's emailed an hour ahead, unless she has only just set the deadline.
fn first_due(latest: CheckIn) -> Moment {
  if latest.deadline - latest.at > 2h { latest.deadline - 1h } else { latest.deadline }
}

// Gives the time for a step that should run at once in a silence. That's her deadline, which has
// passed for as long as she's overdue. If it were the time now, and the clock were then set back,
// the step would wait for the clock to get there again.
pub fn at_once(latest: CheckIn) -> Moment { latest.deadline }

// This runs when her alarm is due.
pub fn catch_up(edit db: State, edit tx: Tx, owner: Str) {
  hers = db.watch_of(owner)
  latest = hers.latest else panic("only a check-in sets an alarm")
  deadline = latest.deadline
  var alarm = db.alarm_of(owner)
  if replace(edit alarm.owes_all_clear, false) {
    for address in hers.accepted() { alert_mail.queue(db, edit tx, owner, address, :returned) }
  }

  if tx.now < first_due(latest) {
    alarm.due = first_due(latest)
  } else if tx.now < deadline {
    alert_mail.queue(db, edit tx, owner, db.person(owner).address, :due_soon)
    alarm.due = deadline
  } else {
    first_alerts.raise_alarm(db, owner, edit alarm)
    first_alerts.queue_emails(db, edit tx, owner, edit alarm)
    opening_alerts.record(edit db, edit tx, owner, edit alarm)
    opening_alerts.queue_emails(db, edit tx, owner, edit alarm)
    contact_alerts.queue_emails(db, edit tx, owner, edit alarm)
    reminders.queue_emails(db, edit tx, owner, edit alarm, tx.now - deadline)

    var times = db.notes_of(owner).map(((_, note)) => deadline + note.terms.delay())
    if reminders.next_hour((tx.now - deadline) / 1h) is some(hour) {
      times.push(deadline + 1h * hour)
    }

    alarm.due = times.filter(time => time > tx.now).min()
  }

  db.alarms.put(owner, alarm)
}

pub fn catch_up_if_overdue(edit db: State, edit tx: Tx, owner: Str) {
  if db.watch_of(owner).is_overdue(tx.now) { catch_up(edit db, edit tx, owner) }
}

// Call this when an editor does something during a silence. It makes the step due at once.
pub fn after_editor_acts(edit db: State, edit tx: Tx, owner: Str) {
  latest = db.watch_of(owner).latest else return
  if tx.now < latest.deadline { return }
  var alarm = db.alarm_of(owner)

  // This can't wait for the step, or it wouldn't be undone if the clock went back first.
  first_alerts.raise_alarm(db, owner, edit alarm)
  opening_alerts.record(edit db, edit tx, owner, edit alarm, most: 3)
  alarm.due = at_once(latest)
  db.alarms.put(owner, alarm)
}

// This runs when an email has been sent or dropped.
pub fn after_email(edit db: State, edit tx: Tx, alert: Alert, outcome: Outcome) {
  latest = db.watch_of(alert.owner).latest else return
  if not alert.is_current(db) { return }
  if alert.topic is :overdue | :reminder { reminders.resume(edit db, edit tx, alert) }

  has_told_all = outcome.was_sent and outcome.open_ids.size == alert.note_ids.size
  if not has_told_all {
    owe_again(edit db, alert, outcome, latest)
  } else if alert.topic == :missed {
    first_alerts.record_telling_her(edit db, alert.owner)
  }
}

// Whatever it didn't tell is due again, so that the step sends that if it becomes true in this
// silence.
fn owe_again(edit db: State, alert: Alert, outcome: Outcome, latest: CheckIn) {
  var alarm = db.alarm_of(alert.owner)
  match alert.topic {
    :due_soon => {}  // The step goes by the time alone.
    :missed | :overdue => alarm.owed_first_alert.push(alert.to)
    :opened => opening_alerts.owe_again(edit alarm, alert, outcome)
    :contact => alarm.owed_contacts.push((alert.id, alert.to))
    :invited | :returned | :stepped_down | :reminder => return
  }

  alarm.due = if alert.topic == :due_soon { first_due(latest) } else { at_once(latest) }
  db.alarms.put(alert.owner, alarm)
}
