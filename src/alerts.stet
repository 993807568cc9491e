// Decides when to tell people of a deadline, a silence, a contact or an open note. Nothing here
// opens or closes a note, so a step that runs late only delays an email.
//
// A full server's reserve only takes a change of about 2 KB, which three emails would exceed. So a
// call that may need it leaves its emails to the step, `catch_up`, which has no such limit.
import server/saved_state { Tx }
import ./access
import ./alert_mail { Alert, Outcome }
import ./first_alerts
import ./history
import ./reminders
import ./state { Alarm, State }
import ./watch { CheckIn }

// Call this just after she checks in.
pub fn begin_round(edit db: State, owner: Str, now: Moment) {
  alarm = db.alarm_of(owner)
  owes_all_clear = alarm.is_raised or alarm.false_alarms > 0 or alarm.owes_all_clear
  due = if owes_all_clear { some(now) } else { db.watch_of(owner).latest.map(first_due) }
  db.alarms.put(owner, Alarm { due, owes_all_clear })
}

// Call this if she turns out to be on time, so that missing the deadline alerts everyone afresh.
pub fn start_over(edit db: State, owner: Str) {
  false_alarms = db.alarm_of(owner).false_alarms + 1
  db.alarms.put(owner, Alarm { due: db.watch_of(owner).latest.map(first_due), false_alarms })
}

// She's emailed an hour ahead, unless she has only just set the deadline.
fn first_due(latest: CheckIn) -> Moment {
  if latest.deadline - latest.at > 2h { latest.deadline - 1h } else { latest.deadline }
}

// Gives the time for a step that should run at once in a silence. That's her deadline, which has
// passed for as long as she's overdue. If it were the time now, and the clock were then set back,
// the step would wait for the clock to get there again.
pub fn at_once(latest: CheckIn) -> Moment { latest.deadline }

// This runs when her alarm is due.
pub fn catch_up(edit db: State, edit tx: Tx, owner: Str) {
  hers = db.watch_of(owner)
  latest = hers.latest else panic("only a check-in sets an alarm")
  deadline = latest.deadline
  var alarm = db.alarm_of(owner)
  if replace(edit alarm.owes_all_clear, false) {
    for address in hers.accepted() { alert_mail.queue(db, edit tx, owner, address, :returned) }
  }

  if tx.now < first_due(latest) {
    alarm.due = first_due(latest)
  } else if tx.now < deadline {
    alert_mail.queue(db, edit tx, owner, db.person(owner).address, :due_soon)
    alarm.due = deadline
  } else {
    first_alerts.raise_alarm(db, owner, edit alarm)
    first_alerts.queue_emails(db, edit tx, owner, edit alarm)
    record_openings(edit db, edit tx, owner, edit alarm)
    announce_openings(db, edit tx, owner, edit alarm)
    announce_contacts(db, edit tx, owner, edit alarm)
    reminders.queue_emails(db, edit tx, owner, edit alarm, tx.now - deadline)

    var times = db.notes_of(owner).map(((_, note)) => deadline + note.terms.delay())
    if reminders.next_hour((tx.now - deadline) / 1h) is some(hour) {
      times.push(deadline + 1h * hour)
    }

    alarm.due = times.filter(time => time > tx.now).min()
  }

  db.alarms.put(owner, alarm)
}

// Call this when an editor does something during a silence. It makes the step due at once.
pub fn stir(edit db: State, edit tx: Tx, owner: Str) {
  latest = db.watch_of(owner).latest else return
  if tx.now < latest.deadline { return }
  var alarm = db.alarm_of(owner)

  // This can't wait for the step, or it wouldn't be undone if the clock went back first.
  first_alerts.raise_alarm(db, owner, edit alarm)
  record_openings(edit db, edit tx, owner, edit alarm, most: 3)
  alarm.due = at_once(latest)
  db.alarms.put(owner, alarm)
}

pub fn catch_up_if_overdue(edit db: State, edit tx: Tx, owner: Str) {
  if db.watch_of(owner).is_overdue(tx.now) { catch_up(edit db, edit tx, owner) }
}

// Puts the notes that have just opened in her history. Any beyond `most` are left for the step.
fn record_openings(edit db: State, edit tx: Tx, owner: Str, edit alarm: Alarm, most: Int? = none) {
  before = alarm.announced.size
  for (id, note) in db.notes_of(owner) {
    if most == alarm.announced.size - before { return }
    if alarm.announced.has(id) { continue }
    title = access.open_title(db, owner, note, tx.now) else continue
    alarm.announced.push(id)
    history.add(edit db, edit tx, owner, :opened(title))
  }
}

// A reader gets one email, however many notes have just opened to them.
fn announce_openings(db: State, edit tx: Tx, owner: Str, edit alarm: Alarm) {
  hers = db.watch_of(owner)
  accepted = hers.accepted()
  var news = Map<Text, List<Text>>()
  for (id, note) in db.notes_of(owner) {
    if not hers.opens(note.terms, tx.now) { continue }
    for address in note.terms.readers {
      if not accepted.has(address) or alarm.told.has((id, address)) { continue }
      alarm.told.push((id, address))
      news.get_or_insert(address, []).push(id)
    }
  }

  for address, ids in news {
    alert_mail.queue(db, edit tx, owner, address, :opened, note_ids: ids)
  }
}

// Call this when an editor adds a contact. The next `catch_up` emails the others.
pub fn owe_contact(edit db: State, owner: Str, author: Str, id: Str) {
  var alarm = db.alarm_of(owner)
  for address in db.watch_of(owner).accepted() {
    if address != author { alarm.owed_contacts.push((id, address)) }
  }

  db.alarms.put(owner, alarm)
}

fn announce_contacts(db: State, edit tx: Tx, owner: Str, edit alarm: Alarm) {
  hers = db.watch_of(owner)
  for (id, address) in replace(edit alarm.owed_contacts, []) {
    if not hers.has_contact(id) { continue }
    if hers.standing_of(address) == :accepted {
      alert_mail.queue(db, edit tx, owner, address, :contact, id: id)
    } else {
      alarm.owed_contacts.push((id, address))
    }
  }
}

// This runs when an email has been sent or dropped. Whatever it didn't tell is due again, so that
// `catch_up` sends that if it becomes true in this silence.
pub fn take_back(edit db: State, edit tx: Tx, alert: Alert, outcome: Outcome) {
  latest = db.watch_of(alert.owner).latest else return
  if not alert.is_current(db) { return }
  if alert.topic is :overdue | :reminder { reminders.resume(edit db, edit tx, alert) }

  var alarm = db.alarm_of(alert.owner)
  match alert.topic {
    :due_soon if not outcome.was_sent => alarm.due = first_due(latest)
    :missed | :overdue if not outcome.was_sent => {
      alarm.owed_first_alert.push(alert.to)
      alarm.due = at_once(latest)
    }
    :missed => alarm.has_told_her = true
    :opened if outcome.open_ids.size != alert.note_ids.size or not outcome.was_sent => {
      alarm.told.retain(
        ((id, to)) => to != alert.to or not alert.is_about(id) or outcome.open_ids.has(id)
      )
      alarm.due = at_once(latest)
    }
    :contact if not outcome.was_sent => {
      alarm.owed_contacts.push((alert.id, alert.to))
      alarm.due = at_once(latest)
    }
    else => return
  }

  db.alarms.put(alert.owner, alarm)
}
