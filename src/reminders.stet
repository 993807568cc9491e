// Reminds her editors that she's still overdue. A reminder time is given in hours after her
// deadline.
import logging
import tasks
import server/rules
import server/saved_state { Tx }
import server/store
import ./alert_mail { Alert }
import ./alerts
import ./brief
import ./state { Alarm, database, State }
import ./watch { Watch }

// ## When, and whom
// These functions are told the time, and touch nothing else.

const last_hour = 30 * 24

// Gives the latest reminder time that has come, or 0 before the first.
pub fn latest_hour(overdue_by: Duration) -> Int {
  claim result == 0 or brief.is_reminder_hour(result)
  claim every hour: Int {
    if brief.is_reminder_hour(hour) {
      (hour <= result) == (hour * 3_600_000_000 <= overdue_by.micros())
    }
  }

  hours = min(overdue_by / 1h, last_hour)
  match hours {
    1..=2 => 1
    3..=5 => 3
    6..=11 => 6
    12..=23 => 12
    else => max(0, hours / 24 * 24)
  }
}

// Gives the first reminder time after this hour.
pub fn next_hour(hour: Int) -> Int? {
  claim if result is some(next) { brief.is_reminder_hour(next) and next > hour }
  claim every later: Int {
    if brief.is_reminder_hour(later) and later > hour { result is some(next) and next <= later }
  }

  if hour < 1 { return 1 }
  if hour < 3 { return 3 }
  if hour < 6 { return 6 }
  if hour < 12 { return 12 }
  if hour < last_hour { hour / 24 * 24 + 24 } else { none }
}

pub data Reminders {
  hour: Int? = none,  // the latest reminder time that has been dealt with
  excused: Set<Text> = Set(),  // the addresses of those who have added an entry or withdrawn since
  awaiting_first_alert: Set<Text> = Set(),  // as first_alerts.stet explains
  // the id of the one reminder that's queued for each, if it's wanted
  queued: Map<Text, Text> = Map(),
}

// This keeps the name that earlier releases saved it under.
pub Reminders is store.Row { awaiting_first_alert as "unalerted" }

// Deals with the reminder times that have come, and gives the addresses to remind. That's once
// each, however many were missed. The first call gives none, since it goes with the first alert.
pub fn Reminders.advance(edit self, hers: Watch, overdue_by: Duration) -> List<Text> {
  claim @hour == latest_hour(overdue_by)

  // Nobody is reminded but an editor who hasn't confirmed, at a new reminder time, and never while
  // an earlier email is held up.
  claim every address in result {
    hers.editors.get(address)?.standing == :accepted
      and not hers.confirmations.has(address)
      and not (old @awaiting_first_alert).has(address)
      and not (old @queued).has(address)
      and old @hour is some(previous)
      and previous < latest_hour(overdue_by)
  }

  // No editor who has done nothing is left out, unless an email to them is held up.
  claim if old @hour is some(previous) and previous < latest_hour(overdue_by) {
    every address, editor in hers.editors {
      editor.standing != :accepted
        or hers.confirmations.has(address)
        or (old @excused).has(address)
        or (old @awaiting_first_alert).has(address)
        or (old @queued).has(address)
        or result.has(address)
    }
  }

  hour = latest_hour(overdue_by)
  previous = replace(edit @hour, hour) else hour
  if hour <= previous { return [] }

  // What they did only excuses them from the reminder that came next.
  if next_hour(previous) != hour { @excused = Set() }
  excused = replace(edit @excused, Set())
  hers.accepted().filter(address => {
    is_held_up = @awaiting_first_alert.has(address) or @queued.has(address)
    not (hers.confirmations.has(address) or excused.has(address) or is_held_up)
  })
}

// ## Queuing and canceling them

pub fn queue_emails(db: State, edit tx: Tx, owner: Str, edit alarm: Alarm, overdue_by: Duration) {
  for address in alarm.reminders.advance(db.watch_of(owner), overdue_by) {
    id = tx.new_id()
    alarm.reminders.queued[address] = id
    alert_mail.queue(db, edit tx, owner, address, :reminder, id: id)
  }
}

// If a reminder to them is held up, it's never sent, whatever they do next.
pub fn cancel(edit db: State, owner: Str, address: Str) {
  _ = db.alarms.update(owner, alarm => { _ = alarm.reminders.queued.swap_remove(address) })
}

// Call this when an editor has added an entry or withdrawn, so that they skip the next reminder.
pub fn excuse(edit db: State, edit tx: Tx, owner: Str, address: Str) {
  deadline = db.watch_of(owner).latest?.deadline else return
  var alarm = db.alarm_of(owner)

  // A reminder time may have come whose step hasn't run yet.
  if tx.now >= deadline {
    queue_emails(db, edit tx, owner, edit alarm, tx.now - deadline)
  }

  _ = alarm.reminders.excused.add(address)
  db.alarms.put(owner, alarm)
  cancel(edit db, owner, address)
}

// Call this when an editor's first alert or reminder has been sent or dropped. They got no new
// reminder while it was queued, so it stands for those that were missed.
pub fn resume(edit db: State, edit tx: Tx, alert: Alert) {
  // After a restart, it may go out before the step for those times has run.
  alerts.catch_up_if_overdue(edit db, edit tx, alert.owner)
  if alert.topic == :overdue {
    _ = db.alarms.update(alert.owner, alarm => {
      _ = alarm.reminders.awaiting_first_alert.swap_remove(alert.to)
    })
  } else if db.alarm_of(alert.owner).reminders.queued.get(alert.to) == alert.id {
    cancel(edit db, alert.owner, alert.to)
  }
}

// ## Keeping them on schedule

// Looks each minute, by the steady clock, for a silence whose step won't come at the next reminder
// time. That's so after the clock was set back within it, or if an earlier release began it.
pub fn keep_on_schedule() {
  loop {
    for owner in owners_off_schedule(database.state(), Clock.now()) {
      database.change(
        rules.no_caller(),
        (db, tx) => alerts.catch_up_if_overdue(edit db, edit tx, owner),
      ) catch e {
        logging.warn("reminders couldn't be scheduled, and will be tried again: {e}")
      }
    }

    if tasks.sleep(1m) is not :woke { return }
  }
}

fn owners_off_schedule(db: State, now: Moment) -> List<Text> {
  db.alarms.all().keys().filter(owner => {
    alarm = db.alarm_of(owner)
    alarm.is_raised
      and db.watch_of(owner).latest is some(latest)
      and now >= latest.deadline
      and alarm.reminders.hour != latest_hour(now - latest.deadline)
  })
}
