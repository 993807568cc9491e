// The emails about a correspondent. Each is made of fixed words, her name and a link, so none can
// carry anything from a note or an entry.
import error
import json { Json }
import logging
import smtp
import server/jobs
import server/mail
import server/private_rows
import server/saved_state { Tx }
import ./alerts
import ./brief
import ./mail_settings { Mailer }
import ./state { database, State }

pub type Topic =
  | invited
  | due_soon
  | missed
  | overdue
  | opened
  | returned
  | stepped_down
  | contact
  | reminder

pub Topic is Json

pub data Alert {
  owner: Text,
  round: Int,
  to: Text,
  topic: Topic,
  false_alarms: Int = 0,
  note_ids: List<Text> = [],  // those that have just opened to them
  leaver: Text = "",          // the address of the editor who has stepped down
  id: Text = "",              // of the contact or the reminder
}

pub Alert is Json { is_saved = true }

// An earlier release didn't say which notes had opened.
pub fn Alert.is_about(self, id: Str) -> Bool { @note_ids.is_empty() or @note_ids.has(id) }

// She hasn't checked in since it was queued, and it isn't left from a false alarm.
pub fn Alert.is_current(self, db: State) -> Bool {
  @round == db.watch_of(@owner).round() and @false_alarms == db.alarm_of(@owner).false_alarms
}

// `open_ids` has those of its notes that were open as it went.
pub data Outcome { was_sent: Bool, open_ids: List<Text> = [] }

data Alerts {}

Alerts is jobs.Queue {
  name = "alerts"
  Value = Alert
}

const max_invitation_tries = 300  // That takes about two days.

pub fn queue(
  db: State,
  edit tx: Tx,
  owner: Str,
  to: Str,
  topic: Topic,
  note_ids: [Text] = [],
  id: Str = "",
) {
  (round, false_alarms) = (db.watch_of(owner).round(), db.alarm_of(owner).false_alarms)
  Alerts {}.add(edit tx, owner, Alert { owner, round, to, topic, false_alarms, note_ids, id })
}

// Tells her that one of her editors has stepped down.
pub fn queue_stepped_down(db: State, edit tx: Tx, owner: Str, leaver: Str) {
  (round, to) = (db.watch_of(owner).round(), db.person(owner).address)
  alert = Alert { owner, round, to, topic: :stepped_down, leaver }
  Alerts {}.add(edit tx, stepped_down_group(owner, leaver), alert)
}

// Once they've accepted again it stays untrue, even if they then leave once more.
pub fn cancel_stepped_down(edit tx: Tx, owner: Str, leaver: Str) {
  Alerts {}.remove_for(edit tx, stepped_down_group(owner, leaver))
}

// Call this when their address changes, so that it's their accepting at the new one that counts.
pub fn move_stepped_down(db: State, edit tx: Tx, owner: Str, from: Str, to: Str) {
  if Alerts {}.count_for(tx, stepped_down_group(owner, from)) == 0 { return }
  cancel_stepped_down(edit tx, owner, from)
  queue_stepped_down(db, edit tx, owner, to)
}

// The queue removes jobs by their owner, so this one can't share hers.
fn stepped_down_group(owner: Str, leaver: Str) -> Text { "{owner} {leaver}" }

// Sends the emails until the server stops.
pub fn send_queued() {
  (mailer, site_url) = mail_settings.read() catch e {
    logging.warn("nobody is told of a missed check-in, since mail can't be sent: {e}")
    return
  }

  // A full mailbox can look like a bad address, so even a refused email is tried while it's true.
  options = jobs.Options { give_up: :not_ever }
  Alerts {}.run(
    database,
    :one_peer,
    job => send(mailer, site_url, job),
    alerts.after_email,
    options: options,
  )
}

fn send(mailer: Mailer, site_url: Href, job: jobs.Job<Alert>) -> Outcome {
  claim never uses private_rows.read_as

  alert = job.value
  if not is_still_true(database.state(), alert, Clock.now()) { return Outcome { was_sent: false } }

  // Only an invitation goes to an address that nobody has confirmed, which may be mistyped.
  if alert.topic == :invited and job.earlier_tries >= max_invitation_tries {
    return Outcome { was_sent: false }
  }

  (subject, text) = words(database.state(), alert, Clock.now())
  address =
    smtp.Address.parse_international(alert.to) else fail jobs.give_up(error.other("bad address"))
  message = smtp.Mail {
    sender: smtp.Mailbox { name: "Missed Check-In", address: mailer.sender },
    to: [smtp.Mailbox { name: "", address }],
    subject,
    text: "{subject}.\n\n{text}\n\n{link(site_url, alert)}\n",
  }

  // The relay may be slow, so this looks again at the last moment when the email can be stopped.
  var open_ids = List<Text>()
  verdict = mail.try_send_smtp_if(mailer.relay, job.idempotency_key, message, confirm: () => {
    (db, now) = (database.state(), Clock.now())
    if alert.topic == :opened { open_ids = open_notes(db, alert, now) }
    is_still_true(db, alert, now) and words(db, alert, now) == (subject, text)
  })

  jobs.require_sent(verdict)
  Outcome { was_sent: true, open_ids }
}

// An email that the relay has held up mustn't raise a false alarm, or give a false all-clear.
fn is_still_true(db: State, alert: Alert, now: Moment) -> Bool {
  claim if result { says_what_is_so(db, alert, now) }

  hers = db.watch_of(alert.owner)
  (standing, is_overdue) = (hers.standing_of(alert.to), hers.is_overdue(now))
  match alert.topic {
    :invited => standing == :invited
    :due_soon => alert.is_current(db) and not is_overdue and hers.is_overdue(now + 1h)
    :missed => alert.is_current(db) and is_overdue
    :overdue => standing == :accepted and alert.is_current(db) and is_overdue
    :reminder => standing == :accepted
      and is_overdue
      and db.alarm_of(alert.owner).reminders.queued.get(alert.to) == alert.id
    :opened =>
      standing == :accepted and alert.is_current(db) and not open_notes(db, alert, now).is_empty()
    :returned => standing == :accepted and not is_overdue
    :stepped_down => hers.standing_of(alert.leaver) != :accepted
    :contact => standing == :accepted and is_overdue and hers.has_contact(alert.id)
  }
}

// Gives the ids of its notes that are open, and name its reader.
fn open_notes(db: State, alert: Alert, now: Moment) -> List<Text> {
  hers = db.watch_of(alert.owner)
  open = db.notes_of(alert.owner).filter(((id, note)) => {
    alert.is_about(id) and note.terms.readers.has(alert.to) and hers.opens(note.terms, now)
  })

  open.map(((id, _)) => id)
}

// A reminder says so if a note is waiting only for confirmations.
fn should_say_waiting(db: State, alert: Alert, now: Moment) -> Bool {
  claim result
    == (alert.topic == :reminder
      and any id: Text { brief.lacks_only_confirmations(db, alert.owner, id, now) })

  if alert.topic != :reminder { return false }
  hers = db.watch_of(alert.owner)
  latest = hers.latest else return false
  db.notes_of(alert.owner).any(((_, note)) => {
    now - latest.deadline >= note.terms.delay() and not hers.opens(note.terms, now)
  })
}

// What someone who gets this email will believe.
spec fn says_what_is_so(db: State, alert: Alert, now: Moment) -> Bool {
  (owner, hers) = (alert.owner, db.watches.row(alert.owner))
  match alert.topic {
    :invited => hers?.editors.get(alert.to)?.standing == :invited
    :due_soon =>
      hers?.latest is some(latest) and 0 < latest.deadline.micros() - now.micros() <= 3_600_000_000
    :missed | :overdue => brief.is_overdue(db, owner, now)
    :reminder =>
      brief.is_overdue(db, owner, now) and hers?.editors.get(alert.to)?.standing == :accepted
    :opened => any id: Text { brief.is_open_to(db, owner, id, alert.to, now) }
    :returned => not brief.is_overdue(db, owner, now)
    :stepped_down => hers?.editors.get(alert.leaver)?.standing != :accepted
    :contact => brief.is_overdue(db, owner, now)
      and hers is some(watch)
      and watch.editors.get(alert.to)?.standing == :accepted
      and any _, contact in watch.contacts { contact.id == alert.id }
  }
}

// Gives its subject and its text, as they would be if it were sent now.
fn words(db: State, alert: Alert, now: Moment) -> (Text, Text) {
  // She's never left to wait for help that isn't coming, or to think that none is.
  claim if alert.topic == :missed {
    result.1.starts_with("Your editors are being told") == brief.has_an_editor(db, alert.owner)
      and result.1.starts_with("Nobody is being told") != brief.has_an_editor(db, alert.owner)
  }

  name = db.person(alert.owner).name
  match alert.topic {
    :invited => (
      "{name} asks you to be an editor",
      "If {name} misses a check-in, you'd be asked to try to reach them. To answer, sign in or create an account with this email address.",
    )
    :due_soon => ("Your check-in is due within an hour", "Check in, and set your next deadline.")
    :missed if db.watch_of(alert.owner).accepted().is_empty() => (
      "You've missed your check-in",
      "Nobody is being told, since none of your editors has accepted. Check in to keep your notes sealed.",
    )
    :missed => (
      "You've missed your check-in",
      "Your editors are being told. Check in to keep your notes sealed.",
    )
    :overdue =>
      ("{name} has missed a check-in", "Try to reach them. If you can't, confirm that here.")
    :reminder => {
      says_waiting = should_say_waiting(db, alert, now)
      waiting = if says_waiting { "A note is waiting only for confirmations. " } else { "" }
      ("{name} is still overdue", "{waiting}Try to reach them. If you can't, confirm that here.")
    }
    :opened => ("A note from {name} has opened to you", "Sign in to read it.")
    :returned => ("{name} has checked in", "Every note is sealed again.")
    :stepped_down => (
      "One of your editors has stepped down",
      "Your notes may now reach nobody, so look over your editors.",
    )
    :contact =>
      ("Someone has heard from {name}", "That isn't a check-in. Sign in to see what they said.")
  }
}

fn link(site_url: Href, alert: Alert) -> Href {
  match alert.topic {
    :invited => "{site_url}/desk"
    :due_soon | :missed => "{site_url}/"
    :overdue | :opened | :returned | :contact | :reminder => "{site_url}/desk/{alert.owner}"
    :stepped_down => "{site_url}/editors"
  }
}
