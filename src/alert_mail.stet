// The emails about a correspondent. Each is made of fixed words, her name and a link, so none can
// carry anything from a note.
import error
import json { Json }
import logging
import smtp
import server/jobs
import server/mail
import server/private_rows
import server/saved_state { Tx }
import ./brief
import ./mail_settings { Mailer }
import ./state { database, State }

pub type Topic = invited | due_soon | missed | overdue | opened | returned
pub Topic is Json

data Alert { owner: Text, round: Int, to: Text, topic: Topic, false_alarms: Int = 0 }
Alert is Json { is_saved = true }

data Alerts {}

Alerts is jobs.Queue {
  name = "alerts"
  Value = Alert
}

const max_invitation_tries = 300  // That takes about two days.

pub fn queue(db: State, edit tx: Tx, owner: Str, to: Str, topic: Topic) {
  (round, false_alarms) = (db.watch_of(owner).round(), db.alarm_of(owner).false_alarms)
  Alerts {}.add(edit tx, owner, Alert { owner, round, to, topic, false_alarms })
}

// Sends the emails until the server stops.
pub fn send_queued() {
  (mailer, site_url) = (mail_settings.mailer(), mail_settings.site_url()) catch e {
    logging.warn("nobody is told of a missed check-in, since mail can't be sent: {e}")
    return
  }

  // A full mailbox can look like a bad address, so even a refused email is tried while it's true.
  options = jobs.Options { give_up: :not_ever }
  Alerts {}.run_calls(database, :one_peer, job => send(mailer, site_url, job), options: options)
}

fn send(mailer: Mailer, site_url: Href, job: jobs.Job<Alert>) {
  claim never uses private_rows.read_as

  alert = job.value
  if not is_still_true(database.state(), alert, Clock.now()) { return }

  // Only an invitation goes to an address that nobody has confirmed, which may be mistyped.
  if alert.topic == :invited and job.earlier_tries >= max_invitation_tries { return }

  (subject, text) = words(alert.topic, database.state().person(alert.owner).name)
  address =
    smtp.Address.parse_international(alert.to) else fail jobs.give_up(error.other("bad address"))
  message = smtp.Mail {
    sender: smtp.Mailbox { name: "Missed Check-In", address: mailer.sender },
    to: [smtp.Mailbox { name: "", address }],
    subject,
    text: "{subject}.\n\n{text}\n\n{link(site_url, alert)}\n",
  }

  jobs.require_sent(mail.try_send_smtp(mailer.relay, job.idempotency_key, message))
}

// An email that the relay has held up mustn't raise a false alarm, or give a false all-clear.
fn is_still_true(db: State, alert: Alert, now: Moment) -> Bool {
  claim if result { says_what_is_so(db, alert, now) }

  hers = db.watch_of(alert.owner)
  standing = hers.standing_of(alert.to)
  is_current =
    alert.round == hers.round() and alert.false_alarms == db.alarm_of(alert.owner).false_alarms
  match alert.topic {
    :invited => standing == :invited
    :due_soon => is_current and not hers.is_overdue(now)
    :missed => is_current
    :overdue | :opened => standing == :accepted and is_current
    :returned => standing == :accepted and not hers.is_overdue(now)
  }
}

// What someone who gets this email will believe.
spec fn says_what_is_so(db: State, alert: Alert, now: Moment) -> Bool {
  (owner, hers) = (alert.owner, db.watches.row(alert.owner))
  match alert.topic {
    :invited => hers?.editors.get(alert.to)?.standing == :invited
    :due_soon =>
      hers?.latest is some(latest) and 0 < latest.deadline.micros() - now.micros() <= 3_600_000_000
    :missed | :overdue => brief.is_overdue(db, owner, now)
    :opened => any id: Text { brief.is_open_to(db, owner, id, alert.to, now) }
    :returned => not brief.is_overdue(db, owner, now)
  }
}

fn words(topic: Topic, name: Str) -> (Text, Text) {
  match topic {
    :invited => (
      "{name} asks you to be an editor",
      "If {name} misses a check-in, you'd be asked to try to reach them. To answer, sign in or create an account with this email address.",
    )
    :due_soon => ("Your check-in is due within an hour", "Check in, and set your next deadline.")
    :missed => (
      "You've missed your check-in",
      "Your editors are being told. Check in to keep your notes sealed.",
    )
    :overdue =>
      ("{name} has missed a check-in", "Try to reach them. If you can't, confirm that here.")
    :opened => ("A note from {name} has opened to you", "Sign in to read it.")
    :returned => ("{name} has checked in", "Every note is sealed again.")
  }
}

fn link(site_url: Href, alert: Alert) -> Href {
  match alert.topic {
    :invited => "{site_url}/desk"
    :due_soon | :missed => "{site_url}/"
    :overdue | :opened | :returned => "{site_url}/desk/{alert.owner}"
  }
}
