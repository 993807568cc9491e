// The email that tells her other editors that one of them has heard from her.
import server/saved_state { Tx }
import ./alert_mail
import ./state { Alarm, State }

// Call this when an editor adds a contact. The next step emails the others.
pub fn owe(edit db: State, owner: Str, author: Str, id: Str) {
  var alarm = db.alarm_of(owner)
  for address in db.watch_of(owner).accepted() {
    if address != author { alarm.owed_contacts.push((id, address)) }
  }

  db.alarms.put(owner, alarm)
}

// An editor who has left is still owed theirs, in case they return while the contact stands.
pub fn queue_emails(db: State, edit tx: Tx, owner: Str, edit alarm: Alarm) {
  hers = db.watch_of(owner)
  for (id, address) in replace(edit alarm.owed_contacts, []) {
    if not hers.has_contact(id) { continue }
    if hers.standing_of(address) == :accepted {
      alert_mail.queue(db, edit tx, owner, address, :contact, id: id)
    } else {
      alarm.owed_contacts.push((id, address))
    }
  }
}
