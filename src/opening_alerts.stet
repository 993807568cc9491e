// What follows when a note opens: it goes in her history, and its readers are emailed. Each
// happens once in a silence, even if the note closes and opens again.
import server/saved_state { Tx }
import ./access
import ./alert_mail { Alert, Outcome }
import ./history
import ./state { Alarm, State }

// Puts the notes that have just opened in her history. Any beyond `most` are left for the step.
pub fn record(edit db: State, edit tx: Tx, owner: Str, edit alarm: Alarm, most: Int? = none) {
  before = alarm.recorded_openings.size
  for (id, note) in db.notes_of(owner) {
    if most == alarm.recorded_openings.size - before { return }
    if alarm.recorded_openings.has(id) { continue }
    title = access.open_title(db, owner, note, tx.now) else continue
    alarm.recorded_openings.push(id)
    history.add(edit db, edit tx, owner, :opened(title))
  }
}

// A reader gets one email, however many notes have just opened to them.
pub fn queue_emails(db: State, edit tx: Tx, owner: Str, edit alarm: Alarm) {
  hers = db.watch_of(owner)
  accepted = hers.accepted()
  var news = Map<Text, List<Text>>()
  for (id, note) in db.notes_of(owner) {
    if not hers.opens(note.terms, tx.now) { continue }
    for address in note.terms.readers {
      if not accepted.has(address) or alarm.emailed_openings.has((id, address)) { continue }
      alarm.emailed_openings.push((id, address))
      news.get_or_insert(address, []).push(id)
    }
  }

  for address, ids in news {
    alert_mail.queue(db, edit tx, owner, address, :opened, note_ids: ids)
  }
}

// Its reader has yet to hear of those of its notes that it didn't tell of.
pub fn owe_again(edit alarm: Alarm, alert: Alert, outcome: Outcome) {
  alarm.emailed_openings.retain(
    ((id, to)) => to != alert.to or not alert.is_about(id) or outcome.open_ids.has(id)
  )
}
