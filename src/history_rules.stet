// The rules for her history, which is her silences with their readings and events.
import server/saved_state { Tx }
import ./state { Silence, State }

// `caller` is the address of whoever made the change.
pub fn keep(before: State, after: State, caller: Text?, edit tx: Tx) {
  kept_readings = tx.keeps_rule(
    "a note is only read while it's open, by a reader",
    allows_readings(before, after, caller, tx.now),
  )
  proved require kept_readings

  kept_history = tx.keeps_rule("her history is never changed or removed", only_adds(before, after))
  proved require kept_history

  kept_silences = tx.keeps_rule(
    "a late check-in saves the silence that it ends",
    saves_silences(before, after, tx.now),
  )
  proved require kept_silences
}

fn allows_readings(before: State, after: State, caller: Text?, now: Moment) -> Bool {
  after.readings.all_changes(before.readings, (key, _, _) => {
    (owner, round, id, address) = key
    hers = after.watches.get(owner) else return false
    note = after.notes.get((owner, id)) else return false
    caller == address
      and round == hers.round()
      and hers.standing_of(address) == :accepted
      and note.terms.readers.has(address)
      and hers.opens(note.terms, now)
  })
}

fn only_adds(before: State, after: State) -> Bool {
  after.readings.all_old_rows(before.readings, _ => false)
    and after.silences.all_old_rows(before.silences, _ => false)
    and after.events.all_old_rows(before.events, _ => false)
}

fn saves_silences(before: State, after: State, now: Moment) -> Bool {
  after.watches.all_changes(before.watches, (owner, was, hers) => {
    ended = was?.latest else return true
    if hers?.latest == ended or now < ended.deadline { return true }
    after.silences.get((owner, ended.round)) == Silence { began: ended.deadline, ended: now }
  })
}
