// An address leaves her editors when its editor declines or steps down, when she removes them, and
// when she moves them to another. Each of those saves her watch through here.
import server/saved_state { Tx }
import ./history
import ./reminders
import ./state { State }
import ./watch { Watch }

// `after` is her watch as it is once they've left. That only goes in her history if it ends their
// confirmation.
pub fn save(edit db: State, edit tx: Tx, owner: Str, address: Str, take after: Watch) {
  before = db.watch_of(owner)
  if before.confirmations.has(address) {
    history.add(edit db, edit tx, owner, :left(before.name_of(address)))
  }

  reminders.cancel(edit db, owner, address)
  db.watches.put(owner, after)
}
