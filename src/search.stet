// The log in which her editors share their search for her, while she's overdue.
import calls { Seen }
import server/backend { Now, Tx, User }
import ./access
import ./alerts
import ./history
import ./state { Event, State }
import ./watch { EntryKind, EntryText }

// This has no case for a note's opening or being read, so the log can't tell of either.
pub type Logged =
  | entry(kind: EntryKind, editor: Text, text: Text)
  | confirmed(editor: Text, tried: Text)
  | withdrew(editor: Text)
  | left(editor: Text)
  | cleared

pub data LogLine { at: Moment, what: Logged }

// The newest line is first. There's no log while she's on time.
export query log(user: User, db: State, now: Now, owner: Text) -> List<LogLine>? {
  events = try access.events_of_search(db, access.seat(db, user, owner), now)
  events.filter_map(line_for).reversed()
}

fn line_for(event: Event) -> LogLine? {
  what: Logged = match event.what {
    :entry(kind, editor, text) => :entry(kind, editor, text)
    :confirmed(editor, tried) => :confirmed(editor, tried)
    :withdrew(editor) => :withdrew(editor)
    :left(editor) => :left(editor)
    :cleared => :cleared
    :opened(_) => return none
  }

  LogLine { at: event.at, what }
}

// This doesn't call `allow_when_full`, since entries mustn't use up the reserve for check-ins.
export mutation add(
  user: User,
  edit db: State,
  edit tx: Tx,
  owner: Text,
  round: Seen<Int>,
  kind: EntryKind,
  text: EntryText,
) {
  seat = access.seat(db, user, owner)
  (id, name) = (tx.new_id(), seat.watch.name_of(seat.address))
  var hers = seat.watch
  hers.add_entry(seat.address, round.value, tx.now, kind, id)
  db.watches.put(owner, hers)
  history.insert(edit db, owner, id, Event { at: tx.now, what: :entry(kind, name, text) })
  if kind == :contact and seat.watch.confirmations.has(seat.address) {
    history.add(edit db, edit tx, owner, :withdrew(name))
  }

  if kind == :contact { alerts.owe_contact(edit db, owner, seat.address, id) }
  alerts.excuse(edit db, edit tx, owner, seat.address)
}
