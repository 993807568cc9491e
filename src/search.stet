// The log in which her editors share their search for her, while she's overdue.
import calls { Seen }
import server/backend { Now, Tx, User }
import ./access
import ./alerts
import ./brief
import ./contact_alerts
import ./history
import ./reminders
import ./state { Event, Note, State }
import ./watch { EntryKind, EntryText }

// This has no case for a note's opening or being read, so the log can't tell of either.
pub type Logged =
  | entry(kind: EntryKind, editor: Text, text: Text)
  | confirmed(editor: Text, tried: Text)
  | withdrew(editor: Text)
  | left(editor: Text)
  | cleared

pub data LogLine { at: Moment, what: Logged }

// The newest line is first. There's no log while she's on time.
export query log(user: User, db: State, now: Now, owner: Text) -> List<LogLine>? {
  claim succeeds == brief.is_editor(db, user.id, owner)
  claim if succeeds { (result is not none) == brief.is_overdue(db, owner, now) }

  // Its entries are those of this silence, as they were saved.
  claim if succeeds and result is some(lines) {
    every line in lines {
      if line.what is :entry(kind, editor, text) {
        any id: Text {
          brief.current_event(db, owner, id)
            == Event { at: line.at, what: :entry(kind, editor, text) }
        }
      }
    }
  }

  claim if succeeds and result is some(lines) {
    every id: Text {
      if brief.current_event(db, owner, id) is some(event)
          and event.what is :entry(kind, editor, text) {
        lines.has(LogLine { at: event.at, what: :entry(kind, editor, text) })
      }
    }
  }

  events = try access.events_of_search(db, access.seat(db, user, owner), now)
  events.filter_map(log_line_for).reversed()
}

fn log_line_for(event: Event) -> LogLine? {
  what: Logged = match event.what {
    :entry(kind, editor, text) => :entry(kind, editor, text)
    :confirmed(editor, tried) => :confirmed(editor, tried)
    :withdrew(editor) => :withdrew(editor)
    :left(editor) => :left(editor)
    :cleared => :cleared
    :opened(_) => return none
  }

  LogLine { at: event.at, what }
}

// This doesn't call `allow_when_full`, since entries mustn't use up the reserve for check-ins.
export mutation add(
  user: User,
  edit db: State,
  edit tx: Tx,
  owner: Text,
  round: Seen<Int>,
  kind: EntryKind,
  text: EntryText,
) {
  spec added = brief.entries_added(old db, user.id, owner, kind)
  claim succeeds
    == (brief.is_editor(old db, user.id, owner)
      and brief.is_current(old db, owner, round.value)
      and brief.is_overdue(old db, owner, tx.now)
      and added < if kind == :lead { 40 } else { 10 })
  claim if succeeds { brief.entries_added(db, user.id, owner, kind) == added + 1 }

  // A contact withdraws their own confirmation, and stands. A lead changes neither.
  claim if succeeds {
    db.people.row(user.id) is some(author)
      and (old db).watches.row(owner) is some(before)
      and db.watches.row(owner) is some(after)
      and brief.only_theirs_differs(before, after, author.address)
      and if kind == :contact {
        not after.confirmations.has(author.address)
          and after.contacts.get(author.address)?.at == tx.now
      } else {
        identical(after.confirmations, before.confirmations)
          and identical(after.contacts, before.contacts)
      }
  }

  // No note opens because of it, now or later.
  claim if succeeds {
    identical(db.notes, (old db).notes) and every note: Note {
      every later: Moment {
        if brief.is_open(db, owner, note, later) { brief.is_open(old db, owner, note, later) }
      }
    }
  }

  seat = access.seat(db, user, owner)
  (id, name) = (tx.new_id(), seat.watch.name_of(seat.address))
  var hers = seat.watch
  hers.add_entry(seat.address, round.value, tx.now, kind, id)
  db.watches.put(owner, hers)
  history.insert(edit db, owner, id, Event { at: tx.now, what: :entry(kind, name, text) })
  if kind == :contact and seat.watch.confirmations.has(seat.address) {
    history.add(edit db, edit tx, owner, :withdrew(name))
  }

  if kind == :contact { contact_alerts.owe(edit db, owner, seat.address, id) }
  reminders.excuse(edit db, edit tx, owner, seat.address)
  alerts.after_editor_acts(edit db, edit tx, owner)
}
