// What the server saves, and the rules that it follows. Rows are held in memory, and each change is
// synced to a log on disk before the reply is sent.
import server/members
import server/private_rows { Private }
import server/saved_state
import server/store
import ../share/terms { Terms }
import ./brief
import ./history_rules
import ./note_rules
import ./reminders { Reminders }
import ./validity { is_valid }
import ./watch { CheckIn, EntryKind, UserName, Watch }
import ./watch_rules

// The email address is one that they've shown is theirs, in lower case.
pub data Person { name: UserName, address: Text }

pub type Title = Text
  where not it.is_blank() and it.char_count() <= 80, "Enter a title of up to 80 characters."

pub type NoteText = Text
  where not it.is_blank() and it.char_count() <= 10_000, "Write a note of up to 10,000 characters."

pub data Contents { title: Title, text: NoteText }

// Only access.stet can look inside a `Private`, as the claim in main.stet says.
pub data Note { terms: Terms, contents: Private<Contents>, edited_at: Moment }

// The room that a note takes, in bytes. The extra covers the longest list of readers, so that
// changing its terms never makes it larger.
pub fn Contents.size(self) -> Size { @title.size + @text.size + 4_000 }

pub data NoteIndexes { size: store.Index<Text> }

pub NoteIndexes is store.Indexes<(Text, Text), Note> {
  fn add_keys(edit self, _key: (Text, Text), note: Note) {
    @size.add_amount("all", note.contents.read_for_index(@size).size())
  }
}

// This keeps the title and the name, so that it still makes sense once the note or the editor is
// gone.
pub data Reading {
  title: Text,
  reader: Text,
  at: Moment,
  // Its place among the silence's events, which the times don't give if the clock was set back.
  // An earlier release didn't save this.
  events_before: Int? = none,
}

// A silence begins at a missed deadline, and is saved when a check-in ends it.
pub data Silence { began: Moment, ended: Moment }

pub type Happening =
  | confirmed(editor: Text, tried: Text)
  | withdrew(editor: Text)
  | left(editor: Text)
  | opened(title: Text)
  | cleared  // The clock was set back to before her deadline, which ended the confirmations.
  | entry(kind: EntryKind, editor: Text, text: Text)

pub data Event { at: Moment, what: Happening }

// What people have been told in this round, and when to look again.
pub data Alarm {
  due: Moment? = none,
  is_raised: Bool = false,             // She has been found overdue.
  recorded_openings: List<Text> = [],  // the ids of the notes whose opening is in her history
  // a note's id, and the address of a reader whose email about it has been queued or sent
  emailed_openings: List<(Text, Text)> = [],
  owed_first_alert: List<Text> = [],  // first_alerts.stet explains this, with `has_told_her`.
  false_alarms: Int = 0,  // how often all that has been undone, because the clock was set back
  owed_contacts: List<(Text, Text)> = [],  // a contact's id, and an editor who has yet to be told
  reminders: Reminders = Reminders {},
  owes_all_clear: Bool = false,  // Her editors have yet to be told that she has checked in.
  has_told_her: Bool = false,    // The email about her missed check-in has gone.
}

// These keep the names that earlier releases saved them under.
pub Alarm is store.Row {
  recorded_openings as "announced"
  emailed_openings as "told"
  owed_first_alert as "owed"
}

pub data AlarmIndexes { due: store.Due }

pub AlarmIndexes is store.Indexes<Text, Alarm> {
  fn add_keys(edit self, _owner: Text, alarm: Alarm) { @due.add(alarm.due) }
}

pub data WatchIndexes { editor: store.Index<Text> }

pub WatchIndexes is store.Indexes<Text, Watch> {
  fn add_keys(edit self, _owner: Text, row: Watch) {
    claim every address: Text {
      @editor.has(address) == ((old @editor).has(address) or row.editors.has(address))
    }

    for address, _ in row.editors { @editor.add(address) }
  }
}

pub type State {
  pub people: store.Table<Text, Person> = store.Table(),  // by user id
  // By the id of the correspondent, who is called a row's owner.
  pub watches: store.Table<Text, Watch, store.InMemory, WatchIndexes> = store.Table(),
  // by owner and id
  pub notes: store.Table<(Text, Text), Note, store.InMemory, NoteIndexes> = store.Table(),
  // By owner, round, note id and the reader's address.
  pub readings: store.Table<(Text, Int, Text, Text), Private<Reading>> = store.Table(),
  pub silences: store.Table<(Text, Int), Silence> = store.Table(),  // by owner and round
  // By owner, round and id.
  pub events: store.Table<(Text, Int, Text), Private<Event>> = store.Table(),
  pub alarms: store.Table<Text, Alarm, store.InMemory, AlarmIndexes> = store.Table(),  // by owner
}

pub State is store.Tables

pub fn State.person(self, id: Str) -> Person {
  @people.get(id) else panic("joining saves a person")
}

pub fn State.watch_of(self, owner: Str) -> Watch { @watches.get(owner) else Watch {} }

pub fn State.alarm_of(self, owner: Str) -> Alarm { @alarms.get(owner) else Alarm {} }

// Gives each of her notes with its id, in the order in which they would open.
pub fn State.notes_of(self, owner: Str) -> List<(Text, Note)> {
  claim every (id, note) in result { identical(@notes.row((owner, id)), some(note)) }
  claim every id: Text {
    if @notes.row((owner, id)) is not none {
      any it in result { it.0 == id }
    }
  }

  claim result.size == @notes.count_in(:under(owner))

  found = @notes.all().under(owner).to_list().map(((key, note)) => (key.1, note))
  found.sorted_by(((_, note)) => (note.terms.delay_hours, note.terms.quorum))
}

pub fn State.size_of_notes(self) -> Int { @notes.sum_by(it => it.size, "all") }

// Gives the check-in whose deadline began the silence that she's in, or none if she isn't in one.
// Setting the server's clock back can make her on time again, but mustn't hide what has happened.
pub fn State.silent_since(self, owner: Str, now: Moment) -> CheckIn? {
  hers = @watch_of(owner)
  has_records = @readings.count_under((owner, hers.round())) > 0
    or @events.count_under((owner, hers.round())) > 0
  if hers.is_overdue(now) or has_records { hers.latest } else { none }
}

pub proof fn new_state_is_valid() {
  claim is_valid(State {})
    and brief.no_reading_is_lost(State {})
    and brief.readers_are_listed(State {})
}

pub const database = saved_state.Database<State>.new()

// Users sign in with an email address that they've shown is theirs. Their session is in a cookie.
pub const store_options: saved_state.Options = saved_state.Options {
  members: members.Options { token_transport: :cookie, names: :confirmed_emails },
}

pub State is saved_state.Stored {
  keeps_members = true
  keeps_jobs = true

  // This runs after every change, whichever mutation, job or sign-up made it. If a rule is broken,
  // nothing is saved. Each `proved require`, here or in a `keep`, also has `stet prove` show that
  // no change breaks it.
  fn rules(before: State, after: State, edit tx: saved_state.Tx) {
    // A new table won't compile until it's listed here, so that its rules aren't forgotten.
    State { people, watches: _, notes: _, readings: _, silences: _, events: _, alarms: _ } = after
    caller = before.people.get(tx.user_id)?.address

    people_are_fixed = people.all_old_rows(before.people, _ => false)
    kept_people = tx.keeps_rule("nobody's name or address changes", people_are_fixed)
    proved require kept_people

    watch_rules.keep(before, after, caller, edit tx)
    note_rules.keep(before, after, caller, edit tx)
    history_rules.keep(before, after, caller, edit tx)

    // These two are about all the rows, so they're only proved, and never run. `keeps_rule` lets
    // off a change that skips its proof, and this `if` does the same for them. Only the tests that
    // break rules on purpose make one, since package.stet forbids it to the server.
    if not tx.skips_proof {
      // Whatever the clock does, no change leaves a reading where her history wouldn't find it.
      proved require if brief.no_reading_is_lost(before) { brief.no_reading_is_lost(after) }

      // Nor does any leave a note naming someone who isn't on her list.
      proved require if brief.readers_are_listed(before) { brief.readers_are_listed(after) }
    }
  }

  // A new release starts by running this with an empty `before`. After that the proof is enough.
  fn invariants(before: State, after: State, edit checks: saved_state.Checks) {
    if before.people.size() == 0 {
      checks.guard_rule(
        "her rows are in her name, and only her editors' confirmations count",
        validity.all_rows_pass(after),
      )
    }

    proved require if is_valid(before) and checks.have_passed() { is_valid(after) }
  }
}
