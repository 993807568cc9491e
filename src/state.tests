// These tests break each rule in `State.rules` on purpose. The mutations never do, so nothing else
// would notice if a rule were weakened or removed.
import settings { Given }
import ./site_settings { Settings }
import ./watch { CheckIn, Confirmation, Contact, Editor, Standing }

with Given = settings.give(Settings { room_for_notes: 1 << 20 })

fn hour(number: Int) -> Moment { Moment.epoch() + 1h * number }

// Mara checked in at hour 0, and is due at hour 10. Ed and Flo are her editors, Gus is invited, and
// Hal has declined. Flo has confirmed.
fn sample_state() -> State {
  var sample = State {}
  for id in ["mara", "ed", "flo", "gus", "hal"] {
    sample.people.insert(id, Person { name: "Someone", address: "{id}@example.com" })
  }

  latest = CheckIn { round: 1, at: hour(0), deadline: hour(10), message: "" }
  var hers = Watch { latest }
  for id in ["ed", "flo"] { set_standing(edit hers, id, :accepted) }
  set_standing(edit hers, "gus", :invited)
  set_standing(edit hers, "hal", :declined)
  force_confirmation(edit hers, "flo")
  sample.watches.insert("mara", hers)
  sample.notes.insert(("mara", "route"), sample_note("By road"))
  sample
}

// This opens to Ed at hour 12, if two editors have confirmed.
fn sample_note(text: NoteText) -> Note {
  Note {
    terms: Terms { delay_hours: 2, quorum: 2, readers: ["ed@example.com"] },
    contents: Private("mara", Contents { title: "Route", text }),
    edited_at: hour(0),
  }
}

fn set_standing(edit hers: Watch, id: Str, standing: Standing) {
  hers.editors["{id}@example.com"] = Editor { name: "Someone", standing }
}

fn force_confirmation(edit hers: Watch, id: Str, round: Int = 1) {
  hers.confirmations["{id}@example.com"] = Confirmation { round, at: hour(11), tried: "" }
}

fn is_allowed(user_id: Str, at_hour: Int = 12, make_edit: fn(edit State)) -> Bool {
  is_allowed_from(sample_state(), user_id, at_hour, make_edit)
}

fn is_allowed_from(before: State, user_id: Str, at_hour: Int, make_edit: fn(edit State)) -> Bool {
  var after = copy before, tx = saved_state.fake_tx(user_id, hour(at_hour))
  make_edit(edit after)
  saved_state.run_rules(before, after, edit tx)
  tx.broken_rule is none
}

fn may_edit_watch(user_id: Str, at_hour: Int = 12, make_edit: fn(edit Watch)) -> Bool {
  is_allowed(user_id, at_hour, db => {
    _ = db.watches.update("mara", hers => make_edit(edit hers))
  })
}

test "nobody's name or address changes" {
  impostor = Person { name: "Ed", address: "ed@example.com" }
  expect not is_allowed("gus", db => db.people.put("gus", impostor))
}

const her_silence = Silence { began: hour(10), ended: hour(12) }

fn may_check_in(
  user_id: Str,
  next: CheckIn,
  at_hour: Int = 12,
  saved: Silence? = her_silence,
) -> Bool {
  is_allowed(user_id, at_hour, db => {
    if saved is some(silence) { db.silences.insert(("mara", 1), silence) }
    _ = db.watches.update("mara", hers => {
      hers.latest = next
      hers.confirmations = Map()
    })
  })
}

test "only she checks in, which sets a future deadline and clears the confirmations" {
  next = CheckIn { round: 2, at: hour(12), deadline: hour(13), message: "" }
  expect may_check_in("mara", next)
  expect not may_check_in(each("ed", ""), next)
  expect not may_check_in("mara", CheckIn { ..next, deadline: hour(12) })
  expect not may_check_in("mara", CheckIn { ..next, round: 1 })

  // These are before her deadline, so that it isn't the lack of a saved silence that refuses them.
  expect not may_edit_watch("mara", 9, hers => { hers.latest = CheckIn { ..next, at: hour(9) } })
  expect not is_allowed("mara", 9, db => db.watches.remove("mara"))
}

test "a late check-in saves the silence that it ends" {
  for at_hour in 9..=11 {
    next = CheckIn { round: 2, at: hour(at_hour), deadline: hour(13), message: "" }
    expect may_check_in("mara", next, at_hour, none) == (at_hour == 9)
  }

  late = CheckIn { round: 2, at: hour(12), deadline: hour(13), message: "" }
  expect not may_check_in("mara", late, saved: Silence { ..her_silence, began: hour(11) })
  expect not may_check_in("mara", late, saved: Silence { ..her_silence, ended: hour(11) })
}

test "only she chooses her editors, and she can't be her own" {
  expect may_edit_watch("mara", hers => set_standing(edit hers, "ivy", :invited))
  expect not may_edit_watch("ed", hers => set_standing(edit hers, "ivy", :invited))
  expect not may_edit_watch("mara", hers => set_standing(edit hers, "mara", :invited))
  expect may_edit_watch("mara", hers => hers.remove_editor("flo@example.com"))
  expect not may_edit_watch("ed", hers => hers.remove_editor("flo@example.com"))
}

test "nobody becomes an editor but by accepting an open invitation" {
  expect may_edit_watch("gus", hers => set_standing(edit hers, "gus", :accepted))
  expect not may_edit_watch(
    each("mara", "ed", ""),
    hers => set_standing(edit hers, "gus", :accepted),
  )
  expect not may_edit_watch("hal", hers => set_standing(edit hers, "hal", :accepted))
}

test "nobody takes another editor's place on her list" {
  address = each("ed@example.com", "gus@example.com", "hal@example.com")
  name: UserName = each("Ivy", "Some one", " SOMEONE ")
  expect may_edit_watch("mara", hers => {
    hers.editors[address] = Editor { name, standing: :invited }
  }) == (name == " SOMEONE ")
}

test "only she writes, changes or deletes her notes" {
  (user_id, id) = (each("mara", "ed", ""), each("route", "another"))
  expect is_allowed(user_id, db => db.notes.put(("mara", id), sample_note("By air")))
    == (user_id == "mara")
  expect is_allowed(user_id, db => db.notes.remove(("mara", "route"))) == (user_id == "mara")
}

test "she can't save a note in someone else's name" {
  forged = Note {
    ..sample_note("By air"),
    contents: Private("ed", Contents { title: "Route", text: "By air" }),
  }

  expect not is_allowed("mara", db => db.notes.put(("mara", "route"), forged))
}

test "an editor confirms for themselves, in this silence" {
  expect may_edit_watch("ed", 10, hers => force_confirmation(edit hers, "ed"))
  expect not may_edit_watch("ed", 9, hers => force_confirmation(edit hers, "ed"))
  expect not may_edit_watch("ed", hers => force_confirmation(edit hers, "ed", round: 0))
  expect not may_edit_watch(each("mara", "flo", ""), hers => force_confirmation(edit hers, "ed"))
  outsider = each("mara", "gus", "hal")
  expect not may_edit_watch(outsider, hers => force_confirmation(edit hers, outsider))
}

test "while she's overdue, a confirmation goes with its editor, and nobody else can end it" {
  for at_hour in 9..=11 {
    expect may_edit_watch("", at_hour, hers => { hers.confirmations = Map() }) == (at_hour == 9)
  }

  expect may_edit_watch("flo", hers => { hers.confirmations = Map() })
  expect not may_edit_watch("ed", hers => { hers.confirmations = Map() })
  expect not may_edit_watch("flo", hers => set_standing(edit hers, "flo", :declined))
  expect not may_edit_watch("mara", hers => { hers.editors = Map() })
}

fn force_contact(edit hers: Watch, id: Str) {
  hers.contacts["{id}@example.com"] = Contact { id: "1", at: hour(11) }
}

// This starts with a contact of Ed's standing.
fn may_edit_after_contact(user_id: Str, at_hour: Int = 12, make_edit: fn(edit Watch)) -> Bool {
  var before = sample_state()
  _ = before.watches.update("mara", hers => force_contact(edit hers, "ed"))
  is_allowed_from(before, user_id, at_hour, db => {
    _ = db.watches.update("mara", hers => make_edit(edit hers))
  })
}

test "a contact is its author's own, in this silence" {
  expect may_edit_watch("ed", 10, hers => force_contact(edit hers, "ed"))
  expect not may_edit_watch("ed", 9, hers => force_contact(edit hers, "ed"))
  for other in ["mara", "flo", ""] {
    expect not may_edit_watch(other, hers => force_contact(edit hers, "ed"))
  }

  // Flo's confirmation is standing, and the others aren't her editors.
  for id in ["flo", "mara", "gus", "hal"] {
    expect not may_edit_watch(id, hers => force_contact(edit hers, id))
  }

  ends_it = each(false, true)
  next = CheckIn { round: 2, at: hour(9), deadline: hour(13), message: "" }
  expect ends_it == may_edit_after_contact("ed", hers => {
    force_confirmation(edit hers, "ed")
    if ends_it { hers.contacts = Map() }
  })

  expect ends_it == may_edit_after_contact("ed", hers => {
    set_standing(edit hers, "ed", :declined)
    if ends_it { hers.contacts = Map() }
  })

  expect ends_it == may_edit_after_contact("mara", 9, hers => {
    hers.latest = next
    hers.confirmations = Map()
    if ends_it { hers.contacts = Map() }
  })
}

test "while she's overdue, nobody ends another editor's contact" {
  (user_id, at_hour) = (each("flo", "mara", ""), each(9, 10))
  expect may_edit_after_contact(user_id, at_hour, hers => { hers.contacts = Map() })
    == (at_hour == 9)
}

fn force_reading(edit db: State, id: Str, round: Int = 1) {
  reading = Reading { title: "Route", reader: "Someone", at: hour(12) }
  db.readings.put(("mara", round, "route", "{id}@example.com"), Private("mara", reading))
}

// Ed gives the second confirmation, and records that `reader` has read the note.
fn may_confirm_and_read(reader: Str, at_hour: Int, round: Int = 1) -> Bool {
  is_allowed("ed", at_hour, db => {
    _ = db.watches.update("mara", hers => force_confirmation(edit hers, "ed"))
    force_reading(edit db, reader, round: round)
  })
}

test "a note is only read while it's open, by a reader" {
  expect may_confirm_and_read("ed", 12)
  expect not may_confirm_and_read("ed", 11)
  expect not may_confirm_and_read("ed", 12, round: 2)
  expect not may_confirm_and_read("flo", 12)
  expect not is_allowed("ed", db => force_reading(edit db, "ed"))

  var opened = sample_state()
  _ = opened.watches.update("mara", hers => force_confirmation(edit hers, "ed"))
  expect not is_allowed_from(opened, "flo", 12, db => force_reading(edit db, "flo"))
}

test "her history is never changed or removed" {
  var before = sample_state()
  _ = before.watches.update("mara", hers => force_confirmation(edit hers, "ed"))
  force_reading(edit before, "ed")
  before.silences.insert(("mara", 0), Silence { began: hour(-2), ended: hour(0) })
  before.events.insert(("mara", 1, "1"), Private("mara", Event {
    at: hour(11),
    what: :left("Hal"),
  }))

  user_id = each("ed", "mara")
  expect not is_allowed_from(before, user_id, 12, db => db.readings.clear())
  expect not is_allowed_from(before, user_id, 12, db => db.silences.clear())
  expect not is_allowed_from(before, user_id, 12, db => db.events.clear())
}

fn may_start_after(make_edit: fn(edit State)) -> Bool {
  var db = sample_state()
  make_edit(edit db)
  validity.all_rows_pass(db)
}

test "a release doesn't start on a private row that's in someone else's name" {
  name = each("mara", "ed")
  note = Note {
    ..sample_note("By air"),
    contents: Private(name, Contents { title: "Route", text: "By air" }),
  }

  reading = Private(name, Reading { title: "Route", reader: "Ed", at: hour(12) })
  event = Private(name, Event { at: hour(11), what: :left("Hal") })
  is_hers = name == "mara"
  expect may_start_after(db => db.notes.put(("mara", "route"), note)) == is_hers
  expect may_start_after(db => db.readings.put(("mara", 1, "route", "ed"), reading)) == is_hers
  expect may_start_after(db => db.events.put(("mara", 1, "1"), event)) == is_hers
}

test "a release doesn't start on a confirmation that shouldn't count" {
  (id, round) = (each("ed", "gus", "hal", "mara"), each(0, 1))
  may_start = may_start_after(db => {
    _ = db.watches.update("mara", hers => force_confirmation(edit hers, id, round: round))
  })

  expect may_start == (id == "ed" and round == 1)
}

test "notes never grow past the room that's set aside for them" {
  room = sample_state().size_of_notes() + 1
  with Given = settings.give(Settings { room_for_notes: room }) {
    expect is_allowed("mara", db => db.notes.put(("mara", "route"), sample_note("By roads")))
    expect not is_allowed("mara", db => db.notes.put(("mara", "route"), sample_note("By röads")))
    expect not is_allowed("mara", db => db.notes.put(("mara", "another"), sample_note("A")))
  }

  // They may already be past it, as after a restart with less memory.
  with Given = settings.give(Settings { room_for_notes: 0 }) {
    expect is_allowed("mara", db => db.notes.put(("mara", "route"), sample_note("By rail")))
    expect not is_allowed("mara", db => db.notes.put(("mara", "route"), sample_note("By roads")))
  }
}

test "only someone who is listed adds a note or invites" {
  is_listed = each(false, true)
  entries = Set<Text>.of([if is_listed { "mara@example.com" } else { "ed@example.com" }])
  with Given = settings.give(Settings { room_for_notes: 1 << 20, roster: :only(entries) }) {
    expect is_allowed("mara", db => db.notes.put(("mara", "another"), sample_note("By air")))
      == is_listed
    for id in ["ivy", "hal"] {
      expect may_edit_watch("mara", hers => set_standing(edit hers, id, :invited)) == is_listed
    }

    expect is_allowed("mara", db => db.notes.put(("mara", "route"), sample_note("By air")))
    expect may_edit_watch("mara", hers => hers.remove_editor("flo@example.com"))
  }
}
