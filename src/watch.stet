// A correspondent's watch is her latest check-in, and the editors who are waiting for her next.
// These functions are told the time and who is acting, and touch nothing else.
import calls
import unicode
import ../share/terms { PickedEditor, Terms }
import ./brief

// A form shows the message that follows each `where`. A name goes in an email's subject, so it
// can't have a line break or another control character.
pub type UserName = Text
  where not it.is_blank()
      and it.char_count() <= 100
      and it.bytes.all(byte => byte >= 32 and byte != 127), "Enter a name of up to 100 characters."

pub type Remark = Text where it.char_count() <= 280, "Keep this to 280 characters."

pub type EntryText = Text
  where not it.is_blank() and it.char_count() <= 500, "Write an entry of up to 500 characters."

// Check-ins are numbered from 1, and a round is the time from one to the next.
pub data CheckIn { round: Int, at: Moment, deadline: Moment, message: Remark }

// Someone who steps down after accepting has declined too.
pub type Standing = invited | accepted | declined

// The name is the one that she gave, so that nobody can pose as another of her editors.
pub data Editor { name: UserName, standing: Standing }

pub fn Editor.is_called(self, name: Str) -> Bool {
  // The rules and the code both call this, so only this claim would notice a mistake in it.
  claim result == brief.is_same_name(@name, name)

  name_key(@name) == name_key(name)
}

// A page shows any run of spaces as one.
fn name_key(name: Str) -> Text { unicode.name_key(unicode.words(name).join(" ")) }

// An editor's word that they can't reach her. `round` is the one that their screen was showing.
pub data Confirmation { round: Int, at: Moment, tried: Remark }

// An editor can add this many entries of each kind in a silence. A contact is their word that
// they've heard from her.
pub table EntryKind | limit: Int {
  lead              | 40
  contact           | 10
}

// A contact that still stands. Its text is private, and is in the event that has this id.
pub data Contact { id: Text, at: Moment }

pub data Watch {
  latest: CheckIn? = none,
  // By email address, so that she can name someone who has no account yet.
  editors: Map<Text, Editor> = Map(),
  // By the editor's address too, so that nobody can count twice.
  confirmations: Map<Text, Confirmation> = Map(),
  times_confirmed: Map<Text, Int> = Map(),  // in this round, counting those that were withdrawn
  recent_invitations: List<Moment> = [],
  entries_added: Map<(Text, EntryKind), Int> = Map(),  // in this round
  contacts: Map<Text, Contact> = Map(),                // by their author's address
}

const max_editors = 12
const max_invitations_a_day = 30

// Each confirmation and withdrawal stays in her history, which one editor mustn't be able to flood.
const max_times_confirmed = 15

// This catches a mistyped year, which would leave her unwatched.
const longest_wait = 24h * 365

pub fn Watch.round(self) -> Int {
  // The rules and the code both call this, so only this claim would notice a mistake in it.
  claim if @latest is some(latest) { result == latest.round }

  @latest?.round else 0
}

pub fn Watch.is_overdue(self, now: Moment) -> Bool {
  @latest is some(latest) and now >= latest.deadline
}

// Nothing is saved to say that a note is open, so no late job can leave one open or shut.
pub fn Watch.opens(self, note_terms: Terms, now: Moment) -> Bool {
  @latest is some(latest) and note_terms.are_met(now - latest.deadline, @confirmations.size)
}

pub fn Watch.name_of(self, address: Str) -> Text { @editors.get(address)?.name else address }

pub fn Watch.standing_of(self, address: Str) -> Standing? { @editors.get(address)?.standing }

// A removal and a note's readers go by this, which ignores the case and spacing of the name.
pub fn Watch.has_picked(self, picked: PickedEditor) -> Bool {
  claim result
    == (@editors.get(picked.address) is some(it) and brief.is_same_name(it.name, picked.name))

  @editors.get(picked.address) is some(editor) and editor.is_called(picked.name)
}

// A change of address goes by this, which is stricter. If her list now has "ED", a screen that
// still shows "Ed" can remove him, but can't change his address.
fn Watch.find_picked_exactly(self, picked: PickedEditor) -> Editor? {
  editor = try @editors.get(picked.address)
  if editor.name == picked.name { editor } else { none }
}

// Gives the addresses of the editors who have accepted.
pub fn Watch.accepted(self) -> List<Text> {
  @editors.keys().filter(it => @standing_of(it) == :accepted)
}

pub fn Watch.has_contact(self, id: Str) -> Bool { @contacts.any((_, contact) => contact.id == id) }

// Gives it with its author's address. Ids keep their order even if the clock is set back.
pub fn Watch.newest_contact(self, now: Moment) -> (Text, Contact)? {
  if not @is_overdue(now) { return none }
  @contacts.map((address, contact) => (copy address, copy contact)).max_by(it => it.1.id)
}

// ## What she does

// `seen_round` is the round that her screen was showing, so that a check-in which has been held up
// can't replace the deadline of a later one.
pub fn Watch.check_in(edit self, seen_round: Int, now: Moment, deadline: Moment, message: Remark) {
  claim succeeds == (seen_round == old @round() and now < deadline <= now + 24h * 365)
  claim if succeeds {
    @latest == CheckIn { round: @round(), at: now, deadline, message }
      and @round() == seen_round + 1
      and @confirmations.size == 0
      and @times_confirmed.size == 0
  }

  // Every note is then closed, and time alone will never open it.
  claim if succeeds {
    every note_terms: Terms {
      every later: Moment { not @opens(note_terms, later) }
    }
  }

  if seen_round != @round() {
    fail calls.invalid(
      "You've checked in from another screen since this one loaded, so this check-in didn't count. Look at your deadline, and check in again to change it."
    )
  }

  if deadline <= now {
    fail calls.invalid("That time has already passed. Choose a later one.")
  }

  if deadline > now + longest_wait { fail calls.invalid("Choose a deadline within a year.") }

  @latest = CheckIn { round: seen_round + 1, at: now, deadline, message }
  @confirmations = Map()
  @times_confirmed = Map()
  @entries_added = Map()
  @contacts = Map()
}

pub fn Watch.invite(edit self, address: Str, name: UserName, now: Moment) {
  if @editors.get(address) is some(holder) and not holder.is_called(name) {
    fail calls.invalid(
      "{holder.name} is already on your list at that address. To invite someone else there, remove {holder.name} first.",
      field: "to",
    )
  }

  match @standing_of(address) {
    some(:invited) | some(:accepted) => fail calls.invalid("You've already invited that address.")
    none if @editors.size >= max_editors =>
      fail calls.invalid("You can have up to {max_editors} editors. Remove one first.")
    else => {}
  }

  // She picks readers by name, and her history goes by name too.
  if @editors.any((other, editor) => other != address and editor.is_called(name)) {
    fail calls.invalid("You already have an editor called {name}. Add a surname or an initial.")
  }

  @add_invitation(address, name, now)
}

// Returns false if that's already their address. Even someone who had accepted is invited afresh,
// since whoever has the new address hasn't.
pub fn Watch.change_address(edit self, picked: PickedEditor, to: Str, now: Moment) -> Bool {
  spec from = picked.address
  claim succeeds
    == (not (old @latest is some(latest) and now >= latest.deadline)
      and (old @editors).get(from)?.name == picked.name
      and (to == from
        or (not (old @editors).has(to)
          and (old @recent_invitations).count(sent => now - sent < 24h) < 30)))
  claim if succeeds { result == (to != from) }
  claim @latest == old @latest and every other: Text {
    other == from
      or other == to
      or (@editors.get(other) == (old @editors).get(other)
        and @confirmations.get(other) == (old @confirmations).get(other))
  }

  if @is_overdue(now) {
    fail calls.invalid("You're overdue, so you can't change an address. Check in first.")
  }

  // A screen that's behind mustn't move someone else, who has since been given that address.
  editor = @find_picked_exactly(picked) else fail calls.not_found(
    "{picked.name} is no longer on your list at {picked.address}. Look at your editors again."
  )
  if to == picked.address { return false }
  if @editors.get(to) is some(other) {
    fail calls.invalid("{other.name} is already on your list at that address.", field: "to")
  }

  @add_invitation(to, editor.name, now)
  @remove_editor(picked.address)
  true
}

fn Watch.add_invitation(edit self, address: Str, name: UserName, now: Moment) {
  @recent_invitations.retain(sent => now - sent < 24h)
  if @recent_invitations.size >= max_invitations_a_day {
    fail calls.invalid(
      "You've sent {max_invitations_a_day} invitations in a day. Try again tomorrow."
    )
  }

  @recent_invitations.push(now)
  @editors[address] = Editor { name, standing: :invited }
}

pub fn Watch.remove_editor(edit self, address: Str) {
  _ = @editors.swap_remove(address)
  _ = @contacts.swap_remove(address)
  _ = @confirmations.swap_remove(address)
}

// ## What an editor does

pub fn Watch.accept(edit self, address: Str) { @set_standing(address, :accepted) }

pub fn Watch.decline(edit self, address: Str) {
  @set_standing(address, :declined)
  _ = @confirmations.swap_remove(address)
  _ = @contacts.swap_remove(address)
}

fn Watch.set_standing(edit self, address: Str, standing: Standing) {
  editor = @editors.get(address) else fail calls.not_found()
  @editors[address] = Editor { ..editor, standing }
}

pub fn Watch.confirm(edit self, address: Str, seen_round: Int, now: Moment, tried: Remark) {
  // The rules would all hold if nobody could confirm, so this claims exactly when someone can.
  claim succeeds
    == (old @standing_of(address) == :accepted
      and not (old @confirmations).has(address)
      and ((old @times_confirmed).get(address) else 0) < 15
      and old @latest is some(latest)
      and latest.round == seen_round
      and now >= latest.deadline)
  claim if succeeds { @confirmations.size == (old @confirmations).size + 1 }

  if @standing_of(address) != :accepted { fail calls.not_found() }
  if seen_round != @round() {
    fail calls.invalid(
      "There has been a check-in since this screen loaded, so your confirmation didn't count."
    )
  }

  if not @is_overdue(now) {
    fail calls.invalid("You can only confirm once a deadline has been missed.")
  }

  if @confirmations.has(address) { fail calls.invalid("You've already confirmed.") }

  times = @times_confirmed.get(address) else 0
  if times >= max_times_confirmed {
    fail calls.invalid("You can only confirm {max_times_confirmed} times in one silence.")
  }

  @times_confirmed[address] = times + 1
  @confirmations[address] = Confirmation { round: seen_round, at: now, tried }
  _ = @contacts.swap_remove(address)
}

pub fn Watch.withdraw(edit self, address: Str, seen_round: Int) {
  if seen_round != @round() {
    fail calls.invalid("A check-in has already cleared that confirmation.")
  }

  _ = @confirmations.swap_remove(address)
    else fail calls.invalid("You have no confirmation to withdraw.")
}

// `id` is that of the event which will hold its text.
pub fn Watch.add_entry(
  edit self,
  address: Str,
  seen_round: Int,
  now: Moment,
  kind: EntryKind,
  id: Str,
) {
  if seen_round != @round() {
    fail calls.invalid(
      "There has been a check-in since this screen loaded, so your entry wasn't added."
    )
  }

  if not @is_overdue(now) {
    fail calls.invalid("You can only add an entry once a deadline has been missed.")
  }

  added = @entries_added.get((address, kind)) else 0
  if added >= kind.limit {
    fail calls.invalid("You can only add {kind.limit} {kind.name}s in one silence.")
  }

  @entries_added[(address, kind)] = added + 1
  if kind == :contact {
    _ = @confirmations.swap_remove(address)
    @contacts[address] = Contact { id, at: now }
  }
}
