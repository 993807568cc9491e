// The rules for how a watch may change. They're written apart from the code in watch.stet that
// makes the changes, with their own words for "overdue" and "has accepted", so that one slip can't
// change both.
import server/saved_state { Tx }
import ./state { State }
import ./watch { Watch }

// `caller` is the address of whoever made the change.
pub fn keep(before: State, after: State, caller: Text?, edit tx: Tx) {
  kept_check_ins = tx.keeps_rule(
    "only she checks in, which sets a future deadline and clears the confirmations",
    all_changes(
      before,
      after,
      (owner, was, hers) => allows_check_in(was, hers, owner == tx.user_id, tx.now),
    ),
  )
  proved require kept_check_ins

  kept_editors = tx.keeps_rule(
    "she chooses her editors, and they accept",
    all_changes(
      before,
      after,
      (owner, was, hers) => allows_editors(was, hers, owner == tx.user_id, caller),
    ),
  )
  proved require kept_editors

  kept_names = tx.keeps_rule(
    "nobody takes another editor's place on her list",
    all_changes(before, after, (_, was, hers) => keeps_names(was, hers)),
  )
  proved require kept_names

  kept_confirmations = tx.keeps_rule(
    "an editor confirms for themselves, in this silence",
    all_changes(before, after, (_, was, hers) => allows_confirmations(was, hers, caller, tx.now)),
  )
  proved require kept_confirmations

  kept_withdrawals = tx.keeps_rule(
    "a confirmation goes with its editor",
    all_changes(before, after, (_, was, hers) => allows_withdrawals(was, hers, caller, tx.now)),
  )
  proved require kept_withdrawals

  kept_contacts = tx.keeps_rule(
    "a contact is its author's own, in this silence",
    all_changes(before, after, (_, was, hers) => allows_contacts(was, hers, caller, tx.now)),
  )
  proved require kept_contacts

  kept_endings = tx.keeps_rule(
    "nobody ends another editor's contact",
    all_changes(before, after, (_, was, hers) => allows_ending_contacts(was, hers, caller, tx.now)),
  )
  proved require kept_endings
}

pub fn invites_nobody(before: State, after: State) -> Bool {
  all_changes(before, after, (_, was, hers) => not adds_invitation(was, hers))
}

// Tests each watch that changed, given its owner. One that isn't saved counts as empty.
fn all_changes(before: State, after: State, allows: fn(Str, Watch, Watch) -> Bool) -> Bool {
  after.watches.all_changes(before.watches, (owner, was, hers) => {
    allows(owner, was else Watch {}, hers else Watch {})
  })
}

fn is_overdue(hers: Watch, now: Moment) -> Bool {
  hers.latest is some(latest) and now >= latest.deadline
}

fn has_accepted(hers: Watch, address: Str) -> Bool {
  hers.editors.get(address)?.standing == :accepted
}

fn allows_check_in(before: Watch, after: Watch, is_owner: Bool, now: Moment) -> Bool {
  if after.latest == before.latest { return true }
  latest = after.latest else return false
  is_owner
    and latest.round > before.round()
    and latest.at == now
    and latest.deadline > now
    and after.confirmations.size == 0
}

fn allows_editors(before: Watch, after: Watch, is_owner: Bool, caller: Text?) -> Bool {
  nobody_is_removed = before.editors.all((address, _) => after.editors.has(address))
  each_is_allowed = after.editors.all((address, editor) => {
    earlier = before.editors.get(address)
    is_invitation = is_owner and editor.standing == :invited and caller != address
    is_answer = caller == address
      and earlier is some(asked)
      and asked.standing != :declined
      and asked.name == editor.name
    earlier == editor or is_invitation or is_answer
  })

  (is_owner or nobody_is_removed) and each_is_allowed
}

// Notes name their readers by address, so whoever took over an address would get its notes.
fn keeps_names(before: Watch, after: Watch) -> Bool {
  before.editors.all((address, editor) => {
    holder = after.editors.get(address) else return true
    holder.is_called(editor.name)
  })
}

fn adds_invitation(before: Watch, after: Watch) -> Bool {
  after.editors.any((address, editor) => {
    editor.standing == :invited and before.editors.get(address)?.standing != :invited
  })
}

fn allows_confirmations(before: Watch, after: Watch, caller: Text?, now: Moment) -> Bool {
  after.confirmations.all((address, confirmation) => {
    if before.confirmations.get(address) == confirmation { return true }
    caller == address
      and has_accepted(after, address)
      and after.latest?.round == confirmation.round
      and is_overdue(after, now)
  })
}

// A new contact is its author's own, while she's overdue. None outlasts her check-in, or its
// author's confirming or leaving.
fn allows_contacts(before: Watch, after: Watch, caller: Text?, now: Moment) -> Bool {
  after.contacts.all((address, contact) => {
    is_editor = has_accepted(after, address)
    has_confirmed = after.confirmations.has(address)
    if before.contacts.get(address) != contact {
      return caller == address and is_editor and is_overdue(after, now) and not has_confirmed
    }

    after.latest == before.latest
      and (is_editor or not has_accepted(before, address))
      and (not has_confirmed or before.confirmations.has(address))
  })
}

fn allows_ending_contacts(before: Watch, after: Watch, caller: Text?, now: Moment) -> Bool {
  before.contacts.all((address, _) => {
    after.contacts.has(address) or may_end(before, after, address, caller, now)
  })
}

// A confirmation always ends when its editor leaves.
fn allows_withdrawals(before: Watch, after: Watch, caller: Text?, now: Moment) -> Bool {
  before.confirmations.all((address, _) => {
    if after.confirmations.has(address) {
      has_accepted(after, address) or not has_accepted(before, address)
    } else {
      may_end(before, after, address, caller, now)
    }
  })
}

// While she's overdue, only an editor, their leaving or her check-in ends their confirmation or
// their contact.
fn may_end(before: Watch, after: Watch, address: Str, caller: Text?, now: Moment) -> Bool {
  caller == address
    or after.latest != before.latest
    or not has_accepted(after, address)
    or not is_overdue(before, now)
}
