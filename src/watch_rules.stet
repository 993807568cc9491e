// How a watch may change. `State.rules` asks these about every change, so they're written apart
// from the code in watch.stet that makes the changes.
import ./watch { Watch }

pub fn allows_check_in(before: Watch, after: Watch, is_owner: Bool, now: Moment) -> Bool {
  if after.latest == before.latest { return true }
  latest = after.latest else return false
  is_owner
    and latest.round > before.round()
    and latest.at == now
    and latest.deadline > now
    and after.confirmations.size == 0
}

// `caller` is the address of whoever made the change.
pub fn allows_editors(before: Watch, after: Watch, is_owner: Bool, caller: Text?) -> Bool {
  nobody_is_removed = before.editors.all((address, _) => after.editors.has(address))
  each_is_allowed = after.editors.all((address, editor) => {
    earlier = before.editors.get(address)
    is_invitation = is_owner and editor.standing == :invited and caller != address
    is_answer = caller == address
      and earlier is some(asked)
      and asked.standing != :declined
      and asked.name == editor.name
    earlier == editor or is_invitation or is_answer
  })

  (is_owner or nobody_is_removed) and each_is_allowed
}

// Notes name their readers by address, so whoever took over an address would get its notes.
pub fn keeps_names(before: Watch, after: Watch) -> Bool {
  before.editors.all((address, editor) => {
    holder = after.editors.get(address) else return true
    holder.is_called(editor.name)
  })
}

pub fn adds_invitation(before: Watch, after: Watch) -> Bool {
  after.editors.any((address, editor) => {
    editor.standing == :invited and before.editors.get(address)?.standing != :invited
  })
}

pub fn allows_confirmations(before: Watch, after: Watch, caller: Text?, now: Moment) -> Bool {
  after.confirmations.all((address, confirmation) => {
    if before.confirmations.get(address) == confirmation { return true }
    latest = after.latest else return false
    caller == address
      and after.editors.get(address)?.standing == :accepted
      and confirmation.round == latest.round
      and now >= latest.deadline
  })
}

// A new contact is its author's own, while she's overdue. None outlasts her check-in, or its
// author's confirming or leaving.
pub fn allows_contacts(before: Watch, after: Watch, caller: Text?, now: Moment) -> Bool {
  after.contacts.all((address, contact) => {
    is_editor = after.editors.get(address)?.standing == :accepted
    has_confirmed = after.confirmations.has(address)
    if before.contacts.get(address) != contact {
      is_overdue = after.latest is some(latest) and now >= latest.deadline
      return caller == address and is_editor and is_overdue and not has_confirmed
    }

    after.latest == before.latest
      and (is_editor or before.editors.get(address)?.standing != :accepted)
      and (not has_confirmed or before.confirmations.has(address))
  })
}

// While she's overdue, only its author, their leaving or her check-in ends a contact.
pub fn allows_ending_contacts(before: Watch, after: Watch, caller: Text?, now: Moment) -> Bool {
  is_overdue = before.latest is some(latest) and now >= latest.deadline
  before.contacts.all((address, _) => {
    is_editor = after.editors.get(address)?.standing == :accepted
    after.contacts.has(address)
      or caller == address
      or after.latest != before.latest
      or not is_editor
      or not is_overdue
  })
}

// A confirmation ends when its editor leaves. While she's overdue, only they or a check-in can end
// it otherwise.
pub fn allows_withdrawals(before: Watch, after: Watch, caller: Text?, now: Moment) -> Bool {
  before.confirmations.all((address, _) => {
    was_editor = before.editors.get(address)?.standing == :accepted
    is_editor = after.editors.get(address)?.standing == :accepted
    if after.confirmations.has(address) {
      is_editor or not was_editor
    } else {
      is_overdue = before.latest is some(latest) and now >= latest.deadline
      caller == address or after.latest != before.latest or not is_editor or not is_overdue
    }
  })
}
