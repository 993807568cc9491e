// The rules for who may save a note, and how much. One of them covers invitations too.
import settings { Given }
import server/saved_state { Tx }
import ./site_settings { Settings }
import ./state { State }
import ./watch_rules

// `caller` is the address of whoever made the change.
pub fn keep(before: State, after: State, caller: Text?, edit tx: Tx) {
  kept_notes = tx.keeps_rule(
    "only she writes, changes or deletes her notes",
    are_hers(before, after, tx.user_id),
  )
  proved require kept_notes

  kept_roster = tx.keeps_rule(
    "only someone who is listed adds a note or invites",
    adds_nothing(before, after) or is_in_newsroom(caller),
  )
  proved require kept_roster

  kept_room =
    tx.keeps_rule("notes never grow past the room that's set aside for them", fit(before, after))
  proved require kept_room
}

fn are_hers(before: State, after: State, user_id: Str) -> Bool {
  after.notes.all_changes(before.notes, (key, _, _) => key.0 == user_id)
    and after.notes.all_new_values(before.notes, it => it.contents.owner, owner => owner == user_id)
}

fn adds_nothing(before: State, after: State) -> Bool {
  after.notes.all_changes(before.notes, (_, was, _) => was is not none)
    and watch_rules.invites_nobody(before, after)
}

fn is_in_newsroom(caller: Text?) -> Bool {
  caller is some(address) and Given<Settings>.get().roster.lists(address)
}

// She may change a note's terms, or shorten it, however full the server is.
fn fit(before: State, after: State) -> Bool {
  after.notes.all_changes(before.notes, (_, was, now) => {
    room = max(before.size_of_notes(), Given<Settings>.get().room_for_notes)
    now is none or now?.contents == was?.contents or after.size_of_notes() <= room
  })
}
