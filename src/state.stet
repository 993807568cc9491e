// What the server saves, and the rules that it follows. Rows are held in memory, and each change is
// synced to a log on disk before the reply is sent.
import server/members
import server/saved_state
import server/store
import ./watch { UserName, Watch }
import ./watch_rules

// The email address is one that they've shown is theirs, in lower case.
pub data Person { name: UserName, address: Text }

pub data WatchIndexes { editor: store.Index<Text> }

pub WatchIndexes is store.Indexes<Text, Watch> {
  fn add_keys(edit self, _owner: Text, row: Watch) {
    for address, _ in row.editors { @editor.add(address) }
  }
}

pub type State {
  pub people: store.Table<Text, Person> = store.Table(),  // by user id
  // By the id of the correspondent, who is called a row's owner.
  pub watches: store.Table<Text, Watch, store.InMemory, WatchIndexes> = store.Table(),
}

pub State is store.Tables

pub const database = saved_state.Database<State>.new()

// Users sign in with an email address that they've shown is theirs. Their session is in a cookie.
pub const store_options: saved_state.Options = saved_state.Options {
  members: members.Options { token_transport: :cookie, names: :confirmed_emails },
}

pub State is saved_state.Stored {
  keeps_members = true
  keeps_jobs = true

  // This runs after every change, whichever mutation, job or sign-up made it. If a rule is broken,
  // nothing is saved. Each `proved require` also has `stet prove` show that no change breaks it.
  fn rules(before: State, after: State, edit tx: saved_state.Tx) {
    State { people, watches } = after
    caller = before.people.get(tx.user_id)?.address

    people_are_fixed = people.all_old_rows(before.people, _ => false)
    kept_people = tx.keeps_rule("nobody's name or address changes", people_are_fixed)
    proved require kept_people

    check_ins_are_hers = watches.all_changes(before.watches, (owner, was, now) => {
      watch_rules.allows_check_in(was else Watch {}, now else Watch {}, owner == tx.user_id, tx.now)
    })

    kept_check_ins =
      tx.keeps_rule("only she checks in, and with a future deadline", check_ins_are_hers)
    proved require kept_check_ins

    editors_are_chosen = watches.all_changes(before.watches, (owner, was, now) => {
      watch_rules.allows_editors(was else Watch {}, now else Watch {}, owner == tx.user_id, caller)
    })

    kept_editors = tx.keeps_rule("she chooses her editors, and they accept", editors_are_chosen)
    proved require kept_editors
  }
}
