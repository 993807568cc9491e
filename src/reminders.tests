import server/scenarios { Checkpoint, checkpoint, move_clock, wait }
import ./check_ins { check_in_for }
import ./main { play }
import ./notes { write_note }
import ./search { add_contact, add_lead }
import ./silence { Newsroom, confirm_silence, newsroom, withdraw_confirmation }

// Gives the time of each reminder to them, as in "13:00". A star marks one which says that a note
// is waiting only for confirmations.
fn reminders_to(name: Str, since: Checkpoint) -> List<Text> {
  since.outgoing_calls("MAIL {name}@example.com").filter_map(sent => {
    if not sent.body.starts_with("Mara is still overdue.") { return none }
    star = if sent.body.contains("A note is waiting only for confirmations.") { "*" } else { "" }
    time = sent.header("date").words().list()[4]
    some(Text("{time[..5]}{star}"))
  })
}

// A long `wait` moves the clock in large jumps, which would make reminders look late.
fn pass(time: Duration) { wait(time, jumps: time / 30s) }

test "reminders fall due at 1, 3, 6, 12 and 24 hours, and then daily until 30 days" {
  var hours = List<Int>()
  while next_hour(hours.last() else 0) is some(hour) {
    expect latest_hour(1h * hour) == hour and latest_hour(1h * hour - 1ms) == (hours.last() else 0)
    hours.push(hour)
  }

  expect hours[..7] == [1, 3, 6, 12, 24, 48, 72] and hours.size == 34 and hours.last() == 720
  expect latest_hour(24h * 400) == 720
}

test "editors are reminded unless they've confirmed, or added an entry since the last time"
    with scenarios {
  set_time_limit(5m)
  play(() => {
    Newsroom { mara, ed, flo, owner, .. } = newsroom()
    _ = write_note(mara, "Route", 0, 2, ["Flo"])
    since = checkpoint()
    pass(65m)
    confirm_silence(ed)
    pass(25m)
    add_lead(flo)
    pass(24h)
    expect reminders_to("gus", since) == ["11:00*", "13:00*", "16:00*", "22:00*", "10:00*"]
    expect reminders_to("flo", since) == ["13:00*", "16:00*", "22:00*", "10:00*"]
    expect since.outgoing_calls("MAIL gus@").last()?.contains("/desk/{owner}") == true

    wait(24h * 39)
    expect reminders_to("gus", since).size == 34
    for name in ["ed", "mara"] { expect reminders_to(name, since).is_empty() }

    // Many mailboxes hide an email whose id they have seen.
    to_gus = since.outgoing_calls("MAIL gus@")
    expect Set.of(to_gus.map(it => it.header("message-id"))).size == to_gus.size
  })
}

test "withdrawing skips one reminder, and a note only waits for confirmations after its delay"
    with scenarios {
  play(() => {
    Newsroom { mara, ed, .. } = newsroom()
    _ = write_note(mara, "Route", 6, 2, ["Flo"])
    since = checkpoint()
    pass(65m)
    confirm_silence(ed)
    pass(85m)
    withdraw_confirmation(ed)
    pass(330m)
    check_in_for(mara, 48)
    pass(6h)
    expect reminders_to("ed", since) == ["16:00*"]
    for name in ["flo", "gus"] {
      expect reminders_to(name, since) == ["11:00", "13:00", "16:00*"]
    }
  })
}

test "a note that's open isn't waiting for confirmations" with scenarios {
  play(() => {
    Newsroom { mara, ed, .. } = newsroom()
    _ = write_note(mara, "Route", 0, 1, ["Flo"])
    since = checkpoint()
    pass(65m)
    confirm_silence(ed)
    pass(1h)
    expect reminders_to("gus", since) == ["11:00"]
  })
}

test "after a false alarm, reminders start afresh" with scenarios {
  play(() => {
    ed = newsroom().ed
    wait(5s)
    move_clock(70m)
    add_contact(ed)
    if each(false, true) {
      move_clock(3h)
      wait(5s)
      move_clock(-3h)
    }

    move_clock(-55m)
    since = checkpoint()
    pass(2h)
    for name in ["ed", "flo", "gus"] { expect reminders_to(name, since) == ["11:00"] }
  })
}
