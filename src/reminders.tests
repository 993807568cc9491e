import server/scenarios { Checkpoint, checkpoint, kill, move_clock, set_peer, start, wait }
import ./desk
import ./editors
import ./helpers {
  Newsroom, add_contact, add_lead, check_in_for, confirm_silence, mail_to, newsroom,
  send_invitation, withdraw_confirmation, write_note,
}
import ./main { play }

// Gives the time of each reminder to them, as in "13:00". A star marks one which says that a note
// is waiting only for confirmations.
fn reminders_to(name: Str, since: Checkpoint) -> List<Text> {
  since.outgoing_calls("MAIL {name}@example.com").filter_map(sent => {
    if not sent.body.starts_with("Mara is still overdue.") { return none }
    star = if sent.body.contains("A note is waiting only for confirmations.") { "*" } else { "" }
    time = sent.header("date").words().list()[4]
    some(Text("{time[..5]}{star}"))
  })
}

// A long `wait` moves the clock in large jumps, which would make reminders look late.
fn pass(time: Duration) { wait(time, jumps: time / 30s) }

test "reminders fall due at 1, 3, 6, 12 and 24 hours, and then daily until 30 days" {
  var hours = List<Int>()
  while next_hour(hours.last() else 0) is some(hour) {
    expect latest_hour(1h * hour) == hour and latest_hour(1h * hour - 1ms) == (hours.last() else 0)
    hours.push(hour)
  }

  expect hours[..7] == [1, 3, 6, 12, 24, 48, 72] and hours.size == 34 and hours.last() == 720
  expect latest_hour(24h * 400) == 720
}

test "editors are reminded unless they've confirmed, or added an entry since the last time"
    with scenarios {
  set_time_limit(5m)
  play(() => {
    Newsroom { mara, ed, flo, owner, .. } = newsroom()
    _ = write_note(mara, "Route", 0, 2, ["Flo"])
    since = checkpoint()
    pass(65m)
    confirm_silence(ed)
    pass(25m)
    add_lead(flo)
    pass(24h)
    expect reminders_to("gus", since) == ["11:00*", "13:00*", "16:00*", "22:00*", "10:00*"]
    expect reminders_to("flo", since) == ["13:00*", "16:00*", "22:00*", "10:00*"]
    expect since.outgoing_calls("MAIL gus@").last()?.contains("/desk/{owner}") == true

    wait(24h * 39)
    expect reminders_to("gus", since).size == 34
    for name in ["ed", "mara"] { expect reminders_to(name, since).is_empty() }

    // Many mailboxes hide an email whose id they have seen.
    to_gus = since.outgoing_calls("MAIL gus@")
    expect Set.of(to_gus.map(it => it.header("message-id"))).size == to_gus.size
  })
}

test "withdrawing skips one reminder, and a note only waits for confirmations after its delay"
    with scenarios {
  play(() => {
    Newsroom { mara, ed, .. } = newsroom()
    _ = write_note(mara, "Route", 6, 2, ["Flo"])
    since = checkpoint()
    pass(65m)
    confirm_silence(ed)
    pass(85m)
    withdraw_confirmation(ed)
    pass(330m)
    check_in_for(mara, 48)
    pass(6h)
    expect reminders_to("ed", since) == ["16:00*"]
    for name in ["flo", "gus"] {
      expect reminders_to(name, since) == ["11:00", "13:00", "16:00*"]
    }
  })
}

test "a note that's open isn't waiting for confirmations" with scenarios {
  play(() => {
    Newsroom { mara, ed, .. } = newsroom()
    _ = write_note(mara, "Route", 0, 1, ["Flo"])
    since = checkpoint()
    pass(65m)
    confirm_silence(ed)
    pass(1h)
    expect reminders_to("gus", since) == ["11:00"]
  })
}

test "after a false alarm, reminders start afresh" with scenarios {
  play(() => {
    ed = newsroom().ed
    wait(5s)
    move_clock(70m)
    add_contact(ed)
    if each(false, true) {
      move_clock(3h)
      wait(5s)
      move_clock(-3h)
    }

    move_clock(-55m)
    since = checkpoint()
    pass(2h)
    for name in ["ed", "flo", "gus"] { expect reminders_to(name, since) == ["11:00"] }
  })
}

test "after a mail outage, an editor gets one reminder unless they've since confirmed"
    with scenarios {
  set_time_limit(120s)
  play(() => {
    Newsroom { mara, ed, flo, .. } = newsroom()
    _ = write_note(mara, "Route", 0, 2, ["Flo"])
    wait(90m)
    set_peer("smtp", :down)
    wait(90m)
    add_lead(flo)
    wait(90m)
    add_contact(ed)
    wait(30m)
    confirm_silence(ed)
    wait(150m)
    since = checkpoint()
    set_peer("smtp", :ok)
    pass(1h)
    for name in ["flo", "gus"] { expect mail_to(name, since) == ["Mara is still overdue."] }
    expect since.outgoing_calls("MAIL").size == 2
  })
}

type Outage = server | relay | relay_then_server

// It lasts until 16:30.
fn have_outage(outage: Outage, length: Duration) {
  if outage == :server { kill() } else { set_peer("smtp", :down) }
  wait(length - 4h)
  if outage == :relay_then_server { kill() }
  wait(4h)
  set_peer("smtp", :ok)
  if outage != :relay { start([]) }
}

test "an outage leaves one reminder, or none if it held up the first alert" with scenarios {
  set_time_limit(5m)
  play(() => {
    _ = newsroom()
    since = checkpoint()
    holds_up_alert = each(false, true)
    before = if holds_up_alert { 30m } else { 90m }
    wait(before)
    have_outage(each(Outage.all), 450m - before)
    pass(329m)
    for name in ["ed", "flo", "gus"] {
      expect mail_to(name, since).count(it => it == "Mara has missed a check-in.") == 1
      expect reminders_to(name, since).size == Int(not holds_up_alert)
    }

    later = checkpoint()
    pass(2m)
    for name in ["ed", "flo", "gus"] { expect reminders_to(name, later) == ["22:00"] }
  })
}

test "an entry from before the server's outage only excuses the reminder that came next"
    with scenarios {
  play(() => {
    ed = newsroom().ed
    wait(90m)
    add_lead(ed)
    since = checkpoint()
    kill()
    outage = each(1h, 3h)
    wait(outage)
    start([])
    wait(1m)
    expect reminders_to("ed", since).size == Int(outage == 3h)
  })
}

type Meanwhile = nothing | confirms | adds_entry | steps_down | is_removed | she_checks_in

test "a held-up reminder is dropped for good once its editor acts or leaves, or she checks in"
    with scenarios {
  set_time_limit(120s)
  play(() => {
    Newsroom { mara, ed, owner, .. } = newsroom()
    wait(90m)
    set_peer("smtp", :down)
    wait(35m)
    meanwhile = each(Meanwhile.all)
    match meanwhile {
      :nothing => {}
      :confirms => confirm_silence(ed)
      :adds_entry => add_lead(ed)
      :steps_down => ed.send(Server.desk.answer(owner, false))
      :is_removed => mara.send(Server.editors.remove("Ed", "ed@example.com"))
      :she_checks_in => check_in_for(mara, 24)
    }

    if meanwhile is :steps_down | :is_removed {
      send_invitation(mara, "Ed")
      ed.send(Server.desk.answer(owner, true))
    }

    since = checkpoint()
    set_peer("smtp", :ok)
    pass(30m)
    expect reminders_to("ed", since).size == Int(meanwhile == :nothing)
    expect reminders_to("gus", since).size == Int(meanwhile != :she_checks_in)
  })
}

// This plays the relay by hand, since a fake one is only slow once it has the whole email.
test "a reminder is left unfinished if its note stops waiting while the relay is taking it"
    with scenarios {
  play(() => {
    Newsroom { mara, ed, flo, .. } = newsroom()
    _ = write_note(mara, "Route", 0, 2, ["Ed"])
    wait(65m)
    add_lead(flo)
    confirm_silence(ed)
    start(["SMTP=127.0.0.1:2525"])
    scenarios.listen_at("relay", 2525)
    move_clock(55m)
    wait(3s)
    for line in ["220 Hello", "250 OK", "250 OK"] { _ = scenarios.write("relay", "{line}\r\n", 2s) }
    expect scenarios.write("relay", "250 OK\r\n", 2s)[0].body == "DATA\r\n"

    is_waiting = each(false, true)
    if not is_waiting { confirm_silence(flo) }
    taken = scenarios.write("relay", "354 Go on\r\n", 2s)
    expect taken.any(it => it.body.ends_with("\r\n.\r\n")) == is_waiting
  })
}

test "every idle editor is reminded, whatever fails at a reminder time" with scenarios {
  set_time_limit(5m)
  play(() => {
    _ = newsroom()
    move_clock(1h)
    wait(1m)
    since = checkpoint()
    simulate(() => {
      move_clock(1h)
      wait(5s)
    })

    wait(30m)
    later = checkpoint()
    move_clock(90m)
    wait(1m)
    for name in ["ed", "flo", "gus"] {
      expect reminders_to(name, later).size == 1 and reminders_to(name, since).size >= 2
    }
  })
}

test "a clock that ran days fast within a silence doesn't hold back the reminders" with scenarios {
  play(() => {
    ed = newsroom().ed
    wait(70m)
    move_clock(240h)
    wait(5s)
    add_lead(ed)
    move_clock(-240h)
    since = checkpoint()
    pass(3h)
    expect reminders_to("gus", since) == ["11:00", "13:00"]
    expect reminders_to("ed", since) == ["13:00"]
  })
}

test "a silence that an earlier release began is scheduled for its next reminder time" {
  deadline = Moment.epoch() + 10h
  var db = State {}
  db.people.insert("mara", state.Person { name: "Mara", address: "mara@example.com" })
  var hers = watch.Watch {
    latest: watch.CheckIn { round: 1, at: Moment.epoch(), deadline, message: "" },
  }

  hers.editors["ed@example.com"] = watch.Editor { name: "Ed", standing: :accepted }
  db.watches.insert("mara", hers)
  db.alarms.insert("mara", Alarm { is_raised: true })

  (hours_overdue, next_due) = each((4, some(deadline + 6h)), (800, none))
  var tx = saved_state.fake_tx("", deadline + 1h * hours_overdue)
  expect owners_off_schedule(db, tx.now) == ["mara"]
  alerts.catch_up(edit db, edit tx, "mara")
  expect db.alarm_of("mara").due == next_due and db.alarm_of("mara").reminders.queued.is_empty()
  expect owners_off_schedule(db, tx.now).is_empty()
}
