import email
import server/scenarios { checkpoint, kill, move_clock, set_peer, start, wait }
import ./desk
import ./editors
import ./helpers {
  Newsroom, add_contact, being_told, change, check_in_for, confirm_silence, delete_first_note,
  first_on_desk, heard, inviter_of, joined, joined_as, mail_to, missed, new_editor, newsroom,
  newsroom_with_slip, nobody_told, opened, overdue, reminder, returned, send_invitation,
  situation_for, stepped_down, text_for, what_she_heard, withdraw_confirmation, write_note,
}
import ./history
import ./main { play }

test "each person is emailed what concerns them, on time, and nothing from a note" with scenarios {
  play(() => {
    Newsroom { mara, ed, owner, .. } = newsroom()
    wait(5s)
    since = checkpoint()
    send_invitation(mara, "Hal")
    route = write_note(mara, "Northern route", 0, 1, ["Ed", "Hal"])
    for title in ["Fixer", "Driver"] { _ = write_note(mara, title, 2, 1, ["Flo"]) }
    check_in_for(mara, 4)

    wait(179m)
    expect mail_to("mara", since).is_empty()
    wait(60m)
    expect mail_to("mara", since) == ["Your check-in is due within an hour."]
    expect mail_to("ed", since).is_empty()
    wait(2m)
    expect mail_to("mara", since).last() == "You've missed your check-in."
    expect since.outgoing_calls("MAIL ed@")[0].body.contains("https://app.example/desk/{owner}")

    confirm_silence(ed)
    withdraw_confirmation(ed)
    confirm_silence(ed)
    expect text_for(ed, route) is not none
    wait(118m)
    expect mail_to("flo", since) == [overdue, reminder]
    wait(2m)
    for _ in 0..2 { check_in_for(mara, 24) }
    wait(1m)

    expect mail_to("ed", since) == [overdue, opened, returned]
    expect mail_to("flo", since) == [overdue, reminder, opened, returned]
    expect mail_to("gus", since) == [overdue, reminder, returned]
    expect mail_to("hal", since) == ["Mara asks you to be an editor."]
    expect since.places_reached("Northern route").is_empty()
  })
}

// She's left with Hal, who hasn't answered, and with Ed, who has yet to accept at his new address.
fn newsroom_with_nobody() -> Newsroom {
  Newsroom { mara, flo, gus, owner, .. } = newsroom_with_slip()
  ed = joined("Edward")
  mara.send(Server.editors.remove("Flo", "flo@example.com"))
  mara.send(Server.editors.remove("Gus", "gus@example.com"))
  expect change(mara, "Ed", "ed@example.com", "edward@example.com")
  wait(45m)
  Newsroom { mara, ed, flo, gus, owner }
}

test "if none of her editors has accepted, her one email says that nobody is being told"
    with scenarios {
  play(() => {
    _ = newsroom_with_nobody()
    since = checkpoint()
    wait(2h)
    expect what_she_heard(since) == [nobody_told] and since.outgoing_calls("MAIL").size == 1
  })
}

test "if an editor accepts while her email is held up, it says that they're told, and they are"
    with scenarios {
  play(() => {
    Newsroom { ed, owner, .. } = newsroom_with_nobody()
    since = checkpoint()
    set_peer("smtp", :down)
    wait(10m)
    ed.send(Server.desk.answer(owner, true))
    wait(5m)
    set_peer("smtp", :ok)
    wait(30m)
    expect what_she_heard(since) == [being_told]
    expect mail_to("edward", since) == [overdue] and since.outgoing_calls("MAIL").size == 2
  })
}

type Move = accepts | steps_down | is_removed
data Turn { is_hals: Bool, move: Move }
type Turns = List<Turn> where it.size <= 5

test "whoever comes and goes while her email is held up, it's true of her editors when it's sent" (
  before_deadline: Turns,
  after_deadline: Turns,
) with scenarios {
  set_time_limit(5m)
  play(() => {
    mara = joined("Mara")
    everyone = Map.of(["Ed", "Hal"], name => (Text(name), joined(name)))
    send_invitation(mara, "Ed")
    owner = inviter_of(everyone.get("Ed") else never)
    check_in_for(mara, 1)
    wait(5s)
    since = checkpoint()
    set_peer("smtp", :down)

    var accepted = Set<Text>()
    for turns in [before_deadline, after_deadline] {
      for Turn { is_hals, move } in turns {
        name = if is_hals { "Hal" } else { "Ed" }
        (editor, address) = (everyone.get(name) else never, "{name.lower_ascii()}@example.com")
        _ = accepted.swap_remove(name)
        match move {
          :accepts => {
            _ = mara.post_call(Server.editors.invite(name, email.Email.read(address) else never))
            editor.send(Server.desk.answer(owner, true))
            _ = accepted.add(name)
          }
          :steps_down => _ = editor.post_call(Server.desk.answer(owner, false))
          :is_removed => _ = mara.post_call(Server.editors.remove(name, address))
        }
      }

      move_clock(61m)
      wait(5s)
    }

    set_peer("smtp", :ok)
    wait(30m)
    expect what_she_heard(since) == [if accepted.is_empty() { nobody_told } else { being_told }]
    for name, _ in everyone {
      expect mail_to(name.lower_ascii(), since).filter(it => not it.contains("asks you"))
        == if accepted.has(name) { [overdue] } else { [] }
    }
  })
}

test "a deadline that passes while the server is down is announced when it's back" with scenarios {
  play(() => {
    check_in_for(newsroom().mara, 4)
    wait(1m)
    since = checkpoint()
    kill()
    wait(5h)
    start([])
    wait(1m)
    expect mail_to("ed", since) == [overdue]
    expect mail_to("mara", since) == ["You've missed your check-in."]
  })
}

test "a server with a bad mail setting says that it can't send alerts, and keeps them"
    with scenarios {
  play(() => {
    _ = newsroom()
    wait(1m)
    since = checkpoint()
    start(["MAIL_FROM=nobody"])
    wait(2h)
    expect since.was_logged("nobody is told of a missed check-in")
    start(["MAIL_FROM=app@example.com"])
    wait(1m)
    expect mail_to("ed", since) == [overdue]
  })
}

test "email that the relay held up is only sent if it's still true, and they're still her editor"
    with scenarios {
  play(() => {
    mara = newsroom().mara
    wait(1m)
    set_peer("smtp", :down)
    wait(1h)
    check_in_for(mara, 1)
    wait(61m)
    since = checkpoint()
    mara.send(Server.editors.remove("Gus", "gus@example.com"))
    set_peer("smtp", :ok)
    wait(30m)
    expect mail_to("gus", since).is_empty()
    expect mail_to("ed", since) == [overdue]
  })
}

test "every alert that's still true is sent, however long the relay was down or refusing it"
    with scenarios {
  set_time_limit(5m)
  play(() => {
    Newsroom { mara, ed, .. } = newsroom()
    _ = write_note(mara, "Route", 0, 1, ["Ed"])
    wait(1m)
    set_peer("smtp", each(:down, :status(550)))
    wait(1h)
    confirm_silence(ed)
    is_back = each(false, true)
    if is_back { check_in_for(mara, 168) }
    wait(96h, jumps: 2_000)  // so that no retry is skipped

    since = checkpoint()
    set_peer("smtp", :ok)
    wait(30m)
    if is_back {
      expect mail_to("ed", since) == [returned] and mail_to("mara", since).is_empty()
    } else {
      expect mail_to("ed", since).sorted() == [opened, overdue]
      expect mail_to("mara", since) == ["You've missed your check-in."]
    }
  })
}

test "an invitation that's refused is tried for about two days" with scenarios {
  set_time_limit(120s)
  play(() => {
    mara = joined("Mara")
    set_peer("smtp", :status(550))
    send_invitation(mara, "Hal")
    outage = each(24h, 72h)
    wait(outage, jumps: 2_000)
    since = checkpoint()
    set_peer("smtp", :ok)
    wait(30m)
    expect mail_to("hal", since).is_empty() == (outage == 72h)
  })
}

test "a reader hears once of a note that closed during a mail outage, and opened again"
    with scenarios {
  play(() => {
    Newsroom { mara, ed, .. } = newsroom()
    _ = write_note(mara, "Route", 0, 1, ["Flo"])
    wait(61m)
    set_peer("smtp", :down)
    confirm_silence(ed)
    wait(5s)
    withdraw_confirmation(ed)
    wait(1m)
    since = checkpoint()
    set_peer("smtp", :ok)
    wait(30m)
    confirm_silence(ed)
    wait(1m)
    expect mail_to("flo", since) == [opened]
  })
}

test "a reader isn't sent to a note that closed while the relay was down" with scenarios {
  play(() => {
    Newsroom { mara, ed, .. } = newsroom()
    _ = write_note(mara, "Route", 0, 1, ["Flo"])
    wait(61m)
    since = checkpoint()
    set_peer("smtp", :down)
    confirm_silence(ed)
    wait(5s)
    is_deleted = each(false, true)
    if is_deleted { delete_first_note(mara) } else { withdraw_confirmation(ed) }
    set_peer("smtp", :ok)
    wait(1h)
    expect mail_to("flo", since) == [reminder]

    if is_deleted { withdraw_confirmation(ed) }
    for _ in 0..2 {
      confirm_silence(ed)
      wait(1m)
      expect mail_to("flo", since).size == 1 + Int(not is_deleted)
      withdraw_confirmation(ed)
    }
  })
}

type Upset = withdrawal | confirmer_leaves | reader_leaves | clock_in_delay | clock_before_deadline

test "an email that's held up isn't sent while it's untrue, and is sent once it's true again"
    with scenarios {
  set_time_limit(5m)
  play(() => {
    Newsroom { mara, ed, flo, gus, owner } = newsroom()
    _ = write_note(mara, "Route", 1, 1, ["Flo"])
    wait(5s)
    since = checkpoint()
    set_peer("smtp", :down)
    move_clock(130m)
    confirm_silence(ed)
    wait(5s)

    upset = each(Upset.all)
    match upset {
      :withdrawal => withdraw_confirmation(ed)
      :confirmer_leaves => ed.send(Server.desk.answer(owner, false))
      :reader_leaves => flo.send(Server.desk.answer(owner, false))
      :clock_in_delay => move_clock(-50m)
      :clock_before_deadline => move_clock(-110m)
    }

    if each(false, true) { start([]) }
    set_peer("smtp", :ok)
    wait(30m)
    expect not mail_to("flo", since).has(opened)
    if upset is :reader_leaves | :clock_before_deadline { expect mail_to("flo", since).is_empty() }

    if upset == :reader_leaves {
      send_invitation(mara, "Flo")
      flo.send(Server.desk.answer(owner, true))
    } else if upset != :clock_in_delay {
      wait(15m)
      confirm_silence(gus)
    }

    wait(2h)
    expect mail_to("flo", since).filter(it => not it.contains("asks you")).sorted()
      == [opened, overdue, reminder]
    expect mail_to("mara", since).count(it => it == missed) == 1
  })
}

test "a reader who was emailed about one note is emailed again only when another is open"
    with scenarios {
  play(() => {
    Newsroom { mara, ed, gus, .. } = newsroom()
    _ = write_note(mara, "Route", 0, 1, ["Flo"])
    _ = write_note(mara, "Fixer", 0, 2, ["Flo"])
    wait(61m)
    since = checkpoint()
    is_told_of_route = each(false, true)
    confirm_silence(ed)
    if is_told_of_route { wait(1m) }
    set_peer("smtp", :down)
    confirm_silence(gus)
    wait(5s)
    withdraw_confirmation(gus)
    set_peer("smtp", :ok)
    wait(30m)
    expect mail_to("flo", since) == [opened]
    confirm_silence(gus)
    wait(1m)
    expect mail_to("flo", since) == [opened, opened]
  })
}

// This plays the relay by hand, since a fake one is only slow once it has the whole email.
test "an email is left unfinished if its note closes while the relay is taking it" with scenarios {
  play(() => {
    Newsroom { mara, ed, .. } = newsroom()
    _ = write_note(mara, "Route", 0, 1, ["Flo"])
    wait(61m)
    start(["SMTP=127.0.0.1:2525"])
    scenarios.listen_at("relay", 2525)
    confirm_silence(ed)
    for line in ["220 Hello", "250 OK", "250 OK"] { _ = scenarios.write("relay", "{line}\r\n", 2s) }
    expect scenarios.write("relay", "250 OK\r\n", 2s)[0].body == "DATA\r\n"

    is_open = each(false, true)
    if not is_open { withdraw_confirmation(ed) }
    taken = scenarios.write("relay", "354 Go on\r\n", 2s)
    expect taken.any(it => it.body.ends_with("\r\n.\r\n")) == is_open
  })
}

test "her email is left unfinished if her last editor leaves while the relay is taking it"
    with scenarios {
  play(() => {
    mara = joined("Mara")
    ed = new_editor(mara, "Ed")
    check_in_for(mara, 1)
    wait(59m)
    start(["SMTP=127.0.0.1:2525"])
    scenarios.listen_at("relay", 2525)
    move_clock(1m)
    wait(1s)
    for line in ["220 Hello", "250 OK"] { _ = scenarios.write("relay", "{line}\r\n", 2s) }
    expect scenarios.write("relay", "250 OK\r\n", 2s)[0].body.contains("mara@example.com")
    expect scenarios.write("relay", "250 OK\r\n", 2s)[0].body == "DATA\r\n"

    stays = each(false, true)
    if not stays { ed.send(Server.desk.answer(first_on_desk(ed), false)) }

    taken = scenarios.write("relay", "354 Go on\r\n", 2s)
    expect taken.any(it => it.body.ends_with("\r\n.\r\n")) == stays
  })
}

test "a reader who accepts during a silence is emailed when a note first opens to them"
    with scenarios {
  play(() => {
    Newsroom { mara, ed, owner, .. } = newsroom()
    hal = joined("Hal")
    send_invitation(mara, "Hal")
    _ = write_note(mara, "Route", 0, 1, ["Hal"])
    wait(61m)
    confirm_silence(ed)
    withdraw_confirmation(ed)

    since = checkpoint()
    hal.send(Server.desk.answer(owner, true))
    wait(1h)
    expect mail_to("hal", since) == [reminder]
    confirm_silence(ed)
    wait(1m)
    expect mail_to("hal", since) == [reminder, opened]
  })
}

test "she's emailed when an editor steps down, but not who, and not for a decline or a removal"
    with scenarios {
  play(() => {
    Newsroom { mara, flo, owner, .. } = newsroom()
    hal = joined("Hal")
    send_invitation(mara, "Hal")
    wait(10m)
    since = checkpoint()
    for _ in 0..2 { _ = flo.post_call(Server.desk.answer(owner, false)) }
    hal.send(Server.desk.answer(owner, false))
    mara.send(Server.editors.remove("Gus", "gus@example.com"))
    wait(30m)

    expect mail_to("mara", since) == [stepped_down]
    sent = copy since.outgoing_calls("MAIL mara@")[0]
    expect sent.body.contains("https://app.example/editors")
    expect not sent.contains("Flo") and not sent.contains("flo@")
  })
}

type Sequel = nothing | removal | second_departure

test "a held-up email about an editor's stepping down is untrue once they've accepted again"
    with scenarios {
  play(() => {
    Newsroom { mara, ed, owner, .. } = newsroom()
    check_in_for(mara, 24)
    wait(5s)
    since = checkpoint()
    set_peer("smtp", :down)
    ed.send(Server.desk.answer(owner, false))
    send_invitation(mara, "Ed")
    is_back = each(false, true)
    if is_back { ed.send(Server.desk.answer(owner, true)) }

    sequel = each(Sequel.all)
    if sequel == :removal { mara.send(Server.editors.remove("Ed", "ed@example.com")) }
    if sequel == :second_departure { ed.send(Server.desk.answer(owner, false)) }
    check_in_for(mara, 24)
    set_peer("smtp", :ok)
    wait(30m)
    expect mail_to("mara", since).size == Int(not is_back or sequel == :second_departure)
  })
}

test "that email is also untrue once they've accepted at a new address" with scenarios {
  play(() => {
    Newsroom { mara, ed, owner, .. } = newsroom()
    moved = joined("Edward")
    check_in_for(mara, 24)
    wait(5s)
    since = checkpoint()
    is_held_up = each(false, true)
    if is_held_up { set_peer("smtp", :down) }
    ed.send(Server.desk.answer(owner, false))
    wait(5s)
    expect change(mara, "Ed", "ed@example.com", "edwrad@example.com")
    expect change(mara, "Ed", "edwrad@example.com", "edward@example.com")
    is_back = each(false, true)
    if is_back { moved.send(Server.desk.answer(owner, true)) }

    if is_held_up { set_peer("smtp", :ok) }
    wait(30m)
    expect mail_to("mara", since).size == Int(not (is_held_up and is_back))
  })
}

test "her other editors are emailed once about a contact, without its text or its author"
    with scenarios {
  play(() => {
    Newsroom { mara, ed, gus, owner, .. } = newsroom()
    send_invitation(mara, "Hal")
    wait(80m)
    since = checkpoint()
    add_contact(ed, "She rang from Goma")
    confirm_silence(gus)
    wait(30m)
    for name in ["flo", "gus"] { expect mail_to(name, since) == [heard] }
    expect since.outgoing_calls("MAIL").size == 2
    for sent in since.outgoing_calls("MAIL") {
      expect sent.body.contains("https://app.example/desk/{owner}")
      expect not sent.body.contains("Ed") and not sent.contains("ed@")
    }

    expect since.places_reached("Goma").is_empty()
  })
}

type AfterContact = stands | confirms | adds_another | author_leaves | checks_in | false_alarm

test "a held-up email about a contact is only sent if that one still stands" with scenarios {
  play(() => {
    Newsroom { mara, ed, owner, .. } = newsroom()
    wait(61m)
    since = checkpoint()
    set_peer("smtp", :down)
    add_contact(ed)
    wait(5s)
    next = each(AfterContact.all)
    match next {
      :stands => {}
      :confirms => confirm_silence(ed)
      :adds_another => add_contact(ed)
      :author_leaves => ed.send(Server.desk.answer(owner, false))
      :checks_in => check_in_for(mara, 24)
      :false_alarm => move_clock(-10m)
    }

    set_peer("smtp", :ok)
    wait(30m)
    expect mail_to("flo", since).count(it => it == heard) == Int(next is :stands | :adds_another)
  })
}

test "an editor who left before hearing of a contact is told if they return while it stands"
    with scenarios {
  play(() => {
    Newsroom { mara, ed, flo, owner, .. } = newsroom()
    wait(61m)
    since = checkpoint()
    set_peer("smtp", :down)
    add_contact(ed)
    wait(5s)
    flo.send(Server.desk.answer(owner, false))
    set_peer("smtp", :ok)
    wait(20m)
    expect mail_to("flo", since).is_empty()

    still_stands = each(false, true)
    if not still_stands { confirm_silence(ed) }
    send_invitation(mara, "Flo")
    flo.send(Server.desk.answer(owner, true))
    wait(20m)
    expect mail_to("flo", since).count(it => it == heard) == Int(still_stands)
  })
}

test "every editor hears of a silence, whatever fails as the deadline passes" with scenarios {
  set_time_limit(5m)
  play(() => {
    _ = newsroom()
    wait(1m)
    since = checkpoint()
    simulate(() => {
      move_clock(1h)
      wait(5s)
    })

    wait(30m)
    for editor in ["ed", "flo", "gus"] { expect mail_to(editor, since).has(overdue) }
  })
}

test "after a false alarm, a real silence starts with no confirmations, and alerts everyone"
    with scenarios {
  play(() => {
    Newsroom { mara, ed, flo, gus, .. } = newsroom()
    route = write_note(mara, "Route", 0, 2, ["Flo"])
    wait(5s)
    false_alarm = checkpoint()
    move_clock(70m)
    for editor in [copy ed, copy gus] { confirm_silence(editor) }
    wait(5s)
    expect mail_to("flo", false_alarm).sorted() == [opened, overdue]
    expect text_for(flo, route) is not none

    since = checkpoint()
    move_clock(-55m)
    if each(false, true) { start([]) }
    wait(5m)
    expect situation_for(ed).editors.all(it => it.confirmation is none)
    wait(39m)
    expect since.outgoing_calls("MAIL").is_empty()
    wait(2m)
    expect mail_to("mara", since) == [missed]
    for editor in ["ed", "flo", "gus"] { expect mail_to(editor, since) == [overdue] }

    for editor in [copy ed, gus] {
      expect text_for(flo, route) is none
      confirm_silence(editor)
    }

    wait(1m)
    expect text_for(flo, route) is not none and mail_to("flo", since) == [overdue, opened]
    check_in_for(mara, 24)
    expect mara.send(Server.history.silences()).size == 1
    expect mara.send(Server.history.report(none))?.readings.map(it => it.reader) == some(["Flo"])
  })
}

test "editors hear that she has checked in after a false alarm, and her history has no silence"
    with scenarios {
  play(() => {
    mara = newsroom().mara
    wait(5s)
    since = checkpoint()
    move_clock(70m)
    wait(5s)
    move_clock(-55m)
    wait(5m)
    check_in_for(mara, 24)
    wait(1m)
    expect mail_to("ed", since) == [overdue, returned]
    expect mara.send(Server.history.silences()).is_empty()
  })
}

test "email that was held up in a false alarm doesn't double that of the real one" with scenarios {
  play(() => {
    _ = newsroom()
    wait(5s)
    set_peer("smtp", :down)
    move_clock(70m)
    wait(5s)
    move_clock(-55m)
    wait(5m)
    since = checkpoint()
    set_peer("smtp", :ok)
    wait(41m)
    expect mail_to("mara", since) == [missed] and mail_to("ed", since) == [overdue]
    wait(1h)
    for editor in ["ed", "flo", "gus"] { expect mail_to(editor, since) == [overdue, reminder] }
    expect since.outgoing_calls("MAIL").size == 7
  })
}

test "alerts aren't held back to the time that a fast clock was showing" with scenarios {
  play(() => {
    _ = newsroom()
    wait(5s)
    since = checkpoint()
    set_peer("smtp", :down)
    move_clock(240h)
    wait(1m)

    // It's put right to before her deadline, or after it.
    is_late = each(false, true)
    move_clock((if is_late { 90m } else { 15m }) - 240h)
    wait(5m)
    set_peer("smtp", :ok)
    wait(1h)
    expect mail_to("mara", since) == [missed]
    expect mail_to("ed", since) == if is_late { [overdue, reminder] } else { [overdue] }
  })
}

test "a reminder that a fast clock made untrue comes an hour before the real deadline"
    with scenarios {
  play(() => {
    check_in_for(newsroom().mara, 4)
    wait(5s)
    since = checkpoint()
    set_peer("smtp", :down)
    for hours in [3, 2] {
      move_clock(1h * hours)
      wait(5s)
    }

    set_peer("smtp", :ok)
    wait(5m)
    move_clock(-5h)
    wait(170m)
    expect mail_to("mara", since) == [missed]
    wait(10m)
    expect mail_to("mara", since) == [missed, "Your check-in is due within an hour."]
  })
}

// Many mailboxes hide an email whose id they have seen.
test "an alert doesn't have the id of the false alarm before it" with scenarios {
  play(() => {
    _ = newsroom()
    wait(5s)
    since = checkpoint()
    wait(61m)
    move_clock(-30m)
    wait(40m)
    expect Set.of(since.outgoing_calls("MAIL").map(it => it.header("message-id"))).size == 8
  })
}

test "a name that would break an email's subject is refused" {
  expect watch.UserName.of("Mara\r\nBcc: mal@example.com") is none
}

test "an email goes out whatever script her name is in" with scenarios {
  play(() => {
    since = checkpoint()
    send_invitation(joined_as(each("Zoë مارا", "𐍈".repeat(100), "A\u{2028}B\u{85}"), "mara"), "Ed")
    wait(1m)
    expect mail_to("ed", since).size == 1
  })
}
