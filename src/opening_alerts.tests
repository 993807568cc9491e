import server/scenarios { checkpoint, set_peer, start, wait }
import ./desk
import ./helpers {
  Newsroom, confirm_silence, delete_first_note, joined, mail_to, newsroom, opened, reminder,
  send_invitation, withdraw_confirmation, write_note,
}
import ./main { play }

test "a reader hears once of a note that closed during a mail outage, and opened again"
    with scenarios {
  play(() => {
    Newsroom { mara, ed, .. } = newsroom()
    _ = write_note(mara, "Route", 0, 1, ["Flo"])
    wait(61m)
    set_peer("smtp", :down)
    confirm_silence(ed)
    wait(5s)
    withdraw_confirmation(ed)
    wait(1m)
    since = checkpoint()
    set_peer("smtp", :ok)
    wait(30m)
    confirm_silence(ed)
    wait(1m)
    expect mail_to("flo", since) == [opened]
  })
}

test "a reader isn't sent to a note that closed while the relay was down" with scenarios {
  play(() => {
    Newsroom { mara, ed, .. } = newsroom()
    _ = write_note(mara, "Route", 0, 1, ["Flo"])
    wait(61m)
    since = checkpoint()
    set_peer("smtp", :down)
    confirm_silence(ed)
    wait(5s)
    is_deleted = each(false, true)
    if is_deleted { delete_first_note(mara) } else { withdraw_confirmation(ed) }
    set_peer("smtp", :ok)
    wait(1h)
    expect mail_to("flo", since) == [reminder]

    if is_deleted { withdraw_confirmation(ed) }
    for _ in 0..2 {
      confirm_silence(ed)
      wait(1m)
      expect mail_to("flo", since).size == 1 + Int(not is_deleted)
      withdraw_confirmation(ed)
    }
  })
}

test "a reader who was emailed about one note is emailed again only when another is open"
    with scenarios {
  play(() => {
    Newsroom { mara, ed, gus, .. } = newsroom()
    _ = write_note(mara, "Route", 0, 1, ["Flo"])
    _ = write_note(mara, "Fixer", 0, 2, ["Flo"])
    wait(61m)
    since = checkpoint()
    is_told_of_route = each(false, true)
    confirm_silence(ed)
    if is_told_of_route { wait(1m) }
    set_peer("smtp", :down)
    confirm_silence(gus)
    wait(5s)
    withdraw_confirmation(gus)
    set_peer("smtp", :ok)
    wait(30m)
    expect mail_to("flo", since) == [opened]
    confirm_silence(gus)
    wait(1m)
    expect mail_to("flo", since) == [opened, opened]
  })
}

// This plays the relay by hand, since a fake one is only slow once it has the whole email.
test "an email is left unfinished if its note closes while the relay is taking it" with scenarios {
  play(() => {
    Newsroom { mara, ed, .. } = newsroom()
    _ = write_note(mara, "Route", 0, 1, ["Flo"])
    wait(61m)
    start(["SMTP=127.0.0.1:2525"])
    scenarios.listen_at("relay", 2525)
    confirm_silence(ed)
    for line in ["220 Hello", "250 OK", "250 OK"] { _ = scenarios.write("relay", "{line}\r\n", 2s) }
    expect scenarios.write("relay", "250 OK\r\n", 2s)[0].body == "DATA\r\n"

    is_open = each(false, true)
    if not is_open { withdraw_confirmation(ed) }
    taken = scenarios.write("relay", "354 Go on\r\n", 2s)
    expect taken.any(it => it.body.ends_with("\r\n.\r\n")) == is_open
  })
}

test "a reader who accepts during a silence is emailed when a note first opens to them"
    with scenarios {
  play(() => {
    Newsroom { mara, ed, owner, .. } = newsroom()
    hal = joined("Hal")
    send_invitation(mara, "Hal")
    _ = write_note(mara, "Route", 0, 1, ["Hal"])
    wait(61m)
    confirm_silence(ed)
    withdraw_confirmation(ed)

    since = checkpoint()
    hal.send(Server.desk.answer(owner, true))
    wait(1h)
    expect mail_to("hal", since) == [reminder]
    confirm_silence(ed)
    wait(1m)
    expect mail_to("hal", since) == [reminder, opened]
  })
}
