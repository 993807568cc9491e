import server/scenarios { checkpoint, kill, move_clock, set_peer, start, wait }
import ./helpers {
  Newsroom, check_in_for, confirm_silence, mail_to, missed, newsroom, opened, overdue, reminder,
  returned, send_invitation, text_for, withdraw_confirmation, write_note,
}
import ./main { play }

test "each person is emailed what concerns them, on time, and nothing from a note" with scenarios {
  play(() => {
    Newsroom { mara, ed, owner, .. } = newsroom()
    wait(5s)
    since = checkpoint()
    send_invitation(mara, "Hal")
    route = write_note(mara, "Northern route", 0, 1, ["Ed", "Hal"])
    for title in ["Fixer", "Driver"] { _ = write_note(mara, title, 2, 1, ["Flo"]) }
    check_in_for(mara, 4)

    wait(179m)
    expect mail_to("mara", since).is_empty()
    wait(60m)
    expect mail_to("mara", since) == ["Your check-in is due within an hour."]
    expect mail_to("ed", since).is_empty()
    wait(2m)
    expect mail_to("mara", since).last() == "You've missed your check-in."
    expect since.outgoing_calls("MAIL ed@")[0].body.contains("https://app.example/desk/{owner}")

    confirm_silence(ed)
    withdraw_confirmation(ed)
    confirm_silence(ed)
    expect text_for(ed, route) is not none
    wait(118m)
    expect mail_to("flo", since) == [overdue, reminder]
    wait(2m)
    for _ in 0..2 { check_in_for(mara, 24) }
    wait(1m)

    expect mail_to("ed", since) == [overdue, opened, returned]
    expect mail_to("flo", since) == [overdue, reminder, opened, returned]
    expect mail_to("gus", since) == [overdue, reminder, returned]
    expect mail_to("hal", since) == ["Mara asks you to be an editor."]
    expect since.places_reached("Northern route").is_empty()
  })
}

test "a deadline that passes while the server is down is announced when it's back" with scenarios {
  play(() => {
    check_in_for(newsroom().mara, 4)
    wait(1m)
    since = checkpoint()
    kill()
    wait(5h)
    start([])
    wait(1m)
    expect mail_to("ed", since) == [overdue]
    expect mail_to("mara", since) == ["You've missed your check-in."]
  })
}

test "alerts aren't held back to the time that a fast clock was showing" with scenarios {
  play(() => {
    _ = newsroom()
    wait(5s)
    since = checkpoint()
    set_peer("smtp", :down)
    move_clock(240h)
    wait(1m)

    // It's put right to before her deadline, or after it.
    is_late = each(false, true)
    move_clock((if is_late { 90m } else { 15m }) - 240h)
    wait(5m)
    set_peer("smtp", :ok)
    wait(1h)
    expect mail_to("mara", since) == [missed]
    expect mail_to("ed", since) == if is_late { [overdue, reminder] } else { [overdue] }
  })
}

test "a reminder that a fast clock made untrue comes an hour before the real deadline"
    with scenarios {
  play(() => {
    check_in_for(newsroom().mara, 4)
    wait(5s)
    since = checkpoint()
    set_peer("smtp", :down)
    for hours in [3, 2] {
      move_clock(1h * hours)
      wait(5s)
    }

    set_peer("smtp", :ok)
    wait(5m)
    move_clock(-5h)
    wait(170m)
    expect mail_to("mara", since) == [missed]
    wait(10m)
    expect mail_to("mara", since) == [missed, "Your check-in is due within an hour."]
  })
}
