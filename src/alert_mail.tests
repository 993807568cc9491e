import server/scenarios { checkpoint, move_clock, set_peer, start, wait }
import ./desk
import ./editors
import ./helpers {
  Newsroom, check_in_for, confirm_silence, joined, joined_at, mail_to, missed, newsroom, opened,
  overdue, reminder, returned, send_invitation, withdraw_confirmation, write_note,
}
import ./main { play }
import ./watch

test "a server with a bad mail setting says that it can't send alerts, and keeps them"
    with scenarios {
  play(() => {
    _ = newsroom()
    wait(1m)
    since = checkpoint()
    start(["MAIL_FROM=nobody"])
    wait(2h)
    expect since.was_logged("nobody is told of a missed check-in")
    start(["MAIL_FROM=app@example.com"])
    wait(1m)
    expect mail_to("ed", since) == [overdue]
  })
}

test "email that the relay held up is only sent if it's still true, and they're still her editor"
    with scenarios {
  play(() => {
    mara = newsroom().mara
    wait(1m)
    set_peer("smtp", :down)
    wait(1h)
    check_in_for(mara, 1)
    wait(61m)
    since = checkpoint()
    mara.send(Server.editors.remove("Gus", "gus@example.com"))
    set_peer("smtp", :ok)
    wait(30m)
    expect mail_to("gus", since).is_empty()
    expect mail_to("ed", since) == [overdue]
  })
}

test "every alert that's still true is sent, however long the relay was down or refusing it"
    with scenarios {
  set_time_limit(5m)
  play(() => {
    Newsroom { mara, ed, .. } = newsroom()
    _ = write_note(mara, "Route", 0, 1, ["Ed"])
    wait(1m)
    set_peer("smtp", each(:down, :status(550)))
    wait(1h)
    confirm_silence(ed)
    is_back = each(false, true)
    if is_back { check_in_for(mara, 168) }
    wait(96h, jumps: 2_000)  // so that no retry is skipped

    since = checkpoint()
    set_peer("smtp", :ok)
    wait(30m)
    if is_back {
      expect mail_to("ed", since) == [returned] and mail_to("mara", since).is_empty()
    } else {
      expect mail_to("ed", since).sorted() == [opened, overdue]
      expect mail_to("mara", since) == ["You've missed your check-in."]
    }
  })
}

test "an invitation that's refused is tried for about two days" with scenarios {
  set_time_limit(120s)
  play(() => {
    mara = joined("Mara")
    set_peer("smtp", :status(550))
    send_invitation(mara, "Hal")
    outage = each(24h, 72h)
    wait(outage, jumps: 2_000)
    since = checkpoint()
    set_peer("smtp", :ok)
    wait(30m)
    expect mail_to("hal", since).is_empty() == (outage == 72h)
  })
}

type Upset = withdrawal | confirmer_leaves | reader_leaves | clock_in_delay | clock_before_deadline

test "an email that's held up isn't sent while it's untrue, and is sent once it's true again"
    with scenarios {
  set_time_limit(5m)
  play(() => {
    Newsroom { mara, ed, flo, gus, owner } = newsroom()
    _ = write_note(mara, "Route", 1, 1, ["Flo"])
    wait(5s)
    since = checkpoint()
    set_peer("smtp", :down)
    move_clock(130m)
    confirm_silence(ed)
    wait(5s)

    upset = each(Upset.all)
    match upset {
      :withdrawal => withdraw_confirmation(ed)
      :confirmer_leaves => ed.send(Server.desk.answer(owner, false))
      :reader_leaves => flo.send(Server.desk.answer(owner, false))
      :clock_in_delay => move_clock(-50m)
      :clock_before_deadline => move_clock(-110m)
    }

    if each(false, true) { start([]) }
    set_peer("smtp", :ok)
    wait(30m)
    expect not mail_to("flo", since).has(opened)
    if upset is :reader_leaves | :clock_before_deadline { expect mail_to("flo", since).is_empty() }

    if upset == :reader_leaves {
      send_invitation(mara, "Flo")
      flo.send(Server.desk.answer(owner, true))
    } else if upset != :clock_in_delay {
      wait(15m)
      confirm_silence(gus)
    }

    wait(2h)
    expect mail_to("flo", since).filter(it => not it.contains("asks you")).sorted()
      == [opened, overdue, reminder]
    expect mail_to("mara", since).count(it => it == missed) == 1
  })
}

test "a name that would break an email's subject is refused" {
  expect watch.UserName.of("Mara\r\nBcc: mal@example.com") is none
}

test "an email goes out whatever script her name is in" with scenarios {
  play(() => {
    since = checkpoint()
    name = each("Zoë مارا", "𐍈".repeat(100), "A\u{2028}B\u{85}")
    send_invitation(joined_at(name, "mara@example.com"), "Ed")
    wait(1m)
    expect mail_to("ed", since).size == 1
  })
}
