import server/scenarios { checkpoint, move_clock, set_peer, start, wait }
import ./helpers {
  Newsroom, check_in_for, confirm_silence, mail_to, missed, newsroom, opened, overdue, reminder,
  returned, situation_for, text_for, write_note,
}
import ./main { play }

test "after a false alarm, a real silence starts with no confirmations, and alerts everyone"
    with scenarios {
  play(() => {
    Newsroom { mara, ed, flo, gus, .. } = newsroom()
    route = write_note(mara, "Route", 0, 2, ["Flo"])
    wait(5s)
    false_alarm = checkpoint()
    move_clock(70m)
    for editor in [copy ed, copy gus] { confirm_silence(editor) }
    wait(5s)
    expect mail_to("flo", false_alarm).sorted() == [opened, overdue]
    expect text_for(flo, route) is not none

    since = checkpoint()
    move_clock(-55m)
    if each(false, true) { start([]) }
    wait(5m)
    expect situation_for(ed).editors.all(it => it.confirmation is none)
    wait(39m)
    expect since.outgoing_calls("MAIL").is_empty()
    wait(2m)
    expect mail_to("mara", since) == [missed]
    for editor in ["ed", "flo", "gus"] { expect mail_to(editor, since) == [overdue] }

    for editor in [copy ed, gus] {
      expect text_for(flo, route) is none
      confirm_silence(editor)
    }

    wait(1m)
    expect text_for(flo, route) is not none and mail_to("flo", since) == [overdue, opened]
    check_in_for(mara, 24)
    expect mara.send(Server.history.silences()).size == 1
    expect mara.send(Server.history.report(none))?.readings.map(it => it.reader) == some(["Flo"])
  })
}

test "editors hear that she has checked in after a false alarm, and her history has no silence"
    with scenarios {
  play(() => {
    mara = newsroom().mara
    wait(5s)
    since = checkpoint()
    move_clock(70m)
    wait(5s)
    move_clock(-55m)
    wait(5m)
    check_in_for(mara, 24)
    wait(1m)
    expect mail_to("ed", since) == [overdue, returned]
    expect mara.send(Server.history.silences()).is_empty()
  })
}

test "email that was held up in a false alarm doesn't double that of the real one" with scenarios {
  play(() => {
    _ = newsroom()
    wait(5s)
    set_peer("smtp", :down)
    move_clock(70m)
    wait(5s)
    move_clock(-55m)
    wait(5m)
    since = checkpoint()
    set_peer("smtp", :ok)
    wait(41m)
    expect mail_to("mara", since) == [missed] and mail_to("ed", since) == [overdue]
    wait(1h)
    for editor in ["ed", "flo", "gus"] { expect mail_to(editor, since) == [overdue, reminder] }
    expect since.outgoing_calls("MAIL").size == 7
  })
}

// Many mailboxes hide an email whose id they have seen.
test "an alert doesn't have the id of the false alarm before it" with scenarios {
  play(() => {
    _ = newsroom()
    wait(5s)
    since = checkpoint()
    wait(61m)
    move_clock(-30m)
    wait(40m)
    expect Set.of(since.outgoing_calls("MAIL").map(it => it.header("message-id"))).size == 8
  })
}
