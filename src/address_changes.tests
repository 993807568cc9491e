// She changes an editor's address.
import calls
import tasks
import test_tabs { css }
import server/scenarios { TestClient, checkpoint, move_clock, set_peer, start, wait }
import ../share/terms { PickedEditor }
import ./check_ins
import ./desk
import ./editors
import ./helpers {
  Newsroom, add_slip, can_join, change_address, check_in_for, confirm_silence, confirmers,
  editors_of, email_at, hal_at_slip, joined, joined_at, mail_to, mistyped, newsroom,
  newsroom_with_slip, readers_of, saved_rows, send_invitation, signed_in, submit_address, text_for,
}
import ./history
import ./main { play }
import ./notes { Details }
import ./reading
import ./silence
import ./watch

const readers_after_change: List<Text> = [
  "flo@example.com hal@example.com",
  "hal@example.com",
  "ed@example.com",
]

fn all_but_readers(mara: TestClient) -> List<(Text, Moment, Details)> {
  mara.send(Server.notes.list()).map(listed => {
    var details = mara.send(Server.notes.one(listed.id)).details
    details.terms.readers = []
    (copy listed.id, listed.edited_at, details)
  })
}

test "an editor keeps their name and their notes at a new address, which alone is emailed"
    with scenarios {
  play(() => {
    Newsroom { mara, ed, owner, .. } = newsroom_with_slip()
    (rest, latest) = (all_but_readers(mara), mara.send(Server.check_ins.latest()))
    since = checkpoint()
    expect change_address(mara, "Hal", mistyped, "Hal@Example.com")
    wait(5m)
    expect editors_of(mara) == [
      "Ed ed@example.com accepted",
      "Flo flo@example.com accepted",
      "Gus gus@example.com accepted",
      "Hal hal@example.com invited",
    ]
    expect mail_to("hal", since) == ["Mara asks you to be an editor."]
    expect since.outgoing_calls("MAIL").size == 1
    expect readers_of(mara) == readers_after_change and all_but_readers(mara) == rest
    expect mara.send(Server.check_ins.latest()) == latest

    hal = joined("Hal")
    hal.send(Server.desk.answer(owner, true))
    wait(50m)
    confirm_silence(ed)
    expect text_for(hal, rest[0].0) == "Secret: Route"
    expect mara.send(Server.history.report(none))?.readings
        .map(it => "{it.title} {it.reader} {it.address}")
      == some(["Route Hal hal@example.com"])
  })
}

test "a stranger at the old address can't accept from the screen that has the invitation"
    with scenarios, test_tabs {
  play(() => {
    mara = newsroom_with_slip().mara
    stranger = joined_at("Sam", mistyped)
    tab = stranger.open_tab("/desk")
    tab.set_network(:late_request(5s))
    tab.click("Accept Mara's invitation")
    expect change_address(mara, "Hal", mistyped, "hal@example.com")
    wait(10s)
    expect tab.screen().contains("That invitation is no longer open.")
    expect stranger.send(Server.desk.overview())
      == desk.Desk { invitations: [], correspondents: [] }
    expect editors_of(mara).last() == "Hal hal@example.com invited"
  })
}

test "a held-up invitation to the old address is never sent" with scenarios {
  play(() => {
    mara = newsroom().mara
    wait(1m)
    since = checkpoint()
    set_peer("smtp", :down)
    add_slip(mara)
    wait(9m)
    expect change_address(mara, "Hal", mistyped, "hal@example.com")
    set_peer("smtp", :ok)
    wait(30m)
    expect since.outgoing_calls("MAIL").size == 1 and mail_to("hal", since).size == 1
  })
}

test "an editor who had accepted has to accept at the new address, and the old one is shut out"
    with scenarios {
  play(() => {
    Newsroom { mara, ed, flo, owner, .. } = newsroom_with_slip()
    (route, moved) = (mara.send(Server.notes.list())[0].id, joined("Florence"))
    wait(1h)
    set_peer("smtp", :down)
    check_in_for(mara, 1)
    wait(5s)
    since = checkpoint()
    expect change_address(mara, "Flo", "flo@example.com", "florence@example.com")
    expect editors_of(mara)[1] == "Flo florence@example.com invited"
    set_peer("smtp", :ok)
    wait(61m)
    confirm_silence(ed)
    wait(1m)

    expect mail_to("ed", since)[0] == "Mara has checked in." and mail_to("flo", since).is_empty()
    expect mail_to("florence", since) == ["Mara asks you to be an editor."]
    for outsider in [flo, copy moved] {
      expect outsider.send(Server.desk.overview()).correspondents.is_empty()
      expect outsider.send(Server.silence.situation(owner)) fails e and e.kind is :not_found
      expect outsider.send(Server.reading.record(owner, route)) fails e and e.kind is :not_found
    }

    moved.send(Server.desk.answer(owner, true))
    expect text_for(moved, route) == "Secret: Route"
  })
}

test "a change that's refused, or to the address that they have, changes and sends nothing"
    with scenarios {
  play(() => {
    Newsroom { mara, ed, .. } = newsroom_with_slip()
    (saved, since) = (saved_rows(), checkpoint())
    for (to, reason) in [
      ("mara@example.com", "You can't be your own editor."),
      ("FLO@example.com", "Flo is already on your list at that address."),
    ] {
      expect change_address(mara, "Hal", mistyped, to) fails e and e.message == reason
    }

    expect not change_address(mara, "Hal", mistyped, "HAL@exmaple.com")
    expect not change_address(mara, "Flo", "flo@example.com", "Flo@example.com")
    expect change_address(ed, "Hal", mistyped, "hal@example.com") fails e and e.kind is :not_found
    wait(1m)
    expect saved_rows() == saved and since.outgoing_calls("MAIL").is_empty()
  })
}

test "she can't change an address from the instant of her deadline, until she checks in" {
  var hers = watch.Watch {}
  (start_time, deadline) = (Moment.epoch(), Moment.epoch() + 1h)
  hers.invite(mistyped, "Hal", start_time)
  expect hers.change_address(hal_at_slip, "a@example.com", start_time)
  hers.check_in(0, start_time, deadline, "")
  moved = PickedEditor { name: "Hal", address: "a@example.com" }
  expect hers.change_address(moved, mistyped, deadline - 1ms)
  expect hers.change_address(hal_at_slip, "hal@example.com", deadline) fails e
    and e.message == "You're overdue, so you can't change an address. Check in first."
  hers.check_in(1, deadline, deadline + 1h, "")
  expect hers.change_address(hal_at_slip, "hal@example.com", deadline)
}

test "someone who declined is invited at the new address, but nobody can be given theirs"
    with scenarios {
  play(() => {
    Newsroom { mara, owner, .. } = newsroom_with_slip()
    send_invitation(mara, "Ivy")
    for invitee in [joined_at("Sam", mistyped), joined("Ivy")] {
      invitee.send(Server.desk.answer(owner, false))
    }

    since = checkpoint()
    expect change_address(mara, "Hal", mistyped, "ivy@example.com") fails e
      and e.message == "Ivy is already on your list at that address."
    expect not change_address(mara, "Hal", mistyped, mistyped)
    expect editors_of(mara)[3] == "Hal hal@exmaple.com declined"
    expect change_address(mara, "Hal", mistyped, "hal@example.com")
    wait(1m)
    expect editors_of(mara)[3..] == ["Hal hal@example.com invited", "Ivy ivy@example.com declined"]
    expect readers_of(mara) == readers_after_change and mail_to("hal", since).size == 1
  })
}

test "a change needs no thirteenth place, and counts as one of her 30 invitations" with scenarios {
  play(() => {
    mara = newsroom_with_slip().mara
    for number in 5..=12 { send_invitation(mara, "e{number}") }
    expect not change_address(mara, "Hal", mistyped, "HAL@exmaple.com")
    for _ in 0..9 {
      expect change_address(mara, "Hal", mistyped, "hal@example.com")
      expect change_address(mara, "Hal", "hal@example.com", mistyped)
    }

    expect editors_of(mara).size == 12
    saved = saved_rows()
    for (name, from) in [("Hal", mistyped), ("Ed", "ed@example.com")] {
      expect change_address(mara, name, from, "new@example.com") fails e
        and e.message == "You've sent 30 invitations in a day. Try again tomorrow."
    }

    expect not change_address(mara, "Hal", mistyped, mistyped)
    expect saved_rows() == saved and editors_of(mara).last() == "Hal hal@exmaple.com invited"
  })
}

test "a change needs NEWSROOM to list her, and then only the new address can join" with scenarios {
  play(() => {
    _ = newsroom_with_slip()
    start(["NEWSROOM=other.example"])
    (mara, saved) = (signed_in("Mara"), saved_rows())
    for (name, from) in [("Hal", mistyped), ("Ed", "ed@example.com")] {
      expect change_address(mara, name, from, "hal@example.com") fails e
        and e.message.contains("isn't on this site's newsroom list")
    }

    expect not change_address(mara, "Hal", mistyped, mistyped) and saved_rows() == saved

    start(["NEWSROOM=mara@example.com"])
    expect change_address(mara, "Hal", mistyped, "hal@example.com")
    wait(1m)
    expect can_join("hal@example.com") and not can_join(mistyped)
  })
}

test "a confirmation from a false alarm doesn't pass to the new address" with scenarios {
  play(() => {
    Newsroom { mara, ed, flo, gus, owner } = newsroom()
    moved = joined("Edward")
    move_clock(70m)
    for editor in [ed, flo] { confirm_silence(editor) }
    move_clock(-30m)
    expect change_address(mara, "Ed", "ed@example.com", "edward@example.com")
    moved.send(Server.desk.answer(owner, true))
    move_clock(30m)
    expect confirmers(gus) == ["Flo"]
    expect mara.send(Server.history.report(none))?.events.last()?.what == some(:left("Ed"))
  })
}

test "of two changes that race with an acceptance and an edit, one is made, on every note"
    with scenarios {
  set_time_limit(120s)
  play(() => {
    Newsroom { mara, owner, .. } = newsroom_with_slip()
    stranger = joined_at("Sam", mistyped)
    bank = mara.send(Server.notes.one(mara.send(Server.notes.list())[2].id))
    var wider = copy bank.details
    wider.terms.readers.push(hal_at_slip)
    addresses = ["hal@example.com", "hal@example.org"]
    simulate(only: [], () => {
      var racing = addresses.map(to => {
        mara.new_call(Server.editors.change_address("Hal", mistyped, email_at(to)))
      })

      racing.push(mara.new_call(Server.notes.update(bank.id, calls.Edit.of(bank.details, wider))))
      racing.push(stranger.new_call(Server.desk.answer(owner, true)))
      worked = tasks.map_index(racing.size, i => racing[i].send()).map(it => it.status() == 200)
      expect worked[0] != worked[1]
      winner = addresses[Int(worked[1])]
      expect editors_of(mara)[3..] == ["Hal {winner} invited"]
      expect readers_of(mara) == [
        "flo@example.com {winner}",
        winner,
        if worked[2] { "ed@example.com {winner}" } else { "ed@example.com" },
      ]
    })
  })
}

// ## On her screen

test "she changes an address from her list, and is told why one is refused"
    with scenarios, test_tabs {
  play(() => {
    mara = newsroom_with_slip().mara
    (tab, saved) = (mara.open_tab("/editors"), saved_rows())
    tab.click("Change address for Flo")
    expect tab.has_text(css("dialog .alert"), "Until Flo accepts again")
    tab.click("Cancel")

    tab.click("Change address for Hal")
    expect tab.count(css("dialog .alert")) == 0
    for (to, reason) in [
      ("mara@example.com", "You can't be your own editor."),
      ("FLO@example.com", "Flo is already on your list at that address."),
      ("nope", "This must be an email address, such as ann@example.com."),
      ("hål@example.com", "This must be an email address, such as ann@example.com."),
    ] {
      submit_address(tab, to)
      expect tab.has_text(css("dialog"), reason)
    }

    submit_address(tab, "HAL@exmaple.com")
    expect tab.screen().contains("That's already Hal's address") and saved_rows() == saved

    wait(50m)
    tab.click("Change address for Hal")
    submit_address(tab, "Hal@Example.com")
    expect tab.has_text(css("dialog"), "You're overdue, so you can't change an address.")
    check_in_for(mara, 1)
    tab.click("Change and invite")
    expect tab.count(css("dialog[open]")) == 0
    expect tab.screen().contains("An invitation is on its way to Hal's new address.")
    expect tab.texts(css(".list small"))
      == ["ed@example.com", "flo@example.com", "gus@example.com", "hal@example.com"]
    expect tab.texts(css(".list .badge")) == ["Accepted", "Accepted", "Accepted", "Invited"]
    expect mara.open_tab("/notes").texts(css(".readers"))
      == ["For Flo and Hal", "For Hal", "For Ed"]
  })
}

test "a change whose reply is lost is made once, and a second screen's is then refused"
    with scenarios, test_tabs {
  play(() => {
    mara = newsroom_with_slip().mara
    (first, second, since) = (mara.open_tab("/editors"), mara.open_tab("/editors"), checkpoint())
    for tab in [first, second] { tab.click("Change address for Hal") }
    first.set_network(:lost_reply(1))
    submit_address(first, "hal@example.com")
    wait(10s)
    expect first.count(css("dialog[open]")) == 0

    submit_address(second, "hal@example.org")
    expect second.has_text(css("dialog"), "Hal is no longer on your list at hal@exmaple.com.")
    wait(1m)
    expect editors_of(mara)[3..] == ["Hal hal@example.com invited"]
    expect since.outgoing_calls("MAIL").size == 1 and mail_to("hal", since).size == 1
  })
}
