import tasks
import test_tabs { BrowserTab, css }
import server/scenarios { anonymous, becomes_true, move_clock, wait }
import ./check_ins
import ./editors
import ./helpers {
  Newsroom, check_in_for, confirm_silence, confirmers, joined, newsroom, open_her_page,
  send_invitation, situation_for, withdraw_confirmation,
}
import ./main { play }

// This presses twice, as someone would whose first press was stopped.
fn try_to_confirm(tab: BrowserTab) {
  for _ in 0..2 {
    if tab.is_visible("I can't reach Mara") { tab.click("I can't reach Mara") }
    wait(1s)
  }
}

test "once she's overdue, editors confirm, see each other's word, and can withdraw"
    with scenarios, test_tabs {
  play(() => {
    Newsroom { mara, ed, flo, .. } = newsroom()
    send_invitation(mara, "Hal")
    tab = open_her_page(ed)
    expect not tab.is_visible("I can't reach Mara")
    wait(61m)
    expect tab.is_visible("Confirmed by 0 of 3 editors")
    tab.type("What have you tried?", "Both phones")
    tab.click("I can't reach Mara")
    confirm_silence(flo)
    expect becomes_true(3s, () => tab.is_visible("Confirmed by 2 of 3 editors"))
    expect tab.texts(css(".colleagues div > *")) == [
      "Ed (you)", "Confirmed Mon, Mar 1, 10:01 AM", "“Both phones”",
      "Flo", "Confirmed Mon, Mar 1, 10:01 AM",
      "Gus", "gus@example.com",
    ]

    wait(1s)
    tab.click("Withdraw")
    expect tab.is_visible("Confirmed by 1 of 3 editors") and confirmers(ed) == ["Flo"]
    expect tab.is_visible("I can't reach Mara") and not tab.is_visible("Withdraw")
  })
}

// The page works this out by its own clock, which no claim covers.
test "an editor's screens show her as overdue from her deadline until she checks in"
    with scenarios, test_tabs {
  play(() => {
    Newsroom { mara, ed, .. } = newsroom()
    tab = if each(false, true) { open_her_page(ed) } else { ed.open_tab("/desk") }
    signs = css(".tally, .countdown .status")
    deadline = situation_for(ed).latest?.deadline else panic("she has checked in")
    wait(deadline - ed.send(Server.check_ins.server_time()) - 1s)
    expect tab.texts(signs) == ["On time"]

    // The page's clock ticks every five seconds.
    wait(7s)
    expect tab.texts(signs) == ["1", "Missed check-in"]
    check_in_for(mara, 4)
    expect becomes_true(3s, () => tab.texts(signs) == ["On time"])
  })
}

test "nobody confirms early, twice, or without being her editor" with scenarios {
  play(() => {
    Newsroom { mara, ed, owner, .. } = newsroom()
    confirming = Server.silence.confirm(owner, Seen.of(1), "")
    expect ed.send(confirming) fails e and e.message.contains("once a deadline has been missed")
    move_clock(1h)
    expect withdraw_confirmation(ed) fails e and e.message.contains("no confirmation to withdraw")
    ed.send(confirming)
    expect ed.send(confirming) fails e and e.message == "You've already confirmed."

    invitee = joined("Hal")
    send_invitation(mara, "Hal")
    for outsider in [copy mara, invitee, joined("Mal")] {
      expect outsider.send(confirming) fails e and e.kind is :not_found
      expect outsider.send(Server.silence.situation(owner)) fails e and e.kind is :not_found
    }

    expect anonymous().send(confirming) fails e and e.kind is :signed_out
    expect confirmers(ed) == ["Ed"]
  })
}

test "a check-in clears the confirmations, and an old screen can't act on the next silence"
    with scenarios {
  play(() => {
    Newsroom { mara, ed, flo, owner, .. } = newsroom()
    move_clock(1h)
    confirm_silence(flo)
    check_in_for(mara, 1)
    expect confirmers(ed).is_empty()

    move_clock(1h)
    confirm_silence(flo)
    expect ed.send(Server.silence.confirm(owner, Seen.of(1), "")) fails e
      and e.message.contains("didn't count")
    expect flo.send(Server.silence.withdraw(owner, Seen.of(1))) fails e
      and e.message.contains("already cleared")
    expect confirmers(ed) == ["Flo"]
  })
}

test "an editor is told if her check-in overtakes their confirmation" with scenarios, test_tabs {
  play(() => {
    Newsroom { mara, ed, .. } = newsroom()
    move_clock(1h)
    tab = open_her_page(ed)
    tab.set_network(:late_request(2s))
    tab.click("I can't reach Mara")
    check_in_for(mara, 4)
    expect becomes_true(10s, () => tab.screen().contains("your confirmation didn't count"))
    expect confirmers(ed).is_empty()
  })
}

test "a tab that slept through her check-in doesn't confirm the next silence unawares"
    with scenarios, test_tabs {
  play(() => {
    Newsroom { mara, ed, .. } = newsroom()
    move_clock(1h)
    tab = open_her_page(ed)
    tab.hide()
    check_in_for(mara, 1)
    wait(2h)
    tab.show()
    expect tab.screen().contains("Mara checked in after you opened this screen")
    expect not tab.is_visible("I can't reach Mara")
    tab.click("Reload to confirm")
    expect confirmers(ed).is_empty()
    tab.click("I can't reach Mara")
    expect confirmers(ed) == ["Ed"]
  })
}

test "a screen that was opened before her check-in can't confirm, even once it has caught up"
    with scenarios, test_tabs {
  play(() => {
    Newsroom { mara, ed, .. } = newsroom()
    move_clock(1h)
    tab = open_her_page(ed)
    check_in_for(mara, 1)
    wait(61m)
    expect tab.is_visible("Missed check-in")
    try_to_confirm(tab)
    expect confirmers(ed).is_empty()
  })
}

type Meanwhile = watched | asleep | offline

test "a screen's confirmation counts exactly when she hasn't checked in since it was opened"
    with scenarios, test_tabs {
  set_time_limit(120s)
  play(() => {
    Newsroom { mara, ed, .. } = newsroom()
    move_clock(each(0h, 1h))
    tab = open_her_page(ed)
    meanwhile = each(Meanwhile.watched, Meanwhile.asleep, Meanwhile.offline)
    if meanwhile == :asleep { tab.hide() }
    if meanwhile == :offline { tab.set_network(:offline) }

    has_checked_in = each(false, true)
    if has_checked_in { check_in_for(mara, 1) }
    move_clock(1h)
    wait(5s)
    if meanwhile == :asleep { tab.show() }
    tab.set_network(:ok)
    wait(10s)
    try_to_confirm(tab)
    expect confirmers(ed).is_empty() == has_checked_in

    // Opening her page again is all that it takes.
    tab.click(css("nav a[href='/desk']"))
    tab.click("Open Mara's page")
    try_to_confirm(tab)
    expect confirmers(ed) == ["Ed"]
  })
}

test "an editor who steps down or is removed no longer counts" with scenarios, test_tabs {
  play(() => {
    Newsroom { mara, ed, flo, gus, .. } = newsroom()
    move_clock(1h)
    for editor in [copy ed, copy flo, copy gus] { confirm_silence(editor) }
    mara.send(Server.editors.remove("Flo", "flo@example.com"))
    tab = open_her_page(gus)
    tab.click("Step down")
    tab.click("Yes, step down")
    expect tab.address() == "/desk" and confirmers(ed) == ["Ed"]
  })
}

test "confirmations that race each other all count once, and none outlives a racing check-in"
    with scenarios {
  play(() => {
    Newsroom { mara, ed, flo, gus, owner } = newsroom()
    move_clock(1h)
    confirming = Server.silence.confirm(owner, Seen.of(1), "")
    checking_in = Server.check_ins.check_in(Seen.of(1), :in_hours(1), "")
    simulate(only: [], () => {
      first = [ed.new_call(confirming), ed.new_call(confirming), flo.new_call(confirming)]
      replies = tasks.map_index(first.size, i => first[i].send())
      expect replies.count(reply => reply.status() == 200) == 2 and confirmers(ed) == ["Ed", "Flo"]

      second = [gus.new_call(confirming), mara.new_call(checking_in)]
      expect tasks.map_index(second.size, i => second[i].send())[1].status() == 200
      expect confirmers(ed).is_empty()
    })
  })
}
