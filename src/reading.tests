import calls { Seen }
import test_tabs { css }
import server/scenarios { becomes_true, kill, move_clock, start, wait }
import ./editors
import ./helpers {
  Newsroom, check_in_for, confirm_silence, newsroom, open_her_page, send_invitation, text_for,
  withdraw_confirmation, write_note,
}
import ./main { play }
import ./notes

test "notes open in stages, and close in front of a reader when she checks in"
    with scenarios, test_tabs {
  play(() => {
    Newsroom { mara, ed, gus, .. } = newsroom()
    send_invitation(mara, "Hal")
    _ = write_note(mara, "Sources", 5, 3, ["Ed"])
    _ = write_note(mara, "Fixer", 2, 2, ["Flo"])
    _ = write_note(mara, "Route", 0, 1, ["Flo", "Ed", "Hal"])
    move_clock(90m)
    (tab, stages) = (open_her_page(ed), css(".stage h3, .stage p"))
    expect tab.is_visible("0 of 3 notes open")
    expect tab.texts(stages) == [
      "Sealed, for you",
      "Needs 1 more confirmation",
      "Sealed, for others",
      "Needs 2 more confirmations, and 1 hour 30 minutes to pass",
      "Sealed, for you",
      "Needs 3 more confirmations, and 4 hours 30 minutes to pass",
    ]

    tab.click("I can't reach Mara")
    confirm_silence(gus)
    expect becomes_true(3s, () => tab.is_visible("Opens in 1 hour 30 minutes"))
    expect gus.open_tab("/desk").texts(css("article .badge")) == ["2 confirmations", "1 note open"]
    wait(90m)
    wait(10s)
    expect tab.is_visible("2 of 3 notes open") and not tab.is_visible("Read Fixer")
    expect tab.texts(stages) == [
      "Route",
      "Open to Ed and Flo",
      "Fixer",
      "Open to Flo",
      "Sealed, for you",
      "Needs 1 more confirmation, and 3 hours to pass",
    ]

    expect not tab.received_text().contains("Secret")
    tab.click("Read Route")
    expect tab.is_visible("Secret: Route")
    check_in_for(mara, 24)
    expect becomes_true(3s, () => tab.is_visible("This note is sealed"))
    expect not tab.screen().contains("Route")
  })
}

test "a note needs both its delay and its confirmations, in either order" with scenarios {
  play(() => {
    Newsroom { mara, ed, flo, gus, .. } = newsroom()
    id = write_note(mara, "Route", 2, 2, ["Ed"])
    move_clock(1h)
    confirm_silence(flo)
    confirm_silence(gus)
    move_clock(119m)
    expect text_for(ed, id) is none
    move_clock(1m)
    expect text_for(ed, id) == "Secret: Route" and text_for(flo, id) is none

    withdraw_confirmation(gus)
    move_clock(100h)
    expect text_for(ed, id) is none
    confirm_silence(ed)
    expect text_for(ed, id) == "Secret: Route"
  })
}

test "an old link shows nothing in a later silence until that reading is recorded"
    with scenarios, test_tabs {
  play(() => {
    Newsroom { mara, ed, owner, .. } = newsroom()
    id = write_note(mara, "Route", 0, 1, ["Ed"])
    move_clock(1h)
    confirm_silence(ed)
    expect text_for(ed, id) is not none
    check_in_for(mara, 1)
    move_clock(1h)
    expect ed.send(Server.reading.record(owner, id)) fails e
      and e.message == "That note isn't open to you now."

    confirm_silence(ed)
    tab = ed.open_tab("/desk/{owner}/notes/{id}")
    expect not tab.received_text().contains("Secret")
    tab.click("Read it")
    expect tab.is_visible("Secret: Route")
  })
}

type Sequel = no_change | check_in | withdrawal | deletion | removal

test "Back shows a note again only once the server has said that it's still open"
    with scenarios, test_tabs {
  set_time_limit(120s)
  play(() => {
    Newsroom { mara, ed, flo, .. } = newsroom()
    _ = write_note(mara, "Route", 0, 1, ["Ed"])
    move_clock(1h)
    confirm_silence(flo)
    tab = open_her_page(ed)
    tab.click("Read Route")
    tab.click("Back to Mara")

    sequel = each(Sequel.all)
    match sequel {
      :no_change => {}
      :check_in => check_in_for(mara, 24)
      :withdrawal => withdraw_confirmation(flo)
      :deletion => mara.send(Server.notes.delete(Seen.of(mara.send(Server.notes.list())[0])))
      :removal => mara.send(Server.editors.remove("Ed", "ed@example.com"))
    }

    wait(3s)
    tab.set_network(:offline)
    tab.back()
    wait(20s)
    expect not tab.screen().contains("Secret")
    tab.set_network(:ok)
    wait(20s)
    expect tab.is_visible("Secret: Route") == (sequel == :no_change)
  })
}

test "a reader who is removed loses an open note" with scenarios, test_tabs {
  play(() => {
    Newsroom { mara, ed, flo, owner, .. } = newsroom()
    id = write_note(mara, "Route", 0, 1, ["Ed"])
    move_clock(1h)
    confirm_silence(flo)
    expect text_for(ed, id) is not none
    tab = ed.open_tab("/desk/{owner}/notes/{id}")
    expect tab.is_visible("Secret: Route")
    mara.send(Server.editors.remove("Ed", "ed@example.com"))
    expect ed.send(Server.reading.envelope(owner, id)) fails e and e.kind is :not_found
    expect becomes_true(3s, () => not tab.screen().contains("Secret"))
  })
}

test "an open note whose only reader is removed is for nobody, and she's warned"
    with scenarios, test_tabs {
  play(() => {
    Newsroom { mara, ed, gus, .. } = newsroom()
    _ = write_note(mara, "Route", 0, 1, ["Flo"])
    move_clock(65m)
    confirm_silence(ed)
    mara.send(Server.editors.remove("Flo", "flo@example.com"))
    expect open_her_page(gus).texts(css(".stage h3, .stage p")) == ["Route", "Open to nobody"]
    expect mara.open_tab("/notes").texts(css(".readers, .stage .alert"))
      == ["For nobody", "Nobody could read this note yet, since it has no reader who has accepted."]
  })
}

test "a note opens on time though the server was down" with scenarios {
  play(() => {
    Newsroom { mara, ed, .. } = newsroom()
    id = write_note(mara, "Route", 2, 1, ["Ed"])
    wait(1h)
    confirm_silence(ed)
    kill()
    wait(2h)
    start([])
    expect text_for(ed, id) == "Secret: Route"
  })
}
