import test_tabs { css }
import server/scenarios { TestClient, anonymous, becomes_true, checkpoint, move_clock, wait }
import ./account { joined }
import ./check_ins { check_in_for }
import ./desk
import ./editors { send_invitation }
import ./main { play }
import ./notes { write_note }
import ./reading { text_for }
import ./silence { Newsroom, confirm_silence, first_on_desk, newsroom, situation_for }
import ./silence { open_her_page, withdraw_confirmation }

pub fn add_lead(editor: TestClient, text: EntryText = "Rang the hotel") {
  round = Seen.of(situation_for(editor).round)
  editor.send(Server.search.add(first_on_desk(editor), round, text))
}

fn log_for(editor: TestClient) -> List<Logged>? {
  editor.send(Server.search.log(first_on_desk(editor))).map(lines => lines.map(it => it.what))
}

test "the log has leads and confirmations, newest first, until she checks in" with scenarios {
  play(() => {
    Newsroom { mara, ed, flo, gus, owner } = newsroom()
    route = write_note(mara, "Route", 0, 2, ["Flo"])
    wait(70m)
    since = checkpoint()
    add_lead(ed, "Rang the hotel")
    wait(10m)
    expect since.outgoing_calls("MAIL").is_empty()
    confirm_silence(ed, "Both phones")
    wait(10m)
    confirm_silence(gus)
    expect text_for(flo, route) is not none
    expect log_for(gus) == some([
      :confirmed("Gus", ""), :confirmed("Ed", "Both phones"), :lead("Ed", "Rang the hotel"),
    ])

    wait(20m)
    check_in_for(mara, 1)
    for editor in [copy ed, flo, copy gus] { expect log_for(editor) is none }
    expect mara.send(Server.history.report(none))?.events.map(it => it.what) == some([
      :lead("Ed", "Rang the hotel"),
      :confirmed("Ed", "Both phones"),
      :confirmed("Gus", ""),
      :opened("Route"),
    ])

    wait(1h)
    expect ed.send(Server.search.add(owner, Seen.of(1), "Rang again")) fails e
      and e.message.contains("There has been a check-in")
    expect log_for(gus) == some([])
    expect since.places_reached("Rang the hotel").is_empty()
  })
}

test "the log shows how each confirmation ended" with scenarios {
  play(() => {
    Newsroom { mara, ed, flo, gus, .. } = newsroom()
    move_clock(70m)
    for editor in [copy ed, copy flo, gus] { confirm_silence(editor) }
    withdraw_confirmation(flo)
    mara.send(Server.editors.remove("gus@example.com"))
    move_clock(-30m)
    wait(30m)
    lines = log_for(ed) else panic("she's overdue again")
    expect lines[..3] == [:cleared, :left("Gus"), :withdrew("Flo")]
  })
}

test "nobody adds a lead early, or gets at the log without being her editor" with scenarios {
  play(() => {
    Newsroom { mara, ed, owner, .. } = newsroom()
    send_invitation(mara, "Hal")
    move_clock(59m)
    expect add_lead(ed) fails e and e.message.contains("once a deadline has been missed")
    expect log_for(ed) is none

    move_clock(1m)
    for outsider in [mara, joined("Hal"), joined("Mal")] {
      expect outsider.send(Server.search.add(owner, Seen.of(1), "Hello")) fails e
        and e.kind is :not_found
      expect outsider.send(Server.search.log(owner)) fails e and e.kind is :not_found
    }

    expect anonymous().send(Server.search.log(owner)) fails e and e.kind is :signed_out
    expect log_for(ed) == some([])
  })
}

test "a lead has 1 to 500 characters, and isn't blank" with scenarios {
  play(() => {
    Newsroom { ed, owner, .. } = newsroom()
    move_clock(1h)
    longest = "𐍈".repeat(500)
    for text in ["", " ", "\u{a0}\u{3000}", "a".repeat(501), "a", copy longest] {
      // The page's types would refuse some of these before they were sent.
      var call = ed.new_call(Server.search.add(owner, Seen.of(1), "TEXT"))
      call.body = call.body.replace("TEXT", text)
      expect call.send().status() == if text == "a" or text == longest { 200 } else { 400 }
    }

    expect log_for(ed) == some([:lead("Ed", longest), :lead("Ed", "a")])
  })
}

test "an editor has 40 leads in a silence, which stay even if they leave and return"
    with scenarios {
  play(() => {
    Newsroom { mara, ed, flo, owner, .. } = newsroom()
    move_clock(1h)
    for _ in 0..40 { add_lead(ed) }
    mara.send(Server.editors.remove("ed@example.com"))
    expect ed.send(Server.search.log(owner)) fails e and e.kind is :not_found
    expect log_for(flo)?.size == 40

    send_invitation(mara, "Ed")
    ed.send(Server.desk.answer(owner, true))
    expect add_lead(ed) fails e and e.message == "You can only add 40 leads in one silence."
    add_lead(flo)

    check_in_for(mara, 1)
    move_clock(1h)
    add_lead(ed)
  })
}

test "editors share the log on her page, and she finds its leads in her timeline"
    with scenarios, test_tabs {
  play(() => {
    Newsroom { mara, ed, gus, .. } = newsroom()
    (eds, guss) = (open_her_page(ed), open_her_page(gus))
    expect not eds.is_visible("Search log")
    move_clock(70m)
    wait(5s)
    expect eds.is_visible("Nobody has added anything yet.")
    expect eds.has_text(css(".search form"), "Mara and all the editors will see this")
    eds.click("Add a lead")
    expect eds.is_visible("Write an entry of up to 500 characters.")
    eds.type("What have you found?", "Rang the hotel")
    eds.click("Add a lead")
    expect eds.value("What have you found?") == ""
    move_clock(10m)
    confirm_silence(ed, "Both phones")
    move_clock(10m)
    withdraw_confirmation(ed)
    wait(3s)
    expect guss.texts(css(".search li > *")) == [
      "Mon, Mar 1, 10:30 AM",
      "Ed withdrew their confirmation",
      "Mon, Mar 1, 10:20 AM",
      "Ed confirmed that they can't get through",
      "“Both phones”",
      "Mon, Mar 1, 10:10 AM",
      "Ed added a lead",
      "“Rang the hotel”",
    ]

    check_in_for(mara, 1)
    expect becomes_true(3s, () => not guss.screen().contains("Rang the hotel"))
    expect mara.open_tab("/history").texts(css(".timeline p"))[1..4]
      == ["Ed added a lead", "“Rang the hotel”", "Ed couldn't reach you"]

    move_clock(1h)
    wait(5s)
    expect eds.is_visible("Nobody has added anything yet.") and not eds.is_visible("Add a lead")
    eds.click("Reload to add an entry")
    expect eds.is_visible("Add a lead")
  })
}

test "the longest lead is saved whole, and once only if its reply is lost"
    with scenarios, test_tabs {
  play(() => {
    ed = newsroom().ed
    move_clock(1h)
    tab = open_her_page(ed)
    tab.type("What have you found?", "𐍈".repeat(500))
    tab.set_network(:lost_reply(1))
    tab.click("Add a lead")
    wait(1m)
    expect log_for(ed) == some([:lead("Ed", "𐍈".repeat(500))])
    expect tab.value("What have you found?") == ""
  })
}
