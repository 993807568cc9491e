import tasks
import test_tabs { BrowserTab, css }
import server/scenarios { TestClient, anonymous, becomes_true, checkpoint, move_clock, wait }
import ./check_ins
import ./desk
import ./editors
import ./helpers {
  Newsroom, add_contact, add_lead, check_in_for, confirm_silence, confirmers, first_on_desk, joined,
  new_editor, newsroom, open_her_page, send_invitation, situation_for, text_for,
  withdraw_confirmation, write_note,
}
import ./main { play }
import ./silence

// Gives the author of the contact that's on her page, and checks that their desk has the same one.
fn who_heard(editor: TestClient) -> Text? {
  on_page = situation_for(editor).contact
  on_desk = editor.send(Server.desk.overview()).correspondents[0].contact
  expect on_page?.editor == on_desk?.editor and on_page?.at == on_desk?.at
  on_page?.editor
}

fn log_for(editor: TestClient) -> List<Logged>? {
  editor.send(Server.search.log(first_on_desk(editor))).map(lines => lines.map(it => it.what))
}

test "the log has leads and confirmations, newest first, until she checks in" with scenarios {
  play(() => {
    Newsroom { mara, ed, flo, gus, owner } = newsroom()
    route = write_note(mara, "Route", 0, 2, ["Flo"])
    wait(70m)
    since = checkpoint()
    add_lead(ed, "Rang the hotel")
    wait(10m)
    expect since.outgoing_calls("MAIL").is_empty()
    confirm_silence(ed, "Both phones")
    wait(10m)
    confirm_silence(gus)
    expect text_for(flo, route) is not none
    expect log_for(gus) == some([
      :confirmed("Gus", ""), :confirmed("Ed", "Both phones"), :entry(:lead, "Ed", "Rang the hotel"),
    ])

    wait(20m)
    check_in_for(mara, 1)
    for editor in [copy ed, flo, copy gus] { expect log_for(editor) is none }
    expect mara.send(Server.history.report(none))?.events.map(it => it.what) == some([
      :entry(:lead, "Ed", "Rang the hotel"),
      :confirmed("Ed", "Both phones"),
      :confirmed("Gus", ""),
      :opened("Route"),
    ])

    wait(1h)
    expect ed.send(Server.search.add(owner, Seen.of(1), :lead, "Rang again")) fails e
      and e.message.contains("There has been a check-in")
    expect log_for(gus) == some([])
    expect since.places_reached("Rang the hotel").is_empty()
  })
}

test "the log shows how each confirmation ended" with scenarios {
  play(() => {
    Newsroom { mara, ed, flo, gus, .. } = newsroom()
    move_clock(70m)
    for editor in [copy ed, copy flo, gus] { confirm_silence(editor) }
    withdraw_confirmation(flo)
    mara.send(Server.editors.remove("Gus", "gus@example.com"))
    move_clock(-30m)
    wait(30m)
    lines = log_for(ed) else panic("she's overdue again")
    expect lines[..3] == [:cleared, :left("Gus"), :withdrew("Flo")]
  })
}

test "nobody adds a lead early, or gets at the log without being her editor" with scenarios {
  play(() => {
    Newsroom { mara, ed, owner, .. } = newsroom()
    send_invitation(mara, "Hal")
    move_clock(59m)
    expect add_lead(ed) fails e and e.message.contains("once a deadline has been missed")
    expect log_for(ed) is none

    move_clock(1m)
    for outsider in [mara, joined("Hal"), joined("Mal")] {
      expect outsider.send(Server.search.add(owner, Seen.of(1), :lead, "Hello")) fails e
        and e.kind is :not_found
      expect outsider.send(Server.search.log(owner)) fails e and e.kind is :not_found
    }

    expect anonymous().send(Server.search.log(owner)) fails e and e.kind is :signed_out
    expect log_for(ed) == some([])
  })
}

test "a lead has 1 to 500 characters, and isn't blank" with scenarios {
  play(() => {
    Newsroom { ed, owner, .. } = newsroom()
    move_clock(1h)
    longest = "𐍈".repeat(500)
    for text in ["", " ", "\u{a0}\u{3000}", "a".repeat(501), "a", copy longest] {
      // The page's types would refuse some of these before they were sent.
      var call = ed.new_call(Server.search.add(owner, Seen.of(1), :lead, "TEXT"))
      call.body = call.body.replace("TEXT", text)
      expect call.send().status() == if text == "a" or text == longest { 200 } else { 400 }
    }

    expect log_for(ed) == some([:entry(:lead, "Ed", longest), :entry(:lead, "Ed", "a")])
  })
}

test "an editor has 40 leads in a silence, which stay even if they leave and return"
    with scenarios {
  play(() => {
    Newsroom { mara, ed, flo, owner, .. } = newsroom()
    move_clock(1h)
    for _ in 0..40 { add_lead(ed) }
    mara.send(Server.editors.remove("Ed", "ed@example.com"))
    expect ed.send(Server.search.log(owner)) fails e and e.kind is :not_found
    expect log_for(flo)?.size == 40

    send_invitation(mara, "Ed")
    ed.send(Server.desk.answer(owner, true))
    expect add_lead(ed) fails e and e.message == "You can only add 40 leads in one silence."
    add_lead(flo)

    check_in_for(mara, 1)
    move_clock(1h)
    add_lead(ed)
  })
}

test "editors share the log on her page, and she finds its leads in her timeline"
    with scenarios, test_tabs {
  play(() => {
    Newsroom { mara, ed, gus, .. } = newsroom()
    (eds, guss) = (open_her_page(ed), open_her_page(gus))
    expect not eds.is_visible("Search log")
    move_clock(70m)
    wait(5s)
    expect eds.is_visible("Nobody has added anything yet.")
    expect eds.has_text(css(".search form"), "Mara and all the editors will see this")
    eds.click("Add a lead")
    expect eds.is_visible("Write an entry of up to 500 characters.")
    eds.type("What have you found?", "Rang the hotel")
    eds.click("Add a lead")
    expect eds.value("What have you found?") == ""
    move_clock(10m)
    confirm_silence(ed, "Both phones")
    move_clock(10m)
    withdraw_confirmation(ed)
    wait(3s)
    expect guss.texts(css(".search li > *")) == [
      "Mon, Mar 1, 10:30 AM",
      "Ed withdrew their confirmation",
      "Mon, Mar 1, 10:20 AM",
      "Ed couldn't reach Mara",
      "“Both phones”",
      "Mon, Mar 1, 10:10 AM",
      "Ed added a lead",
      "“Rang the hotel”",
    ]

    check_in_for(mara, 1)
    expect becomes_true(3s, () => not guss.screen().contains("Rang the hotel"))
    expect mara.open_tab("/history").texts(css(".timeline p"))[1..4]
      == ["Ed added a lead", "“Rang the hotel”", "Ed couldn't reach you"]

    move_clock(1h)
    wait(5s)
    expect eds.is_visible("Nobody has added anything yet.") and not eds.is_visible("Add a lead")
    eds.click("Reload to add an entry")
    expect eds.is_visible("Add a lead")
  })
}

test "the log and her timeline each tell of the same events in their own words"
    with scenarios, test_tabs {
  play(() => {
    Newsroom { mara, ed, flo, gus, owner } = newsroom()
    _ = write_note(mara, "Route", 0, 1, ["Flo"])
    move_clock(65m)
    confirm_silence(ed, "Both phones")
    add_contact(gus, "She rang from Goma")
    ed.send(Server.desk.answer(owner, false))

    (page, timeline) = (open_her_page(flo), mara.open_tab("/history"))
    expect page.texts(css(".search li p")) == [
      "Ed left, which ended their confirmation",
      "Gus heard from Mara",
      "“She rang from Goma”",
      "Ed couldn't reach Mara",
      "“Both phones”",
    ]
    expect tones_in(page) == ["plain", "relief", "alarm"]
    expect page.texts(css(".stage h3")) == ["Sealed, for you"]
    expect timeline.texts(css(".timeline p")) == [
      "You missed your deadline",
      "Ed couldn't reach you",
      "“Both phones”",
      "“Route” opened",
      "Gus heard from you",
      "“She rang from Goma”",
      "Ed left your editors, and no longer counted",
    ]
    expect tones_in(timeline) == ["alarm", "plain", "exposure", "relief", "plain"]
  })
}

// A line's tone is the color of its dot.
fn tones_in(tab: BrowserTab) -> List<Text> {
  List.filled_by(tab.count(css(".timeline li")), i => {
    classes = tab.attribute(css(".timeline li:nth-child({i + 1})"), "class") else ""
    Text(classes.cut_text("tone-").1 else panic("every line has a tone"))
  })
}

test "the log says that putting the clock back ended every confirmation" with scenarios, test_tabs {
  play(() => {
    Newsroom { mara, ed, flo, gus, .. } = newsroom()
    _ = write_note(mara, "Route", 0, 1, ["Flo"])
    move_clock(65m)
    confirm_silence(ed)
    add_lead(gus, "Rang the hotel")
    move_clock(-30m)
    wait(31m)

    page = open_her_page(flo)
    expect page.texts(css(".search li p")) == [
      "The server's clock was put back, which ended every confirmation",
      "Gus added a lead",
      "“Rang the hotel”",
      "Ed couldn't reach Mara",
    ]
    expect page.is_visible("Confirmed by 0 of 3 editors")
    expect tones_in(page) == ["plain", "plain", "alarm"]
    expect tones_in(mara.open_tab("/history")) == ["alarm", "plain", "exposure", "plain", "relief"]
  })
}

test "the longest lead is saved whole, and once only if its reply is lost"
    with scenarios, test_tabs {
  play(() => {
    ed = newsroom().ed
    move_clock(1h)
    tab = open_her_page(ed)
    tab.type("What have you found?", "𐍈".repeat(500))
    tab.set_network(:lost_reply(1))
    tab.click("Add a lead")
    wait(1m)
    expect log_for(ed) == some([:entry(:lead, "Ed", "𐍈".repeat(500))])
    expect tab.value("What have you found?") == ""
  })
}

test "a contact withdraws only its author's confirmation, and shows until they confirm again"
    with scenarios, test_tabs {
  play(() => {
    Newsroom { mara, ed, flo, gus, .. } = newsroom()
    route = write_note(mara, "Route", 0, 2, ["Flo"])
    move_clock(70m)
    for editor in [copy ed, copy gus] { confirm_silence(editor) }
    expect text_for(flo, route) is not none

    move_clock(10m)
    eds = open_her_page(ed)
    eds.type("What have you found?", "She rang from Goma")
    eds.click("I've heard from Mara")
    expect confirmers(ed) == ["Gus"] and text_for(flo, route) is none
    expect situation_for(ed).is_overdue

    (page, her_desk) = (open_her_page(flo), flo.open_tab("/desk"))
    heard = "Ed heard from Mara, Mon, Mar 1, 10:20 AM"
    expect page.texts(css(".contact div > *, form .primary"))
      == [heard, "“She rang from Goma”", "I can't reach Mara"]
    expect her_desk.texts(css(".contact")) == [heard]
    page.click("I can't reach Mara")
    expect text_for(flo, route) is not none and who_heard(flo) == "Ed"

    confirm_silence(ed)
    wait(3s)
    expect page.count(css(".contact")) == 0 and her_desk.count(css(".contact")) == 0
    expect page.texts(css(".search li p"))[..5] == [
      "Ed couldn't reach Mara",
      "Flo couldn't reach Mara",
      "Ed withdrew their confirmation",
      "Ed heard from Mara",
      "“She rang from Goma”",
    ]
    expect mara.open_tab("/history").texts(css(".timeline p"))[5..8]
      == ["Ed heard from you", "“She rang from Goma”", "Ed withdrew their confirmation"]
  })
}

test "on a phone, a link beside the button that confirms brings the log's form into view"
    with scenarios, test_tabs {
  set_time_limit(120s)
  play(() => {
    Newsroom { mara, flo, .. } = newsroom()
    for title in ["Route", "Fixers", "Bank"] { _ = write_note(mara, title, 0, 1, ["Flo"]) }
    move_clock(30m)
    (tab, link) = (open_her_page(flo), "Heard from Mara? Go to the search log")
    tab.resize(390, 700)
    expect not tab.is_visible(link)

    move_clock(40m)
    for _ in 0..8 { add_lead(flo) }
    tab.reload()
    for _ in 0..2 {
      tab.type("What have you tried?", "Both phones")
      expect tab.bounding_box("What have you found?").y > 700
      expect (tab.bounding_box(link).y - tab.bounding_box("I can't reach Mara").y).abs() < 60
      tab.click(link)
      wait(1s)

      // The bars at the top and the bottom each cover under 60 pixels.
      entry_form = tab.bounding_box(css(".search form"))
      expect entry_form.y > 60 and entry_form.y + entry_form.height < 640
      expect tab.value("What have you tried?") == "Both phones" and confirmers(flo).is_empty()
    }
  })
}

type Ending = confirms | steps_down | is_removed | she_checks_in

test "the newest contact that stands is shown, and one that has ended never stands again"
    with scenarios {
  play(() => {
    Newsroom { mara, ed, flo, gus, owner } = newsroom()
    move_clock(90m)
    add_contact(ed, "First")
    add_contact(flo, "Second")
    expect who_heard(gus) == "Flo"
    move_clock(-10m)
    add_contact(ed, "Third")
    add_lead(ed)
    expect who_heard(gus) == "Ed" and situation_for(gus).contact?.text == "Third"

    ending = each(Ending.all)
    match ending {
      :confirms => {
        confirm_silence(ed)
        withdraw_confirmation(ed)
      }
      :steps_down => ed.send(Server.desk.answer(owner, false))
      :is_removed => mara.send(Server.editors.remove("Ed", "ed@example.com"))
      :she_checks_in => check_in_for(mara, 1)
    }

    if ending is :steps_down | :is_removed {
      send_invitation(mara, "Ed")
      ed.send(Server.desk.answer(owner, true))
    }

    move_clock(1h)
    expect who_heard(gus) == if ending == :she_checks_in { none } else { "Flo" }
  })
}

test "an editor who has used up their leads can do everything else, and a newcomer sees it all"
    with scenarios {
  play(() => {
    Newsroom { mara, ed, flo, owner, .. } = newsroom()
    hal = joined("Hal")
    send_invitation(mara, "Hal")
    move_clock(1h)
    for _ in 0..40 { add_lead(ed) }
    expect add_lead(ed) fails e and e.message.contains("40 leads")
    confirm_silence(ed)
    withdraw_confirmation(ed)
    for _ in 0..10 { add_contact(ed) }
    expect add_contact(ed) fails e and e.message == "You can only add 10 contacts in one silence."
    expect who_heard(flo) == "Ed"

    mara.send(Server.editors.remove("Ed", "ed@example.com"))
    hal.send(Server.desk.answer(owner, true))
    expect who_heard(hal) is none
    expect log_for(hal)?.count(it => it is :entry(_, "Ed", _)) == 50
  })
}

test "a false alarm and the real miss share a log, but no contact stands from the first"
    with scenarios {
  play(() => {
    Newsroom { ed, flo, .. } = newsroom()
    move_clock(70m)
    add_contact(ed, "She rang")
    move_clock(-55m)
    expect log_for(flo) is none and who_heard(flo) is none
    wait(45m)
    expect log_for(flo) == some([:entry(:contact, "Ed", "She rang")]) and who_heard(flo) is none
  })
}

test "entries that race keep to the limit, and one that races her check-in stays in its silence"
    with scenarios {
  set_time_limit(120s)
  play(() => {
    Newsroom { mara, ed, flo, gus, owner } = newsroom()
    move_clock(1h)
    for _ in 0..9 { add_contact(ed) }
    adding = Server.search.add(owner, Seen.of(1), :contact, "She rang")
    checking_in = Server.check_ins.check_in(Seen.of(1), :in_hours(1), "")
    simulate(only: [], () => {
      first = [ed.new_call(adding), ed.new_call(adding), flo.new_call(adding)]
      replies = tasks.map_index(first.size, i => first[i].send())
      expect replies.count(reply => reply.status() == 200) == 2 and log_for(gus)?.size == 11

      second = [gus.new_call(adding), mara.new_call(checking_in)]
      statuses = tasks.map_index(second.size, i => second[i].send()).map(it => it.status())
      expect statuses[1] == 200
      expect mara.send(Server.history.report(1))?.events.size == 11 + Int(statuses[0] == 200)
      move_clock(1h)
      expect log_for(gus) == some([]) and who_heard(gus) is none
    })
  })
}

test "the log and her timeline have all that twelve editors can add" with scenarios, test_tabs {
  set_time_limit(5m)
  play(() => {
    mara = joined("Mara")
    everyone = List.filled_by(12, i => new_editor(mara, "e{i}"))
    check_in_for(mara, 1)
    move_clock(1h)

    (owner, round) = (first_on_desk(everyone[0]), Seen.of(1))
    text = EntryText.of("𐍈".repeat(500)) else panic("that's the longest")
    for editor in everyone {
      for i in 0..50 {
        editor.send(Server.search.add(owner, round, if i < 40 { :lead } else { :contact }, text))
      }

      for _ in 0..15 {
        editor.send(Server.silence.confirm(owner, round, ""))
        editor.send(Server.silence.withdraw(owner, round))
      }
    }

    (page, timeline) = (open_her_page(everyone[0]), mara.open_tab("/history"))
    for lines in [page.texts(css(".search li p")), timeline.texts(css(".timeline p"))] {
      expect lines.count(it => it == "“{text}”") == 600
      expect lines.count(it => it.contains("couldn't reach")) == 180
      expect lines.count(it => it.contains("withdrew")) == 180
    }

    // Screens with that much on them still follow her check-in.
    check_in_for(mara, 1)
    wait(3s)
    expect page.count(css(".search")) == 0
    expect timeline.texts(css(".timeline p")).last() == "You checked in, and every note was sealed"
  })
}
