import calls { Edit, Seen }
import tasks
import test_tabs { BrowserTab, css }
import server/scenarios { TestClient, move_clock, wait }
import ./check_ins
import ./desk
import ./editors
import ./helpers {
  Newsroom, check_in_for, confirm_silence, details_for, first_on_desk, invite_at, joined,
  new_editor, newsroom, text_for, withdraw_confirmation, write_note,
}
import ./main { play }
import ./notes { Details }
import ./reading
import ./silence

test "afterward she sees who read what, even if the note and the reader are gone"
    with scenarios, test_tabs {
  play(() => {
    Newsroom { mara, ed, flo, gus, owner } = newsroom()
    route = write_note(mara, "Route", 0, 1, ["Ed", "Flo", "Gus"])
    fixer = write_note(mara, "Fixer", 2, 1, ["Ed", "Flo"])
    move_clock(70m)
    confirm_silence(ed, "Both phones")
    confirm_silence(gus)
    for reader in [copy gus, copy flo, copy ed] { _ = text_for(reader, route) }
    expect text_for(flo, fixer) is none
    wait(2h)
    for id in [route, fixer] { _ = text_for(ed, id) }
    gus.send(Server.desk.answer(owner, false))
    withdraw_confirmation(ed)
    move_clock(1h)
    check_in_for(mara, 24)
    mara.send(Server.notes.delete(Seen.of(mara.send(Server.notes.list())[0])))
    mara.send(Server.editors.remove("Gus", "gus@example.com"))
    move_clock(1h)

    tab = mara.open_tab("/")
    expect tab.has_text(css(".news"), "While you were silent, your editors read 2 notes.")
    tab.click("See what happened")
    expect tab.texts(css(".stats dd")) == ["3 hours 10 minutes", "2", "3"]
    expect tab.texts(css("tbody td")) == [
      "Route", "Gus gus@example.com", "Mon, Mar 1, 10:10 AM",
      "Route", "Flo flo@example.com", "Mon, Mar 1, 10:10 AM",
      "Route", "Ed ed@example.com", "Mon, Mar 1, 10:10 AM",
      "Fixer", "Ed ed@example.com", "Mon, Mar 1, 12:10 PM",
    ]
    expect tab.texts(css(".timeline p")) == [
      "You missed your deadline",
      "Ed couldn't reach you",
      "“Both phones”",
      "“Route” opened",
      "Gus couldn't reach you",
      "Gus read “Route”",
      "Flo read “Route”",
      "Ed read “Route”",
      "“Fixer” opened",
      "Ed read “Fixer”",
      "Gus left your editors, and no longer counted",
      "Ed withdrew their confirmation",
      "You checked in, and every note was sealed",
    ]
    expect ed.send(Server.history.report(1)) is none
  })
}

// She has a silence for each count, in which her three editors make that many readings.
fn silences_with(counts: [Int]) -> TestClient {
  Newsroom { mara, ed, flo, gus, owner } = newsroom()
  readers = [ed, flo, gus]
  notes = (counts.max() else 0).ceil_div(3)
  ids = List.filled_by(notes, i => write_note(mara, "Note {i}", 0, 1, ["Ed", "Flo", "Gus"]))
  for count in counts {
    move_clock(1h)
    confirm_silence(readers[0])
    for i in 0..count {
      readers[i % 3].send(Server.reading.record(owner, ids[i / 3]))
    }

    check_in_for(mara, 1)
  }

  mara
}

fn can_press(tab: BrowserTab, button: Str) -> Bool {
  tab.is_visible(button) and tab.is_enabled(button)
}

// Counts the different readings that she can get to with the buttons that are showing.
fn count_reachable(tab: BrowserTab) -> Int {
  while can_press(tab, "Previous page") { tab.click("Previous page") }
  var seen = Set<Text>()
  loop {
    for row in tab.texts(css("tbody tr:has(.address)")) { _ = seen.add(row) }
    if not can_press(tab, "Next page") { return seen.size }
    tab.click("Next page")
  }
}

test "she can get to all 15 readings after picking 10 rows a page in a silence with 30"
    with scenarios, test_tabs {
  set_time_limit(120s)
  play(() => {
    tab = silences_with([15, 30]).open_tab("/history")
    tab.type("Rows per page", "10")
    for _ in 1..each(1, 2, 3) { tab.click("Next page") }
    tab.click("Mon, Mar 1, 10:00 AM")
    expect count_reachable(tab) == 15
    tab.click("Mon, Mar 1, 11:00 AM")
    expect count_reachable(tab) == 30
  })
}

test "she can get to every reading of every silence, whatever rows and page she chose in another"
    with scenarios, test_tabs {
  set_time_limit(5m)
  play(() => {
    // These are on both sides of each size of page.
    counts = [0, 10, 11, 25, 26, 50, 51]
    tab = silences_with(counts).open_tab("/history")
    links = tab.texts(css(".silences a")).reversed()
    (rows, goes_to_last_page) = (each("10", "25", "50", "100"), each(false, true))
    for i, count in counts {
      tab.click(links[counts.size - 1])
      tab.type("Rows per page", rows)
      while goes_to_last_page and can_press(tab, "Next page") { tab.click("Next page") }
      tab.click(links[i])
      expect count_reachable(tab) == count
    }
  })
}

// She removes Ed, and gives his name to an editor at another address.
fn replace_ed(mara: TestClient) -> TestClient {
  mara.send(Server.editors.remove("Ed", "ed@example.com"))
  invite_at(mara, "Ed", "ed2@example.com")
  joined("ed2")
}

fn for_second_ed(title: Str) -> Details {
  var details = details_for(title, 0, 1, ["Ed"])
  details.terms.readers[0].address = "ed2@example.com"
  details
}

test "readers who had the same name are told apart by their addresses" with scenarios, test_tabs {
  play(() => {
    Newsroom { mara, ed, gus, owner, .. } = newsroom()
    route = write_note(mara, "Route", 0, 1, ["Ed", "Flo"])
    move_clock(1h)
    confirm_silence(gus)
    _ = text_for(ed, route)
    check_in_for(mara, 1)

    ed2 = replace_ed(mara)
    before = mara.send(Server.notes.one(route)).details
    _ = mara.send(Server.notes.update(route, Edit.of(before, for_second_ed("Route"))))
    ed2.send(Server.desk.answer(owner, true))
    move_clock(1h)
    confirm_silence(gus)
    _ = text_for(ed2, route)
    for (round, reader) in [(1, "Ed ed@example.com"), (2, "Ed ed2@example.com")] {
      expect mara.open_tab("/history?silence={round}").texts(css("tbody td"))[1] == reader
    }
  })
}

test "two readers with one name count as two, in one silence" with scenarios, test_tabs {
  play(() => {
    Newsroom { mara, ed, gus, owner, .. } = newsroom()
    route = write_note(mara, "Route", 0, 1, ["Ed"])
    move_clock(1h)
    confirm_silence(gus)
    _ = text_for(ed, route)

    // She can only name a new reader in that silence if the clock is set back.
    move_clock(-30m)
    ed2 = replace_ed(mara)
    ed2.send(Server.desk.answer(owner, true))
    fixer = mara.send(Server.notes.add(for_second_ed("Fixer")))
    wait(31m)
    confirm_silence(gus)
    _ = text_for(ed2, fixer)
    expect mara.open_tab("/history").texts(css(".stats dd"))[1..] == ["2", "2"]
  })
}

test "each silence has its own report, and a deadline that she kept has none"
    with scenarios, test_tabs {
  play(() => {
    Newsroom { mara, ed, .. } = newsroom()
    route = write_note(mara, "Route", 0, 1, ["Ed"])
    check_in_for(mara, 1)
    tab = mara.open_tab("/history")
    expect tab.has_text(css(".empty"), "You've never missed a deadline")

    move_clock(1h)
    confirm_silence(ed)
    _ = text_for(ed, route)
    check_in_for(mara, 1)
    move_clock(90m)
    tab.reload()
    expect tab.texts(css(".silences a")) == ["Mon, Mar 1, 11:00 AM", "Mon, Mar 1, 10:00 AM"]
    expect tab.texts(css(".stats dd")) == ["30 minutes", "0", "0"]
    expect tab.is_visible("Nobody read anything.") and tab.count(css(".timeline li")) == 1
    tab.click("Mon, Mar 1, 10:00 AM")
    expect tab.texts(css(".stats dd")) == ["less than a minute", "1", "1"]
    tab.click("Check-in")
    expect tab.has_text(css(".news"), "your editors have read no notes so far.")
    for _ in 0..2 { check_in_for(mara, 1) }
    tab.reload()
    expect tab.count(css(".news")) == 0
  })
}

test "her history shows a silence so far, and leads there from one that there never was"
    with scenarios, test_tabs {
  play(() => {
    mara = newsroom().mara
    _ = write_note(mara, "Route", 0, 1, ["Flo"])
    move_clock(90m)
    tab = mara.open_tab("/history?silence=7")
    expect tab.texts(css(".empty")) == ["There was no such silence. See the latest"]
    tab.click("See the latest")
    expect tab.texts(css(".stats dt, .stats dd"))
      == ["Overdue so far", "30 minutes", "Notes read", "0", "Readers", "0"]
  })
}

test "she still sees a reading if the server's clock is then set back to before her deadline"
    with scenarios, test_tabs {
  play(() => {
    Newsroom { mara, ed, .. } = newsroom()
    route = write_note(mara, "Route", 0, 1, ["Ed"])
    move_clock(70m)
    confirm_silence(ed)
    expect text_for(ed, route) == "Secret: Route"
    move_clock(-40m)
    is_back = each(false, true)
    if is_back { check_in_for(mara, 24) }

    tab = mara.open_tab("/history")
    expect tab.texts(css("tbody td")) == ["Route", "Ed ed@example.com", "Mon, Mar 1, 10:10 AM"]
    expect tab.texts(css(".stats dd")) == ["less than a minute", "1", "1"]
    expect tab.texts(css(".timeline p")).last()
      == if is_back { "You checked in, and every note was sealed" } else { "Ed read “Route”" }
  })
}

test "her timeline has a false alarm and then the real silence, in the order that they happened"
    with scenarios, test_tabs {
  play(() => {
    Newsroom { mara, ed, flo, gus, .. } = newsroom()
    route = write_note(mara, "Route", 0, 1, ["Flo", "Gus"])
    move_clock(70m)
    confirm_silence(ed)
    _ = text_for(flo, route)
    move_clock(-55m)
    wait(5m)
    move_clock(45m)
    confirm_silence(gus)
    move_clock(15m)
    for reader in [flo, gus] { _ = text_for(reader, route) }
    check_in_for(mara, 24)

    tab = mara.open_tab("/history")
    expect tab.count(css(".silences a")) == 1
    expect tab.texts(css(".timeline li > *")) == [
      "Mon, Mar 1, 10:00 AM",
      "You missed your deadline",
      "Mon, Mar 1, 10:10 AM",
      "Ed couldn't reach you",
      "Mon, Mar 1, 10:10 AM",
      "“Route” opened",
      "Mon, Mar 1, 10:10 AM",
      "Flo read “Route”",
      "Mon, Mar 1, 9:16 AM",
      "The server's clock was put back to before your deadline, so the confirmations were cleared",
      "Mon, Mar 1, 10:05 AM",
      "Gus couldn't reach you",
      "Mon, Mar 1, 10:05 AM",
      "“Route” opened",
      "Mon, Mar 1, 10:20 AM",
      "Gus read “Route”",
      "Mon, Mar 1, 10:20 AM",
      "You checked in, and every note was sealed",
    ]
  })
}

test "a reading that races her check-in is either refused or in her report" with scenarios {
  play(() => {
    Newsroom { mara, ed, owner, .. } = newsroom()
    route = write_note(mara, "Route", 0, 1, ["Ed"])
    move_clock(1h)
    confirm_silence(ed)
    simulate(only: [], () => {
      racers = [
        ed.new_call(Server.reading.record(owner, route)),
        ed.new_call(Server.reading.envelope(owner, route)),
        mara.new_call(Server.check_ins.check_in(Seen.of(1), :in_hours(1), "")),
      ]
      replies = tasks.map_index(racers.size, i => racers[i].send())
      expect replies[2].status() == 200
      listed = mara.send(Server.history.report(1))?.readings.size
      if replies[0].status() == 200 {
        expect listed == 1
      } else {
        expect replies[0].status() == 403 and listed == 0 and not replies[1].contains("Secret")
      }
    })
  })
}

test "an editor can't hide the rest of a silence by confirming and withdrawing" with scenarios {
  set_time_limit(120s)
  play(() => {
    Newsroom { mara, ed, flo, gus, owner } = newsroom()
    sources = write_note(mara, "Sources", 0, 2, ["Ed"])
    move_clock(1h)
    for _ in 0..250 {
      _ = ed.post_call(Server.silence.confirm(owner, Seen.of(1), ""))
      _ = ed.post_call(Server.silence.withdraw(owner, Seen.of(1)))
    }

    for editor in [flo, gus] { confirm_silence(editor) }
    expect confirm_silence(ed) fails e and e.message.contains("15 times in one silence")
    expect text_for(ed, sources) is not none
    report = mara.send(Server.history.report(none)) else panic("she's overdue")
    expect report.readings.map(it => it.reader) == ["Ed"]
    expect report.events[30..].map(it => it.what)
      == [:confirmed("Flo", ""), :confirmed("Gus", ""), :opened("Sources")]

    check_in_for(mara, 1)
    move_clock(1h)
    confirm_silence(ed)
  })
}

test "her timeline has all that the most editors can do to the most notes" with scenarios {
  set_time_limit(5m)
  play(() => {
    mara = joined("Mara")
    everyone = List.filled_by(12, i => new_editor(mara, "e{i}"))
    for i in 0..50 { _ = write_note(mara, "Note {i}", 0, 1, ["e0"]) }
    check_in_for(mara, 1)
    move_clock(1h)

    owner = first_on_desk(everyone[0])
    var happenings = 50  // Each note opens.
    for editor in everyone {
      for _ in 0..20 {
        replies = [
          editor.post_call(Server.silence.confirm(owner, Seen.of(1), "")),
          editor.post_call(Server.silence.withdraw(owner, Seen.of(1))),
        ]
        happenings += replies.count(it => it.status() == 200)
      }
    }

    expect mara.send(Server.history.report(none))?.events.size == happenings
  })
}
