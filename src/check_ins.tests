// A scene starts on Monday, March 1, 2027, just after 9:00 UTC.
import test_tabs { css, open_blank_tab, open_tab }
import server/scenarios { kill, move_clock, start, wait }
import ./editors
import ./helpers {
  change_address, check_in_for, current_round, join_by_form, joined, mistyped, new_editor,
  newsroom_with_slip, open_her_page, send_invitation, write_note,
}
import ./main { play }
import ./notes

test "she checks in, and the page counts down to her deadline and past it"
    with scenarios, test_tabs {
  play(() => {
    tab = open_tab("/")
    join_by_form(tab, "Mara")
    tab.click("4 hours")
    expect tab.is_visible("Your next deadline will be Mon, Mar 1, 1:00 PM (UTC).")
    tab.type("A word for your editors", "At the border")
    tab.click("Check in")
    expect tab.texts(css(".countdown dd")) == ["Mon, Mar 1, 9:00 AM", "Mon, Mar 1, 1:00 PM"]
    expect tab.is_visible("Due in 4 hours") and tab.is_visible("“At the border”")
    wait(90m + 10s)
    expect tab.is_visible("Due in 2 hours 30 minutes") and tab.is_visible("On time")
    expect scenarios.holds(tab.attribute(css(".fuse div"), "style"), "37%")
    wait(170m)
    expect tab.is_visible("Overdue by 20 minutes")

    // The form offers the wait that she chose last time.
    tab.reload()
    tab.click("Check in")
    expect tab.is_visible("Due in 4 hours")
  })
}

test "a deadline that she picks is in her own time zone, and has to be ahead"
    with scenarios, test_tabs {
  play(() => {
    tab = open_blank_tab()
    tab.set_time_zone("Asia/Kabul")
    tab.visit("/")
    join_by_form(tab, "Mara")
    tab.click("Pick a time")
    for (typed, answer) in [
      ("2027-03-01T13:00", "That time has already passed. Choose a later one."),
      ("2028-03-02T13:00", "Choose a deadline within a year."),
      ("2027-03-01T15:00", "Due in 1 hour 30 minutes"),
    ] {
      tab.type("Next deadline (Asia/Kabul)", typed)
      tab.click("Check in")
      expect tab.is_visible(answer)
    }
  })
}

test "the countdown goes by the server's clock if her device's is wrong" with scenarios, test_tabs {
  play(() => {
    mara = joined("Mara")
    check_in_for(mara, 4)
    move_clock(3h)
    expect mara.open_tab("/").is_visible("Due in 1 hour")
  })
}

test "a check-in from a screen that's behind doesn't replace a later one" with scenarios {
  play(() => {
    mara = joined("Mara")
    held_up = Server.check_ins.check_in(Seen.of(0), :in_hours(168), "Old")
    check_in_for(mara, 4, "New")
    expect mara.send(held_up) fails e and e.message.contains("this check-in didn't count")
    expect mara.send(Server.check_ins.latest())?.message == "New"
  })
}

test "a screen that she left open doesn't give her a week once she's on four hours"
    with scenarios, test_tabs {
  play(() => {
    mara = joined("Mara")
    check_in_for(mara, 168)
    laptop = mara.open_tab("/")
    check_in_for(mara, 4)
    wait(1m)
    laptop.click("Check in")
    expect current_round(mara) == 3 and laptop.texts(css(".figure")) == ["Due in 4 hours"]
  })
}

test "every open screen offers the wait of her latest check-in, whichever it came from"
    with scenarios, test_tabs {
  play(() => {
    mara = joined("Mara")
    tabs = [mara.open_tab("/"), mara.open_tab("/")]
    for choice in ["1 week", "4 hours", "3 days"] {
      used = tabs[each(0, 1)]
      used.click(choice)
      used.click("Check in")
      wait(3s)
      for tab in tabs { expect tab.texts(css("[aria-pressed='true']")) == [choice] }
    }
  })
}

test "a check-in is saved once, whatever the network does, and lasts through a restart"
    with scenarios, test_tabs {
  play(() => {
    mara = joined("Mara")
    tab = mara.open_tab("/")
    tab.set_network(each(:lost_request(1), :lost_reply(1), :repeat(5s)))
    tab.click("Check in")
    wait(45s)
    expect tab.is_visible("On time") and not tab.screen().contains("didn't count")
    kill()
    start([])
    expect current_round(mara) == 1
  })
}

test "she's only told that she's covered once every note could reach someone"
    with scenarios, test_tabs {
  play(() => {
    mara = joined("Mara")
    (tab, steps) = (mara.open_tab("/"), css(".readiness h2, .readiness small"))
    expect tab.texts(steps) == [
      "Before you go",
      "You haven't invited anyone.",
      "You haven't written any.",
      "Your first check-in starts the clock.",
    ]

    _ = new_editor(mara, "Ed")
    send_invitation(mara, "Flo")
    _ = write_note(mara, "Route", 0, 1, ["Ed"])
    tab.reload()
    expect tab.is_visible("Before you go")
    tab.click("Check in")
    expect tab.texts(steps) == [
      "You're covered",
      "Accepted by 1 of 2.",
      "1 note is ready. Preview a silence",
      "Each check-in sets the next.",
    ]

    _ = write_note(mara, "Fixer", 0, 2, ["Ed"])
    tab.reload()
    expect tab.is_visible("Before you go") and tab.is_visible("“Fixer” couldn't reach anyone yet.")
  })
}

test "her warning about notes that couldn't reach anyone is shown whole" with scenarios, test_tabs {
  set_time_limit(120s)
  play(() => {
    mara = newsroom_with_slip().mara
    mara.send(Server.notes.delete(Seen.of(mara.send(Server.notes.list())[1])))
    mara.send(Server.editors.remove("Hal", mistyped))
    expect change_address(mara, "Flo", "flo@example.com", "florence@example.com")
    expect change_address(mara, "Ed", "ed@example.com", "edward@example.com")
    tab = mara.open_tab("/")
    warning = css(".readiness small", text: "“Route” and “Bank” couldn't reach anyone yet.")
    for width in [390, 1100] {
      tab.resize(width, 800)
      expect tab.is_visible(warning) and not tab.overflows_horizontally(warning)
    }
  })
}

test "no list cuts off its longest titles, names or addresses, at any width"
    with scenarios, test_tabs {
  set_time_limit(5m)
  play(() => {
    (mara, long_name) = (joined("Mara"), "Ed".repeat(30))
    ed = new_editor(mara, long_name)
    send_invitation(mara, "Hal")
    for i in 0..6 {
      _ = write_note(mara, "{i} {"Northern route ".repeat(5)}", 0, 1 + i % 2, [long_name])
    }

    check_in_for(mara, 1)
    preview = mara.open_tab("/preview")
    preview.click(test_tabs.role(:checkbox, long_name))
    for tab in [mara.open_tab("/"), mara.open_tab("/editors"), preview, open_her_page(ed)] {
      expect tab.count(css(".list small")) > 0
      for width in [320, 390, 768, 1024, 1100, 1440] {
        tab.resize(width, 800)
        expect not tab.overflows_horizontally(css("html, .list, .list *"))
      }
    }
  })
}

test "while a mail setting is missing or wrong she's warned, and can still check in"
    with scenarios, test_tabs {
  play(() => {
    mara = joined("Mara")
    _ = new_editor(mara, "Ed")
    _ = write_note(mara, "Route", 0, 1, ["Ed"])
    (broken, mended) = each(
      ("MAIL_FROM=", "MAIL_FROM=app@example.com"),
      ("SITE_URL=app.example", "SITE_URL=https://app.example"),
      ("SMTP=", "SMTP=127.0.0.1:2525"),
      ("SMTP_LOGIN=nobody", "SMTP_LOGIN="),
    )

    start([broken])
    (tab, warning) = (mara.open_tab("/"), "Nobody would be told if you missed a check-in")
    expect tab.screen().contains(warning)
    tab.click("Check in")
    expect current_round(mara) == 1
    expect tab.screen().contains(warning) and not tab.is_visible("You're covered")

    start([mended])
    wait(1m)
    expect not tab.screen().contains(warning) and tab.is_visible("You're covered")
  })
}

test "with no connection she's told that her check-in failed, and the countdown goes on"
    with scenarios, test_tabs {
  play(() => {
    mara = joined("Mara")
    check_in_for(mara, 4)
    tab = mara.open_tab("/")
    tab.set_network(:offline)
    tab.click("Check in")
    expect not tab.screen().contains("You've checked in")
    wait(130s)
    expect tab.screen().contains("can't be reached") and tab.is_visible("Due in 3 hours 58 minutes")
  })
}
