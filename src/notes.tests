import test_tabs { BrowserTab, css, role }
import server/scenarios { move_clock, wait }
import ./editors
import ./helpers {
  Newsroom, change_address, check_in_for, confirm_silence, delete_first_note, details_for, joined,
  mistyped, move_hal, new_editor, newsroom, newsroom_with_slip, readers_of, rewrite,
  send_invitation, text_for, write_note,
}
import ./main { play }

fn pick_reader(tab: BrowserTab, name: Str) {
  tab.type("Readers", name)
  tab.click(role(:option, name))
}

test "she writes a note, is told of her mistakes, edits it and deletes it"
    with scenarios, test_tabs {
  play(() => {
    mara = joined("Mara")
    for name in ["Ed", "Flo", "Gus"] { send_invitation(mara, name) }
    tab = mara.open_tab("/notes")
    tab.click("Write a note")
    tab.type("Title", "Route")
    tab.type("Text", "North by the river road")
    tab.type("Editors who must confirm", "0")
    tab.click("Save and seal")
    expect tab.is_visible("Choose from 1 to 12 editors.")
    tab.type("Editors who must confirm", "3")
    tab.click("Save and seal")
    expect tab.is_visible("Choose at least one reader.")
    pick_reader(tab, "Gus")
    pick_reader(tab, "Ed")
    tab.type("Delay in hours", "30")
    expect tab.is_visible(
      "It opens to Ed and Gus once you're 1 day 6 hours overdue and 3 different editors have confirmed."
    )
    tab.click("Save and seal")
    expect tab.texts(css(".when *, .readers"))
      == ["After 1 day 6 hours", "3 confirmations", "For Ed and Gus"]

    tab.click("Edit Route")
    expect tab.value("Text") == "North by the river road"
    tab.type("Delay in hours", "0")
    tab.press_in("Readers", "backspace")
    tab.click("Save and seal")
    expect tab.texts(css(".when *, .readers")) == ["No delay", "3 confirmations", "For Gus"]

    tab.click("Delete Route")
    tab.click("Delete")
    expect tab.has_text(css(".empty"), "You have no notes yet.")
  })
}

test "what she types isn't stored on her device" with scenarios, test_tabs {
  play(() => {
    mara = joined("Mara")
    send_invitation(mara, "Ed")
    tab = mara.open_tab("/notes/new")
    tab.type("Text", "The safe house")
    wait(10s)
    tab.hide()
    for area in test_tabs.TabStorageArea.all {
      expect not tab.stored_keys(area)
        .any(key => scenarios.holds(tab.stored(area, key), "safe house"))
    }
  })
}

test "notes are listed as they would open, with a warning on any that couldn't"
    with scenarios, test_tabs {
  play(() => {
    mara = joined("Mara")
    _ = new_editor(mara, "Ed")
    send_invitation(mara, "Flo")
    _ = write_note(mara, "Sources", 48, 1, ["Flo"])
    _ = write_note(mara, "Fixer", 6, 2, ["Ed"])
    _ = write_note(mara, "Route", 6, 1, ["Ed", "Flo"])
    tab = mara.open_tab("/notes")
    expect tab.texts(css(".stage h3, .stage .alert")) == [
      "Route",
      "Fixer",
      "This note couldn't open yet. It needs 2 to confirm, and you have 1 editor who has accepted.",
      "Sources",
      "Nobody could read this note yet, since it has no reader who has accepted.",
    ]
  })
}

test "removing an editor takes them off her notes, and an old form can't put them back"
    with scenarios {
  play(() => {
    mara = joined("Mara")
    for name in ["Ed", "Flo"] { send_invitation(mara, name) }
    id = write_note(mara, "Route", 0, 1, ["Ed", "Flo"])
    mara.send(Server.editors.remove("Ed", "ed@example.com"))
    expect mara.send(Server.notes.one(id)).details.terms.readers
      == [PickedEditor { name: "Flo", address: "flo@example.com" }]
    expect write_note(mara, "Fixer", 0, 1, ["Ed"]) fails e
      and e.message.contains("Ed is no longer on your list at ed@example.com.")
    expect write_note(mara, "Fixer", 0, 1, ["Flo", "Flo"]) fails e
      and e.message.contains("only once")
  })
}

test "a form from before a change of address keeps that reader, at the new one"
    with scenarios, test_tabs {
  play(() => {
    mara = newsroom_with_slip().mara
    id = mara.send(Server.notes.list())[0].id
    tab = mara.open_tab("/notes/{id}")
    tab.type("Text", "By air")

    // Her first press may be on its way before the form hears of the change.
    is_on_its_way = each(false, true)
    if is_on_its_way {
      tab.set_network(:late_request(5s))
      tab.click("Save and seal")
    }

    expect change_address(mara, "Hal", mistyped, "hal@example.com")
    wait(10s)
    if not is_on_its_way { tab.click("Save and seal") }
    expect tab.screen().contains("has changed since")
    tab.click("Save and seal")
    expect mara.send(Server.notes.one(id)).details.contents.text == "By air"
    expect readers_of(mara)[0] == "flo@example.com hal@example.com"
  })
}

const hal_has_moved = "Hal is no longer on your list at hal@exmaple.com"

test "if she had changed its readers too, it can't save the old address, and says what to do"
    with scenarios, test_tabs {
  play(() => {
    mara = newsroom_with_slip().mara
    tab = mara.open_tab("/notes/{mara.send(Server.notes.list())[0].id}")
    pick_reader(tab, "Gus")
    expect change_address(mara, "Hal", mistyped, "hal@example.com")
    wait(10s)
    for button in ["Save and seal", "Keep mine", "Save and seal"] { tab.click(button) }
    expect tab.screen().contains(hal_has_moved)
    expect readers_of(mara)[0] == "flo@example.com hal@example.com"

    tab.click("Remove: Hal ({mistyped})")
    pick_reader(tab, "Hal")
    tab.click("Save and seal")
    expect readers_of(mara)[0] == "flo@example.com gus@example.com hal@example.com"
  })
}

test "a new note for Hal isn't saved for whoever has his old address, and can then be saved for him"
    with scenarios, test_tabs {
  play(() => {
    mara = newsroom_with_slip().mara
    tab = mara.open_tab("/notes/new")
    tab.type("Title", "Sources")
    tab.type("Text", "The baker")
    pick_reader(tab, "Hal")
    is_offline = each(false, true)
    if is_offline { tab.set_network(:offline) }
    move_hal(mara, ed_follows: true)
    wait(10s)
    expect tab.screen().contains("It opens to Hal once")
    tab.click("Save and seal")
    if is_offline { tab.set_network(:ok) }
    wait(20s)
    expect tab.screen().contains(hal_has_moved) and readers_of(mara).size == 3
    expect tab.value("Title") == "Sources" and tab.value("Text") == "The baker"

    tab.press_in("Readers", "backspace")
    pick_reader(tab, "Hal")
    tab.click("Save and seal")
    expect tab.texts(css(".stage h3, .readers"))[6..] == ["Sources", "For Hal"]
  })
}

test "keeping her own readers in an edit doesn't put someone else in Hal's place"
    with scenarios, test_tabs {
  play(() => {
    mara = newsroom_with_slip().mara
    tab = mara.open_tab("/notes/{mara.send(Server.notes.list())[0].id}")
    pick_reader(tab, "Gus")
    move_hal(mara, ed_follows: true)
    wait(10s)
    for button in ["Save and seal", "Keep mine", "Save and seal"] { tab.click(button) }
    expect readers_of(mara)[0] == "flo@example.com hal@example.com"
    expect tab.screen().contains(hal_has_moved)
  })
}

test "a screen that's behind can't overwrite or delete a newer text" with scenarios {
  play(() => {
    mara = joined("Mara")
    send_invitation(mara, "Ed")
    id = write_note(mara, "Route", 0, 1, ["Ed"])
    (first, listed) = (mara.send(Server.notes.one(id)).details, mara.send(Server.notes.list()))
    change =
      Edit.of(first, Details { ..first, contents: Contents { title: "Route", text: "By air" } })
    _ = mara.send(Server.notes.update(id, change))

    late_change = Edit.of(first, details_for("Road", 0, 1, ["Ed"]))
    expect mara.send(Server.notes.update(id, late_change)) fails e and e.code == "changed_elsewhere"
    expect mara.send(Server.notes.delete(Seen.of(listed[0]))) fails e
      and e.code == "changed_elsewhere"
  })
}

test "a note's form says so once the note has been deleted elsewhere" with scenarios, test_tabs {
  play(() => {
    mara = newsroom().mara
    id = write_note(mara, "Route", 0, 1, ["Flo"])
    tab = mara.open_tab("/notes/{id}")
    expect tab.value("Title") == "Route"
    delete_first_note(mara)
    wait(3s)
    for it in [tab, mara.open_tab("/notes/{id}")] {
      expect it.is_visible("That note has been deleted.") and it.count(css("form")) == 0
    }
  })
}

test "a newcomer is led from the preview to writing a note, and from there to inviting an editor"
    with scenarios, test_tabs {
  play(() => {
    tab = joined("Mara").open_tab("/preview")
    expect tab.texts(css(".empty")) == ["There's nothing to preview yet. Write a note"]
    tab.click("Write a note")
    expect tab.texts(css(".empty")) == ["A note needs a reader. Invite an editor first"]
    tab.click("Invite an editor first")
    expect tab.address() == "/editors"
  })
}

test "while she's overdue, she has to check in before she saves a note" with scenarios, test_tabs {
  play(() => {
    mara = joined("Mara")
    send_invitation(mara, "Ed")
    check_in_for(mara, 1)
    move_clock(1h)
    expect mara.open_tab("/notes/new").has_text(css(".alert"), "You're overdue")
    expect write_note(mara, "Route", 0, 1, ["Ed"]) fails e
      and e.message.contains("Check in, and then save it.")
    check_in_for(mara, 1)
    _ = write_note(mara, "Route", 0, 1, ["Ed"])
  })
}

test "she can keep fifty of the longest notes, and no more" with scenarios {
  play(() => {
    mara = joined("Mara")
    send_invitation(mara, "Ed")
    var longest = details_for("Route", 0, 1, ["Ed"])
    longest.contents.text = "𐍈".repeat(10_000)
    for _ in 0..50 { _ = mara.send(Server.notes.add(longest)) }
    expect mara.send(Server.notes.add(longest)) fails e and e.message.contains("up to 50 notes")
  })
}

test "not even its reader can fetch, change or delete her note as their own" with scenarios {
  play(() => {
    mara = joined("Mara")
    ed = new_editor(mara, "Ed")
    id = write_note(mara, "Route", 0, 1, ["Ed"])
    (details, listed) = (mara.send(Server.notes.one(id)).details, mara.send(Server.notes.list()))
    expect ed.send(Server.notes.one(id)) fails e and e.kind is :not_found
    expect ed.send(Server.notes.update(id, Edit.of(details, details))) fails e
      and e.kind is :not_found
    expect ed.send(Server.notes.delete(Seen.of(listed[0]))) fails e and e.kind is :not_found
  })
}

test "the preview shows what would open and to whom, and saves nothing" with scenarios, test_tabs {
  play(() => {
    mara = joined("Mara")
    for name in ["Ed", "Flo"] { _ = new_editor(mara, name) }
    send_invitation(mara, "Hal")
    check_in_for(mara, 1)
    _ = write_note(mara, "Sources", 36, 2, ["Flo"])
    _ = write_note(mara, "Route", 6, 1, ["Ed", "Flo", "Hal"])
    wait(1m)
    (tab, saved) = (mara.open_tab("/preview"), scenarios.stored_rows())
    (verdicts, could_read) = (css(".verdict"), css(".list small"))
    expect tab.texts(css(".scale span")) == ["Deadline", "1 day", "2 days"]

    tab.click(role(:checkbox, "Flo"))
    tab.type("Hours overdue", "5")
    expect tab.texts(verdicts)
      == ["Opens in 1 hour", "Needs 1 more confirmation, and 1 day 7 hours to pass"]
    tab.type("Hours overdue", "36")
    expect tab.is_visible("Suppose you're 1 day 12 hours overdue")
      and tab.is_visible("That would be Tue, Mar 2, 10:00 PM")
    expect tab.is_visible("1 of 2 notes would be open")
    expect tab.texts(verdicts) == ["Open", "Needs 1 more confirmation"]
    expect scenarios.holds(tab.attribute(css(".confirmed .delay"), "style"), "12.5%")
    expect scenarios.holds(tab.attribute(css(".confirmed .needle"), "style"), "75")

    tab.click(role(:checkbox, "Ed"))
    expect tab.texts(could_read)
      == ["“Route”", "“Route” and “Sources”", "Nothing, unless they accept"]
    for name in ["Ed", "Flo"] { tab.click(role(:checkbox, name)) }
    expect tab.texts(could_read) == ["Nothing", "Nothing", "Nothing, unless they accept"]
    expect tab.is_disabled(role(:checkbox, "Hal")) and scenarios.stored_rows() == saved
  })
}

test "an edit leaves no copy of a note behind to take up room" with scenarios {
  play(() => {
    mara = joined("Mara")
    send_invitation(mara, "Ed")
    id = write_note(mara, "Route", 0, 1, ["Ed"])
    rewrite(mara, id, "By air")
    expect scenarios.stored_rows().filter(it => it.value.contains("By air")).map(it => it.table)
      == ["notes"]
  })
}

test "an edit whose reply is lost is saved, and she's told so" with scenarios, test_tabs {
  play(() => {
    mara = joined("Mara")
    send_invitation(mara, "Ed")
    id = write_note(mara, "Route", 0, 1, ["Ed"])
    tab = mara.open_tab("/notes/{id}")
    tab.type("Text", "By air")
    tab.set_network(:lost_reply(1))
    tab.click("Save and seal")
    wait(10s)
    expect tab.screen().contains("That was saved")
    expect mara.send(Server.notes.one(id)).details.contents.text == "By air"
  })
}

// A scene counts as having 128 MB. An eighth of that holds 381 of the longest notes, and one more.
test "once notes have used their room, only new and longer ones are refused"
    with scenarios, test_tabs {
  set_time_limit(5m)
  play(() => {
    Newsroom { mara, ed, flo, .. } = newsroom()
    id = write_note(mara, "Route", 0, 1, ["Ed"])
    var longest = details_for("Route", 0, 1, ["Ed"])
    longest.contents.text = "𐍈".repeat(10_000)
    var saved = 0
    for number in 0..8 {
      stranger = joined("s{number}")
      send_invitation(stranger, "Ed")
      for _ in 0..50 {
        saved += Int(stranger.post_call(Server.notes.add(longest)).status() == 200)
      }
    }

    // That leaves 7,293 bytes, and a note counts for 4,000 more than its title and text.
    expect saved == 381
    filler = write_note(mara, "Fixer", 0, 1, ["Ed"])
    rewrite(mara, filler, "a".repeat(3_288))
    for longer in ["Secret: Routes", "Secret: Röute"] {
      expect rewrite(mara, id, longer) fails e and e.message.contains("no room for new or longer")
    }

    tab = mara.open_tab("/notes/new")
    tab.type("Title", "Driver")
    tab.type("Text", "A")
    pick_reader(tab, "Ed")
    tab.click("Save and seal")
    expect tab.screen().contains("This site has no room for new or longer notes")

    before = mara.send(Server.notes.one(id)).details
    _ = mara.send(Server.notes.update(id, Edit.of(before, details_for("Track", 0, 1, [
      "Ed", "Flo",
    ]))))
    mara.send(Server.notes.delete(Seen.of(mara.send(Server.notes.list())[1])))
    _ = write_note(mara, "Driver", 0, 1, ["Ed"])
    move_clock(1h)
    confirm_silence(ed)
    expect text_for(flo, id) == "Secret: Track"
  })
}
