import test_tabs { css }
import server/scenarios { becomes_true, checkpoint, move_clock, wait }
import ./desk
import ./helpers {
  Newsroom, check_in_for, confirm_silence, invite_at, joined, mistyped, newsroom_with_slip,
  press_remove, readers_of, saved_rows, send_invitation, signed_in, text_for, write_note,
}
import ./main { play }
import ./notes

test "an editor who joins after being invited sees her deadline once they accept"
    with scenarios, test_tabs {
  play(() => {
    mara = joined("Mara")
    check_in_for(mara, 12)
    hers = mara.open_tab("/editors")
    hers.type("Their name", "Ed Okafor")
    hers.type("Their email", "ED@Example.com")
    hers.click("Invite")
    expect hers.texts(css(".list .badge")) == ["Invited"]
    wait(5s)

    his = joined("Ed").open_tab("/desk")
    expect his.is_visible("Mara asks you to be an editor") and not his.is_visible("On time")
    expect his.texts(css(".tally")) == ["1"]
    his.click("Accept Mara's invitation")
    expect his.count(css(".tally")) == 0
    expect his.is_visible("Due in 12 hours")
    expect becomes_true(3s, () => hers.texts(css(".list .badge")) == ["Accepted"])

    wait(1s)
    hers.click("Remove Ed Okafor")
    hers.click("Remove")
    expect becomes_true(3s, () => not his.screen().contains("Mara"))
  })
}

test "she can't invite herself, anyone twice, or more than the limits" with scenarios {
  play(() => {
    mara = joined("Mara")
    expect send_invitation(mara, "MARA") fails e and e.message == "You can't be your own editor."
    send_invitation(mara, "e1")
    expect invite_at(mara, "e1", "other@example.com") fails e
      and e.message.contains("already have an editor called e1")
    for number in 2..=12 { send_invitation(mara, "e{number}") }
    expect send_invitation(mara, "E1") fails e and e.message.contains("already invited")
    expect send_invitation(mara, "e13") fails e and e.message.contains("up to 12 editors")

    for _ in 13..=30 {
      mara.send(Server.editors.remove("e1", "e1@example.com"))
      send_invitation(mara, "e1")
    }

    mara.send(Server.editors.remove("e1", "e1@example.com"))
    expect send_invitation(mara, "e1") fails e and e.message.contains("Try again tomorrow")
    move_clock(24h)
    send_invitation(mara, "e1")
  })
}

test "two of her editors can't have names that differ only in case, spacing or encoding"
    with scenarios {
  play(() => {
    mara = joined("Mara")
    invite_at(mara, "Zoë Ade", "zoe@example.com")
    other = "other@example.com"
    for twin in ["Zoë Ade ", " Zoë Ade", "Zoë  Ade", "Zoë\u{a0}Ade", "ZOË ADE", "Zoe\u{308} Ade"] {
      expect invite_at(mara, twin, other) fails e
        and e.message.contains("already have an editor called")
    }

    invite_at(mara, "Zoe Ade", other)
  })
}

test "a newcomer can't be invited at the address of an editor who has stepped down"
    with scenarios, test_tabs {
  play(() => {
    Newsroom { mara, ed, flo, owner, .. } = newsroom_with_slip()
    ed.send(Server.desk.answer(owner, false))
    wait(1m)
    (tab, saved, since) = (mara.open_tab("/editors"), saved_rows(), checkpoint())
    tab.type("Their name", "Ivy")
    tab.type("Their email", "ED@example.com")
    tab.click("Invite")
    wait(1m)
    expect mara.open_tab("/notes").texts(css(".readers"))[2] == "For Ed"
    expect tab.is_visible(
      "Ed is already on your list at that address. To invite someone else there, remove Ed first."
    )

    // Her watch has the times of her invitations, so this used none of them.
    expect saved_rows() == saved and since.outgoing_calls("MAIL").is_empty()

    is_replaced = each(false, true)
    if is_replaced { press_remove(tab, "Ed") } else { tab.type("Their name", "ed") }
    tab.click("Invite")
    ed.send(Server.desk.answer(owner, true))
    expect readers_of(mara)[2] == if is_replaced { "" } else { "ed@example.com" }
    move_clock(6h)
    for editor in [copy ed, flo, signed_in("Gus")] { confirm_silence(editor) }
    expect (text_for(ed, mara.send(Server.notes.list())[2].id) is none) == is_replaced
  })
}

test "an address is refused under another name whatever its editor has answered, but not under theirs"
    with scenarios {
  play(() => {
    Newsroom { mara, gus, owner, .. } = newsroom_with_slip()
    gus.send(Server.desk.answer(owner, false))
    for (name, address) in [
      ("Flo", "flo@example.com"),
      ("Gus", "gus@example.com"),
      ("Hal", mistyped),
    ] {
      expect invite_at(mara, "Ivy", address) fails e
        and e.message.starts_with("{name} is already on your list at that address.")
    }

    // A screen that still has the first spelling is about the same editor.
    invite_at(mara, " GUS ", "gus@example.com")
    _ = write_note(mara, "Sources", 0, 1, ["Gus"])
    mara.send(Server.editors.remove("Gus", "gus@example.com"))
  })
}
