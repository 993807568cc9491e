import test_tabs { open_tab }
import server/scenarios { checkpoint, move_clock, start, wait }
import ./desk
import ./editors
import ./helpers {
  Newsroom, can_join, check_in_for, confirm_silence, delete_first_note, inviter_of, join_by_form,
  joined, mail_to, newsroom, not_admitted, rewrite, send_invitation, signed_in, text_for,
  withdraw_confirmation, write_note,
}
import ./main { play }

const not_listed =
  "Your address isn't on this site's newsroom list, so you can't add notes or send invitations."

test "only the listed addresses and domains can join, and others learn that after their code"
    with scenarios {
  play(() => {
    start(["NEWSROOM=paper.example, Kim@Example.com"])
    for address in ["mara@PAPER.example", "kim@example.com"] { expect can_join(address) }
    for address in [
      "sam@example.com", "x@news.paper.example", "x@notpaper.example", "paper.example@example.com",
      "x@paper.example.com", "kim+1@example.com",
    ] {
      expect not can_join(address)
    }
  })
}

test "someone who is invited can join and be an editor, but can't invite or write"
    with scenarios, test_tabs {
  play(() => {
    start(["NEWSROOM=mara@example.com"])
    (mara, tab) = (joined("Mara"), open_tab("/editors"))
    join_by_form(tab, "Sam")
    expect tab.is_visible(not_admitted)

    send_invitation(mara, "Sam")
    tab.click("Join")
    tab.type("Their name", "Tom")
    tab.type("Their email", "tom@example.com")
    tab.click("Invite")
    expect tab.is_visible(not_listed) and not can_join("tom@example.com")

    sam = signed_in("Sam")
    sam.send(Server.desk.answer(inviter_of(sam), true))
    route = write_note(mara, "Route", 0, 1, ["Sam"])
    check_in_for(mara, 1)
    move_clock(1h)
    confirm_silence(sam)
    expect text_for(sam, route) == "Secret: Route"
    expect write_note(sam, "Mine", 0, 1, ["Mara"]) fails e and e.message == not_listed
  })
}

test "an invitation that she has taken back lets nobody join" with scenarios {
  play(() => {
    start(["NEWSROOM=mara@example.com"])
    mara = joined("Mara")
    send_invitation(mara, "Sam")
    wait(5s)
    mara.send(Server.editors.remove("Sam", "sam@example.com"))
    expect not can_join("sam@example.com")
  })
}

test "taking her off the list, or mistyping it, only stops her adding notes and inviting"
    with scenarios {
  play(() => {
    Newsroom { mara: earlier, ed, flo, .. } = newsroom()
    route = write_note(earlier, "Route", 0, 1, ["Flo"])
    wait(5s)
    start([each("NEWSROOM=other.example", "NEWSROOM=example.com, oops")])

    (mara, since) = (signed_in("Mara"), checkpoint())
    check_in_for(mara, 1)
    rewrite(mara, route, "By the long coast road")
    mara.send(Server.editors.remove("Gus", "gus@example.com"))
    expect write_note(mara, "Fixer", 0, 1, ["Flo"]) fails e and e.message == not_listed
    expect send_invitation(mara, "Hal") fails e and e.message == not_listed

    wait(61m)
    for editor in ["ed", "flo"] {
      expect mail_to(editor, since) == ["Mara has missed a check-in."]
    }

    confirm_silence(ed)
    expect text_for(flo, route) == "By the long coast road"
    withdraw_confirmation(ed)
    delete_first_note(mara)
  })
}

test "a malformed list has nobody on it, and the log says why" with scenarios {
  play(() => {
    (setting, reason) = each(
      ("example.com, @paper.example", "@paper.example"),
      ("example.com; paper.example", "example.com; paper.example"),
      ("*.paper.example,example.com", "*.paper.example"),
      (" , ", "it has no address or domain"),
    )

    since = checkpoint()
    start(["NEWSROOM={setting}"])
    expect since.was_logged("NEWSROOM lists nobody") and since.was_logged(reason)
    expect not can_join("mara@example.com")

    // As with any setting, an empty one isn't set.
    start(["NEWSROOM="])
    expect can_join("mara@example.com")
  })
}
