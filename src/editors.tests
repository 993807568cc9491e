import test_tabs { css }
import server/scenarios { TestClient, becomes_true, move_clock, wait }
import ./account { joined }
import ./check_ins { check_in_for }
import ./main { play }
import ./desk

pub fn send_invitation(correspondent: TestClient, name: Str) {
  to = Email.read("{name}@example.com") else panic("that's an address")
  correspondent.send(Server.editors.invite(name, to))
}

// Has someone join, and accept her invitation.
pub fn new_editor(correspondent: TestClient, name: Str) -> TestClient {
  editor = joined(name)
  send_invitation(correspondent, name)
  editor.send(Server.desk.answer(inviter_of(editor), true))
  editor
}

pub fn inviter_of(editor: TestClient) -> Text {
  editor.send(Server.desk.overview()).invitations[0].owner
}

test "an editor who joins after being invited sees her deadline once they accept"
    with scenarios, test_tabs {
  play(() => {
    mara = joined("Mara")
    check_in_for(mara, 12)
    hers = mara.open_tab("/editors")
    hers.type("Their name", "Ed Okafor")
    hers.type("Their email", "ED@Example.com")
    hers.click("Invite")
    expect hers.texts(css(".list .badge")) == ["Invited"]
    wait(5s)

    his = joined("Ed").open_tab("/desk")
    expect his.is_visible("Mara asks you to be an editor") and not his.is_visible("On time")
    expect his.texts(css(".tally")) == ["1"]
    his.click("Accept Mara's invitation")
    expect his.count(css(".tally")) == 0
    expect his.is_visible("Due in 12 hours")
    expect becomes_true(3s, () => hers.texts(css(".list .badge")) == ["Accepted"])

    wait(1s)
    hers.click("Remove Ed Okafor")
    hers.click("Remove")
    expect becomes_true(3s, () => not his.screen().contains("Mara"))
  })
}

test "someone who has declined can't accept until she asks again" with scenarios, test_tabs {
  play(() => {
    (mara, ed) = (joined("Mara"), joined("Ed"))
    send_invitation(mara, "Ed")
    accepting = Server.desk.answer(inviter_of(ed), true)
    ed.open_tab("/desk").click("Decline Mara's invitation")
    expect ed.send(accepting) fails e and e.message == "That invitation is no longer open."

    hers = mara.open_tab("/editors")
    expect hers.texts(css(".list .badge")) == ["Declined"]
    hers.click("Ask Ed again")
    expect joined("Mal").send(accepting) fails e and e.kind is :not_found
    ed.send(accepting)
  })
}

test "an editor starts at their desk, which lists the most urgent correspondent first"
    with scenarios, test_tabs {
  play(() => {
    ed = joined("Ed")
    for (name, hours) in [("Ana", 0), ("Bea", 9), ("Cat", 1), ("Dee", 5)] {
      correspondent = joined(name)
      if hours > 0 { check_in_for(correspondent, hours) }
      send_invitation(correspondent, "Ed")
      ed.send(Server.desk.answer(inviter_of(ed), true))
    }

    move_clock(3h)
    tab = ed.open_tab("/")
    expect tab.address() == "/desk" and tab.texts(css(".tally")) == ["1"]
    expect tab.texts(css("article h2")) == ["Cat", "Dee", "Bea", "Ana"]
    expect tab.texts(css(".figure")) == ["Overdue by 2 hours", "Due in 2 hours", "Due in 6 hours"]
    tab.click("Check-in")
    expect tab.is_visible("Before you go")
  })
}

test "she can't invite herself, anyone twice, or more than the limits" with scenarios {
  play(() => {
    mara = joined("Mara")
    expect send_invitation(mara, "MARA") fails e and e.message == "You can't be your own editor."
    send_invitation(mara, "e1")
    namesake = Server.editors.invite("e1", Email.read("other@example.com") else never)
    expect mara.send(namesake) fails e and e.message.contains("already have an editor called e1")
    for number in 2..=12 { send_invitation(mara, "e{number}") }
    expect send_invitation(mara, "E1") fails e and e.message.contains("already invited")
    expect send_invitation(mara, "e13") fails e and e.message.contains("up to 12 editors")

    for _ in 13..=30 {
      mara.send(Server.editors.remove("e1@example.com"))
      send_invitation(mara, "e1")
    }

    mara.send(Server.editors.remove("e1@example.com"))
    expect send_invitation(mara, "e1") fails e and e.message.contains("Try again tomorrow")
    move_clock(24h)
    send_invitation(mara, "e1")
  })
}

test "two of her editors can't have names that differ only in case, spacing or encoding"
    with scenarios {
  play(() => {
    mara = joined("Mara")
    mara.send(Server.editors.invite("Zoë Ade", Email.read("zoe@example.com") else never))
    other = Email.read("other@example.com") else never
    for twin in ["Zoë Ade ", " Zoë Ade", "Zoë  Ade", "Zoë\u{a0}Ade", "ZOË ADE", "Zoe\u{308} Ade"] {
      expect mara.send(Server.editors.invite(twin, other)) fails e
        and e.message.contains("already have an editor called")
    }

    mara.send(Server.editors.invite("Zoe Ade", other))
  })
}
