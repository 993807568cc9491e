import test_tabs { css }
import server/scenarios { move_clock }
import ./helpers { check_in_for, inviter_of, joined, send_invitation }
import ./main { play }

test "someone who has declined can't accept until she asks again" with scenarios, test_tabs {
  play(() => {
    (mara, ed) = (joined("Mara"), joined("Ed"))
    send_invitation(mara, "Ed")
    accepting = Server.desk.answer(inviter_of(ed), true)
    ed.open_tab("/desk").click("Decline Mara's invitation")
    expect ed.send(accepting) fails e and e.message == "That invitation is no longer open."

    hers = mara.open_tab("/editors")
    expect hers.texts(css(".list .badge")) == ["Declined"]
    hers.click("Ask Ed again")
    expect joined("Mal").send(accepting) fails e and e.kind is :not_found
    ed.send(accepting)
  })
}

test "an editor starts at their desk, which lists the most urgent correspondent first"
    with scenarios, test_tabs {
  play(() => {
    ed = joined("Ed")
    for (name, hours) in [("Ana", 0), ("Bea", 9), ("Cat", 1), ("Dee", 5)] {
      correspondent = joined(name)
      if hours > 0 { check_in_for(correspondent, hours) }
      send_invitation(correspondent, "Ed")
      ed.send(Server.desk.answer(inviter_of(ed), true))
    }

    move_clock(3h)
    tab = ed.open_tab("/")
    expect tab.address() == "/desk" and tab.texts(css(".tally")) == ["1"]
    expect tab.texts(css("article h2")) == ["Cat", "Dee", "Bea", "Ana"]
    expect tab.texts(css(".figure")) == ["Overdue by 2 hours", "Due in 2 hours", "Due in 6 hours"]
    tab.click("Check-in")
    expect tab.is_visible("Before you go")
  })
}
