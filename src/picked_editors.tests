// Her screen may be behind when she picks an editor, as after a change of address on another. The
// tests of a note's readers are in notes.tests.
import tasks
import test_tabs { css }
import server/scenarios { wait }
import ./desk
import ./editors
import ./helpers {
  Newsroom, change_address, details_for, editors_of, email_at, hal_at_slip, invite_at, mistyped,
  move_hal, newsroom, newsroom_with_slip, press_remove, readers_of, saved_rows, submit_address,
}
import ./main { play }
import ./notes

test "a screen that's behind can't change an address again, or move whoever has it now"
    with scenarios {
  play(() => {
    mara = newsroom_with_slip().mara
    expect change_address(mara, "Hal", mistyped, "hal@example.com")
    if each(false, true) {
      expect change_address(mara, "Ed", "ed@example.com", mistyped)
    }

    saved = saved_rows()
    expect change_address(mara, "Hal", mistyped, "hal@example.org") fails e
      and e.message
        == "Hal is no longer on your list at hal@exmaple.com. Look at your editors again."
    expect saved_rows() == saved
  })
}

test "a removal and a note that race with two changes of address act on Hal or on nobody"
    with scenarios {
  set_time_limit(120s)
  play(() => {
    mara = newsroom_with_slip().mara
    var sources = details_for("Sources", 9, 1, [])
    sources.terms.readers.push(hal_at_slip)
    (hals, eds) = (email_at("hal@example.com"), email_at(mistyped))
    simulate(only: [], () => {
      racing = [
        mara.new_call(Server.editors.change_address("Hal", mistyped, hals)),
        mara.new_call(Server.editors.change_address("Ed", "ed@example.com", eds)),
        mara.new_call(Server.editors.remove("Hal", mistyped)),
        mara.new_call(Server.notes.add(sources)),
      ]
      worked = tasks.map_index(racing.size, i => racing[i].send()).map(it => it.status() == 200)
      hal: List<Text> = if worked[2] { [] } else { ["Hal"] }
      expect worked[0] != worked[2]
      expect mara.send(Server.editors.list()).map(it => Text(it.name)) == ["Ed", "Flo", "Gus"] + hal
      readers = mara.send(Server.notes.list()).map(listed => {
        mara.send(Server.notes.one(listed.id)).details.terms.readers.map(it => it.name)
      })

      expect readers[2] == ["Ed"] and readers.get(3) == if worked[3] { some(hal) } else { none }
    })
  })
}

const not_removed = "Hal wasn't removed, since they're no longer on your list at hal@exmaple.com. Look at your editors again."

test "a screen that's behind removes nobody and says why, and works once it has caught up"
    with scenarios, test_tabs {
  play(() => {
    mara = newsroom_with_slip().mara
    laptop = mara.open_tab("/editors")
    laptop.set_network(:offline)
    ed_follows = each(false, true)
    move_hal(mara, ed_follows)
    saved = saved_rows()
    press_remove(laptop, "Hal")
    wait(5s)
    laptop.set_network(:ok)
    wait(10s)
    expect laptop.screen().contains(not_removed) and saved_rows() == saved

    wait(55m)
    laptop.set_network(:lost_reply(1))
    press_remove(laptop, "Hal")
    wait(10s)
    expect laptop.texts(css(".list strong")) == ["Ed", "Flo", "Gus"]
    expect not laptop.screen().contains("wasn't removed")
    expect readers_of(mara)
      == ["flo@example.com", "", if ed_follows { mistyped } else { "ed@example.com" }]
  })
}

test "nor is anyone removed if her list catches up while she's being asked"
    with scenarios, test_tabs {
  play(() => {
    mara = newsroom_with_slip().mara
    tab = mara.open_tab("/editors")
    tab.click("Remove Hal")
    tab.set_network(:offline)
    ed_follows = each(true, false)
    move_hal(mara, ed_follows)
    saved = saved_rows()
    tab.set_network(:ok)
    wait(30s)
    expect tab.screen().contains("hal@example.com")

    // If nobody has Hal's old address then his row goes, and takes the question with it.
    if ed_follows { tab.click("Remove") }
    wait(10s)
    unanswered = "This page changed before you could answer “Remove Hal?”"
    expect tab.screen().contains(if ed_follows { not_removed } else { unanswered })
    expect saved_rows() == saved
  })
}

test "a screen that has his name in another case can remove him, but can't change his address"
    with scenarios, test_tabs {
  play(() => {
    Newsroom { mara, ed, owner, .. } = newsroom()
    ed.send(Server.desk.answer(owner, false))
    (changing, removing) = (mara.open_tab("/editors"), mara.open_tab("/editors"))
    changing.click("Change address for Ed")
    removing.click("Remove Ed")
    invite_at(mara, "ED", "ed@example.com")
    expect editors_of(mara)[0] == "ED ed@example.com invited"

    submit_address(changing, "edward@example.com")
    expect changing.has_text(
      css("dialog"),
      "Ed is no longer on your list at ed@example.com. Look at your editors again.",
    )
    expect removing.is_visible("Remove Ed?")
    removing.click("Remove")
    expect editors_of(mara) == ["Flo flo@example.com accepted", "Gus gus@example.com accepted"]
  })
}
