import calls { Edit, Seen }
import server/access_test { Customer }
import server/scenarios { TestClient }
import server/two_worlds
import ./check_ins
import ./desk
import ./editors
import ./helpers {
  Newsroom, add_contact, add_lead, change_address, check_in_for, confirm_silence, details_for,
  email_at, joined, new_editor, newsroom, send_invitation, text_for, write_note,
}
import ./main { play }
import ./notes { Details, Summary }
import ./reading
import ./search

// This finds each export by itself, and fails if a stranger can use it to see or change what's
// someone else's.
test "each route keeps users apart" with scenarios {
  set_time_limit(5m)
  access_test.run(play, set_up_users, [
    :shared("/_calls/account/join"),
    :shared("/_calls/reset/*"),
    :untested("/_calls/editors/change_address"),  // She's overdue here, so the next test has this.
    :untested("/_calls/editors/remove"),  // It has this too, which would cost this one its editor.
  ])
}

// This is called for each of two users, on one server.
fn set_up_users(name: Str) -> Customer {
  (user, signed_out) = (joined(name), joined("old-{name}"))
  expect signed_out.post("/_calls/sign_out", "").status() == 204
  editor = new_editor(user, "editor-{name}")
  deputy = new_editor(user, "deputy-{name}")
  id = write_note(user, "Route of {name}", 0, 1, ["editor-{name}", "deputy-{name}"])
  details = user.send(Server.notes.one(id)).details
  _ = user.send(Server.notes.update(id, Edit.of(details, details)))
  check_in_for(user, 1, "From {name}")
  scenarios.move_clock(1h)
  add_lead(editor, "Asked after {name}")
  add_contact(deputy, "Heard from {name}")
  confirm_silence(editor, "Called {name}")
  expect text_for(editor, id) is not none
  Customer {
    people: [copy user, editor],
    refused: [(signed_out, "/_calls/account/my_name")],
    leavers: [
      (deputy, user.new_call(Server.editors.remove("deputy-{name}", "deputy-{name}@example.com"))),
    ],
  }
}

test "changing an address keeps users apart, and leaves the old address nothing" with scenarios {
  set_time_limit(5m)
  access_test.run(play, set_up_on_time, [
    :shared("/_calls/account/join"),
    :shared("/_calls/reset/*"),
    // These only work in a silence, which the test above has.
    :untested("/_calls/silence/confirm"),
    :untested("/_calls/silence/withdraw"),
    :untested("/_calls/search/add"),
    :untested("/_calls/reading/record"),
    :untested("/_calls/history/*"),
  ])
}

fn set_up_on_time(name: Str) -> Customer {
  user = joined(name)
  (editor, deputy) = (new_editor(user, "editor-{name}"), new_editor(user, "deputy-{name}"))
  send_invitation(user, "slip-{name}")
  _ = write_note(user, "Route of {name}", 0, 1, ["editor-{name}", "deputy-{name}"])
  check_in_for(user, 24, "From {name}")
  expect change_address(user, "slip-{name}", "slip-{name}@example.com", "mended-{name}@example.com")
  to = email_at("moved-{name}@example.com")
  moving = Server.editors.change_address("deputy-{name}", "deputy-{name}@example.com", to)
  Customer { people: [copy user, editor], leavers: [(deputy, user.new_call(moving))] }
}

// The tests below play a scene twice, changing only a secret. They fail if any route then sends an
// outsider something different.

// An edit or a deletion says what it expects to find, so its refusal might confirm a guess.
fn guess(outsider: TestClient, author: TestClient, details: Details) {
  listed = author.send(Server.notes.list())[0]
  _ = outsider.post_call(Server.notes.update(listed.id, Edit.of(details, details)))
  _ = outsider.post_call(Server.notes.delete(Seen.of(Summary {
    ..listed,
    title: details.contents.title,
  })))
}

test "no editor can tell what a sealed note is called, or says" with scenarios {
  set_time_limit(5m)

  // The first lacks only time, and the second more confirmations than the outsiders can give.
  (delay_hours, quorum) = each((5, 1), (0, 3))
  two_worlds.run(play, worlds => {
    Newsroom { mara, ed, flo, .. } = newsroom()
    outsiders = [copy ed, flo, scenarios.anonymous()]
    _ = worlds.secretly_either(
      owner: mara,
      outsiders: outsiders,
      () => mara.post_call(Server.notes.add(details_for("North", delay_hours, quorum, ["Ed"]))),
      () => mara.post_call(Server.notes.add(details_for("South", delay_hours, quorum, ["Ed"]))),
    )

    for outsider in outsiders {
      guess(outsider, mara, details_for("North", delay_hours, quorum, ["Ed"]))
    }

    scenarios.move_clock(1h)
    confirm_silence(ed)
  })
}

test "an editor can't tell what an open note says unless it names them" with scenarios {
  set_time_limit(5m)
  two_worlds.run(play, worlds => {
    Newsroom { mara, flo, .. } = newsroom()
    var other = details_for("Route", 0, 1, ["Ed"])
    other.contents.text = "By the coast"
    _ = worlds.secretly_either(
      owner: mara,
      outsiders: [copy flo],
      () => mara.post_call(Server.notes.add(details_for("Route", 0, 1, ["Ed"]))),
      () => mara.post_call(Server.notes.add(other)),
    )

    guess(flo, mara, other)
    scenarios.move_clock(1h)
    confirm_silence(flo)
  })
}

test "only her current editors can tell what deadline she set, or what she said" with scenarios {
  set_time_limit(5m)
  two_worlds.run(
    play,
    worlds => {
      Newsroom { mara, flo, gus, owner, .. } = newsroom()
      send_invitation(mara, "Hal")
      mara.send(Server.editors.remove("Flo", "flo@example.com"))
      gus.send(Server.desk.answer(owner, false))

      // Hal would learn it by accepting.
      _ = worlds.secretly_either(
        owner: mara,
        outsiders: [flo, gus, joined("Hal")],
        () => mara.post_call(Server.check_ins.check_in(Seen.of(1), :in_hours(4), "North")),
        () => mara.post_call(Server.check_ins.check_in(Seen.of(1), :in_hours(9), "South")),
      )
    },
    except: ["POST /_calls/desk/answer"],
  )
}

test "an editor can't tell whether another has read a note" with scenarios {
  set_time_limit(5m)
  two_worlds.run(play, worlds => {
    Newsroom { mara, ed, flo, owner, .. } = newsroom()
    id = write_note(mara, "Route", 0, 1, ["Ed", "Flo"])
    scenarios.move_clock(1h)
    confirm_silence(ed)
    _ = worlds.secretly(
      owner: mara,
      outsiders: [flo],
      () => ed.post_call(Server.reading.record(owner, id)),
    )
  })
}

type Afterward = still_overdue | checked_in | clock_set_back | next_silence

test "only her current editors can tell what an entry says, and only in that silence"
    with scenarios {
  set_time_limit(5m)
  afterward = each(Afterward.all)
  two_worlds.run(
    play,
    worlds => {
      Newsroom { mara, ed, flo, gus, owner } = newsroom()
      send_invitation(mara, "Hal")
      scenarios.move_clock(70m)
      mara.send(Server.editors.remove("Flo", "flo@example.com"))

      // Hal would learn it by accepting. Gus may only know it while that silence lasts.
      var outsiders: List<TestClient> = [flo, joined("Hal")]
      if afterward != :still_overdue { outsiders.push(gus) }
      _ = worlds.secretly_either(
        owner: mara,
        outsiders: outsiders,
        () => ed.post_call(Server.search.add(owner, Seen.of(1), :contact, "North")),
        () => ed.post_call(Server.search.add(owner, Seen.of(1), :contact, "South")),
      )

      if afterward is :checked_in | :next_silence { check_in_for(mara, 1) }
      if afterward == :next_silence { scenarios.move_clock(1h) }
      if afterward == :clock_set_back { scenarios.move_clock(-55m) }
    },
    except: if afterward == :still_overdue { ["POST /_calls/desk/answer"] } else { [] },
  )
}
