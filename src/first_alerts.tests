import server/scenarios { checkpoint, move_clock, set_peer, start, wait }
import ./desk
import ./editors
import ./helpers {
  Newsroom, being_told, change_address, check_in_for, email_at, first_on_desk, inviter_of, joined,
  mail_to, new_editor, newsroom, newsroom_with_slip, nobody_told, overdue, send_invitation,
  what_she_heard,
}
import ./main { play }

// She's left with Hal, who hasn't answered, and with Ed, who has yet to accept at his new address.
fn newsroom_with_nobody() -> Newsroom {
  Newsroom { mara, flo, gus, owner, .. } = newsroom_with_slip()
  ed = joined("Edward")
  mara.send(Server.editors.remove("Flo", "flo@example.com"))
  mara.send(Server.editors.remove("Gus", "gus@example.com"))
  expect change_address(mara, "Ed", "ed@example.com", "edward@example.com")
  wait(45m)
  Newsroom { mara, ed, flo, gus, owner }
}

test "if none of her editors has accepted, her one email says that nobody is being told"
    with scenarios {
  play(() => {
    _ = newsroom_with_nobody()
    since = checkpoint()
    wait(2h)
    expect what_she_heard(since) == [nobody_told] and since.outgoing_calls("MAIL").size == 1
  })
}

test "if an editor accepts while her email is held up, it says that they're told, and they are"
    with scenarios {
  play(() => {
    Newsroom { ed, owner, .. } = newsroom_with_nobody()
    since = checkpoint()
    set_peer("smtp", :down)
    wait(10m)
    ed.send(Server.desk.answer(owner, true))
    wait(5m)
    set_peer("smtp", :ok)
    wait(30m)
    expect what_she_heard(since) == [being_told]
    expect mail_to("edward", since) == [overdue] and since.outgoing_calls("MAIL").size == 2
  })
}

type Move = accepts | steps_down | is_removed
data Turn { is_hals: Bool, move: Move }
type Turns = List<Turn> where it.size <= 5

test "whoever comes and goes while her email is held up, it's true of her editors when it's sent" (
  before_deadline: Turns,
  after_deadline: Turns,
) with scenarios {
  set_time_limit(5m)
  play(() => {
    mara = joined("Mara")
    everyone = Map.of(["Ed", "Hal"], name => (Text(name), joined(name)))
    send_invitation(mara, "Ed")
    owner = inviter_of(everyone.get("Ed") else never)
    check_in_for(mara, 1)
    wait(5s)
    since = checkpoint()
    set_peer("smtp", :down)

    var accepted = Set<Text>()
    for turns in [before_deadline, after_deadline] {
      for Turn { is_hals, move } in turns {
        name = if is_hals { "Hal" } else { "Ed" }
        (editor, address) = (everyone.get(name) else never, "{name.lower_ascii()}@example.com")
        _ = accepted.swap_remove(name)
        match move {
          :accepts => {
            _ = mara.post_call(Server.editors.invite(name, email_at(address)))
            editor.send(Server.desk.answer(owner, true))
            _ = accepted.add(name)
          }
          :steps_down => _ = editor.post_call(Server.desk.answer(owner, false))
          :is_removed => _ = mara.post_call(Server.editors.remove(name, address))
        }
      }

      move_clock(61m)
      wait(5s)
    }

    set_peer("smtp", :ok)
    wait(30m)
    expect what_she_heard(since) == [if accepted.is_empty() { nobody_told } else { being_told }]
    for name, _ in everyone {
      expect mail_to(name.lower_ascii(), since).filter(it => not it.contains("asks you"))
        == if accepted.has(name) { [overdue] } else { [] }
    }
  })
}

test "her email is left unfinished if her last editor leaves while the relay is taking it"
    with scenarios {
  play(() => {
    mara = joined("Mara")
    ed = new_editor(mara, "Ed")
    check_in_for(mara, 1)
    wait(59m)
    start(["SMTP=127.0.0.1:2525"])
    scenarios.listen_at("relay", 2525)
    move_clock(1m)
    wait(1s)
    for line in ["220 Hello", "250 OK"] { _ = scenarios.write("relay", "{line}\r\n", 2s) }
    expect scenarios.write("relay", "250 OK\r\n", 2s)[0].body.contains("mara@example.com")
    expect scenarios.write("relay", "250 OK\r\n", 2s)[0].body == "DATA\r\n"

    stays = each(false, true)
    if not stays { ed.send(Server.desk.answer(first_on_desk(ed), false)) }

    taken = scenarios.write("relay", "354 Go on\r\n", 2s)
    expect taken.any(it => it.body.ends_with("\r\n.\r\n")) == stays
  })
}

test "every editor hears of a silence, whatever fails as the deadline passes" with scenarios {
  set_time_limit(5m)
  play(() => {
    _ = newsroom()
    wait(1m)
    since = checkpoint()
    simulate(() => {
      move_clock(1h)
      wait(5s)
    })

    wait(30m)
    for editor in ["ed", "flo", "gus"] { expect mail_to(editor, since).has(overdue) }
  })
}
