import server/scenarios { checkpoint, set_peer, wait }
import ./desk
import ./editors
import ./helpers {
  Newsroom, change_address, check_in_for, joined, mail_to, newsroom, send_invitation, stepped_down,
}
import ./main { play }

test "she's emailed when an editor steps down, but not who, and not for a decline or a removal"
    with scenarios {
  play(() => {
    Newsroom { mara, flo, owner, .. } = newsroom()
    hal = joined("Hal")
    send_invitation(mara, "Hal")
    wait(10m)
    since = checkpoint()
    for _ in 0..2 { _ = flo.post_call(Server.desk.answer(owner, false)) }
    hal.send(Server.desk.answer(owner, false))
    mara.send(Server.editors.remove("Gus", "gus@example.com"))
    wait(30m)

    expect mail_to("mara", since) == [stepped_down]
    sent = copy since.outgoing_calls("MAIL mara@")[0]
    expect sent.body.contains("https://app.example/editors")
    expect not sent.contains("Flo") and not sent.contains("flo@")
  })
}

type Sequel = nothing | removal | steps_down_again

test "a held-up email about an editor's stepping down is untrue once they've accepted again"
    with scenarios {
  play(() => {
    Newsroom { mara, ed, owner, .. } = newsroom()
    check_in_for(mara, 24)
    wait(5s)
    since = checkpoint()
    set_peer("smtp", :down)
    ed.send(Server.desk.answer(owner, false))
    send_invitation(mara, "Ed")
    is_back = each(false, true)
    if is_back { ed.send(Server.desk.answer(owner, true)) }

    sequel = each(Sequel.all)
    if sequel == :removal { mara.send(Server.editors.remove("Ed", "ed@example.com")) }
    if sequel == :steps_down_again { ed.send(Server.desk.answer(owner, false)) }
    check_in_for(mara, 24)
    set_peer("smtp", :ok)
    wait(30m)
    expect mail_to("mara", since).size == Int(not is_back or sequel == :steps_down_again)
  })
}

test "that email is also untrue once they've accepted at a new address" with scenarios {
  play(() => {
    Newsroom { mara, ed, owner, .. } = newsroom()
    moved = joined("Edward")
    check_in_for(mara, 24)
    wait(5s)
    since = checkpoint()
    is_held_up = each(false, true)
    if is_held_up { set_peer("smtp", :down) }
    ed.send(Server.desk.answer(owner, false))
    wait(5s)
    expect change_address(mara, "Ed", "ed@example.com", "edwrad@example.com")
    expect change_address(mara, "Ed", "edwrad@example.com", "edward@example.com")
    is_back = each(false, true)
    if is_back { moved.send(Server.desk.answer(owner, true)) }

    if is_held_up { set_peer("smtp", :ok) }
    wait(30m)
    expect mail_to("mara", since).size == Int(not (is_held_up and is_back))
  })
}
