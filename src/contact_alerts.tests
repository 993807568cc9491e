import server/scenarios { checkpoint, move_clock, set_peer, wait }
import ./desk
import ./helpers {
  Newsroom, add_contact, check_in_for, confirm_silence, heard, mail_to, newsroom, send_invitation,
}
import ./main { play }

test "her other editors are emailed once about a contact, without its text or its author"
    with scenarios {
  play(() => {
    Newsroom { mara, ed, gus, owner, .. } = newsroom()
    send_invitation(mara, "Hal")
    wait(80m)
    since = checkpoint()
    add_contact(ed, "She rang from Goma")
    confirm_silence(gus)
    wait(30m)
    for name in ["flo", "gus"] { expect mail_to(name, since) == [heard] }
    expect since.outgoing_calls("MAIL").size == 2
    for sent in since.outgoing_calls("MAIL") {
      expect sent.body.contains("https://app.example/desk/{owner}")
      expect not sent.body.contains("Ed") and not sent.contains("ed@")
    }

    expect since.places_reached("Goma").is_empty()
  })
}

type AfterContact = stands | confirms | adds_another | author_leaves | checks_in | false_alarm

test "a held-up email about a contact is only sent if that one still stands" with scenarios {
  play(() => {
    Newsroom { mara, ed, owner, .. } = newsroom()
    wait(61m)
    since = checkpoint()
    set_peer("smtp", :down)
    add_contact(ed)
    wait(5s)
    next = each(AfterContact.all)
    match next {
      :stands => {}
      :confirms => confirm_silence(ed)
      :adds_another => add_contact(ed)
      :author_leaves => ed.send(Server.desk.answer(owner, false))
      :checks_in => check_in_for(mara, 24)
      :false_alarm => move_clock(-10m)
    }

    set_peer("smtp", :ok)
    wait(30m)
    expect mail_to("flo", since).count(it => it == heard) == Int(next is :stands | :adds_another)
  })
}

test "an editor who left before hearing of a contact is told if they return while it stands"
    with scenarios {
  play(() => {
    Newsroom { mara, ed, flo, owner, .. } = newsroom()
    wait(61m)
    since = checkpoint()
    set_peer("smtp", :down)
    add_contact(ed)
    wait(5s)
    flo.send(Server.desk.answer(owner, false))
    set_peer("smtp", :ok)
    wait(20m)
    expect mail_to("flo", since).is_empty()

    still_stands = each(false, true)
    if not still_stands { confirm_silence(ed) }
    send_invitation(mara, "Flo")
    flo.send(Server.desk.answer(owner, true))
    wait(20m)
    expect mail_to("flo", since).count(it => it == heard) == Int(still_stands)
  })
}
