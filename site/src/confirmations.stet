// Which editors have confirmed that they can't reach her, and the form for doing so.
import avatar { Avatar }
import calls { Seen }
import ../../src/silence { Colleague, ShownContact, Situation }
import ./layout { Field }
import ./times

pub view Confirmations(owner: Text, situation: Situation, opened_in_round: Int) {
  live confirmed = situation.editors.filter(editor => editor.confirmation is not none)

  <div class="stack">
    if situation.is_overdue {
      <h2>
        "Confirmed by {@confirmed.size} of {situation.editors.size.with_noun("editor", "editors")}"
      </h2>
      if situation.contact is some(contact) {
        <ContactNotice name={situation.name} contact={contact}/>
      }
      if @confirmed.any(editor => editor.is_you) {
        <WithdrawCard owner={owner} situation={situation}/>
      } else if situation.round == opened_in_round {
        <ConfirmForm owner={owner} name={situation.name} round={opened_in_round}/>
      } else {
        <ReloadCard name={situation.name}/>
      }
    } else {
      <h2>"Editors"</h2>
      <p class="muted">"There's nothing to do unless {situation.name} misses a deadline."</p>
    }
    <ul class="list colleagues">
      for editor in situation.editors { <ColleagueRow editor={editor}/> }
    </ul>
  </div>
}

view ContactNotice(name: Text, contact: ShownContact) {
  <div class="alert success contact">
    <div>
      <strong>"{contact.editor} heard from {name}, {times.day_and_time(contact.at)}"</strong>
      <p class="remark">"“{contact.text}”"</p>
    </div>
  </div>
}

view ConfirmForm(owner: Text, name: Text, round: Int) {
  // allow(unchecked-edit): this is the round in which the screen was opened, which never changes.
  <form class="card" on.submit={await Server.silence.confirm(owner, Seen.of(round), form)}>
    <p>
      "Try every way that you have of reaching {name} before you confirm, since it may open notes."
    </p>
    <Field
      label="What have you tried?"
      hint="This is optional. {name} and the other editors will see it."
      name="tried"
      autocomplete="off"
      placeholder="Both phones, and the hotel"
    />
    <div class="row" style.gap="1rem">
      <button class="primary">"I can't reach {name}"</button>
      <a href="#search-log">"Heard from {name}? Go to the search log"</a>
    </div>
  </form>
}

view ReloadCard(name: Text) {
  <div class="card row">
    <p class="grow">
      "{name} checked in after you opened this screen, and has now missed a later deadline."
    </p>
    <button class="primary" on.click={Nav.reload()}>"Reload to confirm"</button>
  </div>
}

view WithdrawCard(owner: Text, situation: Situation) {
  live decision = calls.deciding_on(situation.round)

  <div class="card row">
    <p class="grow">
      "You've confirmed. If you hear from {situation.name}, say so in the search log."
    </p>
    <button on.click={await Server.silence.withdraw(owner, @decision.seen)}>"Withdraw"</button>
  </div>
}

view ColleagueRow(editor: Colleague) {
  <li>
    <Avatar name={editor.name}/>
    <div>
      <strong>
        {editor.name}
        if editor.is_you { " (you)" }
      </strong>
      if editor.confirmation is some(confirmation) {
        <small>"Confirmed {times.day_and_time(confirmation.at)}"</small>
        if not confirmation.tried.is_blank() { <p class="remark">"“{confirmation.tried}”"</p> }
      } else {
        <small>{editor.address}</small>
      }
    </div>
    if editor.confirmation is not none { <span class="badge danger">"No contact"</span> }
  </li>
}
