// An editor's first screen: their invitations, and everyone whom they watch over.
import avatar { Avatar }
import icons { Icon }
import ../../src/desk { Correspondent, Invitation }
import ./countdown { Countdown }
import ./shell { Shell }
import ./times

view DeskScreen() at "/desk" in Shell {
  live overview = await Server.desk.overview()

  <title>"Your desk"</title>
  <header>
    <hgroup><h1>"Your desk"</h1><p>"The correspondents who count on you as an editor."</p></hgroup>
  </header>
  for invitation in @overview.invitations { <InvitationCard invitation={invitation}/> }
  if @overview.correspondents.is_empty() and @overview.invitations.is_empty() {
    <p class="empty">"When a correspondent invites your email address, they'll appear here."</p>
  }
  <div class="tiles">
    for correspondent in @overview.correspondents {
      <CorrespondentTile correspondent={correspondent}/>
    }
  </div>
}

view InvitationCard(invitation: Invitation) {
  <div class="card row" style.gap="0.875rem">
    <Avatar name={invitation.name}/>
    <div class="grow">
      <h3>"{invitation.name} asks you to be an editor"</h3>
      <p class="muted">
        "This is from {invitation.address}. If they miss a check-in, you'll be asked to try to reach them."
      </p>
    </div>
    <div class="row">
      <button
        class="primary"
        aria-label="Accept {invitation.name}'s invitation"
        on.click={await Server.desk.answer(invitation.owner, true)}
      >
        "Accept"
      </button>
      <button
        class="ghost"
        aria-label="Decline {invitation.name}'s invitation"
        on.click={await Server.desk.answer(invitation.owner, false)}
      >
        "Decline"
      </button>
    </div>
  </div>
}

view CorrespondentTile(correspondent: Correspondent) {
  <article class="stack">
    <div class="row">
      <Avatar name={correspondent.name}/><h2>{correspondent.name}</h2>
      <a
        class="button end"
        href="/desk/{correspondent.owner}"
        aria-label="Open {correspondent.name}'s page"
      >
        "Open"<Icon name={icons.arrow_right}/>
      </a>
    </div>
    if correspondent.latest is some(latest) {
      <Countdown latest={latest}/>
      if correspondent.contact is some(contact) {
        <p class="alert success contact">
          "{contact.editor} heard from {correspondent.name}, {times.day_and_time(contact.at)}"
        </p>
      }
      if correspondent.confirmations > 0 {
        <div class="row">
          <span class="badge danger">
            {correspondent.confirmations.with_noun("confirmation", "confirmations")}
          </span>
          <span class="badge" class.warning={correspondent.open_notes > 0}>
            "{correspondent.open_notes.with_noun("note", "notes")} open"
          </span>
        </div>
      }
    } else {
      <p class="empty">"There's no deadline until their first check-in."</p>
    }
  </article>
}
