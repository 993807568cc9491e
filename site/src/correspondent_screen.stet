// One correspondent, as her editors see her.
import router
import widgets/dialog
import ../../src/desk
import ../../src/silence
import ./confirmations { Confirmations }
import ./countdown { Countdown }
import ./note_stages { NoteStages }
import ./search_log { SearchLog }
import ./shell { Shell }

view CorrespondentScreen(owner: Text) at "/desk/{owner}" in Shell {
  live situation = await Server.silence.situation(owner)

  // This doesn't follow her check-ins, since a screen that was opened before one can't confirm or
  // add an entry.
  var opened_in_round = @situation.round

  fn step_down() {
    detail = "You'll no longer see {@situation.name}'s check-ins or notes, and any confirmation of yours will be withdrawn."
    if await dialog.confirm(
      "Step down as an editor?",
      detail: detail,
      accept: "Yes, step down",
      is_destructive: true,
    ) {
      await Server.desk.answer(owner, false)
      router.push("/desk")
    }
  }

  <title>{@situation.name}</title>
  <header>
    <hgroup><h1>{@situation.name}</h1><p>"Times are shown in your own time zone."</p></hgroup>
  </header>
  if @situation.latest is some(latest) {
    <Countdown latest={latest}/>
  } else {
    <p class="empty">"There's no deadline until {@situation.name}'s first check-in."</p>
  }
  <div class="halves">
    <Confirmations owner={owner} situation={@situation} opened_in_round={@opened_in_round}/>
    <NoteStages owner={owner} situation={@situation}/>
  </div>
  if @situation.is_overdue {
    <SearchLog
      owner={owner}
      name={@situation.name}
      round={@situation.round}
      opened_in_round={@opened_in_round}
    />
  }
  <section>
    <div class="row">
      <p class="muted">"Can't be {@situation.name}'s editor any longer?"</p>
      <button class="small" on.click={await step_down()}>"Step down"</button>
    </div>
  </section>
}
