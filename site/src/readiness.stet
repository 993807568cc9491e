// What she still has to do before her notes would reach anyone.
import icons { Icon }
import locale
import ../../src/editors { ListedEditor }
import ../../src/notes { Summary }
import ./note_parts { accepted_addresses }

pub view Readiness(
  has_deadline: Bool,
  can_send_alerts: Bool,
  everyone: List<ListedEditor>,
  summaries: List<Summary>,
) {
  live accepted = accepted_addresses(everyone)
  live stuck = summaries.filter(note => note.terms.obstacle(@accepted) is not none)
  live notes_are_ready = not summaries.is_empty() and @stuck.is_empty()

  <div class="card stack readiness">
    <h2>
      if has_deadline and can_send_alerts and @notes_are_ready {
        "You're covered"
      } else {
        "Before you go"
      }
    </h2>
    <ul class="list">
      <Step is_done={not @accepted.is_empty()}>
        <a href="/editors">"Choose your editors"</a>
        <small>
          if everyone.is_empty() {
            "You haven't invited anyone."
          } else {
            "Accepted by {@accepted.size} of {everyone.size}."
          }
        </small>
      </Step>
      <Step is_done={@notes_are_ready}>
        <a href="/notes">"Write your notes"</a>
        <small>
          if summaries.is_empty() {
            "You haven't written any."
          } else if @stuck.is_empty() {
            "{summaries.size.with_noun("note is", "notes are")} ready. "
            <a href="/preview">"Preview a silence"</a>
          } else {
            "{locale.list(@stuck.map(note => "“{note.title}”"))} couldn't reach anyone yet."
          }
        </small>
      </Step>
      <Step is_done={has_deadline}>
        "Set a deadline"
        <small>
          if has_deadline {
            "Each check-in sets the next."
          } else {
            "Your first check-in starts the clock."
          }
        </small>
      </Step>
    </ul>
  </div>
}

view Step(is_done: Bool, children: view()) {
  <li>
    <span
      class={if is_done { "success" } else { "warning" }}
      role="img"
      aria-label={if is_done { "Done" } else { "To do" }}
    >
      <Icon name={if is_done { icons.circle_check } else { icons.circle_dashed }}/>
    </span>
    <div>children()</div>
  </li>
}
