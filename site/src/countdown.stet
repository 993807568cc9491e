// How a correspondent stands against her deadline. She and her editors see the same panel.
import ../../share/wording
import ../../src/watch { CheckIn }
import ./clock
import ./times

pub view Countdown(latest: CheckIn) {
  live left = latest.deadline - clock.now
  live is_overdue = @left <= 0s
  live percent_gone =
    ((clock.now - latest.at) * 100 / max(1s, latest.deadline - latest.at)).clamp(0, 100)

  <div class="card countdown" class.overdue={@is_overdue}>
    if @is_overdue {
      <span class="status danger">"Missed check-in"</span>
      <p class="figure">"Overdue by {wording.length(-@left)}"</p>
    } else {
      <span class="status success">"On time"</span>
      <p class="figure">"Due in {wording.length(@left.round_up(1m))}"</p>
    }
    <div class="fuse" aria-hidden="true"><div style.width="{@percent_gone}%"></div></div>
    <dl>
      <div><dt>"Last check-in"</dt><dd>{times.day_and_time(latest.at)}</dd></div>
      <div><dt>"Deadline"</dt><dd>{times.day_and_time(latest.deadline)}</dd></div>
    </dl>
    if not latest.message.is_blank() { <p class="remark">"“{latest.message}”"</p> }
  </div>
}
