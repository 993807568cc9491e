// One note in the preview, as a bar with a needle at the time that she has chosen.
import icons { Icon }
import ../../share/wording
import ../../src/notes { Summary }

pub view Lane(note: Summary, hours: Int, span: Int, confirmations: Int) {
  live terms = note.terms
  live is_open = @terms.are_met(1h * hours, confirmations)

  <div class="lane" class.confirmed={confirmations >= @terms.quorum}>
    <div class="row">
      <Icon name={if @is_open { icons.lock_open } else { icons.lock }}/>
      <h3 class="grow">{note.title}</h3>
      if @is_open {
        <span class="verdict badge warning">"Open"</span>
      } else {
        <small class="verdict muted">
          {wording.wait(@terms.delay() - 1h * hours, @terms.quorum - confirmations)}
        </small>
      }
    </div>
    <div class="track" aria-hidden="true">
      <div class="delay" style.width="{percent(@terms.delay_hours, span)}%"></div>
      <div class="needle" style.left="{percent(min(hours, span), span)}%"></div>
    </div>
  </div>
}

pub view Legend() {
  <small class="row muted" aria-hidden="true">
    <span><span class="swatch delay"></span>"Delay"</span>
    <span><span class="swatch track"></span>"Too few confirmations"</span>
    <span><span class="swatch open"></span>"Open"</span>
  </small>
}

fn percent(part: Int, whole: Int) -> F64 { 100.0 * F64(part) / F64(whole) }
