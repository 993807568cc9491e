// Checking in takes one press, or two for a different wait from last time.
import calls { Seen }
import locale
import widgets/toasts
import ../../src/check_ins { Due, Hours }
import ../../src/watch { CheckIn, Remark }
import ./clock
import ./layout { Field }
import ./times

table Choice | label: Str    | hours: Hours? {
  four_hours | "4 hours"     | 4
  half_day   | "12 hours"    | 12
  day        | "24 hours"    | 24
  three_days | "3 days"      | 72
  week       | "1 week"      | 168
  exact      | "Pick a time" | none
}

// Someone who checks in every four hours shouldn't get a day by pressing in a hurry.
fn last_choice(latest: CheckIn?) -> Choice? {
  check_in = try latest
  hours = (check_in.deadline - check_in.at).round_up(1h) / 1h
  Choice.all.first_where(choice => choice.hours is some(offered) and offered == hours)
    else Choice.exact
}

pub view CheckInForm(latest: CheckIn?) {
  // Until she picks a wait, this follows her latest check-in, which may be from another screen.
  var picked: Choice? = none
  live choice = @picked else last_choice(latest) else Choice.day

  fn check_in(deadline: Moment?, message: Remark) {
    due: Due = match (@choice.hours, deadline) {
      (some(hours), _) => :in_hours(hours)
      (none, some(moment)) => :at(moment)
      (none, none) => fail calls.invalid("Choose a date and a time.", field: "deadline")
    }

    // allow(unchecked-edit): once this screen has caught up, nothing should hold up a check-in.
    await Server.check_ins.check_in(Seen.of(latest?.round else 0), due, message)
    @picked = none
    toasts.show("You've checked in, and every note is sealed.", kind: :success)
  }

  <form
    class="card"
    on.submit={
      await check_in(form)
      form.reset()
    }
  >
    <h2>"When will you next check in?"</h2>
    <div class="choices" role="group" aria-label="Time until your next deadline">
      for offered in Choice.all {
        <button type="button" aria-pressed={offered == @choice} on.click={@picked = offered}>
          {offered.label}
        </button>
      }
    </div>
    zone = locale.zone_name() else "your own time"
    if @choice.hours is some(hours) {
      <p class="muted">
        "Your next deadline will be {times.day_and_time(clock.now + 1h * hours)} ({zone})."
      </p>
    } else {
      <Field label="Next deadline ({zone})" name="deadline" type="datetime-local" required/>
    }
    <Field
      label="A word for your editors"
      hint="This is optional, and all of your editors see it right away."
      name="message"
      autocomplete="off"
      placeholder="Back at the hotel, all quiet"
    />
    <button class="primary">"Check in"</button>
  </form>
}
