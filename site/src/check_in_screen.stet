// The correspondent's first screen: her deadline, and the form that sets the next one.
import ../../src/check_ins
import ./check_in_form { CheckInForm }
import ./countdown { Countdown }
import ./shell { Shell }

view CheckInScreen() at "/" in Shell {
  live latest = await Server.check_ins.latest()

  <title>"Your check-in"</title>
  <header>
    <hgroup>
      <h1>"Your check-in"</h1>
      <p>"Your notes stay sealed for as long as you keep your deadlines."</p>
    </hgroup>
  </header>
  if @latest is some(latest) { <Countdown latest={latest}/> }
  <CheckInForm round={@latest?.round else 0}/>
}
