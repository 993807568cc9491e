// What a visitor sees in place of any screen that needs an account.
import icons { Icon }
import ./sign_in { SignInForm }

pub view Welcome() {
  <main class="welcome">
    <div class="stack">
      <p class="eyebrow">"Missed Check-In"</p>
      <h1>"Notes that open only if you go silent."</h1>
      <ul>
        <li>
          <Icon name={icons.lock}/>
          "Seal your itinerary and your contacts, and choose which editors may read each."
        </li>
        <li>
          <Icon name={icons.hourglass}/>
          "If you miss a check-in, they open in stages, as time passes and editors confirm that they can't reach you."
        </li>
        <li>
          <Icon name={icons.radio_tower}/>
          "Check in, and they all close again. You see who read what."
        </li>
      </ul>
      <p class="muted">"Asked to be an editor? Use the address that your invitation came to."</p>
    </div>
    <SignInForm/>
  </main>
}
