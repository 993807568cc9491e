// An open note, for one of its readers. It closes in front of them if she checks in.
import icons { Icon }
import ../../src/reading
import ../../src/silence
import ./shell { Shell }

view ReadingScreen(owner: Text, id: Text) at "/desk/{owner}/notes/{id}" in Shell {
  live situation = await Server.silence.situation(owner)
  live sender = @situation.name

  // This isn't awaited, since Back would draw the last result even if the note had closed since.
  live envelope = Server.reading.envelope(owner, id)

  // The browser's history keeps a page's title, so the note's isn't used.
  <title>"A note from {@sender}"</title>
  <p><a href="/desk/{owner}">"Back to {@sender}"</a></p>
  match @envelope?.letter {
    none => <p class="empty">"Checking that this note is open…"</p>
    some(:shown(contents)) => <article class="card stack letter">
      <p class="eyebrow">"A note from {@sender}"</p>
      <h1>{contents.title}</h1>
      <div class="note-text">{contents.text}</div>
      <small class="muted">
        "{@sender} will see that you read this. It closes at their next check-in."
      </small>
    </article>
    some(:unread(title)) => <div class="empty">
      <Icon name={icons.lock_open}/>
      <h1>{title}</h1>
      <p>"This note is open to you. {@sender} will see that you read it."</p>
      <button class="primary" on.click={await Server.reading.record(owner, id)}>"Read it"</button>
    </div>
    some(:sealed) => <div class="empty">
      <Icon name={icons.lock}/>
      <h1>"This note is sealed"</h1>
      <p>"A note closes again when {@sender} checks in, or if too few editors still confirm."</p>
    </div>
  }
}
