// What her editors have tried and heard in this silence, and the form that adds to it.
import calls { Seen }
import ../../src/search { Logged }
import ../../src/state { Happening }
import ./event_lines { Lines, line_for }

pub view SearchLog(owner: Text, name: Text, round: Int, opened_in_round: Int) {
  // This isn't awaited, so that a long log never holds up confirming.
  live log = Server.search.log(owner)

  <section id="search-log" class="stack search">
    <h2>"Search log"</h2>
    <div class="halves">
      if round == opened_in_round {
        <EntryForm owner={owner} name={name} round={opened_in_round}/>
      } else {
        <div class="card row">
          <p class="grow">"This screen is from before {name}'s latest check-in."</p>
          <button on.click={Nav.reload()}>"Reload to add an entry"</button>
        </div>
      }
      if @log is some(some(lines)) {
        if lines.is_empty() {
          <p class="empty">"Nobody has added anything yet."</p>
        } else {
          <Lines
            lines={lines.map(it => line_for(it.at, as_happening(it.what), :editors_of(name)))}
          />
        }
      } else if @log.failure is some(failure) {
        <p class="alert danger">"The log couldn't be loaded. {failure.message}"</p>
      }
    </div>
  </section>
}

view EntryForm(owner: Text, name: Text, round: Int) {
  <form
    class="card"
    on.submit={
      // allow(unchecked-edit): this is the round in which the screen was opened, which never changes.
      await Server.search.add(owner, Seen.of(round), form)
      form.reset()
    }
  >
    <div>
      <label>"What have you found?" <textarea name="text" rows="3"></textarea></label>
      <small class="hint">
        "{name} and all the editors will see this, and it can't be changed or removed."
      </small>
    </div>
    <div class="row">
      <button name="kind" value="lead">"Add a lead"</button>
      <button name="kind" value="contact">"I've heard from {name}"</button>
    </div>
    <small class="muted">
      "If you've heard from {name}, any confirmation of yours is withdrawn, and the other editors are emailed."
    </small>
  </form>
}

// The server sends the log as a narrower type, which can't tell of a note.
fn as_happening(logged: Logged) -> Happening {
  match logged {
    :entry(kind, editor, text) => :entry(kind, editor, text)
    :confirmed(editor, tried) => :confirmed(editor, tried)
    :withdrew(editor) => :withdrew(editor)
    :left(editor) => :left(editor)
    :cleared => :cleared
  }
}
