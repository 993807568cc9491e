// She tries out a silence. It's worked out on her own screen, so nothing is saved or sent.
import avatar { Avatar }
import locale
import ../../share/wording
import ../../src/check_ins
import ../../src/editors { ListedEditor }
import ../../src/notes { Summary }
import ./preview_lane { Lane, Legend }
import ./shell { Shell }
import ./times

view PreviewScreen() at "/preview" in Shell {
  live summaries = await Server.notes.list()
  live everyone = await Server.editors.list()
  live latest = await Server.check_ins.latest()

  <title>"Preview a silence"</title>
  <header>
    <hgroup>
      <h1>"Preview a silence"</h1>
      <p>"See what would open, and to whom. This opens nothing, and nobody is told."</p>
    </hgroup>
  </header>
  if @summaries.is_empty() {
    <p class="empty">"There's nothing to preview yet. " <a href="/notes/new">"Write a note"</a></p>
  } else {
    <Rehearsal summaries={@summaries} everyone={@everyone} deadline={@latest?.deadline}/>
  }
}

view Rehearsal(summaries: List<Summary>, everyone: List<ListedEditor>, deadline: Moment?) {
  var hours = 0
  var ticked: List<Text> = []

  // The scale runs a little past her longest delay, to a whole number of days.
  live span = (summaries.map(it => Int(it.terms.delay_hours)).max() else 0) * 5 / 4 / 24 * 24 + 24
  live confirmations = everyone.count(it => it.standing == :accepted and @ticked.has(it.address))
  live opened = summaries.filter(note => note.terms.are_met(1h * @hours, @confirmations))

  fn set_ticked(address: Str, is_ticked: Bool) {
    @ticked.retain(other => other != address)
    if is_ticked { @ticked.push(address) }
  }

  <div class="card stack">
    <div class="row">
      <h2 class="grow">
        if @hours == 0 {
          "Suppose you've just missed a deadline"
        } else {
          "Suppose you're {wording.length(1h * @hours)} overdue"
        }
      </h2>
      if deadline is some(due) {
        <p class="muted">"That would be {times.day_and_time(due + 1h * @hours)}"</p>
      }
    </div>
    <div>
      <input type="range" aria-label="Hours overdue" min="0" max={@span} value={edit @hours}/>
      <div class="scale" aria-hidden="true">
        <span>"Deadline"</span>
        <span>{wording.length(30m * @span)}</span>
        <span>{wording.length(1h * @span)}</span>
      </div>
    </div>
    <fieldset>
      <legend>"Who has confirmed that they can't reach you?"</legend>
      for editor in everyone {
        <label>
          <input
            type="checkbox"
            disabled={editor.standing != :accepted}
            checked={@ticked.has(editor.address)}
            on.change={set_ticked(editor.address, checked)}
          />
          {editor.name}
        </label>
      }
    </fieldset>
  </div>
  <div class="with-aside outcome">
    <div class="stack">
      <h2 aria-live="polite">
        "{@opened.size} of {summaries.size.with_noun("note", "notes")} would be open"
      </h2>
      for note in summaries {
        <Lane note={note} hours={@hours} span={@span} confirmations={@confirmations}/>
      }
      <Legend/>
    </div>
    <div class="stack">
      <h2>"Who could read what"</h2>
      <ul class="list">
        for editor in everyone { <ReaderRow editor={editor} opened={@opened}/> }
      </ul>
    </div>
  </div>
}

view ReaderRow(editor: ListedEditor, opened: List<Summary>) {
  live titles =
    opened.filter(note => note.terms.readers.has(editor.address)).map(note => "“{note.title}”")

  <li>
    <Avatar name={editor.name}/>
    <div>
      <strong>{editor.name}</strong>
      <small>
        if editor.standing != :accepted {
          "Nothing, unless they accept"
        } else if @titles.is_empty() {
          "Nothing"
        } else {
          {locale.list(@titles)}
        }
      </small>
    </div>
  </li>
}
