// The correspondent's notes, in the order in which they would open.
import calls
import icons { Icon }
import widgets/dialog
import widgets/relative_time { RelativeTime }
import ../../src/editors { ListedEditor }
import ../../src/notes { Summary }
import ./note_parts { ObstacleWarning, Stage, reader_names }
import ./shell { Shell }

view NotesScreen() at "/notes" in Shell {
  live summaries = await Server.notes.list()
  live everyone = await Server.editors.list()

  <title>"Your notes"</title>
  <header>
    <hgroup>
      <h1>"Your notes"</h1>
      <p>"Each opens once its delay has passed and enough editors have confirmed."</p>
    </hgroup>
    <a class="button primary" href="/notes/new"><Icon name={icons.plus}/>"Write a note"</a>
  </header>
  if @summaries.is_empty() {
    <p class="empty">
      "You have no notes yet. Your itinerary might open after a few hours, and your contacts only after days."
    </p>
  }
  <ol class="stages">
    for note in @summaries { <NoteRow note={note} everyone={@everyone}/> }
  </ol>
}

view NoteRow(note: Summary, everyone: List<ListedEditor>) {
  live decision = calls.deciding_on(note)

  fn delete() {
    if await dialog.confirm("Delete “{note.title}”?", accept: "Delete", is_destructive: true) {
      await Server.notes.delete(@decision.seen)
    }
  }

  <Stage delay_hours={note.terms.delay_hours} quorum={note.terms.quorum}>
    <div class="row">
      <div class="grow">
        <h3>{note.title}</h3>
        <p class="readers">"For {reader_names(note.terms.readers, everyone)}"</p>
        <small class="muted">"Edited " <RelativeTime at={note.edited_at} is_past={true}/></small>
      </div>
      <div class="row">
        <a class="button small" href="/notes/{note.id}" aria-label="Edit {note.title}">"Edit"</a>
        <button class="ghost small" aria-label="Delete {note.title}" on.click={await delete()}>
          "Delete"
        </button>
      </div>
    </div>
    <ObstacleWarning terms={note.terms} everyone={everyone}/>
  </Stage>
}
