// Her notes as an editor sees them: which have opened, and what the rest are waiting for.
import locale
import router
import ../../share/wording
import ../../src/reading
import ../../src/silence { NoteStatus, Opened, Situation }
import ./clock
import ./note_parts { Stage }

pub view NoteStages(owner: Text, situation: Situation) {
  live open_count = situation.notes.count(note => note.opened is not none)

  <div class="stack">
    if situation.notes.is_empty() {
      <h2>"Notes"</h2>
      <p class="empty">"{situation.name} hasn't written any notes."</p>
    } else {
      <h2>"{@open_count} of {situation.notes.size.with_noun("note", "notes")} open"</h2>
    }
    <ol class="stages">
      for note in situation.notes {
        <Stage
          delay_hours={note.delay_hours}
          quorum={note.quorum}
          is_open={note.opened is not none}
        >
          if note.opened is some(opened) {
            <OpenNote owner={owner} name={situation.name} note={note} opened={opened}/>
          } else {
            <div>
              <h3>
                if note.is_for_you { "Sealed, for you" } else { "Sealed, for others" }
              </h3>
              if situation.is_overdue {
                <p class="muted">{still_needed(note, situation, clock.now)}</p>
              }
            </div>
          }
        </Stage>
      }
    </ol>
  </div>
}

view OpenNote(owner: Text, name: Text, note: NoteStatus, opened: Opened) {
  <div class="row">
    <div class="grow">
      <h3>{opened.title}</h3>
      <p>
        "Open to {if opened.readers.is_empty() { "nobody" } else { locale.list(opened.readers) }}"
      </p>
      if note.is_for_you {
        <small class="muted">"{name} will see that you read it."</small>
      }
    </div>
    if note.is_for_you {
      <button
        class="primary"
        aria-label="Read {opened.title}"
        on.click={
          await Server.reading.record(owner, note.id)
          router.push("/desk/{owner}/notes/{note.id}")
        }
      >
        "Read"
      </button>
    }
  </div>
}

fn still_needed(note: NoteStatus, situation: Situation, now: Moment) -> Text {
  overdue_by = now - (situation.latest?.deadline else now)
  confirmations = situation.editors.count(editor => editor.confirmation is not none)
  wording.wait((1h * note.delay_hours - overdue_by).round_up(1m), note.quorum - confirmations)
}
