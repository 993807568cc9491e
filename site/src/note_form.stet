// The screens on which she writes a note, and changes one.
import editing { Draft }
import form_state
import locale
import router
import text_search
import widgets/combobox { MultiSelect, Option }
import ../../share/terms { PickedEditor, PickedTerms }
import ../../share/wording
import ../../src/check_ins
import ../../src/editors { ListedEditor }
import ../../src/notes { Details }
import ./clock
import ./layout { Field }
import ./note_parts { ObstacleWarning }
import ./shell { Shell }

view NewNote() at "/notes/new" in Shell {
  live everyone = await Server.editors.list()
  var draft = Draft<Details>.blank()

  <title>"Write a note"</title>
  <h1>"Write a note"</h1>
  if @everyone.is_empty() {
    <p class="empty">"A note needs a reader. " <a href="/editors">"Invite an editor first"</a></p>
  } else {
    <OverdueWarning/>
    <form
      id="note"
      class="with-aside"
      edits={edit @draft}
      key={1}
      on.submit={
        _ = await Server.notes.add(form)
        router.push("/notes")
      }
    >
      <NoteFields draft={edit @draft} everyone={@everyone}/>
    </form>
  }
}

view EditNote(id: Text) at "/notes/{id}" in Shell {
  live note = await Server.notes.one(id)
  live everyone = await Server.editors.list()
  var draft = Draft.of(@note.details)

  <title>"Edit a note"</title>
  <h1>"Edit a note"</h1>
  <OverdueWarning/>
  <form
    id="note"
    class="with-aside"
    edits={edit @draft}
    key={@note.id}
    on.submit={
      await Server.notes.update(@note.id, form)
      router.push("/notes")
    }
  >
    <NoteFields draft={edit @draft} everyone={@everyone}/>
  </form>
}

view OverdueWarning() {
  live latest = Server.check_ins.latest()

  if @latest is some(some(check_in)) and check_in.deadline <= clock.now {
    <p class="alert danger">
      <span>
        "You're overdue, so you can't save a note. "
        <a href="/" target="_blank">"Check in first, in a new tab."</a>
      </span>
    </p>
  }
}

view NoteFields(edit draft: Draft<Details>, everyone: List<ListedEditor>) {
  task guard_typing {
    run while form_state.is_dirty("note")

    await router.ask_before_leaving("Leave without saving this note?")
  }

  <div class="card stack">
    <Field
      label="Title"
      hint="Once the note opens, all of your editors see its title."
      value={edit @draft.contents.title}
      placeholder="Itinerary and hotels"
      autocomplete="off"
      required
    />
    <label>
      "Text"
      // Some browsers send what they check for spelling to another company.
      <textarea
        class="note-text"
        rows="14"
        spellcheck="false"
        value={edit @draft.contents.text}
        required
      ></textarea>
    </label>
  </div>
  <div class="card stack">
    <TermsFields draft={edit @draft.terms} everyone={everyone}/>
    <div class="row">
      <button class="primary">"Save and seal"</button>
      <button type="button" class="ghost" on.click={router.push("/notes")}>"Cancel"</button>
    </div>
  </div>
}

view TermsFields(edit draft: Draft<PickedTerms>, everyone: List<ListedEditor>) {
  <ReadersField readers={edit @draft.readers} everyone={everyone}/>
  <Field
    label="Delay in hours"
    hint="This counts from the deadline that you miss."
    type="number"
    value={edit @draft.delay_hours}
    required
  />
  <Field
    label="Editors who must confirm"
    hint="Any of your editors can, and not only the readers."
    type="number"
    value={edit @draft.quorum}
    required
  />
  if @draft.value() is some(chosen) and not chosen.readers.is_empty() {
    <p class="remark">{in_words(chosen)}</p>
    <ObstacleWarning terms={chosen.by_address()} everyone={everyone}/>
  }
}

view ReadersField(edit readers: Draft<List<PickedEditor>>, everyone: List<ListedEditor>) {
  var search = ""
  live listed = everyone.map(editor => PickedEditor { name: editor.name, address: editor.address })
  live picked = @readers.value() else []

  // One who is no longer listed like that is told apart by the address that she picked them at.
  fn option_for(reader: PickedEditor) -> Option {
    label = if @listed.has(reader) { reader.name } else { "{reader.name} ({reader.address})" }
    Option { value: "{reader.name}\n{reader.address}", label }
  }

  // An option's value has to be one text. A name can't have a line break, as `UserName` says, so
  // the first one is where the address begins.
  fn reader_for(option: Option) -> PickedEditor {
    (name, address) = option.value.cut('\n')
    PickedEditor { name, address: address else panic("every option has an address") }
  }

  <div class="stack" style.gap="0.375rem">
    <label for="readers">"Readers"</label>
    <MultiSelect
      id="readers"
      chosen={@picked.map(it => option_for(it))}
      options={@listed
        .filter(it => text_search.contains(it.name, @search))
        .map(it => option_for(it))}
      on.search={@search = value}
      on.change={@readers.set(value.map(it => reader_for(it)))}
    />
  </div>
}

fn in_words(chosen: PickedTerms) -> Text {
  lateness = if chosen.delay_hours == 0 {
    "overdue"
  } else {
    "{wording.length(1h * chosen.delay_hours)} overdue"
  }

  confirmers = chosen.quorum.with_noun("editor has", "different editors have")
  names = chosen.readers.map(it => it.name).sorted_by(name => name.lower_ascii())
  "It opens to {locale.list(names)} once you're {lateness} and {confirmers} confirmed."
}
