// The correspondent's editors, and the form that invites another.
import avatar { Avatar }
import email { Email }
import widgets/dialog
import widgets/toasts
import ../../src/editors { ListedEditor }
import ./layout { Field }
import ./shell { Shell }

view EditorsScreen() at "/editors" in Shell {
  live everyone = await Server.editors.list()

  <title>"Your editors"</title>
  <header>
    <hgroup>
      <h1>"Your editors"</h1>
      <p>"They see your deadline, and if you miss it, they confirm that they can't reach you."</p>
    </hgroup>
  </header>
  <div class="with-aside">
    if @everyone.is_empty() {
      <p class="empty">
        "Nobody is watching for your check-ins yet. Invite two or three people you trust."
      </p>
    } else {
      <ul class="list">
        for editor in @everyone { <EditorRow editor={editor}/> }
      </ul>
    }
    <InviteForm/>
  </div>
}

view EditorRow(editor: ListedEditor) {
  fn remove() {
    detail = "They'll be taken off every note, and will no longer see your check-ins."
    if await dialog.confirm(
      "Remove {editor.name}?",
      detail: detail,
      accept: "Remove",
      is_destructive: true,
    ) {
      await Server.editors.remove(editor.address)
    }
  }

  <li>
    <Avatar name={editor.name}/>
    <div><strong>{editor.name}</strong><small>{editor.address}</small></div>
    match editor.standing {
      :accepted => <span class="badge success">"Accepted"</span>
      :invited => <span class="badge">"Invited"</span>
      :declined => <span class="badge danger">"Declined"</span>
    }
    if editor.standing == :declined and Email.read(editor.address) is some(to) {
      <button
        class="ghost small"
        aria-label="Ask {editor.name} again"
        on.click={await Server.editors.invite(editor.name, to)}
      >
        "Ask again"
      </button>
    }
    <button class="ghost small" aria-label="Remove {editor.name}" on.click={await remove()}>
      "Remove"
    </button>
  </li>
}

view InviteForm() {
  <form
    class="card"
    on.submit={
      await Server.editors.invite(form)
      form.reset()
      toasts.show("Your invitation is on its way.", kind: :success)
    }
  >
    <h2>"Invite an editor"</h2>
    <Field label="Their name" name="name" required autocomplete="off"/>
    <Field
      label="Their email"
      hint="Check it with care, since whoever reads this mailbox can accept."
      name="to"
      type="email"
      required
      autocomplete="off"
    />
    <button class="primary">"Invite"</button>
  </form>
}
