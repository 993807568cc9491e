// The correspondent's editors, and the forms that invite another and change an address.
import avatar { Avatar }
import email { Email }
import widgets/dialog
import widgets/toasts
import ../../src/editors { ListedEditor }
import ./layout { Field }
import ./shell { Shell }

const mailbox_hint = "Check it with care, since whoever reads this mailbox can accept."

view EditorsScreen() at "/editors" in Shell {
  live everyone = await Server.editors.list()

  // This is kept as she picked it, so that she's told if another screen has changed it first.
  var changing: ListedEditor? = none

  <title>"Your editors"</title>
  <header>
    <hgroup>
      <h1>"Your editors"</h1>
      <p>"They see your deadline, and if you miss it, they confirm that they can't reach you."</p>
    </hgroup>
  </header>
  <div class="with-aside">
    if @everyone.is_empty() {
      <p class="empty">
        "Nobody is watching for your check-ins yet. Invite two or three people you trust."
      </p>
    } else {
      <ul class="list">
        for editor in @everyone {
          <EditorRow editor={editor} on.change_address={@changing = editor}/>
        }
      </ul>
    }
    <InviteForm/>
  </div>
  if @changing is some(editor) {
    <AddressDialog editor={editor} on.close={@changing = none}/>
  }
}

view EditorRow(editor: ListedEditor, on.change_address) {
  fn remove() {
    // This row shows whoever has its address, which may have changed by the time that she answers.
    picked = copy editor
    detail = "They'll be taken off every note, and will no longer see your check-ins."
    if await dialog.confirm(
      "Remove {picked.name}?",
      detail: detail,
      accept: "Remove",
      is_destructive: true,
    ) {
      await Server.editors.remove(picked.name, picked.address)
    }
  }

  <li style.align-items="center">
    <Avatar name={editor.name}/>
    <div class="grow"><strong>{editor.name}</strong><small>{editor.address}</small></div>
    match editor.standing {
      :accepted => <span class="badge success">"Accepted"</span>
      :invited => <span class="badge">"Invited"</span>
      :declined => <span class="badge danger">"Declined"</span>
    }
    <span class="row end">
      if editor.standing == :declined and Email.read(editor.address) is some(to) {
        <button
          class="ghost small"
          aria-label="Ask {editor.name} again"
          on.click={await Server.editors.invite(editor.name, to)}
        >
          "Ask again"
        </button>
      }
      <button
        class="ghost small"
        aria-label="Change address for {editor.name}"
        on.click={on.change_address()}
      >
        "Change address"
      </button>
      <button class="ghost small" aria-label="Remove {editor.name}" on.click={await remove()}>
        "Remove"
      </button>
    </span>
  </li>
}

view AddressDialog(editor: ListedEditor, on.close) {
  <dialog.Dialog aria-label="Change {editor.name}'s address" on.close={on.close()}>
    <form
      on.submit={
        if await Server.editors.change_address(editor.name, editor.address, form) {
          toasts.show("An invitation is on its way to {editor.name}'s new address.", kind: :success)
        } else {
          toasts.show("That's already {editor.name}'s address, so nothing was changed or sent.")
        }

        await on.close()
      }
    >
      <h2>"Change {editor.name}'s address"</h2>
      <p>
        "{editor.name} stays on the same notes, and is invited at the new address. {editor.address} will see nothing more of yours."
      </p>
      if editor.standing == :accepted {
        <p class="alert warning">
          "Until {editor.name} accepts again, they won't be told if you miss a check-in, and can't confirm or read a note."
        </p>
      }
      <Field
        label="New email"
        hint={mailbox_hint}
        name="to"
        type="email"
        required
        autocomplete="off"
      />
      <footer>
        <button class="primary">"Change and invite"</button>
        <button type="button" class="ghost" on.click={on.close()}>"Cancel"</button>
      </footer>
    </form>
  </dialog.Dialog>
}

view InviteForm() {
  <form
    class="card"
    on.submit={
      await Server.editors.invite(form)
      form.reset()
      toasts.show("Your invitation is on its way.", kind: :success)
    }
  >
    <h2>"Invite an editor"</h2>
    <Field label="Their name" name="name" required autocomplete="off"/>
    <Field
      label="Their email"
      hint={mailbox_hint}
      name="to"
      type="email"
      required
      autocomplete="off"
    />
    <button class="primary">"Invite"</button>
  </form>
}
