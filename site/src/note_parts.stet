// What the screens that show notes share.
import icons { Icon }
import locale
import ../../share/terms { Terms }
import ../../share/wording
import ../../src/editors { ListedEditor }

// One note in an `<ol class="stages">`, with what it waits for in the margin.
pub view Stage(delay_hours: Int, quorum: Int, is_open: Bool = false, children: view()) {
  <li class="stage" class.open={is_open}>
    <div class="when">
      <strong>{delay_label(delay_hours)}</strong>
      <small>{quorum.with_noun("confirmation", "confirmations")}</small>
    </div>
    <span class="seal">
      <Icon name={if is_open { icons.lock_open } else { icons.lock }}/>
    </span>
    <div class="card stack">children()</div>
  </li>
}

pub view ObstacleWarning(terms: Terms, everyone: List<ListedEditor>) {
  live accepted = accepted_addresses(everyone)

  match terms.obstacle(@accepted) {
    some(:too_few_editors) => <p class="alert warning">
      "This note couldn't open yet. It needs {terms.quorum} to confirm, and you have {@accepted.size.with_noun("editor who has", "editors who have")} accepted."
    </p>
    some(:no_reader) => <p class="alert warning">
      "Nobody could read this note yet, since it has no reader who has accepted."
    </p>
    none => {}
  }
}

pub fn delay_label(hours: Int) -> Text {
  if hours == 0 { "No delay" } else { "After {wording.length(1h * hours)}" }
}

pub fn accepted_addresses(everyone: [ListedEditor]) -> List<Text> {
  everyone.filter(editor => editor.standing == :accepted).map(editor => editor.address)
}

pub fn reader_names(readers: [Text], everyone: [ListedEditor]) -> Text {
  names = everyone.filter(editor => readers.has(editor.address)).map(editor => Text(editor.name))
  if names.is_empty() { "nobody" } else { locale.list(names) }
}
