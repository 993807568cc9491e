// How the events of a silence are worded and drawn, for both her timeline and the search log.
import ../../src/state { Happening }
import ./times

pub type Tone = plain | alarm | exposure | relief
pub data Line { at: Moment, text: Text, remark: Text = "", tone: Tone = :plain }

// Her timeline speaks to her, and the log speaks of her by name.
pub type Audience = her | editors_of(name: Text)

pub fn line_for(at: Moment, what: Happening, audience: Audience) -> Line {
  is_for_her = audience is :her
  her = if audience is :editors_of(name) { name } else { "you" }
  match what {
    :entry(:lead, editor, text) => Line { at, text: "{editor} added a lead", remark: text }
    :entry(:contact, editor, text) => Line {
      at,
      text: "{editor} heard from {her}",
      remark: text,
      tone: :relief,
    }
    :confirmed(editor, tried) => Line {
      at,
      text: "{editor} couldn't reach {her}",
      remark: tried,
      tone: if is_for_her { :plain } else { :alarm },
    }
    :withdrew(editor) => Line { at, text: "{editor} withdrew their confirmation" }
    :left(editor) if is_for_her => Line {
      at,
      text: "{editor} left your editors, and no longer counted",
    }
    :left(editor) => Line { at, text: "{editor} left, which ended their confirmation" }
    :cleared if is_for_her => Line {
      at,
      text: "The server's clock was put back to before your deadline, so the confirmations were cleared",
      tone: :relief,
    }
    :cleared => Line { at, text: "The server's clock was put back, which ended every confirmation" }
    :opened(title) => Line { at, text: "“{title}” opened", tone: :exposure }
  }
}

pub view Lines(lines: List<Line>) {
  <ol class="timeline">
    for i, line in lines key i {
      <li class="tone-{line.tone.name}">
        <small class="muted">{times.day_and_time(line.at)}</small>
        <p>{line.text}</p>
        if not line.remark.is_blank() { <p class="remark">"“{line.remark}”"</p> }
      </li>
    }
  </ol>
}
