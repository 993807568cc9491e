// One silence, from the missed deadline to the check-in that ended it.
import ../../src/history { ListedEvent, Report }
import ./times

pub type Tone = plain | alarm | exposure | relief
pub data Line { at: Moment, text: Text, remark: Text = "", tone: Tone = :plain }

pub view Timeline(report: Report) { <Lines lines={lines_of(report)}/> }

pub view Lines(lines: List<Line>) {
  <ol class="timeline">
    for i, line in lines key i {
      <li class="tone-{line.tone.name}">
        <small class="muted">{times.day_and_time(line.at)}</small>
        <p>{line.text}</p>
        if not line.remark.is_blank() { <p class="remark">"“{line.remark}”"</p> }
      </li>
    }
  </ol>
}

// Events keep the order in which they happened, since the server's clock may have been set back.
fn lines_of(report: Report) -> List<Line> {
  var lines: List<Line> = [
    Line { at: report.silence.began, text: "You missed your deadline", tone: :alarm },
  ]
  places =
    report.readings.map(it => it.events_before else report.events.count(event => event.at <= it.at))
  for place in 0..=report.events.size {
    for i, it in report.readings {
      if min(places[i], report.events.size) != place { continue }
      lines.push(Line { at: it.at, text: "{it.reader} read “{it.title}”", tone: :exposure })
    }

    if report.events.get(place) is some(event) { lines.push(line_for(event)) }
  }

  if report.silence.ended is some(at) {
    lines.push(Line { at, text: "You checked in, and every note was sealed", tone: :relief })
  }

  lines
}

fn line_for(event: ListedEvent) -> Line {
  at = event.at
  match event.what {
    :confirmed(editor, tried) => Line { at, text: "{editor} couldn't reach you", remark: tried }
    :entry(:lead, editor, text) => Line { at, text: "{editor} added a lead", remark: text }
    :entry(:contact, editor, text) => Line {
      at,
      text: "{editor} heard from you",
      remark: text,
      tone: :relief,
    }
    :withdrew(editor) => Line { at, text: "{editor} withdrew their confirmation" }
    :opened(title) => Line { at, text: "“{title}” opened", tone: :exposure }
    :left(editor) => Line { at, text: "{editor} left your editors, and no longer counted" }
    :cleared => Line {
      at,
      text: "The server's clock was put back to before your deadline, so the confirmations were cleared",
      tone: :relief,
    }
  }
}
