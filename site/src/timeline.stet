// One silence, from the missed deadline to the check-in that ended it.
import ../../src/history { ListedEvent, Report }
import ./times

type Tone = plain | alarm | exposure | relief
data Line { at: Moment, text: Text, remark: Text = "", tone: Tone = :plain }

pub view Timeline(report: Report) {
  <ol class="timeline">
    for i, line in lines_of(report) key i {
      <li class="tone-{line.tone.name}">
        <small class="muted">{times.day_and_time(line.at)}</small>
        <p>{line.text}</p>
        if not line.remark.is_blank() { <p class="remark">"“{line.remark}”"</p> }
      </li>
    }
  </ol>
}

fn lines_of(report: Report) -> List<Line> {
  var lines: List<Line> = [
    Line { at: report.silence.began, text: "You missed your deadline", tone: :alarm },
  ]
  for event in report.events { lines.push(line_for(event)) }
  for it in report.readings {
    lines.push(Line { at: it.at, text: "{it.reader} read “{it.title}”", tone: :exposure })
  }

  // Her check-in comes last, even if the server's clock had been set back by then.
  lines.sort_by(line => line.at)
  if report.silence.ended is some(at) {
    lines.push(Line { at, text: "You checked in, and every note was sealed", tone: :relief })
  }

  lines
}

fn line_for(event: ListedEvent) -> Line {
  at = event.at
  match event.what {
    :confirmed(editor, tried) => Line { at, text: "{editor} couldn't reach you", remark: tried }
    :withdrew(editor) => Line { at, text: "{editor} withdrew their confirmation" }
    :opened(title) => Line { at, text: "“{title}” opened", tone: :exposure }
    :left(editor) => Line { at, text: "{editor} left your editors, and no longer counted" }
  }
}
