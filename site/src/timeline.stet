// One silence, from the missed deadline to the check-in that ended it.
import ../../src/history { Report }
import ./event_lines { Line, Lines, line_for }

pub view Timeline(report: Report) { <Lines lines={lines_of(report)}/> }

// Events keep the order in which they happened, since the server's clock may have been set back.
fn lines_of(report: Report) -> List<Line> {
  var lines: List<Line> = [
    Line { at: report.silence.began, text: "You missed your deadline", tone: :alarm },
  ]
  places =
    report.readings.map(it => it.events_before else report.events.count(event => event.at <= it.at))
  for place in 0..=report.events.size {
    for i, it in report.readings {
      if min(places[i], report.events.size) != place { continue }
      lines.push(Line { at: it.at, text: "{it.reader} read “{it.title}”", tone: :exposure })
    }

    if report.events.get(place) is some(event) { lines.push(line_for(event.at, event.what, :her)) }
  }

  if report.silence.ended is some(at) {
    lines.push(Line { at, text: "You checked in, and every note was sealed", tone: :relief })
  }

  lines
}
