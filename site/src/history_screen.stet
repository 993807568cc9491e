// Each of her silences, and who read what in it.
import extra/data_table
import ../../share/wording
import ../../src/history { ListedSilence, ReadingRow, Report }
import ./clock
import ./shell { Shell }
import ./timeline { Timeline }
import ./times

view HistoryScreen(silence: Int? = none) at "/history" in Shell {
  live all = await Server.history.silences()
  live report = await Server.history.report(silence)

  <title>"Your history"</title>
  <header>
    <hgroup>
      <h1>"Your history"</h1><p>"What happened each time that you missed a deadline."</p>
    </hgroup>
  </header>
  if @report is some(report) {
    <nav class="silences" aria-label="Silences">
      for listed in @all {
        <a
          class="button"
          href="/history?silence={listed.round}"
          aria-current={if listed.round == report.silence.round { "page" }}
        >
          {times.day_and_time(listed.began)}
        </a>
      }
    </nav>
    <Figures report={report}/>
    <div class="halves">
      <div class="stack"><h2>"Who read what"</h2><Readings readings={report.readings}/></div>
      <div class="stack"><h2>"As it happened"</h2><Timeline report={report}/></div>
    </div>
  } else if @all.is_empty() {
    <p class="empty">"You've never missed a deadline, so nobody has read a thing."</p>
  } else {
    <p class="empty">"There was no such silence. " <a href="/history">"See the latest"</a></p>
  }
}

view Figures(report: Report) {
  live ended = report.silence.ended

  <dl class="stats">
    <div>
      <dt>
        if @ended is none { "Overdue so far" } else { "Overdue for" }
      </dt>
      <dd>{wording.length((@ended else clock.now) - report.silence.began)}</dd>
    </div>
    <div><dt>"Notes read"</dt><dd>"{Set.of(report.readings.map(it => it.note_id)).size}"</dd></div>
    <div><dt>"Readers"</dt><dd>"{Set.of(report.readings.map(it => it.address)).size}"</dd></div>
  </dl>
}

view Readings(readings: List<ReadingRow>) {
  live columns = [
    data_table.column("title", "Note"), data_table.column("reader", "Reader"),
    data_table.column("at", "First read"),
  ]
  live table = data_table.table(readings, it => "{it.note_id} {it.address}", @columns)

  <data_table.Table table={@table} label="Who read what" empty="Nobody read anything.">
    view cell(reading, field) {
      match field {
        "reader" => <div>
          "{reading.reader} " <small class="address muted">{reading.address}</small>
        </div>
        "at" => "{times.day_and_time(reading.at)}"
        else => "{@table.cell_text(reading, field)}"
      }
    }
  </data_table.Table>

  // The table keeps the size of page that she chose in another silence.
  if @table.page_count > 1 or readings.size > (data_table.Query {}).page_size {
    <data_table.Footer table={@table}/>
  }
}
