// The correspondent's first screen: her deadline, and the form that sets the next one.
import router
import ../../src/check_ins
import ../../src/desk
import ../../src/editors
import ../../src/history { News }
import ../../src/notes
import ./check_in_form { CheckInForm }
import ./countdown { Countdown }
import ./readiness { Readiness }
import ./shell { Shell }

view CheckInScreen() at "/" in Shell {
  live latest = await Server.check_ins.latest()
  live everyone = await Server.editors.list()
  live summaries = await Server.notes.list()
  live news = await Server.history.news()
  live overview = await Server.desk.overview()
  live can_send_alerts = await Server.check_ins.can_send_alerts()
  live round = @latest?.round else 0

  // Someone who is only an editor starts at their desk.
  task start_at_desk {
    is_editor = not (@overview.correspondents.is_empty() and @overview.invitations.is_empty())
    is_correspondent = @latest is not none or not @everyone.is_empty()
    if router.arrival == :loaded and is_editor and not is_correspondent { router.replace("/desk") }
  }

  <title>"Your check-in"</title>
  <header>
    <hgroup>
      <h1>"Your check-in"</h1>
      <p class="wide-only">"Your notes stay sealed while you keep your deadlines."</p>
    </hgroup>
  </header>
  if not @can_send_alerts {
    <p class="alert danger">
      "Nobody would be told if you missed a check-in, since this site can't send email. Tell whoever runs it. You can still check in."
    </p>
  }
  if @news is some(news) and news.silence.round >= @round - 1 {
    <SilenceNews news={news}/>
  }
  if @latest is some(latest) { <Countdown latest={latest}/> }
  <div class="with-aside">
    <CheckInForm latest={@latest}/>
    <Readiness
      has_deadline={@latest is not none}
      can_send_alerts={@can_send_alerts}
      everyone={@everyone}
      summaries={@summaries}
    />
  </div>
}

// This is about the silence that she's in, or that her latest check-in ended.
view SilenceNews(news: News) {
  live notes_read = news.notes_read
  live outcome = if @notes_read == 0 { "no notes" } else { @notes_read.with_noun("note", "notes") }

  <p class="alert news" class.warning={@notes_read > 0}>
    <span>
      if news.silence.ended is none {
        "You've missed your deadline, and your editors have read {@outcome} so far. "
      } else {
        "While you were silent, your editors read {@outcome}. "
      }
      <a href="/history">"See what happened"</a>
    </span>
  </p>
}
