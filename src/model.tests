// Plays generated stories against the server, and against a model that's written from the brief.
import calls { Seen }
import server/scenarios { TestClient, checkpoint, move_clock, wait }
import ./desk
import ./editors
import ./helpers {
  address_of, being_told, check_in_for, email_at, first_on_desk, invite_at, joined, new_editor,
  nobody_told, send_invitation, what_she_heard, write_note,
}
import ./history
import ./main { play }
import ./reading
import ./search
import ./silence

// Each is an address. She starts without Ivy's on her list.
type Who = ed | flo | hal | ivy

fn Who.address(self) -> Text { address_of(@name) }

type Step =
  | confirm(Who)
  | withdraw(Who)
  | add_lead(Who)
  | add_contact(Who)
  | accept(Who)
  | step_down(Who)
  | remove(Who)
  | change_address(Who)
  | check_in
  | pass_an_hour
  | put_clock_right

table Paper | delay_hours: Int | quorum: Int | readers: List<Who> {
  route     | 0                | 1           | [:ed, :hal]
  fixer     | 1                | 1           | [:flo, :hal]
  sources   | 0                | 2           | [:flo]
}

// She always sets her deadline an hour ahead. `read` is for this silence, and `told` is for the
// time since she was last on time.
data Model {
  round: Int = 1,
  hours_overdue: Int = 0,
  invited: Set<Who> = Set.of([Who.hal]),
  accepted: Set<Who> = Set.of([Who.ed, Who.flo]),
  // of all who are on her list
  names: Map<Who, Text> = Map.of([Who.ed, Who.flo, Who.hal], who => (who, Text(who.name))),
  readers: Map<Paper, List<Who>> = Map.of(Paper.all, paper => (paper, copy paper.readers)),
  invitations: Int = 3,
  confirmed: Set<Who> = Set(),
  read: Map<(Paper, Who), Text> = Map(),  // her name for them at the time
  told: Set<(Paper, Who)> = Set(),
  entries: List<Step> = [],            // in this silence
  contacts: List<Who> = [],            // the authors of those that stand, oldest first
  last_active: Map<Who, Int> = Map(),  // the hour of their latest entry or withdrawal
}

fn Model.apply(edit self, step: Step) {
  match step {
    :confirm(who) => if @may_act(who) {
      _ = @confirmed.add(who)
      @contacts.retain(it => it != who)
    }
    :withdraw(who) => if @confirmed.swap_remove(who) { @last_active[who] = @hours_overdue }
    :add_lead(who) => if @may_act(who) {
      @entries.push(step)
      @last_active[who] = @hours_overdue
    }
    :add_contact(who) => if @may_act(who) and @entries.count(it => it == step) < 10 {
      @entries.push(step)
      @last_active[who] = @hours_overdue
      _ = @confirmed.swap_remove(who)
      @contacts = @contacts.filter(it => it != who) + [who]
    }
    :accept(who) => {
      @names[who] = @name_for(who)
      if not @is_asked(who) { @invitations += 1 }
      _ = @invited.swap_remove(who)
      _ = @accepted.add(who)
    }
    :step_down(who) | :remove(who) => {
      _ = @invited.swap_remove(who)
      _ = @accepted.swap_remove(who)
      _ = @confirmed.swap_remove(who)
      @contacts.retain(it => it != who)
      if step is :remove(_) {
        _ = @names.swap_remove(who)
        for paper in Paper.all { @readers[paper] = @readers_of(paper).filter(it => it != who) }
      }
    }
    :change_address(who) => if @may_change(who) {
      to = @spare_address()
      @names[to] = @name_for(who)
      for paper in Paper.all {
        if @readers_of(paper).has(who) { @readers[paper] = @readers_of(paper) + [to] }
      }

      @apply(:remove(who))
      _ = @invited.add(to)
      @invitations += 1
    }
    :check_in => {
      @round += 1
      @read = Map()
      @entries = []
      @be_on_time()
    }
    :pass_an_hour => @hours_overdue += 1
    :put_clock_right => @be_on_time()
  }
}

fn Model.be_on_time(edit self) {
  @hours_overdue = -1
  @confirmed = Set()
  @told = Set()
  @contacts = []
  @last_active = Map()
}

fn Model.is_asked(self, who: Who) -> Bool { @invited.has(who) or @accepted.has(who) }

// Someone who isn't on her list gets a name that nobody has had.
fn Model.name_for(self, who: Who) -> Text { @names.get(who) else "Editor {@invitations}" }

fn Model.readers_of(self, paper: Paper) -> List<Who> { @readers.get(paper) else never }

// If every address is on her list, she tries Ed's.
fn Model.spare_address(self) -> Who { Who.all.first_where(it => not @names.has(it)) else :ed }

fn Model.may_change(self, who: Who) -> Bool {
  @hours_overdue < 0 and @names.has(who) and not @names.has(@spare_address())
}

fn Model.may_act(self, who: Who) -> Bool { @accepted.has(who) and @hours_overdue >= 0 }

// This is for an hour that has just come. No story gets as far as the second day's reminder.
fn Model.is_reminded(self, who: Who) -> Bool {
  hours = [0, 1, 3, 6, 12, 24]
  place = hours[1..].find(@hours_overdue) else return false
  @accepted.has(who) and not @confirmed.has(who) and (@last_active.get(who) else -1) < hours[place]
}

fn Model.may_read(self, paper: Paper, who: Who) -> Bool {
  @hours_overdue >= paper.delay_hours
    and @confirmed.size >= paper.quorum
    and @readers_of(paper).has(who)
    and @accepted.has(who)
}

data Cast { mara: TestClient, owner: Text, editors: List<TestClient>, note_ids: List<Text> }

// She has just missed her deadline, and Hal hasn't answered her invitation.
fn Cast.new() -> Cast {
  mara = joined("Mara")
  everyone: List<TestClient> = [
    new_editor(mara, "ed"),
    new_editor(mara, "flo"),
    joined("hal"),
    joined("ivy"),
  ]
  send_invitation(mara, "hal")
  note_ids = Paper.all.map(it => {
    write_note(mara, it.name, it.delay_hours, it.quorum, it.readers.map(who => who.name))
  })

  check_in_for(mara, 1)
  move_clock(1h)
  wait(5s)
  Cast { mara, owner: first_on_desk(everyone[0]), editors: everyone, note_ids }
}

// An editor's call may be refused, which shows in what can be read afterward.
fn Cast.perform(self, step: Step, before: Model) {
  (owner, round) = (@owner, Seen.of(before.round))
  match step {
    :confirm(who) => _ = @editors[Int(who)].post_call(Server.silence.confirm(owner, round, ""))
    :withdraw(who) => _ = @editors[Int(who)].post_call(Server.silence.withdraw(owner, round))
    :add_lead(who) => _ = @editors[Int(who)].post_call(Server.search.add(owner, round, :lead, "A"))
    :add_contact(who) =>
      _ = @editors[Int(who)].post_call(Server.search.add(owner, round, :contact, "B"))
    :accept(who) => {
      if not before.is_asked(who) { invite_at(@mara, before.name_for(who), who.address()) }

      @editors[Int(who)].send(Server.desk.answer(owner, true))
    }
    :step_down(who) => _ = @editors[Int(who)].post_call(Server.desk.answer(owner, false))
    :remove(who) => {
      removal = Server.editors.remove(before.name_for(who), who.address())
      expect @mara.post_call(removal).status() == if before.names.has(who) { 200 } else { 404 }
    }
    :change_address(who) => {
      (from, to) = (who.address(), email_at(before.spare_address().address()))
      _ = @mara.post_call(Server.editors.change_address(before.name_for(who), from, to))
    }
    :check_in => check_in_for(@mara, 1)
    :pass_an_hour => move_clock(1h)
    :put_clock_right => {
      move_clock(1h * (-1 - before.hours_overdue) - 5m)
      wait(5m)
    }
  }
}

fn Cast.can_read(self, paper: Paper, who: Who) -> Bool {
  (editor, id) = (@editors[Int(who)], @note_ids[Int(paper)])
  _ = editor.post_call(Server.reading.record(@owner, id))
  editor.post_call(Server.reading.envelope(@owner, id)).contains("Secret: {paper.name}")
}

fn Cast.check_search(self, who: Who, model: Model) {
  editor = @editors[Int(who)]
  if not model.accepted.has(who) {
    expect editor.send(Server.search.log(@owner)) fails e and e.kind is :not_found
    return
  }

  lines = editor.send(Server.search.log(@owner))
  expect lines?.count(it => it.what is :entry(_, _, _))
    == if model.may_act(who) { model.entries.size } else { none }
  expect editor.send(Server.silence.situation(@owner)).contact?.editor
    == model.contacts.last().map(it => model.name_for(it))
}

// A longer one could use up her invitations for the day.
type Story = List<Step> where it.size <= 25

test "silences and openings are emailed once, and a note is read just while it's open, on record" (
  story: Story,
) with scenarios {
  set_time_limit(5m)
  check_story(story)
}

// Few generated stories go on from a change of address to a reading.
test "notes follow two editors who swap addresses, after a false alarm or a check-in"
    with scenarios {
  set_time_limit(5m)
  check_story([
    :confirm(:flo),
    each(Step.put_clock_right, Step.check_in),
    :change_address(:ed),
    :change_address(:flo),
    :change_address(:ivy),
    :accept(:ed),
    :pass_an_hour,
    :change_address(:ed),
    :confirm(:ed),
    :accept(:flo),
    :confirm(:flo),
    :pass_an_hour,
  ])
}

fn check_story(story: [Step]) {
  play(() => {
    cast = Cast()
    var model = Model {}
    for step in story {
      since = checkpoint()
      cast.perform(step, model)
      entries_before = model.entries.size
      newly_invited = if step is :change_address(who) and model.may_change(who) {
        some(model.spare_address())
      } else {
        none
      }

      model.apply(step)
      wait(5s)

      is_newly_overdue = step is :pass_an_hour and model.hours_overdue == 0
      news = if model.accepted.is_empty() { nobody_told } else { being_told }
      expect what_she_heard(since) == if is_newly_overdue { [news] } else { [] }
      for who in Who.all {
        var has_news = false
        for paper in Paper.all {
          expect cast.can_read(paper, who) == model.may_read(paper, who)
          if not model.may_read(paper, who) { continue }
          if not model.read.has((paper, who)) { model.read[(paper, who)] = model.name_for(who) }
          if model.told.add((paper, who)) { has_news = true }
        }

        emails = since.outgoing_calls("MAIL {who.name}@example.com")
        expect emails.count(it => it.body.contains("has opened to you")) == Int(has_news)
        expect emails.count(it => it.body.contains("has missed a check-in"))
          == Int(is_newly_overdue and model.accepted.has(who))
        expect emails.count(it => it.body.contains("is still overdue"))
          == Int(step is :pass_an_hour and model.is_reminded(who))
        is_news =
          step is :add_contact(author) and author != who and model.entries.size > entries_before
        expect emails.count(it => it.body.contains("has heard from"))
          == Int(is_news and model.accepted.has(who))
        if step is :change_address(_) { expect emails.size == Int(newly_invited == who) }

        cast.check_search(who, model)
      }

      listed = cast.mara.send(Server.history.report(model.round))?.readings else []
      expect listed.size == model.read.size
      for key, name in model.read {
        (paper, who) = key
        expect listed.any(
          it => it.title == paper.name and it.reader == name and it.address == who.address()
        )
      }
    }
  })
}
