// What the tests of several files share. `play`, which starts a scene, is in main.tests.
//
// `Server.FILE.NAME(…)` makes the call that the page would. A client's `send` sends it and returns
// the result, or fails as it would on the page. `post_call` returns the whole reply.
import calls { Edit, Seen }
import email { Email }
import test_tabs { BrowserTab }
import server/scenarios {
  Checkpoint, Reply, TestClient, anonymous, as_user, becomes_true, checkpoint, last_as_reply, wait,
}
import ../share/terms { PickedEditor, PickedTerms }
import ./account
import ./check_ins { Hours }
import ./desk
import ./editors
import ./notes { Details }
import ./reading
import ./search
import ./silence { Situation }
import ./state { Contents, NoteText }
import ./watch { EntryText, Remark, UserName }

// ## Accounts

pub fn address_of(name: Str) -> Text { "{name}@example.com" }

pub fn email_at(address: Str) -> Email { Email.read(address) else panic("that's an address") }

pub fn joined(name: Str) -> TestClient { joined_at(name, address_of(name)) }

pub fn joined_at(name: Str, address: Str) -> TestClient {
  code = code_to_join(name, address)
  as_user(address.cut('@').0).with_login(post_join(name, address, code))
}

// Joining takes two calls. This makes the first, which goes the same way whoever is asking.
pub fn code_to_join(name: Str, address: Str) -> Text {
  since = checkpoint()
  first = post_join(name, address, none)
  expect (first.status(), first.body) == (200, "null")
  mailed_code(address, since)
}

pub fn post_join(name: Str, address: Str, code: Text?) -> Reply {
  anonymous().post_call(Server.account.join(name, address, "a-password", code))
}

// Returns the code in the newest mail to them, which starts with that or with a link that ends in
// it.
pub fn mailed_code(address: Str, since: Checkpoint) -> Text {
  to_them: Text = "MAIL {address.lower_ascii()}"
  expect becomes_true(20s, () => not since.outgoing_calls(to_them).is_empty())
  line = copy last_as_reply(since.outgoing_calls(to_them)).body.lines()[0]
  Text(line.cut('#').1 else line)
}

pub fn signed_in(name: Str) -> TestClient {
  signing_in = Server.account.sign_in(address_of(name), "a-password")
  as_user(name).with_login(anonymous().post_call(signing_in))
}

pub fn join_by_form(tab: BrowserTab, name: Str) {
  tab.click("Create an account")
  tab.type("Email", address_of(name))
  tab.type("Name", name)
  tab.type("Password", "a-password")
  since = checkpoint()
  tab.click("Join")
  tab.type("Code", mailed_code(address_of(name), since))
  tab.click("Join")
}

pub fn sign_in_by_form(tab: BrowserTab, name: Str, password: Str) {
  tab.type("Email", address_of(name))
  tab.type("Password", password)
  tab.click("Sign in")
}

pub const not_admitted = "Only this site's newsroom, and the editors whom they invite, can join."

// Whatever the answer, it comes only once they've given the code that was mailed to them.
pub fn can_join(address: Str) -> Bool {
  code = code_to_join("Someone", address)
  expect post_join("Someone", address, "k7qm-2x9d-ht4b").contains("That code is wrong")

  last = post_join("Someone", address, code)
  has_account = anonymous().post_call(Server.account.sign_in(address, "a-password")).status() == 200
  expect last.contains(not_admitted) == (not has_account)
  has_account
}

// ## What she does

pub fn current_round(correspondent: TestClient) -> Int {
  correspondent.send(Server.check_ins.latest())?.round else 0
}

pub fn check_in_for(correspondent: TestClient, hours: Hours, message: Remark = "") {
  round = Seen.of(current_round(correspondent))
  correspondent.send(Server.check_ins.check_in(round, :in_hours(hours), message))
}

pub fn send_invitation(correspondent: TestClient, name: UserName) {
  invite_at(correspondent, name, address_of(name))
}

pub fn invite_at(correspondent: TestClient, name: UserName, address: Str) {
  correspondent.send(Server.editors.invite(name, email_at(address)))
}

pub fn change_address(correspondent: TestClient, name: Str, from: Str, to: Str) -> Bool {
  correspondent.send(Server.editors.change_address(name, from, email_at(to)))
}

// Gives her editors, each as "Ed ed@example.com accepted".
pub fn editors_of(mara: TestClient) -> List<Text> {
  mara.send(Server.editors.list()).map(it => "{it.name} {it.address} {it.standing.name}")
}

pub fn press_remove(tab: BrowserTab, name: Str) {
  tab.click("Remove {name}")
  tab.click("Remove")
}

pub fn submit_address(tab: BrowserTab, to: Str) {
  tab.type("New email", to)
  tab.click("Change and invite")
}

// The note's text is "Secret: " and then its title.
pub fn details_for(title: Str, delay_hours: Int, quorum: Int, readers: [Str]) -> Details {
  Details {
    contents: Contents { title, text: "Secret: {title}" },
    terms: PickedTerms {
      delay_hours,
      quorum,
      readers: readers.map(name => PickedEditor {
        name,
        address: "{name.lower_ascii()}@example.com",
      }),
    },
  }
}

pub fn write_note(
  author: TestClient,
  title: Str,
  delay_hours: Int,
  quorum: Int,
  readers: [Str],
) -> Text {
  author.send(Server.notes.add(details_for(title, delay_hours, quorum, readers)))
}

pub fn delete_first_note(author: TestClient) {
  author.send(Server.notes.delete(Seen.of(author.send(Server.notes.list())[0])))
}

pub fn rewrite(author: TestClient, id: Str, text: NoteText) {
  before = author.send(Server.notes.one(id)).details
  after = Details { ..before, contents: Contents { ..before.contents, text } }
  _ = author.send(Server.notes.update(id, Edit.of(before, after)))
}

// ## What an editor does

// Has someone join, and accept her invitation.
pub fn new_editor(correspondent: TestClient, name: Str) -> TestClient {
  editor = joined(name)
  send_invitation(correspondent, name)
  editor.send(Server.desk.answer(inviter_of(editor), true))
  editor
}

pub fn inviter_of(editor: TestClient) -> Text {
  editor.send(Server.desk.overview()).invitations[0].owner
}

pub fn first_on_desk(editor: TestClient) -> Text {
  editor.send(Server.desk.overview()).correspondents[0].owner
}

pub fn situation_for(editor: TestClient) -> Situation {
  editor.send(Server.silence.situation(first_on_desk(editor)))
}

pub fn confirmers(editor: TestClient) -> List<Text> {
  situation_for(editor).editors.filter(it => it.confirmation is not none).map(it => it.name)
}

pub fn open_her_page(editor: TestClient) -> BrowserTab {
  tab = editor.open_tab("/desk")
  tab.click("Open Mara's page")
  tab
}

pub fn confirm_silence(editor: TestClient, tried: Remark = "") {
  round = Seen.of(situation_for(editor).round)
  editor.send(Server.silence.confirm(first_on_desk(editor), round, tried))
}

pub fn withdraw_confirmation(editor: TestClient) {
  editor.send(Server.silence.withdraw(first_on_desk(editor), Seen.of(situation_for(editor).round)))
}

pub fn add_lead(editor: TestClient, text: EntryText = "Rang the hotel") {
  round = Seen.of(situation_for(editor).round)
  editor.send(Server.search.add(first_on_desk(editor), round, :lead, text))
}

pub fn add_contact(editor: TestClient, text: EntryText = "She rang from Goma") {
  round = Seen.of(situation_for(editor).round)
  editor.send(Server.search.add(first_on_desk(editor), round, :contact, text))
}

// Asks for a note's text as anyone could, going on even if the first call is refused.
pub fn text_for(editor: TestClient, id: Str) -> Text? {
  owner = first_on_desk(editor)
  _ = editor.post_call(Server.reading.record(owner, id))
  :shown(contents) = editor.send(Server.reading.envelope(owner, id)).letter else return none
  contents.text
}

// ## Where a scene starts

pub data Newsroom {
  mara: TestClient,
  ed: TestClient,
  flo: TestClient,
  gus: TestClient,
  owner: Text,
}

// Mara has three editors, and is due at 10:00, which is in an hour.
pub fn newsroom() -> Newsroom {
  mara = joined("Mara")
  (ed, flo, gus) = (new_editor(mara, "Ed"), new_editor(mara, "Flo"), new_editor(mara, "Gus"))
  check_in_for(mara, 1)
  Newsroom { mara, owner: first_on_desk(ed), ed, flo, gus }
}

pub const mistyped = "hal@exmaple.com"
pub const hal_at_slip = PickedEditor { name: "Hal", address: mistyped }

// She has also invited Hal at the wrong address, and named him on two of her three notes.
pub fn newsroom_with_slip() -> Newsroom {
  room = newsroom()
  add_slip(room.mara)
  wait(10m)
  room
}

pub fn add_slip(mara: TestClient) {
  invite_at(mara, "Hal", mistyped)
  var route = details_for("Route", 0, 1, ["Flo"]), fixers = details_for("Fixers", 2, 2, [])
  route.terms.readers.push(hal_at_slip)
  fixers.terms.readers.push(hal_at_slip)
  for details in [route, fixers] { _ = mara.send(Server.notes.add(details)) }
  _ = write_note(mara, "Bank", 5, 3, ["Ed"])
}

// Hal gets a new address, and Ed may then be given the one that Hal had.
pub fn move_hal(mara: TestClient, ed_follows: Bool) {
  expect change_address(mara, "Hal", mistyped, "hal@example.com")
  if ed_follows {
    expect change_address(mara, "Ed", "ed@example.com", mistyped)
  }
}

// These are in the order Route, Fixers, Bank.
pub fn readers_of(mara: TestClient) -> List<Text> {
  mara.send(Server.notes.list()).map(it => it.terms.readers.join(" "))
}

// ## Emails

// Each of these is an email's first line.
pub const missed = "You've missed your check-in."
pub const overdue = "Mara has missed a check-in."
pub const opened = "A note from Mara has opened to you."
pub const stepped_down = "One of your editors has stepped down."
pub const reminder = "Mara is still overdue."
pub const heard = "Someone has heard from Mara."
pub const returned = "Mara has checked in."

// Gives the first line of each email to them.
pub fn mail_to(name: Str, since: Checkpoint) -> List<Text> {
  since.outgoing_calls("MAIL {name}@example.com").map(sent => Text(sent.body.lines()[0]))
}

pub const being_told = "Your editors are being told."
pub const nobody_told = "Nobody is being told, since none of your editors has accepted."

// Gives what each email about her missed check-in says of her editors.
pub fn what_she_heard(since: Checkpoint) -> List<Text> {
  since.outgoing_calls("MAIL mara@").filter(it => it.body.starts_with(missed)).map(sent => {
    Text(sent.body.lines()[2].strip_suffix(" Check in to keep your notes sealed.") else never)
  })
}

// ## What's saved

// The store also saves each call, in tables of its own.
pub fn saved_rows() -> List<Text> {
  rows = scenarios.stored_rows().filter(it => it.table is "watches" | "notes" | "alarms" | "events")
  expect rows.size > 0
  rows.map(it => copy it.value)
}
