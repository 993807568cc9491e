# Missed Check-In

A correspondent writes notes, such as her itinerary and her contacts, that her editors can read only if she goes silent. She sets a deadline at every check-in. If she misses one, her editors are emailed, and each note opens to its readers once its delay has passed and enough editors have confirmed that they can't reach her. Meanwhile they share leads and contacts in a search log, and are reminded if they do nothing. Her next check-in closes them all, and she sees who read what. She can preview a silence beforehand, and change an editor's address without editing her notes. NOTES.md has the rules.

    stet run --watch    # serves it at http://127.0.0.1:8081, and prints the emails
    stet prove
    stet test --scripts

These need Node 22.15 or later, the scripts need curl, and a few tests need Chromium. To try a silence, create an account, invite a second address, and join with that in a private window. Write a note with no delay and one confirmation, and check in with "Pick a time" a minute or two ahead.

## What's proved
Below, a *contact* is an editor's word that they've heard from her, and an *entry* is a contact or a lead in the search log. A screen is *up to date* if it goes by her latest check-in. Names are compared ignoring case and spacing, except for a change of address.

These hold for every change to the saved data, including any that's added later.
- Only she can check in. A check-in sets a deadline in the future, and clears the confirmations. A late one saves the silence that it ends.
- Only she invites and removes her editors, and nobody becomes one without accepting.
- An address keeps its name for as long as it's on her list, so nobody takes over another editor's place or notes by being invited there.
- An editor confirms only for themselves, and only while she's overdue. Every confirmation that counts was made since her latest check-in, by someone who is still her editor. While she's overdue, only its editor, their leaving or her check-in ends one.
- An editor reports a contact only for themselves, and only while she's overdue. It stops standing when she checks in, or when they confirm or leave. While she's overdue, no other editor can end it.
- Only she can add, change or delete her notes, and none is left naming an address that isn't on her list.
- Nobody adds a note or invites an editor unless the setting NEWSROOM lists them. That setting never stops a check-in, a removal or an editor's calls.
- No new or edited note takes everyone's notes past their limit, or further past it.
- Nothing in her history is ever changed or removed, which includes every entry. Every reading stays with a silence that she can look up, even if the server's clock is set back.

These hold for the calls that she makes.
- A check-in is accepted exactly when it comes from an up-to-date screen, and its deadline is in the next 365 days. It saves her message and the deadline that she chose. A wait in hours counts from the start of the current minute.
- After a check-in every note is closed, and time alone can't open one. She keeps her editors and her notes.
- A new or edited note is saved with the title, text, readers, delay and number of confirmations that she gave, and her others don't change. Each reader is then on her list under the name and at the address that she picked. Neither is saved while she's overdue. Deleting a note removes just that one.
- Her list of notes has each one, with its true title and terms, and her list of editors leaves nobody out.
- A removal is accepted exactly when that editor is on her list under the name and at the address that she picked, and otherwise changes nothing. It ends their confirmation, and takes them off every note. Her other editors and their confirmations stay, and nothing else about a note changes. An invitation never costs her an editor who has accepted.
- Changing an editor's address puts the new one on her list in the old one's place, with the same name, as invited. It's then named on exactly the notes that named the old one, which is named on none, and nothing else about a note changes. Her deadline, her other editors and their confirmations stay.
- No address is changed while she's overdue, to her own or to another on her list, or unless that editor is still on her list at the old one. A refusal changes nothing, and nor does giving the address that they have.
- Her history lists all her silences. The report on each has every reading that's on record for it, with its reader's address, and no others.

These hold for the calls that an editor makes.
- A confirmation is accepted exactly when she's overdue, and it comes from an up-to-date screen of an editor who has none standing, and has made fewer than 15 in this silence. It's then saved, and the others stay as they were. They can withdraw it from such a screen, which removes only theirs.
- An entry is accepted exactly when she's overdue, and it comes from an up-to-date screen of an editor who has added fewer than 40 leads, or 10 contacts, in this silence. It opens no note, and changes neither her deadline nor anyone else's confirmation or contact. A contact withdraws its author's confirmation, and stands.
- The search log is sent just to her editors, and just while she's overdue. It has every entry that's saved for this silence, and no others. They're sent no contact while she's on time.
- They're sent a note's text exactly when its delay has passed, enough different editors have confirmed, it names them, and their reading is on record. It's that note's text. The first time in a silence that they ask to read it, that's recorded, with its title, their name and the time.
- The page about her is sent to all of her editors, and to nobody else. It has her latest check-in, whether she's overdue, her editors with their confirmations, and what each note waits for. A note comes with its title and readers exactly when it's open.
- Their desk, which is their first screen, has just the correspondents whose editor they are, each with her latest check-in and her numbers of confirmations and open notes. Each invitation there is open, and names its real sender. Accepting one makes them her editor, and stepping down ends that.
- If someone may not know a note's title or text, then it makes no difference to what they're told when they ask to read a note or fetch one to edit, even in a refusal. The same goes for a refusal of the page about her.

These hold for alerts.
- The check before an email is sent passes only if its main news is still so, such as that she's overdue, or that a contact stands. For "a note has opened to you", a note is then open, it names them, and they're still her editor. The check for "a note is waiting only for confirmations" passes exactly when one is. The words for her missed check-in begin "Your editors are being told" if one of them has accepted, and otherwise "Nobody is being told". That each of them is then told is only tested.
- The reminder times are 1, 3, 6, 12 and 24 hours after her deadline, and then daily until 30 days. Only her editors are picked for a reminder, and never one whose confirmation stands. All the others are, unless they're noted as having just acted or as having an email held up. Noting that, and reminding on time, are only tested.

The compiler also checks that just five functions, all in src/access.stet, can ask to read a saved note or entry, that the code which sends alerts uses none of them, and that no change skips its proof or discards its edits. An index can look inside one too, which the compiler doesn't limit. The only one that does takes just a note's size.

## Where the proofs stop
- They're about the server, and end at the value that a call returns. They trust Stet's store and its sign-in, and go by the server's clock.
- For a removal and a note's readers, they go by the name and the address that the page sends, and trust Stet's library to compare names. Someone whom she gives both the name and the address of an earlier editor counts as that editor.
- They say nothing of a call that panics, or that the store has no room for. Neither saves anything.
- They cover this release's changes. That her notes and history are in her name, and that each confirmation counts, is also checked on the older rows when a new release starts. What's said above about an open note's title and text, and about her report, relies on that.
- That older notes only name addresses on her list isn't checked at a start, though every release has kept to it. That a new address gains no other note relies on that.
- An earlier release could lose a silence if the server's clock was set back during it. Such a silence isn't restored, so its readings wouldn't be listed.

## What's only tested
- Every screen, including the preview, and that the page says truly which check-in a screen dates from, and which editor she picked. The countdown and its "Missed check-in" go by the page's copy of the server's clock.
- That she can get to every reading in the table's pages, and that a reader sees a note's lines in the order that her form showed. test/line_order.sh tests that order, in Chromium alone.
- That an entry is saved with its text and its author's name, that an editor's count of entries lasts through their leaving and starts again at a check-in, that the log has the confirmations, and that the contact shown is the newest that stands.
- That nothing else gives away a sealed note's title, or any note's or entry's text, that strangers see nothing of hers, and that editors can't see who read what.
- That the limit on notes is an eighth of the memory, and what a note counts for.
- That a valid note, edit, deletion, invitation or change of address is accepted, that an invitation reaches the desk, and the limits on all of those.
- The order of each list, that a report is about her latest silence unless she picks another, a silence's timeline, and the count of notes read on her check-in screen.
- Who is emailed and when, including through crashes and a mail outage, and after a change of address. That takes in making the check above and checking the words again just before the relay has the whole email, and sending a dropped one once it's true again.
- Reading NEWSROOM, matching an address against it, and that joining asks who may join. The answer is proved to be yes just for a listed address, or one with an unanswered invitation.
- That a false alarm is noticed once the clock is put right. Undoing one is proved to clear its confirmations and contacts, and to start reminders afresh.
- What lost replies, old tabs, races and restarts do.
- That the limit on notes leaves enough of 128 MB for a silence to play out and end. slow/full_server.sh tests that, and `stet test` doesn't run it.
- That checking in, removing an editor, accepting, confirming, withdrawing and reading can draw on a full server's reserve, and that entries can't. slow/reserve.sh tests that, and `stet test` doesn't run it either.

## Known limits
### Her notes and her account
- Notes aren't encrypted on the server, so whoever can read its disk or its backups can read them. Deleting a note doesn't erase its text from the disk.
- Whoever has her password, her mailbox or a device that she's signed in on can read her notes and check in as her.
- A reader can copy an open note, and one whose device is offline keeps what's on their screen.

### Who is who
- Editors are told apart by their addresses, so someone whom she invites at two counts twice. She isn't warned even if both lead to one mailbox, as ed@ and ed+desk@ may. Two of their names can still look alike, as with a Latin and a Cyrillic E.
- Emails and an editor's desk give only a correspondent's name, which anyone can take. So "Mara has checked in" may be about another Mara.
- An editor whose address she changes hears nothing of a silence, at either address, until they accept again.

### Mail
- She isn't told when mail isn't getting through. Her screen can say "You're covered" while the relay is down.
- An email can't be called back once the relay has it, so it may be untrue by the time that it's read. If she changes someone's address just as the email about their stepping down is being sent, she may get it twice.

### A full server, and backups
- Unless NEWSROOM is set, strangers can use up the room for notes, so that she can't add one. Only notes have such a limit, so a flood of other calls, such as thousands of staged silences, or some 60 that are full of the longest entries, can still fill the memory. Entries are then refused. Check-ins, removals and editors' other calls draw on a small reserve, which can run out, and only takes a change of about 2 KB.
- On such a server, long note titles can get a confirmation refused for a remark of 100 to 400 bytes. The very longest can stop every confirmation, so that her notes stay sealed.
- With a full disk she can't check in at all, and an open note stays open.
- Restoring a backup undoes all that came after it, and nobody is told. She may be overdue again, with a note open on old confirmations, and later readings are gone from her history.

### A wrong clock
- If the server's clock runs fast, it raises a false alarm, and notes can open. That's undone once the clock has been back before her deadline for five minutes, with the server running. **A shorter setback may go unnoticed.** The confirmations then still count, and nobody is emailed again.
- **A check-in that she makes while that clock is fast keeps its late deadline** once the clock is put right, so nobody is told of a silence until then.
- If anyone acted in a false alarm that has been undone, her check-in screen and her history still say that she has missed her deadline, until she checks in.
- If she rewrites a note after a false alarm and then really misses that deadline, whoever had read it gets the new text with no new reading in her history.
- A fast clock can send her "due within an hour" early, and it may then not come an hour before her real deadline. Nor is a reader emailed again about a note that it opened early in a real silence.
- If she sets her device's clock while the page is open, its countdown and times are out by as much, for up to five minutes, or longer offline. It can say "On time" when she's overdue.

### A small screen
- The button "I can't reach" runs off the edge of a phone if her name is very long, though it can still be pressed.

## Where things are
- src/ is the server. Start with state.stet, which has the data and the rules for every change, then watch.stet for check-ins and confirmations, access.stet for who sees what, reading.stet, and search.stet for the log.
- src/alerts.stet decides who is emailed, with reminders.stet for reminders. alert_mail.stet sends what's still true, and false_alarms.stet undoes what a fast clock began. site_settings.stet has the room for notes, and roster.stet reads NEWSROOM.
- src/brief.stet defines words such as "open" and "overdue" for the claims, apart from the code. validity.stet has what's true of all the rows, and privacy.stet proves that notes stay secret. proofs/ has the proofs that took a long search.
- share/terms.stet says when a note opens, for both the server and the preview.
- site/ is the page, which starts in site/src/app.stet.

The page uses Stet's look, icons, avatars, dialog, toasts, relative times, MultiSelect and data table. It leaves out widgets/tabs, since each silence in the history is a link with its own address, and widgets/menus, since no row has more than three actions, and a menu would hide them behind another press. The search log isn't a table, and is drawn as her timeline is.

## Putting it online
Stet's pages are experimental, and `stet doc KNOWN.pages` lists their known bugs.

For a hosting service, run `stet release --verify --target x86_64-linux-gnu` and then `stet deploy docker`, which adds a Dockerfile and out/backup. Ship everything in out/, and give it these settings. `stet doc DEPLOY BACKUPS` has the rest.
- HOST=0.0.0.0 serves other machines, and PORT is 8080 by default. HOSTS lists the names that people call it by, separated by commas, such as notes.example.com or a router's nas.lan or nas.fritz.box. The server refuses any other, apart from an address or a local name such as localhost.
- STET_BEHIND_PROXY=https says that a proxy in front of it handles TLS. With no proxy, as on a local network, set it to `none`. Passwords and cookies then travel unencrypted.
- DATA is the folder that it saves in, which has to be on a disk that lasts. After the first start, set DATA_THERE=1, so that it won't start empty if that disk is missing. Back it up with `out/backup --from FOLDER --to NEW_FOLDER`, and never with cp.
- STET_MEMORY is its memory limit, which is otherwise the container's or the machine's. Give it 128M or more. **Everyone's notes together may take an eighth of that,** where each counts as the bytes of its title and text, plus 4,000. So 128M holds 381 of the longest notes, or about 3,300 of 1,000 bytes. Past that, new and longer notes are refused, with the reason, and everything else still works. No note is removed to meet the limit, so give a server that's already past it more memory.
- NEWSROOM restricts joining to some addresses and whole domains, separated by commas, as in `paper.example, kim@example.com`. Case and surrounding spaces are ignored, and a domain doesn't include its subdomains. Someone with an unanswered invitation can join too, but only those who are listed can add notes or send invitations. If it's unset or empty, everyone counts as listed. If any entry is malformed, the server still starts, lists nobody and logs why.
- SMTP is the mail relay's HOST:PORT, and SMTP_LOGIN is user:password@HOST if it needs a login. MAIL_FROM is the sender's address, and SITE_URL is where a mail's links lead. If one of those is missing or invalid, the server still starts, so that she can check in. But nobody can join, and **nobody is told of a missed check-in** until it's mended. The log and her check-in screen say so, and /healthz doesn't. They can't tell that a well-formed setting names the wrong relay or password. SMTP=log prints each mail instead.
