# Missed Check-In

This is a web app for a foreign correspondent who wants her editors to read her itinerary and her contacts only if she goes silent.

She writes notes, and gives each one its readers, a delay, and a number of editors who must confirm that they can't reach her. At every check-in she sets her next deadline. If she misses it, a *silence* begins and her editors are emailed. Each note then opens to its readers once its delay has passed and enough editors have confirmed.

Meanwhile her editors share a search log. An *entry* in it is either a lead or a *contact*, which is an editor's word that they've heard from her. Her next check-in closes every note, and she sees who read what.

## Try a silence
You need Stet, and Node 22.15 or later. Start the server from this folder:

    stet run

It serves http://127.0.0.1:8080, and saves in the folder data/. **It sends no email, but prints each one in this terminal.** The code to join is the first line of its email, as in this one:

    mail: not sent, to "mara@example.com": "Your code to join"
    mail:   3ru3-usfe-uyi8

1. **Join as Mara.** Open that address and press "Create an account". Enter mara@example.com, the name Mara and the password a-password, and press "Join". Copy her code from the terminal, and press "Join" again.
2. **Invite Ed.** Under "Editors", enter Ed and ed@example.com, and press "Invite".
3. **Accept as Ed.** Open the same address in a private window, and join in the same way as ed@example.com, with his own code. Press "Accept" on his desk.
4. **Write a note as Mara.** Under "Notes", press "Write a note". Call it Route, give it some text, and pick Ed under "Readers". Set "Delay in hours" to 0 and "Editors who must confirm" to 1, and press "Save and seal".
5. **Go silent.** Under "Check-in", press "Pick a time", choose one that's two minutes ahead, and press "Check in". When it passes, the terminal shows Ed's email, "Mara has missed a check-in".
6. **Confirm as Ed.** Press "Open" beside Mara on his desk, and then "I can't reach Mara". Route opens, and "Read" shows its text.
7. **Return as Mara.** Press "24 hours" and then "Check in". Ed's screen changes to "This note is sealed", and her "History" shows that he read Route.

Press Ctrl-C to stop the server, and delete data/ to start afresh.

## What's proved
`stet prove` shows that the server keeps these rules, whatever it's sent. A screen is *up to date* if it goes by her latest check-in.

### Checking in
- Only she can check in. It works exactly when her screen is up to date and her deadline is in the next 365 days, and it saves the deadline and the message that she chose.
- A check-in clears the confirmations and closes every note, and time alone can't open one again. She keeps her editors and her notes.

### Her notes
- Only she can add, change or delete her notes. Each is saved as she wrote it, for the editors that she picked, and her list has them all.
- An editor is sent a note's text exactly when its delay has passed, enough different editors have confirmed, it names them, and their reading is on record.
- The page about her has a note's title and readers exactly when it's open. If someone may not know a title or a text, it makes no difference to what they're told when they ask to read that note, or fetch it to edit.
- No new or edited note takes everyone's notes past their limit, or further past it.

### Her editors
- Only she invites and removes her editors, and nobody becomes one without accepting. Nobody takes over another's place or notes by being invited at their address.
- She can remove an editor exactly when they're still on her list as her screen showed them. That ends their confirmation and takes them off every note, and her other editors stay as they were.
- A change of address puts the new one on exactly the notes that named the old one, and leaves her deadline and her other editors alone. It's never made while she's overdue, or to someone other than the editor that she picked.
- Only her editors are sent the page about her, or find her check-ins on their desk. Both say truly how she stands.
- Nobody adds a note or invites an editor unless the setting NEWSROOM lists them. That setting never stops a check-in, a removal or an editor's calls.

### A silence
- An editor can confirm exactly when she's overdue, their screen is up to date, they have no confirmation standing, and they've made fewer than 15 in this silence. While she's overdue, only that editor, their leaving or her check-in ends a confirmation.
- An editor can add an entry exactly when she's overdue and their screen is up to date, up to 40 leads and 10 contacts in a silence. A contact withdraws its author's confirmation. No entry opens a note, moves her deadline, or ends anyone else's confirmation or contact.
- The search log is sent just to her editors, and just while she's overdue. It has every entry that's saved for this silence, and no others.
- Her history lists all her silences, and each one's report has every reading that's on record for it. Nothing there is ever changed or removed, even if the server's clock is set back.

### Emails
- The check before an email is sent passes only if its main news is still true, such as that she's overdue, or that a note is open to its reader. The words of her own email say that her editors are being told exactly when one of them has accepted.
- The reminder times are 1, 3, 6, 12 and 24 hours after her deadline, and then daily until 30 days. Only her editors are picked for a reminder, and never one whose confirmation stands. All the others are, unless they're noted as having just acted or as having an email held up.

The compiler also checks that just five functions, all in src/access.stet, can read a saved note or entry, and that the code which sends emails uses none of them. An index can look inside one too, and the only one that does takes just a note's size.

### Where the proofs stop
- They end at the value that a call returns, and say nothing of a call that panics or that the store has no room for. They go by the server's clock, and trust Stet's store, its sign-in and its way of comparing names.
- They know an editor by the name and the address that the page sends, so someone who is given both of an earlier editor's counts as that editor.
- They cover this release's changes. A new release also checks that older notes and history are in her name, and that each confirmation counts. It doesn't check that older notes only name addresses on her list, though every release has kept to that. Nor does it restore a silence that an earlier one lost when the clock was set back.

## What's only tested
`stet test --scripts` runs the tests. The scripts need curl, and a few tests need Chromium.
- **Every screen** is only tested. That includes the preview, the countdown, the pages of who read what, the order of a note's lines (in Chromium alone), and that the page says truly which check-in it dates from and which editor she picked.
- **Who is emailed, and when,** is only tested, including through crashes and mail outages. So is making the check above just before an email goes, and noting who is excused from a reminder.
- **That nothing else leaks** is only tested. No other reply gives away a sealed title, or a note's or an entry's text. Strangers see nothing of hers, and editors can't see who read what.
- **That valid changes are accepted** is only tested for notes, invitations and changes of address, and so are the limits on those, and the room that a note counts for.
- **The details of the log and her history** are only tested. Those are an entry's text and author, the confirmations in the log, which contact is shown, that an editor's limits outlast their leaving, her timeline, and the order of each list.
- **Reading NEWSROOM,** matching an address against it, and asking it when someone joins are only tested.
- **Noticing a false alarm** once a fast clock is put right is only tested, and so are lost replies, old tabs, races and restarts.
- **That a silence can play out and end on a full server** is tested by slow/full_server.sh and slow/reserve.sh, which `stet test` doesn't run. Each says how to run it.

## Known limits
### Her notes and her account
- Notes aren't encrypted on the server, so whoever can read its disk or its backups can read them. Deleting a note doesn't erase its text from the disk.
- Whoever has her password, her mailbox or a device that she's signed in on can read her notes and check in as her.
- A reader can copy an open note, and one whose device is offline keeps what's on their screen.

### Who is who
- Editors are told apart by their addresses, so someone whom she invites at two counts twice. She isn't warned even if both lead to one mailbox, as ed@ and ed+desk@ may. Two of their names can still look alike, as with a Latin and a Cyrillic E.
- Emails and an editor's desk give only a correspondent's name, which anyone can take. So "Mara has checked in" may be about another Mara.
- An editor whose address she changes hears nothing of a silence, at either address, until they accept again.

### Mail
- She isn't told when mail isn't getting through. Her screen can say "You're covered" while the relay is down.
- An email can't be called back once the relay has it, so it may be untrue by the time that it's read. If she changes someone's address just as the email about their stepping down is being sent, she may get it twice.

### A full server, and backups
- Unless NEWSROOM is set, strangers can use up the room for notes, so that she can't add one. Only notes have such a limit, so a flood of other calls, such as thousands of staged silences, or some 60 that are full of the longest entries, can still fill the memory. Entries are then refused. Check-ins, removals and editors' other calls draw on a small reserve, which can run out, and only takes a change of about 2 KB.
- On such a server, long note titles can get a confirmation refused for a remark of 100 to 400 bytes. The very longest can stop every confirmation, so that her notes stay sealed.
- With a full disk she can't check in at all, and an open note stays open.
- Restoring a backup undoes all that came after it, and nobody is told. She may be overdue again, with a note open on old confirmations, and later readings are gone from her history.

### A wrong clock
- If the server's clock runs fast, it raises a false alarm, and notes can open. That's undone once the clock has been back before her deadline for five minutes, with the server running. **A shorter setback may go unnoticed.** The confirmations then still count, and nobody is emailed again.
- **A check-in that she makes while that clock is fast keeps its late deadline** once the clock is put right, so nobody is told of a silence until then.
- If anyone acted in a false alarm that has been undone, her check-in screen and her history still say that she has missed her deadline, until she checks in.
- If she rewrites a note after a false alarm and then really misses that deadline, whoever had read it gets the new text with no new reading in her history.
- A fast clock can send her "due within an hour" early, and it may then not come an hour before her real deadline. Nor is a reader emailed again about a note that it opened early in a real silence.
- If she sets her device's clock while the page is open, its countdown and times are out by as much, for up to five minutes, or longer offline. It can say "On time" when she's overdue.

### A small screen
- The button "I can't reach" runs off the edge of a phone if her name is very long, though it can still be pressed.

## Putting it online
Stet's pages are experimental.

For a hosting service, run `stet release --verify --target x86_64-linux-gnu` and then `stet deploy docker`, which adds a Dockerfile and out/backup. Ship everything in out/, and give it these settings.
- HOST=0.0.0.0 serves other machines, and PORT is 8080 by default. HOSTS lists the names that people call it by, separated by commas, such as notes.example.com or a router's nas.lan or nas.fritz.box. The server refuses any other, apart from an address or a local name such as localhost.
- STET_BEHIND_PROXY=https says that a proxy in front of it handles TLS. With no proxy, as on a local network, set it to `none`. Passwords and cookies then travel unencrypted.
- DATA is the folder that it saves in, which has to be on a disk that lasts. After the first start, set DATA_THERE=1, so that it won't start empty if that disk is missing. Back it up with `out/backup --from FOLDER --to NEW_FOLDER`, and never with cp.
- STET_MEMORY is its memory limit, which is otherwise the container's or the machine's. Give it 128M or more. **Everyone's notes together may take an eighth of that,** where each counts as the bytes of its title and text, plus 4,000. So 128M holds 381 of the longest notes, or about 3,300 of 1,000 bytes. Past that, new and longer notes are refused, with the reason, and everything else still works. No note is removed to meet the limit, so give a server that's already past it more memory.
- NEWSROOM restricts joining to some addresses and whole domains, separated by commas, as in `paper.example, kim@example.com`. Case and surrounding spaces are ignored, and a domain doesn't include its subdomains. Someone with an unanswered invitation can join too, but only those who are listed can add notes or send invitations. If it's unset or empty, everyone counts as listed. If any entry is malformed, the server still starts, lists nobody and logs why.
- SMTP is the mail relay's HOST:PORT, and SMTP_LOGIN is user:password@HOST if it needs a login. MAIL_FROM is the sender's address, and SITE_URL is where a mail's links lead. If one of those is missing or invalid, the server still starts, so that she can check in. But nobody can join, and **nobody is told of a missed check-in** until it's mended. The log and her check-in screen say so, and /healthz doesn't. They can't tell that a well-formed setting names the wrong relay or password. SMTP=log prints each mail instead.

## Where things are
NOTES.md has the rest of the rules, and AGENTS.md says how to work here.
- src/ is the server. Start with state.stet, which has the saved data and leads to the rules for every change. Then read watch.stet for check-ins and confirmations, and access.stet for who sees what.
- src/alerts.stet schedules the emails, and names the file for each kind. alert_mail.stet sends those that are still true, and false_alarms.stet undoes what a fast clock began.
- src/brief.stet defines words such as "open" and "overdue" for the claims, and proofs/ has the proofs that took a long search.
- share/terms.stet says when a note opens, for both the server and the preview.
- site/ is the page, which starts in site/src/app.stet.

The page uses Stet's look, icons, avatars, dialog, toasts, relative times, MultiSelect and data table. It leaves out widgets/tabs, since each silence in the history is a link with its own address, and widgets/menus, since no row has more than three actions, and a menu would hide them behind another press. The search log isn't a table, and is drawn as her timeline is.
