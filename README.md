# Missed Check-In

A correspondent writes notes, such as her itinerary and her contacts, that her editors can read only if she goes silent. She sets a deadline at every check-in. If she misses one, her editors are emailed, and each note opens to its readers once its delay has passed and enough editors have confirmed that they can't reach her. Her next check-in closes them all, and she sees who read what. She can preview a silence beforehand. NOTES.md has the rules.

    stet run --watch    # serves it at http://127.0.0.1:8081, and prints the emails
    stet prove
    stet test --scripts

These need Node 22.15 or later, and the scripts need curl. To try a silence, create an account, invite a second address, and join with that in a private window. Write a note with no delay and one confirmation, and check in with "Pick a time" a minute or two ahead.

## What's proved
These hold for every mutation and job, including any that's added later. The proofs trust Stet's store and its sign-in.
- Only she can check in. A check-in sets a deadline in the future, and clears the confirmations.
- Only she invites and removes her editors, and nobody becomes one without accepting.
- An editor confirms only for themselves, and only while she's overdue. Their confirmation goes if they leave.
- Only she can add, change or delete her notes.
- Nothing in her history is ever changed or removed.

These hold for the calls that check in, confirm and read.
- An editor is sent a note's text exactly when its delay has passed, enough different editors have confirmed, it names them, and their reading is on record. Asking to read such a note puts it on record.
- After a check-in every note is closed, and time alone can't open one.
- A confirmation or a check-in that was made for an earlier check-in is refused. That the page says which one it was showing is only tested.

The compiler also checks that just three functions, all in src/access.stet, can look inside a saved note, and that the code which sends alerts uses none of them.

## What's only tested
- That no other call gives away a sealed note's title, or any note's text, and that strangers see nothing of hers.
- That the text, titles and names shown are the right ones, and that her history lists every reading that's on record.
- Who is emailed and when, including through crashes and a mail outage.
- Every screen, including the countdown and the preview, and what lost replies, old tabs, races and restarts do.

## What it doesn't protect against
- Notes aren't encrypted on the server, so whoever can read its disk or its backups can read them.
- Whoever has her password, her mailbox or a device that she's signed in on can read her notes and check in as her.
- A reader can copy an open note, and one whose device is offline keeps what's on their screen.
- Editors are told apart by their addresses, so someone whom she invites at two counts twice.

## Where things are
- src/ is the server. Start with state.stet, which has the data and the rules for every change, then watch.stet for check-ins and confirmations, access.stet for who sees what, and reading.stet.
- share/terms.stet says when a note opens, for both the server and the preview.
- site/ is the page, which starts in site/src/app.stet.

The page uses Stet's look, icons, avatars, dialog, toasts, relative times, MultiSelect and data table. It leaves out widgets/tabs, since each silence in the history is a link with its own address, and widgets/menus, since no row has more than two actions.

## Putting it online
Stet's pages are experimental, and `stet doc KNOWN.pages` lists their known bugs.

For a hosting service, run `stet release --verify --target x86_64-linux-gnu` and then `stet deploy docker`, which adds a Dockerfile and out/backup. Ship everything in out/, and give it these settings. `stet doc DEPLOY BACKUPS` has the rest.
- HOST=0.0.0.0 serves other machines, and PORT is 8080 by default. HOSTS lists the names that people call it by, separated by commas, such as notes.example.com or a router's nas.lan or nas.fritz.box. The server refuses any other, apart from an address or a local name such as localhost.
- STET_BEHIND_PROXY=https says that a proxy in front of it handles TLS. With no proxy, as on a local network, set it to `none`. Passwords and cookies then travel unencrypted.
- DATA is the folder that it saves in, which has to be on a disk that lasts. After the first start, set DATA_THERE=1, so that it won't start empty if that disk is missing. Back it up with `out/backup --from FOLDER --to NEW_FOLDER`, and never with cp.
- SMTP is the mail relay's HOST:PORT, and SMTP_LOGIN is user:password@HOST if it needs a login. MAIL_FROM is the sender's address, and SITE_URL is where a mail's links lead. Without SMTP the server starts, but nobody can join. SMTP=log prints each mail instead.
