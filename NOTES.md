# Notes

There are no open questions about the spec.

## Rules that always hold
Anyone who has joined can be an editor, and a correspondent too unless NEWSROOM leaves them out. Nobody is in charge, since an admin who could disable her account could force her into silence. Times are by the server's clock, and an editor counts once for each address. README.md lists the known limits of these rules.

| Who | Sees | Does |
|-|-|-|
| A correspondent | All that is hers, and who read what | Checks in, writes notes, invites and removes editors, changes their addresses, previews a silence |
| Someone she has invited | Her name and address | Accepts or declines |
| Her editor | Her latest check-in, her other editors and their confirmations, what each sealed note waits for, the title and readers of each open one, and the search log while she's overdue | Confirms that they can't reach her, withdraws that, adds leads and contacts, steps down |
| An editor whom a note names | Its text too, while it's open | Reads it |
| Anyone else | Nothing | Nothing |

1. No note opens until both its delay has passed and enough different editors have confirmed.
2. Nobody but her reads a note unless it's open, it names them, and they're still her editor.
3. Nobody else reads a note without her being able to see that they did, in any silence. That record is never changed or removed, and doesn't say which version of the text they saw.
4. Only she writes, changes or deletes her notes, and a reader sees each line in the order that her form showed it.
5. Only she can check in. Every check-in sets a deadline in the future, closes every note and clears the confirmations.
6. A confirmation from a screen that was opened before her latest check-in doesn't count. Nor does a check-in from a screen that hasn't shown that one.
7. An editor confirms only for themselves, only while she's overdue, and counts once. Someone who is no longer her editor doesn't count.
8. Only she chooses her editors, and nobody becomes one without accepting.
9. Nobody is removed, or becomes a note's reader, in place of the editor that she picked. Nor does anyone take over another editor's place or notes by being invited at their address.
10. After she changes an editor's address, the new one is named on exactly the notes that named the old one. Nothing else about a note, her other editors or her deadline is different, and a refused change changes nothing.
11. Nobody sees an entry in the search log but her and, while she's overdue in that silence, her current editors. It's never changed or removed.
12. No entry opens a note, moves her deadline or ends anyone else's confirmation.
13. When she misses a deadline, she and the editors who have accepted are told as soon as mail gets through, even after a false alarm that was put right for five minutes. She's never emailed that her editors are being told when none of them has accepted.
14. Outages apart, an editor who has done nothing in a silence is reminded at every reminder time in it.
15. Nobody is emailed that a note has opened to them unless one is open to them at that time.
16. No email has a note's title or text in it, or an entry's text.
17. With 128 MB or more and room on the disk, neither other people's notes nor NEWSROOM ever stops her checking in, or her editors confirming, withdrawing and reading.

## Other rules
These are the ones that neither SPEC.md nor README.md gives.

### Checking in and confirming
- She's overdue from the instant of her deadline. She can't stop the clock, since every check-in sets another.
- The check-in form offers the wait of her latest check-in, from whichever screen, until she picks another.
- After a check-in, her other screens only have to catch up, so that nothing holds up the next. An editor has to reload theirs to confirm or add an entry.
- Any of her editors can confirm, whether or not a note names them. They can always withdraw, and if they do, or leave, a note that needed their confirmation closes again.

### Her notes
- She can have 50 notes. Each needs at least one reader and one confirmation, and its delay, from nothing to 30 days, counts from her deadline.
- She can name a reader who hasn't accepted yet. She's warned about any note that couldn't open with the editors who have, and isn't told that she's covered then, or while a mail setting is missing or malformed.
- The form tells her that all her editors see an open note's title. They see its readers too, so that they know whom to ask.
- She can't add or edit a note while she's overdue, since it might open at once. She can still delete one, or remove an editor.
- If the reply to an edit is lost, she's told that it was saved, and to reload.
- A note's text is laid out from left to right, whatever script it's in. So a line with no right-to-left letters reads as she typed it, and one in Arabic or Hebrew starts at the left margin.

### Her editors
- She can have 12 editors, and send 30 invitations a day. She can only invite an address that's written in ASCII, and NEWSROOM can only list those.
- Names are compared ignoring case and spacing, and no two of her editors can have the same one.
- An invitation to an address that's on her list under another name is refused, sends nothing and isn't one of her 30. The refusal says whose it is, and that she can remove them first.
- A removal, a note's readers and a change of address are refused, with the reason, unless each editor that she picked is still on her list under that name and at that address. For a change of address alone, the name has to match exactly.
- An editor who declines or steps down stays named on her notes, and is a reader again if she invites them back and they accept.
- Someone whom NEWSROOM keeps from joining is only refused after giving their mailed code, so nobody can find out who is invited. A member whom it doesn't list is told why they can't add a note or invite, and can do everything else.

### Changing an address
- She can change the address of anyone on her list, unless she's overdue. They keep their name and their place among her twelve, and are invited at the new address, whatever they had answered. Until they accept they can't confirm or read, and the form warns her of that.
- A change is checked and counted as an invitation is, ignoring case, and each refusal says why. The new address can't be someone else's on her list, even one who declined. Giving the address that they already have changes and sends nothing, needs neither a spare invitation nor NEWSROOM, and she's told so.
- The old address sees nothing more of hers, and gets no more of her emails, even held-up ones. Nothing that it did in a false alarm passes on: its confirmation and contact end, and the new address has its own limits.
- A note's form that she opened before the change keeps what she typed, and doesn't take them off the note unless she does. If she has picked its readers, it shows that one with their old address, and she has to take them off and pick them again.

### The search log
- Each silence starts an empty log, which is shown newest first. A link beside the button that confirms leads to its form, which warns that she and all her editors will see what's added.
- An entry has 1 to 500 characters, isn't blank, and shows its time and her name for its author. It stays when its author leaves, and still counts toward their limit if they return. An editor who accepts midway sees them all.
- The log also shows when each confirmation was made, with its remark, and when it ended. It shows nothing of which notes opened or who read them.
- A contact stands until its author confirms, adds another or leaves, she checks in, or a false alarm is undone. Others can still confirm meanwhile. The newest that stands is shown above the button that confirms, and each editor's desk says who made it and when.

### Her history
- It has the first time that each reader read each note in a silence, with her name for them and the address that they then had. It counts readers by address.
- It has no limit. A silence's timeline has every entry in its place, and is never cut short. The list of who read what comes in pages, and shows their buttons whenever there's more than one.

### Emails
- She's emailed an hour before a deadline that she set over two hours ahead. Her editors are emailed when a note first opens to them in a silence, and when she returns.
- When she misses a deadline she gets one email, which goes by who has accepted when it's sent. If nobody has, it says that nobody is being told, and why. An editor who accepts while it's held up is alerted too. One who accepts after it has gone sees on their desk that she's overdue, and gets just the later emails.
- When an editor adds a contact, those who are then her other editors are emailed once, without its author's name. That email is untrue once the contact no longer stands.
- She's emailed once when an editor who had accepted steps down. That email links to her editors, doesn't say who left, and is untrue once they've accepted again, even at a new address.
- An email is tried for as long as it's true, or an invitation for about two days. One that's untrue when it can be sent isn't, but goes if it becomes true again in that silence. That's so for each note, so a reader who was emailed while one of two new notes was closed hears again when that one reopens.

### Reminders
- They go to her editors, and not to her. An editor is skipped if their confirmation is standing, or if they've added an entry or withdrawn since the previous reminder time, or for the first, since the deadline.
- A reminder says so if, when it's sent, a note is waiting only for confirmations. That's any sealed note whose delay has passed, whomever it names.
- After an outage of the server or the relay, an editor gets one reminder at most for those that were missed, and none if their first alert was held up too. A held-up reminder is dropped for good once its editor confirms, adds an entry or leaves, or she checks in.
- If the clock is set back while she stays overdue, the reminder times that it passes again fall due again. A silence that began under a release without reminders gets them from its next reminder time.

### A false alarm
- If the server's clock is set back to before a deadline that she missed, she's on time again and her notes close. If it stays there for five minutes, the confirmations are cleared and no contact stands. Her emails and reminders then start afresh, including the one an hour before and those about opened notes. If she checks in instead of missing the deadline, her editors are told so.
- It stays in her history if anyone had confirmed, added an entry or read anything. With a real miss of the same deadline it makes one silence, also for the search log, an editor's limits and first readings. The timeline shows when confirmations were cleared, and keeps the order in which things happened.

### A full server
- Checking in, removing an editor, accepting, confirming, withdrawing and reading can draw on the reserve. A change of address can't, and nor can an entry, even a contact that would withdraw a confirmation. What a confirmation needs of it includes its remark, and the titles of up to three notes that it opens.
