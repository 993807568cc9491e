# Notes

## Open questions
- **Should an editor who accepts after her email about a missed deadline has gone be emailed at once?** The ticket only asks that for one who accepts while it's held up. So the others still wait for the next reminder, even if she was told that nobody is being told, and she gets no second email.

## Rules that always hold
Anyone who has joined can be an editor, and a correspondent too unless NEWSROOM leaves them out. Nobody is in charge: an admin who could disable her account could force her into silence. Times are by the server's clock, and an editor counts once for each address. Restoring a backup undoes all that came after it, even a check-in or a reading. README.md lists the known limits.

| Who | Sees | Does |
|-|-|-|
| A correspondent | All that is hers, and who read what | Checks in, writes notes, invites and removes editors, changes their addresses, previews a silence |
| Someone she has invited | Her name and address | Accepts or declines |
| Her editor | Her latest check-in, her other editors and their confirmations, what each sealed note waits for, the title and readers of each open one, and the search log while she's overdue | Confirms that they can't reach her, withdraws that, adds leads and contacts, steps down |
| An editor whom a note names | Its text too, while it's open | Reads it |
| Anyone else | Nothing | Nothing |

1. No note opens until both its delay has passed and enough different editors have confirmed.
2. Nobody but her reads a note unless it's open, it names them, and they're still her editor.
3. Nobody else reads a note without her being able to see that they did. That record is never changed or removed, and doesn't say which version of the text they saw.
4. Only she can check in, and every check-in sets a deadline in the future.
5. A check-in closes every note and clears the confirmations.
6. A confirmation from a screen that was opened before her latest check-in doesn't count. Nor does a check-in from a screen that hasn't shown that one.
7. An editor confirms only for themselves, only while she's overdue, and counts once. Someone who is no longer her editor doesn't count.
8. Only she chooses her editors, and nobody becomes one without accepting.
9. Only she writes, changes or deletes her notes.
10. No email has a note's title or text in it.
11. With 128 MB or more and room on the disk, neither other people's notes nor NEWSROOM ever stops her checking in, or her editors confirming, withdrawing and reading.
12. When she misses a deadline, she and the editors who have accepted are told as soon as mail gets through, even after a false alarm that was put right for five minutes.
13. Nobody is emailed that a note has opened to them unless one is open to them at that time.
14. Nobody sees an entry in the search log but her and, while she's overdue in that silence, her current editors. No email has its text, and it's never changed or removed.
15. No entry opens a note, moves her deadline or ends anyone else's confirmation.
16. Outages apart, an editor who has done nothing in a silence is reminded at every reminder time in it.
17. After she changes an editor's address, the new one is named on exactly the notes that named the old one, and nothing else about any note is different.
18. Changing an address leaves her other editors and her deadline as they were, and a refused change changes nothing.
19. A reader sees each of a note's lines in the order that her form showed it.
20. Nobody is removed, or becomes a note's reader, in place of the editor that she picked.
21. Nobody takes over another editor's place on her list, or their notes, by being invited at their address.
22. She's never emailed that her editors are being told when none of them has accepted.
23. She can get to every reading of every silence.

## Other rules
- She's overdue from the instant of her deadline, by the server's clock. A note's delay counts from that deadline, and can be from nothing to 30 days.
- She can't stop the clock. Every check-in sets a deadline, which can be up to a year away. One that was set while the server's clock ran fast stays late when that's put right.
- Both a confirmation and a check-in are refused from an old screen. An editor has to reload a screen that they opened before her latest check-in. Her own only has to have caught up, so that nothing holds up a check-in.
- While a mail setting is missing or malformed, her check-in screen warns that nobody would be told of a missed check-in, and doesn't say that she's covered. She can still check in. It gives no warning of a relay that's down or refuses the mail.
- The check-in form offers the wait of her latest check-in, from whichever screen, until she picks another.
- If the reply to an edit is lost, she's told that it was saved, and to reload.
- A note needs at least one reader and one confirmation. Any of her editors can confirm, whether or not the note names them.
- While she's overdue she can't add or edit a note, since it might open at once. She can still delete one, or remove an editor.
- All her editors see an open note's title and readers, so that they know whom to ask. The form tells her so.
- A note's text is laid out from left to right, in her form and for its readers, whatever script it's in. So a line with no right-to-left letters always reads as she typed it, and a line in Arabic or Hebrew starts at the left margin.
- A reader who is offline keeps what's on their screen, even after her check-in.
- If a confirmation is withdrawn, or its editor leaves, a note that needed it closes again.
- She can have 12 editors and 50 notes, and send 30 invitations a day. No two of her editors can have the same name, ignoring case and spacing.
- An invitation to an address that's on her list under another name is refused, ignoring case and spacing. The refusal says whose it is, and that she can remove them first. It sends nothing, and isn't one of her 30.
- She can only invite an address that's written in ASCII, and NEWSROOM can only list those.
- Once NEWSROOM is set, only a listed address or one with an unanswered invitation can join. Others are refused only after giving their mailed code, so nobody can find out who is invited.
- Someone who isn't listed can't add notes or send invitations, and is told why. They can do everything else.
- She can name a reader who hasn't accepted yet. She's warned about any note that couldn't open with the editors who have.
- Removing an editor takes them off every note. One who declines or steps down stays named, and is a reader again if she invites them back and they accept.
- The history has the first time that each reader read each note in a silence, with their address beside her name for them. It counts readers by address.
- If the server's clock is set back to before a deadline that she missed, she's on time again and her notes close. The silence stays in her history if anyone had confirmed, added an entry or read anything, and her screens then say that she has missed her deadline until she checks in.
- Within five minutes of that, if the clock is still before her deadline, the confirmations are cleared and no contact stands. If she then misses the deadline, everyone is emailed afresh, about opened notes too, and her email an hour before it comes again. If she checks in instead, her editors are told so.
- A false alarm and a real miss of the same deadline are one silence, also for the search log, an editor's limits and first readings. Its timeline shows when confirmations were cleared, and keeps the order in which things happened.
- An editor can confirm up to 15 times in one silence, and can always withdraw.
- History has no limit. A silence's timeline has every entry in its place, and is never cut short. The list of who read what comes in pages, and shows their buttons whenever there's more than one.
- On a full server, checking in, removing an editor, accepting, confirming, withdrawing and reading can draw on a reserve. Entries can't, even a contact that would withdraw a confirmation. The reserve only takes a change of about 2 KB, which for a confirmation includes its remark and the titles of up to three notes that it opens. So a long remark is refused then, and with long titles even a confirmation that has none can be.
- She's emailed an hour before a deadline that she set over two hours ahead, and again if she misses it. Her editors are emailed when she misses it, when a note first opens to them in that silence, and when she returns. If a fast clock sends the email about the hour or the note early, it only comes again when a false alarm is undone.
- Her one email about a missed deadline goes by who has accepted when it's sent. If nobody has, it says that nobody is being told, and why. Anyone who accepts while it's held up is alerted too. Someone who accepts after it has gone sees on their desk that she's overdue, and gets just the later emails.
- An email that's untrue when it can be sent isn't sent. Whoever was never sent it gets it if it becomes true again in that silence. That goes for each note, so a reader who was emailed while one of two new notes was closed hears again when that one reopens.
- She's emailed once when an editor who had accepted steps down. That email links to her editors, doesn't say who left, and is untrue once they've accepted again, even at a new address.
- An email that can't be sent is tried for as long as it's true, apart from an invitation, which is tried for about two days.

### Changing an editor's address
- She can change the address of anyone on her list. They keep her name for them, their place among her twelve, and their place on every note.
- The old address then sees nothing of hers, and gets no more of her emails, even held-up ones. Her history keeps the address that each reading was made with.
- The new address is invited, whatever the old one had answered. That counts toward her 30 a day, and is subject to NEWSROOM. So an editor who had accepted has to accept again. Until then they aren't alerted and can't confirm or read, and the form warns her of that.
- The new address is checked as it is for an invitation, ignoring case. It can't be someone else's on her list, even one who declined.
- A change is refused while she's overdue, or if that editor is no longer on her list at the old address, even if someone else now is. Each refusal says why.
- Otherwise, giving the address that they already have changes nothing and sends nothing, and she's told so. That needs neither a spare invitation nor NEWSROOM.
- A removal is refused, with the reason, unless that editor is still on her list at the address that her screen showed. So is saving a note, unless each reader that she picked is. An editor is known by that address and their name, ignoring case and spacing.
- A note's form that she opened before the change keeps what she typed, and doesn't take them off the note unless she does. If she has picked its readers, it shows that one with their old address, and she has to take them off and pick them again.
- Nothing that the old address did in a false alarm passes to the new one, since it may be someone else's. Its confirmation and contact end, and the new one has its own limits.
- On a full server, a change can't draw on the reserve.

### The search log
- While she's overdue, her page has a log, newest first. Each silence starts an empty one, and her check-in closes it to editors.
- A link beside the button that confirms leads to the log's form.
- An entry is a lead or a contact ("I've heard from her"). It has 1 to 500 characters, isn't blank, and shows its time and her name for its author. The form warns that she and all her editors will see it.
- Each editor can add 40 leads and 10 contacts in a silence, even if they leave and return. Like a confirmation, an entry is refused from an old screen, or while she's on time.
- The log also shows when each confirmation was made, with its remark, and when it ended. It shows nothing of which notes opened or who read them.
- Entries stay when their author leaves, and an editor who accepts midway sees them all.
- A contact withdraws its author's own confirmation in the same step. Others can still confirm.
- A contact stands until its author confirms, adds another or leaves, she checks in, or a false alarm is undone. The newest that stands is shown above the button that confirms, and each editor's desk says who made it and when.
- Those who are then her other editors are emailed once about a contact, with neither its text nor its author. That email is untrue once the contact no longer stands.

### Reminders
- They fall due 1, 3, 6, 12 and 24 hours after her deadline, and then every 24 hours, the last at 30 days. Each editor is then emailed that she's still overdue, and she isn't.
- An editor is skipped if their confirmation is standing, or if they've added an entry or withdrawn since the previous reminder time, or for the first, since the deadline.
- A reminder says so if, when it's sent, a note is waiting only for confirmations. That's any sealed note whose delay has passed, whomever it names.
- A held-up reminder is dropped for good once its editor confirms, adds an entry or leaves, or she checks in.
- After an outage of the server or the relay, an editor gets one reminder at most for those that were missed, and none if their first alert was held up too.
- After a false alarm, reminders start afresh. If the clock is set back while she stays overdue, the reminder times that it passes again fall due again.
- A silence that began under a release without reminders gets them from its next reminder time.
