# Reviews

## 2027-01-08, at 7314d46
Each case starts as the ticket's do. Ed, Flo and Gus are Mara's editors, and Hal is invited at hal@exmaple.com. Her deadline is 10:00. Route has no delay, needs one confirmation, and names Flo and Hal. Bank names only Ed.

### Bugs, worst first
**1. "Remove Hal" on a screen that's behind leaves Hal, or removes someone else.** The last session's closing note mentioned this, and it's still so.
- **Input:** her laptop shows her editors, and loses its connection. On her phone she changes Hal's address to hal@example.com, and he accepts. On the laptop she presses Remove beside Hal and agrees, and the connection returns five seconds later.
- **Right:** Hal is removed, or she's told that he wasn't. The dialog says that he'll be taken off every note, and a change of address from that screen would be refused with the reason.
- **Seen:** the call succeeds, with no message, and Hal stays on her list. Ed confirms after her deadline, and Hal reads Route.
- **Worse:** on her phone she also moves Ed to Hal's old address, as she would if she had mixed two up. "Remove Hal?" then removes **Ed**, with no message, and Bank is left with no reader. Inviting him back wouldn't put him back on any note.

**2. A note's form that was open during a change of address saves the note for the wrong editor.** It needs the old address to have gone to someone else on her list.
- **Input:** she starts a note, Sources, and picks Hal as its only reader. That screen loses its connection. On another she changes Hal's address to hal@example.com, and Ed's to Hal's old one. The form still says "It opens to Hal". She presses "Save and seal", and the connection returns.
- **Right:** it's saved for Hal, or refused. NOTES.md says that such a form "can't save the old address, and doesn't take them off the note unless she does".
- **Seen:** Sources is saved "For Ed", with no message. With a good connection the form swaps Hal for Ed by itself, with no notice, and saves the same.
- **On an edit:** she has added Gus in Route's form before those two changes. She saves, picks "Keep mine" and saves again. Route is then for Ed, Flo and Gus, and no longer for Hal.

**3. She's emailed "Your editors are being told" when nobody is.**
- **Input:** Ed is her only editor. She checks in for an hour, and changes his address. He hasn't accepted again by the time that she misses her deadline.
- **Right:** her email doesn't say that anyone is being told. NOTES.md says that an untrue email isn't sent, and she might rely on this one for help.
- **Seen:** the only email in the next two hours is hers: "You've missed your check-in. Your editors are being told."

**4. After a false alarm has been undone, her screens still say that she has missed her deadline.**
- **Input:** the server's clock jumps to 10:10, Ed confirms, and the clock is put back an hour. Six minutes later she opens her check-in screen.
- **Right:** NOTES.md says that she's on time again, so nothing says that she's overdue now.
- **Seen:** "You've missed your deadline, and your editors have read no notes so far" is just above "On time. Due in 43 minutes". Her history says "Overdue so far: less than a minute".

### For the owner to decide
I saw each of these. They look deliberate, and all but the first are in README.md or NOTES.md, but they could hurt someone.
- **Should inviting a new name at a declined address hand over the old editor's notes?** Ed steps down, and she invites "Ivy" at his address, as she might with a desk's shared mailbox. Ed vanishes from her list, and Bank is "For Ivy", with no warning. A change of address to the same mailbox would be refused.
- **Should she be told that mail isn't getting through?** After three hours with the relay down, her check-in screen says "You're covered". It only looks at whether the settings are well formed.
- **Should a note that she rewrites after a false alarm get a new reading?** Flo reads Route in a false alarm. Mara then rewrites it, and really misses the same deadline. Flo is sent the new text on the strength of the old reading, so her history can't show that Flo saw it.
- **Should an editor who had accepted have to accept again?** That's the open question in NOTES.md. She moved Flo, and went silent before Flo had accepted. In the next 25 hours neither of Flo's addresses heard of it, though Flo was Route's only reader.
- **Should even a short setback of the clock undo a false alarm?** With the clock back before her deadline for under a minute, Ed's confirmation stood. Route reopened at the real deadline, and nobody was emailed again.
- **Is it acceptable that she can't check in when the disk is full?** Her check-in is refused for lack of room, so nothing closes an open note.
- **Is it acceptable that notes aren't encrypted?** A note's text can be read in the data folder.

An offline reader also keeps a note after her check-in, which the owner has already accepted.

### Tried, and found right
- **The built server, with an SMTP relay of my own:** names with odd Unicode, odd addresses, look-alike addresses at joining, and nine sets of mail settings. Addresses that the relay refused (421, 450, 452, 550) or was slow over held up no other alert.
- **Twelve editors and 50 of the longest notes:** an upgrade from 2fca32d in mid-silence, racing confirmations, readings and check-ins, a kill and restart, and calls by a stranger and a visitor.
- **A full server at 128 MB:** signing in, deleting a note, stepping down, and a check-in with the longest message. She could still check in after strangers had made thousands of check-ins from the reserve.
- **The page:** a check-in pressed again hours after its reply was lost, deadlines at a change of daylight saving time, bad delays, a note deleted while she edits it, Back and a hidden tab after her check-in, and the link to the search log on a phone.
