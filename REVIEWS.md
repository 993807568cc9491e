# Reviews

## 2027-01-08, at 7314d46
Each case starts as the ticket's do. Ed, Flo and Gus are Mara's editors, and Hal is invited at hal@exmaple.com. Her deadline is 10:00. Route has no delay, needs one confirmation, and names Flo and Hal. Bank names only Ed.

### Bugs, worst first
**1. "Remove Hal" on a screen that's behind leaves Hal, or removes someone else.** The last session's closing note mentioned this, and it's still so.
- **Input:** her laptop shows her editors, and loses its connection. On her phone she changes Hal's address to hal@example.com, and he accepts. On the laptop she presses Remove beside Hal and agrees, and the connection returns five seconds later.
- **Right:** Hal is removed, or she's told that he wasn't. The dialog says that he'll be taken off every note, and a change of address from that screen would be refused with the reason.
- **Seen:** the call succeeds, with no message, and Hal stays on her list. Ed confirms after her deadline, and Hal reads Route.
- **Worse:** on her phone she also moves Ed to Hal's old address, as she would if she had mixed two up. "Remove Hal?" then removes **Ed**, with no message, and Bank is left with no reader. Inviting him back wouldn't put him back on any note.

**2. A note's form that was open during a change of address saves the note for the wrong editor.** It needs the old address to have gone to someone else on her list.
- **Input:** she starts a note, Sources, and picks Hal as its only reader. That screen loses its connection. On another she changes Hal's address to hal@example.com, and Ed's to Hal's old one. The form still says "It opens to Hal". She presses "Save and seal", and the connection returns.
- **Right:** it's saved for Hal, or refused. NOTES.md says that such a form "can't save the old address, and doesn't take them off the note unless she does".
- **Seen:** Sources is saved "For Ed", with no message. With a good connection the form swaps Hal for Ed by itself, with no notice, and saves the same.
- **On an edit:** she has added Gus in Route's form before those two changes. She saves, picks "Keep mine" and saves again. Route is then for Ed, Flo and Gus, and no longer for Hal.

**3. She's emailed "Your editors are being told" when nobody is.**
- **Input:** Ed is her only editor. She checks in for an hour, and changes his address. He hasn't accepted again by the time that she misses her deadline.
- **Right:** her email doesn't say that anyone is being told. NOTES.md says that an untrue email isn't sent, and she might rely on this one for help.
- **Seen:** the only email in the next two hours is hers: "You've missed your check-in. Your editors are being told."

**4. After a false alarm has been undone, her screens still say that she has missed her deadline.**
- **Input:** the server's clock jumps to 10:10, Ed confirms, and the clock is put back an hour. Six minutes later she opens her check-in screen.
- **Right:** NOTES.md says that she's on time again, so nothing says that she's overdue now.
- **Seen:** "You've missed your deadline, and your editors have read no notes so far" is just above "On time. Due in 43 minutes". Her history says "Overdue so far: less than a minute".

### For the owner to decide
I saw each of these. They look deliberate, and all but the first are in README.md or NOTES.md, but they could hurt someone.
- **Should inviting a new name at a declined address hand over the old editor's notes?** Ed steps down, and she invites "Ivy" at his address, as she might with a desk's shared mailbox. Ed vanishes from her list, and Bank is "For Ivy", with no warning. A change of address to the same mailbox would be refused.
- **Should she be told that mail isn't getting through?** After three hours with the relay down, her check-in screen says "You're covered". It only looks at whether the settings are well formed.
- **Should a note that she rewrites after a false alarm get a new reading?** Flo reads Route in a false alarm. Mara then rewrites it, and really misses the same deadline. Flo is sent the new text on the strength of the old reading, so her history can't show that Flo saw it.
- **Should an editor who had accepted have to accept again?** That's the open question in NOTES.md. She moved Flo, and went silent before Flo had accepted. In the next 25 hours neither of Flo's addresses heard of it, though Flo was Route's only reader.
- **Should even a short setback of the clock undo a false alarm?** With the clock back before her deadline for under a minute, Ed's confirmation stood. Route reopened at the real deadline, and nobody was emailed again.
- **Is it acceptable that she can't check in when the disk is full?** Her check-in is refused for lack of room, so nothing closes an open note.
- **Is it acceptable that notes aren't encrypted?** A note's text can be read in the data folder.

An offline reader also keeps a note after her check-in, which the owner has already accepted.

### Tried, and found right
- **The built server, with an SMTP relay of my own:** names with odd Unicode, odd addresses, look-alike addresses at joining, and nine sets of mail settings. Addresses that the relay refused (421, 450, 452, 550) or was slow over held up no other alert.
- **Twelve editors and 50 of the longest notes:** an upgrade from 2fca32d in mid-silence, racing confirmations, readings and check-ins, a kill and restart, and calls by a stranger and a visitor.
- **A full server at 128 MB:** signing in, deleting a note, stepping down, and a check-in with the longest message. She could still check in after strangers had made thousands of check-ins from the reserve.
- **The page:** a check-in pressed again hours after its reply was lost, deadlines at a change of daylight saving time, bad delays, a note deleted while she edits it, Back and a hidden tab after her check-in, and the link to the search log on a phone.

## 2027-01-08, second review, at 2f4d993
This looked where the first didn't, and mostly at what the screens show in a real browser. The code hasn't changed since, so the four bugs above are still open. Ed and Flo are Mara's editors.

### Bugs, worst first
**1. If a note begins with an Arabic name, its reader sees its phone numbers and coordinates in the wrong order.**
- **Input:** she writes a note for Flo, in English but for its first word. That's her driver's name, أحمد, followed by "is my driver. Call him first:". Later lines have just what's in the table's first column. She goes silent, and Flo reads it in Chromium.
- **Right:** Flo sees what Mara saw in the form, where every line is in the order that she typed. These are the numbers that an editor would ring, and nothing shows Mara that they'll look different.
- **Seen:** the whole note is laid out from right to left, with no warning. The saved text is right.

| She types and sees | Flo sees |
|-|-|
| `+963 944 123 456` | `456 123 944 963+` |
| `011 221 4650` | `4650 221 011` |
| `33.5138, 36.2765` | `36.2765 ,33.5138` |
| `12 Baghdad Street, flat 4` | `Baghdad Street, flat 4 12` |

**2. "Who read what" can leave readings out, with no sign that there are more.**
- **Input:** she has had two silences, with 15 readings in the first and 30 in the latest. In History she sets "Rows per page" to 10, and then presses the first silence.
- **Right:** all 15 are listed, or there's a way to the rest. NOTES.md says that this list is never cut short.
- **Seen:** it has 10 rows, and no count of rows, page buttons or "Rows per page". If she had gone to page 2 before pressing, it has only 5.

**3. On a full server, long titles can stop every confirmation, even one with no remark.** It needs a server that has been flooded.
- **Input:** the story in slow/reserve.sh, but each of her notes has a title of 80 four-byte characters, such as 𐍈. Ed and Flo each confirm, with shorter and shorter remarks, and then with none.
- **Right:** they count. NOTES.md says that confirming can draw on the reserve, that it's a remark of over some 700 bytes that's refused, and that a shorter one works.
- **Seen:** all 14 tries get "This site has no room to save that", and her notes stay sealed.
- **With likelier titles,** short remarks are refused too. With titles of 60 ASCII letters, a remark of 400 bytes was refused. With just three notes, titles of 80 Hindi letters and a Hindi name for Ed, one of 100 bytes was. That one worked when the titles were "Route".

**4. If she sets her device's clock by hand while the page is open, the countdown is out by as much.**
- **Input:** her check-in screen is open, and she's due in three minutes. She lands, and sets her device's clock back three hours. I did that by shifting the page's `Date` in Chromium.
- **Right:** it still shows the minutes that she has left. A device whose clock was already wrong when the page loaded gets the right countdown.
- **Seen:** "On time. Due in 3 hours 3 minutes". Her deadline passes and her editors are emailed, and it says "On time. Due in 3 hours" under "You've missed your deadline". It comes right within five minutes, but stayed wrong in a tab that was offline. Meanwhile, changing screens or checking in doesn't mend it, and "Your next deadline will be" is three hours early.

**5. After the server's clock has run fast, she can get no email an hour before her deadline.**
- **Input:** at 9:00 she checks in for 12 hours. The server's clock jumps to 20:10, and is put right a minute later.
- **Right:** she's emailed at 20:00, as NOTES.md says. She is if the clock jumps further, to 22:00.
- **Seen:** "Your check-in is due within an hour" comes at once, twelve hours early. Her next email is "You've missed your check-in".

### For the owner to decide
I saw each of these, and each could hurt someone.
- **Should a check-in that she makes while the server's clock is fast keep its late deadline?** The clock ran three days fast, and she answered the false alarm by checking in for 4 hours. It was then put right. She was silent for the next 48 hours, nobody was emailed, and Ed's desk said "On time". README.md only warns that a fast clock raises a false alarm.
- **Should editors be able to tell two correspondents with one name apart?** Ed watches over two people called Mara, and both are overdue. One returns, and he's emailed "Mara has checked in. Every note is sealed again." Only the id in its link says which. His desk has two tiles called Mara, with no address. Anyone can join under her name, though their invitation does show its address.
- **Should a reader hear again of a note that a fast clock opened early in a real silence?** Route has a delay of 6 hours, and Ed had confirmed. The clock jumped 7 hours for a minute, and Flo was emailed. She got only the usual reminders when it really opened, six hours later.
- **Should anyone be told after a backup is restored?** I restored a copy from mid-silence after she had checked in. She was overdue again, and the note was open to Ed on his old confirmation. His reading was gone from her history, and nobody was emailed.
- **Should deleting a note erase it from the disk?** Its text was still in the data folder after she had deleted it and the server had stopped.
- **Should she be warned when two addresses look like one mailbox?** With ed@example.com and ed+desk@example.com both on her list, Ed alone opened and read a note that needs two confirmations. README.md names this gap.

### Tried, and found right
- **The built server in Chromium:** a change of time zone while the page is open, markup and odd characters in a note, and a session that ends while she types. A password reset takes an open note off its reader's screen, and Back after a sign-out doesn't bring one back.
- **Twelve editors, 50 of the longest notes, 600 readings and 480 leads:** each reader got one email about the notes, and the history's pages had every reading. The screens fit a phone, except that "I can't reach" runs off the edge with a name of 35 letters, and can still be pressed.
- **The store:** a second server on the same folder, DATA_THERE with no data, and a log that was cut short. Small cuts were logged and lost no check-in, and a larger one stopped the start.
- **Mail and clocks:** an invitation outlasts 40 hours of a relay that's busy, down or stalled. A restart while a fast clock is put right keeps the log in order, and the real silence alerts everyone.
- **Also:** double presses on confirming, withdrawing and adding a lead, a contact whose reply is lost, and stray commas and separators in NEWSROOM.
