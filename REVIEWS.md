# Reviews

## 2027-01-09, at bdf4d8e

I found three bugs, all in text that people type. I found no wrong score, lost line or change by the wrong person.

### Bugs, worst first
Each was seen on the built server, through the page's own forms in Chromium.

**1. A line can be signed with a blank name, and a wall stripped with a blank reason.**
- Input: Ann changes her name to the one character U+FFFC, which stands in for a picture in copied text, and records all of course 1. Or Ida gives that character as a strip's reason.
- Right answer: both are refused. NOTES.md says that a name or a reason "is refused if none of it shows", and rules 5 and 7 ask for a reason and a name.
- What it did: both were saved. Ann's three lines show a date and no name, and each part says just "by". The stamp has an empty line for its reason, and can't be reworded. A crew can be given that name too, and is then nameless on the board.

**2. A name in Arabic or Hebrew breaks up the date after it.**
- Input: Bo changes his name to محمد, records a course on 9 January and flags it. Someone reads the sheet on a phone set to British English.
- Right answer: his name, and then "9 Jan 2027, 02:35" in one piece. NOTES.md says that every date is in the reader's own format.
- What it did: the day moved to the other side of the name. From left to right, the signature reads "9 [name] Jan 2027, 02:35", and the flag "Flagged by 9 ,[name] Jan 2027, 02:35".
- A Latin name does it too if it ends in the hidden direction mark U+200F, which is accepted. Ed's flag then reads "Flagged by Ed9 , Jan 2027, 02:35".

**3. Two crews on the board can have names that look the same.**
- Input: with Gate on the board, Ida adds a crew called "Gate" followed by U+FFFC, or by U+2800, the empty Braille cell.
- Right answer: it's refused, as "Gate" followed by U+200B is. NOTES.md says that two crews can't have the same name, "whatever its capitals, extra spaces or invisible characters".
- What it did: both were added, and the board showed three crews called "Gate".

### For the owner to decide
- **A trainee can sign in someone else's name for good.** NOTES.md lets two people share a name. Ann renamed herself "Instructor", the instructor's own name, and her lines then read just "Instructor". The note "(now Ann)" only comes if she changes it back, and until then the sheet doesn't tell the two apart.
- **A part's last course doesn't say "It counts once".** If Bo records it while Ann is being asked about it, her question goes, with "This page changed before you could answer". It's counted once, but she's only told so for other courses, and for a whole course.
- **A crew with about 80 open flags has its row on the printed board cut in two,** since the row is taller than a page. With 70 it's whole, and no flag is lost either way.

### What I tried, and found right
- Whole courses: six requests at once for each of 30 courses, a repeated request, another person's request key, courses out of range, and requests from another crew, the instructor, an outsider and a visitor.
- Killing the server 25 times during a run of whole courses. No course was half saved, and no confirmed one was lost. A sheet of 4,393 lines then came back in 18 ms.
- A question left open across a strip, a lowered plan, a move to another crew, a disabled account, the Back button and a lost connection. A double tap doesn't answer it.
- The strip and correction dialogs while the wall rose, or another instructor lowered it. A board left open while the server was down warned of that, and caught up.
- Printing with a question, a refusal or a notice on the screen, and in dark mode. A phone 360 pixels wide.
- Inviting an address that has an account, withdrawing an accepted invitation, two instructors demoting each other at once, and restarting with ADMIN_EMAIL set to a trainee's address, an invited one and a new one.

I used only Chromium, and no screen reader.
