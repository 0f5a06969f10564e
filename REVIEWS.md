# Reviews

## 2027-01-09, at bdf4d8e

I found three bugs, all in text that people type. I found no wrong score, lost line or change by the wrong person.

### Bugs, worst first
Each was seen on the built server, through the page's own forms in Chromium.

**1. A line can be signed with a blank name, and a wall stripped with a blank reason.**
- Input: Ann changes her name to the one character U+FFFC, which stands in for a picture in copied text, and records all of course 1. Or Ida gives that character as a strip's reason.
- Right answer: both are refused. NOTES.md says that a name or a reason "is refused if none of it shows", and rules 5 and 7 ask for a reason and a name.
- What it did: both were saved. Ann's three lines show a date and no name, and each part says just "by". The stamp has an empty line for its reason, and can't be reworded. A crew can be given that name too, and is then nameless on the board.

**2. A name in Arabic or Hebrew breaks up the date after it.**
- Input: Bo changes his name to محمد, records a course on 9 January and flags it. Someone reads the sheet on a phone set to British English.
- Right answer: his name, and then "9 Jan 2027, 02:35" in one piece. NOTES.md says that every date is in the reader's own format.
- What it did: the day moved to the other side of the name. From left to right, the signature reads "9 [name] Jan 2027, 02:35", and the flag "Flagged by 9 ,[name] Jan 2027, 02:35".
- A Latin name does it too if it ends in the hidden direction mark U+200F, which is accepted. Ed's flag then reads "Flagged by Ed9 , Jan 2027, 02:35".

**3. Two crews on the board can have names that look the same.**
- Input: with Gate on the board, Ida adds a crew called "Gate" followed by U+FFFC, or by U+2800, the empty Braille cell.
- Right answer: it's refused, as "Gate" followed by U+200B is. NOTES.md says that two crews can't have the same name, "whatever its capitals, extra spaces or invisible characters".
- What it did: both were added, and the board showed three crews called "Gate".

### For the owner to decide
- **A trainee can sign in someone else's name for good.** NOTES.md lets two people share a name. Ann renamed herself "Instructor", the instructor's own name, and her lines then read just "Instructor". The note "(now Ann)" only comes if she changes it back, and until then the sheet doesn't tell the two apart.
- **A part's last course doesn't say "It counts once".** If Bo records it while Ann is being asked about it, her question goes, with "This page changed before you could answer". It's counted once, but she's only told so for other courses, and for a whole course.
- **A crew with about 80 open flags has its row on the printed board cut in two,** since the row is taller than a page. With 70 it's whole, and no flag is lost either way.

### What I tried, and found right
- Whole courses: six requests at once for each of 30 courses, a repeated request, another person's request key, courses out of range, and requests from another crew, the instructor, an outsider and a visitor.
- Killing the server 25 times during a run of whole courses. No course was half saved, and no confirmed one was lost. A sheet of 4,393 lines then came back in 18 ms.
- A question left open across a strip, a lowered plan, a move to another crew, a disabled account, the Back button and a lost connection. A double tap doesn't answer it.
- The strip and correction dialogs while the wall rose, or another instructor lowered it. A board left open while the server was down warned of that, and caught up.
- Printing with a question, a refusal or a notice on the screen, and in dark mode. A phone 360 pixels wide.
- Inviting an address that has an account, withdrawing an accepted invitation, two instructors demoting each other at once, and restarting with ADMIN_EMAIL set to a trainee's address, an invited one and a new one.

I used only Chromium, and no screen reader.

## 2027-01-09, a second review, at e30f9b8

This one looked where the first didn't: starting up, accounts, other languages, other paper and screens, and damaged data. I found three more bugs, and again no wrong score, lost line or change by the wrong person. The code hasn't changed since the first review, so its bugs are still open.

### Bugs, worst first
Each was seen in Chromium, the first under `stet run --watch` and the others on the built server.

**1. Started as README.md says, the app gives out invitation and password links that open a blank page.**
- Input: run the command under "Starting it", and sign in at http://127.0.0.1:8081. Invite someone under People, and open the link that's printed. Or use "Forgot your password?", and open that link.
- Right answer: the form "Choose a password". Step 3 of "Starting it" offers inviting as a way to get trainees in.
- What it did: the link was `http://127.0.0.1:8080/reset#…`, and that page was still empty after 20 seconds, with no message. The same link works with 8081 typed in by hand. Links also work under `stet run` without `--watch`, and on the built server.

**2. A reader whose phone isn't set to English gets American dates.**
- Input: read a sheet with a line from 02:50 on 9 January, in a browser that's set to German, French, Polish, Welsh, Irish or Scottish Gaelic.
- Right answer: that reader's format, which puts the day first and has a 24-hour clock in German. NOTES.md says that every date "is in the reader's own format", and README.md lists that as tested.
- What it did: each of them got "Jan 9, 2027, 2:50 AM". That includes Welsh as it's set in Britain (cy-GB), unless British English is also among the browser's languages. British, Irish and Australian English get "9 Jan 2027".

**3. A stray space in a crew's name puts it out of order on the board.**
- Input: under Crews, Ida adds "Ash", " Yew" with a space before it, "Crew 3", and "Crew  9" with two spaces. All four have a score of 0.
- Right answer: Ash, Crew 3, Crew 9, Yew. NOTES.md says that crews with the same score "are listed by name", and that extra spaces don't make a different name.
- What it did: the board listed Yew, Ash, Crew 9, Crew 3, and showed none of the extra spaces. Their places were right.

### For the owner to decide
- **A board that's out of date prints as if it were current.** With the server out of reach, the screen says "This page couldn't be brought up to date". Print still works, and the paper has the last figures that came, today's date and a place to sign, but not that warning.
- **Disabling an instructor doesn't end the invitations that she sent.** Jo invited a spare address as an instructor, and Ida then disabled Jo. The link still worked, and gave a new instructor's account. The invitation is listed under People, but not who sent it.
- **Inviting someone looks the same when the mail relay is down.** The call succeeds, and the instructor isn't told that nothing has gone.

### What I tried, and found right
- 500 random reports, strips, corrections, flags, answers, renames and changes of plan, with a board, two sheets and the Crews screen left open. After every 25, each had the same words, drawings and buttons as a fresh copy. Nine sheets open in one browser all kept up.
- Joining through the form, with a reload while waiting for the code, with an invited address, and with one that has an account. Disabling and enabling an invited person. 65 people on the People screen.
- A session that ended under the strip dialog, which kept its reason. Another account's cookie arriving under an open question, which recorded nothing. Back after signing out. Holding Enter down on "Record all of course 3".
- The correction dialog's lists while another part rose. Two instructors editing or filing one crew, and placing someone on a crew that had just been filed.
- Names with markup, NUL, line breaks or 100 very wide characters. Plans such as 0, 31, "1e1" and "8.0". Bad addresses for a sheet.
- Widths from 280 to 1,100 pixels, where nothing scrolled sideways, and a phone on its side. Printing on Letter, A5 and A4 on its side. A sheet that grew to 1,227 lines while it was open, on which a course still took under a second to record.
- Restarting after the first instructor had changed her password, and after she'd been disabled. A second server on the same data waits, and one whose journal is cut short says so and doesn't start.

I couldn't try README.md's Dockerfile or backup, since this copy of Stet lacks the tool that `stet deploy docker` needs. I used only Chromium, and no screen reader.
