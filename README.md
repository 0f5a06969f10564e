# Dry Stone Walling Scores

This is a shared scoreboard for crews who are learning to build dry stone walls. Keen trainees tend to race one side of a wall upward and leave the middle hollow, so the board rewards keeping level. Trainees record their work from their phones, and the instructor reads or prints the board. Each crew has a stretch of wall, and a sheet with the history of it.

- A **course** is one layer of stones. Courses are counted up from the ground.
- A wall has three parts. The near face and the far face are its sides, and the **hearting** is the small stone that's packed between them. A crew's score is the height of its lowest part.
- A **strip** is the instructor's order to take bad work down. Stripping to course 3 takes off everything above course 3, and stamps her reason on the sheet.
- A **flag** is a crew's note that a course was recorded by mistake, since they can't take one back. It changes no wall, and can't be withdrawn.
- A **correction** puts such a mistake right. The instructor lowers one part to its real height, and leaves no stamp. If the course was really there, she answers the flag with "It stands".

## Trying it
You need Stet, and Node 22.15 or later. Run this in the project's folder:

    ADMIN_EMAIL=you@example.com ADMIN_PASSWORD=a-long-password stet run

Open http://127.0.0.1:8080 and sign in with that address and password. They make you the first instructor, and your name is "Instructor" until you press it and change it.

1. **Set out a crew.** Press Crews. Enter "Gate" as the crew's name, "Gate to the ash" as their stretch and 8 as the courses to build, and press "Add crew".
2. **Put someone on it.** Press People, and in your own row change "No crew" to "Gate".
3. **Record two courses.** Press "My wall", then "Record all of course 1", and then "Yes, record it". Do the same for course 2. The score is "2 of 8", and the wall is "Level".
4. **Race ahead.** Under "Near face", press "Record course 3" and then "Yes, record it". Do the same for course 4.
5. **Read the score.** Press Board. Gate's near face is at 4, its hearting at 2 and its far face at 2. It still scores "2 of 8", and is "Held back by the hearting and far face".
6. **Order a strip.** Press "My wall", and then "Order a strip". Course 2 is chosen, and you read "Takes off 2 courses of the near face. The score stays at 2." Enter "Hollow" as the reason, and press "Stamp the order".

All three parts are now at 2, under the stamp "Stripped to course 2". The history has 9 lines, and lines 7 and 8 are struck out.

Real trainees create their own accounts, or you invite them under People. Both need an email, which `stet run` prints in place of sending. When their training is over, file their crews under Crews, which takes them off the board and keeps their sheets. An empty board also offers "Load sample crews", which have a made-up history. Any instructor can demote or disable any other.

## Limits
- A name, a stretch or a reason needs one letter or digit that shows, and that's all. It needn't mean anything, and the rest of it may be invisible. The rule goes by Unicode's tables and not by the reader's fonts, so a rare letter may be drawn as a box, or not at all. Text that was saved without one stays as it is.
- Two people may share a name. Two crews on the board can't, but theirs can still look alike, as with letters from different scripts.
- "Gate" followed by the character U+FFF9 is accepted beside "Gate", and looks the same.
- If a crewmate records a part's last planned course while you're being asked about it, you're told that the page changed, and not that it counts once.
- When one of Stet's own notices quotes what was typed, as it does if two edits clash, punctuation at the end of Arabic or Hebrew may be on the wrong side, within the quotation marks.
- A printout warns that it's not up to date once the page has noticed. That takes about 5 seconds if the server has stopped or the device has lost its connection, and about 40 if the connection dies with no sign. A tab only starts to notice once it's in view. Until then it prints with no warning.
- A row that's taller than a page is cut, as a crew's is with about 80 open flags.
- A browser with no English among its languages gets American dates.
- A disabled instructor's invitations last until they're withdrawn or expire.
- An invitation waits without a word while the mail relay is down.

## What's proved
`stet prove` shows that no change to the saved data can break these rules, even by code that's added later. The server also checks them on every change.
- Only a crew's own members add to its wall, a course at a time, or flag a course that stands on it.
- Only an instructor lowers a wall, stamps a sheet, answers a flag, sets up or files a crew, says who is on one, or sets someone else's name.
- Every change to a wall is written on its sheet, with its author's account and name and the time. Flags and answers are signed in the same way, and change no wall. No line, flag or answer is ever changed or removed.
- A sheet's lines add up to its wall, a course that stands can't get a second line, and a crew's stamp is its latest strip.
- A crew is never deleted, and isn't filed while it has an open flag. A filed crew has no members, can't be edited, and gains nothing on its sheet.
- Sample crews are only loaded on an empty board, and no crew becomes a sample or stops being one.
- A new name, stretch or reason has passed the check for a letter or digit that shows.

A sample crew's starting history is made up, so the rules on who builds and signs, how much at once, and letters that show don't apply to it.

It also proves these things about what the server does and replies:
- The score is the lowest of the three parts. The board has just the crews that aren't filed, with their walls and open flags. A higher score gets a better place, and equal scores share one.
- A member's report of the next course is accepted up to the planned height, unless it was made before the latest strip, or the latest correction of its part. Reporting a course that already stands changes nothing.
- Recording a whole course raises just the parts that lacked it.
- A strip or a correction takes off just what was ordered, saves the reason, and is only carried out on the wall that the instructor was shown.
- A member can flag any course that stands on their wall, and a second flag changes nothing. An instructor can answer any open flag, and no other.
- The history has every line, flag and answer, and strikes out just the courses that came down.
- Someone who is neither an instructor nor on a crew learns nothing by asking for the board or a sheet, or by trying to record or flag a course. That leaves out timing, and the other calls.

The proofs trust Stet's store and sign-in, and take the page's word for what someone had seen. They end at the server's reply, and say nothing about a call that panics, which saves nothing.

## What's only tested
`stet test` has several people use the real page and server in a simulation, and compares random days with a plain model. `stet test --scripts` adds checks of the built server. They need Chromium, which is the only browser tried, and Python 3.9 or later. These things rest on the tests alone:
- The screens send the right reports, and show the right figures, drawings, names and dates. The example above is one such test.
- The heights, score and stamp at the top of a sheet are right, as are the exact places, the order of ties and flags, each crew's members, and the stamp and author in each row.
- Valid requests to read a sheet, lower a wall or arrange the crews are accepted, and two crews on the board can't share a name.
- The check of new text knows which characters show, and typed text moves nothing around it.
- A printout has every row once, and warns when it's out of date.
- A whole course is saved in full or not at all. The tests also cross calls, lose replies, restart the server and make its disk fail, but try each race in only about 10 to 20 orders.
- Accounts, roles and mailed links work, no other route tells an outsider about a wall or a name, and only instructors see email addresses.
- A site that an earlier release saved opens as it was.

The server checks as it runs that a wall stays within its plan, and that no text is too long. Most of the layout was only checked by eye. Recording needs a connection, and isn't queued for later.

## Changing the code
NOTES.md has the rules, and AGENTS.md says where things are. To see each edit as you make it, run this:

    ADMIN_EMAIL=you@example.com ADMIN_PASSWORD=a-long-password SMTP=log SITE_URL=http://127.0.0.1:8081 stet run --watch

The page is then only at http://127.0.0.1:8081, so its links need SITE_URL, and SMTP=log keeps it printing its mail. slow/first_start.py tries both ways of starting, and has to be run by hand.

The page uses Stet's look, data_table, dialog, toasts, menus and icons. It leaves out extra/sortable, which could drag people between crews, because a select is easier on a phone and a crew's members have no order. The Crews screen is a plain list, since it has no columns to compare.

## Putting it online
Stet's pages are experimental.

For a hosting service, run `stet release --verify --target x86_64-linux-gnu` and then `stet deploy docker`, which adds a Dockerfile and out/backup. Ship everything in out/, and give it these settings. `stet doc DEPLOY BACKUPS` has the rest.
- HOST=0.0.0.0 serves other machines, and PORT is 8080 by default. HOSTS lists the names that people call it by, separated by commas, such as walling.example.com or a router's nas.lan or nas.fritz.box. The server refuses any other, apart from an address or a local name such as localhost.
- STET_BEHIND_PROXY=https says that a proxy in front of it handles TLS. With no proxy, as on a local network, set it to `none`. Passwords and cookies then travel unencrypted.
- DATA is the folder that it saves in, which has to be on a disk that lasts. After the first start, set DATA_THERE=1, so that it won't start empty if that disk is missing. Back it up with `out/backup --from FOLDER --to NEW_FOLDER`, and never with cp.
- ADMIN_EMAIL and ADMIN_PASSWORD add an instructor. Use an address that's yours, since its mail can reset the password. If no instructor can sign in, a new address adds another.
- SMTP is the mail relay's HOST:PORT, and SMTP_LOGIN is user:password@HOST if it needs a login. MAIL_FROM is the sender's address, and SITE_URL is where a mail's links lead.

Once a flag or a correction has been saved, a release from before those won't start on that data. So take a backup before you upgrade from one. Reload any page that was left open over an upgrade.
