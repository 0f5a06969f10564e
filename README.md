# Dry Stone Walling Scores

A shared scoreboard for walling crews in training. Trainees record courses from their phones, on the near face, the far face or the hearting between them, or on all three with one button, and a crew's score is the lowest of the three. The board is a site return that can be printed, with a cross-section of each wall that shows which part is holding the crew back. The instructor can order a wall stripped to a course, and her reason is stamped on its sheet, which can be printed too. A slip of the finger needs no strip: the crew flags the line, and she corrects that one part, or answers that it stands.

## Starting it
    ADMIN_EMAIL=you@example.com ADMIN_PASSWORD=a-long-password stet run

Open http://127.0.0.1:8080 and sign in with those, as the first instructor. The server also starts without them, but then has no instructor. This and the tests need Node 22.15 or later, and the tests of layout and printing need Chromium and Python 3.9 or later.

1. Press your name, at the top, to change it. It goes on your stamps.
2. Set out the crews under Crews, or press "Load sample crews" on the empty board.
3. Have the trainees create accounts, or invite them, and put each on a crew under People. Both go by email, which `stet run` prints in place of sending. To try recording, put yourself on a crew.
4. When the course is over, file its crews.

Any instructor can demote or disable any other. NOTES.md has who may do what, and the rules.

## Limits
- A name, a stretch or a reason needs one letter or digit that shows, and that's all. It needn't mean anything, and the rest of it may be invisible. The rule goes by Unicode's tables and not by the reader's fonts, so a rare letter may be drawn as a box, or not at all. Text that was saved without one stays as it is.
- Two people may share a name. Two crews on the board can't, but theirs can still look alike, as with letters from different scripts.
- When one of Stet's own notices quotes what was typed, as it does if two edits clash, punctuation at the end of Arabic or Hebrew may be on the wrong side, within the quotation marks.
- A printout warns that it's not up to date once the page has noticed. That takes about 5 seconds if the server has stopped or the device has lost its connection, and about 40 if the connection dies with no sign. A tab only starts to notice once it's in view. Until then it prints with no warning.
- A row that's taller than a page is cut, as a crew's is with about 80 open flags.
- A browser with no English among its languages gets American dates.
- A disabled instructor's invitations last until they're withdrawn or expire.
- An invitation waits without a word while the mail relay is down.

## What's proved
`stet prove` shows that no change to the saved data can break these, even by code that's added later (src/rules.stet). Each is also checked on every change.
- Only a crew's own members add to its wall or sign for a course on it. One change raises one part by one course, or else completes the course just above the score.
- Only an instructor lowers a wall, stamps a sheet, sets up or files a crew, says who is on one, or sets someone else's name.
- Every change to a wall adds one line to its sheet, or for a whole course, one for each part that rose. Each has its author's account, the name that they had, and the time. No line is changed or removed. The sheet shows only the name, which two people may share.
- Every line lays the next course or takes something down, so a course that stands can't get a second line. A sheet's lines add up to its wall, and a crew's stamp is its latest strip.
- Only its own crew flags a course, and only one that stands. Only an instructor answers a flag, and only an open one. Each is signed like a line, is never changed or removed, and changes no wall.
- A crew is never deleted, and never becomes a sample or stops being one. Samples are only loaded on an empty board, though a filed one can be put back beside real crews.
- A crew with an open flag isn't filed. A filed crew has no members, gains no lines, flags or answers, and can't be edited. Everyone on a crew has a name.
- A new name, stretch or reason has passed the check for a letter or a digit that shows (src/legibility.stet). That the check knows which characters those are is only tested.

A sample crew's starting history is made up, so the rules on who lays and signs, how much at once, and letters that show don't apply to it. That it could really have happened is checked as it's loaded. Before a new release starts, it checks that the saved sheets add up to their walls and stamps, and that each member has a name and a crew that isn't filed.

It also shows these things about what the server does and replies:
- **Scoring** (share/wall.stet, src/board.stet). The score is the lowest of the three parts, and raising a part that isn't alone at the bottom earns nothing. Everyone on the course gets the board, which has every crew that isn't filed, with its saved wall, and no others. A higher score gets a better place and is listed first, and equal scores share a place.
- **Recording** (src/wall_changes.stet, src/walls.stet). A report is late if it was made before the latest strip, or the latest correction of its part. A late report is refused. Otherwise, a member's report of the next course is accepted, up to the planned height, and one of a course that already stands changes nothing.
- **A whole course** (the same files). It goes up on every part that lacked it, and no other course does. Each of those parts gets an ordinary line, in the order near face, far face, hearting, with one signature and time. If none lacked it, nothing changes, and the reply says so. A member's report is accepted unless it's above the plan, more than one above the score, or late for a part that lacks the course.
- **Stripping** (the same files). A strip lowers what stood above its course to that course, leaves the other parts and the other crews alone, and saves the reason. It's only carried out on the wall that the instructor was shown.
- **Correcting** (the same files). A correction lowers just the chosen part, to just the chosen height, saves the reason, and leaves the stamp and the other crews alone. It's only carried out on the wall that the instructor was shown. Earlier reports of that part are then refused, and those of the other parts are still accepted.
- **Flagging** (src/flag_changes.stet, src/flags.stet, src/board.stet). A member can flag any course that their crew's history shows standing, and nothing else. An instructor can answer any open flag, and no other. A second flag changes nothing, and is told who raised the first. The board has every open flag and no other, and each is on a course that stands.
- **The history** (src/history.stet). It has every line, flag and answer, as it was saved, with the present name of any signer who has since been renamed. It strikes out just the courses that came down, each at the line that took it down, and says whether that was a strip or a correction. Every course that stands has exactly one line that isn't struck out. Looking up that line, or a crew's stamp, always finds the right one.
- **Outsiders** (src/privacy.stet). Someone who is neither an instructor nor on a crew learns nothing by asking for the board, a sheet or a history, or by trying to record or flag a course. They get the same answer, whatever crews, walls, flags and other names are saved.

Where the proofs stop:
- They trust Stet's store, and its sign-in to say who is calling and whether they're an instructor. It's the store that saves all of a whole course or none, if one part is refused or the server fails, so that's only tested.
- They end at the server's reply, and don't cover how the page draws it. They also leave out the reply that fills the top of a crew's sheet, so the heights, score and stamp there are only tested.
- The server takes the page's word for which wall, strip and correction someone had seen. That the page says so truly is only tested, and every refusal of a late report or order depends on it.
- A claim about a call says nothing if that call panics, which saves nothing. The panics for a missing line, a wrong stamp or a course that nobody laid are proved to be out of reach, and the rest are only searched for by tests.
- The proof about outsiders covers only the calls that it lists. It leaves out timing, and the calls for accounts and for instructors. A new call is left to the compiler and the tests, as below.

## What the compiler checks
Every table is private to src/state.stet and its parts. To read a crew, a line, a flag or someone else's name, a query needs a `Viewer` from src/access.stet, which an outsider can't get. That a new function in those parts doesn't give one away is only tested.

## What's only checked as it runs
A wall never stands above its plan, and a name, a stretch or a reason is never too long. Their types check those whenever one is made.

## What's only tested
`stet test` covers the rest, with several people using the real page and server in a simulation:
- That the screens send the right report, and show the right figures, drawings, stamps, flags and history.
- The places' exact numbers, the order of names, including crews that tie, the order of a crew's flags, that no crew or flag is listed twice, and each crew's list of members.
- That the right stamp and author are put in each row of a reply.
- That a valid request to read a sheet, to strip or correct a wall, to set out, edit, file or restore a crew, or to place someone, is accepted, and that two crews on the board can't share a name.
- Random days with several crews, in which people move, plans change, courses are flagged and corrected, and crews are filed. These are compared with a plain model after every step.
- That no other route tells an outsider about a wall or a name, or lets them test a guess at a name, and that only instructors see email addresses. These tests find the routes by themselves, and a new one fails them unless it refuses outsiders.
- That a printout has every row once, in order, and no control (src/printing.tests), and that on A4 its headings repeat and no row is cut (test/paper.py). Both use Chromium alone.
- That a printout warns while its page is out of touch with the server, and stops once it has caught up (src/outage.tests and test/paper.py).
- That what people type reads in its own direction and moves nothing around it, on each screen and on paper (test/direction.py, in Chromium alone).
- That on a phone a line's signature is above its flag and answer (src/layout.tests).
- That a missing course is drawn as an empty amber outline, on screen and on paper (test/paper.py).
- That a site saved before there were flags and corrections opens as it was, and takes both, and that text saved with no letter or digit stops nothing (test/upgrade.py).
- That each date has its year, in the reader's time zone, and in British or American format as their browser asks.
- What happens when calls cross, a reply is lost, the server restarts or its disk fails. Each race is tried in only about 10 to 20 orders.
- That links in mail lead to SITE_URL, and that they work after each way of starting that's given here. The second is slow/first_start.py, which `stet test` doesn't run.
- Accounts and roles, and that disabling someone takes them off their crew.
- That each rule above refuses a change that breaks it (src/rules.tests), and that generated requests cause no panic. Two searches share that work, and between them get every mutation to save.

Tests in Chromium check that the longest text pushes nothing out of view, or off the paper. The rest of the layout was checked by eye, in Chromium alone. Recording needs a connection, and isn't queued for later.

## The code
Start at share/wall.stet, and then src/state.stet and its parts. The other files in src/ export what the screens in site/src/ call. After changing a saved type, run `stet accept`.

To see each edit as you make it:

    ADMIN_EMAIL=you@example.com ADMIN_PASSWORD=a-long-password SMTP=log SITE_URL=http://127.0.0.1:8081 stet run --watch

The page is then only at http://127.0.0.1:8081, which the server can't tell, so its links need SITE_URL. SMTP=log keeps it printing its mail.

The page uses Stet's look, data_table, dialog, toasts, menus and icons. It leaves out extra/sortable, which could drag people between crews, because a select is easier on a phone and a crew's members have no order. The Crews screen is a plain list, since it has no columns to compare.

## Putting it online
Stet's pages are experimental.

For a hosting service, run `stet release --verify --target x86_64-linux-gnu` and then `stet deploy docker`, which adds a Dockerfile and out/backup. Ship everything in out/, and give it these settings. `stet doc DEPLOY BACKUPS` has the rest.
- HOST=0.0.0.0 serves other machines, and PORT is 8080 by default. HOSTS lists the names that people call it by, separated by commas, such as walling.example.com or a router's nas.lan or nas.fritz.box. The server refuses any other, apart from an address or a local name such as localhost.
- STET_BEHIND_PROXY=https says that a proxy in front of it handles TLS. With no proxy, as on a local network, set it to `none`. Passwords and cookies then travel unencrypted.
- DATA is the folder that it saves in, which has to be on a disk that lasts. After the first start, set DATA_THERE=1, so that it won't start empty if that disk is missing. Back it up with `out/backup --from FOLDER --to NEW_FOLDER`, and never with cp.
- ADMIN_EMAIL and ADMIN_PASSWORD add an instructor. Use an address that's yours, since its mail can reset the password. If no instructor can sign in, a new address adds another.
- SMTP is the mail relay's HOST:PORT, and SMTP_LOGIN is user:password@HOST if it needs a login. MAIL_FROM is the sender's address, and SITE_URL is where a mail's links lead.

Once a flag or a correction has been saved, a release from before those won't start on that data. So take a backup before you upgrade from one. Reload any page that was left open over an upgrade.
