# Dry Stone Walling Scores

A shared scoreboard for walling crews in training. Trainees record courses from their phones, on the near face, the far face or the hearting between them, and a crew's score is the lowest of the three. The board is a site return that can be printed, with a cross-section of each wall that shows which part is holding the crew back. The instructor can order a wall stripped to a course, and her reason is stamped on its sheet.

## Starting it
    ADMIN_EMAIL=you@example.com ADMIN_PASSWORD=a-long-password stet run --watch

Open http://127.0.0.1:8081 and sign in with those, as the first instructor. The server also starts without them, but then has no instructor. This and the tests need Node 22.15 or later.

1. Press your name, at the top, to change it. It goes on your stamps.
2. Set out the crews under Crews, or press "Load sample crews" on the empty board.
3. Have the trainees create accounts, or invite them, and put each on a crew under People. Both go by email, which `stet run` prints in place of sending. To try recording, put yourself on a crew.
4. When the course is over, file its crews.

Any instructor can demote or disable any other. NOTES.md has who may do what, the rules, and the open questions.

## What's proved
`stet prove` shows that no mutation can break these, including one that's added later (src/rules.stet):
- Only a crew's own members add to its wall, one course at a time.
- Only an instructor lowers a wall, sets up or files a crew, or says who is on one.
- Every change to a wall adds one line to its sheet, which matches the change and has the caller's account and the time. No line is changed or removed, and none is added to a filed sheet.

The history that a sample crew is loaded with is made up, and is excepted from the rules about who lays and signs.

It shows these of the functions that do the work (share/wall.stet, src/wall_changes.stet and src/ranking.stet):
- The score is the lowest of the three parts. Raising a part that isn't alone at the bottom earns nothing.
- A member's report of the next course is accepted, up to the planned height. A report of a course that already stands changes nothing, and one that was made before the latest strip is refused.
- A strip lowers what stood above its course to that course, leaves the other parts and the other crews alone, and saves the reason.
- A crew with a higher score gets a better place.

## What's only tested
`stet test` covers the rest, with several people using the real page and server in a simulation:
- That the screens send the right report, and show the right figures, drawings, stamps and history. Random days are also compared with a plain model.
- That nobody outside the course learns about a wall or a name, and that only instructors see email addresses. The tables of crews, places and lines are private, and reading them takes a `Viewer` from src/access.stet.
- That a strip order from an out-of-date screen is refused, and what happens when calls cross, a reply is lost or the server restarts.
- Accounts, roles and crews' names.

Three rules are checked on every change, and not proved: a wall never stands above its plan, people are only on crews that are on the board, and only an instructor sets someone else's name. The layout was checked by eye, in Chromium alone. Recording needs a connection, and isn't queued for later.

## The code
Start at share/wall.stet, and then src/state.stet and its parts. The other files in src/ export what the screens in site/src/ call. After changing a saved type, run `stet accept`.

The page uses Stet's look, data_table, dialog, toasts, menus and icons. It leaves out extra/sortable, which could drag people between crews, because a select is easier on a phone and a crew's members have no order. The Crews screen is a plain list, since it has no columns to compare.

## Putting it online
Stet's pages are experimental.

For a hosting service, run `stet release --verify --target x86_64-linux-gnu` and then `stet deploy docker`, which adds a Dockerfile and out/backup. Ship everything in out/, and give it these settings. `stet doc DEPLOY BACKUPS` has the rest.
- HOST=0.0.0.0 serves other machines, and PORT is 8080 by default. HOSTS lists the names that people call it by, separated by commas, such as walling.example.com or a router's nas.lan or nas.fritz.box. The server refuses any other, apart from an address or a local name such as localhost.
- STET_BEHIND_PROXY=https says that a proxy in front of it handles TLS. With no proxy, as on a local network, set it to `none`. Passwords and cookies then travel unencrypted.
- DATA is the folder that it saves in, which has to be on a disk that lasts. After the first start, set DATA_THERE=1, so that it won't start empty if that disk is missing. Back it up with `out/backup --from FOLDER --to NEW_FOLDER`, and never with cp.
- ADMIN_EMAIL and ADMIN_PASSWORD add an instructor. Use an address that's yours, since its mail can reset the password. If no instructor can sign in, a new address adds another.
- SMTP is the mail relay's HOST:PORT, and SMTP_LOGIN is user:password@HOST if it needs a login. MAIL_FROM is the sender's address, and SITE_URL is where a mail's links lead.
