# Notes

## Open questions
The brief doesn't settle these. Each says what the app does for now.

- **May the instructor record courses for a crew?** Only if she puts herself on that crew, so that the sheet always shows who laid what.
- **Can a trainee take back a course that they recorded by mistake?** No, since only the instructor may lower a wall. The page asks before it records one. Her only remedy is a strip, which lowers every part that stands above that course, so sound work on the other parts is struck out too, and has to be recorded again.
- **Should a face be stopped from running ahead?** No. The sheet records what was really built, warns the trainee, and doesn't score it.
- **Can anyone create an account?** Yes, but they see nothing until an instructor puts them on a crew. To allow only invitations, change share/joining.stet.
- **May someone take a name that another person has?** Yes, since two trainees may really share one, and a refusal would tell an outsider who is on the course. While they share it, their lines look alike. Once either changes it, the sheet tells them apart.
- **Should a printout have every row?** It has the page that's showing, 25 rows unless more are chosen, and says so at its foot. A finished wall of 10 courses has 30 lines.
- **Should a line's date have its year?** It has only the day and the time, so a sheet that was filed over a year ago doesn't say which year it's from.
- **Is the board public?** No. It has people's names and the instructor's criticism, so it's only for those on the course.

## Rules that must always hold

Who may see and do what:

| Who | May see | May do |
|-|-|-|
| A visitor | Nothing | Create an account, and sign in |
| Someone who isn't on a crew | Their own name | Wait to be put on a crew |
| A trainee on a crew | The board, and every crew's sheet | Record courses on their own crew's wall |
| An instructor | All of that, and people's email addresses | Strip any wall, set up and file crews, place people on them, manage accounts, and load the sample crews |

1. A crew's score is the lowest of its near face, its hearting and its far face.
2. Nobody can add to another crew's wall, or sign for a course on it.
3. Two people who report the same course count once, even if one report arrives after that course has been stripped.
4. A part rises one course at a time, and never above the wall's planned height.
5. Only an instructor can lower a wall or stamp its sheet, and she has to give a reason.
6. A strip lowers whatever stood above the chosen course to that course, and leaves everything else alone.
7. Every change to a wall is a line on its sheet, with who made it, in their own name, and when. No line is ever changed or removed.
8. Only an instructor decides which crews there are, and who is on them.
9. Nobody outside the course can see a crew, a wall or another person's name.
10. A sheet's lines add up to its wall, and each lays the next course or takes something down. That goes for a sample's too.
11. The history strikes out just the courses that came down, so each course that stands has one line that isn't struck out.
12. A crew is never deleted, and never becomes a sample or stops being one.

## Other rules
- "Stripped to course 3" leaves course 3 standing. Course 0 is the ground.
- Crews with the same score share a place, shown as "=2", and are listed by name. The next place is skipped.
- A person is on one crew at a time. If they move, what they recorded stays on the old crew's sheet.
- Two crews on the board can't have the same name, whatever its capitals, extra spaces or invisible characters.
- The board shows each crew's latest stamp, even after they've rebuilt. A stamp can't be withdrawn or reworded.
- A report or a strip order is refused if it was made before a strip that it hadn't seen. An order is also refused if the wall has risen meanwhile. Either can be given again.
- Filing takes a crew off the board and its members off the crew, so they stop seeing the board. Its sheet can still be read. It can't be edited, but it can be put back, without its members.
- Disabling someone takes them off their crew.
- People can change their own name, and two may have the same one. A line keeps the name that it was signed with, and adds its author's present one if that's different, as in "Ann (now Bo)". That goes for someone who has left the course too.
- A name, a stretch or a reason is refused if none of it shows, or if it has a hidden character that sets the direction of text, as one pasted from a contacts list may.
- The sample crews can only be loaded on an empty board. They arrive with a made-up history, are marked as samples on the board, on their sheets and under Crews, and then follow the same rules as any other crew. So they can stand beside real crews, and be ranked with them.
- A wall is planned at 1 to 30 courses. The plan can be changed, but not to less than what's standing.
