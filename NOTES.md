# Notes

## Open questions
None.

## Rules that must always hold

### Who may see and do what

| Who | May see | May do |
|-|-|-|
| A visitor | Nothing | Create an account, and sign in |
| Someone who isn't on a crew | Their own name | Wait to be put on a crew |
| A trainee on a crew | The board, and every crew's sheet | Record and flag courses on their own crew's wall |
| An instructor | All of that, and people's email addresses | Strip or correct any wall on the board, answer flags, set up and file crews, place people on them, manage accounts, and load the sample crews |

1. Nobody changes a wall, a sheet or a crew except as the table says. Even an instructor records, signs for or flags a course only on the wall of a crew that she's on.
2. Nobody outside the course can see a crew or a wall, learn another person's name, or test a guess at one.

### Walls
3. A crew's score is the lowest of its near face, its hearting and its far face.
4. A part rises one course at a time, and never above the wall's planned height.
5. Two people who report the same course count once, and a course that has come down comes back only by a report from someone who had seen that. So a report is refused if it was made before the latest strip, or before the latest correction of its part.
6. One press of "Record all of course 5" is a report of each part that lacks that course when it arrives, and never of any other course. If one is refused, they all are. Otherwise the sheet reads as if that trainee had recorded them one by one, in the order near face, far face, hearting, with one signature and time.
7. A strip lowers whatever stood above the chosen course to that course, and a correction lowers just the chosen part to just the chosen height. Each needs a reason, and leaves everything else alone.

### Sheets and crews
8. Every change to a wall is a line on its sheet, with who made it, in their own name, and when. No line is ever changed or removed.
9. A sheet's lines add up to its wall, and each lays the next course or takes something down. That goes for a sample's too.
10. The history strikes out just the courses that came down, so each course that stands has one line that isn't struck out.
11. No flag changes a wall or is lost, and every open flag is on a course that stands.
12. A crew is never deleted, and never becomes a sample or stops being one.

### Text and paper
13. Every new name, stretch and reason has a letter or a numeral that shows, in any script, and no hidden character that sets the direction of text. Any other is refused with the reason. What was saved earlier stops nothing, so editing a crew checks only the text that has changed.
14. Nothing that one person types disturbs the words around it. Each text reads in the direction of its own first letter, and keeps its place in the line.
15. A printout has every line of its sheet, or every crew on the board, exactly once and in the screen's order.
16. A page that knows it's out of date never prints without saying so. Its printout starts with "Not up to date: the server couldn't be reached.", until the page shows what the server has. That's so even if the screen's notice was dismissed, or a save is what's waiting.

## Other rules

### Recording
- The page asks before it records a course, flags one, or sends "It stands". If the button goes meanwhile, the question is withdrawn, with a notice.
- A face that runs ahead is warned of, and not refused.
- "Record all of course 5" is under the three parts' buttons, until the wall is finished. It's for the course just above the score, and its question names the parts that lack it. If none does by the time it's answered, the trainee is told that it counts once, even for the wall's last course.

### Strips and corrections
- The instructor can go down to the ground, which is course 0. She first sees what comes off, and the new score.
- Her order is refused if the wall has been built on or lowered since she saw it, even if it's back at the same heights. A refused order or report can be given again.
- A strip suggests four reasons, which are all faults in the walling.
- The board shows each crew's latest stamp, even after they've rebuilt.
- A correction needs no flag. Starting from one, by "Make a correction" beside "It stands", fills in its part, and the height just below its course.
- A correction reads as "Far face corrected to course 3", and each course that it takes off has "corrected at line 16". Flags and corrections are in blue ink, and red is kept for strips.

### Flags
- A flag belongs to one line, whoever recorded it, and isn't a line itself. Only a course that isn't struck out can be flagged, so one that's laid again is flagged on its new line.
- A second flag on a line changes nothing, and is told who raised the first, even after an answer.
- A flag is open until an instructor answers it or its course comes down, even if its author leaves the crew. The line shows for good who flagged it and who answered, and when. On a phone, those are below its signature.
- The board lists a crew's open flags by line number, lowest first, each as "Flagged: far face, course 4".

### Crews and people
- A wall is planned at 1 to 30 courses. The plan can be changed, but not to less than what's standing.
- Crews with the same score share a place, shown as "=2", and are listed by name. The next place is skipped.
- Capitals, extra spaces and invisible characters don't make a crew's name a new one, or change the order of any names. "Crew 9" comes before "Crew 10".
- A person is on one crew at a time, and disabling them takes them off it. What they recorded stays on the old crew's sheet.
- A filed crew's members stop seeing the board. Its sheet can still be read and printed, and it can be put back, without its members. If an open flag stops a filing, the refusal says so.
- Under Crews, those on the board are in the order that they were set out, and the filed ones in the reverse of that.
- The sample crews are marked as samples on the board, on their sheets and under Crews. Once loaded, they follow the same rules as any other crew, and are ranked with them.
- People can change their own name. A line, a flag or an answer keeps the name that it was signed with, and adds its author's present one if that's different, as in "Ann (now Bo)". That goes for someone who has left the course too.

### Screen and paper
- A section and its key draw a course that's holding the crew back as an empty amber outline.
- Every date on a line, a stamp, a flag or an answer has its year, is in the reader's own time zone and English format, and is never split.
- The board and a sheet show all their rows, with no pages, and a sheet's newest line is first.
- They print by the browser's own command or by the Print button, which a phone doesn't show. Flags and corrections print, but no control or dialog does. Column headings repeat on each piece of paper, and no row or stamp that fits on one is cut in two.
