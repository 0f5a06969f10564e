# Notes

## Open questions
None.

## Rules that must always hold

Who may see and do what:

| Who | May see | May do |
|-|-|-|
| A visitor | Nothing | Create an account, and sign in |
| Someone who isn't on a crew | Their own name | Wait to be put on a crew |
| A trainee on a crew | The board, and every crew's sheet | Record courses on their own crew's wall, and flag them as mistakes |
| An instructor | All of that, and people's email addresses | Strip or correct any wall, answer flags, set up and file crews, place people on them, manage accounts, and load the sample crews |

1. A crew's score is the lowest of its near face, its hearting and its far face.
2. Nobody can add to another crew's wall, or sign for a course on it.
3. Two people who report the same course count once, even if one report arrives after that course has been stripped or corrected away.
4. A part rises one course at a time, and never above the wall's planned height.
5. Only an instructor can lower a wall or stamp its sheet, and she has to give a reason.
6. A strip lowers whatever stood above the chosen course to that course, and leaves everything else alone.
7. Every change to a wall is a line on its sheet, with who made it, in their own name, and when. No line is ever changed or removed.
8. Only an instructor decides which crews there are, and who is on them.
9. Nobody outside the course can see a crew or a wall, learn another person's name, or test a guess at one.
10. A sheet's lines add up to its wall, and each lays the next course or takes something down. That goes for a sample's too.
11. The history strikes out just the courses that came down, so each course that stands has one line that isn't struck out.
12. A crew is never deleted, and never becomes a sample or stops being one.
13. A printout has every line of its sheet, or every crew on the board, exactly once.
14. A correction lowers just the chosen part, to just the chosen height.
15. A course that was corrected away comes back only by a report from someone who had seen the correction.
16. Only its own crew flags a course.
17. No flag changes a wall or is lost, and every open flag is on a course that stands.
18. One press of "Record all of course 5" records all that's missing of that course, or nothing, and never any other course.
19. The sheet then reads as if that trainee had recorded those parts one by one.
20. Every new name, stretch and reason has a letter or a digit that shows.
21. A page that knows it's out of date never prints without saying so.
22. Nothing that one person types disturbs the words around it.

## Other rules
- Anyone may create an account, but the board is private to those on the course.
- An instructor records courses only for a crew that she's on.
- A trainee can't take back a course, so the page asks before it records one. They can flag it, for an instructor to put right.
- Under the three parts' buttons, a member has "Record all of course 5", for the course just above the score, until the wall is finished. The page asks first, and names the parts that lack it. Each part that still lacks it then gets an ordinary line, in the order near face, far face, hearting, all with one signature and time.
- If all three parts have that course by then, nothing changes, and the trainee is told that it counts once. That goes for the wall's last course too, though the button has gone. A course above the plan, or more than one above the score, is refused with the reason.
- A whole course is a report of each part that lacks it when it arrives, and if one of those is refused, they all are. So it's refused after a strip that it hadn't seen, or such a correction of one of those parts (rules 3 and 15). A correction of a part that still has the course doesn't stop it.
- A member can flag any course that stands on their crew's sheet, whoever recorded it, and the page asks first. A flag belongs to that one line, and isn't a line itself. It can't be withdrawn, and stays if its author leaves the crew.
- Flagging a struck-out line is refused, even if its course has been laid again, and so is flagging a strip or a correction. Otherwise a second flag on a line changes nothing, and is told who flagged it, even after an answer.
- A flag is open until an instructor answers "It stands", or its course comes down. The page asks before it sends that answer, and answering a flag that isn't open is refused. The line shows for good who flagged it and who answered, and when.
- If a line's button goes while the page is asking about it, the question is withdrawn, with a notice.
- The board lists a crew's open flags by line number, lowest first, each as "Flagged: far face, course 4".
- An instructor can correct any wall on the board, flagged or not. She chooses one part and a lower height, down to the ground, and gives a reason as for a strip. She first sees what comes off, and the new score. Starting from a flag, by "Make a correction" beside "It stands", fills in its part, and the height just below its course.
- A correction is one line, as in "Far face corrected to course 3", and each course that it takes off is struck out with "corrected at line 16". It isn't a stamp, and leaves the crew's stamp as it was. Flags and corrections are in blue ink, and red is kept for strips.
- The section and its key draw a course that's holding the crew back as an empty amber outline.
- A face that runs ahead is warned of, and not refused.
- A strip suggests four reasons, which are all faults in the walling. A mistaken entry is for a correction.
- On a phone, a line's signature is above its flag and answer.
- "Stripped to course 3" leaves course 3 standing. Course 0 is the ground.
- Crews with the same score share a place, shown as "=2", and are listed by name. The next place is skipped.
- Capitals, extra spaces and invisible characters make no difference to the order of names, whether of crews or of people, and "Crew 9" comes before "Crew 10".
- A person is on one crew at a time. If they move, what they recorded stays on the old crew's sheet.
- Two crews on the board can't have the same name, whatever its capitals, extra spaces or invisible characters.
- The board shows each crew's latest stamp, even after they've rebuilt. A stamp can't be withdrawn or reworded.
- A report is refused if it was made before a strip that it hadn't seen, or before such a correction of the same part. A correction or a strip order is refused if the wall has changed since she saw it, even if it's back at the same heights. A flag or an answer is no change to the wall. Whatever was refused can be given again.
- Filing takes a crew off the board and its members off the crew, so they stop seeing the board. Its sheet can still be read. It can't be edited, flagged or corrected, but it can be put back, without its members. A crew with an open flag can't be filed, and the refusal says why.
- Disabling someone takes them off their crew.
- People can change their own name, and two may have the same one. A line, a flag or an answer keeps the name that it was signed with, and adds its author's present one if that's different, as in "Ann (now Bo)". That goes for someone who has left the course too.
- A name, a stretch or a reason with no letter or digit that shows, in any script, is refused with the reason. Any numeral counts as a digit. It's also refused if it has a hidden character that sets the direction of text, as one pasted from a contacts list may.
- Text that's already saved stays as it is, even if it would now be refused, and stops nothing. Editing a crew checks only the name or stretch that has changed.
- What people type reads in its own direction, which is that of its first letter, and keeps its place in the line. A name is followed by its date, which is never split, and each of the two names in "Ann (now Bo)" has its own direction.
- Every date on a line, a stamp, a flag or an answer has its year, and is in the reader's own time zone. It's in their own format if their browser has English among its languages, and otherwise in the American one.
- The board and a sheet show all their rows, with no pages. They print in the same order, a sheet's newest line first, by the browser's own command or by the Print button, which a phone doesn't show. A filed sheet prints too.
- Flags and corrections print with them, but no control or dialog does. Column headings repeat on each piece of paper, and no row or stamp is cut in two, unless it's taller than a page.
- While a page is out of touch with the server, its printout starts with "Not up to date: the server couldn't be reached.", and still has every row. That's so even if the screen's notice was dismissed, or a save is what's waiting for the server, and it stops once the page shows what the server has.
- The sample crews can only be loaded on an empty board. They arrive with a made-up history, are marked as samples on the board, on their sheets and under Crews, and then follow the same rules as any other crew. So they can stand beside real crews, and be ranked with them.
- A wall is planned at 1 to 30 courses. The plan can be changed, but not to less than what's standing.
