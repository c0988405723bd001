# Notes

## Rules that must always hold
1. The interpreters never swap in the middle of something that I marked unbroken, even at one of its pauses.
2. Every spoken minute has exactly one interpreter. Nobody signs for longer than their longest turn, or starts again before they've had their rest.
3. If my order can be interpreted within those limits, I get turns. If it can't, I'm shown the first minute that no choice of turns can cover.
4. No turn is shorter than my shortest turn, not even the first or the last, unless rule 3 can't be kept without one.
5. Looking time and silent reading never count as interpreting time, whether toward a longest turn or the shortest.
6. Every slide that's discussed gets its looking time exactly once, straight before its part, and nobody speaks or signs during it.
7. Marking or removing a pause never changes a segment's spoken minutes or its slides.
8. The agenda and the turn sheet tell the same story as the screen.
9. I don't lose my outline: each change is saved, or I'm told that it wasn't, and a file that can't be read is left alone.
10. A planner never saves or prints over a meeting other than the one that it opened, and two planners never edit one meeting at once, whatever names they reach it by.
11. In a window of 40 columns by 10 rows or more, the outline always shows a row of what's selected.

## Other rules

### Turns
- A rest is the time between two of an interpreter's own turns, and silence counts toward it. After a silence as long as their shortest rest, the same interpreter may begin a new turn. A shorter one leaves the turn running.
- A new turn by the same interpreter isn't a handover, so the line under the outline doesn't count it. At a pause, it still counts as a turn begun at a pause when turns are chosen.
- A handover in mid-flow falls on a whole minute.
- All of a demonstration counts as interpreting time, since someone may speak at any point of it.
- The shortest turn is the same for both interpreters, and may be over a longest turn. It never moves a failure.
- Of two choices with as many short turns, the better one falls short by fewer minutes in all. The note on short turns says how many there are and when the first is, and `--print` still exits with 0.
- Only the first failure is shown. The turns up to it are shown and printed too, and both sheets then carry a warning.
- A failure in a divided segment names the part. Its reason and advice are about the whole segment, since silent reading can't go between parts.

### Slides and topics
- A part's looking time is its slides times the meeting's seconds for each slide, rounded up to whole minutes by itself. An undivided segment counts as one part. Silent reading gets no looking time, since nothing is being discussed.
- Slides are numbered through a divided segment, and its looking time says which to show. An undivided segment's says how many.
- A segment's topic starts as its title, and is shown and saved as it was typed. Preparation covers every segment with that topic. It's remembered if the topic goes out of use, or the interpreter is renamed.

### Editing
- A new meeting starts at 10:00, with 30 seconds for each slide, turns of up to 20 minutes, rests of at least 10 and a shortest turn of 1.
- A change is refused, with a reason, if it would leave a part with no minutes, divide silent reading, or take a segment's totals out of range.
- Deleting a part takes its minutes and slides with it. The next part of that segment is selected, or else the one before.
- A segment that's left with one part loses that part's heading. Undo brings it back.
- Undo goes back to when the planner was opened.

### The screen and the sheets
- A time on the next day is written as 00:15+1.
- In the outline, ↑ and ↓ go through a segment or part that's taller than the screen a screenful at a time, and it stays selected meanwhile.
- Nothing gives way while the whole screen fits with one row of the outline or the sheet. Otherwise that gets three rows, or all of an empty outline's first steps, before any hints or totals. The rows that are left go to the last line of hints, the outline's hints and the totals, in that order, each whole or not at all.
- If the messages alone are too long for the window, the verdict on the turns is cut first and "Not saved" last.
- When the shortest turn is over 1, the turn sheet gives it under the interpreters' limits.
- The turn sheet marks an unprepared stretch only if the other interpreter has prepared for it.

### Saving and printing
- A second planner on a meeting is refused and exits with 1, though `--print` works meanwhile.
- A save that fails is tried again every two seconds. If it still fails at the end, the meeting is printed as JSON, and the program exits with 1, or by the signal if one stopped it.
- agenda.txt and turns.txt change only when `p` is pressed, so they don't follow later edits. If printing stops halfway, turns.txt says so in place of the turns, so that it never disagrees with agenda.txt.
- `p` names the folder that it printed in, or says that the meeting is no longer there. It prints nothing through a sheet that's a symbolic link.
