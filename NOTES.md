# Notes

## Open questions about the spec
- Is a file that's copied or moved over an open meeting.json another meeting (rule 12), or a change made by hand? The planner can't tell it from an editor's save, so it counts as a change made by hand, and the next save replaces it.
- Are two hard links to a meeting.json one meeting (rule 13)? They count as two copies, since a save replaces only its own folder's file. So both can be open, and neither planner loses work.

## Rules that must always hold
1. The interpreters never swap in the middle of something that I marked unbroken, even at one of its pauses.
2. Every spoken minute has exactly one interpreter. Nobody signs for longer than their longest turn, or starts again before they've had their rest.
3. If my order can be interpreted within those limits, I get turns. If it can't, I'm shown the first minute that no choice of turns can cover.
4. Every slide that's discussed gets its looking time exactly once, straight before its part, and nobody speaks or signs during it.
5. Looking time and silent reading never count as interpreting time.
6. The agenda and the turn sheet tell the same story as the screen.
7. I don't lose my outline: each change is saved, or I'm told that it wasn't, and a file that can't be read is left alone.
8. Marking or removing a pause never changes a segment's spoken minutes or its slides.
9. No turn is shorter than my shortest turn, not even the first or the last, unless rule 3 can't be kept without one.
10. Looking time and silent reading never help a turn to reach the shortest length.
11. With a shortest turn of 1, every meeting gets the same turns and sheets as before there was a shortest turn, unless two of its topics are one only because i, I, İ and ı are the same letter.
12. A planner never saves or prints over a meeting other than the one that it opened.
13. Two planners never edit one meeting at once, whatever names they reach it by.
14. In a window of 40 columns by 10 rows or more, the outline always shows a row of what's selected.

## Other rules
- Each interpreter states two limits: their longest turn, and the shortest rest between two of their own turns.
- The shortest turn is the meeting's, and is the same for both interpreters. It comes before every other preference, but it isn't one of their limits: it never makes a meeting fail or moves a failure, and it may be over a longest turn.
- If short turns can't be avoided, there are as few as possible, and then they fall short by the fewest minutes in all. The screen and the turn sheet say how many there are and when the first is, unless they have a failure to show. `--print` still exits with 0.
- When the shortest turn is over 1, the turn sheet gives it under the interpreters' limits.
- Preparation is a preference. It never makes a meeting fail, and never causes an extra handover in mid-flow.
- A handover in mid-flow, which is inside a part or an undivided segment, is a last resort, though it's better than a short turn. It falls on a whole minute, and never in an unbroken segment.
- A part's looking time is its slides times the meeting's seconds for each slide, rounded up to whole minutes by itself. An undivided segment counts as one part.
- Slides are numbered through a divided segment, and its looking time says which to show. An undivided segment's says how many.
- One interpreter signs all the parts of an unbroken segment. They may begin a new turn at a pause whose looking time is as long as their shortest rest.
- A new turn by the same interpreter at a pause counts as a turn begun at a pause when turns are chosen. It isn't a handover, so the line under the outline doesn't count it.
- A failure in a divided segment names the part. Its reason and advice are about the whole segment, since silent reading can't go between parts.
- A segment that's left with one part loses that part's heading. Undo brings it back.
- Deleting a part takes its minutes and slides with it. The next part of that segment is selected, or else the one before.
- A change is refused, with a reason, if it would leave a part with no minutes, divide silent reading, or take a segment's totals out of range.
- Silence counts as rest. After a silence as long as their shortest rest, the same interpreter may start a new turn. A shorter one leaves the turn running.
- A turn counts its spoken minutes on both sides of a silence, however long, since nobody changes places there.
- All of a demonstration counts as interpreting time, since someone may speak at any point of it.
- Silent reading gets no looking time, since nothing is being discussed.
- Only the first failure is shown. The turns up to it are shown and printed too, and both sheets then carry a warning.
- A segment's topic starts as its title. Preparation belongs to the topic, whatever its capitals, so it covers every segment with that topic. It's remembered if the topic goes out of use, or the interpreter is renamed. Topics are shown and saved as they were typed.
- The turn sheet marks an unprepared stretch only if the other interpreter has prepared for it.
- A new meeting starts at 10:00, with 30 seconds for each slide, turns of up to 20 minutes and rests of at least 10. Its shortest turn is 1, as it is in a file that doesn't give one.
- A segment, a longest or shortest turn and a rest are each 1 to 1,440 whole minutes. A segment has up to 999 slides in all its parts, and a slide gets 1 to 3,600 seconds. A time on the next day is written as 00:15+1.
- agenda.txt and turns.txt change only when p is pressed, so they don't follow later edits. If printing stops halfway, turns.txt says so in place of the turns, so that it never disagrees with agenda.txt.
- In the outline, ↑ and ↓ go through a segment or part that's taller than the screen a screenful at a time, and it stays selected meanwhile.
- Nothing gives way while the whole screen fits with one row of the page. Otherwise the page gets three rows, or all of an empty outline's first steps, before any hints or totals. The rows that are left go to the last line of hints, the outline's hints and the totals, in that order, each whole or not at all.
- If the messages alone are too long for the window, the verdict on the turns is cut first and "Not saved" last.
- Undo goes back to when the planner was opened.
- A second planner on a meeting is refused and exits with 1, though `--print` works meanwhile.
- `p` names the folder that it printed in, or says that the meeting is no longer there. It prints nothing through a sheet that's a symbolic link.
- A save that fails is tried again every two seconds. If it still fails at the end, the meeting is printed as JSON, and the program exits with 1, or by the signal if one stopped it.
