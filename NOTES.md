# Notes

## Open questions about the spec
- **Which limits do interpreters state?** The spec doesn't list them. Here each states two: the longest turn, and the shortest rest between two of their own turns. Without a rest, a one-minute turn would count as relief.
- **May a handover fall inside a segment that isn't marked unbroken?** The spec says that handovers are chosen between segments, and also that they never fall inside an unbroken one. Here they may, on a whole minute, but as seldom as the limits allow.
- **Is preparation a limit or a preference?** Here it's a preference. It never makes a meeting fail, and never causes an extra handover inside a segment.
- **How long is looking time?** Here it's the segment's slides times the meeting's seconds for each slide, rounded up to whole minutes, and it all comes before the segment. To look at slides in batches, split the talk into several segments.
- **May the two interpreters have the same name?** Here they may. The outline tells them apart as 1 and 2, but the sheets can't: every turn is "Alex". The alternatives are to refuse the second name, or to number them on the sheets too.
- **May p replace a file that the planner didn't write?** Here it replaces any agenda.txt and turns.txt in the folder without asking, so notes added to them by hand are lost. The alternative is to ask first.

## Rules that must always hold
1. The interpreters never swap in the middle of something that I marked unbroken.
2. Every spoken minute has exactly one interpreter. Nobody signs for longer than their longest turn, or starts again before they've had their rest.
3. If my order can be interpreted within those limits, I get turns. If it can't, I'm shown the first minute that no choice of turns can cover.
4. I get time to look at slides before they're discussed, and nobody speaks or signs during it.
5. Looking time and silent reading never count as interpreting time.
6. The agenda and the turn sheet tell the same story as the screen.
7. I don't lose my outline: each change is saved, or I'm told that it wasn't, and a file that can't be read is left alone.

## Other rules
- Silence counts as rest. After a silence as long as their shortest rest, the same interpreter may start a new turn. A shorter one leaves the turn running.
- All of a demonstration counts as interpreting time, since someone may speak at any point of it.
- Silent reading gets no looking time, since nothing is being discussed.
- Only the first failure is shown. The turns up to it are shown and printed too, and both sheets then carry a warning.
- A segment's topic starts as its title. Preparation belongs to the topic, whatever its capitals, so it covers every segment with that topic. It's remembered if the topic goes out of use, or the interpreter is renamed.
- The turn sheet marks an unprepared stretch only if the other interpreter has prepared for it.
- A new meeting starts at 10:00, with 30 seconds for each slide, turns of up to 20 minutes and rests of at least 10.
- A segment, a turn and a rest are each 1 to 1,440 whole minutes. A segment has up to 999 slides, and a slide gets 1 to 3,600 seconds. A time on the next day is written as 00:15+1.
- agenda.txt and turns.txt change only when p is pressed, so they don't follow later edits. If printing stops halfway, turns.txt says so in place of the turns, so that it never disagrees with agenda.txt.
- In the outline, ↑ and ↓ go through a segment that's taller than the screen a screenful at a time, and it stays selected meanwhile.
- Undo goes back to when the planner was opened.
- Only one planner can have a folder open, though `--print` works meanwhile. Changes made to meeting.json by hand while it's open are overwritten at the next save.
- A save that fails is tried again every two seconds. If it still fails at the end, the meeting is printed as JSON, and the program exits with 1, or by the signal if one stopped it.
