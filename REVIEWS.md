# Reviews

## 2027-01-07, after the shortest turn (67b6d26)
I found one bug, which loses a meeting. I found none in the turns or the sheets.

### Bug: an open planner saves over another meeting that has taken its folder's name
1. Run `cp -r example standup` and `handover standup`, and leave that planner open.
2. In another terminal, put the meeting away with `mv standup last-week`.
3. There, run `handover standup`, which starts a new meeting. Add a 40-minute talk, "Budget", and quit. It exits with 0, and standup/meeting.json has the talk.
4. In the first planner, press `+` and then `q`.

**The right answer:** "Budget" survives. The first planner either saves its own meeting, which is now in last-week, or says that it didn't save. NOTES.md says "I don't lose my outline" (rule 7) and "Only one planner can have a folder open". Its exception is for changes made by hand, and this meeting was made and saved in a planner.

**What it did:** standup/meeting.json now holds "Storage design review", and "Budget" is gone for good. The first planner showed no warning, and exited with 0. last-week/meeting.json doesn't have the extra minute either.

It can also happen with no key pressed at the time. After step 2, press `+` in the first planner, which says "Not saved". Then move another meeting's folder to standup. Within three seconds that meeting is overwritten, and the warning goes. That happened while a second planner had the new folder open too, and neither said anything.

### For the owner to decide
I saw each of these. They follow README.md and NOTES.md, so I don't count them as bugs.
- **A turn can count both sides of a long silence toward the shortest turn.** Take a 25-minute talk, 30 minutes of reading and a 2-minute wrap-up, with the example's limits and a shortest turn of 5. Ben takes over in mid-flow at 10:13, so that the wrap-up at 10:55 ends a "14 min" turn. He still comes back after half an hour to sign for two minutes, nothing calls that short, and the talk has gained a handover. Should a silence as long as a rest end the turn?
- **A short turn that can't be avoided isn't a failure.** A 3-minute meeting with a shortest turn of 5 gets its turn and a warning, and `--print` exits with 0. This is the open question in NOTES.md.
- **A failure's advice may not be enough.** For an unbroken talk of 45 minutes, with turns of 20 and rests of 30, it says to shorten it or allow a handover inside it. With the handover allowed, it fails at 10:40 instead of 10:20.
- **Work can be lost without a question.** `p` replaces notes that were added to agenda.txt. The next save replaces a change made by hand to an open meeting.json. A segment deleted with `d` can't be brought back once the terminal has closed.
- **Printed sheets go out of date silently.** After `p` and then `d`, agenda.txt still lists the deleted segment.
- **Two interpreters may have the same name.** The agenda then says "pause while Sam takes over" from Sam.
- **Slides in silent reading aren't mentioned.** Reading with 10 slides is accepted, and the agenda says nothing of them.

Not in the notes: on a very small screen, such as 60 by 12, the key hints leave no room for any row of the outline, and nothing says so.

### What I tried
- **Turns:** 10,000 random meetings through `--print`, against a search of my own, with up to nine segments of up to five parts. About 2,300 failed, and 1,100 more needed a short turn. The limits, every preference, the failure's minute, the exit code, and both sheets' times and handovers all agreed.
- **Speed:** 150 day-long meetings, with limits and shortest turns from 1 to 1,440. The slowest took 0.6 s.
- **The screen, in a real terminal:** bursts of keys, pasting, command keys and clicks while a form is open, undoing everything, long and Japanese titles, small screens, Ctrl-C and a closed terminal.
- **Files:** empty, cut short, doubled, with a byte-order mark, repeated or unknown fields, other versions, escape codes and bad shortest turns. Also a second planner through a link to the folder, a meeting.json that links out of its folder (it's refused), and a full standard output.
