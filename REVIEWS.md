# Reviews

## 2027-01-07, after the shortest turn (67b6d26)
I found one bug, which loses a meeting. I found none in the turns or the sheets.

### Bug: an open planner saves over another meeting that has taken its folder's name
1. Run `cp -r example standup` and `handover standup`, and leave that planner open.
2. In another terminal, put the meeting away with `mv standup last-week`.
3. There, run `handover standup`, which starts a new meeting. Add a 40-minute talk, "Budget", and quit. It exits with 0, and standup/meeting.json has the talk.
4. In the first planner, press `+` and then `q`.

**The right answer:** "Budget" survives. The first planner either saves its own meeting, which is now in last-week, or says that it didn't save. NOTES.md says "I don't lose my outline" (rule 7) and "Only one planner can have a folder open". Its exception is for changes made by hand, and this meeting was made and saved in a planner.

**What it did:** standup/meeting.json now holds "Storage design review", and "Budget" is gone for good. The first planner showed no warning, and exited with 0. last-week/meeting.json doesn't have the extra minute either.

It can also happen with no key pressed at the time. After step 2, press `+` in the first planner, which says "Not saved". Then move another meeting's folder to standup. Within three seconds that meeting is overwritten, and the warning goes. That happened while a second planner had the new folder open too, and neither said anything.

### For the owner to decide
I saw each of these. They follow README.md and NOTES.md, so I don't count them as bugs.
- **A turn can count both sides of a long silence toward the shortest turn.** Take a 25-minute talk, 30 minutes of reading and a 2-minute wrap-up, with the example's limits and a shortest turn of 5. Ben takes over in mid-flow at 10:13, so that the wrap-up at 10:55 ends a "14 min" turn. He still comes back after half an hour to sign for two minutes, nothing calls that short, and the talk has gained a handover. Should a silence as long as a rest end the turn?
- **A short turn that can't be avoided isn't a failure.** A 3-minute meeting with a shortest turn of 5 gets its turn and a warning, and `--print` exits with 0. This is the open question in NOTES.md.
- **A failure's advice may not be enough.** For an unbroken talk of 45 minutes, with turns of 20 and rests of 30, it says to shorten it or allow a handover inside it. With the handover allowed, it fails at 10:40 instead of 10:20.
- **Work can be lost without a question.** `p` replaces notes that were added to agenda.txt. The next save replaces a change made by hand to an open meeting.json. A segment deleted with `d` can't be brought back once the terminal has closed.
- **Printed sheets go out of date silently.** After `p` and then `d`, agenda.txt still lists the deleted segment.
- **Two interpreters may have the same name.** The agenda then says "pause while Sam takes over" from Sam.
- **Slides in silent reading aren't mentioned.** Reading with 10 slides is accepted, and the agenda says nothing of them.

Not in the notes: on a very small screen, such as 60 by 12, the key hints leave no room for any row of the outline, and nothing says so.

### What I tried
- **Turns:** 10,000 random meetings through `--print`, against a search of my own, with up to nine segments of up to five parts. About 2,300 failed, and 1,100 more needed a short turn. The limits, every preference, the failure's minute, the exit code, and both sheets' times and handovers all agreed.
- **Speed:** 150 day-long meetings, with limits and shortest turns from 1 to 1,440. The slowest took 0.6 s.
- **The screen, in a real terminal:** bursts of keys, pasting, command keys and clicks while a form is open, undoing everything, long and Japanese titles, small screens, Ctrl-C and a closed terminal.
- **Files:** empty, cut short, doubled, with a byte-order mark, repeated or unknown fields, other versions, escape codes and bad shortest turns. Also a second planner through a link to the folder, a meeting.json that links out of its folder (it's refused), and a full standard output.

## 2027-01-07, a second look (fc485de)
I found two more ways to lose a meeting, both through a symbolic link, and one small bug in matching topics. The code hasn't changed since the review above, so its bug is still open.

### Bug: two planners can have one meeting open, and one saves over the other
1. Run `mkdir team`, `cp -r example team/jan` and `ln -s jan/meeting.json team/meeting.json`, so that `team` stands for this month's meeting.
2. Run `handover team`, and in another terminal `handover team/jan`. Both open.
3. In the second, add a 9-minute talk, "Budget", and quit. `handover team --print agenda` lists it.
4. In the first, press `+` and then `q`.

**The right answer:** "Budget" survives, or the second planner is refused with "that meeting is open in another planner". NOTES.md says "I don't lose my outline" (rule 7). Nothing was moved or changed by hand while a planner was open.

**What it did:** "Budget" is gone from team/jan/meeting.json. Neither planner gave a warning, and both exited with 0.

### Bug: an open planner saves over another meeting when a link to its folder is repointed
This is a near relation of the first review's bug. But no folder is moved, so README.md's advice to "quit before you move a folder" doesn't prevent it.
1. Run `cp -r example w1` and `ln -s w1 current`. Have another meeting, titled "Budget", in `w2`.
2. Run `handover current`, and leave it open.
3. In another terminal, run `ln -sfn w2 current`.
4. In the planner, press `+` and then `q`.

**The right answer:** w2 is left alone, and the change is saved in w1 or reported as not saved (rule 7).

**What it did:** w2/meeting.json now holds "Storage design review", and "Budget" is gone for good. There was no warning, and it exited with 0.

### Small bug: a Turkish topic doesn't match itself in other capitals
1. In a new meeting, add a 15-minute talk "İzin", 10 minutes of reading, and a 15-minute talk "izin".
2. Select the first talk, and press `2`.

**The right answer:** Second has prepared for both talks and signs both, as happens with "Leave" and "leave". NOTES.md says that preparation belongs to the topic "whatever its capitals", and İ is the Turkish capital of i.

**What it did:** the later talk shows nobody as prepared, and goes to First with no note on the turn sheet. "Işık" and "IŞIK" don't match either. The German, Greek and French topics that I tried did.

### For the owner to decide
The first review's list still stands. I have one thing to add.
- **Spaces inside a topic count.** With two spaces between its words, it's a different topic from the same words with one, so preparation for one doesn't cover the other.

### What I tried
- **Editing:** 300 sessions of 70 random actions in the built program, with every form, undo, canceled forms, resizing down to no rows, and Persian, Japanese and emoji text. I compared the saved file with a model of my own, and `p`'s sheets with `--print`. None panicked, and 299 agreed. In the other, an arrow left the selection one place off, and five reruns agreed. It seems to have arrived while the screen was tiny, where the arrows go a screenful at a time, as NOTES.md says. Doing that by hand had the same effect.
- **Older planners:** on 3,000 meetings of up to 22 segments, both sheets match the build from before the shortest turn, byte for byte (rule 11). The 1,500 with no parts also match the build from before parts, and print the same from either layout of the file.
- **Changing one thing:** in those meetings, neither a shortest turn nor swapping the interpreters moved a failure, and looser limits never brought one forward. In all 1,095 that failed, the advice to shorten, split or add reading got past the failure.
- **The terminal:** the wheel, paging keys and resizing while a form is open, Ctrl-Z and `fg` with a field half typed, and the "Not saved" warning on small screens.
- **Folders:** one meeting's folder inside another's with both open, one deleted while open, dangling links, an agenda.txt that links to meeting.json (it's refused), odd and non-UTF-8 names, options in any order, and a private meeting.json (it stays private).
