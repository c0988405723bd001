# Interpreter Handover Planner

A full-screen terminal program for outlining a meeting that two sign language interpreters take turns to interpret. You arrange the talks, discussions, demonstrations and silent reading. It inserts looking time before slides, chooses the handovers, and prints an agenda for the team and a turn sheet for the interpreters. If no turns fit the interpreters' limits, it shows where they fail and why.

     Time   Min Segment                         Kind          Prepared Signed by
     10:00    4 Welcome                         discussion             ▸ 1 Ana
     10:04    3 Looking time, 5 slides
     10:07   15 The new cache                   talk          1 Ana      1 Ana
     10:22    1 Looking time, 2 slides
     10:23   22 [unbroken] Failover, live       demonstration 2 Ben    ▸ 2 Ben
     10:45    6 Rollout proposal                reading       2 Ben
     10:51    9 Rollout questions               discussion    2 Ben    ▸ 1 Ana
     11:00   21   continues                                            ▸ 2 Ben
     11:21    5 Next steps                      discussion             ▸ 1 Ana

A ▸ marks the start of a turn.

## Running it

    stet build -o tmp/handover
    cp -r example tmp/review
    tmp/handover tmp/review                   # edit the example
    tmp/handover tmp/standup                  # start a new meeting
    tmp/handover tmp/review --print agenda    # or --print turns

Each meeting has a folder, and every change is saved at once in its meeting.json. `--print` writes a sheet to standard output, and exits with 3 if the turns fail.

| Key | What it does |
|-|-|
| ↑ ↓ | Select a segment, or scroll a sheet |
| a, e, d | Add a segment after the selected one, edit it, or delete it |
| [ ] | Move it earlier or later |
| + - | Make it a minute longer or shorter |
| b | Mark it unbroken, or clear the mark |
| 1, 2 | Note that this interpreter has prepared for its topic, or hasn't |
| i | Set each interpreter's name, longest turn and shortest rest |
| m | Set the meeting's title, its start, and the looking time for each slide |
| u | Undo |
| ← → | Go between the outline, the agenda and the turn sheet |
| p | Print both sheets into the folder, as agenda.txt and turns.txt |
| q | Quit |

Of all the turns that fit the limits, it picks those with the fewest handovers inside segments. Ties go to the fewest minutes signed unprepared, then the fewest turns, then taking turns alternately, and then the most even lengths.

## What's proved
These hold for every plan that the program makes (src/plan.stet, with the limits defined in src/turns.stet):
- No turn begins inside an unbroken segment.
- The turns run from the first spoken minute with no gap or overlap. None is longer than its interpreter's longest turn, and nobody begins one before they've had their rest.
- If any turns on whole minutes can cover the meeting within those limits, the plan's do. If none can, the failure is placed at the first minute that none can reach.
- The reason for a failure is true. Either the segment is unbroken and too long for both, or it's unbroken and no turns could have anyone who may sign all of it ready at its start, or a handover is allowed but the other interpreter hasn't had their rest. Putting the reason into words is only tested.
- Each spoken segment comes straight after looking time for all of its slides. Neither that nor silent reading is ever among the minutes that a turn counts.

The outline and both sheets take their lines from one running order (src/stretches.stet):
- It fills the meeting with no gap or overlap, and gives each minute to the looking time, the reading or the turn that the plan has there. It marks just the starts of turns and the handovers that the plan has.
- It never has anyone signing during looking time or silent reading, or joining an unbroken segment partway. It has an interpreter for every spoken minute up to a failure, and for none after it.

Those proofs stop at the running order. Turning it into text and times of day is only tested.

For the meeting's file (src/main.stet, src/folder.stet and src/app.stet):
- No meeting is saved until the folder's lock has been taken, and after that the file has been read as a valid meeting or found to be missing. `--print` changes no file.
- `save_changes` records a change as saved only once the write has succeeded.
- Each of `App`'s actions that changes the meeting gives it a new revision. `autosave` either saves a new revision or sets the warning, and never clears that warning while a change is unsaved.

Those proofs don't say which file is written or what's in it, that the lock is kept, that `autosave` runs after each key, or that its warning is drawn. Those are only tested.

## What's only tested
The generated meetings here have up to five short segments, with any start time, and varied topics, limits and times for each slide.
- That the turns are the best by the preferences above. They're compared with a search of every possibility, on generated meetings.
- The text of the outline and the sheets: each row, heading, note on preparation and interpreter's total. On generated meetings, each is compared with a model that goes a minute at a time (src/story.tests), and the three are compared with each other.
- The names, limits and times in the explanation of a failure, and that its advice to shorten, split or add silent reading gets the turns further. Moving the segment, or allowing a handover inside it, may not be enough.
- That the arrows reach every row of the outline on a short screen.
- The keys, the forms and undo, and that a meeting comes back unchanged from a form or from its file.
- Saving and printing, including a full or failing disk, a kill, a power cut, an unreadable file and a second planner on the same folder.
- That it doesn't crash. Arithmetic and indexes that aren't proved safe are checked as it runs, and the proofs about results cover the calls that return.

The ranges of numbers are checked when they're typed or read from the file.
