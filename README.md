# Interpreter Handover Planner

A full-screen terminal program for outlining a meeting that two sign language interpreters take turns to interpret. You arrange the talks, discussions, demonstrations and silent reading. It inserts looking time before slides, chooses the handovers, and prints an agenda for the team and a turn sheet for the interpreters. If no turns fit the interpreters' limits, it shows where they fail and why.

     Time   Min Segment                         Kind          Prepared Signed by
     10:00    4 Welcome                         discussion             ▸ 1 Ana
     10:04    3 Looking time, 5 slides
     10:07   15 The new cache                   talk          1 Ana      1 Ana
     10:22    1 Looking time, 2 slides
     10:23   22 [unbroken] Failover, live       demonstration 2 Ben    ▸ 2 Ben
     10:45    6 Rollout proposal                reading       2 Ben
     10:51    9 Rollout questions               discussion    2 Ben    ▸ 1 Ana
     11:00   21   continues                                            ▸ 2 Ben
     11:21    5 Next steps                      discussion             ▸ 1 Ana

A ▸ marks the start of a turn.

You can mark the natural pauses in a talk, a discussion or a demonstration. They divide it into parts, which move together. Each part's slides are looked at straight before it, and a handover goes to a pause rather than into mid-flow.

                The new cache                   talk
     10:00    3   Looking time, slides 1 to 5
     10:03   14   Part 1                                               ▸ 2 Ben
     10:17    4   Looking time, slides 6 to 12
     10:21   10   Part 2: Eviction                                       2 Ben
     10:31    3   Looking time, slides 13 to 18
     10:34   16   Part 3                                               ▸ 1 Ana

One interpreter signs all the parts of an unbroken segment. They may begin a new turn at a pause whose looking time is as long as their shortest rest.

## Running it

    stet build -o tmp/handover
    cp -r example tmp/review
    tmp/handover tmp/review                   # edit the example
    tmp/handover tmp/standup                  # start a new meeting
    tmp/handover tmp/review --print agenda    # or --print turns

Each meeting has a folder, and every change is saved at once in its meeting.json. `--print` writes a sheet to standard output, and exits with 3 if the turns fail.

| Key | What it does |
|-|-|
| ↑ ↓ | Select a part or an undivided segment, or scroll a sheet |
| s | Mark a pause in it: give the minutes and slides before the pause, and any heading for what follows |
| j | Join it to the part before, whose heading stays |
| + - | Make it a minute longer or shorter |
| d | Delete it |
| e | Edit it, along with its segment's other fields |
| a | Add a segment after the whole of the selected one |
| [ ] | Move the whole segment earlier or later |
| b | Mark the segment unbroken, or clear the mark |
| 1, 2 | Note that this interpreter has prepared for its topic, or hasn't |
| i | Set each interpreter's name, longest turn and shortest rest |
| m | Set the meeting's title, its start, the looking time for each slide, and the shortest turn |
| u | Undo |
| ← → | Go between the outline, the agenda and the turn sheet |
| p | Print both sheets into the folder, as agenda.txt and turns.txt |
| q | Quit |

In a window of 40 columns by 10 rows or more, the outline always shows a row of what's selected, unless a form covers it. The totals and the key hints give way first. After that the messages under the outline are cut short, but each keeps its first line.

Three things to watch for:
- `p` replaces any agenda.txt and turns.txt in the folder without asking, so notes that were added to them by hand are lost.
- The two interpreters may have the same name. The outline tells them apart as 1 and 2, but the sheets can't.
- Capitals don't matter in a topic, and i, I, İ and ı all count as one letter, since a topic doesn't say what language it's in. So "sır" and "sir" are one topic. Other accents count, so "resume" and "résumé" are two.

A handover inside a part or an undivided segment is *in mid-flow*. Of all the turns that fit the limits, it picks those with no turn under the meeting's *shortest turn*, in minutes of interpreting. Ties go to the fewest handovers in mid-flow, then the fewest minutes signed unprepared, then the fewest turns, then the fewest turns begun at a pause, then taking turns alternately, and then the most even lengths.

The shortest turn never makes a meeting fail. If the limits can't be kept without short turns, you get as few as possible, and they're as long as possible. The screen and the turn sheet then say so, unless they have a failure to show.

## Moved folders and links
A planner stays with the folder that it opened, and you can open that through a link.
- If you rename or move the folder, or repoint the link, your changes are still saved in the meeting that you opened, and `p` prints beside it. Whatever has the name by then is left alone.
- If you delete the folder, or move it to another disk, the screen says "Not saved" or "Not printed". A meeting that isn't saved is printed when you quit.
- A folder whose meeting.json is a symbolic link can't be edited, so open the folder that the link leads to. `--print` works on both. If meeting.json becomes such a link while it's open, the screen says "Not saved".
- A change made by hand to an open meeting.json is replaced at the next save. A file that you copy or move over it counts as a change by hand, so that is replaced too.
- Two hard links to a meeting.json are two copies of the meeting. Both can be open at once, and each gets just its own changes.

## The shortest turn in the meeting's file
It's `shortest_turn`, at the top level of meeting.json, and is a whole number of minutes from 1 to 1,440. A file with any other value is refused and left alone.

    { "title": "Standup", "shortest_turn": 5 }

If it's left out, it's 1. Every save writes it, and a planner from before there was a shortest turn can't open that file until the line is removed.

## Parts in the meeting's file
Each of the `segments` in meeting.json lists its `parts`, and an undivided one has just one.

    {
      "stet_version": 2,
      "title": "The new cache",
      "kind": "talk",
      "topic": "Caching",
      "is_unbroken": false,
      "parts": [
        { "minutes": 14, "slides": 5 },
        { "heading": "Eviction", "minutes": 10, "slides": 7 },
        { "minutes": 16, "slides": 6 }
      ]
    }

Each part has at least a minute, and may leave out `heading` and `slides`. Together they have at most 1,440 minutes and 999 slides. Silent reading has only one part, and an only part has no heading. A file that breaks these rules is refused and left alone.

A segment with `parts` needs `"stet_version": 2`. Without that it's read the older way, with its own `minutes` and `slides`, as in example/meeting.json. The next save writes every segment the new way, which a planner from before there were parts can't open.

## What's proved
These hold for every plan that the program makes (src/plan.stet, src/theorems.stet and src/failures.stet, with the limits defined in src/turns.stet):
- The interpreters never swap inside an unbroken segment. A turn begins inside one only at a pause, with the interpreter who was already signing.
- The turns run from the first spoken minute with no gap or overlap. None is longer than its interpreter's longest turn, and nobody begins one before they've had their rest.
- If any turns on whole minutes can cover the meeting within those limits, the plan's do. If none can, the failure is placed at the first minute that none can reach.
- No turn is under the shortest turn, unless the limits force it, and then as few as possible are. If the meeting fails, this is about the turns up to the failure. A turn's length is all its spoken minutes, even those on either side of a long silence.
- The reason for a failure is true. It's one of these three:
  - The segment is unbroken and too long for both interpreters, even with rests at its pauses.
  - The segment is unbroken, and nobody who could sign all of it can be ready when it starts.
  - A handover is allowed there, but the other interpreter hasn't had their rest.
- Every slide of a spoken segment gets its looking time exactly once, straight before its part. Looking time and silent reading never count toward a turn's length.

Marking or removing a pause never changes a segment's spoken minutes or its slides (src/meeting.stet). That `s` and `j` add or remove the pause where you asked is only tested.

The outline and both sheets take their lines from one running order (src/stretches.stet):
- It fills the meeting with no gap or overlap, and gives each minute to the looking time, the reading or the turn that the plan has there. It marks just the starts of turns and the handovers that the plan has.
- It never has anyone signing during looking time or silent reading, or taking over partway through an unbroken segment. It has an interpreter for every spoken minute up to a failure, and for none after it.

Turning the running order and a failure's reason into words and times of day is only tested.

For the meeting's file (src/main.stet, src/folder.stet and src/app.stet):
- Before it saves a meeting, the planner locks the folder, and then reads meeting.json. It saves only if that file held a valid meeting or was missing.
- It opens just one folder for changes. Every save and print writes through that open folder, and never through its name.
- A change counts as saved only once the write has succeeded.
- Autosave notices each change to the meeting, including an undo, and either saves it or sets the "Not saved" warning. It never clears that warning while a change is unsaved.
- `--print` changes no file.

It's only tested that the right text goes into the right file, that the lock is kept, that the open folder stays the same one when names change, that no link inside it is followed, that autosave runs after each key, and that its warning appears and stays on the screen.

## What's only tested
The generated meetings here have up to five short segments and three pauses, with any start time, and varied topics, limits and times for each slide.
- That the turns are the best by the preferences above, apart from how many are short. They're compared with a search of every possibility, on generated meetings.
- The text of the outline and the sheets: each row, heading, range of slides, note on preparation or on short turns, and interpreter's total. On generated meetings, each is compared with a model that goes a minute at a time (src/story.tests), and the three are compared with each other.
- The names, parts, limits and times in the explanation of a failure, and that its advice to shorten the segment, make two of it or add silent reading gets the turns further. Moving the segment, or allowing a handover inside it, may not be enough.
- Which spellings are the same topic.
- That the arrows reach every row of the outline on a short screen, and that from 40 by 10 up the selected row and the start of each message stay in sight.
- The keys, the forms and undo, and that a meeting comes back unchanged from a form or from its file, and that a file from before there were parts, or a shortest turn, still opens.
- Saving and printing, including a full or failing disk, a kill, a power cut, an unreadable file and a second planner on the same meeting. Generated runs move folders and repoint links while planners are open, and check each meeting's files after every step.
- That it doesn't crash. Arithmetic and indexes that aren't proved safe are checked as it runs, and the proofs about results cover the calls that return.

The ranges of numbers are checked when they're typed or read from the file.
