# Interpreter Handover Planner

This is a full-screen terminal program for planning a meeting that two sign language interpreters take turns to interpret. You arrange the talks, discussions, demonstrations and silent reading, and the planner chooses where the interpreters hand over. A deaf colleague can't study a slide while watching the signing, so it also puts silent *looking time* before slides are discussed.

It prints an agenda for the team and a turn sheet for the interpreters. If no turns fit the interpreters' limits, it shows where they fail and why.

## A first run
From the top of this project, build the planner, copy the example meeting and print its agenda.

```sh
stet build -o tmp/handover
cp -r example tmp/review
tmp/handover tmp/review --print agenda
```

The last command prints this.

```text
Storage design review: agenda
10:00 to 11:26, interpreted by Ana and Ben

10:00    4 min  Welcome (discussion)
10:04    3 min  Looking time: 5 slides for “The new cache”
10:07   15 min  The new cache (talk)
10:22    1 min  Looking time: 2 slides for “Failover, live”
10:23           Handover: pause while Ben takes over
10:23   22 min  Failover, live (demonstration, unbroken)
10:45    6 min  Silent reading: Rollout proposal
10:51           Handover: pause while Ana takes over
10:51    9 min  Rollout questions (discussion)
11:00           Handover: pause while Ben takes over
11:00   21 min  Rollout questions, continued
11:21           Handover: pause while Ana takes over
11:21    5 min  Next steps (discussion)

In looking time, show the slides and say nothing. Nobody can study a slide
while watching an interpreter.

In a demonstration, explain each step first, and then show it without
talking.
```

Use `--print turns` for the turn sheet. If the turns fail, the sheet says where, and the command exits with 3.

## Planning a meeting
Each meeting has a folder. Run `tmp/handover tmp/review` to edit the example, or name a new folder, as in `tmp/handover tmp/standup`, to start a new meeting. The screen shows the outline, in which a ▸ marks the start of a turn.

```text
 Time   Min Segment                         Kind          Prepared Signed by
 10:00    4 Welcome                         discussion             ▸ 1 Ana
 10:04    3 Looking time, 5 slides
 10:07   15 The new cache                   talk          1 Ana      1 Ana
 10:22    1 Looking time, 2 slides
 10:23   22 [unbroken] Failover, live       demonstration 2 Ben    ▸ 2 Ben
 10:45    6 Rollout proposal                reading       2 Ben
 10:51    9 Rollout questions               discussion    2 Ben    ▸ 1 Ana
 11:00   21   continues                                            ▸ 2 Ben
 11:21    5 Next steps                      discussion             ▸ 1 Ana
```

In a new meeting, press `m` to name it, `i` to enter the interpreters' limits, and `a` to add each *segment*, such as a talk. Every change is planned and saved at once. When you're done, press `p` to print the sheets and `q` to quit.

| Key | What it does |
|-|-|
| ↑ ↓ | Select a part or an undivided segment, or scroll a sheet |
| s | Mark a pause in it: give the minutes and slides before the pause, and any heading for what follows |
| j | Join it to the part before, whose heading stays |
| + or = | Make it a minute longer |
| - | Make it a minute shorter |
| d | Delete it |
| e or Enter | Edit it, along with its segment's other fields |
| a | Add a segment after the whole of the selected one |
| [ ] | Move the whole segment earlier or later |
| b | Mark the segment unbroken, or clear the mark |
| 1, 2 | Note that this interpreter has prepared for its topic, or hasn't |
| i | Set each interpreter's name, longest turn and shortest rest |
| m | Set the meeting's title, its start, the looking time for each slide, and the shortest turn |
| u | Undo |
| ← → | Go between the outline, the agenda and the turn sheet |
| p | Print both sheets into the folder, as agenda.txt and turns.txt |
| q | Quit |

In a window of 40 columns by 10 rows or more, the outline always shows a row of what's selected, unless a form covers it. The totals and the key hints give way first. After that the messages under the outline are cut short, but each keeps its first line.

### Pauses and unbroken segments
You can mark the natural pauses in a talk, a discussion or a demonstration. They divide it into *parts*, which move together. Each part's slides are looked at straight before it, and a handover goes to a pause rather than into the middle of a part.

```text
            The new cache                   talk
 10:00    3   Looking time, slides 1 to 5
 10:03   14   Part 1                                               ▸ 2 Ben
 10:17    4   Looking time, slides 6 to 12
 10:21   10   Part 2: Eviction                                       2 Ben
 10:31    3   Looking time, slides 13 to 18
 10:34   16   Part 3                                               ▸ 1 Ana
```

If you mark a segment *unbroken*, one interpreter signs all its parts. They may begin a new turn at a pause whose looking time is as long as their shortest rest.

### How the turns are chosen
Each interpreter has two limits, which are their *longest turn* and their *shortest rest*. Of all the turns that fit those limits, the planner chooses by the preferences below. Each one only breaks ties in those above it.

1. No turn is under the meeting's *shortest turn*, in minutes of interpreting.
2. The fewest handovers fall *in mid-flow*, which means inside a part or an undivided segment.
3. The fewest minutes are signed by someone who hasn't prepared for the topic.
4. There are the fewest turns.
5. The fewest turns begin at a pause.
6. The interpreters take turns alternately.
7. The turns' lengths are the most even.

A preference never makes a meeting fail. If the limits can't be kept without short turns, you get as few as possible, and they're as long as possible. The screen and the turn sheet then say so, unless they have a failure to show.

## Things to watch for
- `p` replaces any agenda.txt and turns.txt in the folder without asking, so notes that were added to them by hand are lost.
- The two interpreters may have the same name. The outline tells them apart as 1 and 2, but the sheets can't.
- Capitals don't matter in a topic, and i, I, İ and ı all count as one letter, since a topic doesn't say what language it's in. So "sır" and "sir" are one topic. Other accents count, so "resume" and "résumé" are two.

## The meeting's file
A meeting is saved in its folder as meeting.json, which you can also write by hand. This is a whole file, for the talk in three parts above.

```json
{
  "title": "Cache review",
  "start": { "hour": 10, "minute": 0 },
  "seconds_per_slide": 30,
  "shortest_turn": 5,
  "team": {
    "first": { "name": "Ana", "longest_turn": 20, "shortest_rest": 10, "prepared_topics": [] },
    "second": { "name": "Ben", "longest_turn": 25, "shortest_rest": 15, "prepared_topics": [] }
  },
  "segments": [
    {
      "stet_version": 2,
      "title": "The new cache",
      "kind": "talk",
      "topic": "Caching",
      "is_unbroken": false,
      "parts": [
        { "minutes": 14, "slides": 5 },
        { "heading": "Eviction", "minutes": 10, "slides": 7 },
        { "minutes": 16, "slides": 6 }
      ]
    }
  ]
}
```

A file that breaks any of these rules is refused and left alone.
- `shortest_turn`, `longest_turn` and `shortest_rest` are whole minutes from 1 to 1,440, and `seconds_per_slide` is from 1 to 3,600. If `shortest_turn` is left out, it's 1.
- A segment's `kind` is `talk`, `discussion`, `demonstration` or `reading`.
- Each part has at least a minute, and may leave out `heading` and `slides`. A segment's parts together have at most 1,440 minutes and 999 slides.
- An undivided segment has just one part, which has no heading. Silent reading is always undivided.
- A segment with `parts` needs `"stet_version": 2`. Without that it's read the older way, with its own `minutes` and `slides`, as in example/meeting.json.

Every save writes `parts` and `shortest_turn`, so a planner from before those existed can't open the saved file.

### Moved folders and links
A planner stays with the folder that it opened, and you can open that through a link.
- If you rename or move the folder, or repoint the link, your changes are still saved in the meeting that you opened, and `p` prints beside it. Whatever has the name by then is left alone.
- If you delete the folder, or move it to another disk, the screen says "Not saved" or "Not printed". A meeting that isn't saved is printed when you quit.
- A folder whose meeting.json is a symbolic link can't be edited, so open the folder that the link leads to. `--print` works on both. If meeting.json becomes such a link while it's open, the screen says "Not saved".
- A change made by hand to an open meeting.json is replaced at the next save. A file that you copy or move over it counts as a change by hand, so that is replaced too.
- Two hard links to a meeting.json are two copies of the meeting. Both can be open at once, and each gets just its own changes.

## What's proved
These hold for every plan that the program makes (src/plan.stet, src/theorems.stet and src/failures.stet, with the limits defined in src/turns.stet):
- The interpreters never swap inside an unbroken segment. A turn begins inside one only at a pause, with the interpreter who was already signing.
- The turns run from the first spoken minute with no gap or overlap. None is longer than its interpreter's longest turn, and nobody begins one before they've had their rest.
- If any turns on whole minutes can cover the meeting within those limits, the plan's do. If none can, the failure is placed at the first minute that none can reach.
- No turn is under the shortest turn, unless the limits force it, and then as few as possible are. If the meeting fails, this is about the turns up to the failure. A turn's length is all its spoken minutes, even those on either side of a long silence.
- The reason for a failure is true. It's one of these three:
  - The segment is unbroken and too long for both interpreters, even with rests at its pauses.
  - The segment is unbroken, and nobody who could sign all of it can be ready when it starts.
  - A handover is allowed there, but the other interpreter hasn't had their rest.
- Every slide of a spoken segment gets its looking time exactly once, straight before its part. Looking time and silent reading never count toward a turn's length.

Marking or removing a pause never changes a segment's spoken minutes or its slides (src/meeting.stet). That `s` and `j` add or remove the pause where you asked is only tested.

The outline and both sheets take their lines from one running order (src/stretches.stet):
- It fills the meeting with no gap or overlap, and gives each minute to the looking time, the reading or the turn that the plan has there. It marks just the starts of turns and the handovers that the plan has.
- It never has anyone signing during looking time or silent reading, or taking over partway through an unbroken segment. It has an interpreter for every spoken minute up to a failure, and for none after it.

Turning the running order and a failure's reason into words and times of day is only tested.

These hold for the meeting's file (src/main.stet, src/folder.stet and src/app.stet):
- Before it saves a meeting, the planner locks the folder, and then reads meeting.json. It saves only if that file held a valid meeting or was missing.
- It opens just one folder for changes. Every save and print writes through that open folder, and never through its name.
- A change counts as saved only once the write has succeeded.
- Autosave notices each change to the meeting, including an undo, and either saves it or sets the "Not saved" warning. It never clears that warning while a change is unsaved.
- `--print` changes no file.

It's only tested that the right text goes into the right file, that the lock is kept, that the open folder stays the same one when names change, that no link inside it is followed, that autosave runs after each key, and that its warning appears and stays on the screen.

## What's only tested
The generated meetings in these tests have up to five short segments and three pauses, with any start time, and varied topics, limits and times for each slide.
- The turns are the best by all the preferences above. Only the number of short turns is proved, and the rest is compared with a search of every possibility, on generated meetings.
- The outline and the sheets have the right text in each row, heading, range of slides, note on preparation or on short turns, count of handovers and interpreter's total. On generated meetings, each is compared with a model that goes a minute at a time (src/story.tests), and the three are compared with each other.
- The explanation of a failure has the right names, parts, limits and times. Its advice to shorten the segment, make two of it or add silent reading gets the turns further. Moving the segment, or allowing a handover inside it, may not be enough.
- Two spellings are the same topic just when they have the same letters.
- The arrows reach every row of the outline on a short screen. From 40 by 10 up, the selected row and the start of each message stay in sight.
- The keys, the forms and undo do what this page says. A meeting comes back unchanged from a form or from its file, and a file from before there were parts, or a shortest turn, still opens.
- Saving and printing cope with a full or failing disk, a kill, a power cut, an unreadable file and a second planner on the same meeting. Generated runs move folders and repoint links while planners are open, and check each meeting's files after every step.
- The planner doesn't crash. Arithmetic and indexes that aren't proved safe are checked as it runs, and the proofs about results cover the calls that return.

The ranges of numbers are checked when they're typed or read from the file.

To run the proofs and the tests, use `stet prove --thorough` and then `stet test --thorough --scripts`. AGENTS.md says where each kind of test is.
