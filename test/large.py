#!/usr/bin/env python3
# Plans meetings far larger than any real one with the built program, and checks the turn sheets.
import json
import os
import re
import subprocess


def sizes(parts):
    """An undivided segment is written as it was before there were parts."""
    written = [{"minutes": minutes, "slides": slides} for minutes, slides in parts]
    return written[0] if len(parts) == 1 else {"stet_version": 2, "parts": written}


def check(name, segments, limits, is_unbroken=False, shortest_turn=1):
    """Each segment is a list of (minutes, slides), and each interpreter's limits are (turn, rest).
    Returns the lengths of the turns."""
    os.mkdir(name)
    meeting = {
        "shortest_turn": shortest_turn,
        "team": {
            who: {"name": who, "longest_turn": turn, "shortest_rest": rest, "prepared_topics": [who]}
            for who, (turn, rest) in limits.items()
        },
        "segments": [
            {
                "title": f"Item {index}",
                "kind": "talk",
                "topic": ["first", "second", "neither"][index % 3],
                "is_unbroken": is_unbroken,
                **sizes(parts),
            }
            for index, parts in enumerate(segments)
        ],
    }
    with open(f"{name}/meeting.json", "w") as file:
        json.dump(meeting, file)

    command = [os.environ["PROGRAM"], name, "--print", "turns"]
    sheet = subprocess.run(command, capture_output=True, encoding="utf-8", check=True).stdout
    turns = re.findall(r"^Turn \d+: (\w+), .*, (\d+) min of interpreting$", sheet, re.MULTILINE)
    spoken = sum(minutes for parts in segments for minutes, _ in parts)
    assert sum(int(length) for _, length in turns) == spoken, name
    assert all(int(length) <= limits[who][0] for who, length in turns), name
    return [int(length) for _, length in turns]


check("many-segments", [[(5, 1)]] * 20_000, {"first": (20, 10), "second": (25, 15)})
check("largest-segments", [[(1440, 999)]] * 100, {"first": (20, 10), "second": (25, 15)})

# This gives the search the most to keep: any turn is allowed, and every silence is a full rest.
check("most-choices", [[(1, 1)]] * 720, {"first": (1440, 1), "second": (1440, 1440)})

most_parts = [(1, 1)] * 999 + [(1, 0)] * 441
check("most-parts", [most_parts] * 100, {"first": (20, 10), "second": (25, 15)})
check("most-choices-of-pause", [most_parts], {"first": (1440, 1), "second": (1440, 1440)})

# The last 442 parts have no looking time between them, so they take one whole turn.
check("unbroken-parts", [most_parts] * 20, {"first": (442, 1), "second": (441, 1)}, is_unbroken=True)

usual = {"first": (20, 10), "second": (25, 15)}
assert min(check("long-turns", [most_parts] * 100, usual, shortest_turn=20)) >= 20

# Every turn is short, so there are as few as can cover 144,000 minutes.
assert len(check("all-turns-short", [most_parts] * 100, usual, shortest_turn=1440)) == 6400

widest = {"first": (1440, 1), "second": (1440, 1440)}
assert check("largest-shortest-turn", [most_parts] * 2, widest, shortest_turn=1440) == [1440, 1440]
