#!/usr/bin/env python3
# Plans meetings far larger than any real one with the built program, and checks the turn sheets.
import json
import os
import re
import subprocess


def check(name, segments, limits):
    """Each segment is (minutes, slides), and each interpreter's limits are (turn, rest)."""
    os.mkdir(name)
    meeting = {
        "team": {
            who: {"name": who, "longest_turn": turn, "shortest_rest": rest, "prepared_topics": [who]}
            for who, (turn, rest) in limits.items()
        },
        "segments": [
            {
                "title": f"Part {index}",
                "kind": "talk",
                "minutes": minutes,
                "topic": ["first", "second", "neither"][index % 3],
                "slides": slides,
            }
            for index, (minutes, slides) in enumerate(segments)
        ],
    }
    with open(f"{name}/meeting.json", "w") as file:
        json.dump(meeting, file)

    command = [os.environ["PROGRAM"], name, "--print", "turns"]
    sheet = subprocess.run(command, capture_output=True, encoding="utf-8", check=True).stdout
    turns = re.findall(r"^Turn \d+: (\w+), .*, (\d+) min of interpreting$", sheet, re.MULTILINE)
    assert sum(int(length) for _, length in turns) == sum(minutes for minutes, _ in segments), name
    assert all(int(length) <= limits[who][0] for who, length in turns), name


check("many-segments", [(5, 1)] * 20_000, {"first": (20, 10), "second": (25, 15)})
check("largest-segments", [(1440, 999)] * 100, {"first": (20, 10), "second": (25, 15)})

# This gives the search the most to keep: any turn is allowed, and every silence is a full rest.
check("most-choices", [(1, 1)] * 720, {"first": (1440, 1), "second": (1440, 1440)})
