#!/usr/bin/env python3
"""Lays the built program's reports out by Unicode's rules for direction, using FriBidi."""
import ctypes
import ctypes.util
import json
import os
import random
import re
import subprocess
import sys
from pathlib import Path
from unicodedata import bidirectional

library = ctypes.util.find_library("fribidi")
if not library:
    Path(os.environ["SKIP_FILE"]).write_text("FriBidi isn't installed")
    sys.exit()

fribidi = ctypes.CDLL(library)
LEFT_TO_RIGHT = 0x110
NO_MARKS = str.maketrans("", "", "\u200e\u200f\u061c")
EXAMPLE = (Path(__file__).parent.parent / "examples/final.json").read_bytes()
rng = random.Random(2027)


def run(event, command, *names):
    return subprocess.run(
        [os.environ["PROGRAM"], command, "-", *names],
        input=json.dumps(event), stdout=subprocess.PIPE, encoding="utf-8", check=True,
    ).stdout.splitlines()


def laid_out(line):
    """Returns what a reader sees of the line, from left to right."""
    codes = (ctypes.c_uint32 * len(line))(*map(ord, line))
    order = (ctypes.c_int * len(line))()
    direction = ctypes.byref(ctypes.c_uint32(LEFT_TO_RIGHT))
    assert fribidi.fribidi_log2vis(codes, len(line), direction, None, None, order, None)
    return "".join(line[i] for i in order).translate(NO_MARKS)


def example_with_team(name):
    event = json.loads(EXAMPLE)
    event["standings"][1]["teams"][0]["name"] = name
    return event


def check_team_row(name):
    rows = run(example_with_team(name), "summary")[6:10]
    assert laid_out(rows.pop(1)).split() == [
        "2", laid_out(name), "28,000,001", "3,000,000", "7,500,000", "17,500,001", "0", "0",
    ], f"the row of {name!a} is out of order"
    assert all(row.isascii() for row in rows), "another team's row has a mark"


def check_award(award, team, player):
    event = example_with_team(team)
    event["standings"][1]["teams"][0]["members"][0]["name"] = player
    event["base_prize"] = 101_000_000
    winners = [{"team": team, "name": player}]
    event["awards"] = [{"name": award, "amount": 1_000_000, "winners": winners}]
    row = laid_out(run(event, "summary")[12])
    assert row.split() == [laid_out(award), laid_out(team), laid_out(player), "1,000,000"]

    page = [laid_out(line) for line in run(event, "statement", team, player)]
    assert page[8].split() == ["Your", "award,", laid_out(award), "1,000,000"]
    assert len(page[8]) == len(page[-1]), "the award isn't in the column of figures"
    assert page[-1].split() == ["Your", "payment", "10,485,911"]


def event_with(rows):
    """For each award, team and player, the player is the whole team, and wins the award."""
    member = {"role": "player", "residence": "KR", "games": 1}
    teams = [
        {"name": team, "organization_percent": 10, "members": [{"name": player, **member}]}
        for _, team, player in rows
    ]
    awards = [
        {"name": award, "amount": 1234, "winners": [{"team": team, "name": player}]}
        for award, team, player in rows
    ]
    return {**json.loads(EXAMPLE), "standings": [{"place": 1, "teams": teams}], "awards": awards}


def cells_and_gaps(line):
    return re.split("( {2,})", line.translate(NO_MARKS))


def check_order(line):
    seen = laid_out(line)
    for part in cells_and_gaps(line):
        assert sorted(seen[: len(part)]) == sorted(part), f"{part!a} leaves its place in {line!a}"
        seen = seen[len(part) :]


def runs_right_to_left(line):
    """Arabic numbers do too, if they're in more than one cell."""
    kinds = [set(map(bidirectional, part)) for part in cells_and_gaps(line)]
    return any(each & {"R", "AL"} for each in kinds) or sum("AN" in each for each in kinds) > 1


def has_marks(line):
    return line != line.translate(NO_MARKS)


def some_name():
    visible = ["a", "a b", "하", "נ", "נ ר", "ن", "ܐ", "ހ", "ߊ", "𞤀", "؟", "7", "٧", "۷", *"()[]-,%!"]
    unseen = "\u200e\u200f\u061c\u202a\u202b\u202c\u202d\u202e\u2066\u2067\u2068\u2069\u2029\n\ufeff"
    pieces = rng.choices(visible, k=rng.randint(1, 3)) + rng.choices(unseen, k=rng.randrange(3))
    rng.shuffle(pieces)
    return rng.choice(["", " "]) + "".join(pieces) + rng.choice(["", " ", "\u064e"])


def check_random_names():
    event = event_with([(some_name(), some_name(), some_name())])
    event["name"] = some_name()
    event["awards"].append({"name": f"z{some_name()}", "amount": 5, "winners": []})
    for line in run(event, "summary") + run(event, "statements"):
        check_order(line)
        assert runs_right_to_left(line) or not has_marks(line), f"{line!a} needs no marks"


def check_every_character():
    """This leaves out unassigned characters, and ordinary left-to-right ones."""
    chars = [char for char in map(chr, range(0x110000)) if bidirectional(char) not in ("", "L")]
    event = event_with([(f"{i}:{char}", f"{i}:{char}", "a") for i, char in enumerate(chars)])
    for line in run(event, "summary"):
        assert has_marks(line) == runs_right_to_left(line), f"the marks are wrong in {line!a}"


for name in ["النمور", "נמרים", "נמרים\u200e"]:
    check_team_row(name)

check_award(award="الأفضل", team="النمور", player="سامي")
check_every_character()
for _ in range(500):
    check_random_names()
