#!/usr/bin/env python3
"""Lays the built program's reports out by Unicode's rules for direction, using FriBidi."""
import ctypes
import ctypes.util
import json
import os
import subprocess
import sys
from pathlib import Path

library = ctypes.util.find_library("fribidi")
if not library:
    Path(os.environ["SKIP_FILE"]).write_text("FriBidi isn't installed")
    sys.exit()

fribidi = ctypes.CDLL(library)
LEFT_TO_RIGHT = 0x110
NO_MARKS = str.maketrans("", "", "\u200e\u200f\u061c")
EXAMPLE = (Path(__file__).parent.parent / "examples/final.json").read_bytes()


def run(event, command, *names):
    return subprocess.run(
        [os.environ["PROGRAM"], command, "-", *names],
        input=json.dumps(event), stdout=subprocess.PIPE, encoding="utf-8", check=True,
    ).stdout.splitlines()


def laid_out(line):
    """Returns what a reader sees of the line, from left to right."""
    codes = (ctypes.c_uint32 * len(line))(*map(ord, line))
    order = (ctypes.c_int * len(line))()
    direction = ctypes.byref(ctypes.c_uint32(LEFT_TO_RIGHT))
    assert fribidi.fribidi_log2vis(codes, len(line), direction, None, None, order, None)
    return "".join(line[i] for i in order).translate(NO_MARKS)


def example_with_team(name):
    event = json.loads(EXAMPLE)
    event["standings"][1]["teams"][0]["name"] = name
    return event


def check_team_row(name):
    rows = run(example_with_team(name), "summary")[6:10]
    assert laid_out(rows.pop(1)).split() == [
        "2", laid_out(name), "28,000,001", "3,000,000", "7,500,000", "17,500,001", "0", "0",
    ], f"the row of {name!a} is out of order"
    assert all(row.isascii() for row in rows), "another team's row has a mark"


def check_award(award, team, player):
    event = example_with_team(team)
    event["standings"][1]["teams"][0]["members"][0]["name"] = player
    event["base_prize"] = 101_000_000
    winners = [{"team": team, "name": player}]
    event["awards"] = [{"name": award, "amount": 1_000_000, "winners": winners}]
    row = laid_out(run(event, "summary")[12])
    assert row.split() == [laid_out(award), laid_out(team), laid_out(player), "1,000,000"]

    page = [laid_out(line) for line in run(event, "statement", team, player)]
    assert page[8].split() == ["Your", "award,", laid_out(award), "1,000,000"]
    assert len(page[8]) == len(page[-1]), "the award isn't in the column of figures"
    assert page[-1].split() == ["Your", "payment", "10,485,911"]


for name in ["النمور", "נמרים", "נמרים\u200e"]:
    check_team_row(name)

check_award(award="الأفضل", team="النمور", player="سامي")
