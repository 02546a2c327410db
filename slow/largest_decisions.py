#!/usr/bin/env python3
"""Sends the answer that saves the most: 1,000 decisions, which list 1,001 codes each.

It can take a minute. Give it what a script in test/ gets: PROGRAM, PORT, URL, and an empty
database in DATABASE_URL.
"""
import pathlib
import sys

sys.path.insert(0, str(pathlib.Path(__file__).resolve().parent.parent / "test"))
from largest_sheets import CODES, add_hotel, answer, counts, own_beds, read_sheet, run


def check_largest_decisions():
    half = CODES // 2
    ids = add_hotel([{"accessibility": {}}] * half + [own_beds(n) for n in range(half)])
    assert counts(answer(read_sheet(ids[0]), [ids[:half]])) == (half - 1, half, 0)
    assert read_sheet(ids[0])["doubtful_pairs"] == 0


run(check_largest_decisions)
