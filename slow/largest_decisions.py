#!/usr/bin/env python3
"""Sends the answer that saves the most: 1,000 decisions, which list 1,001 codes each. Then moves
a code from each side of them to another hotel, and merges that back in.

It can take minutes. Give it what a script in test/ gets: PROGRAM, PORT, URL, and an empty
database in DATABASE_URL.
"""
import pathlib
import sys

sys.path.insert(0, str(pathlib.Path(__file__).resolve().parent.parent / "test"))
from largest_moves import move, supplier_token
from largest_sheets import CODES, add_hotel, answer, call, counts, own_beds, read_sheet, run


def check_largest_decisions():
    half = CODES // 2
    ids = add_hotel([{"accessibility": {}}] * half + [own_beds(n) for n in range(half)])
    assert counts(answer(read_sheet(ids[0]), [ids[:half]])) == (half - 1, half, 0)
    assert read_sheet(ids[0])["doubtful_pairs"] == 0

    token = supplier_token()
    spare = call("PUT", "/supplier/listings/spare", {"name": "Spare", "address": "Porto"}, token=token)
    assert move(token, ids[-1], "spare")["room_type_id"] == ids[-1]
    assert move(token, ids[1], "spare")["room_type_id"] != ids[0]

    # The code that left the large room type is only in doubt with that.
    assert call("POST", f"/hotels/{ids[0]}/merge", {"duplicate": spare["id"]})["doubtful_pairs"] == 1


run(check_largest_decisions)
