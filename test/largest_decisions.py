#!/usr/bin/env python3
"""Sends an answer that makes 1,000 decisions, each about 1,001 codes. Then moves a code from each
side of them to another hotel, and merges that back in.
"""

from largest_moves import move, supplier_token
from largest_sheets import CODES, add_hotel, answer, counts, own_beds, read_sheet
from support.service import call, server, skip_without_psql


def check_largest_decisions():
    half = CODES // 2
    ids = add_hotel([{"accessibility": {}}] * half + [own_beds(n) for n in range(half)])
    assert counts(answer(read_sheet(ids[0]), [ids[:half]])) == (half - 1, half, 0)
    assert read_sheet(ids[0])["doubtful_pairs"] == 0

    token = supplier_token()
    spare = call("PUT", "/supplier/listings/spare", {"name": "Spare", "address": "Porto"}, token=token)
    assert move(token, ids[-1], "spare")["room_type_id"] == ids[-1]
    assert move(token, ids[1], "spare")["room_type_id"] != ids[0]

    # The code that left the large room type is only in doubt with that.
    assert call("POST", f"/hotels/{ids[0]}/merge", {"duplicate": spare["id"]})["doubtful_pairs"] == 1


skip_without_psql()
with server():
    check_largest_decisions()
