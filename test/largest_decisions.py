#!/usr/bin/env python3
"""Sends an answer that makes 1,000 decisions, each about 1,001 codes. Then moves a code from each
side of them to another hotel, and merges that back in.
"""
from support.hotels import LOPSIDED, SOLE_SUPPLIER, add_hotel_of_many_listings, answer, counts, move, read_sheet
from support.service import call, new_token, server, skip_without_psql


def check_largest_decisions():
    ids = add_hotel_of_many_listings(LOPSIDED)
    assert counts(answer(read_sheet(ids[0]), [ids[:1000]], keep_rest_apart=True)) == (999, 1000, 0)
    assert read_sheet(ids[0])["doubtful_pairs"] == 0

    token = new_token(SOLE_SUPPLIER)
    spare = call("PUT", "/supplier/listings/spare", {"name": "Spare", "address": "Porto"}, token=token)
    assert move(token, ids[-1], "spare")["room_type_id"] == ids[-1]
    assert move(token, ids[1], "spare")["room_type_id"] != ids[0]

    # The code that left the large room type is only in doubt with that.
    assert call("POST", f"/hotels/{ids[0]}/merge", {"duplicate": spare["id"]})["doubtful_pairs"] == 1


skip_without_psql()
with server():
    check_largest_decisions()
