#!/usr/bin/env python3
"""Moves codes between two full hotels in which every pair of rooms is doubtful.

Each move compares all of the pairs in both, and several that arrive at once have to take turns.
"""
from concurrent.futures import ThreadPoolExecutor

from support.hotels import CODES, KING, SOLE_SUPPLIER, add_hotel_of_many_listings, move
from support.service import call, new_token, server, skip_without_psql


def pairs(codes):
    return codes * (codes - 1) // 2


def queue():
    return [entry["doubtful_pairs"] for entry in call("GET", "/review-queue")["items"]]


def check_full_hotels():
    ours, theirs = add_hotel_of_many_listings([KING] * CODES), add_hotel_of_many_listings([KING] * CODES)
    token = new_token(SOLE_SUPPLIER)
    spare = call("PUT", "/supplier/listings/spare", {"name": "Spare", "address": "Porto"}, token=token)
    assert move(token, ours[0], theirs[0], 409)["code"] == "too_many_rooms"
    assert move(token, theirs[0], "spare")["hotel_id"] == spare["id"]

    # A hotel that psql has loaded isn't in the queue until a request has changed it.
    assert queue() == [pairs(CODES - 1)]

    # Four codes ask for the one place that's left.
    with ThreadPoolExecutor(4) as pool:
        replies = list(pool.map(lambda id: move(token, id, theirs[0], (200, 409)), ours[:4]))
    assert sum(reply.get("hotel_id") == theirs[0] for reply in replies) == 1
    assert sum(reply["code"] == "too_many_rooms" for reply in replies) == 3
    assert queue() == [pairs(CODES - 1), pairs(CODES)]

    # A move within the full hotel needs no place, and leaves two rooms sold separately.
    assert move(token, theirs[1], theirs[2])["listing_id"] == theirs[2]
    assert queue() == [pairs(CODES - 1), pairs(CODES) - 1]


skip_without_psql()
with server():
    check_full_hotels()
