#!/usr/bin/env python3
"""Times feeds and answers in full hotels whose room types of very many codes are kept apart."""
import itertools
import time

from support.hotels import (
    DETAILS, KING, LOPSIDED, add_hotel_of_suppliers, answer, counts, read_sheet, send_room, settle_lopsided_hotel,
)
from support.service import call, server, skip_without_psql

SUPPLIERS, ROOMS = 10, 200
VIEWS = "sea courtyard street city garden park pool mountain river lake".split()


def size_of(sheet):
    return len(sheet["room_types"]), sheet["doubtful_pairs"]


def with_view(code, capacity):
    features = dict.fromkeys(DETAILS[3:], False)
    return {**KING, "capacity": capacity, "view": VIEWS[code % 10], "accessibility": features}


def by_view(sheet):
    rooms = sorted(sheet["room_types"], key=lambda room: -len(room["sellers"]))
    return [[room["id"] for room in rooms if room["agreed"]["view"] == view] for view in VIEWS]


def add_hotel_of_ten_views():
    hotel, tokens = add_hotel_of_suppliers([with_view(n, 2) for n in range(SUPPLIERS * ROOMS)], SUPPLIERS)
    sheet = read_sheet(hotel)
    groups = by_view(sheet)
    assert counts(answer(sheet, groups, overrule=True, seconds=10)) == (1990, 0, 0)
    for ours, theirs in itertools.combinations(groups, 2):
        call("POST", f"/room-types/{ours[0]}/keep-apart", {"other": theirs[0]}, 204)
    return hotel, tokens


def check_feeds():
    hotel, tokens = add_hotel_of_ten_views()
    for token in tokens[:4]:
        began = time.monotonic()
        for code in range(ROOMS):
            send_room(token, code, with_view(code, 3))
        taken = time.monotonic() - began
        print(f"{taken:6.2f} s  in all for a feed", flush=True)
        assert taken < 15, f"a feed took {taken:.0f} s"

        sheet = read_sheet(hotel)
        assert size_of(sheet) == (210, 200)
        answer(sheet, by_view(sheet), accept=["capacity"], overrule=True, seconds=10)
        assert size_of(read_sheet(hotel)) == (10, 0)


def check_either_order():
    for is_small_first in (True, False):
        hotel, _ = add_hotel_of_suppliers(LOPSIDED)
        large, small = settle_lopsided_hotel(read_sheet(hotel))
        group = [small[0], large] if is_small_first else [large, small[0]]
        report = answer(read_sheet(hotel), [group], overrule=True, seconds=10)
        assert report["merged_rooms"] == [{"survivor": group[0], "duplicate": group[1]}]
        assert size_of(read_sheet(hotel)) == (1000, 0)


skip_without_psql()
with server():
    check_feeds()
    check_either_order()
