#!/usr/bin/env python3
"""Uses full hotels in which every code has left the room type that an editor decided on.

A few decisions then keep a million pairs of room types apart, or more, and an answer can overrule
another part of them with each of its groups.
"""
from support.hotels import CODES, KING, LOPSIDED, add_hotel_of_many_listings, answer, counts, read_sheet
from support.service import call, psql, server, skip_without_psql

# This does what a changed description for each code would, which takes minutes by requests.
SCATTER = """
begin;
update room_type set merged_into = null where id between {first} and {last};
update room_code set room_type_id = id where id between {first} and {last};
commit;
"""


def add_decided_hotel(details, groups):
    """Merges each group of positions, keeps the rest apart, and scatters the codes again."""
    ids = add_hotel_of_many_listings(details)
    answer(read_sheet(ids[0]), [[ids[at] for at in group] for group in groups], keep_rest_apart=True)
    psql(SCATTER.format(first=ids[0], last=ids[-1]))
    return ids


def overrule_in_twos(ids):
    half = CODES // 2
    sheet = read_sheet(ids[0])
    return sheet["doubtful_pairs"], counts(answer(sheet, zip(ids[:half], ids[half:]), overrule=True))


def check_one_decision():
    ids = add_decided_hotel([KING] * CODES, [range(1000), range(1000, CODES)])
    assert overrule_in_twos(ids) == (1000 * 999, (1000, 0, 0))

    # The code that stays holds the decision against each other room, so this one is let off.
    call("POST", f"/room-types/{ids[0]}/split", {"room_code_id": ids[0]})
    assert read_sheet(ids[0])["doubtful_pairs"] == 999


def check_most_decisions():
    ids = add_decided_hotel(LOPSIDED, [range(1000)])
    assert overrule_in_twos(ids) == (1000 * 999 // 2, (1000, 0, 0))


def check_most_pairs():
    ids = add_decided_hotel([KING] * CODES, [range(n, CODES, 40) for n in range(40)])
    assert overrule_in_twos(ids) == (40 * 50 * 49 // 2, (1000, 0, 40 * 25 * 24 // 2))


skip_without_psql()
with server():
    check_most_decisions()
    check_most_pairs()
    check_one_decision()
