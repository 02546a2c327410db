#!/usr/bin/env python3
"""Reads and answers the sheets of full hotels, each in a shape that makes one part of that costly.

They're loaded by psql, since building one of 2,000 listings by requests would take many minutes.
"""
import json

from support.service import call, psql, server, skip_without_psql

CODES = 2000
DETAILS = "beds capacity view step_free wide_doors roll_in_shower grab_bars visual_alarm".split()
KING = {"beds": {"king": 1}, "capacity": 2, "view": "sea", "accessibility": {}}

# Each code has a room type and a listing of its own. JSON takes six bytes for each chr(1).
HOTEL = """
begin;
insert into account (id, name, role) values (2, repeat(chr(1), 200), 'supplier')
  on conflict do nothing;
insert into listing (id, supplier_id, code, name, address, merged_into)
  select n, 2, n, 'Miramar', 'Porto', nullif({first}, n) from generate_series({first}, {last}) n;
insert into room_type (id) select generate_series({first}, {last});
insert into room_code (id, supplier_id, code, listing_id, room_type_id, name, description, details)
  select n, 2, lpad(n::text, 100, '🛏'), n, n, repeat('é ', 100), repeat(chr(1), 4000), details
  from rows from (generate_series({first}, {last}), jsonb_array_elements('{details}'))
    sent (n, details);
do $$ begin perform setval('listing_id_seq', {last}), setval('room_type_id_seq', {last}); end $$;
commit;
"""

hotels = 0


def add_hotel(details):
    """Returns its room types' ids. The first is also the hotel's."""
    global hotels
    assert len(details) == CODES
    ids = list(range(hotels * CODES + 1, (hotels + 1) * CODES + 1))
    hotels += 1
    psql(HOTEL.format(first=ids[0], last=ids[-1], details=json.dumps(details)))
    return ids


def read_sheet(hotel):
    return call("GET", f"/hotels/{hotel}/review-sheet")


def answer(sheet, groups, status=200, **choices):
    groups = [{"room_types": ids, **choices} for ids in groups]
    body = {"sheet_hash": sheet["sheet_hash"], "groups": groups, "keep_rest_apart": True}
    return call("POST", f"/hotels/{sheet['hotel_id']}/decisions", body, status)


def counts(report):
    return len(report["merged_rooms"]), report["kept_apart"], report["doubtful_pairs"]


def in_twos(ids):
    return [ids[at : at + 2] for at in range(0, len(ids), 2)]


def own_beds(n):
    return {**KING, "beds": {"single": 1 + n % 100, "bunk": 1 + n // 100}}


def check_one_group():
    ids = add_hotel([KING] * CODES)
    sheet = read_sheet(ids[0])
    assert sheet["doubtful_pairs"] == CODES * (CODES - 1) // 2
    assert [one["room_types"] for one in sheet["suggestions"]] == [ids]
    assert answer(sheet, [], 409)["code"] == "too_many_pairs"
    assert counts(answer(sheet, [ids])) == (CODES - 1, 0, 0)
    assert len(read_sheet(ids[0])["room_types"]) == 1


def check_longest_answer():
    ids = add_hotel([own_beds(n // 2) for n in range(CODES)])
    sheet = read_sheet(ids[0])
    assert [one["room_types"] for one in sheet["suggestions"]] == in_twos(ids)
    assert counts(answer(sheet, in_twos(ids), accept=DETAILS, overrule=True)) == (CODES // 2, 0, 0)


def check_most_groups_kept_apart():
    ids = add_hotel([KING] * CODES)
    groups = [ids[n::45] for n in range(45)]
    assert counts(answer(read_sheet(ids[0]), groups)) == (CODES - 45, 990, 0)
    assert counts(answer(read_sheet(ids[0]), [ids[:45]], overrule=True)) == (44, 0, 0)


if __name__ == "__main__":
    skip_without_psql()
    with server():
        check_most_groups_kept_apart()
        check_one_group()
        check_longest_answer()
