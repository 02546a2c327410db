#!/usr/bin/env python3
"""Times feeds and answers in full hotels whose room types of very many codes are kept apart."""
import contextlib
import itertools
import json
import time

from largest_sheets import DETAILS, KING, counts, own_beds, read_sheet
from support.service import call, new_token, psql, server, skip_without_psql

SUPPLIERS, ROOMS = 10, 200
VIEWS = "sea courtyard street city garden park pool mountain river lake".split()

# Each supplier has a listing H with the codes 0 to 199, and each code has a room type of its own.
HOTEL = """
with supplier as (
    insert into account (name, role) select 'supplier', 'supplier' from generate_series(1, {suppliers})
    returning id),
  numbered as (select id, nextval('listing_id_seq') as listing_id from supplier order by id),
  added as (
    insert into listing (id, supplier_id, code, name, address, merged_into)
    select listing_id, id, 'H', 'Miramar', 'Porto', nullif(min(listing_id) over (), listing_id)
    from numbered),
  sent as (
    select numbered.*, n, nextval('room_type_id_seq') as room_type_id, row_number() over (order by id, n) as place
    from numbered, generate_series(0, {rooms} - 1) n order by id, n),
  types as (insert into room_type (id) select room_type_id from sent),
  codes as (
    insert into room_code (supplier_id, code, listing_id, room_type_id, name, description, details)
    select id, n, listing_id, room_type_id, 'Room', '', '{details}'::jsonb -> (place::int - 1) from sent)
select min(listing_id), min(id) from numbered
"""


def add_hotel(details, suppliers=SUPPLIERS):
    """Returns its id, and its suppliers' tokens."""
    statement = HOTEL.format(suppliers=suppliers, rooms=len(details) // suppliers, details=json.dumps(details))
    hotel, first = map(int, psql(statement).split("|"))
    return hotel, [new_token(first + n) for n in range(suppliers)]


@contextlib.contextmanager
def within(seconds, work):
    began = time.monotonic()
    yield
    taken = time.monotonic() - began
    print(f"{taken:6.2f} s  in all for {work}", flush=True)
    assert taken < seconds, f"{work} took {taken:.0f} s"


def answer(sheet, groups, accept=(), keep_rest_apart=False):
    groups = [{"room_types": ids, "overrule": True, "accept": accept} for ids in groups]
    body = {"sheet_hash": sheet["sheet_hash"], "groups": groups, "keep_rest_apart": keep_rest_apart}
    with within(10, "an answer"):
        return call("POST", f"/hotels/{sheet['hotel_id']}/decisions", body)


def send_room(token, code, details):
    return call("PUT", f"/supplier/rooms/{code}", {"listing": "H", "name": "Room", "details": details}, token=token)


def size_of(sheet):
    return len(sheet["room_types"]), sheet["doubtful_pairs"]


def with_view(code, capacity):
    features = dict.fromkeys(DETAILS[3:], False)
    return {**KING, "capacity": capacity, "view": VIEWS[code % 10], "accessibility": features}


def by_view(sheet):
    rooms = sorted(sheet["room_types"], key=lambda room: -len(room["sellers"]))
    return [[room["id"] for room in rooms if room["agreed"]["view"] == view] for view in VIEWS]


def add_hotel_of_ten_views():
    hotel, tokens = add_hotel([with_view(n, 2) for n in range(SUPPLIERS * ROOMS)])
    sheet = read_sheet(hotel)
    groups = by_view(sheet)
    assert counts(answer(sheet, groups)) == (1990, 0, 0)
    for ours, theirs in itertools.combinations(groups, 2):
        call("POST", f"/room-types/{ours[0]}/keep-apart", {"other": theirs[0]}, 204)
    return hotel, tokens


def check_feeds():
    hotel, tokens = add_hotel_of_ten_views()
    for token in tokens[:4]:
        with within(15, "a feed"):
            for code in range(ROOMS):
                send_room(token, code, with_view(code, 3))

        sheet = read_sheet(hotel)
        assert size_of(sheet) == (210, 200)
        answer(sheet, by_view(sheet), accept=["capacity"])
        assert size_of(read_sheet(hotel)) == (10, 0)


def add_lopsided_hotel():
    """Returns its sheet, and its suppliers' tokens."""
    hotel, tokens = add_hotel([{"accessibility": {}}] * 1000 + [own_beds(n) for n in range(1000)])
    return read_sheet(hotel), tokens


def send_first_answer(sheet):
    """Returns the large room type, and the small ones."""
    ids = [room["id"] for room in sheet["room_types"]]
    assert counts(answer(sheet, [ids[:1000]], keep_rest_apart=True)) == (999, 1000, 0)
    return ids[0], ids[1000:]


def check_either_order():
    for is_small_first in (True, False):
        sheet, _ = add_lopsided_hotel()
        large, small = send_first_answer(sheet)
        group = [small[0], large] if is_small_first else [large, small[0]]
        report = answer(read_sheet(sheet["hotel_id"]), [group])
        assert report["merged_rooms"] == [{"survivor": group[0], "duplicate": group[1]}]
        assert size_of(read_sheet(sheet["hotel_id"])) == (1000, 0)


if __name__ == "__main__":
    skip_without_psql()
    with server():
        check_feeds()
        check_either_order()
