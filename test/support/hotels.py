"""Loads full hotels of the costliest shapes, and sends the requests that several scripts use.

They're loaded by psql, since building one of 2,000 listings by requests would take many minutes.
"""
import itertools
import json
import urllib.parse

from support.service import call, new_token, psql

CODES = 2000  # the most that a hotel can have
DETAILS = "beds capacity view step_free wide_doors roll_in_shower grab_bars visual_alarm".split()
KING = {"beds": {"king": 1}, "capacity": 2, "view": "sea", "accessibility": {}}


def own_beds(n):
    """Describes a room whose beds conflict with those for any other n."""
    return {**KING, "beds": {"single": 1 + n % 100, "bunk": 1 + n // 100}}


# The first half of these rooms state nothing, so each is in doubt with each of the second half.
LOPSIDED = [{"accessibility": {}}] * 1000 + [own_beds(n) for n in range(1000)]


# Review sheets


def read_sheet(hotel):
    return call("GET", f"/hotels/{hotel}/review-sheet")


def answer(sheet, groups, keep_rest_apart=False, status=200, seconds=60, **choices):
    """Each group is a list of room types' ids, and is sent with any `accept` and `overrule`."""
    groups = [{"room_types": ids, **choices} for ids in groups]
    body = {"sheet_hash": sheet["sheet_hash"], "groups": groups, "keep_rest_apart": keep_rest_apart}
    return call("POST", f"/hotels/{sheet['hotel_id']}/decisions", body, status, seconds=seconds)


def counts(report):
    return len(report["merged_rooms"]), report["kept_apart"], report["doubtful_pairs"]


# A hotel with a listing for each code, all from one supplier

SOLE_SUPPLIER = 2

# Each code has a room type and a listing of its own. JSON takes six bytes for each chr(1).
MANY_LISTINGS = """
begin;
insert into account (id, name, role) values (2, repeat(chr(1), 200), 'supplier')
  on conflict do nothing;
insert into listing (id, supplier_id, code, name, address, merged_into)
  select n, 2, n, 'Miramar', 'Porto', nullif({first}, n) from generate_series({first}, {last}) n;
insert into room_type (id) select generate_series({first}, {last});
insert into room_code (id, supplier_id, code, listing_id, room_type_id, name, description, details)
  select n, 2, lpad(n::text, 100, '🛏'), n, n, repeat('é ', 100), repeat(chr(1), 4000), details
  from rows from (generate_series({first}, {last}), jsonb_array_elements('{details}'))
    sent (n, details);
do $$ begin perform setval('listing_id_seq', {last}), setval('room_type_id_seq', {last}); end $$;
commit;
"""

first_ids = itertools.count(1, CODES)


def add_hotel_of_many_listings(details):
    """Returns its codes' ids, which are also their room types' and listings'. The first is the hotel's."""
    assert len(details) == CODES
    first = next(first_ids)
    psql(MANY_LISTINGS.format(first=first, last=first + CODES - 1, details=json.dumps(details)))
    return list(range(first, first + CODES))


def move(token, code_id, listing, status=200):
    """Moves a code of such a hotel."""
    code = urllib.parse.quote(str(code_id).rjust(100, "🛏"))
    return call("POST", f"/supplier/rooms/{code}/move", {"listing": str(listing)}, status, token)


# A hotel with a listing for each supplier

# Each supplier has a listing H with codes from 0 up, and each code has a room type of its own.
FEW_LISTINGS = """
with supplier as (
    insert into account (name, role) select 'supplier', 'supplier' from generate_series(1, {suppliers})
    returning id),
  numbered as (select id, nextval('listing_id_seq') as listing_id from supplier order by id),
  added as (
    insert into listing (id, supplier_id, code, name, address, merged_into)
    select listing_id, id, 'H', 'Miramar', 'Porto', nullif(min(listing_id) over (), listing_id)
    from numbered),
  sent as (
    select numbered.*, n, nextval('room_type_id_seq') as room_type_id, row_number() over (order by id, n) as place
    from numbered, generate_series(0, {rooms} - 1) n order by id, n),
  types as (insert into room_type (id) select room_type_id from sent),
  codes as (
    insert into room_code (supplier_id, code, listing_id, room_type_id, name, description, details)
    select id, n, listing_id, room_type_id, 'Room', '', '{details}'::jsonb -> (place::int - 1) from sent)
select min(listing_id), min(id) from numbered
"""


def add_hotel_of_suppliers(details, suppliers=10):
    """Returns its id, and its suppliers' tokens."""
    statement = FEW_LISTINGS.format(suppliers=suppliers, rooms=len(details) // suppliers, details=json.dumps(details))
    hotel, first = map(int, psql(statement).split("|"))
    return hotel, [new_token(first + n) for n in range(suppliers)]


def send_room(token, code, details, seconds=60):
    """Sends a room of such a hotel."""
    body = {"listing": "H", "name": "Room", "details": details}
    return call("PUT", f"/supplier/rooms/{code}", body, token=token, seconds=seconds)


# The lopsided hotel


def settle_lopsided_hotel(sheet):
    """Merges its rooms that state nothing, and so keeps a million pairs of codes apart.

    Returns the large room type, and the small ones.
    """
    ids = [room["id"] for room in sheet["room_types"]]
    assert counts(answer(sheet, [ids[:1000]], keep_rest_apart=True, overrule=True, seconds=10)) == (999, 1000, 0)
    return ids[0], ids[1000:]
