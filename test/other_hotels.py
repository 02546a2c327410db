#!/usr/bin/env python3
"""Checks that a long answer for one hotel and the work on other hotels leave each other alone."""
import itertools
import time
from concurrent.futures import ThreadPoolExecutor

from support.hotels import KING, LOPSIDED, add_hotel_of_suppliers, read_sheet, send_room, settle_lopsided_hotel
from support.service import call, psql, server, skip_without_psql

# How long a request about another hotel may take.
MAX_SECONDS = 2

# The first admin stands in for their supplier.
SMALL_HOTELS = """
with added as (
    insert into listing (supplier_id, code, name, address)
    select 1, n, 'Hotel', 'Porto' from generate_series(1, 10000) n returning id, code),
  sent as (select *, nextval('room_type_id_seq') as room_type_id from added),
  types as (insert into room_type (id) select room_type_id from sent)
insert into room_code (supplier_id, code, listing_id, room_type_id, name, description, details)
select 1, code, id, room_type_id, 'Room', '', '{"accessibility":{}}' from sent;
set client_min_messages = error;
analyze
"""


def during_a_long_answer(work):
    """Repeats the work for as long as it takes to settle a lopsided hotel."""
    hotel, _ = add_hotel_of_suppliers(LOPSIDED)
    sheet = read_sheet(hotel)
    with ThreadPoolExecutor(1) as pool:
        answered = pool.submit(settle_lopsided_hotel, sheet)
        for n in itertools.count():
            work(n)
            if answered.done():
                return answered.result()


def promptly(method, path, body, **choices):
    return call(method, path, body, seconds=MAX_SECONDS, **choices)


def check_small_catalog():
    _, (token, _) = add_hotel_of_suppliers([KING] * 2, suppliers=2)
    capacities = itertools.cycle(range(3, 200))
    for pause in (1, 0):

        def change_room(_):
            send_room(token, 0, {**KING, "capacity": next(capacities)}, seconds=MAX_SECONDS)
            time.sleep(pause)

        during_a_long_answer(change_room)


def check_large_catalog():
    psql(SMALL_HOTELS)
    _, (token,) = add_hotel_of_suppliers([KING], suppliers=1)

    def add_and_merge(n):
        codes = [f"{n}a", f"{n}b"]
        hotels = [
            promptly("PUT", f"/supplier/listings/{code}", {"name": "Ritz", "address": "Porto"}, token=token)["id"]
            for code in codes
        ]
        ours, theirs = (
            promptly("PUT", f"/supplier/rooms/{code}", {"listing": codes[0], "name": "Room"}, token=token)["room_type_id"]
            for code in codes
        )
        promptly("POST", f"/supplier/rooms/{codes[1]}/move", {"listing": codes[1]}, token=token)
        promptly("POST", f"/hotels/{hotels[0]}/merge", {"duplicate": hotels[1]})
        promptly("POST", f"/room-types/{ours}/merge", {"duplicate": theirs})

    during_a_long_answer(add_and_merge)


skip_without_psql()
with server():
    check_small_catalog()
    check_large_catalog()
