#!/usr/bin/env python3
"""Checks that what a request reads and writes goes by its hotel's codes, and not by their pairs.

Settling the lopsided hotel keeps a million pairs of codes apart. Postgres counts the rows, so
the result doesn't depend on the machine's speed.
"""
from support.hotels import (
    CODES, KING, LOPSIDED, add_hotel_of_suppliers, answer, read_sheet, send_room, settle_lopsided_hotel,
)
from support.service import call, psql, rows_read, server, skip_without_psql

MAX_ROWS = 100 * CODES
ROWS_WRITTEN = "select sum(n_tup_ins + n_tup_upd + n_tup_del) from pg_stat_user_tables"


def count_rows():
    return rows_read() + int(psql(ROWS_WRITTEN))


def cheaply(work, *arguments, **choices):
    before = count_rows()
    with server():
        result = work(*arguments, **choices)
    rows = count_rows() - before
    print(f"{rows:8} rows", flush=True)
    assert rows <= MAX_ROWS, f"that took {rows} rows"
    return result


def check_each_change():
    with server():
        hotel, (token, *_) = add_hotel_of_suppliers(LOPSIDED)
        sheet = read_sheet(hotel)
        spare = call("PUT", "/supplier/listings/spare", {"name": "Spare", "address": "Porto"}, token=token)
        code_id = call("GET", "/supplier/rooms/2", token=token)["id"]

    large, small = cheaply(settle_lopsided_hotel, sheet)
    cheaply(call, "GET", f"/hotels/{hotel}/doubtful-pairs")
    assert cheaply(send_room, token, 0, KING)["room_type_id"] == large
    assert cheaply(send_room, token, 0, {"beds": {"queen": 1}})["room_type_id"] != large
    cheaply(call, "POST", "/supplier/rooms/1/move", {"listing": "spare"}, token=token)
    cheaply(call, "POST", f"/hotels/{hotel}/merge", {"duplicate": spare["id"]})
    cheaply(call, "POST", f"/room-types/{large}/split", {"room_code_id": code_id})
    cheaply(call, "POST", f"/room-types/{large}/keep-apart", {"other": small[0]}, 204)
    cheaply(call, "POST", f"/room-types/{small[0]}/merge", {"duplicate": large, "overrule": True})
    cheaply(answer, cheaply(read_sheet, hotel), [small[::-1]], accept=["beds"], overrule=True, seconds=10)


skip_without_psql()
check_each_change()
