#!/usr/bin/env python3
"""Checks that a request about one hotel doesn't read the rest of a large catalog, and doesn't
clash with an answer for another.

Postgres counts the rows that are read, so the result doesn't depend on the machine's speed.
"""
import subprocess
from concurrent.futures import ThreadPoolExecutor

from support.service import ADMIN, PSQL, call, new_token, psql, rows_read, server, skip_without_psql, wait_until

# Postgres may change a statement's plan after five runs, so each request is sent more often.
REPEATS = 12

# A page has 100 items, each joined to a few other rows. A supplier has 20,000 room codes.
MAX_ROWS = 2000

# Two suppliers list the same 4,000 hotels, with five rooms each. Atlas has the odd listings, which
# are the survivors. Each room has an offer, and each of two guests has reserved it. Hugo has
# reviewed his stays, and each hotel has a decision and a place in the review queue. Hugo has also
# reserved each hotel that the requests are about another 3,000 times.
ATLAS, BEACON, GAIL, MIA = 2, 3, 4, 6
CATALOG = """
begin;
insert into account (name, role) values
  ('atlas', 'supplier'), ('beacon', 'supplier'), ('gail', 'guest'), ('hugo', 'guest'),
  ('mia', 'manager');
insert into listing (supplier_id, code, name, address, merged_into)
  select 3 - n % 2, 'H' || n, 'Hotel ' || n, 'Porto', case when n % 2 = 0 then n - 1 end
  from generate_series(1, 8000) n;
insert into room_type (merged_into) select null from generate_series(1, 40000);
insert into room_code (supplier_id, code, listing_id, room_type_id, name, description, details)
  select 3 - (n + 4) / 5 % 2, 'R' || n, (n + 4) / 5, n, 'King', '', '{"accessibility":{}}'
  from generate_series(1, 40000) n;
insert into offer (room_code_id, nightly_price, currency, first_night, last_night)
  select n, 100, 'EUR', '2020-01-01', '2999-12-31' from generate_series(1, 40000) n;
insert into reservation
    (guest_id, offer_id, room_code_id, listing_id, check_in, check_out, nightly_price, currency, promise)
  select 5 - n % 2, (n + 1) / 2, (n + 1) / 2, (n + 9) / 10, '2020-01-01', '2020-01-02', 100, 'EUR',
    '{"supplier":"atlas","hotel_name":"Hotel","hotel_address":"Porto","room_code":"R",
      "room_name":"King","description":"","details":{"accessibility":{}}}'
  from generate_series(1, 80000) n;
insert into review (reservation_id, room_code_id, listing_id, rating, text)
  select 2 * n, n, (n + 4) / 5, 3, '' from generate_series(1, 40000) n;
insert into reservation
    (guest_id, offer_id, room_code_id, listing_id, check_in, check_out, nightly_price, currency, promise)
  select guest_id, offer_id, room_code_id, listing_id, check_in, check_out, nightly_price, currency, promise
  from reservation, generate_series(1, 300)
  where guest_id = 5 and room_code_id between 30001 and 30120;
insert into decision (editor_id) select 1 from generate_series(1, 4000);
insert into code_set (room_code_ids) select array[5 * n - 4] from generate_series(1, 8000) n;
insert into decision_part (decision_id, ours_id, theirs_id)
  select n, 2 * n - 1, 2 * n from generate_series(1, 4000) n;
insert into decision_listing select n, 2 * n - 1 from generate_series(1, 4000) n;
insert into review_queue select 2 * n - 1, 24 from generate_series(1, 4000) n;
commit;
set client_min_messages = error;
analyze;
"""

WAITING_TRANSACTION = """
select backend_xid from pg_stat_activity where datname = current_database() and wait_event_type = 'Lock'
"""


def send(token, method, path, body=None):
    """Sends one of `requests_about`, which has to succeed."""
    call(method, path, body, (200, 201, 204), token)


def requests_about(n, atlas, gail, mia):
    """Returns a request for each route, about the nth hotel. Gail has stayed in each of its rooms.

    A search by name is left out, since it does read every listing.
    """
    hotel, room, twin = 2 * n + 1, 10 * n + 1, 10 * n + 7
    offer = {"nightly_price": 1, "currency": "EUR", "first_night": "2020-01-01", "last_night": "2999-12-31"}
    sent = {"listing": f"H{hotel}", "name": "King"}
    seen = call("GET", f"/hotels/{hotel}/offers", token=gail)["items"][0]
    stay = {"check_in": "2999-01-01", "check_out": "2999-01-02"}
    # An answer is for another hotel, whose sheet the other requests leave as it is.
    sheet = call("GET", f"/hotels/{hotel + 400}/review-sheet")
    groups = [{"room_types": [room + 2000, twin + 2000]}]
    answer = {"sheet_hash": sheet["sheet_hash"], "groups": groups, "keep_rest_apart": True}
    return [
        (ADMIN, "POST", "/accounts", {"name": "ivy", "role": "guest"}),
        (ADMIN, "POST", f"/accounts/{BEACON}/token"),
        (gail, "GET", "/hotels"),
        (gail, "GET", f"/hotels/{hotel}"),
        (gail, "GET", f"/hotels/{hotel}/offers"),
        (gail, "GET", f"/hotels/{hotel}/reviews"),
        (gail, "GET", f"/hotels/{hotel}/reviews?room_type_id={room}"),
        (gail, "POST", "/reservations", {"offer_id": seen["id"], "promise_hash": seen["promise_hash"], **stay}),
        (gail, "GET", "/reservations"),
        (gail, "GET", f"/reservations/{2 * room - 1}"),
        (gail, "PUT", f"/reservations/{2 * room - 1}/review", {"rating": 4}),
        (gail, "PUT", f"/reservations/{2 * room - 1}/review", {"rating": 5}),
        (ADMIN, "PUT", f"/hotels/{hotel}/managers/{MIA}"),
        (mia, "GET", f"/hotels/{hotel}/combined"),
        (ADMIN, "DELETE", f"/hotels/{hotel}/managers/{MIA}"),
        (ADMIN, "GET", "/review-queue"),
        (ADMIN, "GET", f"/hotels/{hotel}/doubtful-pairs"),
        (ADMIN, "GET", f"/hotels/{hotel}/review-sheet"),
        (ADMIN, "POST", f"/hotels/{hotel + 400}/decisions", answer),
        (ADMIN, "POST", f"/room-types/{room}/keep-apart", {"other": twin + 1}),
        (ADMIN, "POST", f"/room-types/{room}/merge", {"duplicate": twin}),
        (ADMIN, "POST", f"/room-types/{room}/split", {"room_code_id": room}),
        (ADMIN, "POST", f"/hotels/{hotel}/merge", {"duplicate": hotel + 1000}),
        (atlas, "PUT", f"/supplier/listings/H{hotel}", {"name": "Miramar", "address": "Porto"}),
        (atlas, "PUT", f"/supplier/rooms/new-{n}", sent),
        (atlas, "PUT", f"/supplier/rooms/R{room}", {**sent, "description": "Airy", "details": {"capacity": 2}}),
        (atlas, "GET", f"/supplier/rooms/R{room}"),
        (atlas, "POST", f"/supplier/rooms/R{room}/offers", offer),
        (atlas, "DELETE", f"/supplier/offers/{room}"),
        (atlas, "GET", "/supplier/reservations"),
        # New beds move a code out of a merged room type, and it takes a decision with it.
        (ADMIN, "POST", f"/room-types/{room + 2}/merge", {"duplicate": twin + 2}),
        (ADMIN, "POST", f"/room-types/{room + 2}/keep-apart", {"other": twin + 3}),
        (atlas, "PUT", f"/supplier/rooms/R{room + 2}", {**sent, "details": {"beds": {"king": 1}}}),
        (atlas, "PUT", f"/supplier/rooms/R{room + 2}", {**sent, "details": {"beds": {"single": 2}}}),
        # So does a move to another hotel.
        (ADMIN, "POST", f"/room-types/{room + 4}/merge", {"duplicate": twin + 3}),
        (atlas, "POST", f"/supplier/rooms/R{room + 4}/move", {"listing": f"H{hotel + 600}"}),
    ]


def check_beside_an_answer(requests):
    """Holds up the first hotel's answer at its last write, while the requests are sent."""
    sheet = call("GET", "/hotels/1/review-sheet")
    answer = {"sheet_hash": sheet["sheet_hash"], "groups": [{"room_types": [1, 7]}], "keep_rest_apart": True}
    pipes = {"stdin": subprocess.PIPE, "stdout": subprocess.PIPE, "text": True}
    with ThreadPoolExecutor(1) as pool, subprocess.Popen(PSQL, **pipes) as holder:
        print("begin; select 1 from review_queue where hotel_id = 1 for update;", file=holder.stdin, flush=True)
        holder.stdout.readline()
        answered = pool.submit(call, "POST", "/hotels/1/decisions", answer)
        wait_until(lambda: psql(WAITING_TRANSACTION))
        first_try = psql(WAITING_TRANSACTION).strip()
        for request in requests:
            send(*request)
        assert not answered.done()

    # A try that's lost to another hotel's work could be lost every time.
    saved = int(psql(f"select count(*) from decision where xmin = '{first_try}'"))
    assert answered.result()["kept_apart"] == saved > 0, "the answer had to be run again"


def check_large_catalog():
    with server():
        psql(CATALOG)
        tokens = [new_token(id) for id in (ATLAS, GAIL, MIA)]
        hotels = [requests_about(3000 + n, *tokens) for n in range(REPEATS)]
        check_beside_an_answer(requests_about(2000, *tokens))

    too_costly = []
    for requests in zip(*hotels):
        before = rows_read()
        with server():
            for request in requests:
                send(*request)
        rows = (rows_read() - before) // REPEATS
        line = f"{rows:6} rows  {' '.join(requests[0][1:3])}"
        print(line)
        assert rows > 0, "Postgres isn't counting"
        if rows > MAX_ROWS:
            too_costly.append(line)

    assert not too_costly, too_costly


skip_without_psql()
check_large_catalog()
