#!/usr/bin/env python3
"""Builds the largest hotel that the limits allow, through two copies of the built program.

Its rooms differ in capacity and view alone, so nearly every pair is doubtful and has to be compared
in full.
"""
import itertools
import json
import os
import subprocess
import time
import urllib.error
import urllib.request
from concurrent.futures import ThreadPoolExecutor

ADMIN = "the-admin-token-for-this-script"
PORTS = [int(os.environ["PORT"]) + n for n in range(2)]
SUPPLIERS, ROOMS = 10, 200
FEATURES = ["step_free", "wide_doors", "roll_in_shower", "grab_bars", "visual_alarm"]

# Only the first two suppliers agree on the view.
VIEWS = "sea sea street city garden park pool mountain river lake".split()

next_port = itertools.cycle(PORTS)


def call(token, method, path, body=None, status=200):
    request = urllib.request.Request(
        f"http://127.0.0.1:{next(next_port)}{path}",
        data=None if body is None else json.dumps(body).encode(),
        headers={"authorization": f"Bearer {token}", "content-type": "application/json"},
        method=method,
    )
    try:
        reply = urllib.request.urlopen(request, timeout=60)
    except urllib.error.HTTPError as refusal:
        reply = refusal
    text = reply.read()
    assert reply.status == status, (method, path, reply.status, text[:300])
    return json.loads(text) if text else None


def timed(method, path, body=None, status=200, token=ADMIN):
    began = time.monotonic()
    reply = call(token, method, path, body, status)
    print(f"{time.monotonic() - began:6.2f} s  {method} {path}")
    return reply


def wait_until_up(port):
    for _ in range(300):
        try:
            return urllib.request.urlopen(f"http://127.0.0.1:{port}/healthz", timeout=5)
        except OSError:
            time.sleep(0.1)
    raise SystemExit("the server didn't start")


def add_supplier(name):
    account = call(ADMIN, "POST", "/accounts", {"name": name, "role": "supplier"}, 201)
    token = call(ADMIN, "POST", f"/accounts/{account['id']}/token", status=201)["token"]
    listing = call(token, "PUT", "/supplier/listings/H", {"name": "🏨" * 200, "address": "🏨" * 500})
    return token, listing["hotel_id"]


def room(supplier, number):
    details = {
        "beds": {"king": 1},
        "capacity": number + 1,
        "view": VIEWS[supplier],
        "accessibility": dict.fromkeys(FEATURES, True),
    }
    return {"listing": "H", "name": "🛏" * 200, "description": "🛏" * 4000, "details": details}


def send_feeds(tokens):
    def send_feed(supplier):
        for number in range(ROOMS):
            call(tokens[supplier], "PUT", f"/supplier/rooms/R{number}", room(supplier, number))

    began = time.monotonic()
    with ThreadPoolExecutor(SUPPLIERS) as pool:
        list(pool.map(send_feed, range(SUPPLIERS)))
    print(f"{time.monotonic() - began:6.2f} s  every supplier's feed at once")


def check_largest_hotel():
    tokens, (hotel, *duplicates) = zip(*(add_supplier(f"supplier {n}") for n in range(SUPPLIERS)))
    send_feeds(tokens)
    refusal = call(tokens[0], "PUT", "/supplier/rooms/extra", room(0, 0), 409)
    assert refusal["code"] == "too_many_rooms"

    reports = [timed("POST", f"/hotels/{hotel}/merge", {"duplicate": id}) for id in duplicates]
    assert [len(report["merged_rooms"]) for report in reports] == [ROOMS] + [0] * 8
    doubtful = (9 * 8 // 2) * ROOMS * ROOMS
    assert reports[-1]["doubtful_pairs"] == doubtful

    # The hotel is full, whether another code comes by a merge or from a supplier.
    late_token, late_hotel = add_supplier("late")
    call(late_token, "PUT", "/supplier/rooms/R0", room(0, 0))
    refusal = timed("POST", f"/hotels/{hotel}/merge", {"duplicate": late_hotel}, 409)
    assert refusal["code"] == "too_many_rooms"
    assert call(ADMIN, "GET", f"/hotels/{late_hotel}")["id"] == late_hotel
    empty_token, empty_hotel = add_supplier("empty")
    call(ADMIN, "POST", f"/hotels/{hotel}/merge", {"duplicate": empty_hotel})
    refusal = call(empty_token, "PUT", "/supplier/rooms/R0", room(0, 0), 409)
    assert refusal["code"] == "too_many_rooms"

    # The next day's feeds say the same, and so change nothing.
    send_feeds(tokens)
    assert timed("GET", "/review-queue")["items"] == [{"hotel_id": hotel, "doubtful_pairs": doubtful}]

    assert len(timed("GET", f"/hotels/{hotel}/doubtful-pairs")["items"]) == 100
    survivor, duplicate, other = (
        call(token, "GET", "/supplier/rooms/R0")["room_type_id"] for token in tokens[1:4]
    )
    timed("POST", f"/room-types/{survivor}/keep-apart", {"other": other}, 204)
    timed("POST", f"/room-types/{survivor}/merge", {"duplicate": duplicate, "accept": ["view"]})
    changed = timed("PUT", "/supplier/rooms/R0", room(9, 0), token=tokens[1])
    assert changed["room_type_id"] != survivor
    merge = {"duplicate": changed["room_type_id"], "accept": ["view"]}
    assert timed("POST", f"/room-types/{other}/merge", merge, 409)["code"] == "known_to_differ"

    # A supplier takes back what it said of a merged room, which stays merged.
    shared = call(tokens[0], "GET", "/supplier/rooms/R1")["room_type_id"]
    vague = timed("PUT", "/supplier/rooms/R1", {**room(1, 1), "details": None}, token=tokens[1])
    assert (vague["room_type_id"], vague["details"]) == (shared, {"accessibility": {}})

    # Several suppliers change their beds at once, which leaves no doubt between those and the rest.
    def change_beds(supplier):
        body = room(supplier, ROOMS - 1)
        body["details"]["beds"] = {"single": supplier}
        timed("PUT", f"/supplier/rooms/R{ROOMS - 1}", body, token=tokens[supplier])

    before = call(ADMIN, "GET", "/review-queue")["items"][0]["doubtful_pairs"]
    with ThreadPoolExecutor(SUPPLIERS) as pool:
        list(pool.map(change_beds, range(2, SUPPLIERS)))
    assert call(ADMIN, "GET", "/review-queue")["items"][0]["doubtful_pairs"] < before

    # A supplier moves a code to a hotel of its own, and back again.
    call(tokens[4], "PUT", "/supplier/listings/annex", {"name": "Annex", "address": "Porto"})
    before = call(ADMIN, "GET", "/review-queue")["items"][0]["doubtful_pairs"]
    for listing, fewer in [("annex", True), ("H", False)]:
        timed("POST", "/supplier/rooms/R5/move", {"listing": listing}, token=tokens[4])
        after = call(ADMIN, "GET", "/review-queue")["items"][0]["doubtful_pairs"]
        assert after < before if fewer else after == before

    assert len(timed("GET", f"/hotels/{hotel}")["room_types"]) == 9 * ROOMS
    combined = timed("GET", f"/hotels/{hotel}/combined")["room_types"]
    codes = [seller["room_code_id"] for room_type in combined for seller in room_type["sellers"]]
    assert len(codes) == len(set(codes)) == SUPPLIERS * ROOMS

    # An editor settles it all, with a group for each code that the suppliers share.
    sheet = timed("GET", f"/hotels/{hotel}/review-sheet")
    assert sheet["room_types"] == combined
    groups = {}
    for room_type in combined:
        groups.setdefault(room_type["sellers"][0]["code"], []).append(room_type["id"])
    choices = {"accept": ["beds", "view"], "overrule": True}
    answer = {
        "sheet_hash": sheet["sheet_hash"],
        "groups": [{"room_types": ids, **choices} for ids in groups.values()],
        "keep_rest_apart": True,
    }
    report = timed("POST", f"/hotels/{hotel}/decisions", answer)
    assert (len(report["merged_rooms"]), report["doubtful_pairs"]) == (8 * ROOMS, 0)
    assert call(ADMIN, "GET", "/review-queue")["items"] == []


def start_server(port):
    settings = {**os.environ, "ADMIN_TOKEN": ADMIN, "PORT": str(port)}
    with open(f"server-{port}.log", "w") as log:
        return subprocess.Popen([os.environ["PROGRAM"]], env=settings, stdout=log, stderr=log)


servers = [start_server(port) for port in PORTS]
try:
    for port in PORTS:
        wait_until_up(port)
    check_largest_hotel()
finally:
    for server in servers:
        server.terminate()
        server.wait()
