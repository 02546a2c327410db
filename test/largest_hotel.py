#!/usr/bin/env python3
"""Builds the largest hotel that the limits allow, through two copies of the built program.

Its rooms differ in capacity and view alone, so nearly every pair is doubtful and has to be compared
in full.
"""
import time
from concurrent.futures import ThreadPoolExecutor

from support.service import call, new_token, server

SUPPLIERS, ROOMS = 10, 200
FEATURES = ["step_free", "wide_doors", "roll_in_shower", "grab_bars", "visual_alarm"]

# Only the first two suppliers agree on the view.
VIEWS = "sea sea street city garden park pool mountain river lake".split()


def add_supplier(name):
    account = call("POST", "/accounts", {"name": name, "role": "supplier"}, 201)
    token = new_token(account["id"])
    listing = call("PUT", "/supplier/listings/H", {"name": "🏨" * 200, "address": "🏨" * 500}, token=token)
    return token, listing["hotel_id"]


def room(supplier, number):
    details = {
        "beds": {"king": 1},
        "capacity": number + 1,
        "view": VIEWS[supplier],
        "accessibility": dict.fromkeys(FEATURES, True),
    }
    return {"listing": "H", "name": "🛏" * 200, "description": "🛏" * 4000, "details": details}


def send_feeds(tokens):
    def send_feed(supplier):
        for number in range(ROOMS):
            call("PUT", f"/supplier/rooms/R{number}", room(supplier, number), token=tokens[supplier])

    began = time.monotonic()
    with ThreadPoolExecutor(SUPPLIERS) as pool:
        list(pool.map(send_feed, range(SUPPLIERS)))
    print(f"{time.monotonic() - began:6.2f} s  every supplier's feed at once")


def check_largest_hotel():
    tokens, (hotel, *duplicates) = zip(*(add_supplier(f"supplier {n}") for n in range(SUPPLIERS)))
    send_feeds(tokens)
    refusal = call("PUT", "/supplier/rooms/extra", room(0, 0), 409, token=tokens[0])
    assert refusal["code"] == "too_many_rooms"

    reports = [call("POST", f"/hotels/{hotel}/merge", {"duplicate": id}) for id in duplicates]
    assert [len(report["merged_rooms"]) for report in reports] == [ROOMS] + [0] * 8
    doubtful = (9 * 8 // 2) * ROOMS * ROOMS
    assert reports[-1]["doubtful_pairs"] == doubtful

    # The hotel is full, whether another code comes by a merge or from a supplier.
    late_token, late_hotel = add_supplier("late")
    call("PUT", "/supplier/rooms/R0", room(0, 0), token=late_token)
    refusal = call("POST", f"/hotels/{hotel}/merge", {"duplicate": late_hotel}, 409)
    assert refusal["code"] == "too_many_rooms"
    assert call("GET", f"/hotels/{late_hotel}")["id"] == late_hotel
    empty_token, empty_hotel = add_supplier("empty")
    call("POST", f"/hotels/{hotel}/merge", {"duplicate": empty_hotel})
    refusal = call("PUT", "/supplier/rooms/R0", room(0, 0), 409, token=empty_token)
    assert refusal["code"] == "too_many_rooms"

    # The next day's feeds say the same, and so change nothing.
    send_feeds(tokens)
    assert call("GET", "/review-queue")["items"] == [{"hotel_id": hotel, "doubtful_pairs": doubtful}]

    assert len(call("GET", f"/hotels/{hotel}/doubtful-pairs")["items"]) == 100
    survivor, duplicate, other = (
        call("GET", "/supplier/rooms/R0", token=token)["room_type_id"] for token in tokens[1:4]
    )
    call("POST", f"/room-types/{survivor}/keep-apart", {"other": other}, 204)
    call("POST", f"/room-types/{survivor}/merge", {"duplicate": duplicate, "accept": ["view"]})
    changed = call("PUT", "/supplier/rooms/R0", room(9, 0), token=tokens[1])
    assert changed["room_type_id"] != survivor
    merge = {"duplicate": changed["room_type_id"], "accept": ["view"]}
    assert call("POST", f"/room-types/{other}/merge", merge, 409)["code"] == "known_to_differ"

    # A supplier takes back what it said of a merged room, which stays merged.
    shared = call("GET", "/supplier/rooms/R1", token=tokens[0])["room_type_id"]
    vague = call("PUT", "/supplier/rooms/R1", {**room(1, 1), "details": None}, token=tokens[1])
    assert (vague["room_type_id"], vague["details"]) == (shared, {"accessibility": {}})

    # Several suppliers change their beds at once, which leaves no doubt between those and the rest.
    def change_beds(supplier):
        body = room(supplier, ROOMS - 1)
        body["details"]["beds"] = {"single": supplier}
        call("PUT", f"/supplier/rooms/R{ROOMS - 1}", body, token=tokens[supplier])

    before = call("GET", "/review-queue")["items"][0]["doubtful_pairs"]
    with ThreadPoolExecutor(SUPPLIERS) as pool:
        list(pool.map(change_beds, range(2, SUPPLIERS)))
    assert call("GET", "/review-queue")["items"][0]["doubtful_pairs"] < before

    # A supplier moves a code to a hotel of its own, and back again.
    call("PUT", "/supplier/listings/annex", {"name": "Annex", "address": "Porto"}, token=tokens[4])
    before = call("GET", "/review-queue")["items"][0]["doubtful_pairs"]
    for listing, fewer in [("annex", True), ("H", False)]:
        call("POST", "/supplier/rooms/R5/move", {"listing": listing}, token=tokens[4])
        after = call("GET", "/review-queue")["items"][0]["doubtful_pairs"]
        assert after < before if fewer else after == before

    assert len(call("GET", f"/hotels/{hotel}")["room_types"]) == 9 * ROOMS
    combined = call("GET", f"/hotels/{hotel}/combined")["room_types"]
    codes = [seller["room_code_id"] for room_type in combined for seller in room_type["sellers"]]
    assert len(codes) == len(set(codes)) == SUPPLIERS * ROOMS

    # An editor settles it all, with a group for each code that the suppliers share.
    sheet = call("GET", f"/hotels/{hotel}/review-sheet")
    assert sheet["room_types"] == combined
    groups = {}
    for room_type in combined:
        groups.setdefault(room_type["sellers"][0]["code"], []).append(room_type["id"])
    choices = {"accept": ["beds", "view"], "overrule": True}
    answer = {
        "sheet_hash": sheet["sheet_hash"],
        "groups": [{"room_types": ids, **choices} for ids in groups.values()],
        "keep_rest_apart": True,
    }
    report = call("POST", f"/hotels/{hotel}/decisions", answer)
    assert (len(report["merged_rooms"]), report["doubtful_pairs"]) == (8 * ROOMS, 0)
    assert call("GET", "/review-queue")["items"] == []


with server(copies=2):
    check_largest_hotel()
