# Two Listings, One Hotel

A travel catalog that merges duplicate hotels and pairs up their room types, keeping rooms apart whenever a guest would notice the difference. It's an HTTP service on Postgres 14 or later, written in Stet.

When an editor merges two hotels, each pair of their room types ends up in one of three ways:

| The two rooms | What happens |
|-|-|
| State the same beds, capacity, view and accessibility in full, and each is the other's only match | They're merged, unless an editor kept them apart before one was moved |
| Conflict on beds or accessibility, or are sold separately in one listing | They stay apart |
| Anything else: a missing detail, another capacity or view, or a tie | They stay apart, as a doubtful pair for an editor to review |

When a supplier changes a room's description, its code moves to a room type of its own if a changed detail contradicts another code there. It also moves if its beds or an accessibility feature go from one stated value to another, and the other codes are all silent on that detail. Only the previous description is compared, so a code that drops its beds in one request and states different ones in the next isn't moved for the others' silence.

## Running it

    stet build
    export ADMIN_TOKEN=$(openssl rand -hex 16)
    DATABASE_URL=postgres://user:password@localhost/catalog tmp/main

It creates its tables, and listens on 127.0.0.1:8080 unless HOST or PORT says otherwise. In a shell with the same ADMIN_TOKEN:

```sh
api() { curl -s -H "Authorization: Bearer $1" -X "$2" "127.0.0.1:8080$3" ${4:+--json "$4"}; }

for name in Atlas Beacon; do
  id=$(api $ADMIN_TOKEN POST /accounts '{"name": "'$name'", "role": "supplier"}' | jq .id)
  token=$(api $ADMIN_TOKEN POST /accounts/$id/token | jq -r .token)
  api $token PUT /supplier/listings/MIR '{"name": "Miramar by '$name'", "address": "1 Quay St, Porto"}'
  api $token PUT /supplier/rooms/MIR-K '{"listing": "MIR", "name": "Sea King", "details": {
    "beds": {"king": 1}, "capacity": 2, "view": "sea",
    "accessibility": {"step_free": true, "wide_doors": true, "roll_in_shower": false,
      "grab_bars": false, "visual_alarm": false}}}'
  api $token PUT /supplier/rooms/MIR-T '{"listing": "MIR", "name": "Sea Twin", "details": {
    "beds": {"single": 2}, "capacity": 2, "view": "sea"}}'
done

api $ADMIN_TOKEN POST /hotels/1/merge '{"duplicate": 2}'
# {"hotel_id":1,"merged_rooms":[{"survivor":1,"duplicate":3}],"doubtful_pairs":1}
api $ADMIN_TOKEN GET /hotels/1/combined | jq
```

**To upgrade** from a build that predates the table `hotel_turn`, stop every copy of it first. It can't be started again afterward. Editors' decisions are carried over. Each reservation that it saved, and that one's review, then belongs to the hotel that its code is in at the upgrade. An answer that's repeated across the upgrade under its `Idempotency-Key` gets 409 `already_done`. A review sheet from a build that predates moves has to be read again.

## Moving a room

A supplier that sent a room under the wrong listing gets 409 `code_taken` if it sends it under another, since that's usually one code used for two hotels by mistake. It moves the code instead:

```sh
api $token PUT /supplier/listings/RITZ '{"name": "Ritz", "address": "2 Hill Rd, Porto"}'
api $token PUT /supplier/rooms/RITZ-S '{"listing": "MIR", "name": "Suite"}'
api $token POST /supplier/rooms/RITZ-S/move '{"listing": "RITZ"}'
```

The code keeps its id and its description, and its offers go with it, and then promise the new listing's name and address. A reservation keeps its promise, and it and its review stay with the hotel that was promised. They have no `room_type_id` while their code is in another hotel. If the code shared a room type and goes to another hotel, it gets a room type of its own. A move merges no rooms, and ends no editor's decision. It gets 409 `too_many_rooms` if the listing would have over 200 codes, or its hotel over 2,000.

## Settling a hotel

The twins above leave out accessibility, so they weren't merged. An editor takes a hotel from the queue, reads its sheet, and sends one answer:

```sh
hotel=$(api $ADMIN_TOKEN GET /review-queue | jq .items[0].hotel_id)
api $ADMIN_TOKEN GET /hotels/$hotel/review-sheet > sheet.json
jq .room_types sheet.json
jq -c .suggestions sheet.json
# [{"room_types":[2,4],"missing":["step_free","wide_doors","roll_in_shower","grab_bars","visual_alarm"]}]

# This takes every suggestion, and says that no other two rooms are the same.
answer=$(jq '{sheet_hash, groups: [.suggestions[] | {room_types}], keep_rest_apart: true}' sheet.json)
api $ADMIN_TOKEN POST /hotels/$hotel/decisions "$answer"
# {"hotel_id":1,"merged_rooms":[{"survivor":2,"duplicate":4}],"kept_apart":0,"doubtful_pairs":0}
api $ADMIN_TOKEN GET /review-queue | jq .items
# []
```

**Suggestions are only hints.** Room types are alike if they have the same agreed beds, capacity and view, and the same features that some code says they have. A whole set of alike rooms is suggested if every two are a doubtful pair. Otherwise it's divided by name, ignoring case and the order of words, and each part is tried in the same way. So beware that "1 King 2 Sofa" matches "2 King 1 Sofa". A word is a run of letters and numbers, with the marks that follow them, such as vowel signs. `missing` lists what any of a suggestion's codes leaves out.

**A group** is merged into the first of its `room_types`, and needn't be a suggestion. It needs its own `accept` for each detail on which any two of them conflict, and its own `overrule` if any two are sold separately or were kept apart. `keep_rest_apart` then keeps apart each pair that's still doubtful. Rooms that arrive later still come up for review.

**A refusal changes nothing,** and is the first of these that applies:

| Reply | Why |
|-|-|
| 400 | A group has fewer than two ids, or an id appears twice |
| 409 `sheet_changed` | The hotel's codes, their wording, details, listings or grouping, or which rooms are kept apart, aren't as on that sheet. Read it again |
| 400 | An id isn't on the sheet |
| 409 `known_to_differ` or `unaccepted_conflict` | A group lacks its `overrule` or an `accept`. The message names the first such group's first id |
| 409 `too_many_pairs` | More than 1,000 pairs would be newly kept apart |

A full hotel of ten listings takes a second or two to read or to answer. Work on other hotels goes on meanwhile.

## Routes

Every route but `GET /healthz` needs a bearer token. A `?` marks an optional field. A list returns up to 100 `items`, and a `next` to pass as `?after=`. A write that repeats an `Idempotency-Key` header isn't done again, except that a request for a token always gets a new one.

| Who | Route | Body or purpose |
|-|-|-|
| admin | `POST /accounts` | `name`, `role`: guest, supplier, manager, editor or admin |
| | `POST /accounts/:id/token` | Replaces the account's token. Account 1 gets 409, since its token is ADMIN_TOKEN |
| supplier | `PUT /supplier/listings/:code` | `name`, `address` |
| | `PUT /supplier/rooms/:code` | `listing`, `name`, `description?`, `details?` |
| | `GET /supplier/rooms/:code` | The room type and hotel that the code leads to |
| | `POST /supplier/rooms/:code/move` | `listing`, which the code is put under. It replies as the `GET` does |
| | `POST /supplier/rooms/:code/offers` | `nightly_price`, `currency`, `first_night`, `last_night` |
| | `DELETE /supplier/offers/:id` | Withdraws it |
| | `GET /supplier/reservations` | What they've sold |
| editor or admin | `POST /hotels/:id/merge` | `duplicate`, which is merged into `:id`. If either has been merged away, it's 409 |
| | `GET /review-queue` | The hotels that have doubtful pairs |
| | `GET /hotels/:id/doubtful-pairs` | Each pair, with its `conflicts` and what's `missing` |
| | `GET /hotels/:id/review-sheet` | The combined listing's `room_types`, the number of `doubtful_pairs`, `suggestions` and a `sheet_hash` |
| | `POST /hotels/:id/decisions` | `sheet_hash`, `groups`, `keep_rest_apart?`. A group has `room_types`, `accept?`, `overrule?` |
| | `POST /room-types/:id/merge` | `duplicate`, `accept?`, `overrule?` |
| | `POST /room-types/:id/keep-apart` | `other` |
| | `POST /room-types/:id/split` | `room_code_id`, which gets a room type of its own |
| | `PUT` or `DELETE /hotels/:id/managers/:manager_id` | |
| those, or its manager | `GET /hotels/:id/combined` | Each room's `sellers`, its `disagreements`, and what's `agreed` or `unconfirmed` |
| any account | `GET /hotels?search=`, `GET /hotels/:id` | |
| | `GET /hotels/:id/offers`, `GET /hotels/:id/reviews` | Both take `?room_type_id=` |
| guest | `POST /reservations` | `offer_id`, that offer's `promise_hash`, `check_in`, `check_out` |
| | `GET /reservations`, `GET /reservations/:id` | |
| | `PUT /reservations/:id/review` | `rating` from 1 to 5, `text?`. A guest adds one review of a hotel, and can replace it |

In a room, `description`, `details` and any part of `details` may be left out or null. Both mean that it's unknown, even if an earlier request stated it. The exception is a count inside `beds`, which counts single, double, queen, king, bunk, sofa_bed and futon: a kind that's left out means none of that kind, so a null count gets 400. `view` is no_view, courtyard, street, city, garden, park, pool, mountain, river, lake, partial_sea or sea.

To merge rooms that conflict, an editor lists each conflict, as in `"accept": ["view"]`. To merge rooms that one listing sells separately, or that were kept apart, they add `"overrule": true`. NOTES.md has the smaller rules and the limits.

## What's proved, checked and tested

**Proved,** of the functions that make each choice:
- Rooms are merged automatically only if every supplier of both states every detail, and states it alike. So neither a conflict nor a missing detail gets through.
- When hotels are merged, two such rooms are merged exactly when each is the other's only match and they aren't kept apart. So a tie is never merged. The merges that are reported are the ones that were made.
- The only other way to merge rooms needs an editor. Their merge, single or in an answer, goes ahead exactly when they've accepted every conflict between any two of its rooms, and have overruled if any two are sold separately or kept apart. The first room survives.
- A pair is doubtful exactly when no listing has both rooms, they conflict on nothing but capacity or view, and they haven't been kept apart. Each is found once, with exactly its conflicts and missing details. Cutting that list into pages is only tested.
- When an overrule cuts down the pairs of codes that a decision keeps apart, just those that now share a room type end. When a split does, just those end that its code is let off. Which it's let off, and finding the decisions to cut down, are only tested.
- A suggestion never has two rooms that conflict on any detail, are sold separately or were kept apart. Its `missing` is exactly what its codes leave out. Which sets are suggested, and so whether names match, is only tested.
- An answer changes no room unless its `sheet_hash` equals one that the server has just worked out, after asking to hold the hotel. That this one is of the hotel's rooms as they are now, and that holding keeps them so until the answer is saved, is only tested.
- A new description is found to need a room type of its own in just two cases. One is that a changed detail contradicts another code in its room type. The other is that it replaces stated beds or accessibility, and there are other codes, all silent on that detail. So a description that may stay brings in no new conflict. This looks at one request at a time.
- In the combined listing, a detail is agreed exactly when all of a room's suppliers state it alike, unconfirmed exactly when one omits it, and disputed exactly when two conflict. A dispute quotes each code that states the detail, with its own supplier and value, and nobody else.
- A detail that a supplier didn't send stays unknown. That null is read as not sent is only tested.
- An offer is listed with its promise's hash. A reservation is saved only if the guest sent the hash of the promise that's being saved, and only for the nights that they asked for, all within the offer's dates.

All of these proofs leave out three things, which are only tested:
- **The SQL:** that the right rows are read, and that a choice is saved correctly.
- **Most of the code between a route and its function:** that the route calls it, gives it what was sent, such as an editor's `accept` and `overrule`, and acts on its answer.
- **The hashes:** that one changes whenever its promise or its sheet does. It's only proved that the text written for hashing leaves out no part of either.

No proof says where a moved code ends up, what goes with it, or that it keeps to the limits.

**Checked by the compiler,** for every route: a write to a room's details, its listing, its grouping or a decision on it, or an editor's merge of hotels, can only be made inside `doubts.change_rooms` or `doubts.change_two_hotels`. It's proved that those ask for a recount of each of their hotels' doubtful pairs. That it comes after the write, and leaves the review queue right, is only tested.

**Checked by Postgres** as the program runs:
- Every supplier code leads to exactly one surviving room type, whose codes are all in one hotel.
- A code is only ever moved to a listing of its own supplier.
- A set of codes that a decision names is never changed.
- A reservation is never changed or deleted.
- An offer or a review is never deleted, or moved to another room code. An offer can only be withdrawn.
- A review has the listing that its reservation was promised.

Two more checks are part of this program's statements, so they don't bind another program that uses the database:
- A new reservation has its offer's room, listing and price, and its supplier's current wording.
- A code's details, listing and room type, and a decision to keep rooms apart, are only written in a hotel that's being recounted. After a move, such a decision may also name codes in other hotels.

**Only tested,** in src/scenes/:
- All of the SQL, and so that offers and reviews follow a merge, and that the queue's counts are right. A plain model takes drawn feeds, moves, merges, decisions, offers, reservations and reviews beside the server, with every detail varied.
- That a hotel is only merged by its own id.
- That no decision to keep rooms apart is lost or made up, through drawn merges, splits, moves and changed descriptions, and that no description ends any part of one or adds to what's stored of it.
- That an answer does just what its single merges and keep-aparts would, whole or not at all, and that a sheet's hash changes exactly when it should.
- That a move takes effect whole or not at all, and takes no listing or hotel over its limit, even against another move, a feed or a merge of hotels.
- That only a merge of hotels changes the hotel that a reservation or a review is shown in.
- That a guest can't add a second review of a hotel, even by requests that arrive together.
- Who may call what. The access test can't try its rules about unchanged rows on the two merge routes or on an answer, and says so. A scene in merges.tests does that.
- That no reply to anyone but its guest and its supplier depends on an unreviewed reservation, and that the supplier can't tell whose it is. How long a reply takes isn't compared.
- Races, retries and crashes. Twelve chosen races each run with 128 head starts, and drawn steps are sent four at once. A plain `stet test` tries only a few of those, and `--thorough` all.

The scripts in test/ run the built program, and all but the first need psql:
- largest_hotel.py takes two copies of it to the size limits.
- largest_sheets.py, largest_decisions.py and most_pairs_apart.py settle full hotels of the costliest shapes, and largest_moves.py moves codes between two.
- rooms_kept_apart.py times feeds and answers where large room types are kept apart, and cost_of_decisions.py counts the rows that each change takes there.
- large_catalog.py checks that a request to each route reads few rows in a catalog of 4,000 hotels. A search by name is the exception, and may read every listing.
- It also sends each of those requests while another hotel's answer is held open, and other_hotels.py times work on other hotels during a long answer.
