# Two Listings, One Hotel

Suppliers send a travel site the same hotel under different names, each with its own descriptions of the rooms. This service lets an editor merge those listings into one hotel. It pairs up their rooms, and keeps rooms apart whenever a guest would notice the difference. Guests then see each hotel once, with all of its offers and reviews, and the hotel's manager sees who sells each room and where they disagree.

It's an HTTP service that's written in Stet, and keeps its data in Postgres 14 or later. It doesn't count vacant rooms, take payment or cancel reservations.

A **listing** is a hotel as one supplier sent it, and a **room code** is one of that supplier's rooms. A **room type** is the codes that are known to be the same room. A room's **details** are its beds, capacity, view and accessibility.

## Start the service

You need an empty Postgres database. Put its address in place of the one below.

```sh
stet build
export ADMIN_TOKEN=$(openssl rand -hex 16)
DATABASE_URL=postgres://user:password@localhost/catalog tmp/main &
```

The service creates its tables, and listens on 127.0.0.1:8080 unless HOST or PORT says otherwise.

## Merge two listings of one hotel

Once the service is listening, run these three steps in the same shell. They need curl and jq, and the admin acts as the editor.

**1. Two suppliers send the same hotel.** Each has a king room that it describes in full, and a twin room whose accessibility it leaves out.

```sh
api() { curl -s -w '\n' -H "Authorization: Bearer $1" -X "$2" "127.0.0.1:8080$3" --json "${4-}"; }

for name in Atlas Beacon; do
  id=$(api $ADMIN_TOKEN POST /accounts '{"name": "'$name'", "role": "supplier"}' | jq .id)
  token=$(api $ADMIN_TOKEN POST /accounts/$id/token | jq -r .token)
  api $token PUT /supplier/listings/MIR '{"name": "Miramar by '$name'", "address": "1 Quay St, Porto"}'
  api $token PUT /supplier/rooms/MIR-K '{"listing": "MIR", "name": "Sea King", "details": {
    "beds": {"king": 1}, "capacity": 2, "view": "sea",
    "accessibility": {"step_free": true, "wide_doors": true, "roll_in_shower": false,
      "grab_bars": false, "visual_alarm": false}}}'
  api $token PUT /supplier/rooms/MIR-T '{"listing": "MIR", "name": "Sea Twin", "details": {
    "beds": {"single": 2}, "capacity": 2, "view": "sea"}}'
done > /dev/null

api $ADMIN_TOKEN GET /hotels | jq -c '.items[]'
# {"id":1,"name":"Miramar by Atlas","address":"1 Quay St, Porto"}
# {"id":2,"name":"Miramar by Beacon","address":"1 Quay St, Porto"}
```

**2. An editor merges the two hotels.** The kings become one room type. A missing detail never counts as agreement, so the twins are left as a doubtful pair.

```sh
api $ADMIN_TOKEN POST /hotels/1/merge '{"duplicate": 2}'
# {"hotel_id":1,"merged_rooms":[{"survivor":1,"duplicate":3}],"doubtful_pairs":1}
api $ADMIN_TOKEN GET /review-queue | jq -c .items
# [{"hotel_id":1,"doubtful_pairs":1}]
```

**3. The editor settles the doubtful rooms,** by reading the hotel's review sheet and sending one answer. This answer takes every suggestion, and says that no other two rooms are the same. The combined listing then has two rooms, each sold by both suppliers.

```sh
sheet=$(api $ADMIN_TOKEN GET /hotels/1/review-sheet)
echo "$sheet" | jq -c .suggestions
# [{"room_types":[2,4],"missing":["step_free","wide_doors","roll_in_shower","grab_bars","visual_alarm"]}]

answer=$(echo "$sheet" | jq '{sheet_hash, groups: [.suggestions[] | {room_types}], keep_rest_apart: true}')
api $ADMIN_TOKEN POST /hotels/1/decisions "$answer"
# {"hotel_id":1,"merged_rooms":[{"survivor":2,"duplicate":4}],"kept_apart":0,"doubtful_pairs":0}

api $ADMIN_TOKEN GET /hotels/1/combined | jq -c '.room_types[] | {name, sold_by: [.sellers[].supplier]}'
# {"name":"Sea King","sold_by":["Atlas","Beacon"]}
# {"name":"Sea Twin","sold_by":["Atlas","Beacon"]}
```

## How rooms are paired

When two hotels are merged, each pair of their room types ends up in one of three ways.

| The two rooms | What happens |
|-|-|
| They state the same details in full, and each is the other's only match. | They're merged, unless an editor has kept them apart. |
| They conflict on beds or accessibility, or one listing sells them separately. | They stay apart. |
| A detail is missing, the capacity or the view differs, or there's a tie. | They stay apart, as a doubtful pair for an editor to review. |

That's the only time that rooms are merged automatically. A room that arrives, changes or is moved later can at most become part of a doubtful pair. If a supplier's new description contradicts the others in its room type, that code gets a room type of its own.

## Answering a review sheet

A sheet's suggestions are only hints, and each lists what any of its codes leaves out. They can rely on names, whose case and order of words are ignored, so beware that "1 King 2 Sofa" matches "2 King 1 Sofa".

Each group in an answer is merged into the first of its `room_types`, and needn't be a suggestion. If any two of its rooms conflict, the group has to name each such detail, as in `"accept": ["view"]`. If any two are sold separately or were kept apart, it needs `"overrule": true`. A merge of just two room types needs the same. `keep_rest_apart` then keeps apart each pair that's still doubtful, and rooms that arrive later still come up for review.

A refused answer changes nothing, and gets the first of these that applies.

| Reply | Why |
|-|-|
| 400 | A group has fewer than two ids, or an id appears twice. |
| 409 `sheet_changed` | The hotel's rooms aren't as on that sheet, so read it again. |
| 400 | An id isn't on the sheet. |
| 409 `known_to_differ` or `unaccepted_conflict` | A group lacks its `overrule` or an `accept`. The message names that group's first id. |
| 409 `too_many_pairs` | More than 1,000 pairs would be newly kept apart. |

## Sending and moving rooms

Sending a room replaces its whole description. `description`, `details` and any part of `details` may be left out or null, and both mean that it's unknown.

- `beds` counts single, double, queen, king, bunk, sofa_bed and futon. A kind that's left out means none of that kind, so a null count gets 400.
- `view` is no_view, courtyard, street, city, garden, park, pool, mountain, river, lake, partial_sea or sea.
- `accessibility` has the five features in the example above.

Sending a known code under another listing gets 409 `code_taken`, since that's usually one code used for two hotels by mistake. If the room really belongs there, its supplier moves it. The code keeps its id, its description and its offers, which then promise the new listing's name and address. Reservations and reviews stay with the hotel that was promised.

## Routes

Every route but `GET /healthz` needs a bearer token. A `?` marks an optional field. A list returns up to 100 `items`, and a `next` to pass as `?after=`.

| Who | Route | Body or purpose |
|-|-|-|
| admin | `POST /accounts` | `name`, `role`: guest, supplier, manager, editor or admin |
| | `POST /accounts/:id/token` | Replaces the account's token. Account 1 gets 409, since its token is ADMIN_TOKEN |
| supplier | `PUT /supplier/listings/:code` | `name`, `address` |
| | `PUT /supplier/rooms/:code` | `listing`, `name`, `description?`, `details?` |
| | `GET /supplier/rooms/:code` | The room type and hotel that the code leads to |
| | `POST /supplier/rooms/:code/move` | `listing`, which the code is put under. It replies as the `GET` does |
| | `POST /supplier/rooms/:code/offers` | `nightly_price` in the currency's smallest unit, `currency`, `first_night`, `last_night` |
| | `DELETE /supplier/offers/:id` | Withdraws it |
| | `GET /supplier/reservations` | The reservations of its own offers |
| editor or admin | `POST /hotels/:id/merge` | `duplicate`, which is merged into `:id` |
| | `GET /review-queue` | The hotels that have doubtful pairs |
| | `GET /hotels/:id/doubtful-pairs` | Each pair, with its `conflicts` and what's `missing` |
| | `GET /hotels/:id/review-sheet` | The combined listing's `room_types`, the number of `doubtful_pairs`, `suggestions` and a `sheet_hash` |
| | `POST /hotels/:id/decisions` | `sheet_hash`, `groups`, `keep_rest_apart?`. A group has `room_types`, `accept?`, `overrule?` |
| | `POST /room-types/:id/merge` | `duplicate`, `accept?`, `overrule?` |
| | `POST /room-types/:id/keep-apart` | `other` |
| | `POST /room-types/:id/split` | `room_code_id`, which gets a room type of its own |
| | `PUT` or `DELETE /hotels/:id/managers/:manager_id` | Adds or removes a manager |
| those, or its manager | `GET /hotels/:id/combined` | Each room's `sellers`, its `disagreements`, and what's `agreed` or `unconfirmed` |
| any account | `GET /hotels?search=`, `GET /hotels/:id` | The hotels with that text in a name or an address, and one hotel's rooms |
| | `GET /hotels/:id/offers`, `GET /hotels/:id/reviews` | Both take `?room_type_id=` |
| guest | `POST /reservations` | `offer_id`, that offer's `promise_hash`, `check_in`, `check_out` |
| | `GET /reservations`, `GET /reservations/:id` | The guest's own reservations |
| | `PUT /reservations/:id/review` | `rating` from 1 to 5, `text?` |

## Limits

- **A write can get 503,** as when many requests change one hotel at once. So give each write an `Idempotency-Key` header with a new random value. After a 503 or a lost reply, wait a moment, and send the very same request with the same key from the same account. If the first try was saved, it isn't done twice. A key lasts a day, and after that a repeat is done again. Using it for a different request gets 409 `key_reused`. A request for a token ignores the key, and always gets a new token.
- **A search needs the same accents, typed the same way.** "hôtel" finds "Hôtel Étoile". "Hotel" doesn't, and nor does "Hôtel" with its accent typed as a second character.
- **The surviving listing's supplier can rename a merged hotel.** The hotel has whatever name and address that listing has now, and no editor is asked. Other suppliers' offers still promise their own. A merge of hotels can't be undone.
- **An accepted conflict on beds keeps a later twin of that room out of review.** Once an editor has merged a king with a queen, a third supplier's identical king conflicts with the queen. It's neither merged nor doubtful, so the hotel shows both until an editor merges them and accepts `beds` again.
- **A listing can have 200 room codes, and a hotel 2,000.** A new room, a move or a merge that would exceed either gets 409 `too_many_rooms`. The sheet of a full hotel of ten listings takes a second or two to read or to answer.

NOTES.md has the smaller rules and sizes.

## What's proved and what's only tested

Stet proves these for every input, of the functions that make each choice:
- A merge of hotels joins two of their rooms exactly when all of those rooms' suppliers state every detail alike, each is the other's only match, and no editor has kept them apart.
- The only other way to merge rooms needs an editor. It goes ahead exactly when they've accepted every conflict, and have overruled if the rooms are sold separately or kept apart.
- Every doubtful pair is found, once, with just its own conflicts and missing details. No other pair is. Dividing them into pages is only tested.
- A suggestion never has two rooms that conflict, are sold separately or were kept apart.
- An answer changes no room unless its `sheet_hash` equals one that the service has just worked out. That the rooms can't change between then and the save is only tested.
- An overrule ends a decision to keep rooms apart only between the codes that it brings together. Finding the decisions is only tested, and so is what a split does to them.
- A detail that a supplier didn't send stays unknown, and a new description that stays in its room type brings no new conflict into it. That null is read as not sent is only tested.
- The combined listing shows a detail as agreed only if all of the room's suppliers state it alike. It shows every disagreement, with who said what.
- A reservation is saved only if the guest sent the hash of the description that's being saved, and only for the nights that they asked for, within the offer's dates.

The proofs don't cover the SQL, most of the code between a route and its function, or that a hash changes whenever its description or its sheet does. Those are only tested.

Postgres checks some rules on every write. Every code leads to exactly one room type, and stays with its supplier. A reservation is never changed or deleted, and no offer or review is deleted.

Everything else is only tested. That includes who may call what, the privacy of reservations, moves, which rooms are suggested, the review queue's counts, one review for each guest and hotel, and that offers and reviews follow a merge. The tests in src/scenes/ compare the service with a plain model on random requests, and try races, retries and crashes. The scripts in test/ run the built program on the largest hotels, and all but one need psql. To run every check:

```sh
stet prove --thorough
stet test --thorough --scripts
```

## Upgrading

A new build updates the tables when it starts. If the database has no table `hotel_turn` yet, first stop every copy of the old build, which can't be started again afterward.

Editors' decisions are carried over. Each old reservation and its review then belong to the hotel that their code is in at the upgrade. An answer that's repeated across the upgrade under its `Idempotency-Key` gets 409 `already_done`. A review sheet from a build that couldn't move rooms has to be read again.
