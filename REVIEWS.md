# Reviews

## 2027-01-08, at e1eb0ae

Two bugs: feeds that get slower and slower, and wrong hints for some scripts. I saw no lost data, no panic, no wrong automatic merge, and nobody reaching what isn't theirs. Times are from four cores and a local Postgres 15.

### Bugs

**1. Once rooms are kept apart, a feed takes minutes, and each later feed takes longer.** This needs a full hotel whose suppliers have many codes for each room, as with a code for each rate plan.

Input, one request at a time:
1. Ten suppliers each send a listing with codes 0 to 199. Each is one king bed, capacity 2 and all five features false, and code `n` has the `n % 10`th of ten views. Merge the ten hotels.
2. Answer the sheet with a group for each view, with `overrule`. That leaves ten room types of 200 codes.
3. Send `POST /room-types/:id/keep-apart` for each of their 45 pairs.
4. One supplier sends its 200 codes again with capacity 3, so each leaves its room type.
5. Answer the sheet with a group for each view, largest room type first, with `overrule` and `"accept": ["capacity"]`. The hotel has the same ten room types and 45 kept-apart pairs as after step 3.
6. Repeat steps 4 and 5 for the next supplier.

Right: each feed takes seconds, and about as long as the one before, since it does the same to the same rooms. README.md warns only of slow answers.

Seen: every reply was 200, but these were the times. The first three rounds were alike in a second run.

| | 1st feed | 2nd | 3rd | 4th |
|-|-|-|-|-|
| The 200 requests | 62 s | 151 s | 261 s | 363 s |
| Reading the sheet after it | 0.3 s | 0.6 s | 1.1 s | 1.6 s |
| The 200 requests, without step 3 | 4 s | 4 s | 4 s | not run |

**2. Hindi or Thai names that differ only in their vowel marks count as the same name.** It affects only suggestions, but README.md's example takes them all.

Input: every room is one king bed, capacity 2 and view `sea`, with no accessibility stated. Merge A's hotel with B's, and read the sheet.

| A's rooms | B's rooms | Right | Seen |
|-|-|-|-|
| `पीला कमरा` (yellow room), `Other` | `पूल कमरा` (pool room) | No suggestion | The yellow room and the pool room are suggested as one |
| `पीला कमरा`, `पूल कमरा` | The same two | Two suggestions | None |

With "Yellow Room" and "Pool Room", both come out right. `ห้องวิว` also matches `ห้องวัว`. NOTES.md says that names match if they have the same words, and that "é" isn't "e". Unicode doesn't class these marks as letters, so a literal "run of letters or digits" allows this, but no reader would call those the same words.

### For the owner to decide
README.md or NOTES.md names all but the last. I tried them, and they could hurt a user.
- **A move takes reviews to a hotel that the guest never stayed in.** A guest gave room K at X one star, with "bedbugs at X". The supplier moved K to its listing in hotel Z, which another supplier also sells. X then had no reviews, and Z showed that one. No editor is asked or told. The guest could then review X again, and X had both reviews once K was moved back.
- **A move also changes a reservation's `hotel_id`.** That guest's reservation gave Z's id, while its promise still named X. An app that links by the id would send them to the wrong hotel.
- **Beds can change without review, in two requests.** A king room was merged by hand with a code that's silent on beds. Its supplier sent it with no beds, and then with two singles. It stayed in the room type. In one request it would have left.
- **`accept` covers values that the editor never saw.** With a king against a queen, the second supplier changed to four bunks. `POST /room-types/:id/merge` with `"accept": ["beds"]` still merged them. An answer to a sheet is safe from this.
- **The order of a group can cost three minutes.** With a room type of 1,000 codes kept from 1,000 others, a group that names it second got 503 after 180 s, and changed nothing. Naming it first took 0.7 s.
- **Writes to a busy hotel sometimes get 503.** With 16 clients on a few small hotels, 37 of about 13,000 mixed requests did, 29 of them moves, and the log showed deadlocks. With ten feeds at once in a hotel of 1,990 codes, 1 of 200 did, after 30 s. The queue was right afterward. README.md doesn't tell suppliers to retry.

### Tried, and found right
- 150 runs of 70 random moves, descriptions, merges, keep-aparts and answers, against a model of my own that keeps pairs of codes apart. Doubtful pairs, the queue and the need for `overrule` always agreed. Editors' splits weren't in that model.
- The same steps with splits, reservations and reviews, from 16 clients at once. No code or offer was lost, and no promise changed.
- Eight moves racing for a listing's last place, 30 times. Moves both ways between two hotels of 1,990 codes. Ten `kill -9`s during moves, each with a restart.
- A move by each other role, another supplier and a stranger. A repeated `Idempotency-Key`, also with another body, path or account. Another guest's page cursor.
- Odd codes and names (NUL, `%2F`, `..`, lone surrogates, 100 emoji), malformed bodies, dates from year 0 to 9999, the limits on prices, searches and cursors.
- Five statements, by psql, that break rules which Postgres checks. Each was refused.

## 2027-01-09, at c2931f6

The code is as it was for the review above, so I looked where that didn't. Two more bugs, both where a slow answer meets work on other hotels. I saw no lost data, no panic and no wrong automatic merge. Times are from four cores and a local Postgres 15.

### Bugs

Both start from this hotel, which is the shape that README.md says takes up to a minute to answer:
1. Five suppliers each send a listing of 200 codes with no details. Five more each send 200 codes with capacity 2 and view `sea`, where code `n` of those 1,000 has the beds `{"single": 1 + n % 100, "bunk": 1 + n / 100}`, rounded down. Merge the ten hotels.
2. Read the sheet. "The answer" has one group, of the 1,000 room types with no details, with `overrule`, and has `keep_rest_apart`. Alone, it gets 200 in about 18 s.

**1. While one hotel's answer is being saved, unrelated hotels can't add, move or merge rooms, and guests can be held up too.**

Input: a catalog that also has 10,000 small hotels, loaded by psql. Send the answer, and a second later send any of these about other hotels: a new listing, a new room, a move, a merge of hotels or a merge of room types.

Right: each takes milliseconds, as it does at other times. NOTES.md says only that a feed which changes one of *that hotel's* rooms waits for an answer.

Seen: all five waited 16.6 s, until the answer was done. With two suppliers of each kind in place of five, they waited 1.4 s, again until it was done. It gets worse with more callers, or a longer answer:

| The answer | Meanwhile, in other hotels | Seen |
|-|-|-|
| As above | 16 suppliers each add a room a second, while guests read and reserve | Every supplier waited 17 s. So did a guest's `GET /hotels/:id`, and a reservation |
| A later one, whose group has a one-code room type and then the large one, with `overrule`. It gets 503 after 180 s, as README.md warns | One supplier adds a room a second, without waiting for replies, while guests read and reserve | 150 of the 181 new rooms got 503. Guests' requests took up to 22 s |

So one editor's request can shut new rooms out of the whole catalog for three minutes.

**2. In a small catalog, a slow answer gets 503 for as long as a feed is running in another hotel.**

Input: a new database, with the hotel above and one other, in which two other suppliers have one room each. One of them sends its room once a second, each time with another capacity. Send the answer.

Right: 200, since nothing on its sheet has changed. The ticket for sheets said that both routes must work on the largest hotel allowed. NOTES.md gives 503 only for an answer that takes three minutes.

Seen: 503 "it can't be done now" after 11 s. With the feed stopped, the same body and `sheet_hash` got 200. With three suppliers of each kind it got 503 twice running, and then 200 in 6 s without the feed. In a catalog of about 150 listings and 20,000 codes, it got 503 with two of each kind, and with three. All five tries failed. I didn't see it in the catalog of 10,000 hotels, or with answers that take under a second.

### For the owner to decide
I tried these, and they could hurt a user. README.md or NOTES.md allows the first four.
- **One supplier can turn a merged hotel into another place.** A's and B's "Miramar, Porto" were merged into A's. A then sent its listing as "Ritz, Lisbon". Guests saw that hotel with B's room under it, whose offer still promised Porto. No editor is told, and a merge can't be undone.
- **A second split ends part of the first.** A, B and C were one room type. An editor split off B, and then C. B and C came back as a doubtful pair, and merged with no `overrule`, though the first split had kept B from both.
- **An accepted conflict hides a later twin.** An editor merged a king with a queen, accepting `beds`. A third supplier's identical king was then neither merged nor doubtful, so the hotel shows it twice and isn't in the queue.
- **Suggestions can join names that mean different things.** "Breakfast, no parking" matches "Parking, no breakfast", and "1 King 2 Sofa" matches "2 King 1 Sofa". "Suite Ⅱ" matches "Suite Ⅲ", and "ツイン①" matches "ツイン②", since those signs don't count as digits.
- **A search needs the same accents, typed the same way.** "Hôtel Étoile" isn't found by "hotel etoile", or by "Hôtel" with its accent as a second character. "ΠΑΛΆΣ" doesn't find "Παλάς". No rule says how a search matches.
- **An `Idempotency-Key` lasts a day,** by `stet doc IDEMPOTENCY`. README.md gives no limit, so a later retry would reserve twice. I only read this one.

### Tried, and found right
- 300 runs of up to 90 random steps against a model of my own, this time with editors' splits, among merges, overrules, keep-aparts, descriptions, moves and `keep_rest_apart`. Automatic merges, doubtful pairs, the need for `overrule` and which codes leave always agreed.
- 6,000 reservations through two copies of the server, retried under their keys while the database's connections were cut 55 times. Each was saved exactly once.
- An upgrade from the build at 38e5038, before random reservation ids and the `decision` table, with 30 hotels and 240 reviewed reservations. Their offers, promises, reviews, pairs, combined listings and queue read the same.
- 1,500 guests reserving and reviewing one offer, 32 at a time, and first imports of 2,000 rooms, 16 at a time. None failed, and the pages of reservations and reviews had them all.
- Full hotels with the longest names and descriptions, of quotes, control characters and Chinese, also with every detail disputed. Each read took under half a second.
- A replaced token at the other copy, managers through a chain of merges, odd text from a description to a promise, and `%`, `_` and `\` in a search.
