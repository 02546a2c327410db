# Reviews

## 2027-01-08, at e1eb0ae

Two bugs: feeds that get slower and slower, and wrong hints for some scripts. I saw no lost data, no panic, no wrong automatic merge, and nobody reaching what isn't theirs. Times are from four cores and a local Postgres 15.

### Bugs

**1. Once rooms are kept apart, a feed takes minutes, and each later feed takes longer.** This needs a full hotel whose suppliers have many codes for each room, as with a code for each rate plan.

Input, one request at a time:
1. Ten suppliers each send a listing with codes 0 to 199. Each is one king bed, capacity 2 and all five features false, and code `n` has the `n % 10`th of ten views. Merge the ten hotels.
2. Answer the sheet with a group for each view, with `overrule`. That leaves ten room types of 200 codes.
3. Send `POST /room-types/:id/keep-apart` for each of their 45 pairs.
4. One supplier sends its 200 codes again with capacity 3, so each leaves its room type.
5. Answer the sheet with a group for each view, largest room type first, with `overrule` and `"accept": ["capacity"]`. The hotel has the same ten room types and 45 kept-apart pairs as after step 3.
6. Repeat steps 4 and 5 for the next supplier.

Right: each feed takes seconds, and about as long as the one before, since it does the same to the same rooms. README.md warns only of slow answers.

Seen: every reply was 200, but these were the times. The first three rounds were alike in a second run.

| | 1st feed | 2nd | 3rd | 4th |
|-|-|-|-|-|
| The 200 requests | 62 s | 151 s | 261 s | 363 s |
| Reading the sheet after it | 0.3 s | 0.6 s | 1.1 s | 1.6 s |
| The 200 requests, without step 3 | 4 s | 4 s | 4 s | not run |

**2. Hindi or Thai names that differ only in their vowel marks count as the same name.** It affects only suggestions, but README.md's example takes them all.

Input: every room is one king bed, capacity 2 and view `sea`, with no accessibility stated. Merge A's hotel with B's, and read the sheet.

| A's rooms | B's rooms | Right | Seen |
|-|-|-|-|
| `पीला कमरा` (yellow room), `Other` | `पूल कमरा` (pool room) | No suggestion | The yellow room and the pool room are suggested as one |
| `पीला कमरा`, `पूल कमरा` | The same two | Two suggestions | None |

With "Yellow Room" and "Pool Room", both come out right. `ห้องวิว` also matches `ห้องวัว`. NOTES.md says that names match if they have the same words, and that "é" isn't "e". Unicode doesn't class these marks as letters, so a literal "run of letters or digits" allows this, but no reader would call those the same words.

### For the owner to decide
README.md or NOTES.md names all but the last. I tried them, and they could hurt a user.
- **A move takes reviews to a hotel that the guest never stayed in.** A guest gave room K at X one star, with "bedbugs at X". The supplier moved K to its listing in hotel Z, which another supplier also sells. X then had no reviews, and Z showed that one. No editor is asked or told. The guest could then review X again, and X had both reviews once K was moved back.
- **A move also changes a reservation's `hotel_id`.** That guest's reservation gave Z's id, while its promise still named X. An app that links by the id would send them to the wrong hotel.
- **Beds can change without review, in two requests.** A king room was merged by hand with a code that's silent on beds. Its supplier sent it with no beds, and then with two singles. It stayed in the room type. In one request it would have left.
- **`accept` covers values that the editor never saw.** With a king against a queen, the second supplier changed to four bunks. `POST /room-types/:id/merge` with `"accept": ["beds"]` still merged them. An answer to a sheet is safe from this.
- **The order of a group can cost three minutes.** With a room type of 1,000 codes kept from 1,000 others, a group that names it second got 503 after 180 s, and changed nothing. Naming it first took 0.7 s.
- **Writes to a busy hotel sometimes get 503.** With 16 clients on a few small hotels, 37 of about 13,000 mixed requests did, 29 of them moves, and the log showed deadlocks. With ten feeds at once in a hotel of 1,990 codes, 1 of 200 did, after 30 s. The queue was right afterward. README.md doesn't tell suppliers to retry.

### Tried, and found right
- 150 runs of 70 random moves, descriptions, merges, keep-aparts and answers, against a model of my own that keeps pairs of codes apart. Doubtful pairs, the queue and the need for `overrule` always agreed. Editors' splits weren't in that model.
- The same steps with splits, reservations and reviews, from 16 clients at once. No code or offer was lost, and no promise changed.
- Eight moves racing for a listing's last place, 30 times. Moves both ways between two hotels of 1,990 codes. Ten `kill -9`s during moves, each with a restart.
- A move by each other role, another supplier and a stranger. A repeated `Idempotency-Key`, also with another body, path or account. Another guest's page cursor.
- Odd codes and names (NUL, `%2F`, `..`, lone surrogates, 100 emoji), malformed bodies, dates from year 0 to 9999, the limits on prices, searches and cursors.
- Five statements, by psql, that break rules which Postgres checks. Each was refused.
