// The pairs of room types that an editor should review. They're worked out from what suppliers say
// now, so a later merge or a new description can't leave one stale. Only the editors' decisions
// are stored, and a count for each hotel that has pairs left.
import error
import json { Json }
import sql { Row }
import server/db { Page, Tx }
import server/http
import server/verbs { Verbs }
import ./access { Editor }
import ./decision_store { Pair }
import ./details { Detail }
import ./hotels { Paging }
import ./pairing { Room }
import ./room_types

const page_size = 100
const max_kept_apart_at_once = 1000

pub fn add_routes(edit router: http.Router<Text>) {
  router.query("GET /hotels/:id/doubtful-pairs", list_doubts)
  router.read("GET /review-queue", list_queue)
}

pub spec fn are_kept_apart(a: Room, b: Room, apart: Set<Pair>) -> Bool {
  apart.has(Pair { low: a.id, high: b.id }) or apart.has(Pair { low: b.id, high: a.id })
}

pub fn is_kept_apart(a: Room, b: Room, apart: Set<Pair>) -> Bool {
  claim result == are_kept_apart(a, b, apart)

  apart.has(Pair { low: a.id, high: b.id }) or apart.has(Pair { low: b.id, high: a.id })
}

pub spec fn are_known_to_differ(a: Room, b: Room, apart: Set<Pair>) -> Bool {
  pairing.are_sold_separately(a, b) or are_kept_apart(a, b, apart)
}

pub spec fn any_known_to_differ(rooms: [Room], apart: Set<Pair>) -> Bool {
  any i in 0..rooms.size {
    any j in i + 1..rooms.size { are_known_to_differ(rooms[i], rooms[j], apart) }
  }
}

// Whether a supplier sells two of these as separate rooms, or an editor has kept two apart.
pub fn needs_overrule(rooms: [Room], apart: Set<Pair>) -> Bool {
  claim result == any_known_to_differ(rooms, apart)

  for i, a in rooms {
    for b in rooms[i + 1..] {
      if pairing.share_a_listing(a, b) or is_kept_apart(a, b, apart) { return true }
    }
  }

  false
}

// Keeps each of the hotel's doubtful pairs apart, and returns how many there were.
pub fn keep_rest_apart(editor: Editor, edit tx: Tx, hotel: Recounted) -> Int {
  rooms = room_types.of_hotel(edit tx, hotel.id)
  pairs = undecided_pairs(rooms, decision_store.pairs_kept_apart(edit tx, hotel.id))
  if pairs.size > max_kept_apart_at_once {
    fail error.conflict(
      "that would keep {pairs.size} pairs apart, and the limit is {max_kept_apart_at_once}",
      code: "too_many_pairs",
    )
  }

  decision_store.keep_apart(
    editor,
    edit tx,
    hotel,
    pairs.map(((i, j)) => (rooms[i].id, rooms[j].id)),
  )
  pairs.size
}

pub spec fn needs_review(rooms: [Room], apart: Set<Pair>, i: Int, j: Int) -> Bool {
  0 <= i < j < rooms.size
    and pairing.may_be_one_room(rooms[i], rooms[j])
    and not apart.has(Pair { low: rooms[i].id, high: rooms[j].id })
}

spec fn comes_before(a: (Int, Int), b: (Int, Int)) -> Bool {
  a.0 < b.0 or (a.0 == b.0 and a.1 < b.1)
}

// Each pair is there once, and in the order that a page's cursor relies on.
spec fn are_in_order(pairs: [(Int, Int)]) -> Bool {
  every at in 1..pairs.size { comes_before(pairs[at - 1], pairs[at]) }
}

// Returns positions in `rooms`, which are in order of their ids.
pub fn undecided_pairs(rooms: [Room], apart: Set<Pair>) -> List<(Int, Int)> {
  claim every pair in result { needs_review(rooms, apart, pair.0, pair.1) }
  claim every i in 0..rooms.size {
    every j in 0..rooms.size {
      if needs_review(rooms, apart, i, j) { result.has((i, j)) }
    }
  }

  claim are_in_order(result)

  var pairs = List<(Int, Int)>()
  for i, room in rooms {
    for j in i + 1..rooms.size {
      if pairing.is_doubtful(room, rooms[j])
          and not apart.has(Pair { low: room.id, high: rooms[j].id }) {
        pairs.push((i, j))
      }
    }
  }

  pairs
}

// With no conflicts and nothing missing, the pair was part of a tie, or arrived after the merge.
data Doubt is Json { room_types: [Int; 2], conflicts: List<Detail>, missing: List<Detail> }

fn explain(a: Room, b: Room) -> Doubt {
  claim result.room_types == [a.id, b.id]
  claim every detail: Detail {
    result.conflicts.has(detail) == pairing.are_in_conflict(a, b, detail)
  }

  claim every detail: Detail {
    result.missing.has(detail) == (pairing.is_missing(a, detail) or pairing.is_missing(b, detail))
  }

  // An editor who is shown no conflict and nothing missing can trust that the rooms agree.
  claim if result.conflicts.is_empty() and result.missing.is_empty() { pairing.are_identical(a, b) }

  Doubt {
    room_types: [a.id, b.id],
    conflicts: Detail.all.filter(detail => pairing.conflict(a, b, detail)),
    missing: Detail.all.filter(detail => a.lacks(detail) or b.lacks(detail)),
  }
}

// `after` is the ids of the last pair that was seen, as in "12-40".
data Cursor is http.Query { after: Text? = none }

fn Cursor.last_seen(self) -> (Int, Int)? {
  after = @after else return (0, 0)
  (low, high) = after.cut('-')
  (try low.to_int(), try (try high).to_int())
}

fn list_doubts(_: Editor, edit tx: Tx, id: Int, cursor: Cursor) -> Page<Doubt> {
  last_seen = error.check_field("after", cursor.last_seen(), "must be a page's next")
  hotel_id = hotels.find(edit tx, id).id
  rooms = room_types.of_hotel(edit tx, hotel_id)
  pairs = undecided_pairs(rooms, decision_store.pairs_kept_apart(edit tx, hotel_id))

  unseen = pairs[pairs.partition_point(((i, j)) => (rooms[i].id, rooms[j].id) <= last_seen)..]
  items = unseen.first_items(page_size).map(((i, j)) => explain(rooms[i], rooms[j]))
  next: Text? = if unseen.size > page_size and items.last() is some(last) {
    "{last.room_types[0]}-{last.room_types[1]}"
  } else {
    none
  }

  Page { items, next }
}

// A surviving hotel whose doubtful pairs will be counted again before the transaction ends. Only
// `change_rooms` and `change_two_hotels` make one, and it can't outlive that call.
pub check Recounted { pub id: Int }

// Makes a change to a hotel's rooms' details, their grouping or a decision on them, and then brings
// the review queue up to date. Returns the change's result, and the number of doubtful pairs.
pub fn change_rooms<T: Owned>(
  edit tx: Tx,
  hotel_id: Int,
  change: fn(edit Tx, Recounted) -> T fails error.Error,
) -> (T, Int) {
  claim if succeeds { recount(hotel_id: hotel_id) returned _ }

  take_turn(edit tx, hotel_id)
  changed = change(edit tx, Recounted { id: hotel_id })
  (changed, recount(edit tx, hotel_id))
}

// Does the same for a change that takes rooms from one hotel to another, or to the same one. The
// number of doubtful pairs is for the hotel that they go to.
pub fn change_two_hotels<T: Owned>(
  edit tx: Tx,
  from_id: Int,
  to_id: Int,
  change: fn(edit Tx, Recounted, Recounted) -> T fails error.Error,
) -> (T, Int) {
  claim if succeeds {
    recount(hotel_id: from_id) returned _ and recount(hotel_id: to_id) returned _
  }

  // The lower id goes first, so that changes in opposite directions don't deadlock.
  take_turn(edit tx, min(from_id, to_id))
  take_turn(edit tx, max(from_id, to_id))
  changed = change(edit tx, Recounted { id: from_id }, Recounted { id: to_id })
  if from_id != to_id { _ = recount(edit tx, from_id) }
  (changed, recount(edit tx, to_id))
}

// Changes to a hotel's rooms take turns, by writing one row. A mere lock wouldn't do, since it's
// the write that makes a serializable change start again if it read the hotel before another's
// turn.
fn take_turn(edit tx: Tx, hotel_id: Int) {
  tx.execute("""
    insert into {access.hotel_turns()} (hotel_id) values ({hotel_id})
    on conflict (hotel_id) do update set hotel_id = excluded.hotel_id
    """)
}

// Returns the id of the hotel that a listing is in, whose rooms nobody else can then change until
// this transaction ends. It's for one at read committed, which sees them as they are from here on.
pub fn hold_hotel(editor: Editor, edit tx: Tx, listing_id: Int) -> Int {
  loop {
    hotel_id = hotels.find(edit tx, listing_id).id
    take_turn(edit tx, hotel_id)

    // The hotel may have been merged away during the wait.
    if hotels.find(edit tx, listing_id).id == hotel_id {
      // A new name or description takes no turn, so it has to wait for these locks.
      access.lock_room_codes(editor, edit tx, hotel_id)
      return hotel_id
    }
  }
}

// Any merge that overrules a decision comes through here, so this is also where that takes effect.
fn recount(edit tx: Tx, hotel_id: Int) -> Int {
  rooms = room_types.of_hotel(edit tx, hotel_id)
  count =
    undecided_pairs(rooms, decision_store.end_overruled(edit tx, Recounted { id: hotel_id })).size

  // This also takes out a duplicate that has just been merged into the hotel.
  tx.execute("""
    delete from {access.review_queue()}
    where hotel_id in (select id from {access.listings()} where listing.hotel_id = {hotel_id})
    """)
  if count > 0 {
    tx.execute("""
      insert into {access.review_queue()} (hotel_id, doubtful_pairs) values ({hotel_id}, {count})
      on conflict (hotel_id) do update set doubtful_pairs = excluded.doubtful_pairs
      """)
  }

  count
}

data QueueEntry is Json, Row { hotel_id: Int, doubtful_pairs: Int }

fn list_queue(_: Editor, paging: Paging) -> Page<QueueEntry> {
  db.page<QueueEntry>(access.review_queue(), "hotel_id", paging.page())
}
