// The pairs of room types that an editor should review. They're worked out from what suppliers say
// now, so a later merge or a new description can't leave one stale. Only the editors' decisions
// are stored, and a count for each hotel that has pairs left.
import error
import json { Json }
import sql { Row }
import server/db { Page, Tx }
import server/http
import server/verbs { Verbs }
import ./access { Editor }
import ./decision_store
import ./details { Detail }
import ./hotels { Paging }
import ./pairing { Pair, Room }
import ./room_types

const page_size = 100

pub fn add_routes(edit router: http.Router<Text>) {
  router.query("GET /hotels/:id/doubtful-pairs", list_doubts)
  router.read("GET /review-queue", list_queue)
}

pub spec fn needs_review(rooms: [Room], apart: Set<Pair>, i: Int, j: Int) -> Bool {
  0 <= i < j < rooms.size
    and pairing.may_be_one_room(rooms[i], rooms[j])
    and not apart.has(Pair { low: rooms[i].id, high: rooms[j].id })
}

spec fn comes_before(a: (Int, Int), b: (Int, Int)) -> Bool {
  a.0 < b.0 or (a.0 == b.0 and a.1 < b.1)
}

// Each pair is there once, and in the order that a page's cursor relies on.
spec fn are_in_order(pairs: [(Int, Int)]) -> Bool {
  every at in 1..pairs.size { comes_before(pairs[at - 1], pairs[at]) }
}

// Returns positions in `rooms`, which are in order of their ids.
pub fn undecided_pairs(rooms: [Room], apart: Set<Pair>) -> List<(Int, Int)> {
  claim every pair in result { needs_review(rooms, apart, pair.0, pair.1) }
  claim every i in 0..rooms.size {
    every j in 0..rooms.size {
      if needs_review(rooms, apart, i, j) { result.has((i, j)) }
    }
  }

  claim are_in_order(result)

  var pairs = List<(Int, Int)>()
  for i, room in rooms {
    for j in i + 1..rooms.size {
      if pairing.is_doubtful(room, rooms[j])
          and not apart.has(Pair { low: room.id, high: rooms[j].id }) {
        pairs.push((i, j))
      }
    }
  }

  pairs
}

// With no conflicts and nothing missing, the pair was part of a tie, or arrived after the merge.
data Doubt is Json { room_types: [Int; 2], conflicts: List<Detail>, missing: List<Detail> }

fn explain(a: Room, b: Room) -> Doubt {
  claim result.room_types == [a.id, b.id]
  claim every detail: Detail {
    result.conflicts.has(detail) == pairing.are_in_conflict(a, b, detail)
  }

  claim every detail: Detail {
    result.missing.has(detail) == (pairing.is_missing(a, detail) or pairing.is_missing(b, detail))
  }

  // An editor who is shown no conflict and nothing missing can trust that the rooms agree.
  claim if result.conflicts.is_empty() and result.missing.is_empty() { pairing.are_identical(a, b) }

  Doubt {
    room_types: [a.id, b.id],
    conflicts: Detail.all.filter(detail => pairing.conflict(a, b, detail)),
    missing: Detail.all.filter(detail => a.lacks(detail) or b.lacks(detail)),
  }
}

// `after` is the ids of the last pair that was seen, as in "12-40".
data Cursor is http.Query { after: Text? = none }

fn Cursor.last_seen(self) -> (Int, Int)? {
  after = @after else return (0, 0)
  (low, high) = after.cut('-')
  (try low.to_int(), try (try high).to_int())
}

fn list_doubts(_: Editor, edit tx: Tx, id: Int, cursor: Cursor) -> Page<Doubt> {
  last_seen = error.check_field("after", cursor.last_seen(), "must be a page's next")
  hotel_id = hotels.find(edit tx, id).id
  rooms = room_types.of_hotel(edit tx, hotel_id)
  pairs = undecided_pairs(rooms, decision_store.pairs_kept_apart(edit tx, hotel_id))

  unseen = pairs[pairs.partition_point(((i, j)) => (rooms[i].id, rooms[j].id) <= last_seen)..]
  items = unseen.first_items(page_size).map(((i, j)) => explain(rooms[i], rooms[j]))
  next: Text? = if unseen.size > page_size and items.last() is some(last) {
    "{last.room_types[0]}-{last.room_types[1]}"
  } else {
    none
  }

  Page { items, next }
}

// Brings a hotel's place in the review queue up to date, and returns its number of doubtful pairs.
// package.stet lets only turns.stet call this.
pub fn recount(edit tx: Tx, hotel_id: Int, apart: Set<Pair>) -> Int {
  count = undecided_pairs(room_types.of_hotel(edit tx, hotel_id), apart).size

  // This also takes out a duplicate that has just been merged into the hotel.
  tx.execute("""
    delete from {access.review_queue()}
    where hotel_id in (select id from {access.listings()} where listing.hotel_id = {hotel_id})
    """)
  if count > 0 {
    tx.execute("""
      insert into {access.review_queue()} (hotel_id, doubtful_pairs) values ({hotel_id}, {count})
      on conflict (hotel_id) do update set doubtful_pairs = excluded.doubtful_pairs
      """)
  }

  count
}

data QueueEntry is Json, Row { hotel_id: Int, doubtful_pairs: Int }

fn list_queue(_: Editor, paging: Paging) -> Page<QueueEntry> {
  db.page<QueueEntry>(access.review_queue(), "hotel_id", paging.page())
}
