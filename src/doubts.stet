// The pairs of room types that an editor should review. They're worked out from what suppliers say
// now, so a later merge or a new description can't leave one stale. Only the editors' decisions
// are stored, and a count for each hotel that has pairs left.
import error
import json { Json }
import sql { Row }
import server/db { Page, Tx }
import server/http
import server/verbs { Verbs }
import ./access { Editor }
import ./decision_store
import ./details { Detail }
import ./hotels { Paging }
import ./pairing { Pair, Room }
import ./room_types

const page_size = 100

pub fn add_routes(edit router: http.Router<Text>) {
  router.query("GET /hotels/:id/doubtful-pairs", list_doubts)
  router.read("GET /review-queue", list_queue)
}

pub spec fn needs_review(a: Room, b: Room, apart: Set<Pair>) -> Bool {
  pairing.may_be_one_room(a, b) and not pairing.are_kept_apart(a, b, apart)
}

pub spec fn is_undecided(pair: Pair, rooms: [Room], apart: Set<Pair>) -> Bool {
  any i in 0..rooms.size {
    any j in i + 1..rooms.size {
      pair.names(rooms[i], rooms[j]) and needs_review(rooms[i], rooms[j], apart)
    }
  }
}

spec fn comes_before(a: Pair, b: Pair) -> Bool {
  a.low < b.low or (a.low == b.low and a.high < b.high)
}

// Each pair is there once, and in the order that a page's cursor relies on.
spec fn are_in_order(pairs: [Pair]) -> Bool {
  every at in 1..pairs.size { comes_before(pairs[at - 1], pairs[at]) }
}

pub spec fn are_in_id_order(rooms: [Room]) -> Bool {
  every i in 0..rooms.size {
    every j in i + 1..rooms.size { rooms[i].id < rooms[j].id }
  }
}

// It's enough to compare each room with the one before it.
pub proof fn ids_rise(rooms: [Room]) {
  require every at in 1..rooms.size { rooms[at - 1].id < rooms[at].id }
  claim are_in_id_order(rooms)

  if rooms.size > 1 { ids_rise(rooms[..rooms.size - 1]) }
}

pub fn undecided_pairs(rooms: [Room], apart: Set<Pair>) -> List<Pair> {
  require every at in 1..rooms.size { rooms[at - 1].id < rooms[at].id }

  claim every pair in result { is_undecided(pair, rooms, apart) }
  claim every i in 0..rooms.size {
    every j in i + 1..rooms.size {
      if needs_review(rooms[i], rooms[j], apart) { result.has(Pair.of(rooms[i].id, rooms[j].id)) }
    }
  }

  claim are_in_order(result)

  proof ids_rise(rooms)
  var pairs = List<Pair>()
  for i, a in rooms {
    invariant are_in_order(pairs) and every pair in pairs { i > 0 and pair.low <= rooms[i - 1].id }

    for j in i + 1..rooms.size {
      if not pairing.is_doubtful(a, rooms[j]) { continue }
      pair = Pair { low: a.id, high: rooms[j].id }
      if not apart.has(pair) { pairs.push(pair) }
    }
  }

  pairs
}

// With no conflicts and nothing missing, the pair was part of a tie, or arrived after the merge.
data Doubt is Json { room_types: [Int; 2], conflicts: List<Detail>, missing: List<Detail> }

fn explain(a: Room, b: Room) -> Doubt {
  claim result.room_types == [a.id, b.id]
  claim every detail: Detail {
    result.conflicts.has(detail) == pairing.are_in_conflict(a, b, detail)
  }

  claim every detail: Detail {
    result.missing.has(detail) == (pairing.is_missing(a, detail) or pairing.is_missing(b, detail))
  }

  // An editor who is shown no conflict and nothing missing can trust that the rooms agree.
  claim if result.conflicts.is_empty() and result.missing.is_empty() { pairing.are_identical(a, b) }

  Doubt {
    room_types: [a.id, b.id],
    conflicts: Detail.all.filter(detail => pairing.conflict(a, b, detail)),
    missing: Detail.all.filter(detail => a.lacks(detail) or b.lacks(detail)),
  }
}

// `after` is the ids of the last pair that was seen, as in "12-40".
data Cursor is http.Query { after: Text? = none }

fn Cursor.last_seen(self) -> Pair? {
  after = @after else return Pair.of(0, 0)
  (first, second) = after.cut('-')
  (low, high) = (try first.to_int(), try (try second).to_int())

  // A caller may send any two numbers. No pair's second id is under its first, so this skips none.
  Pair { low, high: max(low, high) }
}

fn list_doubts(_: Editor, edit tx: Tx, id: Int, cursor: Cursor) -> Page<Doubt> {
  last_seen = error.check_field("after", cursor.last_seen(), "must be a page's next")
  hotel_id = hotels.find(edit tx, id).id
  rooms = room_types.of_hotel(edit tx, hotel_id)
  pairs = undecided_pairs(rooms, decision_store.pairs_kept_apart(edit tx, hotel_id))

  unseen = pairs[pairs.partition_point(pair => pair <= last_seen)..]
  by_id = Map.of(rooms, room => (room.id, room))
  items = unseen.first_items(page_size).map(pair => explain(by_id[pair.low], by_id[pair.high]))
  next: Text? = if unseen.size > page_size and items.last() is some(last) {
    "{last.room_types[0]}-{last.room_types[1]}"
  } else {
    none
  }

  Page { items, next }
}

// Brings a hotel's place in the review queue up to date, and returns its number of doubtful pairs.
// package.stet lets only turns.stet call this.
pub fn recount(edit tx: Tx, hotel_id: Int, apart: Set<Pair>) -> Int {
  count = undecided_pairs(room_types.of_hotel(edit tx, hotel_id), apart).size

  // This also takes out a duplicate that has just been merged into the hotel.
  tx.execute("""
    delete from {access.review_queue()}
    where hotel_id in (select id from {access.listings()} where listing.hotel_id = {hotel_id})
    """)
  if count > 0 {
    tx.execute("""
      insert into {access.review_queue()} (hotel_id, doubtful_pairs) values ({hotel_id}, {count})
      on conflict (hotel_id) do update set doubtful_pairs = excluded.doubtful_pairs
      """)
  }

  count
}

data QueueEntry is Json, Row { hotel_id: Int, doubtful_pairs: Int }

fn list_queue(_: Editor, paging: Paging) -> Page<QueueEntry> {
  db.page<QueueEntry>(access.review_queue(), "hotel_id", paging.page())
}
