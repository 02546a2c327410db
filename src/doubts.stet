// The pairs of room types that an editor should review. They're worked out from what suppliers say
// now, so a later merge or a new description can't leave one stale. Only the editors' decisions
// are stored, and a count for each hotel that has pairs left.
import error
import json { Json }
import sql { Row }
import server/db { Page, Tx }
import server/http
import server/row
import server/verbs { Verbs }
import ./access { Editor }
import ./details { Detail }
import ./hotels { Paging }
import ./pairing { Room }
import ./room_types

const page_size = 100
const max_kept_apart_at_once = 1000

pub fn add_routes(edit router: http.Router<Text>) {
  router.query("GET /hotels/:id/doubtful-pairs", list_doubts)
  router.read("GET /review-queue", list_queue)
}

// The ids of two room types.
pub data Pair is Json, Row { low: Int, high: Int }

// A decision's codes are in two room types, or in one once it has been overruled. While a move has
// the other in another hotel, just one is found here too.
pub fn pairs_kept_apart(edit tx: Tx, hotel_id: Int) -> Set<Pair> {
  Set.of(tx.all<Pair>("""
    select min(room_code.room_type_id) as low, max(room_code.room_type_id) as high
    from {access.decision_codes()}
    join {access.room_codes_of_hotel(hotel_id)} on room_code.id = decision_code.room_code_id
    group by decision_code.decision_id
    """))
}

pub spec fn are_kept_apart(a: Room, b: Room, apart: Set<Pair>) -> Bool {
  apart.has(Pair { low: a.id, high: b.id }) or apart.has(Pair { low: b.id, high: a.id })
}

pub fn is_kept_apart(a: Room, b: Room, apart: Set<Pair>) -> Bool {
  claim result == are_kept_apart(a, b, apart)

  apart.has(Pair { low: a.id, high: b.id }) or apart.has(Pair { low: b.id, high: a.id })
}

pub spec fn are_known_to_differ(a: Room, b: Room, apart: Set<Pair>) -> Bool {
  pairing.are_sold_separately(a, b) or are_kept_apart(a, b, apart)
}

pub spec fn any_known_to_differ(rooms: [Room], apart: Set<Pair>) -> Bool {
  any i in 0..rooms.size {
    any j in i + 1..rooms.size { are_known_to_differ(rooms[i], rooms[j], apart) }
  }
}

// Whether a supplier sells two of these as separate rooms, or an editor has kept two apart.
pub fn needs_overrule(rooms: [Room], apart: Set<Pair>) -> Bool {
  claim result == any_known_to_differ(rooms, apart)

  for i, a in rooms {
    for b in rooms[i + 1..] {
      if pairing.share_a_listing(a, b) or is_kept_apart(a, b, apart) { return true }
    }
  }

  false
}

// Each pair of room types gets a decision of its own.
pub fn keep_apart(editor: Editor, edit tx: Tx, hotel: Recounted, pairs: [(Int, Int)]) {
  ids = tx.execute_all<Int>("""
    insert into {access.decisions_by(editor)} (editor_id)
    select {editor.id} from generate_series(1, {pairs.size}::bigint) returning id
    """)

  sides = pairs.map(pair => pair.0) + pairs.map(pair => pair.1)
  tx.execute("""
    insert into {access.decision_codes_in(hotel)} (decision_id, room_code_id)
    select side.decision_id, room_code.id
    from unnest({ids + ids}::bigint[], {sides}::bigint[]) side (decision_id, room_type_id)
    join {access.room_codes()} on room_code.room_type_id = side.room_type_id
    """)
}

// Keeps each of the hotel's doubtful pairs apart, and returns how many there were.
pub fn keep_rest_apart(editor: Editor, edit tx: Tx, hotel: Recounted) -> Int {
  rooms = room_types.of_hotel(edit tx, hotel.id)
  pairs = undecided_pairs(rooms, pairs_kept_apart(edit tx, hotel.id))
  if pairs.size > max_kept_apart_at_once {
    fail error.conflict(
      "that would keep {pairs.size} pairs apart, and the limit is {max_kept_apart_at_once}",
      code: "too_many_pairs",
    )
  }

  keep_apart(editor, edit tx, hotel, pairs.map(((i, j)) => (rooms[i].id, rooms[j].id)))
  pairs.size
}

// A decision on a room type that a code is about to leave. `against` is its other room type, unless
// it has been overruled. A copy has the `original_id` of the decision that the editor made.
data Decision is Row {
  id: Int,
  original_id: Int,
  against: Int?,
  has_leaving_code: Bool,
  has_staying_code: Bool,
}

fn decisions_around(edit tx: Tx, room_code_id: Int) -> List<Decision> {
  room = row.required(
    tx.one<Int>("select room_type_id from {access.room_codes()} where id = {room_code_id}")
  )
  tx.all<Decision>("""
    select decision.id, coalesce(original_id, decision.id) as original_id,
      max(room_type_id) filter (where room_type_id <> {room}) as against,
      bool_or(room_code_id = {room_code_id}) as has_leaving_code,
      bool_or(room_code_id <> {room_code_id} and room_type_id = {room}) as has_staying_code
    from {access.decisions()}
    join {access.decision_codes()} on decision_code.decision_id = decision.id
    join {access.room_codes()} on room_code.id = decision_code.room_code_id
    where decision.id in (
      select named.decision_id from {access.decision_codes()} named
      join {access.room_codes()} member on member.id = named.room_code_id
      where member.room_type_id = {room})
    group by decision.id, decision.original_id
    """)
}

// Call this before a code leaves its room type. A decision is about just two room types, so the
// code gets a copy of each that it shares with one that stays. Either can then be overruled alone.
pub fn carry_decisions(edit tx: Tx, hotel: Recounted, room_code_id: Int) {
  shared = decisions_around(edit tx, room_code_id)
    .filter(one => one.has_leaving_code and one.has_staying_code)
  in_force = shared.filter(one => one.against is not none).map(one => one.id)
  if not in_force.is_empty() { copy_for(edit tx, hotel, room_code_id, in_force) }
  take_out(edit tx, hotel, room_code_id, shared)
}

// Each copy lists this code, and the decision's codes in its other room type.
fn copy_for(edit tx: Tx, hotel: Recounted, room_code_id: Int, ids: [Int]) {
  copy_ids = tx.execute_all<Int>("select nextval('decision_id_seq') from unnest({ids}::bigint[])")
  tx.execute("""
    insert into {access.decision_copies(hotel)} (id, editor_id, original_id)
    select copy_id, editor_id, coalesce(original_id, decision.id)
    from unnest({ids}::bigint[], {copy_ids}::bigint[]) copied (id, copy_id)
    join {access.decisions()} on decision.id = copied.id
    """)
  tx.execute("""
    insert into {access.codes_of_copies(hotel)} (decision_id, room_code_id)
    select copy_id, room_code_id
    from unnest({ids}::bigint[], {copy_ids}::bigint[]) copied (id, copy_id)
    join {access.decision_codes()} on decision_code.decision_id = copied.id
    join {access.room_codes()} on room_code.id = decision_code.room_code_id
    join {access.room_codes()} leaving on leaving.id = {room_code_id}
    where room_code.id = leaving.id or room_code.room_type_id <> leaving.room_type_id
    """)
}

// An editor's split says that a code never belonged in its room type. So it's let off each decision
// that a code which stays still holds against the same room, whether in the original or a copy.
pub fn leave_decisions(_editor: Editor, edit tx: Tx, hotel: Recounted, room_code_id: Int) {
  decisions = decisions_around(edit tx, room_code_id)
  held =
    Set.of(decisions.filter(one => one.has_staying_code).map(one => (one.original_id, one.against)))
  left = decisions.filter(one => held.has((one.original_id, one.against)))
  take_out(edit tx, hotel, room_code_id, left)
}

fn take_out(edit tx: Tx, hotel: Recounted, room_code_id: Int, decisions: [Decision]) {
  tx.execute("""
    delete from {access.decision_codes_in(hotel)}
    where room_code_id = {room_code_id} and decision_id = any({decisions.map(one => one.id)})
    """)
}

pub spec fn needs_review(rooms: [Room], apart: Set<Pair>, i: Int, j: Int) -> Bool {
  0 <= i < j < rooms.size
    and pairing.may_be_one_room(rooms[i], rooms[j])
    and not apart.has(Pair { low: rooms[i].id, high: rooms[j].id })
}

spec fn comes_before(a: (Int, Int), b: (Int, Int)) -> Bool {
  a.0 < b.0 or (a.0 == b.0 and a.1 < b.1)
}

// Each pair is there once, and in the order that a page's cursor relies on.
spec fn are_in_order(pairs: [(Int, Int)]) -> Bool {
  every at in 1..pairs.size { comes_before(pairs[at - 1], pairs[at]) }
}

// Returns positions in `rooms`, which are in order of their ids.
pub fn undecided_pairs(rooms: [Room], apart: Set<Pair>) -> List<(Int, Int)> {
  claim every pair in result { needs_review(rooms, apart, pair.0, pair.1) }
  claim every i in 0..rooms.size {
    every j in 0..rooms.size {
      if needs_review(rooms, apart, i, j) { result.has((i, j)) }
    }
  }

  claim are_in_order(result)

  var pairs = List<(Int, Int)>()
  for i, room in rooms {
    for j in i + 1..rooms.size {
      if pairing.is_doubtful(room, rooms[j])
          and not apart.has(Pair { low: room.id, high: rooms[j].id }) {
        pairs.push((i, j))
      }
    }
  }

  pairs
}

// With no conflicts and nothing missing, the pair was part of a tie, or arrived after the merge.
data Doubt is Json { room_types: [Int; 2], conflicts: List<Detail>, missing: List<Detail> }

fn explain(a: Room, b: Room) -> Doubt {
  claim result.room_types == [a.id, b.id]
  claim every detail: Detail {
    result.conflicts.has(detail) == pairing.are_in_conflict(a, b, detail)
  }

  claim every detail: Detail {
    result.missing.has(detail) == (pairing.is_missing(a, detail) or pairing.is_missing(b, detail))
  }

  // An editor who is shown no conflict and nothing missing can trust that the rooms agree.
  claim if result.conflicts.is_empty() and result.missing.is_empty() { pairing.are_identical(a, b) }

  Doubt {
    room_types: [a.id, b.id],
    conflicts: Detail.all.filter(detail => pairing.conflict(a, b, detail)),
    missing: Detail.all.filter(detail => a.lacks(detail) or b.lacks(detail)),
  }
}

// `after` is the ids of the last pair that was seen, as in "12-40".
data Cursor is http.Query { after: Text? = none }

fn Cursor.last_seen(self) -> (Int, Int)? {
  after = @after else return (0, 0)
  (low, high) = after.cut('-')
  (try low.to_int(), try (try high).to_int())
}

fn list_doubts(_: Editor, edit tx: Tx, id: Int, cursor: Cursor) -> Page<Doubt> {
  last_seen = error.check_field("after", cursor.last_seen(), "must be a page's next")
  hotel_id = hotels.find(edit tx, id).id
  rooms = room_types.of_hotel(edit tx, hotel_id)
  pairs = undecided_pairs(rooms, pairs_kept_apart(edit tx, hotel_id))

  unseen = pairs[pairs.partition_point(((i, j)) => (rooms[i].id, rooms[j].id) <= last_seen)..]
  items = unseen.first_items(page_size).map(((i, j)) => explain(rooms[i], rooms[j]))
  next: Text? = if unseen.size > page_size and items.last() is some(last) {
    "{last.room_types[0]}-{last.room_types[1]}"
  } else {
    none
  }

  Page { items, next }
}

// A surviving hotel whose doubtful pairs will be counted again before the transaction ends. Only
// `change_rooms` and `change_two_hotels` make one, and it can't outlive that call.
pub check Recounted { pub id: Int }

// Makes a change to a hotel's rooms' details, their grouping or a decision on them, and then brings
// the review queue up to date. Returns the change's result, and the number of doubtful pairs.
pub fn change_rooms<T: Owned>(
  edit tx: Tx,
  hotel_id: Int,
  change: fn(edit Tx, Recounted) -> T fails error.Error,
) -> (T, Int) {
  claim if succeeds { recount(hotel_id: hotel_id) returned _ }

  changed = change(edit tx, Recounted { id: hotel_id })
  (changed, recount(edit tx, hotel_id))
}

// Does the same for a change that takes rooms from one hotel to another, or to the same one.
pub fn change_two_hotels(
  edit tx: Tx,
  from_id: Int,
  to_id: Int,
  change: fn(edit Tx, Recounted, Recounted) fails error.Error,
) {
  claim if succeeds {
    recount(hotel_id: from_id) returned _ and recount(hotel_id: to_id) returned _
  }

  change(edit tx, Recounted { id: from_id }, Recounted { id: to_id })

  // The lower id goes first, so that moves in opposite directions don't deadlock on the queue.
  _ = recount(edit tx, min(from_id, to_id))
  if from_id != to_id { _ = recount(edit tx, max(from_id, to_id)) }
}

fn recount(edit tx: Tx, hotel_id: Int) -> Int {
  rooms = room_types.of_hotel(edit tx, hotel_id)
  count = undecided_pairs(rooms, pairs_kept_apart(edit tx, hotel_id)).size

  // This also takes out a duplicate that has just been merged into the hotel.
  tx.execute("""
    delete from {access.review_queue()}
    where hotel_id in (select id from {access.listings()} where listing.hotel_id = {hotel_id})
    """)
  if count > 0 {
    tx.execute("""
      insert into {access.review_queue()} (hotel_id, doubtful_pairs) values ({hotel_id}, {count})
      on conflict (hotel_id) do update set doubtful_pairs = excluded.doubtful_pairs
      """)
  }

  count
}

data QueueEntry is Json, Row { hotel_id: Int, doubtful_pairs: Int }

fn list_queue(_: Editor, paging: Paging) -> Page<QueueEntry> {
  db.page<QueueEntry>(access.review_queue(), "hotel_id", paging.page())
}
