// Groups suppliers' room codes into room types. Offers and editors' decisions name codes, so
// regrouping has none of them to move. Nor has it any reservations or reviews, which stay with the
// hotel that was promised, and show their code's room type while it's there.
import error
import json { AsText, Json }
import sql { Row }
import server/db { Tx }
import server/row
import ./access { Editor }
import ./details { Detail, Details }
import ./pairing { Pair, Room, Source }
import ./turns { Turn }

// Each of a hotel's rooms is compared with every other, so their number needs a limit.
const max_codes_per_hotel = 2000

// Call this after a write that gives the hotel more codes. It fails if there are now too many.
pub fn check_size(edit tx: Tx, hotel_id: Int) {
  count = row.required(tx.one<Int>("select count(*) from {access.room_codes_of_hotel(hotel_id)}"))
  if count > max_codes_per_hotel {
    fail error.conflict("a hotel can have {max_codes_per_hotel} room codes", code: "too_many_rooms")
  }
}

data SourceRow is Row { room_type_id: Int, listing_id: Int, details: AsText<Details> }

fn room_of(codes: [SourceRow]) -> Room {
  require codes.size > 0

  sources = codes.map(code => Source { listing_id: code.listing_id, details: code.details.value })
  Room { id: codes[0].room_type_id, sources }
}

// Returns a surviving hotel's room types, in order of their ids.
pub fn of_hotel(edit tx: Tx, hotel_id: Int) -> List<Room> {
  rows = tx.all<SourceRow>("""
    select room_type_id, listing_id, details from {access.room_codes_of_hotel(hotel_id)}
    order by room_type_id, id
    """)

  rows.chunks_by(code => code.room_type_id).map(codes => room_of(codes))
}

// Returns a room type that's known to be a survivor.
pub fn get(edit tx: Tx, id: Int) -> Room {
  room_of(
    tx.all<SourceRow>(
      "select room_type_id, listing_id, details from {access.room_codes()} where room_type_id = {id}"
    )
  )
}

// Returns the id of a room type's hotel. A room type that has been merged away is refused, because
// whoever names it is deciding from a list that's out of date.
pub fn hotel_of(edit tx: Tx, id: Int) -> Int {
  survivor =
    error.found(tx.one<Int>("select survivor_id from {access.room_types()} where id = {id}"))
  if survivor != id {
    fail error.conflict("room type {id} was merged into {survivor}", code: "already_merged")
  }

  row.required(tx.one<Int>("""
    select distinct hotel_id from {access.listings()}
    where id in (select listing_id from {access.room_codes()} where room_type_id = {id})
    """))
}

// Returns the id of a new room type, which has to be given a code before the transaction ends.
pub fn add(edit tx: Tx, turn: Turn) -> Int {
  types = access.room_types_to_regroup(turn)
  row.required(tx.execute_one<Int>("insert into {types} (merged_into) values (null) returning id"))
}

// Moves a code that shares its room type to a new one, and returns that one's id. The code stays
// apart from all that it was decided against.
pub fn split_off(edit tx: Tx, turn: Turn, room_code_id: Int) -> Int {
  id = add(edit tx, turn)
  tx.must_change(
    "update {access.room_codes_to_regroup(turn)} set room_type_id = {id} where id = {room_code_id}"
  )
  id
}

pub data Merged is Json { survivor: Int, duplicate: Int }

// Merges each of `theirs` that has a partner in `ours` into that partner, unless an editor has kept
// the two apart.
pub fn merge_partners(
  edit tx: Tx,
  turn: Turn,
  ours: [Room],
  theirs: [Room],
  apart: Set<Pair>,
) -> List<Merged> {
  claim before absorb(_, _, a, b) { not pairing.are_kept_apart(a, b, apart) }
  claim before absorb(_, _, a, b) { pairing.are_identical(a, b) }
  claim before absorb(_, _, a, b) {
    every detail: Detail { not pairing.are_in_conflict(a, b, detail) }
  }

  // A tie is never merged, and the survivor is always the surviving hotel's room.
  claim before absorb(_, _, a, b) {
    any i in 0..ours.size {
      any j in 0..theirs.size {
        pairing.are_partners(ours, i, theirs, j) and a == ours[i] and b == theirs[j]
      }
    }
  }

  // Every other pair of partners is merged, and the report lists just the merges that were made.
  claim every i in 0..ours.size {
    every j in 0..theirs.size {
      if pairing.are_partners(ours, i, theirs, j)
          and not pairing.are_kept_apart(ours[i], theirs[j], apart) {
        result.has(Merged { survivor: ours[i].id, duplicate: theirs[j].id })
      }
    }
  }

  claim result.size == absorb.calls.size
  claim every pair in result {
    any absorb(_, _, a, b) returned _ { pair.survivor == a.id and pair.duplicate == b.id }
  }

  var merged = List<Merged>()
  for at, room in ours {
    partner = pairing.find_partner(ours, at, theirs) else continue
    if pairing.is_kept_apart(room, theirs[partner], apart) { continue }
    merged.push(absorb(edit tx, turn, room, theirs[partner]))
  }

  merged
}

// Room types that an editor says are one, the survivor first. `accept` names the conflicts that
// they have seen. `overrule` is needed if a supplier sells two as separate rooms, or an editor has
// kept two apart.
pub data Group { rooms: List<Room>, accept: List<Detail>, overrule: Bool } where rooms.size >= 2

pub type Refusal = known_to_differ | unaccepted_conflict(Detail)

// `prefix` says which rooms are meant, if a request has several groups.
pub fn Refusal.as_error(self, prefix: error.Sentence = "") -> error.Error {
  match self {
    :known_to_differ => error.conflict(
      "{prefix}a supplier or an editor keeps those rooms apart",
      code: "known_to_differ",
    )
    :unaccepted_conflict(detail) => {
      error.conflict("{prefix}the rooms conflict on {detail}", code: "unaccepted_conflict")
    }
  }
}

spec fn lacks_overrule(group: Group, apart: Set<Pair>) -> Bool {
  pairing.any_known_to_differ(group.rooms, apart) and not group.overrule
}

spec fn accepts_conflicts(group: Group) -> Bool {
  every detail: Detail {
    if pairing.any_in_conflict(group.rooms, detail) { group.accept.has(detail) }
  }
}

// Merges the rest of a group into its first room. An overrule only lets that go ahead. The
// decisions that it overrules are ended with the turn, by `decision_store.end_overruled`.
pub fn merge_by_hand(
  _editor: Editor,
  edit tx: Tx,
  turn: Turn,
  group: Group,
  apart: Set<Pair>,
) -> List<Merged> {
  claim before absorb(_, _, a, b) {
    every detail: Detail {
      if pairing.are_in_conflict(a, b, detail) { group.accept.has(detail) }
    }
  }

  claim before absorb(_, _, _, _) {
    accepts_conflicts(group) and not lacks_overrule(group, apart)
  }

  // Naming each conflict is enough, with an overrule if one is needed.
  claim succeeds == (accepts_conflicts(group) and not lacks_overrule(group, apart))
  claim (fails Refusal.known_to_differ) == lacks_overrule(group, apart)

  // Each of the other rooms is merged into the first, and the report lists them in order.
  claim if succeeds {
    result.size == group.rooms.size - 1 and every i, pair in result {
      pair == Merged { survivor: group.rooms[0].id, duplicate: group.rooms[i + 1].id }
        and absorb(survivor: group.rooms[0], duplicate: group.rooms[i + 1]) called
    }
  }

  claim absorb.calls.size <= group.rooms.size - 1

  if not group.overrule and pairing.needs_overrule(group.rooms, apart) {
    fail Refusal.known_to_differ
  }

  for detail in Detail.all {
    if not group.accept.has(detail) and pairing.conflict_among(group.rooms, detail) {
      fail Refusal.unaccepted_conflict(detail)
    }
  }

  var merged = List<Merged>()
  for duplicate in group.rooms[1..] {
    merged.push(absorb(edit tx, turn, group.rooms[0], duplicate))
  }

  merged
}

fn absorb(edit tx: Tx, turn: Turn, survivor: Room, duplicate: Room) -> Merged {
  tx.must_change("""
    update {access.room_codes_to_regroup(turn)} set room_type_id = {survivor.id}
    where room_type_id = {duplicate.id}
    """)
  tx.must_change("""
    update {access.room_types_to_regroup(turn)} set merged_into = {survivor.id}
    where survivor_id = {duplicate.id}
    """)
  Merged { survivor: survivor.id, duplicate: duplicate.id }
}
