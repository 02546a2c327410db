// The routes by which an editor merges two room types, keeps two apart, or splits a code from one.
import error
import json { Json }
import server/db { Tx }
import server/http
import server/verbs { Verbs }
import ./access { Editor }
import ./decision_store
import ./details { Detail }
import ./pairing { Pair, Room }
import ./room_types { Group, Merged }
import ./turns

pub fn add_routes(edit router: http.Router<Text>) {
  router.change("POST /room-types/:id/keep-apart", keep_apart)
  router.change("POST /room-types/:id/merge", merge_rooms)
  router.change("POST /room-types/:id/split", split_room)
}

// Returns the hotel that has both room types, or fails if they aren't a pair to decide on.
fn hotel_of_pair(edit tx: Tx, a: Int, b: Int) -> Int {
  error.check(a != b, "name two different room types")
  hotel_id = room_types.hotel_of(edit tx, a)
  if room_types.hotel_of(edit tx, b) != hotel_id {
    fail error.conflict("those room types are in different hotels", code: "different_hotels")
  }

  hotel_id
}

data KeepApart is Json { other: Int }

fn keep_apart(editor: Editor, edit tx: Tx, id: Int, decision: KeepApart) {
  hotel_id = hotel_of_pair(edit tx, id, decision.other)
  _ = turns.change_rooms(edit tx, hotel_id, (same, turn) => {
    decision_store.keep_apart(editor, edit same, turn, [Pair.of(id, decision.other)])
  })
}

data Merge is Json { duplicate: Int, accept: List<Detail> = [], overrule: Bool = false }

fn merge_rooms(editor: Editor, edit tx: Tx, id: Int, merge: Merge) -> Merged {
  hotel_id = hotel_of_pair(edit tx, id, merge.duplicate)
  rooms: List<Room> = [room_types.get(edit tx, id), room_types.get(edit tx, merge.duplicate)]
  group = Group { rooms, accept: merge.accept, overrule: merge.overrule }
  apart = decision_store.pairs_kept_apart(edit tx, hotel_id)

  (merged, _) = turns.change_rooms(edit tx, hotel_id, (same, turn) => {
    room_types.merge_by_hand(editor, edit same, turn, group, apart) catch refusal {
      fail refusal.as_error()
    }
  })

  merged[0]
}

data Split is Json { room_code_id: Int }
data NewRoomType is Json { room_type_id: Int }

// Undoes a wrong merge, one code at a time.
fn split_room(editor: Editor, edit tx: Tx, id: Int, split: Split) -> NewRoomType {
  hotel_id = room_types.hotel_of(edit tx, id)
  codes = tx.all<Int>("select id from {access.room_codes()} where room_type_id = {id}")
  if not codes.has(split.room_code_id) { fail error.not_found("that room type has no such code") }
  if codes.size == 1 {
    fail error.conflict("that's the room type's only code", code: "only_code")
  }

  (room_type_id, _) = turns.change_rooms(edit tx, hotel_id, (same, turn) => {
    decision_store.let_off(editor, edit same, turn, split.room_code_id)
    own = room_types.split_off(edit same, turn, split.room_code_id)
    decision_store.keep_apart(editor, edit same, turn, [Pair.of(id, own)])
    own
  })

  NewRoomType { room_type_id }
}
