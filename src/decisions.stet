// An editor decides whether two of a hotel's room types are the same room.
import error
import json { Json }
import server/db { Tx }
import server/http
import server/verbs { Verbs }
import ./access { Editor }
import ./doubts
import ./room_types

pub fn add_routes(edit router: http.Router<Text>) {
  router.change("POST /room-types/:id/keep-apart", keep_apart)
}

// Returns the hotel that has both room types, or fails if they aren't a pair to decide on.
fn hotel_of_pair(edit tx: Tx, a: Int, b: Int) -> Int {
  error.check(a != b, "name two different room types")
  hotel_id = room_types.hotel_of(edit tx, a)
  if room_types.hotel_of(edit tx, b) != hotel_id {
    fail error.conflict("those room types are in different hotels", code: "different_hotels")
  }

  hotel_id
}

data KeepApart is Json { other: Int }

fn keep_apart(editor: Editor, edit tx: Tx, id: Int, decision: KeepApart) {
  _ = hotel_of_pair(edit tx, id, decision.other)
  doubts.keep_apart(editor, edit tx, id, decision.other)
}
