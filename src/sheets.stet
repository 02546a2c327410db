// An editor reads all of a hotel's rooms on one sheet.
import codec
import json { Json }
import sha256
import server/db { Tx }
import server/http
import server/verbs { Verbs }
import ./access { Editor }
import ./combined
import ./doubts { Pair }
import ./hotels
import ./room_types
import ./sellers { SoldRoom }
import ./suggestions { Suggestion }

pub fn add_routes(edit router: http.Router<Text>) {
  router.query("GET /hotels/:id/review-sheet", show_sheet)
}

// All that an editor's answer depends on. `kept_apart` is in order, so that its hash doesn't depend
// on how the decisions are stored.
data Contents is Json { rooms: List<SoldRoom>, kept_apart: List<Pair> }

fn Contents.read(edit tx: Tx, hotel_id: Int, apart: Set<Pair>) -> Contents {
  in_force = apart.filter(pair => pair.low != pair.high)
  Contents {
    rooms: sellers.by_room_type(edit tx, hotel_id),
    kept_apart: in_force.keys().sorted_by(pair => (pair.low, pair.high)),
  }
}

fn Contents.hash(self) -> Text { codec.hex(sha256.sha256(json.encode(self))) }

data Sheet is Json {
  hotel_id: Int,
  room_types: List<combined.RoomType>,
  doubtful_pairs: Int,
  suggestions: List<Suggestion>,
  sheet_hash: Text,
}

fn show_sheet(_: Editor, edit tx: Tx, id: Int) -> Sheet {
  hotel_id = hotels.find(edit tx, id).id
  apart = doubts.pairs_kept_apart(edit tx, hotel_id)
  contents = Contents.read(edit tx, hotel_id, apart)
  sheet_hash = contents.hash()
  rooms = room_types.of_hotel(edit tx, hotel_id)
  doubtful = doubts.undecided_pairs(rooms, apart)

  Sheet {
    hotel_id,
    room_types: contents.rooms.map(room => combined.combine(room)),
    doubtful_pairs: doubtful.size,
    suggestions: suggestions.suggest(rooms, contents.rooms.map(room => room.name()), doubtful),
    sheet_hash,
  }
}
