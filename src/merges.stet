// An editor merges two hotels that are the same place.
import error
import json { Json }
import server/db { Tx }
import server/http
import server/verbs { Verbs }
import ./access { Editor }
import ./doubts
import ./hotels
import ./room_types { Merged }

pub fn add_routes(edit router: http.Router<Text>) {
  router.change("POST /hotels/:id/merge", merge_hotels)
}

data Merge is Json { duplicate: Int }
data Report is Json { hotel_id: Int, merged_rooms: List<Merged>, doubtful_pairs: Int }

fn merge_hotels(editor: Editor, edit tx: Tx, id: Int, merge: Merge) -> Report {
  survivor = hotels.find(edit tx, id).id
  duplicate = hotels.find(edit tx, merge.duplicate).id
  if survivor == duplicate {
    fail error.conflict("those are already one hotel", code: "already_merged")
  }

  ours = room_types.of_hotel(edit tx, survivor)
  theirs = room_types.of_hotel(edit tx, duplicate)

  (merged_rooms, doubtful_pairs) = doubts.change_rooms(edit tx, survivor, (same, hotel) => {
    // This includes the listings that were merged into the duplicate, so there are never chains.
    same.must_change("""
      update {access.listings_to_merge(editor, hotel)} set merged_into = {hotel.id}
      where hotel_id = {duplicate}
      """)
    room_types.check_size(edit same, hotel.id)
    room_types.merge_partners(edit same, hotel, ours, theirs)
  })

  Report { hotel_id: survivor, merged_rooms, doubtful_pairs }
}
