// An editor merges two hotels that are the same place.
import error
import json { Json }
import server/db { Tx }
import server/http
import server/verbs { Verbs }
import ./access { Editor }
import ./decision_store
import ./hotels
import ./room_types { Merged }
import ./turns

pub fn add_routes(edit router: http.Router<Text>) {
  router.change("POST /hotels/:id/merge", merge_hotels)
}

data Merge is Json { duplicate: Int }
data Report is Json { hotel_id: Int, merged_rooms: List<Merged>, doubtful_pairs: Int }

// Fails unless these are two hotels' own ids. Whoever names one that has been merged away is
// working from a list that's out of date, and may never have looked at its survivor.
fn check_pair(edit tx: Tx, a: Int, b: Int) {
  (hotel_a, hotel_b) = (hotels.find(edit tx, a).id, hotels.find(edit tx, b).id)
  reason: error.Sentence = if hotel_a != a and hotel_b != b and hotel_a != hotel_b {
    "hotel {a} was merged into {hotel_a}, and {b} into {hotel_b}"
  } else if hotel_a != a {
    "hotel {a} was merged into {hotel_a}"
  } else if hotel_b != b {
    "hotel {b} was merged into {hotel_b}"
  } else if a == b {
    "those are already one hotel"
  } else {
    return
  }

  fail error.conflict(reason, code: "already_merged")
}

fn merge_hotels(editor: Editor, edit tx: Tx, id: Int, merge: Merge) -> Report {
  (survivor, duplicate) = (id, merge.duplicate)
  check_pair(edit tx, survivor, duplicate)
  ours = room_types.of_hotel(edit tx, survivor)
  theirs = room_types.of_hotel(edit tx, duplicate)

  (merged_rooms, doubtful_pairs) = turns.change_two_hotels(
    edit tx,
    duplicate,
    survivor,
    (same, from, turn) => {
      // This includes the listings that were merged into the duplicate, so there are never chains.
      same.must_change("""
        update {access.listings_to_merge(editor, from, turn)} set merged_into = {turn.hotel_id}
        where hotel_id = {from.hotel_id}
        """)
      room_types.check_size(edit same, turn.hotel_id)

      // If a move has parted a decision's two rooms, it's only found now that their hotels are one.
      apart = decision_store.pairs_kept_apart(edit same, turn.hotel_id)
      room_types.merge_partners(edit same, turn, ours, theirs, apart)
    },
  )

  Report { hotel_id: survivor, merged_rooms, doubtful_pairs }
}
