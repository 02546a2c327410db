// An editor reads all of a hotel's rooms on one sheet, and settles them with one answer.
import codec
import error
import json { Json }
import sha256
import server/db { Tx }
import server/http
import server/verbs { Verbs }
import ./access { Editor }
import ./combined
import ./decision_store
import ./details { Detail }
import ./doubts
import ./hotels
import ./long_changes
import ./pairing { Pair, Room }
import ./room_types { Group, Merged }
import ./sellers { SoldCode, SoldRoom }
import ./suggestions { Suggestion }
import ./turns { Turn }

const max_kept_apart_at_once = 1000

pub fn add_routes(edit router: http.Router<Text>) {
  router.query("GET /hotels/:id/review-sheet", show_sheet)
  long_changes.add_route(edit router, "POST /hotels/:id/decisions", answer_sheet)
}

// All that a sheet shows and an answer depends on, from one reading of the hotel's codes.
data Contents { shown: List<SoldRoom>, rooms: List<Room>, apart: Set<Pair>, hash: Text }

fn Contents.read(edit tx: Tx, hotel_id: Int) -> Contents {
  apart = decision_store.pairs_kept_apart(edit tx, hotel_id)
  codes = sellers.codes_of_hotel(edit tx, hotel_id)
  rooms = sellers.as_rooms(codes)
  hashed = Hashed.of(codes, apart)
  hash = hashed.hash()
  Contents { shown: take hashed.rooms, rooms, apart, hash }
}

// What a sheet's hash is made from. Any change to this form would refuse the answers to sheets that
// were read before an upgrade.
data Hashed is Json { rooms: List<SoldRoom>, kept_apart: List<Pair>, listing_ids: List<Int> }

fn Hashed.of(take codes: List<SoldCode>, apart: Set<Pair>) -> Hashed {
  // A move within the hotel changes which rooms are sold separately, so each code's listing counts.
  listings = codes.map(code => (code.seller.room_code_id, code.listing_id)).sorted()
  Hashed {
    rooms: sellers.as_sold_rooms(codes),
    kept_apart: apart.keys().sorted(),  // so that the way decisions are stored doesn't count
    listing_ids: listings.map(((_, listing_id)) => listing_id),
  }
}

fn Hashed.hash(self) -> Text { codec.hex(sha256.sha256(@as_text())) }

// No part is left out of the text.
fn Hashed.as_text(self) -> Text {
  claim json.try_decode<Hashed>(result) == self

  json.encode(self)
}

data Sheet is Json {
  hotel_id: Int,
  room_types: List<combined.RoomType>,
  doubtful_pairs: Int,
  suggestions: List<Suggestion>,
  sheet_hash: Text,
}

fn Contents.as_sheet(self, hotel_id: Int) -> Sheet {
  claim every one in result.suggestions { suggestions.is_safe(one, @rooms, @apart) }

  doubtful = doubts.undecided_pairs(@rooms, @apart)
  proof doubts.ids_rise(@rooms)
  names = Map.of(@shown, room => (room.id, copy room.name()))
  Sheet {
    hotel_id,
    room_types: @shown.map(room => combined.combine(room)),
    doubtful_pairs: doubtful.size,
    suggestions: suggestions.suggest(@rooms, names, doubtful),
    sheet_hash: @hash,
  }
}

fn show_sheet(_: Editor, edit tx: Tx, id: Int) -> Sheet {
  hotel_id = hotels.find(edit tx, id).id
  Contents.read(edit tx, hotel_id).as_sheet(hotel_id)
}

data SentGroup { room_types: List<Int>, accept: List<Detail> = [], overrule: Bool = false }
data Answer is Json { sheet_hash: Text, groups: List<SentGroup>, keep_rest_apart: Bool = false }

fn Answer.check_ids(self) {
  error.check(@groups.all(group => group.room_types.size >= 2), "a group needs two room types")
  var named = Set<Int>()
  for id in @groups.flat_map(group => group.room_types) {
    error.check(named.add(id), "room type {id} is named twice")
  }
}

fn SentGroup.among(self, rooms: Map<Int, Room>) -> Group {
  named = @room_types.map(id => {
    rooms.get(id) else fail error.bad_request("room type {id} isn't on the sheet")
  })

  Group { rooms: named, accept: @accept, overrule: @overrule }
}

data Report is Json {
  hotel_id: Int,
  merged_rooms: List<Merged>,
  kept_apart: Int,
  doubtful_pairs: Int,
}

fn answer_sheet(editor: Editor, edit tx: Tx, id: Int, answer: Answer) -> Report {
  claim before turns.change_rooms(_, _, _) {
    any Hashed.hash(_) returned hash { hash == answer.sheet_hash }
  }

  // The hotel is held before its rooms are read, so they're still the same at the commit.
  claim before decision_store.pairs_kept_apart(_, hotel_id) { turns.hold_hotel returned hotel_id }
  claim before Contents.read(_, hotel_id) { turns.hold_hotel returned hotel_id }

  answer.check_ids()
  hotel_id = turns.hold_hotel(editor, edit tx, id)
  Contents { rooms, apart, hash, .. } = take Contents.read(edit tx, hotel_id)
  if hash != answer.sheet_hash {
    fail error.conflict("the hotel has changed since that sheet was read", code: "sheet_changed")
  }

  by_id = Map.of(rooms, room => (room.id, room))
  groups = answer.groups.map(group => group.among(by_id))

  (decided, doubtful_pairs) = turns.change_rooms(edit tx, hotel_id, (same, turn) => {
    // No room is in two groups, so merging one changes nothing that another is checked against.
    merged = groups.flat_map(group => {
      room_types.merge_by_hand(editor, edit same, turn, group, apart) catch refusal {
        fail refusal.as_error("in the group of room type {group.rooms[0].id}, ")
      }
    })

    if not answer.keep_rest_apart { return (merged, 0) }
    (merged, keep_rest_apart(editor, edit same, turn))
  })

  Report { hotel_id, merged_rooms: decided.0, kept_apart: decided.1, doubtful_pairs }
}

// Keeps each of the hotel's doubtful pairs apart, and returns how many there were.
fn keep_rest_apart(editor: Editor, edit tx: Tx, turn: Turn) -> Int {
  rooms = room_types.of_hotel(edit tx, turn.hotel_id)
  pairs = doubts.undecided_pairs(rooms, decision_store.pairs_kept_apart(edit tx, turn.hotel_id))
  if pairs.size > max_kept_apart_at_once {
    fail error.conflict(
      "that would keep {pairs.size} pairs apart, and the limit is {max_kept_apart_at_once}",
      code: "too_many_pairs",
    )
  }

  decision_store.keep_apart(editor, edit tx, turn, pairs)
  pairs.size
}
