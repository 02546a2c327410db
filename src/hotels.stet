// The catalog as guests see it: each hotel once, with its room types.
import error
import json { Json }
import sql { Row }
import server/db { Page, Tx }
import server/http { SignedIn }
import server/owned
import server/verbs { Verbs }
import ./access { RoomCodes }
import ./consensus
import ./details { Details }
import ./sellers

pub fn add_routes(edit router: http.Router<Text>) {
  router.read("GET /hotels", list_hotels)
  router.query("GET /hotels/:id", show_hotel)
}

// Reads a list's `after` and `limit` from the query string.
pub type Paging = owned.Wanted<100>

pub data Hotel is Json, Row { id: Int, name: Text, address: Text }

// Returns the surviving hotel for any listing's id, or fails with 404.
pub fn find(edit tx: Tx, id: Int) -> Hotel {
  hotel_id = error.found(tx.one<Int>("select hotel_id from {access.listings()} where id = {id}"))
  tx.find<Hotel>(access.listings(), hotel_id) else panic("a foreign key keeps the survivor")
}

// Narrows a list to one of the hotel's room types. A merged one stands for its survivor.
pub data RoomFilter is http.Query { room_type_id: Int? = none }

pub fn RoomFilter.room_codes(self, hotel_id: Int) -> sql.Rows<RoomCodes> {
  codes = access.room_codes_of_hotel(hotel_id)
  id = @room_type_id else return codes
  codes.where("room_type_id in (select survivor_id from {access.room_types()} where id = {id})")
}

data Search is http.Query { search: Text? = none }

// A hotel is found by the name or the address that any of its suppliers gave it.
fn list_hotels(_: SignedIn<Text>, query: Search, paging: Paging) -> Page<Hotel> {
  var rows = access.listings().where("merged_into is null")
  if query.search is some(words) {
    pattern = "%{db.escape_like(words)}%"
    matching = access.listings().where("name ilike {pattern} or address ilike {pattern}")
    rows = rows.where("id in (select found.hotel_id from {matching} found)")
  }

  db.page<Hotel>(rows, "id", paging.page())
}

data RoomType { id: Int, name: Text, details: Details }
data HotelWithRooms is Json { id: Int, name: Text, address: Text, room_types: List<RoomType> }

fn show_hotel(_: SignedIn<Text>, edit tx: Tx, id: Int) -> HotelWithRooms {
  hotel = find(edit tx, id)
  room_types = sellers.by_room_type(edit tx, hotel.id).map(room => {
    RoomType { id: room.id, name: room.name(), details: consensus.agreed(room.descriptions()) }
  })

  HotelWithRooms { id: hotel.id, name: hotel.name, address: hotel.address, room_types }
}
