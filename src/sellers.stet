// Reads who sells each of a hotel's room types, and in what words.
import json { AsText, Json }
import sql { Row }
import server/db { Tx }
import ./access
import ./details { Details }
import ./pairing { Room, Source }

pub data Seller is Json, Row {
  room_code_id: Int,
  supplier_id: Int,
  supplier: Text,
  code: Text,
  name: Text,
  description: Text,
  details: AsText<Details>,
}

pub data SoldRoom { id: Int, sellers: List<Seller> } where sellers.size > 0

pub fn SoldRoom.name(self) -> Str { @sellers[0].name }

pub fn SoldRoom.descriptions(self) -> List<Details> {
  claim result.size == @sellers.size
  claim every i, seller in @sellers { result[i] == seller.details.value }

  @sellers.map(seller => seller.details.value)
}

// One of a hotel's room codes, with the room type and the listing that it's in.
pub data SoldCode is Row { room_type_id: Int, listing_id: Int, seller: Seller }

// The codes are in order of their room types. Those of each begin with the hotel's surviving
// listing, and are then in order of age.
pub fn codes_of_hotel(edit tx: Tx, hotel_id: Int) -> List<SoldCode> {
  tx.all<SoldCode>("""
    select room_code.*, room_code.id as room_code_id, supplier.name as supplier
    from {access.room_codes()}
    join {access.listings()} on listing.id = room_code.listing_id
    join {access.supplier_names()} supplier on supplier.id = room_code.supplier_id
    where listing.hotel_id = {hotel_id}
    order by room_code.room_type_id, listing.id <> listing.hotel_id, room_code.id
    """)
}

// Groups a hotel's codes into rooms to show.
pub fn as_sold_rooms(codes: [SoldCode]) -> List<SoldRoom> {
  codes.chunks_by(code => code.room_type_id).map(group => {
    SoldRoom { id: group[0].room_type_id, sellers: group.map(code => code.seller) }
  })
}

// Groups a hotel's codes into rooms to compare.
pub fn as_rooms(codes: [SoldCode]) -> List<Room> {
  codes.chunks_by(code => code.room_type_id).map(group => Room {
    id: group[0].room_type_id,
    sources: group.map(code => {
      Source { listing_id: code.listing_id, details: code.seller.details.value }
    }),
  })
}

pub fn by_room_type(edit tx: Tx, hotel_id: Int) -> List<SoldRoom> {
  as_sold_rooms(codes_of_hotel(edit tx, hotel_id))
}
