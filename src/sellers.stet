// Reads who sells each of a hotel's room types, and in what words.
import json { AsText, Json }
import sql { Row }
import server/db { Tx }
import ./access
import ./details { Details }

pub data Seller is Json, Row {
  room_code_id: Int,
  supplier_id: Int,
  supplier: Text,
  code: Text,
  name: Text,
  description: Text,
  details: AsText<Details>,
}

pub data SoldRoom { id: Int, sellers: List<Seller> } where sellers.size > 0

pub fn SoldRoom.name(self) -> Str { @sellers[0].name }

pub fn SoldRoom.descriptions(self) -> List<Details> {
  claim result.size == @sellers.size
  claim every i, seller in @sellers { result[i] == seller.details.value }

  @sellers.map(seller => seller.details.value)
}

data SellerRow is Row { room_type_id: Int, seller: Seller }

// A room's sellers begin with the hotel's surviving listing, and are then in order of age.
pub fn by_room_type(edit tx: Tx, hotel_id: Int) -> List<SoldRoom> {
  rows = tx.all<SellerRow>("""
    select room_code.*, room_code.id as room_code_id, supplier.name as supplier
    from {access.room_codes()}
    join {access.listings()} on listing.id = room_code.listing_id
    join {access.supplier_names()} supplier on supplier.id = room_code.supplier_id
    where listing.hotel_id = {hotel_id}
    order by room_code.room_type_id, listing.id <> listing.hotel_id, room_code.id
    """)

  rows.chunks_by(row => row.room_type_id).map(group => {
    SoldRoom { id: group[0].room_type_id, sellers: group.map(row => row.seller) }
  })
}
