// The combined listing, which shows a hotel's manager who sells each room and where they disagree.
import json { Json }
import sql { Row }
import server/db { Tx }
import server/http
import server/verbs { Verbs }
import ./access { HotelManager }
import ./consensus
import ./details { Detail, Details, Value, omits, states }
import ./hotels
import ./sellers { Seller, SoldRoom }

pub fn add_routes(edit router: http.Router<Text>) {
  router.query("GET /hotels/:id/combined", show_combined)
}

data Listing is Row {
  id: Int,
  supplier_id: Int,
  supplier: Text,
  code: Text,
  name: Text,
  address: Text,
}

pub data Claim { supplier: Text, code: Text, value: Value }
pub data Disagreement { detail: Detail, claims: List<Claim> }

// `unconfirmed` has the details that at least one seller leaves out.
pub data RoomType {
  id: Int,
  name: Text,
  agreed: Details,
  disagreements: List<Disagreement>,
  unconfirmed: List<Detail>,
  sellers: List<Seller>,
}

data Combined is Json {
  id: Int,
  name: Text,
  address: Text,
  listings: List<Listing>,
  room_types: List<RoomType>,
}

spec fn is_made_by(shown: Claim, seller: Seller, detail: Detail) -> Bool {
  shown.supplier == seller.supplier
    and shown.code == seller.code
    and states(seller.details.value, detail, shown.value)
}

// Nobody is shown as saying what they didn't, and nobody who stated the detail is left out.
spec fn quote_sellers(claims: [Claim], room: SoldRoom, detail: Detail) -> Bool {
  claims.size == room.sellers.count(seller => not omits(seller.details.value, detail))
    and (every shown in claims {
      any seller in room.sellers { is_made_by(shown, seller, detail) }
    })
    and every seller in room.sellers {
      omits(seller.details.value, detail)
        or any shown in claims { is_made_by(shown, seller, detail) }
    }
}

fn claims_about(room: SoldRoom, detail: Detail) -> List<Claim> {
  claim quote_sellers(result, room, detail)

  room.sellers.filter_map(seller => {
    Claim {
      supplier: seller.supplier,
      code: seller.code,
      value: try seller.details.value.get(detail),
    }
  })
}

fn disagreements_in(room: SoldRoom) -> List<Disagreement> {
  claim every detail: Detail {
    result.any(shown => shown.detail == detail)
      == consensus.any_contradict(room.descriptions(), detail)
  }

  claim every shown in result { quote_sellers(shown.claims, room, shown.detail) }

  descriptions = room.descriptions()
  disputed = Detail.all.filter(detail => consensus.is_disputed(descriptions, detail))
  disagreements =
    disputed.map(detail => Disagreement { detail, claims: claims_about(room, detail) })
  prove every detail: Detail {
    disputed.has(detail) == consensus.any_contradict(descriptions, detail)
  }

  prove every i, detail in disputed { disagreements[i].detail == detail }

  disagreements
}

pub fn combine(room: SoldRoom) -> RoomType {
  claim every detail: Detail {
    result.disagreements.any(shown => shown.detail == detail)
      == consensus.any_contradict(room.descriptions(), detail)
  }

  claim every shown in result.disagreements { quote_sellers(shown.claims, room, shown.detail) }
  claim every detail: Detail {
    result.unconfirmed.has(detail) == consensus.any_omit(room.descriptions(), detail)
  }

  claim every detail: Detail {
    if result.agreed.get(detail) is some(value) {
      every seller in room.sellers { states(seller.details.value, detail, value) }
    }
  }

  // No detail goes unmentioned, and none that's disputed or missing is also shown as agreed.
  claim every detail: Detail {
    omits(result.agreed, detail)
      == (result.unconfirmed.has(detail)
        or result.disagreements.any(shown => shown.detail == detail))
  }

  claim result.id == room.id and result.sellers == room.sellers

  descriptions = room.descriptions()
  RoomType {
    id: room.id,
    name: room.name(),
    agreed: consensus.agreed(descriptions),
    disagreements: disagreements_in(room),
    unconfirmed: Detail.all.filter(detail => consensus.is_unconfirmed(descriptions, detail)),
    sellers: room.sellers,
  }
}

fn show_combined(manager: HotelManager, edit tx: Tx) -> Combined {
  hotel = hotels.find(edit tx, manager.hotel_id)
  listings = tx.all<Listing>("""
    select listing.*, supplier.name as supplier from {access.listings()}
    join {access.supplier_names()} supplier on supplier.id = listing.supplier_id
    where listing.hotel_id = {hotel.id} order by listing.id
    """)

  room_types = sellers.by_room_type(edit tx, hotel.id).map(room => combine(room))
  Combined { id: hotel.id, name: hotel.name, address: hotel.address, listings, room_types }
}
