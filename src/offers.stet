// A supplier offers one of its room codes at a price. An offer can be withdrawn but not edited, so
// its price is always the one that a guest was shown.
import codec
import error
import json { AsText, Json }
import sha256
import sql { Row }
import time { Date }
import server/db { Page, Tx }
import server/http { Created, SignedIn }
import server/row
import server/verbs { Verbs }
import ./access { Supplier }
import ./details { Details }
import ./hotels { Paging, RoomFilter }
import ./stays { Price }
import ./texts { Code, Currency }

pub fn add_routes(edit router: http.Router<Text>) {
  router.change("POST /supplier/rooms/:code/offers", add_offer)
  router.change("DELETE /supplier/offers/:id", withdraw_offer)
  router.query("GET /hotels/:id/offers", list_offers)
}

data NewOffer is Json {
  nightly_price: Price,
  currency: Currency,
  first_night: Date,
  last_night: Date,
}

data Added is Json, Row { id: Int }

fn add_offer(supplier: Supplier, edit tx: Tx, code: Code, new: NewOffer) -> Created<Added> {
  error.check(new.first_night <= new.last_night, "last_night can't be before first_night")
  room_code_id =
    error.found(tx.one<Int>("select id from {access.own_room_codes(supplier)} where code = {code}"))

  Created(row.required(tx.execute_one<Added>("""
    insert into {access.own_offers(supplier)}
      (room_code_id, nightly_price, currency, first_night, last_night)
    values
      ({room_code_id}, {new.nightly_price}, {new.currency}, {new.first_night}, {new.last_night})
    returning id
    """)))
}

fn withdraw_offer(supplier: Supplier, edit tx: Tx, id: Int) {
  tx.must_change("update {access.own_offers(supplier)} set is_withdrawn = true where id = {id}")
}

// What a guest who takes an offer is promised. It's all in the selling supplier's own words, so no
// merge affects it.
pub data Promise is Row {
  supplier: Text,
  hotel_name: Text,
  hotel_address: Text,
  room_code: Text,
  room_name: Text,
  description: Text,
  details: AsText<Details>,
}

pub Promise is Json { is_saved = true }

// A guest sends this back with a reservation, to say which wording they've read.
pub fn Promise.hash(self) -> Text { codec.hex(sha256.sha256(@wording())) }

// No part of a promise is left out of what's hashed.
fn Promise.wording(self) -> Text {
  claim json.try_decode<Promise>(result) == self

  json.encode(self)
}

pub data Offer {
  id: Int,
  hotel_id: Int,
  room_type_id: Int,
  room_code_id: Int,
  nightly_price: Price,
  currency: Text,
  first_night: Date,
  last_night: Date,
  promise: Promise,
  promise_hash: Text = "",
  listing_id: Int = 0,
}

pub Offer is Json { skip listing_id }
pub Offer is Row { skip promise_hash }

// The offers that haven't been withdrawn or run out.
pub fn on_sale() -> sql.Rows<Offer> {
  """
    select offer.*, listing.hotel_id, room_code.room_type_id, supplier.name as supplier,
      listing.name as hotel_name, listing.address as hotel_address, room_code.code as room_code,
      room_code.name as room_name, room_code.description, room_code.details, room_code.listing_id
    from {access.offers()}
    join {access.room_codes()} on room_code.id = offer.room_code_id
    join {access.listings()} on listing.id = room_code.listing_id
    join {access.supplier_names()} supplier on supplier.id = room_code.supplier_id
    where not offer.is_withdrawn and offer.last_night >= {stays.earliest_night(Clock.now())}
    """
}

fn list_offers(
  _: SignedIn<Text>,
  edit tx: Tx,
  id: Int,
  filter: RoomFilter,
  paging: Paging,
) -> Page<Offer> {
  claim if succeeds {
    every offer in result.items { offer.promise_hash == offer.promise.hash() }
  }

  codes = filter.room_codes(hotels.find(edit tx, id).id)
  rows = on_sale().where("room_code_id in (select id from {codes})")
  var page = tx.page<Offer>(rows, "id", paging.page())
  for edit offer in page.items { offer.promise_hash = offer.promise.hash() }
  page
}
