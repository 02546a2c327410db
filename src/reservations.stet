// A guest takes an offer. The reservation gets its own copy of what was promised, and the database
// refuses to change or delete it afterward.
import clock
import error
import json { AsText, Json }
import sql { Row }
import time { Date }
import server/db { Page, Tx }
import server/http { Created }
import server/row_ids { Id }
import server/verbs { Verbs }
import ./access { Guest, Reservations, Supplier }
import ./hotels { Paging }
import ./offers { Offer, Promise }
import ./stays { Stay }

// Ids are drawn at random, since a counter would show how many reservations others have made. They
// have 15 digits, which JavaScript reads exactly, and which no id from the old counter has.
const lowest_id = 100_000_000_000_000

// The oldest comes first. Those from before `created_at` was kept all have the same time.
const in_order: sql.Order<Reservation> = "created_at, id"

pub fn add_routes(edit router: http.Router<Text>) {
  router.change("POST /reservations", reserve)
  router.read("GET /reservations", list_own)
  router.query("GET /reservations/:id", show_reservation)
  router.read("GET /supplier/reservations", list_sold)
}

// The hotel is the one that was promised, or the one that it was merged into. The room type is the
// code's, while that's in this hotel. The rest never changes.
data Reservation is Row {
  id: Id<Reservations>,
  hotel_id: Int,
  room_type_id: Int?,
  offer_id: Int,
  check_in: Date,
  check_out: Date,
  nightly_price: Int,
  currency: Text,
  promise: AsText<Promise>,
  created_at: Moment = Moment.epoch(),
}

Reservation is Json { skip created_at }
Reservation is row_ids.Searchable { skip promise }

fn located(rows: sql.Rows<Reservations>) -> sql.Rows<Reservation> {
  """
    select reservation.*, promised.hotel_id,
      case when listing.hotel_id = promised.hotel_id then room_code.room_type_id end as room_type_id
    from {rows}
    join {access.listings()} promised on promised.id = reservation.listing_id
    join {access.room_codes()} on room_code.id = reservation.room_code_id
    join {access.listings()} on listing.id = room_code.listing_id
    """
}

data NewReservation is Json { offer_id: Int, promise_hash: Text, check_in: Date, check_out: Date }

fn reserve(guest: Guest, edit tx: Tx, new: NewReservation) -> Created<Reservation> {
  // What's saved is the wording that the guest read, for the nights that they asked for.
  claim before save(_, _, offer, stay) {
    offer.promise.hash() == new.promise_hash
      and stay.check_in == new.check_in
      and stay.check_out == new.check_out
      and stays.is_within(stay, offer.first_night, offer.last_night)
  }

  claim save.calls.size <= 1

  offer = tx.find<Offer>(offers.on_sale(), new.offer_id)
    else fail error.not_found("that offer isn't on sale")
  if offer.promise.hash() != new.promise_hash {
    fail error.conflict("the description has changed, so read it again", code: "promise_changed")
  }

  stay = Stay { check_in: new.check_in, check_out: new.check_out }
  if stay.refusal(offer.first_night, offer.last_night, Clock.now()) is some(refusal) {
    fail error.bad_request("those dates can't be reserved", code: "{refusal}")
  }

  id = save(guest, edit tx, offer, stay)
  Created(show_reservation(guest, edit tx, id))
}

// Returns the new reservation's id.
fn save(guest: Guest, edit tx: Tx, offer: Offer, stay: Stay) -> Int {
  id = lowest_id + clock.random_id(9 * lowest_id)
  tx.execute("""
    insert into {access.reservations_to_add(guest)}
      (id, guest_id, offer_id, room_code_id, listing_id,
        check_in, check_out, nightly_price, currency, promise)
    values ({id}, {guest.id}, {offer.id}, {offer.room_code_id}, {offer.listing_id},
      {stay.check_in}, {stay.check_out}, {offer.nightly_price}, {offer.currency},
      {AsText(offer.promise)})
    """)
  id
}

fn show_reservation(guest: Guest, edit tx: Tx, id: Int) -> Reservation {
  error.found(tx.find<Reservation>(located(access.own_reservations(guest)), id))
}

fn list_own(guest: Guest, paging: Paging) -> Page<Reservation> {
  db.page<Reservation>(located(access.own_reservations(guest)), in_order, paging.page())
}

fn list_sold(supplier: Supplier, paging: Paging) -> Page<Reservation> {
  db.page<Reservation>(located(access.reservations_sold_by(supplier)), in_order, paging.page())
}
