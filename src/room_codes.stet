// Suppliers describe their rooms under their own codes, look up where each code leads, and move one
// that they sent under the wrong listing.
import error
import json { AsText, Json }
import sql { Row }
import server/db { Tx }
import server/http
import server/row
import server/row_ids { Id }
import server/verbs { Verbs }
import ./access { RoomCodes, Supplier }
import ./decision_store
import ./details { Accessibility, Beds, Capacity, Detail, Details, View, omits }
import ./pairing
import ./room_types
import ./texts { Code, Name, Prose }
import ./turns { Turn }

const max_codes_per_listing = 200

pub fn add_routes(edit router: http.Router<Text>) {
  router.change("PUT /supplier/rooms/:code", put_room)
  router.query("GET /supplier/rooms/:code", show_room)
  router.change("POST /supplier/rooms/:code/move", move_room)
}

data RoomCode is Json, Row {
  id: Id<RoomCodes>,
  code: Text,
  listing_id: Int,
  hotel_id: Int,
  room_type_id: Int,
  name: Text,
  description: Text,
  details: AsText<Details>,
}

fn find(supplier: Supplier, edit tx: Tx, code: Str) -> RoomCode? {
  tx.one<RoomCode>("""
    select room_code.*, listing.hotel_id from {access.room_codes()}
    join {access.listings()} on listing.id = room_code.listing_id
    where room_code.supplier_id = {supplier.id} and room_code.code = {code}
    """)
}

fn show_room(supplier: Supplier, edit tx: Tx, code: Code) -> RoomCode {
  error.found(find(supplier, edit tx, code))
}

// In these two records, whatever may be left out is optional, so that null reads the same. Details
// can't serve here, because its form is fixed by replies, saved rooms and each promise_hash.
data SentRoom is Json {
  listing: Code,
  name: Name,
  description: Prose? = none,
  details: SentDetails? = none,
}

data SentDetails {
  beds: Beds? = none,
  capacity: Capacity? = none,
  view: View? = none,
  accessibility: Accessibility? = none,
}

// What a supplier says about a room, in the one form that's compared and saved.
data StatedRoom { name: Name, description: Prose, details: Details }

fn SentRoom.stated(self) -> StatedRoom {
  // Whatever wasn't sent stays unknown, and nothing that was sent is lost.
  claim if @details is some(sent) {
    result.details.beds == sent.beds
      and result.details.capacity == sent.capacity
      and result.details.view == sent.view
      and if sent.accessibility is some(features) {
        result.details.accessibility == features
      } else {
        every detail: Detail {
          detail is :beds | :capacity | :view or omits(result.details, detail)
        }
      }
  } else {
    every detail: Detail { omits(result.details, detail) }
  }

  SentDetails { beds, capacity, view, accessibility } = (@details else SentDetails {})
  StatedRoom {
    name: @name,
    description: @description else "",
    details: Details { beds, capacity, view, accessibility: accessibility else Accessibility {} },
  }
}

data Place is Row { listing_id: Int, hotel_id: Int }

fn find_place(supplier: Supplier, edit tx: Tx, listing: Str) -> Place {
  listings = access.own_listings(supplier)
  tx.one<Place>("select id as listing_id, hotel_id from {listings} where code = {listing}")
    else fail error.not_found("you have no listing with that code")
}

// Call this before a write that gives the listing another code. It fails if the listing is full.
fn check_space(supplier: Supplier, edit tx: Tx, listing_id: Int) {
  codes = access.own_room_codes(supplier)
  count = row.required(tx.one<Int>("select count(*) from {codes} where listing_id = {listing_id}"))
  if count >= max_codes_per_listing {
    fail error.conflict(
      "a listing can have {max_codes_per_listing} room codes",
      code: "too_many_rooms",
    )
  }
}

fn put_room(supplier: Supplier, edit tx: Tx, code: Code, sent: SentRoom) -> RoomCode {
  Place { listing_id, hotel_id } = find_place(supplier, edit tx, sent.listing)
  if find(supplier, edit tx, code) is some(known) {
    if known.listing_id != listing_id {
      fail error.conflict("that room code belongs to another listing", code: "code_taken")
    }

    revise(supplier, edit tx, known, sent.stated())
  } else {
    _ = turns.change_rooms(edit tx, hotel_id, (same, turn) => {
      add(supplier, edit same, turn, listing_id, code, sent.stated())
      room_types.check_size(edit same, turn.hotel_id)
    })
  }

  row.required(find(supplier, edit tx, code))
}

fn add(supplier: Supplier, edit tx: Tx, turn: Turn, listing_id: Int, code: Str, sent: StatedRoom) {
  check_space(supplier, edit tx, listing_id)
  room_type_id = room_types.add(edit tx, turn)
  tx.execute("""
    insert into {access.room_codes_to_describe(supplier, turn)}
      (supplier_id, code, listing_id, room_type_id, name, description, details)
    values ({supplier.id}, {code}, {listing_id}, {room_type_id},
      {sent.name}, {sent.description}, {AsText(sent.details)})
    """)
}

fn revise(supplier: Supplier, edit tx: Tx, known: RoomCode, sent: StatedRoom) {
  // Feeds mostly repeat themselves, and a write would conflict with the hotel's other suppliers.
  if sent.details != known.details.value {
    _ = turns.change_rooms(edit tx, known.hotel_id, (same, turn) => {
      change_details(supplier, edit same, turn, known, sent.details)
    })
  }

  // This locks the code, so it comes after the hotel's turn, as it does in an editor's answer.
  if sent.name != known.name or sent.description != known.description {
    access.reword_room(supplier, edit tx, known.id.value, sent.name, sent.description)
  }
}

fn change_details(supplier: Supplier, edit tx: Tx, turn: Turn, known: RoomCode, details: Details) {
  tx.must_change("""
    update {access.room_codes_to_describe(supplier, turn)} set details = {AsText(details)}
    where id = {known.id}
    """)

  others = tx.all<AsText<Details>>("""
    select details from {access.room_codes()}
    where room_type_id = {known.room_type_id} and id <> {known.id}
    """)
  if pairing.must_leave(known.details.value, details, others.map(other => other.value)) {
    _ = room_types.split_off(edit tx, turn, known.id.value)
  }
}

data Move is Json { listing: Code }

fn move_room(supplier: Supplier, edit tx: Tx, code: Code, move: Move) -> RoomCode {
  known = error.found(find(supplier, edit tx, code))
  Place { listing_id, hotel_id } = find_place(supplier, edit tx, move.listing)
  if listing_id == known.listing_id { return known }

  check_space(supplier, edit tx, listing_id)
  _ = turns.change_two_hotels(edit tx, known.hotel_id, hotel_id, (same, from, to) => {
    // A room type is in one hotel, so its other codes keep it.
    if from.hotel_id != to.hotel_id
        and room_types.get(edit same, known.room_type_id).sources.size > 1 {
      _ = room_types.split_off(edit same, from, known.id.value)
    }

    same.must_change("""
      update {access.room_codes_to_move(supplier, from, to)} set listing_id = {listing_id}
      where id = {known.id}
      """)
    room_types.check_size(edit same, to.hotel_id)
    if from.hotel_id != to.hotel_id {
      decision_store.follow_move(edit same, from, to, known.id.value)
    }
  })

  row.required(find(supplier, edit tx, code))
}
