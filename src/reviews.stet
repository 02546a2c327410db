// A guest reviews their stay, for the hotel that they were promised. Reviews are shown without
// their authors.
import error
import json { Json }
import sql { Row }
import time { Date }
import server/db { Page, Tx }
import server/http { SignedIn }
import server/row
import server/verbs { Verbs }
import ./access { Guest }
import ./hotels { Paging, RoomFilter }
import ./texts { Prose }

pub fn add_routes(edit router: http.Router<Text>) {
  router.change("PUT /reservations/:id/review", put_review)
  router.query("GET /hotels/:id/reviews", list_reviews)
}

type Rating = Int where 1 <= it <= 5

data SentReview is Json { rating: Rating, text: Prose = "" }
data Reserved is Row { id: Int, room_code_id: Int, listing_id: Int, check_in: Date }

// A guest can add one review of a hotel, and replace any that they have.
fn put_review(guest: Guest, edit tx: Tx, id: Int, sent: SentReview) {
  reserved = error.found(tx.find<Reserved>(access.own_reservations(guest), id))
  if time.date(Clock.now()) < reserved.check_in {
    fail error.conflict("that stay hasn't begun", code: "too_early")
  }

  replaced = tx.execute_and_count("""
    update {access.own_reviews(guest)} set rating = {sent.rating}, text = {sent.text}
    where reservation_id = {id}
    """)
  if replaced == 0 {
    if has_reviewed_hotel_of(guest, edit tx, reserved.listing_id) {
      fail error.conflict("you've already reviewed that hotel", code: "already_reviewed")
    }

    tx.execute("""
      insert into {access.own_reviews(guest)} (reservation_id, room_code_id, listing_id, rating, text)
      values ({id}, {reserved.room_code_id}, {reserved.listing_id}, {sent.rating}, {sent.text})
      """)
  }
}

// No constraint can keep this rule, since a merge of hotels may bring a guest's reviews together.
// Transactions are serializable, so of two first reviews at once, one sees the other.
fn has_reviewed_hotel_of(guest: Guest, edit tx: Tx, listing_id: Int) -> Bool {
  hotel_id = hotels.find(edit tx, listing_id).id
  count = row.required(tx.one<Int>("""
    select count(*) from {access.own_reservations(guest)}
    join {access.listings()} on listing.id = reservation.listing_id
    join {access.reviews()} on review.reservation_id = reservation.id
    where listing.hotel_id = {hotel_id}
    """))
  count > 0
}

// It has its code's room type while that code is in the review's hotel.
data Review is Json, Row {
  id: Int,
  room_type_id: Int?,
  rating: Int,
  text: Text,
  created_at: Moment,
}

fn list_reviews(
  _: SignedIn<Text>,
  edit tx: Tx,
  id: Int,
  filter: RoomFilter,
  paging: Paging,
) -> Page<Review> {
  hotel_id = hotels.find(edit tx, id).id
  var rows: sql.Rows<Review> = """
    select review.*, room_code.room_type_id from {access.reviews()}
    join {access.listings()} on listing.id = review.listing_id
    left join {filter.room_codes(hotel_id)} on room_code.id = review.room_code_id
    where listing.hotel_id = {hotel_id}
    """
  if filter.room_type_id is not none { rows = rows.where("room_type_id is not null") }
  tx.page<Review>(rows, "id desc", paging.page())
}
