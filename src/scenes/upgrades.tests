// Starts the server on rows that an earlier release saved.
import error
import sql
import server/db
import server/scenarios
import server/test_db
import ../details { Details }
import ./steps {
  admin, expect_refusal, is_refused, keep_apart, merge, merge_rooms, move_room, rate, ratings,
  reserve, send_room, sign_in, split, with_upgraded_server,
}

with scenarios

// Atlas is account 2, and Gail is 3.
const accounts: Sql =
  "insert into account (name, role) values ('atlas', 'supplier'), ('gail', 'guest')"

// ## Tokens

const old_tokens: Sql = `
  update account set token_hash = sha256('first');
  insert into account (name, role, token_hash) values ('ada', 'admin', sha256('second'))
  `

test "a token that was once stored for the first admin is ended, and no other" {
  with_upgraded_server(:before_decisions_named_codes, [old_tokens], () => {
    expect test_db.rows("select id from account where token_hash is not null") == [[some("2")]]
  })
}

// ## Reservations and reviews

// Gail has reserved Atlas's room three times, from when reservations' ids were counted.
const three_stays: Sql = `
  insert into listing (supplier_id, code, name, address) values (2, 'H', 'Miramar', 'Porto');
  with added as (insert into room_type default values)
  insert into room_code (supplier_id, code, listing_id, room_type_id, name, description, details)
  values (2, 'K', 1, 1, 'King', '', '{"accessibility":{}}');
  insert into offer (room_code_id, nightly_price, currency, first_night, last_night)
  values (1, 100, 'EUR', '2027-01-01', '2027-03-31');
  insert into reservation
    (guest_id, offer_id, room_code_id, check_in, check_out, nightly_price, currency, promise)
  select 3, 1, 1, '2027-01-01', '2027-01-02', 100, 'EUR', '{"supplier":"atlas",
    "hotel_name":"Miramar","hotel_address":"Porto","room_code":"K","room_name":"Old King",
    "description":"","details":{"accessibility":{}}}'
  from generate_series(1, 3)
  `

const two_reviews: Sql = `
  insert into review (reservation_id, room_code_id, rating, text) values (1, 1, 1, ''), (2, 1, 1, '')
  `

test "reservations from before ids were random keep their ids, their order and their promises" {
  with_upgraded_server(:before_random_reservation_ids, [accounts, three_stays], () => {
    gail = sign_in("gail", 3)
    new = reserve(gail, gail.get("/hotels/1/offers")).int_at("id")
    listed = gail.get("/reservations")
    expect [0, 1, 2, 3].map(i => listed.int_at("items.{i}.id")) == [1, 2, 3, new]
    expect gail.get("/reservations/1").text_at("promise.room_name") == "Old King"
  })
}

test "a guest's several reviews from an earlier release stay, and can be replaced" {
  with_upgraded_server(:before_decisions_named_codes, [accounts, three_stays, two_reviews], () => {
    gail = sign_in("gail", 3)
    expect rate(gail, 2, 4).status() == 204
    expect is_refused(rate(gail, 3, 5), "already_reviewed")
    expect ratings(gail, 1) == [1, 4]
  })
}

const moved_before_the_upgrade: Sql = `
  insert into listing (supplier_id, code, name, address) values (2, 'Y', 'Ritz', 'Lisbon');
  update room_code set listing_id = 2
  `

test "reviews from an earlier release stay in the hotel that their code was in at the upgrade" {
  rows = [accounts, three_stays, two_reviews, moved_before_the_upgrade]
  with_upgraded_server(:before_decisions_named_codes, rows, () => {
    (atlas, gail) = (sign_in("atlas", 2), sign_in("gail", 3))
    expect move_room(atlas, "K", "H").int_at("hotel_id") == 1
    expect ratings(gail, 1) == [] and ratings(gail, 2) == [1, 1]
    expect is_refused(rate(gail, 3, 5), "already_reviewed")
    expect_refusal("reservation_is_final", "update reservation set listing_id = 1 where id = 3")

    with db.Pool = db.new_pool(), db.Db = test_db.of_scene() {
      expect db.execute("update review set listing_id = 1") fails error.Error {
        cause: :foreign_key("review_is_of_the_promised_listing"),
        ..,
      }
    }
  })
}

// ## Decisions

// The first four are one hotel.
const five_listings: Sql = `
  insert into listing (supplier_id, code, name, address, merged_into)
  select 2, n, 'Miramar', 'Porto', case when n between 2 and 4 then 1 end
  from generate_series(1, 5) n
  `

// One hotel, with a code from each of five listings. Room type 2 was kept apart from 3 and merged
// into 1, and 5 was kept apart from 4 and then merged into it.
const pairs_of_room_types: Sql = `
  update listing set merged_into = 1 where id = 5;
  with added as (insert into room_type (merged_into) values (null), (1), (null), (null), (4))
  insert into room_code (supplier_id, code, listing_id, room_type_id, name, description, details)
  select 2, n, n, (array[1, 1, 3, 4, 4])[n], 'King', '', '{"accessibility":{}}'
  from generate_series(1, 5) n;
  insert into kept_apart values (2, 3, 1), (4, 5, 1)
  `

test "decisions from before they listed their codes still hold" {
  rows = [accounts, five_listings, pairs_of_room_types]
  with_upgraded_server(:before_decisions_named_codes, rows, () => {
    listed = admin().get("/hotels/1/doubtful-pairs")
    expect listed.int_at("items.size") == 2
    expect [0, 1].map(i => listed.json_at("items.{i}.room_types")) == ["[1,4]", "[3,4]"]
    expect merge_rooms(admin(), 1, 3, [], overrule: false).text_at("code") == "known_to_differ"
    expect keep_apart(admin(), 3, 4).status() == 204

    // An older copy of the server can't make a decision that this one wouldn't see.
    expect_refusal("kept_apart_is_retired", "insert into kept_apart values (1, 4, 1)")
    expect_refusal("decision_code_is_retired", "insert into decision_code values (1, 4)")

    // Nor can a decision be spread to another code.
    expect_refusal("code_set_is_final", "update code_set set room_code_ids = room_code_ids || 4")
  })
}

test "a decision that an earlier release saved outlasts a new description" {
  rows = [accounts, five_listings, pairs_of_room_types]
  with_upgraded_server(:before_decisions_named_codes, rows, () => {
    atlas = sign_in("atlas", 2)
    expect send_room(atlas, "1", Details { capacity: 2 }, "1") == 1
    moved = send_room(atlas, "2", Details { capacity: 3 }, "2")
    expect moved != 1
    for room in [1, moved] {
      expect merge_rooms(admin(), room, 3, [], overrule: false).text_at("code") == "known_to_differ"
    }
  })
}

// Room type 1 has the codes 1 and 2, and room type 2 has 3 and 4. Code 5 has been moved to another
// hotel. Decision 1 has three copies, of which the second was overruled. Decision 5 has none.
const copied_decisions: Sql = `
  with added as (insert into room_type (merged_into) values (null), (null), (null))
  insert into room_code (supplier_id, code, listing_id, room_type_id, name, description, details)
  select 2, n, n, (n + 1) / 2, 'King', '', '{"capacity":2,"accessibility":{}}'
  from generate_series(1, 5) n;
  insert into decision (editor_id, original_id) values (1, null), (1, 1), (1, 1), (1, 1), (1, null);
  insert into decision_code
  values (1, 1), (1, 4), (2, 2), (2, 4), (3, 3), (3, 4), (4, 1), (4, 5), (5, 2), (5, 5)
  `

test "a decision that an earlier release saved as copies is still one decision" {
  rows = [accounts, five_listings, copied_decisions]
  with_upgraded_server(:before_promised_listings, rows, () => {
    // Code 2 is let off decision 1, which code 1 holds, but not decision 5.
    expect split(admin(), 1, 2).int_at("room_type_id") == 4
    expect send_room(sign_in("atlas", 2), "3", Details { capacity: 3 }, "3") == 5
    expect merge(admin(), 5, 1).int_at("doubtful_pairs") == 6

    listed = admin().get("/hotels/5/doubtful-pairs")
    expect List.filled_by(6, i => listed.json_at("items.{i}.room_types"))
      == ["[1,5]", "[2,3]", "[2,4]", "[2,5]", "[3,5]", "[4,5]"]
  })
}
