import json
import sim
import sql
import server/scenarios { Reply, TestClient, anonymous }
import server/test_db
import ../samples { king, king_of_unknown_view, roll_in_king, twin }
import ./steps {
  Group, add_account, add_offer, admin, answer, duplicates, expect_refusal, join, keep_apart, merge,
  merge_rooms, reserve, sign_in, split, room_type_of, send_listing, send_room, race, with_server,
}

with scenarios

test "a merge joins the rooms that agree, and keeps the others apart" {
  with_server(() => {
    two = duplicates()
    ours = send_room(two.atlas, "K", king)
    _ = (send_room(two.atlas, "T", twin), send_room(two.atlas, "U", king_of_unknown_view))
    theirs = send_room(two.beacon, "K", king)
    (roll_in, vague) =
      (send_room(two.beacon, "R", roll_in_king), send_room(two.beacon, "U", king_of_unknown_view))

    expect two.merge().json_at("merged_rooms") == "[\{\"survivor\":{ours},\"duplicate\":{theirs}}]"
    expect ["K", "R", "U"].map(code => room_type_of(two.beacon, code)) == [ours, roll_in, vague]
    expect two.beacon.get("/supplier/rooms/R").int_at("hotel_id") == two.survivor
    expect two.editor.get("/hotels/{two.survivor}").int_at("room_types.size") == 5
  })
}

test "the duplicate's id, name and code all lead to the survivor" {
  with_server(() => {
    two = duplicates()
    expect two.merge().status() == 200
    expect two.editor.get("/hotels").int_at("items.size") == 1
    expect two.editor.get("/hotels/{two.duplicate}").text_at("name") == "Hotel Miramar"
    expect two.editor.get("/hotels?search=resort").int_at("items.0.id") == two.survivor
    expect send_listing(two.beacon, "Miramar Spa") == two.survivor
  })
}

test "only the surviving listing's supplier renames a merged hotel" {
  with_server(() => {
    (two, listing) = (duplicates(), "/supplier/listings/H")
    _ = (send_room(two.beacon, "K", king), add_offer(two.beacon, "K"), two.merge())
    hotel = "/hotels/{two.survivor}"

    expect two.beacon.put(listing, `{"name":"Seaside","address":"Porto"}`).status() == 200
    expect two.editor.get(hotel).text_at("name") == "Hotel Miramar"
    expect two.editor.get("/hotels?search=Seaside").int_at("items.0.id") == two.survivor

    expect two.atlas.put(listing, `{"name":"Ritz","address":"Lisbon"}`).status() == 200
    (shown, offers) = (two.editor.get(hotel), two.editor.get("{hotel}/offers"))
    expect shown.text_at("name") == "Ritz" and shown.text_at("address") == "Lisbon"
    expect offers.text_at("items.0.promise.hotel_name") == "Seaside"
    expect offers.text_at("items.0.promise.hotel_address") == "Porto"
  })
}

test "everything follows when a survivor is merged in its turn" {
  with_server(() => {
    two = duplicates()
    _ = (send_room(two.atlas, "K", king), send_room(two.beacon, "K", king), two.merge())
    third = send_listing(two.atlas, "Miramar Porto", "H2")
    room = send_room(two.atlas, "K2", king, "H2")

    expect merge(two.editor, third, two.survivor).int_at("merged_rooms.size") == 1
    expect two.editor.get("/hotels/{two.duplicate}").int_at("id") == third
    expect room_type_of(two.atlas, "K") == room and room_type_of(two.beacon, "K") == room
    expect two.editor.get("/hotels/{third}").text_at("room_types.0.name") == "atlas K2"
  })
}

test "a merge needs an editor and two different hotels" {
  with_server(() => {
    two = duplicates()
    expect merge(two.atlas, two.survivor, two.duplicate).status() == 403
    expect merge(two.editor, two.survivor, 99).status() == 404
    expect merge(two.editor, two.survivor, two.survivor).status() == 409
    expect two.merge().status() == 200
    expect two.merge().text_at("code") == "already_merged"
  })
}

test "an old hotel id is refused on either side of a merge, and its survivor is named" {
  with_server(() => {
    two = duplicates()
    (editor, x, y) = (two.editor, two.survivor, two.duplicate)
    z = send_listing(two.atlas, "Ritz", "R")
    expect two.merge().status() == 200

    before = rows_of(decided)
    for (survivor, duplicate) in [(z, y), (y, z), (x, y), (y, x), (y, y)] {
      refusal = merge(editor, survivor, duplicate)
      expect refusal.status() == 409 and refusal.text_at("code") == "already_merged"
      expect refusal.text_at("error").contains("hotel {y} was merged into {x}")
    }

    expect merge(editor, y, 99).status() == 404 and merge(editor, 99, y).status() == 404
    expect rows_of(decided) == before
    expect editor.get("/hotels").int_at("items.size") == 2
    expect editor.get("/hotels/{y}").int_at("id") == x
    expect merge(editor, z, x).status() == 200
  })
}

test "a merge of two old hotel ids names both survivors" {
  with_server(() => {
    two = duplicates()
    (ritz, annex) = (send_listing(two.atlas, "Ritz", "R"), send_listing(two.beacon, "Ritz", "R"))
    _ = (two.merge(), merge(two.editor, ritz, annex))
    expect merge(two.editor, annex, two.duplicate).text_at("error")
      == "hotel {annex} was merged into {ritz}, and {two.duplicate} into {two.survivor}"
  })
}

// What suppliers and guests have written, and then what's an editor's to decide.
const written: [Sql] = [
  "select id, supplier_id, code, name, address from listing order by id",
  "select id, supplier_id, code, listing_id, name, description, details from room_code order by id",
  "select * from offer order by id",
  "select * from reservation order by id",
  "select * from review order by id",
]

const decided: [Sql] = [
  "select id, merged_into from listing order by id",
  "select id, room_type_id from room_code order by id",
  "select * from room_type order by id",
  "select * from decision order by id",
  "select * from decision_part order by id",
  "select * from decision_listing order by decision_id, listing_id",
  "select * from decision_code order by decision_id, room_code_id",
]

fn rows_of(queries: [Sql]) -> List<List<List<Text?>>> { queries.map(query => test_db.rows(query)) }

// The access test can't try this, since each of these requests only works once.
fn expect_editors_alone(editor: TestClient, others: [TestClient], send: fn(TestClient) -> Reply) {
  (written_before, decided_before) = (rows_of(written), rows_of(decided))
  for other in others { expect send(other).status() == 403 }
  expect send(anonymous()).status() == 401
  expect rows_of(decided) == decided_before

  expect send(editor).status() is 200 | 204
  expect rows_of(decided) != decided_before
  expect rows_of(written) == written_before
}

test "only an editor merges or splits, which changes nothing that a supplier or a guest wrote" {
  with_server(() => {
    (two, gail, manager_id) = (duplicates(), join("gail", :guest), add_account("mia", :manager))
    for (supplier, hotel) in [(two.atlas, two.survivor), (two.beacon, two.duplicate)] {
      _ = (send_room(supplier, "K", king), send_room(supplier, "U", king_of_unknown_view))
      _ = (add_offer(supplier, "K"), two.editor.put("/hotels/{hotel}/managers/{manager_id}", ""))
      id = reserve(gail, gail.get("/hotels/{hotel}/offers"), "2027-03-01").int_at("id")
      expect gail.put("/reservations/{id}/review", `{"rating":4}`).status() == 204
    }

    (editor, others) =
      (each(two.editor, admin()), [two.atlas, two.beacon, gail, sign_in("mia", manager_id)])
    expect_editors_alone(editor, others, caller => merge(caller, two.survivor, two.duplicate))

    (ours, theirs) = (room_type_of(two.atlas, "U"), room_type_of(two.beacon, "U"))
    code = two.beacon.get("/supplier/rooms/K")
    (shared, code_id) = (code.int_at("room_type_id"), code.int_at("id"))
    expect_editors_alone(editor, others, caller => keep_apart(caller, shared, ours))
    expect_editors_alone(editor, others, caller => merge_rooms(caller, ours, theirs, [], false))
    expect_editors_alone(editor, others, caller => merge_rooms(caller, ours, shared, [], true))
    expect_editors_alone(editor, others, caller => split(caller, ours, code_id))

    group = Group { room_types: [ours, room_type_of(two.beacon, "K")], overrule: true }
    hash = two.sheet_hash()
    expect_editors_alone(editor, others, caller => answer(caller, two.survivor, hash, [group]))
  })
}

test "of two opposite merges at once, one wins" (seed: sim.Seed) {
  set_time_limit(2m)
  with_server(() => {
    two = duplicates()
    _ = (send_room(two.atlas, "K", king), send_room(two.beacon, "K", king))
    replies = race(seed, () => two.merge(), () => merge(two.editor, two.duplicate, two.survivor))
    expect replies.map(reply => reply.status()).sorted() == [200, 409]
    expect two.editor.get("/hotels").int_at("items.size") == 1
    expect room_type_of(two.atlas, "K") == room_type_of(two.beacon, "K")
  })
}

test "whatever fails, a merge is done in full or not at all" {
  set_time_limit(5m)
  with_server(() => {
    two = duplicates()
    for supplier in [two.atlas, two.beacon] {
      _ = (send_room(supplier, "K", king), send_room(supplier, "U", king_of_unknown_view))
    }

    reply = simulate(() => two.merge())
    [counts] = test_db.rows("""
      select (select count(distinct hotel_id) from listing),
        (select count(distinct room_type_id) from room_code),
        (select count(*) from review_queue)
      """)
      else panic("that's one row")

    // The hotels, one pair of rooms and the queue's entry for the other pair all go together.
    is_done = counts == [some("1"), some("3"), some("1")]
    is_undone = counts == [some("2"), some("4"), some("0")]
    expect is_done or (is_undone and reply.end is not :status(200))
  })
}

test "the database refuses a chain of merges, and a room type that spans two hotels" {
  with_server(() => {
    two = duplicates()
    (ours, theirs) = (send_room(two.atlas, "K", king), send_room(two.beacon, "K", king))
    expect_refusal(
      "room_type_is_in_one_hotel",
      """
        with moved as (update room_code set room_type_id = {ours})
        update room_type set merged_into = {ours} where id = {theirs}
        """,
    )

    _ = two.merge()
    expect_refusal(
      "listings_lead_to_survivors",
      "update listing set merged_into = {two.duplicate} where id = {two.survivor}",
    )
  })
}

test "names and free text don't keep rooms apart" {
  with_server(() => {
    two = duplicates()
    for (supplier, name, text) in [
      (two.atlas, "Standard", "Snug"),
      (two.beacon, "Deluxe", "Airy"),
    ] {
      body = json.object().put("listing", "H").put("name", name).put("description", text)
      expect supplier.put("/supplier/rooms/K", body.put("details", king).finish()).status() == 200
    }

    expect two.merge().int_at("merged_rooms.size") == 1
  })
}
