// A supplier moves a room code to another of its listings.
import json { Json }
import sim
import sql
import server/scenarios { Reply, TestClient }
import server/test_db
import ../details { Details }
import ../samples { garden_king, king, plain_garden_king, plain_king }
import ./steps {
  add_offer, admin, answer, expect_refusal, is_refused, join, keep_apart, merge, merge_rooms,
  move_room, put_room, race, rate, ratings, reserve, room_type_of, send_listing, send_room, sign_in,
  split, stay, with_server, with_upgraded_server,
}

with scenarios

// Atlas has the listings X and Y, which are two hotels, and has sent the room K under X.
data Misfiled { atlas: TestClient, editor: TestClient, x: Int, y: Int }

fn misfiled(described: Details = plain_king) -> Misfiled {
  atlas = join("atlas", :supplier)
  x = send_listing(atlas, "Miramar", "X")
  y = atlas.put("/supplier/listings/Y", `{"name":"Ritz","address":"2 Hill Road"}`).int_at("id")
  _ = send_room(atlas, "K", described, "X")
  Misfiled { atlas, editor: join("eve", :editor), x, y }
}

fn Misfiled.move_to(self, listing: Str) -> Reply { move_room(@atlas, "K", listing) }
fn Misfiled.room(self) -> Reply { @atlas.get("/supplier/rooms/K") }
fn Misfiled.queue(self) -> Text { @editor.get("/review-queue").json_at("items") }

fn Misfiled.sheet_hash(self, hotel: Int) -> Text {
  @editor.get("/hotels/{hotel}/review-sheet").text_at("sheet_hash")
}

fn Misfiled.count_rooms(self, hotel: Int) -> Int {
  @editor.get("/hotels/{hotel}").int_at("room_types.size")
}

// Merges a new supplier's listing into the hotel. Returns the room types that its rooms are then
// in.
fn Misfiled.add_listing(self, hotel: Int, name: Str, rooms: [Details]) -> List<Int> {
  supplier = join(name, :supplier)
  listing = send_listing(supplier, name)
  for n, described in rooms { _ = send_room(supplier, "R{n}", described) }
  expect merge(@editor, hotel, listing).status() == 200
  List.filled_by(rooms.size, n => room_type_of(supplier, "R{n}"))
}

fn queue_of(hotel: Int, doubtful_pairs: Int) -> Text {
  "[\{\"hotel_id\":{hotel},\"doubtful_pairs\":{doubtful_pairs}}]"
}

test "a moved code keeps all that it had, and is found in its new hotel" {
  with_server(() => {
    (scene, gail) = (misfiled(), join("gail", :guest))
    before = scene.atlas.put(
      "/supplier/rooms/K",
      `{"listing":"X","name":"King","description":"Airy","details":{"capacity":2,"view":"sea"}}`,
    )

    moved = scene.move_to("Y")
    expect moved.status() == 200 and moved.body == scene.room().body
    for field in ["id", "code", "name", "description", "details", "room_type_id"] {
      expect moved.json_at(field) == before.json_at(field)
    }

    expect moved.int_at("listing_id") == scene.y and moved.int_at("hotel_id") == scene.y
    expect gail.get("/hotels/{scene.x}").int_at("room_types.size") == 0
    expect gail.get("/hotels/{scene.y}").int_at("room_types.size") == 1
  })
}

test "an offer goes with its code, and promises the new listing's name and address" {
  with_server(() => {
    (scene, gail) = (misfiled(), join("gail", :guest))
    offer = add_offer(scene.atlas, "K")
    before = gail.get("/hotels/{scene.x}/offers")
    _ = scene.move_to("Y")

    after = gail.get("/hotels/{scene.y}/offers")
    expect gail.get("/hotels/{scene.x}/offers").int_at("items.size") == 0
    expect after.int_at("items.0.id") == offer and after.int_at("items.0.nightly_price") == 12000
    expect after.text_at("items.0.promise.hotel_name") == "Ritz"
    expect after.text_at("items.0.promise.hotel_address") == "2 Hill Road"
    expect is_refused(reserve(gail, before), "promise_changed")
    expect reserve(gail, after).status() == 201
  })
}

test "the review queue is up to date for both hotels" {
  with_server(() => {
    scene = misfiled()
    _ = scene.add_listing(scene.x, "beacon", [plain_king])
    _ = scene.add_listing(scene.y, "compass", [plain_king, plain_garden_king])
    expect scene.queue() == queue_of(scene.x, 1)
    expect scene.move_to("Y").status() == 200 and scene.queue() == queue_of(scene.y, 2)
    expect scene.move_to("X").status() == 200 and scene.queue() == queue_of(scene.x, 1)
  })
}

test "a move merges no rooms, even if they're described alike and in full" {
  with_server(() => {
    scene = misfiled()
    _ = (send_room(scene.atlas, "K", king, "X"), scene.add_listing(scene.y, "compass", [king]))
    expect scene.move_to("Y").status() == 200 and scene.count_rooms(scene.y) == 2

    pairs = scene.editor.get("/hotels/{scene.y}/doubtful-pairs")
    expect pairs.int_at("items.size") == 1
    expect pairs.json_at("items.0.conflicts") == "[]" and pairs.json_at("items.0.missing") == "[]"
  })
}

test "a moved code is sent under its new listing, and moving it there again changes nothing" {
  with_server(() => {
    scene = misfiled()
    moved = scene.move_to("Y")
    expect put_room(scene.atlas, "K", plain_king, "Y").status() == 200
    expect is_refused(put_room(scene.atlas, "K", plain_king, "X"), "code_taken")

    hash = scene.sheet_hash(scene.y)
    again = scene.move_to("Y")
    expect again.status() == 200 and again.body == moved.body and scene.sheet_hash(scene.y) == hash
  })
}

test "a full listing refuses a move, until one of its codes is moved out" {
  set_time_limit(2m)
  with_server(() => {
    scene = misfiled()
    for n in 0..200 { _ = send_room(scene.atlas, "R{n}", plain_king, "Y") }
    expect is_refused(scene.move_to("Y"), "too_many_rooms")
    expect scene.room().int_at("listing_id") == scene.x
    expect move_room(scene.atlas, "R0", "Y").status() == 200

    expect move_room(scene.atlas, "R0", "X").status() == 200
    expect scene.move_to("Y").status() == 200
    expect is_refused(put_room(scene.atlas, "extra", plain_king, "Y"), "too_many_rooms")
  })
}

test "only a code's supplier can move it, and only to a listing of its own" {
  with_server(() => {
    (scene, beacon) = (misfiled(), join("beacon", :supplier))
    (before, _) = (scene.room().body, send_listing(beacon, "Savoy", "Z"))
    for other in [scene.editor, admin(), join("gail", :guest), join("mia", :manager)] {
      expect move_room(other, "K", "Y").status() == 403
    }

    expect move_room(beacon, "K", "Z").status() == 404 and scene.move_to("Z").status() == 404
    for body in [`{"listing":null}`, `{}`] {
      expect scene.atlas.post("/supplier/rooms/K/move", body).status() == 400
    }

    // Another supplier's codes may be spelled as these are.
    (own, _) = (send_listing(beacon, "Plaza", "Y"), send_room(beacon, "K", king, "Z"))
    expect move_room(beacon, "K", "Y").int_at("listing_id") == own
    expect scene.room().body == before
  })
}

test "the database refuses to move a code to another supplier, or away from its room type" {
  with_server(() => {
    scene = misfiled(king)
    _ = scene.add_listing(scene.x, "beacon", [king])
    expect_refusal("code_stays_with_its_supplier", "update room_code set listing_id = {scene.x}")
    expect_refusal(
      "room_type_is_in_one_hotel",
      "update room_code set listing_id = {scene.y} where code = 'K'",
    )
  })
}

// ## Reservations and reviews

data Shown is Json { rating: Int, room_type_id: Int? }

// Returns each review's rating and room type, the newest first.
fn Misfiled.reviews(self, hotel: Int, query: Str = "") -> List<(Int, Int?)> {
  listed = @editor.get("/hotels/{hotel}/reviews{query}").json_at("items")
  expect not listed.contains("null")
  json.decode<List<Shown>>(listed).map(one => (one.rating, one.room_type_id))
}

test "a reservation and its review stay with the promised hotel, wherever their code goes" {
  with_server(() => {
    (scene, gail) = (misfiled(), join("gail", :guest))
    (k, _) = (room_type_of(scene.atlas, "K"), send_room(scene.atlas, "L", plain_king, "X"))
    _ = (add_offer(scene.atlas, "K"), add_offer(scene.atlas, "L"))
    first = stay(gail, scene.atlas, "K")
    promise = gail.get("/reservations/{first}").json_at("promise")
    expect rate(gail, first, 1).status() == 204

    expect scene.move_to("Y").status() == 200
    expect scene.reviews(scene.x) == [(1, none)] and scene.reviews(scene.y) == []
    for hotel in [scene.x, scene.y] { expect scene.reviews(hotel, "?room_type_id={k}") == [] }
    kept = gail.get("/reservations/{first}")
    expect kept.int_at("hotel_id") == scene.x and not kept.contains("room_type_id")
    expect kept.json_at("promise") == promise
    expect scene.atlas.get("/supplier/reservations").json_at("items.0") == kept.body
    expect rate(gail, first, 2).status() == 204
    expect scene.reviews(scene.x) == [(2, none)]

    // Gail has reviewed X, and hasn't reviewed Y.
    (second, third) = (stay(gail, scene.atlas, "L"), stay(gail, scene.atlas, "K"))
    expect is_refused(rate(gail, second, 3), "already_reviewed")
    expect rate(gail, third, 4).status() == 204
    expect scene.reviews(scene.x) == [(2, none)] and scene.reviews(scene.y) == [(4, some(k))]

    expect scene.move_to("X").status() == 200
    expect scene.reviews(scene.x) == [(2, some(k))] and scene.reviews(scene.y) == [(4, none)]
    expect scene.reviews(scene.x, "?room_type_id={k}") == [(2, some(k))]

    expect merge(scene.editor, scene.x, scene.y).status() == 200
    expect scene.reviews(scene.x) == [(4, some(k)), (2, some(k))]
    for id in [first, second, third] {
      expect gail.get("/reservations/{id}").int_at("hotel_id") == scene.x
    }
  })
}

test "a room that has moved to a listing of the same name and address can still be reserved" {
  with_server(() => {
    (atlas, gail) = (join("atlas", :supplier), join("gail", :guest))
    (x, y) = (send_listing(atlas, "Miramar", "X"), send_listing(atlas, "Miramar", "Y"))
    (room, _) = (send_room(atlas, "K", king, "X"), add_offer(atlas, "K"))
    seen = gail.get("/hotels/{x}/offers")
    expect move_room(atlas, "K", "Y").status() == 200

    reserved = reserve(gail, seen, "2027-03-01")
    expect reserved.status() == 201
    expect reserved.int_at("hotel_id") == y and reserved.int_at("room_type_id") == room
    expect rate(gail, reserved.int_at("id"), 4).status() == 204
    expect ratings(gail, y) == [4] and ratings(gail, x) == []
  })
}

// ## Codes that share a room type

test "a code that goes to another hotel leaves its room type to the other codes" {
  with_server(() => {
    scene = misfiled(king)
    shared = scene.add_listing(scene.x, "beacon", [king])[0]
    expect room_type_of(scene.atlas, "K") == shared

    own = scene.move_to("Y").int_at("room_type_id")
    expect own != shared
    for (hotel, room, supplier) in [(scene.x, shared, "beacon"), (scene.y, own, "atlas")] {
      shown = scene.editor.get("/hotels/{hotel}/combined")
      expect shown.int_at("room_types.size") == 1 and shown.int_at("room_types.0.id") == room
      expect shown.int_at("room_types.0.sellers.size") == 1
      expect shown.text_at("room_types.0.sellers.0.supplier") == supplier
    }

    // Nobody has decided that the two differ.
    expect scene.move_to("X").int_at("room_type_id") == own
    expect scene.queue() == queue_of(scene.x, 1)
  })
}

test "a move within a hotel keeps the room type, and changes which rooms are sold separately" {
  with_server(() => {
    scene = misfiled()
    (room, _) = (room_type_of(scene.atlas, "K"), send_room(scene.atlas, "G", garden_king, "X"))
    other = scene.add_listing(scene.x, "beacon", [plain_king])[0]
    expect merge_rooms(scene.editor, room, other, [], false).status() == 200
    expect merge(scene.editor, scene.x, scene.y).int_at("doubtful_pairs") == 0

    moved = scene.move_to("Y")
    expect moved.int_at("listing_id") == scene.y and moved.int_at("hotel_id") == scene.x
    expect moved.int_at("room_type_id") == room and scene.queue() == queue_of(scene.x, 1)
  })
}

// ## Editors' decisions

test "a merge of hotels doesn't join rooms that were kept apart before a move" {
  with_server(() => {
    scene = misfiled(king)
    shared = scene.add_listing(scene.x, "beacon", [king])[0]
    own = split(scene.editor, shared, scene.room().int_at("id")).int_at("room_type_id")
    expect scene.move_to("Y").status() == 200

    (survivor, duplicate) = each((scene.x, scene.y), (scene.y, scene.x))
    report = merge(scene.editor, survivor, duplicate)
    expect report.json_at("merged_rooms") == "[]" and report.int_at("doubtful_pairs") == 0
    expect is_refused(merge_rooms(scene.editor, shared, own, [], false), "known_to_differ")
    expect merge_rooms(scene.editor, shared, own, [], true).status() == 200
  })
}

test "a code that's moved out and back is still kept apart, as are the codes that it left" {
  with_server(() => {
    scene = misfiled(king)
    shared = scene.add_listing(scene.x, "beacon", [king])[0]
    other = scene.add_listing(scene.x, "compass", [garden_king])[0]
    expect keep_apart(scene.editor, shared, other).status() == 204

    own = scene.move_to("Y").int_at("room_type_id")
    expect scene.queue() == "[]"
    expect scene.move_to("X").status() == 200 and scene.queue() == queue_of(scene.x, 1)
    for room in [shared, own] {
      expect is_refused(merge_rooms(scene.editor, room, other, [:view], false), "known_to_differ")
    }
  })
}

test "a code can leave its room type while a room that it's kept from is in another hotel" {
  with_server(() => {
    (scene, beacon) = (misfiled(garden_king), join("beacon", :supplier))
    listing = send_listing(beacon, "Miramar")
    _ = (send_room(beacon, "B", king), merge(scene.editor, scene.x, listing))
    shared = scene.add_listing(scene.x, "compass", [king])[0]
    expect keep_apart(scene.editor, shared, room_type_of(scene.atlas, "K")).status() == 204
    expect scene.move_to("Y").status() == 200

    own = send_room(beacon, "B", garden_king)
    expect own != shared and scene.move_to("X").status() == 200
    pairs = scene.editor.get("/hotels/{scene.x}/doubtful-pairs")
    expect pairs.int_at("items.size") == 1
    expect pairs.json_at("items.0.room_types") == "[{shared},{own}]"
  })
}

// ## Review sheets

test "an answer is refused if a move within the hotel has made a pair that its sheet didn't count" {
  with_server(() => {
    scene = misfiled()
    _ = (send_room(scene.atlas, "K2", plain_king, "X"), merge(scene.editor, scene.x, scene.y))
    hash = scene.sheet_hash(scene.x)
    expect scene.queue() == "[]" and scene.move_to("Y").status() == 200

    stale = answer(scene.editor, scene.x, hash, [], keep_rest_apart: true)
    expect is_refused(stale, "sheet_changed") and scene.queue() == queue_of(scene.x, 1)
    expect scene.move_to("X").status() == 200 and scene.sheet_hash(scene.x) == hash
  })
}

// ## Limits, races and failures

// Atlas's listings H1 to H3 are hotels of their own. The first has the code K1, and the second K2.
// The third has a place for one more. Each listing's codes are one room type, to keep recounts
// short.
const nearly_full_listing: Sql = `
  insert into account (name, role) values ('atlas', 'supplier');
  insert into listing (supplier_id, code, name, address)
  select 2, 'H' || n, 'Miramar', 'Porto' from generate_series(1, 3) n;
  insert into room_type (merged_into) values (null), (null), (null);
  insert into room_code (supplier_id, code, listing_id, room_type_id, name, description, details)
  select 2, 'K' || n, least(n, 3), least(n, 3), 'King', '', '{"accessibility":{}}'
  from generate_series(1, 2 + 199) n
  `

// These join the third hotel, and leave it a place for one more too. H13 has no codes.
const nearly_full_hotel: Sql = `
  insert into listing (supplier_id, code, name, address, merged_into)
  select 2, 'H' || n, 'Miramar', 'Porto', 3 from generate_series(4, 13) n;
  insert into room_type (merged_into) select null from generate_series(4, 12);
  insert into room_code (supplier_id, code, listing_id, room_type_id, name, description, details)
  select 2, n || '-' || i, n, n, 'King', '', '{"accessibility":{}}'
  from generate_series(4, 12) n, generate_series(1, 200) i
  `

// The rows go in before there's any rule that would be checked for each of them.
fn with_rows(rows: [Sql], scene: fn(TestClient)) {
  with_upgraded_server(:before_any_rules, rows, () => scene(sign_in("atlas", 2)))
}

fn count_codes(hotel: Int) -> Text? {
  test_db.rows("""
    select count(*) from room_code join listing on listing.id = listing_id where hotel_id = {hotel}
    """)[0][0]
}

fn expect_one_winner(replies: [Reply]) {
  expect replies.count(reply => reply.status() == 200) == 1
  expect replies.count(reply => is_refused(reply, "too_many_rooms")) == 1
}

test "a full hotel refuses a code from another, but its own can still be moved" {
  with_rows([nearly_full_listing, nearly_full_hotel], atlas => {
    expect move_room(atlas, "K1", "H13").status() == 200 and count_codes(3) == some("2000")

    // K2 is given a room type that it shares, so its refused move has a split to undo.
    expect move_room(atlas, "K3", "H2").status() == 200
    shared = room_type_of(atlas, "K2")
    expect merge_rooms(admin(), shared, room_type_of(atlas, "K3"), [], true).status() == 200
    expect put_room(atlas, "extra", king, "H13").status() == 200
    before = atlas.get("/supplier/rooms/K2").body
    expect is_refused(move_room(atlas, "K2", "H13"), "too_many_rooms")
    expect atlas.get("/supplier/rooms/K2").body == before

    expect move_room(atlas, "K4", "H13").status() == 200 and count_codes(3) == some("2000")
  })
}

test "a listing's last place goes to a move or its rival, and not to both" (seed: sim.Seed) {
  set_time_limit(5m)
  with_rows([nearly_full_listing], atlas => {
    expect_one_winner(
      race(
        seed,
        () => move_room(atlas, "K1", "H3"),
        () => {
          if seed / 2 % 2 == 0 {
            move_room(atlas, "K2", "H3")
          } else {
            put_room(atlas, "new", king, "H3")
          }
        },
      )
    )
    expect count_codes(3) == some("200")
  })
}

test "a hotel's last place goes to a move or its rival, and not to both" (seed: sim.Seed) {
  set_time_limit(5m)
  with_rows([nearly_full_listing, nearly_full_hotel], atlas => {
    expect_one_winner(
      race(
        seed,
        () => move_room(atlas, "K1", "H3"),
        () => match seed % 3 {
          0 => move_room(atlas, "K2", "H13")
          1 => put_room(atlas, "new", king, "H13")
          else => merge(admin(), 3, 2)
        },
      )
    )
    expect count_codes(3) == some("2000")
  })
}

test "whatever fails, a move takes effect in full or not at all" {
  set_time_limit(5m)
  with_server(() => {
    scene = misfiled(king)
    shared = scene.add_listing(scene.x, "beacon", [king])[0]
    other = scene.add_listing(scene.x, "compass", [garden_king])[0]
    _ = (keep_apart(scene.editor, shared, other), scene.add_listing(scene.y, "dune", [king]))

    reply = simulate(() => scene.move_to("Y"))
    [state] = test_db.rows("""
      select (select listing_id from room_code where code = 'K'),
        (select count(distinct room_type_id) from room_code),
        (select count(*) from decision_listing), (select count(*) from review_queue)
      """)
      else panic("that's one row")

    is_done = state == [some("{scene.y}"), some("4"), some("2"), some("1")]
    is_undone = state == [some("{scene.x}"), some("3"), some("1"), some("0")]
    expect is_done or (is_undone and reply.end is not :status(200))
  })
}
