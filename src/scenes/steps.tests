// Steps for the tests that run the real server beside an empty database. Their clock starts on
// 2027-03-01.
import error
import json { Json }
import sim
import sql
import tasks
import server/db { Schema }
import server/scenarios { Reply, TestClient, as_user }
import server/test_db
import ../access { Role }
import ../database
import ../details { Detail, Details }
import ../main
import ../suggestions { Suggestion }

const admin_token: Str = "the-admin-token-for-tests"

pub fn with_server(scene: fn()) {
  test_db.run(main.main, database.Migrations.steps, settings: ["ADMIN_TOKEN={admin_token}"], scene)
}

pub type OldTables =
  | before_any_rules
  | before_random_reservation_ids
  | before_decisions_named_codes
  | before_promised_listings

// Returns how many of the migrations had run by then.
fn OldTables.step_count(self) -> Int {
  match self {
    :before_any_rules => find_migration("create table room_code (") + 1
    :before_random_reservation_ids => find_migration("reservation add column created_at")
    :before_decisions_named_codes => find_migration("create table decision (")
    :before_promised_listings => find_migration("reservation add column listing_id")
  }
}

// A step's name can't be read, so it's found by some of its text.
fn find_migration(text: Str) -> Int {
  database.Migrations.steps.find_where(step => step.statement().with_placeholders().contains(text))
    else panic("no migration has that text")
}

// Puts rows in the old tables, and then starts the server, which runs the rest of the migrations.
pub fn with_upgraded_server(tables: OldTables, inserts: [Sql], scene: fn()) {
  steps = database.Migrations.steps[..tables.step_count()]
  test_db.run(main.main, steps, settings: ["ADMIN_TOKEN={admin_token}"], inserts: inserts, scene)
}

// Whether the reply is a 409 with that code.
pub fn is_refused(reply: Reply, code: Str) -> Bool {
  reply.status() == 409 and reply.text_at("code") == code
}

pub fn with_token(name: Str, token: Str) -> TestClient {
  as_user(name).with_header("authorization", "Bearer {token}")
}

pub fn admin() -> TestClient { with_token("admin", admin_token) }

pub fn add_account(name: Str, role: Role) -> Int {
  admin().post("/accounts", json.object().put("name", name).put("role", role).finish()).int_at("id")
}

pub fn sign_in(name: Str, id: Int) -> TestClient {
  with_token(name, admin().post("/accounts/{id}/token", "").text_at("token"))
}

pub fn join(name: Str, role: Role) -> TestClient { sign_in(name, add_account(name, role)) }

// Returns the id of the listing's hotel.
pub fn send_listing(supplier: TestClient, name: Str, code: Str = "H") -> Int {
  body = json.object().put("name", name).put("address", "1 Quay Street, Porto").finish()
  supplier.put("/supplier/listings/{code}", body).int_at("hotel_id")
}

// The room is named after its supplier and its code.
pub fn put_room(supplier: TestClient, code: Str, described: Details, listing: Str = "H") -> Reply {
  put_named_room(supplier, code, "{supplier.name} {code}", described, listing)
}

pub fn put_named_room(
  supplier: TestClient,
  code: Str,
  name: Str,
  described: Details,
  listing: Str = "H",
) -> Reply {
  body = json.object().put("listing", listing).put("name", name).put("details", described)
  supplier.put("/supplier/rooms/{code}", body.finish())
}

// Returns the id of the code's room type.
pub fn send_room(supplier: TestClient, code: Str, described: Details, listing: Str = "H") -> Int {
  put_room(supplier, code, described, listing).int_at("room_type_id")
}

pub fn move_room(supplier: TestClient, code: Str, listing: Str) -> Reply {
  supplier.post("/supplier/rooms/{code}/move", json.object().put("listing", listing).finish())
}

pub fn room_type_of(supplier: TestClient, code: Str) -> Int {
  supplier.get("/supplier/rooms/{code}").int_at("room_type_id")
}

pub const march_offer: Str =
  `{"nightly_price":12000,"currency":"EUR","first_night":"2027-03-01","last_night":"2027-03-31"}`

pub fn add_offer(supplier: TestClient, code: Str) -> Int {
  supplier.post("/supplier/rooms/{code}/offers", march_offer).int_at("id")
}

// Reserves the first of a page of offers, until March 12.
pub fn reserve(guest: TestClient, offers: Reply, check_in: Str = "2027-03-10") -> Reply {
  reserve_offer(
    guest,
    offers.int_at("items.0.id"),
    offers.text_at("items.0.promise_hash"),
    check_in,
  )
}

pub fn reserve_offer(guest: TestClient, offer_id: Int, promise_hash: Str, check_in: Str) -> Reply {
  body = json.object()
    .put("offer_id", offer_id)
    .put("promise_hash", promise_hash)
    .put("check_in", check_in)
    .put("check_out", "2027-03-12")
  guest.post("/reservations", body.finish())
}

// Reserves the first offer of a supplier's code, and returns the reservation's id. By default the
// stay begins today, so it can be reviewed.
pub fn stay(
  guest: TestClient,
  supplier: TestClient,
  code: Str,
  check_in: Str = "2027-03-01",
) -> Int {
  room = supplier.get("/supplier/rooms/{code}")
  page =
    guest.get("/hotels/{room.int_at("hotel_id")}/offers?room_type_id={room.int_at("room_type_id")}")
  offers = json.decode<List<ListedOffer>>(page.json_at("items"))
  offer = offers.first_where(one => one.room_code_id == room.int_at("id"))
    else panic("that code has no offer in its hotel")
  reserve_offer(guest, offer.id, offer.promise_hash, check_in).int_at("id")
}

data ListedOffer is Json { id: Int, room_code_id: Int, promise_hash: Text }

pub fn rate(guest: TestClient, reservation: Int, rating: Int) -> Reply {
  guest.put("/reservations/{reservation}/review", json.object().put("rating", rating).finish())
}

// Returns the ratings in a hotel's reviews, the lowest first.
pub fn ratings(reader: TestClient, hotel: Int) -> List<Int> {
  listed = reader.get("/hotels/{hotel}/reviews")
  List.filled_by(listed.int_at("items.size"), i => listed.int_at("items.{i}.rating")).sorted()
}

// One hotel that two suppliers have each listed, with no rooms yet.
pub data Duplicates {
  atlas: TestClient,
  beacon: TestClient,
  editor: TestClient,
  survivor: Int,
  duplicate: Int,
}

pub fn duplicates() -> Duplicates {
  (atlas, beacon) = (join("atlas", :supplier), join("beacon", :supplier))
  survivor = send_listing(atlas, "Hotel Miramar")
  duplicate = send_listing(beacon, "Miramar Resort")
  Duplicates { atlas, beacon, editor: join("eve", :editor), survivor, duplicate }
}

pub fn Duplicates.merge(self) -> Reply { merge(@editor, @survivor, @duplicate) }

// Returns another supplier, whose listing has been merged into the survivor.
pub fn Duplicates.add_supplier(self, name: Str) -> TestClient {
  supplier = join(name, :supplier)
  expect merge(@editor, @survivor, send_listing(supplier, "Miramar")).status() == 200
  supplier
}

pub fn Duplicates.merge_rooms(
  self,
  survivor: Int,
  duplicate: Int,
  accept: List<Detail> = [],
  overrule: Bool = false,
) -> Reply {
  merge_rooms(@editor, survivor, duplicate, accept, overrule)
}

pub fn Duplicates.keep_apart(self, a: Int, b: Int) -> Reply { keep_apart(@editor, a, b) }

pub fn Duplicates.sheet(self) -> Reply { @editor.get("/hotels/{@survivor}/review-sheet") }
pub fn Duplicates.sheet_hash(self) -> Text { @sheet().text_at("sheet_hash") }

// Answers the sheet as it is now.
pub fn Duplicates.answer(self, groups: List<Group>, keep_rest_apart: Bool = false) -> Reply {
  answer(@editor, @survivor, @sheet_hash(), groups, keep_rest_apart)
}

// Returns the survivor's doubtful pairs, and expects the review queue to count the same.
pub fn Duplicates.doubts(self) -> List<(Int, Int)> {
  listed = @editor.get("/hotels/{@survivor}/doubtful-pairs")
  count = listed.int_at("items.size")
  entry = json.object().put("hotel_id", @survivor).put("doubtful_pairs", count).finish()
  expect @editor.get("/review-queue").json_at("items") == if count > 0 { "[{entry}]" } else { "[]" }

  List.filled_by(count, i => {
    (listed.int_at("items.{i}.room_types.0"), listed.int_at("items.{i}.room_types.1"))
  })
}

// A hotel whose rooms are as the suppliers in `feeds` sent them, before their listings were merged
// into the first one's. `rooms` has the id that each was given.
pub data Fed { two: Duplicates, suppliers: List<TestClient>, rooms: List<List<Int>> }

pub fn feed_named(feeds: [List<(Text, Details)>]) -> Fed {
  two = duplicates()
  var suppliers = [copy two.atlas, copy two.beacon].list(), hotels = [two.duplicate].list()
  for n in 2..feeds.size {
    suppliers.push(join("supplier {n}", :supplier))
    hotels.push(send_listing(suppliers[n], "Miramar"))
  }

  rooms = List.filled_by(feeds.size, n => List.filled_by(feeds[n].size, i => {
    put_named_room(suppliers[n], "R{i}", feeds[n][i].0, feeds[n][i].1).int_at("room_type_id")
  }))

  for hotel in hotels {
    expect merge(two.editor, two.survivor, hotel).status() == 200
  }

  Fed { two, suppliers, rooms }
}

pub fn feed(feeds: [List<Details>]) -> Fed {
  feed_named(feeds.map(rooms => rooms.map(described => (copy "Room", described))))
}

// Returns the ids in each of the sheet's suggestions.
pub fn Duplicates.suggested(self) -> List<List<Int>> {
  json.decode<List<Suggestion>>(@sheet().json_at("suggestions")).map(one => one.room_types)
}

pub fn merge(editor: TestClient, survivor: Int, duplicate: Int) -> Reply {
  editor.post("/hotels/{survivor}/merge", json.object().put("duplicate", duplicate).finish())
}

pub fn merge_rooms(
  editor: TestClient,
  survivor: Int,
  duplicate: Int,
  accept: List<Detail>,
  overrule: Bool,
) -> Reply {
  body = json.object().put("duplicate", duplicate).put("accept", accept).put("overrule", overrule)
  editor.post("/room-types/{survivor}/merge", body.finish())
}

pub data Group is Json { room_types: List<Int>, accept: List<Detail> = [], overrule: Bool = false }

pub fn answer(
  editor: TestClient,
  hotel: Int,
  sheet_hash: Str,
  groups: List<Group>,
  keep_rest_apart: Bool = false,
) -> Reply {
  body = json.object()
    .put("sheet_hash", sheet_hash)
    .put("groups", groups)
    .put("keep_rest_apart", keep_rest_apart)
  editor.post("/hotels/{hotel}/decisions", body.finish())
}

pub fn keep_apart(editor: TestClient, a: Int, b: Int) -> Reply {
  editor.post("/room-types/{a}/keep-apart", json.object().put("other", b).finish())
}

pub fn split(editor: TestClient, room: Int, room_code_id: Int) -> Reply {
  editor.post("/room-types/{room}/split", json.object().put("room_code_id", room_code_id).finish())
}

// Sends two requests at once. A simulation this long tries few orders, so each seed also gives one
// of them another head start, from none up to about the time that a merge takes.
pub fn race(
  seed: sim.Seed,
  first: concurrent fn() -> Reply,
  second: concurrent fn() -> Reply,
) -> List<Reply> {
  simulate(only: [], () => tasks.map_index(2, i => {
    if i == seed % 2 { sim.sleep(1500us * (seed / 2)) }
    if i == 0 { first() } else { second() }
  }))
}

// Sends a statement that no route would, and expects the database to refuse it by the named rule.
pub fn expect_refusal(rule: Str, statement: sql.Statement) {
  with db.Pool = db.new_pool(), db.Db = test_db.of_scene() {
    expect db.transaction(tx => tx.execute(statement)) fails e and broken_rule(e) == rule
  }
}

fn broken_rule(refusal: error.Error) -> Text {
  if refusal.cause is :duplicate(name) { name } else { refusal.log_tag() }
}
