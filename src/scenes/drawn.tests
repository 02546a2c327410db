// Sends drawn steps to the server and to the plain model, and expects both to answer alike.
import json { Json }
import random { Rng }
import sim
import tasks
import server/scenarios { Reply, TestClient }
import server/test_db
import ../details { Detail }
import ./model {
  Answer, Catalog, Doubt, Hotel, Listing, Model, QueueEntry, ReadSheet, Room, Said, ShownOffer,
  ShownReservation, ShownReview, Step, Suggestion, guest_count, supplier_count,
}
import ./steps {
  Group, answer, join, merge, merge_rooms, move_room, keep_apart, put_named_room, reserve_offer,
  send_listing, split, with_server,
}

with scenarios

// ## Drawing steps

// Most rooms are sent with one of the `usual` descriptions, so that they often match or tie.
data Drawer { rng: Rng, usual: List<Said>, names: List<Text> = ["Room"] }

fn Drawer.new(seed: sim.Seed) -> Drawer {
  var drawer = Drawer { rng: random.new(seed), usual: [] }
  var full = [Answer.first; 8]
  for edit answer in full { answer = drawer.one_of([Answer.first, :second]) }

  (near, far) = (drawer.varied(full), drawer.varied(drawer.varied(full)))
  drawer.usual = [full, full, near, far]
  drawer
}

fn Drawer.one_of<T: Copy + Owned>(edit self, items: [T]) -> T { items[@rng.below(items.size)] }
fn Drawer.one_in(edit self, n: Int) -> Bool { @rng.below(n) == 0 }

// Gives another answer for one detail.
fn Drawer.varied(edit self, take said: Said) -> Said {
  at = Int(@one_of(Detail.all))
  said[at] = @one_of(Answer.all.filter(answer => answer != said[at]))
  said
}

fn Drawer.feed(edit self, model: Model) -> Step {
  listing = @one_of(model.listings)
  code = "{listing.code}-{@rng.below(3)}"
  :send_room(listing.id, code, @one_of(@names), @one_of(@usual))
}

// Usually names each listing's hotel, but sometimes the listing, which may have been merged away.
fn Drawer.hotel_merge(edit self, model: Model) -> Step {
  survivor = @one_of(model.listings)
  duplicate = @one_of(model.listings.filter(other => other != survivor))
  if @one_in(4) { return :merge_hotels(survivor.id, duplicate.id) }
  :merge_hotels(survivor.hotel, duplicate.hotel)
}

// Usually a room in the same hotel, but it may be in another, or have been merged away.
fn Drawer.other_room(edit self, model: Model, code: model.Code) -> Int {
  nearby = model.rooms_in(model.listing(code.listing).hotel).filter(room => room != code.room)
  if nearby.is_empty() or @one_in(6) {
    @one_of(model.codes.map(other => other.room) + model.survivors.keys())
  } else {
    @one_of(nearby)
  }
}

// The step is about a code that has been sent.
fn Drawer.room_step(edit self, model: Model) -> Step {
  shared = model.codes.filter(code => model.codes.count(other => other.room == code.room) > 1)
  code = if shared.is_empty() or @one_in(2) { @one_of(model.codes) } else { @one_of(shared) }
  other = @other_room(model, code)
  match @rng.below(8) {
    0..=2 => :send_room(code.listing, code.code, code.name, @varied(code.said))
    3..=5 => {
      accept = model.conflicts(code.room, other).filter(_ => not @one_in(5))
      :merge_rooms(code.room, other, accept, @one_in(2))
    }
    6 => :keep_apart(code.room, other)
    else => :split(if @one_in(5) { other } else { code.room }, code.id)
  }
}

// A guest reserves from the offers that were last read, which may have changed since.
fn Drawer.sale_step(edit self, model: Model, read: [ReadOffer]) -> Step {
  guest = @rng.below(guest_count)
  match @rng.below(10) {
    0..=3 if not read.is_empty() => {
      ReadOffer { offer, promise_hash } = @one_of(read)
      :reserve(guest, offer, promise_hash)
    }
    4..=6 if not model.reservations.is_empty() => {
      reserved = @one_of(model.reservations)
      :review(if @one_in(4) { guest } else { reserved.guest }, reserved.id, 1 + @rng.below(5))
    }
    7 if not model.offers.is_empty() => :withdraw(@one_of(model.offers).id)
    8 => :rename(@one_of(model.listings).id, @one_of(["Miramar", "Ritz"]))
    else => @new_offer(model)
  }
}

fn Drawer.new_offer(edit self, model: Model) -> Step {
  :add_offer(@one_of(model.codes).id, @rng.below(1000))
}

// ## Taking them

data ReadOffer { offer: ShownOffer, promise_hash: Text }

data Scene {
  editor: TestClient,
  suppliers: List<TestClient>,
  guests: List<TestClient>,
  model: Model,
  rival_models: List<Model> = [],
}

// The suppliers take turns, so with four listings the first has listed the hotel twice.
fn Scene.new(listing_count: Size = 4) -> Scene {
  suppliers = List.filled_by(supplier_count, n => join("supplier {n}", :supplier))
  listings = List.filled_by(listing_count, n => {
    supplier = n % supplier_count
    id = send_listing(suppliers[supplier], "Miramar", "H{n}")
    Listing { id, supplier, code: "H{n}", name: "Miramar", hotel: id }
  })

  guests = List.filled_by(guest_count, n => join("guest {n}", :guest))
  Scene { editor: join("eve", :editor), suppliers, guests, model: Model { listings } }
}

fn Scene.send(self, step: Step) -> Reply {
  match step {
    :send_room(id, code, name, said) => {
      listing = @model.listing(id)
      put_named_room(@suppliers[listing.supplier], code, name, model.as_details(said), listing.code)
    }
    :move_room(code_id, listing) => move_room(
      @suppliers[@model.seller_of(code_id)],
      @model.code(code_id).code,
      @model.listing(listing).code,
    )
    :merge_hotels(survivor, duplicate) => merge(@editor, survivor, duplicate)
    :merge_rooms(a, b, accept, overrule) => merge_rooms(@editor, a, b, accept, overrule)
    :keep_apart(a, b) => keep_apart(@editor, a, b)
    :split(room, code_id) => split(@editor, room, code_id)
    :answer(seen, groups, keep_rest_apart) => {
      answer(@editor, seen.listing, seen.hash, groups, keep_rest_apart)
    }
    :rename(id, name) => {
      listing = @model.listing(id)
      body = json.object().put("name", name).put("address", "1 Quay Street, Porto")
      @suppliers[listing.supplier].put("/supplier/listings/{listing.code}", body.finish())
    }
    :add_offer(code_id, price) => @suppliers[@model.seller_of(code_id)].post(
      "/supplier/rooms/{@model.code(code_id).code}/offers",
      steps.march_offer.replace("12000", "{price}"),
    )
    :withdraw(id) => {
      @suppliers[@model.seller_of(@model.offer(id).code_id)].delete("/supplier/offers/{id}")
    }
    :reserve(guest, seen, hash) => reserve_offer(@guests[guest], seen.id, hash, "2027-03-01")
    :review(guest, id, rating) => {
      body = json.object().put("rating", rating).put("text", "{id}")
      @guests[guest].put("/reservations/{id}/review", body.finish())
    }
  }
}

fn Scene.take_step(edit self, step: Step) {
  reply = @send(step)
  expect @model.follow(step, reply)
  expect list<QueueEntry>(@editor, "/review-queue") == @model.queue()
}

fn list<T: Json + Owned>(client: TestClient, path: Str, field: Str = "items") -> List<T> {
  json.decode<List<T>>(client.get(path).json_at(field))
}

data Listed is Json { id: Int }

fn Scene.read_offers(self) -> List<ReadOffer> {
  @model.hotel_ids().flat_map(id => {
    page = @guests[0].get("/hotels/{id}/offers")
    List.filled_by(page.int_at("items.size"), i => ReadOffer {
      offer: json.decode<ShownOffer>(page.json_at("items.{i}")),
      promise_hash: page.text_at("items.{i}.promise_hash"),
    })
  })
}

fn read_reviews(client: TestClient, path: Str) -> List<ShownReview> {
  list<ShownReview>(client, path).sorted_by(review => review.text[..])
}

fn read_reservations(client: TestClient, path: Str) -> List<ShownReservation> {
  list<ShownReservation>(client, path).sorted_by(one => one.id)
}

fn Scene.read_hotel(self, id: Int) -> Hotel {
  Hotel {
    id,
    rooms: list<Room>(@editor, "/hotels/{id}/combined", "room_types"),
    doubts: list<Doubt>(@editor, "/hotels/{id}/doubtful-pairs"),
    offers: list<ShownOffer>(@guests[0], "/hotels/{id}/offers"),
    reviews: read_reviews(@guests[0], "/hotels/{id}/reviews"),
  }
}

fn Scene.read_catalog(self) -> Catalog {
  Catalog {
    hotels: list<Listed>(@editor, "/hotels").map(hotel => @read_hotel(hotel.id)),
    queue: list<QueueEntry>(@editor, "/review-queue"),
    reserved: @guests.map(guest => read_reservations(guest, "/reservations")),
    sold: @suppliers.map(supplier => read_reservations(supplier, "/supplier/reservations")),
  }
}

// However often its room type has been merged, an old id finds the survivor's offers and reviews.
fn Scene.expect_old_ids_to_work(self) {
  for merged, room in @model.survivors {
    hotel = @model.hotel_of(room)
    newest =
      @model.listings.last_where(one => one.hotel == hotel) else panic("a hotel has listings")
    (path, filter) = ("/hotels/{newest.id}", "room_type_id={merged}")
    expect list<ShownOffer>(@guests[0], "{path}/offers?{filter}") == @model.offers_in([room])
    reviews = @model.reviews_in(hotel).filter(review => review.room_type_id == some(room))
    expect read_reviews(@guests[0], "{path}/reviews?{filter}") == reviews
  }
}

test "the server answers drawn steps as the model does" (seed: sim.Seed) {
  set_time_limit(5m)
  with_server(() => {
    var scene = Scene.new(), drawer = Drawer(seed)
    for round in 0..4 {
      for _ in 0..(if round == 0 { 10 } else { 4 }) { scene.take_step(drawer.feed(scene.model)) }
      for _ in 0..2 { scene.take_step(drawer.new_offer(scene.model)) }
      read = scene.read_offers()

      scene.take_step(drawer.hotel_merge(scene.model))
      for _ in 0..6 {
        scene.take_step(drawer.room_step(scene.model))
        scene.take_step(drawer.sale_step(scene.model, read))
      }

      expect scene.read_catalog() == scene.model.catalog()
    }

    scene.expect_old_ids_to_work()
  })
}

// ## Merges of hotels

fn Scene.listed_hotels(self) -> List<Int> { list<Listed>(@editor, "/hotels").map(one => one.id) }

test "whichever ids an editor sends, only the hotels that they named are merged" (seed: sim.Seed) {
  set_time_limit(2m)
  with_server(() => {
    var drawer = Drawer(seed)
    scene = Scene.new()
    ids = scene.listed_hotels()
    for _ in 0..10 {
      (survivor, duplicate) = (drawer.one_of(ids), drawer.one_of(ids))
      before = scene.listed_hotels()
      if merge(scene.editor, survivor, duplicate).status() == 200 {
        expect scene.listed_hotels() == before.filter(id => id != duplicate)
        expect scene.editor.get("/hotels/{duplicate}").int_at("id") == survivor
      } else {
        expect scene.listed_hotels() == before
      }
    }
  })
}

// ## Editors' decisions

// One hotel, with a code from each listing. They differ in view at most, so only a decision can
// keep a pair of them out of review.
fn Scene.with_lookalikes() -> Scene {
  var scene = Scene.new()
  for listing in copy scene.model.listings {
    scene.take_step(:send_room(listing.id, listing.code, "Room", [Answer.first; 8]))
    scene.take_step(:merge_hotels(scene.model.listings[0].id, listing.id))
  }

  scene
}

fn Drawer.regrouping(edit self, model: Model) -> Step {
  code = @one_of(model.codes)
  other = @one_of(model.codes.filter(one => one != code)).room
  if other != code.room {
    if @one_in(4) { return :keep_apart(code.room, other) }
    return :merge_rooms(code.room, other, [:view], @one_in(3))
  }

  if @one_in(2) { return :split(code.room, code.id) }
  var said = copy code.said
  said[Int(Detail.view)] = if said[Int(Detail.view)] == :first { :second } else { :first }
  :send_room(code.listing, code.code, code.name, said)
}

// `pairs` are the codes that an editor was looking at when they said that two rooms differ, less
// any that an overrule has brought together. `untouched` also leaves out codes that were split off.
data Ruling { pairs: List<(Int, Int)>, untouched: List<(Int, Int)>, may_be_overruled: Bool = false }

fn ruling_on(model: Model, a: Int, b: Int) -> Ruling {
  Ruling { pairs: model.code_pairs(a, b), untouched: model.code_pairs(a, b) }
}

// The room types that a pair of codes is in now, the lower first.
fn rooms_now(model: Model, pair: (Int, Int)) -> [Int; 2] {
  (a, b) = model.rooms_of(pair)
  [min(a, b), max(a, b)]
}

fn Ruling.rooms(self, model: Model) -> List<[Int; 2]> { @pairs.map(pair => rooms_now(model, pair)) }

// An editor has overruled whatever stood between the codes that are now in `room`.
fn Ruling.overrule(edit self, model: Model, room: Int) {
  if @rooms(model).has([room, room]) { @may_be_overruled = true }
  @pairs.retain(pair => model.rooms_of(pair) != (room, room))
  @untouched.retain(pair => model.rooms_of(pair) != (room, room))
}

test "however rooms are regrouped, no decision is lost and none is made up" (seed: sim.Seed) {
  set_time_limit(5m)
  with_server(() => {
    var scene = Scene.with_lookalikes(), drawer = Drawer(seed), rulings = List<Ruling>()
    hotel = scene.model.listings[0].id
    for _ in 0..25 {
      step = drawer.regrouping(scene.model)
      scene.take_step(step)
      match step {
        :keep_apart(a, b) => rulings.push(ruling_on(scene.model, a, b))
        :split(a, code_id) => {
          for edit ruling in rulings {
            ruling.untouched.retain(((ours, theirs)) => ours != code_id and theirs != code_id)
          }

          rulings.push(ruling_on(scene.model, a, scene.model.code(code_id).room))
        }
        :merge_rooms(a, _, _, true) => for edit ruling in rulings {
          ruling.overrule(scene.model, a)
        }
        else => {}
      }

      rooms = scene.model.rooms_in(hotel)
      asked = list<Doubt>(scene.editor, "/hotels/{hotel}/doubtful-pairs").map(one => one.room_types)
      pairs = rooms.flat_map(a => rooms.filter(b => a < b).map(b => [a, b]))
      hidden = pairs.filter(pair => not asked.has(pair))

      for pair in hidden {
        expect rulings.any(ruling => ruling.rooms(scene.model).has(pair))
      }

      for ruling in rulings.filter(one => not one.may_be_overruled) {
        expect ruling.rooms(scene.model).any(pair => hidden.has(pair))
      }

      // Only an editor can end any part of a decision.
      for pair in rulings.flat_map(ruling => ruling.untouched) {
        expect hidden.has(rooms_now(scene.model, pair))
      }
    }
  })
}

// Counts the rows in each of the app's tables, apart from those that a room has for itself.
fn count_other_rows() -> Int {
  total = test_db.rows("""
    select sum((xpath('//count/text()',
      query_to_xml('select count(*) from ' || tablename, false, false, '')))[1]::text::int)
    from pg_tables where schemaname = current_schema()
      and tablename !~ '^st_' and tablename not in ('room_type', 'review_queue')
    """)[0][0]
  total?.to_int() else panic("a sum of counts is a number")
}

// Whatever such steps left behind would pile up, and slow each later request about the hotel.
test "codes that leave their room type and are merged back leave no rows behind" (seed: sim.Seed) {
  set_time_limit(5m)
  with_server(() => {
    var scene = Scene.with_lookalikes(), drawer = Drawer(seed)
    for _ in 0..12 {
      scene.take_step(drawer.regrouping(scene.model))
      code = drawer.one_of(scene.model.codes)
      before = count_other_rows()
      scene.take_step(:send_room(code.listing, code.code, code.name, [Answer.second; 8]))
      scene.take_step(:send_room(code.listing, code.code, code.name, code.said))
      scene.take_step(:merge_rooms(code.room, scene.model.code(code.id).room, [:view], false))
      expect count_other_rows() <= before
    }
  })
}

// ## Changed descriptions

// Drawn over all eight details, a code would seldom change the one that the others are silent on.
test "as suppliers state, change and drop one detail, codes move as in the model" (seed: sim.Seed) {
  set_time_limit(5m)
  with_server(() => {
    var scene = Scene.with_lookalikes(), drawer = Drawer(seed)
    detail = Detail.all[seed % Detail.all.size]
    for _ in 0..24 {
      code = drawer.one_of(scene.model.codes)
      if scene.model.code_ids(code.room).size == 1 {
        other = drawer.one_of(scene.model.codes.filter(one => one != code))
        scene.take_step(:merge_rooms(other.room, code.room, [detail], true))
      } else {
        var said = copy code.said
        said[Int(detail)] = drawer.one_of(Answer.all.filter(answer => answer != said[Int(detail)]))
        scene.take_step(:send_room(code.listing, code.code, code.name, said))
      }
    }
  })
}

// ## Steps at once

fn Scene.send_at_once(self, steps: [Step], edit drawer: Drawer) -> List<(Step, Reply)> {
  delays = steps.map(_ => 1ms * drawer.rng.below(40))
  tasks.map_index(steps.size, i => {
    sim.sleep(delays[i])
    (copy steps[i], @send(steps[i]))
  })
}

// Takes the steps in the model, in each order that explains their replies and what's now shown.
fn explanations(model: Model, calls: [(Step, Reply)], shown: Catalog) -> List<Model> {
  if calls.is_empty() {
    return if model.catalog() == shown { [copy model] } else { [] }
  }

  var found = List<Model>()
  for at, (step, reply) in calls {
    var next = copy model
    if next.follow(step, reply) {
      found.append(explanations(next, calls[..at] + calls[at + 1..], shown))
    }
  }

  found
}

// Two orders can show the same and yet leave different codes in a decision, as when a room is
// merged and split at once. Only a later step tells them apart, so both are kept until then.
fn Scene.explain(edit self, calls: [(Step, Reply)], shown: Catalog) {
  var possible = List<Model>()
  for earlier in [copy @model] + @rival_models {
    for model in explanations(earlier, calls, shown) { possible.push_unique(model) }
  }

  @model = possible.first() else panic("no order of these steps explains the server's replies")
  @rival_models = possible.split_off(1)
}

test "drawn steps that are sent at once act as if they came in some order" (seed: sim.Seed) {
  set_time_limit(5m)
  with_server(() => {
    var scene = Scene.new(), drawer = Drawer(seed)
    for _ in 0..8 { scene.take_step(drawer.feed(scene.model)) }
    for _ in 0..2 { scene.take_step(drawer.new_offer(scene.model)) }
    for _ in 0..2 { scene.take_step(drawer.hotel_merge(scene.model)) }
    read = scene.read_offers()

    for round in 0..3 {
      steps = [
        if round == 1 { drawer.hotel_merge(scene.model) } else { drawer.feed(scene.model) },
        drawer.room_step(scene.model),
        drawer.room_step(scene.model),
        drawer.sale_step(scene.model, read),
      ]

      calls = scene.send_at_once(steps, edit drawer)
      scene.explain(calls, scene.read_catalog())
    }
  })
}

// ## Guests' reviews

// One guest reviews two of their stays, any guest reviews another, and two hotels may be merged.
fn Drawer.reviews_and_a_merge(edit self, model: Model) -> List<Step> {
  first = @one_of(model.reservations)
  second = @one_of(model.reservations.filter(one => one.guest == first.guest))
  reviews = [first, second, @one_of(model.reservations)].map(
    one => Step.review(one.guest, one.id, 1 + @rng.below(5))
  )
  reviews + [@hotel_merge(model)]
}

// Returns the ids of the reservations whose reviews are on show, in any hotel.
fn reviewed(shown: Catalog) -> List<Text> {
  shown.hotels.flat_map(hotel => hotel.reviews.map(review => review.text))
}

test "no guest adds to their reviews of a hotel, and no review is lost" (seed: sim.Seed) {
  set_time_limit(5m)
  with_server(() => {
    var scene = Scene.new(), drawer = Drawer(seed), before = List<Text>()
    for listing in copy scene.model.listings {
      scene.take_step(:send_room(listing.id, listing.code, "Room", drawer.usual[0]))
    }

    for code in copy scene.model.codes { scene.take_step(:add_offer(code.id, 100)) }
    read = scene.read_offers()
    for _ in 0..8 {
      ReadOffer { offer, promise_hash } = drawer.one_of(read)
      scene.take_step(:reserve(drawer.rng.below(guest_count), offer, promise_hash))
    }

    for _ in 0..3 {
      calls = scene.send_at_once(drawer.reviews_and_a_merge(scene.model), edit drawer)
      shown = scene.read_catalog()
      after = reviewed(shown)
      expect before.all(id => after.has(id))

      // These are the hotels as they were before this round's merge.
      for hotel in scene.model.hotel_ids() {
        for guest in 0..guest_count {
          stays = scene.model.stays_in(guest, hotel).map(one => "{one.id}")
          expect stays.count(id => after.has(id)) <= max(stays.count(id => before.has(id)), 1)
        }
      }

      before = after
      scene.explain(calls, shown)
    }
  })
}

// ## Review sheets

// Most rooms are alike, and their names often match. Each seed varies another detail.
fn Drawer.for_sheets(seed: sim.Seed) -> Drawer {
  var drawer = Drawer(seed), plain = [Answer.unknown; 8]
  for detail in [Detail.beds, :capacity, :view] { plain[Int(detail)] = :first }
  drawer.usual = [plain, plain]
  for answer in Answer.all {
    plain[seed % 8] = answer
    drawer.usual.push(plain)
  }

  drawer.names = ["Sea King", "KING, SEA", "Deluxe Sea King", "Double"]
  drawer
}

// All but the last listing are one hotel.
fn Scene.with_feeds(edit drawer: Drawer) -> Scene {
  var scene = Scene.new()
  for _ in 0..10 { scene.take_step(drawer.feed(scene.model)) }
  ids = scene.model.hotel_ids()
  for id in ids[1..3] { scene.take_step(:merge_hotels(ids[0], id)) }
  scene
}

// Reads the first hotel's sheet by one of its ids, and expects it to be the model's.
fn Scene.read_sheet(self, edit drawer: Drawer) -> ReadSheet {
  listing = drawer.one_of(@model.listings[..3])
  sheet = @editor.get("/hotels/{listing.id}/review-sheet")
  expect sheet.int_at("doubtful_pairs") == @model.doubts(listing.hotel).size
  suggestions = json.decode<List<Suggestion>>(sheet.json_at("suggestions"))
  expect suggestions == @model.suggestions(listing.hotel)
  for one in suggestions {
    for a in one.room_types {
      expect one.room_types.all(b => a == b or @model.conflicts(a, b).is_empty())
    }
  }

  contents = @model.contents(listing.hotel)
  ReadSheet { listing: listing.id, contents, hash: sheet.text_at("sheet_hash") }
}

// The groups are usually of rooms on the sheet, but may be too small or name any room.
fn Drawer.answer(edit self, model: Model, seen: ReadSheet) -> Step {
  var rooms = Set.of(seen.contents.codes.map(code => code.room)).keys(), groups = List<Group>()
  if @one_in(8) {
    rooms.push(@one_of(model.codes.map(code => code.room) + model.survivors.keys()))
  }

  @rng.shuffle(edit rooms)
  for chunk in rooms.chunks(2 + @rng.below(2)).list().first_items(@rng.below(3)) {
    accept = Detail.all.filter(_ => not @one_in(5))
    groups.push(Group { room_types: copy chunk, accept, overrule: not @one_in(3) })
  }

  :answer(seen, groups, @one_in(3))
}

fn Drawer.sheet_change(edit self, model: Model) -> Step {
  if @one_in(2) { @feed(model) } else { @room_step(model) }
}

test "sheets are the model's, and an answer acts as single decisions do" (seed: sim.Seed) {
  set_time_limit(5m)
  with_server(() => {
    var drawer = Drawer.for_sheets(seed), scene = Scene.with_feeds(edit drawer)
    var sheets = List<ReadSheet>()
    for _ in 0..6 {
      seen = scene.read_sheet(edit drawer)
      if drawer.one_in(3) { scene.take_step(drawer.sheet_change(scene.model)) }
      scene.take_step(drawer.answer(scene.model, seen))
      sheets.append([seen, scene.read_sheet(edit drawer)])
      for _ in 0..2 { scene.take_step(drawer.sheet_change(scene.model)) }
    }

    expect scene.read_catalog() == scene.model.catalog()
    expect sheets.all(a => sheets.all(b => (a.hash == b.hash) == (a.contents == b.contents)))
  })
}

test "answers and changes that are sent at once act as if they came in some order" (
  seed: sim.Seed,
) {
  set_time_limit(5m)
  with_server(() => {
    var drawer = Drawer.for_sheets(seed), scene = Scene.with_feeds(edit drawer)
    for _ in 0..3 {
      seen = scene.read_sheet(edit drawer)
      steps = [
        drawer.answer(scene.model, seen),
        drawer.answer(scene.model, seen),
        drawer.feed(scene.model),
        drawer.room_step(scene.model),
      ]

      calls = scene.send_at_once(steps, edit drawer)
      scene.explain(calls, scene.read_catalog())
    }
  })
}

// ## Moves

// Two hotels, each with a listing from every supplier and a room in each listing. The rooms are
// alike, so each hotel has merged its three.
fn Scene.with_two_hotels() -> Scene {
  var scene = Scene.new(2 * supplier_count)
  ids = scene.model.hotel_ids()
  for n, listing in copy scene.model.listings {
    scene.take_step(:send_room(listing.id, "{listing.code}-0", "Room", [Answer.first; 8]))
    scene.take_step(:merge_hotels(ids[n - n % supplier_count], listing.id))
  }

  scene
}

// Usually to the supplier's other listing, but it may be to any.
fn Drawer.move(edit self, model: Model) -> Step {
  code = @one_of(model.codes)
  own = model.listings.filter(one => one.supplier == model.seller_of(code.id))
  others = own.filter(one => one.id != code.listing)
  :move_room(code.id, @one_of(if @one_in(6) { model.listings } else { others }).id)
}

// Regroups within one hotel, if that has two codes.
fn Drawer.regrouping_in_a_hotel(edit self, model: Model) -> Step {
  codes = model.contents(model.hotel_of(@one_of(model.codes).room)).codes
  @regrouping(if codes.size > 1 { Model { ..model, codes } } else { model })
}

test "as codes are moved and regrouped, hotels and decisions are the model's" (seed: sim.Seed) {
  set_time_limit(5m)
  with_server(() => {
    var scene = Scene.with_two_hotels(), drawer = Drawer(seed), sheets = List<ReadSheet>()
    hotels = scene.model.hotel_ids()
    for round in 0..12 {
      // From here on, a decision that moves have lost or made up shows in the doubtful pairs.
      if round == 9 {
        scene.take_step(:merge_hotels(hotels[seed % 2], hotels[1 - seed % 2]))
      }

      for _ in 0..2 { scene.take_step(drawer.regrouping_in_a_hotel(scene.model)) }
      sheets.push(scene.read_sheet(edit drawer))
      scene.take_step(drawer.move(scene.model))
      sheets.push(scene.read_sheet(edit drawer))
    }

    expect scene.read_catalog() == scene.model.catalog()
    expect sheets.all(a => sheets.all(b => (a.hash == b.hash) == (a.contents == b.contents)))
    scene.expect_old_ids_to_work()
  })
}

// Returns each reservation's hotel, and each review's, by the reservation's id.
fn whereabouts(shown: Catalog) -> List<(Text, Int)> {
  stays =
    (shown.reserved + shown.sold).flat_map(list => list.map(one => ("{one.id}", one.hotel_id)))
  stays + shown.hotels.flat_map(hotel => hotel.reviews.map(review => (copy review.text, hotel.id)))
}

test "only a merge of hotels changes a reservation's hotel, or a review's" (seed: sim.Seed) {
  set_time_limit(5m)
  with_server(() => {
    var scene = Scene.with_two_hotels(), drawer = Drawer(seed), promised = Map<Text, Int>()
    hotels = scene.model.hotel_ids()
    for code in copy scene.model.codes { scene.take_step(:add_offer(code.id, 100)) }
    for round in 0..6 {
      ReadOffer { offer, promise_hash } = drawer.one_of(scene.read_offers())
      scene.take_step(:reserve(drawer.rng.below(guest_count), offer, promise_hash))
      promised["{scene.model.reservations[round].id}"] = offer.hotel_id

      for _ in 0..2 { scene.take_step(drawer.move(scene.model)) }
      scene.take_step(drawer.room_step(scene.model))
      stay = drawer.one_of(scene.model.reservations)
      scene.take_step(:review(stay.guest, stay.id, 1 + drawer.rng.below(5)))
      if round == 5 {
        scene.take_step(:merge_hotels(hotels[seed % 2], hotels[1 - seed % 2]))
        for _, edit hotel in promised { hotel = hotels[seed % 2] }
      }

      shown = scene.read_catalog()
      expect whereabouts(shown).all(((id, hotel)) => promised.get(id) == some(hotel))
      expect shown == scene.model.catalog()
    }
  })
}

test "moves and other steps that are sent at once act as if they came in some order" (
  seed: sim.Seed,
) {
  set_time_limit(5m)
  with_server(() => {
    var scene = Scene.with_two_hotels(), drawer = Drawer(seed)
    for code in copy scene.model.codes { scene.take_step(:add_offer(code.id, 100)) }
    read = scene.read_offers()

    for round in 0..4 {
      other = match round {
        0 => drawer.feed(scene.model)
        1 => drawer.answer(scene.model, scene.read_sheet(edit drawer))
        2 => drawer.hotel_merge(scene.model)
        else => drawer.room_step(scene.model)
      }

      steps = [
        drawer.move(scene.model),
        drawer.move(scene.model),
        other,
        drawer.sale_step(scene.model, read),
      ]
      calls = scene.send_at_once(steps, edit drawer)
      scene.explain(calls, scene.read_catalog())
    }
  })
}
