// Sends steps to the server and to the plain model, and expects both to answer alike.
import json { Json }
import sim
import tasks
import server/scenarios { Reply, TestClient }
import ../model {
  Answer, Catalog, Doubt, Hotel, Listing, Model, QueueEntry, ReadSheet, Room, ShownOffer,
  ShownReservation, ShownReview, Step, Suggestion, guest_count, supplier_count,
}
import ../steps {
  answer, join, keep_apart, merge, merge_rooms, move_room, put_named_room, reserve_offer,
  send_listing, split,
}
import ./drawer { Drawer, ReadOffer }

pub data Scene {
  editor: TestClient,
  suppliers: List<TestClient>,
  guests: List<TestClient>,
  model: Model,
  rival_models: List<Model> = [],
}

// ## Ways to start

// The suppliers take turns, so with four listings the first has listed the hotel twice.
pub fn Scene.new(listing_count: Size = 4) -> Scene {
  suppliers = List.filled_by(supplier_count, n => join("supplier {n}", :supplier))
  listings = List.filled_by(listing_count, n => {
    supplier = n % supplier_count
    id = send_listing(suppliers[supplier], "Miramar", "H{n}")
    Listing { id, supplier, code: "H{n}", name: "Miramar", hotel: id }
  })

  guests = List.filled_by(guest_count, n => join("guest {n}", :guest))
  Scene { editor: join("eve", :editor), suppliers, guests, model: Model { listings } }
}

// One hotel, with a code from each listing. They differ in view at most, so only a decision can
// keep a pair of them out of review.
pub fn Scene.with_lookalikes() -> Scene {
  var scene = Scene.new()
  for listing in copy scene.model.listings {
    scene.take_step(:send_room(listing.id, listing.code, "Room", [Answer.first; 8]))
    scene.take_step(:merge_hotels(scene.model.listings[0].id, listing.id))
  }

  scene
}

// All but the last listing are one hotel.
pub fn Scene.with_feeds(edit drawer: Drawer) -> Scene {
  var scene = Scene.new()
  for _ in 0..10 { scene.take_step(drawer.feed(scene.model)) }
  ids = scene.model.hotel_ids()
  for id in ids[1..3] { scene.take_step(:merge_hotels(ids[0], id)) }
  scene
}

// Two hotels, each with a listing from every supplier and a room in each listing. The rooms are
// alike, so each hotel has merged its three.
pub fn Scene.with_two_hotels() -> Scene {
  var scene = Scene.new(2 * supplier_count)
  ids = scene.model.hotel_ids()
  for n, listing in copy scene.model.listings {
    scene.take_step(:send_room(listing.id, "{listing.code}-0", "Room", [Answer.first; 8]))
    scene.take_step(:merge_hotels(ids[n - n % supplier_count], listing.id))
  }

  scene
}

// ## Taking steps

fn Scene.send(self, step: Step) -> Reply {
  match step {
    :send_room(id, code, name, said) => {
      listing = @model.listing(id)
      put_named_room(@suppliers[listing.supplier], code, name, model.as_details(said), listing.code)
    }
    :move_room(code_id, listing) => move_room(
      @suppliers[@model.seller_of(code_id)],
      @model.code(code_id).code,
      @model.listing(listing).code,
    )
    :merge_hotels(survivor, duplicate) => merge(@editor, survivor, duplicate)
    :merge_rooms(a, b, accept, overrule) => merge_rooms(@editor, a, b, accept, overrule)
    :keep_apart(a, b) => keep_apart(@editor, a, b)
    :split(room, code_id) => split(@editor, room, code_id)
    :answer(seen, groups, keep_rest_apart) => {
      answer(@editor, seen.listing, seen.hash, groups, keep_rest_apart)
    }
    :rename(id, name) => {
      listing = @model.listing(id)
      body = json.object().put("name", name).put("address", "1 Quay Street, Porto")
      @suppliers[listing.supplier].put("/supplier/listings/{listing.code}", body.finish())
    }
    :add_offer(code_id, price) => @suppliers[@model.seller_of(code_id)].post(
      "/supplier/rooms/{@model.code(code_id).code}/offers",
      steps.march_offer.replace("12000", "{price}"),
    )
    :withdraw(id) => {
      @suppliers[@model.seller_of(@model.offer(id).code_id)].delete("/supplier/offers/{id}")
    }
    :reserve(guest, seen, hash) => reserve_offer(@guests[guest], seen.id, hash, "2027-03-01")
    :review(guest, id, rating) => {
      body = json.object().put("rating", rating).put("text", "{id}")
      @guests[guest].put("/reservations/{id}/review", body.finish())
    }
  }
}

pub fn Scene.take_step(edit self, step: Step) {
  reply = @send(step)
  expect @model.follow(step, reply)
  expect list<QueueEntry>(@editor, "/review-queue") == @model.queue()
}

pub fn Scene.send_at_once(self, steps: [Step], edit drawer: Drawer) -> List<(Step, Reply)> {
  delays = steps.map(_ => 1ms * drawer.rng.below(40))
  tasks.map_index(steps.size, i => {
    sim.sleep(delays[i])
    (copy steps[i], @send(steps[i]))
  })
}

// Takes the steps in the model, in each order that explains their replies and what's now shown.
fn explanations(model: Model, calls: [(Step, Reply)], shown: Catalog) -> List<Model> {
  if calls.is_empty() {
    return if model.catalog() == shown { [copy model] } else { [] }
  }

  var found = List<Model>()
  for at, (step, reply) in calls {
    var next = copy model
    if next.follow(step, reply) {
      found.append(explanations(next, calls[..at] + calls[at + 1..], shown))
    }
  }

  found
}

// Two orders can show the same and yet leave different codes in a decision, as when a room is
// merged and split at once. Only a later step tells them apart, so both are kept until then.
pub fn Scene.explain(edit self, calls: [(Step, Reply)], shown: Catalog) {
  var possible = List<Model>()
  for earlier in [copy @model] + @rival_models {
    for model in explanations(earlier, calls, shown) { possible.push_unique(model) }
  }

  @model = possible.first() else panic("no order of these steps explains the server's replies")
  @rival_models = possible.split_off(1)
}

// ## Reading what the server shows

pub fn list<T: Json + Owned>(client: TestClient, path: Str, field: Str = "items") -> List<T> {
  json.decode<List<T>>(client.get(path).json_at(field))
}

data Listed is Json { id: Int }

pub fn Scene.listed_hotels(self) -> List<Int> {
  list<Listed>(@editor, "/hotels").map(one => one.id)
}

pub fn Scene.read_offers(self) -> List<ReadOffer> {
  @model.hotel_ids().flat_map(id => {
    page = @guests[0].get("/hotels/{id}/offers")
    List.filled_by(page.int_at("items.size"), i => ReadOffer {
      offer: json.decode<ShownOffer>(page.json_at("items.{i}")),
      promise_hash: page.text_at("items.{i}.promise_hash"),
    })
  })
}

fn read_reviews(client: TestClient, path: Str) -> List<ShownReview> {
  list<ShownReview>(client, path).sorted_by(review => review.text[..])
}

fn read_reservations(client: TestClient, path: Str) -> List<ShownReservation> {
  list<ShownReservation>(client, path).sorted_by(one => one.id)
}

fn Scene.read_hotel(self, id: Int) -> Hotel {
  Hotel {
    id,
    rooms: list<Room>(@editor, "/hotels/{id}/combined", "room_types"),
    doubts: list<Doubt>(@editor, "/hotels/{id}/doubtful-pairs"),
    offers: list<ShownOffer>(@guests[0], "/hotels/{id}/offers"),
    reviews: read_reviews(@guests[0], "/hotels/{id}/reviews"),
  }
}

pub fn Scene.read_catalog(self) -> Catalog {
  Catalog {
    hotels: list<Listed>(@editor, "/hotels").map(hotel => @read_hotel(hotel.id)),
    queue: list<QueueEntry>(@editor, "/review-queue"),
    reserved: @guests.map(guest => read_reservations(guest, "/reservations")),
    sold: @suppliers.map(supplier => read_reservations(supplier, "/supplier/reservations")),
  }
}

// Reads the first hotel's sheet by one of its ids, and expects it to be the model's.
pub fn Scene.read_sheet(self, edit drawer: Drawer) -> ReadSheet {
  listing = drawer.one_of(@model.listings[..3])
  sheet = @editor.get("/hotels/{listing.id}/review-sheet")
  expect sheet.int_at("doubtful_pairs") == @model.doubts(listing.hotel).size
  suggestions = json.decode<List<Suggestion>>(sheet.json_at("suggestions"))
  expect suggestions == @model.suggestions(listing.hotel)
  for one in suggestions {
    for a in one.room_types {
      expect one.room_types.all(b => a == b or @model.conflicts(a, b).is_empty())
    }
  }

  contents = @model.contents(listing.hotel)
  ReadSheet { listing: listing.id, contents, hash: sheet.text_at("sheet_hash") }
}

// However often its room type has been merged, an old id finds the survivor's offers and reviews.
pub fn Scene.expect_old_ids_to_work(self) {
  for merged, room in @model.survivors {
    hotel = @model.hotel_of(room)
    newest =
      @model.listings.last_where(one => one.hotel == hotel) else panic("a hotel has listings")
    (path, filter) = ("/hotels/{newest.id}", "room_type_id={merged}")
    expect list<ShownOffer>(@guests[0], "{path}/offers?{filter}") == @model.offers_in([room])
    reviews = @model.reviews_in(hotel).filter(review => review.room_type_id == some(room))
    expect read_reviews(@guests[0], "{path}/reviews?{filter}") == reviews
  }
}
