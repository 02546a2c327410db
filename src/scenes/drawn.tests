// Sends drawn steps to the server and to the plain model, and expects both to answer alike.
import json { Json }
import random { Rng }
import sim
import server/scenarios { Reply, TestClient }
import ../details { Detail }
import ./model { Answer, Catalog, Doubt, Hotel, Listing, Model, QueueEntry, Room, Said, Step }
import ./steps { join, merge, merge_rooms, keep_apart, put_room, send_listing, split, with_server }

with scenarios

// ## Drawing steps

// Most rooms are sent with one of the `usual` descriptions, so that they often match or tie.
data Drawer { rng: Rng, usual: List<Said> }

fn Drawer.new(seed: sim.Seed) -> Drawer {
  var drawer = Drawer { rng: random.new(seed), usual: [] }
  var full = [Answer.first; 8]
  for edit answer in full { answer = drawer.one_of([Answer.first, :second]) }

  (near, far) = (drawer.varied(full), drawer.varied(drawer.varied(full)))
  drawer.usual = [full, full, near, far]
  drawer
}

fn Drawer.one_of<T: Copy + Owned>(edit self, items: [T]) -> T { items[@rng.below(items.size)] }
fn Drawer.one_in(edit self, n: Int) -> Bool { @rng.below(n) == 0 }

// Gives another answer for one detail.
fn Drawer.varied(edit self, take said: Said) -> Said {
  at = Int(@one_of(Detail.all))
  said[at] = @one_of(Answer.all.filter(answer => answer != said[at]))
  said
}

fn Drawer.feed(edit self, model: Model) -> Step {
  listing = @one_of(model.listings)
  :send_room(listing.id, "{listing.code}-{@rng.below(3)}", @usual[@rng.below(@usual.size)])
}

fn Drawer.hotel_merge(edit self, model: Model) -> Step {
  survivor = @one_of(model.listings)
  :merge_hotels(survivor.id, @one_of(model.listings.filter(other => other != survivor)).id)
}

// Usually a room in the same hotel, but it may be in another, or have been merged away.
fn Drawer.other_room(edit self, model: Model, code: model.Code) -> Int {
  nearby = model.rooms_in(model.listing(code.listing).hotel).filter(room => room != code.room)
  if nearby.is_empty() or @one_in(6) {
    @one_of(model.codes.map(other => other.room) + model.survivors.keys())
  } else {
    @one_of(nearby)
  }
}

// The step is about a code that has been sent.
fn Drawer.room_step(edit self, model: Model) -> Step {
  shared = model.codes.filter(code => model.codes.count(other => other.room == code.room) > 1)
  code = if shared.is_empty() or @one_in(2) { @one_of(model.codes) } else { @one_of(shared) }
  other = @other_room(model, code)
  match @rng.below(8) {
    0..=2 => :send_room(code.listing, code.code, @varied(code.said))
    3..=5 => {
      accept = model.conflicts(code.room, other).filter(_ => not @one_in(5))
      :merge_rooms(code.room, other, accept, @one_in(2))
    }
    6 => :keep_apart(code.room, other)
    else => :split(if @one_in(5) { other } else { code.room }, code.id)
  }
}

// ## Taking them

data Scene { editor: TestClient, suppliers: List<TestClient>, model: Model }

// The first supplier has listed the hotel twice.
fn Scene.new() -> Scene {
  suppliers = List.filled_by(3, n => join("supplier {n}", :supplier))
  listings = List.filled_by(4, n => {
    id = send_listing(suppliers[n % 3], "Miramar", "H{n}")
    Listing { id, supplier: n % 3, code: "H{n}", hotel: id }
  })

  Scene { editor: join("eve", :editor), suppliers, model: Model { listings } }
}

fn Scene.send(self, step: Step) -> Reply {
  match step {
    :send_room(id, code, said) => {
      listing = @model.listing(id)
      put_room(@suppliers[listing.supplier], code, model.as_details(said), listing.code)
    }
    :merge_hotels(survivor, duplicate) => merge(@editor, survivor, duplicate)
    :merge_rooms(a, b, accept, overrule) => merge_rooms(@editor, a, b, accept, overrule)
    :keep_apart(a, b) => keep_apart(@editor, a, b)
    :split(room, code_id) => split(@editor, room, code_id)
  }
}

fn Scene.take_step(edit self, step: Step) {
  reply = @send(step)
  expect @model.follow(step, reply)
  expect list<QueueEntry>(@editor, "/review-queue") == @model.queue()
}

fn list<T: Json + Owned>(client: TestClient, path: Str, field: Str = "items") -> List<T> {
  json.decode<List<T>>(client.get(path).json_at(field))
}

data Listed is Json { id: Int }

fn Scene.read_hotel(self, id: Int) -> Hotel {
  Hotel {
    id,
    rooms: list<Room>(@editor, "/hotels/{id}/combined", "room_types"),
    doubts: list<Doubt>(@editor, "/hotels/{id}/doubtful-pairs"),
  }
}

fn Scene.read_catalog(self) -> Catalog {
  Catalog {
    hotels: list<Listed>(@editor, "/hotels").map(hotel => @read_hotel(hotel.id)),
    queue: list<QueueEntry>(@editor, "/review-queue"),
  }
}

test "the server answers drawn steps as the model does" (seed: sim.Seed) {
  set_time_limit(5m)
  with_server(() => {
    var scene = Scene.new(), drawer = Drawer(seed)
    for round in 0..4 {
      for _ in 0..(if round == 0 { 10 } else { 4 }) { scene.take_step(drawer.feed(scene.model)) }
      scene.take_step(drawer.hotel_merge(scene.model))
      for _ in 0..6 { scene.take_step(drawer.room_step(scene.model)) }

      expect scene.read_catalog() == scene.model.catalog()
    }
  })
}
