// Sends random feeds and merges to the server and to a plain model, and expects both to group the
// codes alike. The model calls nothing of the server's.
import random
import sim
import server/scenarios { TestClient }
import ../details { Details }
import ../samples
import ./steps { join, merge, room_type_of, send_listing, send_room, with_server }

with scenarios

type Kind = sea_king | garden_king | vague_king | roll_in_king | twin

table description(kind: Kind) -> Details {
  :sea_king     => samples.king
  :garden_king  => samples.garden_king
  :vague_king   => samples.king_of_unknown_view
  :roll_in_king => samples.roll_in_king
  :twin         => samples.twin
}

table clash(a: Kind, b: Kind) -> Bool {
  :vague_king               | :sea_king or :garden_king => false
  :sea_king or :garden_king | :vague_king               => false
  _                         | _                         => a != b
}

data Code { supplier: Int, code: Text, kind: Kind, room: Int }

// Each supplier has one listing, and `hotels` says which hotel that's in.
data Model { hotels: List<Int>, codes: List<Code> = [], rooms_made: Int = 0 }

fn Model.send(edit self, supplier: Int, code: Str, kind: Kind) {
  @rooms_made += 1
  var room = @rooms_made
  if @codes.find_where(known => known.supplier == supplier and known.code == code) is some(at) {
    was = @codes.remove(at).room
    if not @codes.any(other => other.room == was and clash(kind, other.kind)) { room = was }
  }

  @codes.push(Code { supplier, code, kind, room })
}

// Returns the hotel's rooms that are described just as `room` is, and in full.
fn Model.lookalikes(self, room: Int, hotel: Int) -> List<Int> {
  rooms = Set.of(@codes.filter(code => @hotels[code.supplier] == hotel).map(code => code.room))
  rooms.keys().filter(other => {
    kinds = @codes.filter(code => code.room == room or code.room == other).map(code => code.kind)
    Set.of(kinds).size == 1 and not kinds.has(:vague_king)
  })
}

fn Model.merge(edit self, survivor: Int, duplicate: Int) {
  before = copy self
  for edit code in @codes {
    if before.hotels[code.supplier] == duplicate
        and before.lookalikes(code.room, survivor) is [partner]
        and before.lookalikes(partner, duplicate).size == 1 {
      code.room = partner
    }
  }

  @hotels = @hotels.map(hotel => if hotel == duplicate { survivor } else { hotel })
}

fn Model.expect_same_rooms(self, suppliers: [TestClient]) {
  served = @codes.map(code => room_type_of(suppliers[code.supplier], code.code))
  for i, code in @codes {
    for j in 0..i {
      expect (served[i] == served[j]) == (code.room == @codes[j].room)
    }
  }
}

test "the server groups codes as the model does" (seed: sim.Seed) {
  set_time_limit(2m)
  with_server(() => {
    editor = join("eve", :editor)
    suppliers = List.filled_by(4, n => join("supplier {n}", :supplier))
    var model = Model { hotels: suppliers.map(supplier => send_listing(supplier, "Miramar")) }
    var rng = random.new(seed)

    for _ in 0..4 {
      for _ in 0..10 {
        (supplier, code) = (rng.below(4), "R{rng.below(3)}")
        kind = Kind.all[rng.below(Kind.all.size)]
        _ = send_room(suppliers[supplier], code, description(kind))
        model.send(supplier, code, kind)
      }

      model.expect_same_rooms(suppliers)

      (survivor, duplicate) = (model.hotels[rng.below(4)], model.hotels[rng.below(4)])
      if survivor == duplicate { continue }
      expect merge(editor, survivor, duplicate).status() == 200
      model.merge(survivor, duplicate)
      model.expect_same_rooms(suppliers)
    }
  })
}
