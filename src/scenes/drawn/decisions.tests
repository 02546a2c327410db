// Editors' decisions, as rooms are regrouped by drawn steps.
import sim
import server/scenarios
import server/test_db
import ../model { Answer, Doubt, Model }
import ../steps { with_server }
import ./drawer { Drawer }
import ./scene { Scene, list }

with scenarios

// `pairs` are the codes that an editor was looking at when they said that two rooms differ, less
// any that an overrule has brought together. `untouched` also leaves out codes that were split off.
data Ruling { pairs: List<(Int, Int)>, untouched: List<(Int, Int)>, may_be_overruled: Bool = false }

fn ruling_on(model: Model, a: Int, b: Int) -> Ruling {
  Ruling { pairs: model.code_pairs(a, b), untouched: model.code_pairs(a, b) }
}

// The room types that a pair of codes is in now, the lower first.
fn rooms_now(model: Model, pair: (Int, Int)) -> [Int; 2] {
  (a, b) = model.rooms_of(pair)
  [min(a, b), max(a, b)]
}

fn Ruling.rooms(self, model: Model) -> List<[Int; 2]> { @pairs.map(pair => rooms_now(model, pair)) }

// An editor has overruled whatever stood between the codes that are now in `room`.
fn Ruling.overrule(edit self, model: Model, room: Int) {
  if @rooms(model).has([room, room]) { @may_be_overruled = true }
  @pairs.retain(pair => model.rooms_of(pair) != (room, room))
  @untouched.retain(pair => model.rooms_of(pair) != (room, room))
}

test "however rooms are regrouped, no decision is lost and none is made up" (seed: sim.Seed) {
  set_time_limit(5m)
  with_server(() => {
    var scene = Scene.with_lookalikes(), drawer = Drawer(seed), rulings = List<Ruling>()
    hotel = scene.model.listings[0].id
    for _ in 0..25 {
      step = drawer.regrouping(scene.model)
      scene.take_step(step)
      match step {
        :keep_apart(a, b) => rulings.push(ruling_on(scene.model, a, b))
        :split(a, code_id) => {
          for edit ruling in rulings {
            ruling.untouched.retain(((ours, theirs)) => ours != code_id and theirs != code_id)
          }

          rulings.push(ruling_on(scene.model, a, scene.model.code(code_id).room))
        }
        :merge_rooms(a, _, _, true) => for edit ruling in rulings {
          ruling.overrule(scene.model, a)
        }
        else => {}
      }

      rooms = scene.model.rooms_in(hotel)
      asked = list<Doubt>(scene.editor, "/hotels/{hotel}/doubtful-pairs").map(one => one.room_types)
      pairs = rooms.flat_map(a => rooms.filter(b => a < b).map(b => [a, b]))
      hidden = pairs.filter(pair => not asked.has(pair))

      for pair in hidden {
        expect rulings.any(ruling => ruling.rooms(scene.model).has(pair))
      }

      for ruling in rulings.filter(one => not one.may_be_overruled) {
        expect ruling.rooms(scene.model).any(pair => hidden.has(pair))
      }

      // Only an editor can end any part of a decision.
      for pair in rulings.flat_map(ruling => ruling.untouched) {
        expect hidden.has(rooms_now(scene.model, pair))
      }
    }
  })
}

// Counts the rows in each of the app's tables, apart from those that a room has for itself.
fn count_other_rows() -> Int {
  total = test_db.rows("""
    select sum((xpath('//count/text()',
      query_to_xml('select count(*) from ' || tablename, false, false, '')))[1]::text::int)
    from pg_tables where schemaname = current_schema()
      and tablename !~ '^st_' and tablename not in ('room_type', 'review_queue')
    """)[0][0]
  total?.to_int() else panic("a sum of counts is a number")
}

// Whatever such steps left behind would pile up, and slow each later request about the hotel.
test "codes that leave their room type and are merged back leave no rows behind" (seed: sim.Seed) {
  set_time_limit(5m)
  with_server(() => {
    var scene = Scene.with_lookalikes(), drawer = Drawer(seed)
    for _ in 0..12 {
      scene.take_step(drawer.regrouping(scene.model))
      code = drawer.one_of(scene.model.codes)
      before = count_other_rows()
      scene.take_step(:send_room(code.listing, code.code, code.name, [Answer.second; 8]))
      scene.take_step(:send_room(code.listing, code.code, code.name, code.said))
      scene.take_step(:merge_rooms(code.room, scene.model.code(code.id).room, [:view], false))
      expect count_other_rows() <= before
    }
  })
}
