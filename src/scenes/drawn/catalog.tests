// Drawn feeds, merges and sales.
import sim
import server/scenarios
import ../../details { Detail }
import ../model { Answer, Catalog, guest_count }
import ../steps { merge, with_server }
import ./drawer { Drawer, ReadOffer }
import ./scene { Scene }

with scenarios

test "the server answers drawn steps as the model does" (seed: sim.Seed) {
  set_time_limit(5m)
  with_server(() => {
    var scene = Scene.new(), drawer = Drawer(seed)
    for round in 0..4 {
      for _ in 0..(if round == 0 { 10 } else { 4 }) { scene.take_step(drawer.feed(scene.model)) }
      for _ in 0..2 { scene.take_step(drawer.new_offer(scene.model)) }
      read = scene.read_offers()

      scene.take_step(drawer.hotel_merge(scene.model))
      for _ in 0..6 {
        scene.take_step(drawer.room_step(scene.model))
        scene.take_step(drawer.sale_step(scene.model, read))
      }

      expect scene.read_catalog() == scene.model.catalog()
    }

    scene.expect_old_ids_to_work()
  })
}

test "whichever ids an editor sends, only the hotels that they named are merged" (seed: sim.Seed) {
  set_time_limit(2m)
  with_server(() => {
    var drawer = Drawer(seed)
    scene = Scene.new()
    ids = scene.listed_hotels()
    for _ in 0..10 {
      (survivor, duplicate) = (drawer.one_of(ids), drawer.one_of(ids))
      before = scene.listed_hotels()
      if merge(scene.editor, survivor, duplicate).status() == 200 {
        expect scene.listed_hotels() == before.filter(id => id != duplicate)
        expect scene.editor.get("/hotels/{duplicate}").int_at("id") == survivor
      } else {
        expect scene.listed_hotels() == before
      }
    }
  })
}

// Drawn over all eight details, a code would seldom change the one that the others are silent on.
test "as suppliers state, change and drop one detail, codes move as in the model" (seed: sim.Seed) {
  set_time_limit(5m)
  with_server(() => {
    var scene = Scene.with_lookalikes(), drawer = Drawer(seed)
    detail = Detail.all[seed % Detail.all.size]
    for _ in 0..24 {
      code = drawer.one_of(scene.model.codes)
      if scene.model.code_ids(code.room).size == 1 {
        other = drawer.one_of(scene.model.codes.filter(one => one != code))
        scene.take_step(:merge_rooms(other.room, code.room, [detail], true))
      } else {
        var said = copy code.said
        said[Int(detail)] = drawer.one_of(Answer.all.filter(answer => answer != said[Int(detail)]))
        scene.take_step(:send_room(code.listing, code.code, code.name, said))
      }
    }
  })
}

test "drawn steps that are sent at once act as if they came in some order" (seed: sim.Seed) {
  set_time_limit(5m)
  with_server(() => {
    var scene = Scene.new(), drawer = Drawer(seed)
    for _ in 0..8 { scene.take_step(drawer.feed(scene.model)) }
    for _ in 0..2 { scene.take_step(drawer.new_offer(scene.model)) }
    for _ in 0..2 { scene.take_step(drawer.hotel_merge(scene.model)) }
    read = scene.read_offers()

    for round in 0..3 {
      steps = [
        if round == 1 { drawer.hotel_merge(scene.model) } else { drawer.feed(scene.model) },
        drawer.room_step(scene.model),
        drawer.room_step(scene.model),
        drawer.sale_step(scene.model, read),
      ]

      calls = scene.send_at_once(steps, edit drawer)
      scene.explain(calls, scene.read_catalog())
    }
  })
}

// Returns the ids of the reservations whose reviews are on show, in any hotel.
fn reviewed(shown: Catalog) -> List<Text> {
  shown.hotels.flat_map(hotel => hotel.reviews.map(review => review.text))
}

test "no guest adds to their reviews of a hotel, and no review is lost" (seed: sim.Seed) {
  set_time_limit(5m)
  with_server(() => {
    var scene = Scene.new(), drawer = Drawer(seed), before = List<Text>()
    for listing in copy scene.model.listings {
      scene.take_step(:send_room(listing.id, listing.code, "Room", drawer.usual[0]))
    }

    for code in copy scene.model.codes { scene.take_step(:add_offer(code.id, 100)) }
    read = scene.read_offers()
    for _ in 0..8 {
      ReadOffer { offer, promise_hash } = drawer.one_of(read)
      scene.take_step(:reserve(drawer.rng.below(guest_count), offer, promise_hash))
    }

    for _ in 0..3 {
      calls = scene.send_at_once(drawer.reviews_and_a_merge(scene.model), edit drawer)
      shown = scene.read_catalog()
      after = reviewed(shown)
      expect before.all(id => after.has(id))

      // These are the hotels as they were before this round's merge.
      for hotel in scene.model.hotel_ids() {
        for guest in 0..guest_count {
          stays = scene.model.stays_in(guest, hotel).map(one => "{one.id}")
          expect stays.count(id => after.has(id)) <= max(stays.count(id => before.has(id)), 1)
        }
      }

      before = after
      scene.explain(calls, shown)
    }
  })
}
