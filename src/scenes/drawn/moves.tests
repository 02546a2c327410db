// Drawn moves of codes between listings.
import sim
import server/scenarios
import ../model { Catalog, ReadSheet, guest_count }
import ../steps { with_server }
import ./drawer { Drawer, ReadOffer }
import ./scene { Scene }

with scenarios

test "as codes are moved and regrouped, hotels and decisions are the model's" (seed: sim.Seed) {
  set_time_limit(5m)
  with_server(() => {
    var scene = Scene.with_two_hotels(), drawer = Drawer(seed), sheets = List<ReadSheet>()
    hotels = scene.model.hotel_ids()
    for round in 0..12 {
      // From here on, a decision that moves have lost or made up shows in the doubtful pairs.
      if round == 9 {
        scene.take_step(:merge_hotels(hotels[seed % 2], hotels[1 - seed % 2]))
      }

      for _ in 0..2 { scene.take_step(drawer.regrouping_in_a_hotel(scene.model)) }
      sheets.push(scene.read_sheet(edit drawer))
      scene.take_step(drawer.move(scene.model))
      sheets.push(scene.read_sheet(edit drawer))
    }

    expect scene.read_catalog() == scene.model.catalog()
    expect sheets.all(a => sheets.all(b => (a.hash == b.hash) == (a.contents == b.contents)))
    scene.expect_old_ids_to_work()
  })
}

// Returns each reservation's hotel, and each review's, by the reservation's id.
fn whereabouts(shown: Catalog) -> List<(Text, Int)> {
  stays =
    (shown.reserved + shown.sold).flat_map(list => list.map(one => ("{one.id}", one.hotel_id)))
  stays + shown.hotels.flat_map(hotel => hotel.reviews.map(review => (copy review.text, hotel.id)))
}

test "only a merge of hotels changes a reservation's hotel, or a review's" (seed: sim.Seed) {
  set_time_limit(5m)
  with_server(() => {
    var scene = Scene.with_two_hotels(), drawer = Drawer(seed), promised = Map<Text, Int>()
    hotels = scene.model.hotel_ids()
    for code in copy scene.model.codes { scene.take_step(:add_offer(code.id, 100)) }
    for round in 0..6 {
      ReadOffer { offer, promise_hash } = drawer.one_of(scene.read_offers())
      scene.take_step(:reserve(drawer.rng.below(guest_count), offer, promise_hash))
      promised["{scene.model.reservations[round].id}"] = offer.hotel_id

      for _ in 0..2 { scene.take_step(drawer.move(scene.model)) }
      scene.take_step(drawer.room_step(scene.model))
      stay = drawer.one_of(scene.model.reservations)
      scene.take_step(:review(stay.guest, stay.id, 1 + drawer.rng.below(5)))
      if round == 5 {
        scene.take_step(:merge_hotels(hotels[seed % 2], hotels[1 - seed % 2]))
        for _, edit hotel in promised { hotel = hotels[seed % 2] }
      }

      shown = scene.read_catalog()
      expect whereabouts(shown).all(((id, hotel)) => promised.get(id) == some(hotel))
      expect shown == scene.model.catalog()
    }
  })
}

test "moves and other steps that are sent at once act as if they came in some order" (
  seed: sim.Seed,
) {
  set_time_limit(5m)
  with_server(() => {
    var scene = Scene.with_two_hotels(), drawer = Drawer(seed)
    for code in copy scene.model.codes { scene.take_step(:add_offer(code.id, 100)) }
    read = scene.read_offers()

    for round in 0..4 {
      other = match round {
        0 => drawer.feed(scene.model)
        1 => drawer.answer(scene.model, scene.read_sheet(edit drawer))
        2 => drawer.hotel_merge(scene.model)
        else => drawer.room_step(scene.model)
      }

      steps = [
        drawer.move(scene.model),
        drawer.move(scene.model),
        other,
        drawer.sale_step(scene.model, read),
      ]
      calls = scene.send_at_once(steps, edit drawer)
      scene.explain(calls, scene.read_catalog())
    }
  })
}
