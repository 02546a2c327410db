import tasks
import server/scenarios
import ../samples { king, roll_in_king }
import ./steps {
  add_offer, duplicates, expect_refusal, join, reserve, send_listing, send_room, with_server,
}

with scenarios

test "a reservation keeps its promise through a merge, new descriptions and a withdrawal" {
  with_server(() => {
    (two, gail) = (duplicates(), join("gail", :guest))
    (ours, _) = (send_room(two.atlas, "K", roll_in_king), send_room(two.beacon, "K", roll_in_king))
    offer = add_offer(two.beacon, "K")
    seen = gail.get("/hotels/{two.duplicate}/offers")
    path = "/reservations/{reserve(gail, seen).int_at("id")}"

    _ = two.merge()
    expect gail.get(path).int_at("room_type_id") == ours

    _ = (send_room(two.beacon, "K", king), send_listing(two.beacon, "Budget Miramar"))
    expect two.beacon.delete("/supplier/offers/{offer}").status() == 204
    expect reserve(gail, seen).status() == 404

    kept = gail.get(path)
    expect kept.json_at("promise") == seen.json_at("items.0.promise")
    expect kept.text_at("promise.hotel_name") == "Miramar Resort"
    expect kept.json_at("promise.details.accessibility.roll_in_shower") == "true"
    expect kept.int_at("hotel_id") == two.survivor and kept.int_at("nightly_price") == 12000
  })
}

test "a guest gets the description that they read, or no reservation" {
  with_server(() => {
    (atlas, gail) = (join("atlas", :supplier), join("gail", :guest))
    hotel = send_listing(atlas, "Miramar")
    _ = (send_room(atlas, "K", roll_in_king), add_offer(atlas, "K"))
    seen = gail.get("/hotels/{hotel}/offers")

    (reply, _) = simulate(
      only: [],
      () => tasks.all(() => reserve(gail, seen), () => send_room(atlas, "K", king)),
    )
    if reply.status() == 201 {
      expect reply.json_at("promise") == seen.json_at("items.0.promise")
    } else {
      expect reply.text_at("code") == "promise_changed"
    }

    expect reserve(gail, seen).text_at("code") == "promise_changed"
  })
}

test "a retry doesn't reserve twice, even if a reply is lost" {
  with_server(() => {
    (atlas, gail) =
      (join("atlas", :supplier), join("gail", :guest).with_header("idempotency-key", "k"))
    hotel = send_listing(atlas, "Miramar")
    _ = (send_room(atlas, "K", king), add_offer(atlas, "K"))
    seen = gail.get("/hotels/{hotel}/offers")

    _ = simulate(only: [:lost_reply], () => reserve(gail, seen))
    expect reserve(gail, seen).status() == 201
    expect gail.get("/reservations").int_at("items.size") == 1
  })
}

test "only its guest and its supplier see a reservation, and nobody can alter it" {
  with_server(() => {
    (two, gail, hugo) = (duplicates(), join("gail", :guest), join("hugo", :guest))
    _ = (send_room(two.atlas, "K", king), send_room(two.beacon, "K", king), two.merge())
    _ = add_offer(two.atlas, "K")
    id = reserve(gail, gail.get("/hotels/{two.survivor}/offers")).int_at("id")

    expect hugo.get("/reservations/{id}").status() == 404
    expect hugo.get("/reservations").int_at("items.size") == 0
    expect two.atlas.get("/supplier/reservations").int_at("items.0.id") == id
    expect two.beacon.get("/supplier/reservations").int_at("items.size") == 0
    expect_refusal("reservation_is_final", "update reservation set promise = '\{}'")
    expect_refusal("reservation_is_kept", "delete from reservation")
  })
}
