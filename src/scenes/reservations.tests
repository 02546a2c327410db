import json
import sim
import server/scenarios
import ../details { Detail }
import ../samples { king, king_but_for, roll_in_king }
import ./steps {
  add_offer, duplicates, expect_refusal, join, put_room, race, reserve, send_listing, send_room,
  with_server,
}

with scenarios

test "a reservation keeps its promise through a merge, new descriptions and a withdrawal" {
  with_server(() => {
    (two, gail) = (duplicates(), join("gail", :guest))
    (ours, _) = (send_room(two.atlas, "K", roll_in_king), send_room(two.beacon, "K", roll_in_king))
    offer = add_offer(two.beacon, "K")
    seen = gail.get("/hotels/{two.duplicate}/offers")
    path = "/reservations/{reserve(gail, seen).int_at("id")}"

    _ = two.merge()
    expect gail.get(path).int_at("room_type_id") == ours

    _ = (send_room(two.beacon, "K", king), send_listing(two.beacon, "Budget Miramar"))
    expect two.beacon.delete("/supplier/offers/{offer}").status() == 204
    expect reserve(gail, seen).status() == 404

    kept = gail.get(path)
    expect kept.json_at("promise") == seen.json_at("items.0.promise")
    expect kept.text_at("promise.hotel_name") == "Miramar Resort"
    expect kept.json_at("promise.details.accessibility.roll_in_shower") == "true"
    expect kept.int_at("hotel_id") == two.survivor and kept.int_at("nightly_price") == 12000
  })
}

test "a guest gets the description that they read, or no reservation" (seed: sim.Seed) {
  set_time_limit(2m)
  with_server(() => {
    (atlas, gail) = (join("atlas", :supplier), join("gail", :guest))
    hotel = send_listing(atlas, "Miramar")
    _ = (send_room(atlas, "K", roll_in_king), add_offer(atlas, "K"))
    seen = gail.get("/hotels/{hotel}/offers")

    replies = race(seed, () => reserve(gail, seen), () => put_room(atlas, "K", king))
    expect replies[1].status() == 200
    reply = replies[0]
    if reply.status() == 201 {
      expect reply.json_at("promise") == seen.json_at("items.0.promise")
    } else {
      expect reply.text_at("code") == "promise_changed"
    }

    expect reserve(gail, seen).text_at("code") == "promise_changed"
  })
}

test "a retry doesn't reserve twice, even if a reply is lost" {
  with_server(() => {
    (atlas, gail) =
      (join("atlas", :supplier), join("gail", :guest).with_header("idempotency-key", "k"))
    hotel = send_listing(atlas, "Miramar")
    _ = (send_room(atlas, "K", king), add_offer(atlas, "K"))
    seen = gail.get("/hotels/{hotel}/offers")

    _ = simulate(only: [:lost_reply], () => reserve(gail, seen))
    expect reserve(gail, seen).status() == 201
    expect gail.get("/reservations").int_at("items.size") == 1
  })
}

test "only its guest and its supplier see a reservation, and nobody can alter it" {
  with_server(() => {
    (two, gail, hugo) = (duplicates(), join("gail", :guest), join("hugo", :guest))
    _ = (send_room(two.atlas, "K", king), send_room(two.beacon, "K", king), two.merge())
    _ = add_offer(two.atlas, "K")
    id = reserve(gail, gail.get("/hotels/{two.survivor}/offers")).int_at("id")

    expect hugo.get("/reservations/{id}").status() == 404
    expect hugo.get("/reservations").int_at("items.size") == 0
    expect two.atlas.get("/supplier/reservations").int_at("items.0.id") == id
    expect two.beacon.get("/supplier/reservations").int_at("items.size") == 0
    expect_refusal("reservation_is_final", "update reservation set promise = '\{}'")
    expect_refusal("reservation_is_kept", "delete from reservation")
  })
}

test "reservations are listed and paged in the order that they were made" {
  with_server(() => {
    (atlas, gail) = (join("atlas", :supplier), join("gail", :guest))
    hotel = send_listing(atlas, "Miramar")
    _ = (send_room(atlas, "K", king), add_offer(atlas, "K"))
    seen = gail.get("/hotels/{hotel}/offers")
    made = List.filled_by(8, _ => reserve(gail, seen).int_at("id"))

    for (client, list) in [(gail, "/reservations"), (atlas, "/supplier/reservations")] {
      first = client.get("{list}?limit=4")
      pages = [first, client.get("{list}?after={first.text_at("next")}")]
      expect List.filled_by(8, i => pages[i / 4].int_at("items.{i % 4}.id")) == made
    }
  })
}

test "a change to any part of a promise stops its reservation, until it's changed back" {
  with_server(() => {
    (atlas, gail) = (join("atlas", :supplier), join("gail", :guest))
    hotel = json.object().put("name", "Miramar").put("address", "Quay Street").finish()
    room = json.object()
      .put("listing", "H")
      .put("name", "Deluxe")
      .put("description", "Quiet")
      .put("details", king)
      .finish()
    id = atlas.put("/supplier/listings/H", hotel).int_at("id")
    _ = (atlas.put("/supplier/rooms/K", room), add_offer(atlas, "K"))
    seen = gail.get("/hotels/{id}/offers")

    var edits: List<(Text, Text)> = [
      ("Miramar", "Ritz"),
      ("Quay", "Hill"),
      ("Deluxe", "Standard"),
      ("Quiet", "Loud"),
    ]
    for detail in Detail.all {
      edits.push((json.encode(king), json.encode(king_but_for(detail))))
    }

    for (was, now) in edits {
      _ = atlas.put("/supplier/listings/H", hotel.replace(was, now))
      _ = atlas.put("/supplier/rooms/K", room.replace(was, now))
      expect reserve(gail, seen).text_at("code") == "promise_changed"

      _ = (atlas.put("/supplier/listings/H", hotel), atlas.put("/supplier/rooms/K", room))
      expect reserve(gail, seen).json_at("promise") == seen.json_at("items.0.promise")
    }
  })
}
