import server/scenarios { day, move_clock }
import ../samples { king, twin }
import ./steps { add_offer, duplicates, send_room, with_server }

with scenarios

test "offers follow the surviving hotel and room type, and the old ids still find them" {
  with_server(() => {
    two = duplicates()
    (ours, theirs) = (send_room(two.atlas, "K", king), send_room(two.beacon, "K", king))
    apart = send_room(two.beacon, "T", twin)
    _ = (add_offer(two.atlas, "K"), add_offer(two.beacon, "K"), add_offer(two.beacon, "T"))
    expect two.editor.get("/hotels/{two.survivor}/offers").int_at("items.size") == 1

    _ = two.merge()
    all = two.editor.get("/hotels/{two.survivor}/offers")
    expect [0, 1, 2].map(i => all.int_at("items.{i}.room_type_id")) == [ours, ours, apart]
    expect all.text_at("items.1.promise.room_name") == "beacon K"

    by_old_ids = two.editor.get("/hotels/{two.duplicate}/offers?room_type_id={theirs}")
    expect by_old_ids.int_at("items.size") == 2
  })
}

test "an offer ends when its own supplier withdraws it, or its last night has passed" {
  with_server(() => {
    two = duplicates()
    _ = send_room(two.atlas, "K", king)
    (withdrawn, kept) = (add_offer(two.atlas, "K"), add_offer(two.atlas, "K"))
    expect two.beacon.delete("/supplier/offers/{withdrawn}").status() == 404
    expect two.atlas.delete("/supplier/offers/{withdrawn}").status() == 204

    move_clock(day * 31)  // It's April 1 in UTC, but still March 31 in Hawaii.
    expect two.editor.get("/hotels/{two.survivor}/offers").int_at("items.0.id") == kept
    move_clock(3h)
    expect two.editor.get("/hotels/{two.survivor}/offers").int_at("items.size") == 0
  })
}

test "an offer needs a price, a currency and at least one night" {
  with_server(() => {
    two = duplicates()
    _ = send_room(two.atlas, "K", king)
    for (good, bad) in [("12000", "-1"), ("EUR", "eur"), ("03-31", "02-28")] {
      expect two.atlas.post("/supplier/rooms/K/offers", steps.march_offer.replace(good, bad))
          .status()
        == 400
    }
  })
}

// A guest may read an offer before the server is upgraded, and reserve it afterward.
test "an unchanged offer keeps its promise_hash from one version to the next" {
  with_server(() => {
    two = duplicates()
    _ = two.atlas.put("/supplier/rooms/B", `{"listing":"H","name":"Bare"}`)
    _ = (send_room(two.atlas, "K", king), add_offer(two.atlas, "B"), add_offer(two.atlas, "K"))
    offers = two.editor.get("/hotels/{two.survivor}/offers")
    expect [0, 1].map(i => offers.text_at("items.{i}.promise_hash")) == [
      "0ec7ddc4f2f849f9c0589b85030caff4bc513b3f42b80a31a30abd6107537a71",
      "fe0af73e16842419c42373643de2a7d3fe8fa6a2031e08bfc76f44171b75bf2f",
    ]
  })
}
