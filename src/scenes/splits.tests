import sim
import server/scenarios { Reply }
import ../details { Details }
import ../samples {
  garden_king, king, king_but_for, king_of_unknown_view, plain_garden_king, plain_king,
  roll_in_king, twin,
}
import ./steps {
  Duplicates, add_offer, duplicates, feed, is_refused, join, merge, put_room, reserve, room_type_of,
  send_listing, send_room, split, race, with_server,
}

with scenarios

fn split_beacon(two: Duplicates, room: Int) -> Reply {
  split(two.editor, room, two.beacon.get("/supplier/rooms/K").int_at("id"))
}

test "an editor splits a code from its room type, and isn't asked about the pair again" {
  with_server(() => {
    two = duplicates()
    (room, _, _) = (send_room(two.atlas, "K", king), send_room(two.beacon, "K", king), two.merge())

    own = split_beacon(two, room).int_at("room_type_id")
    expect own != room and room_type_of(two.beacon, "K") == own
    expect room_type_of(two.atlas, "K") == room and two.doubts() == []
    expect split_beacon(two, room).status() == 404
    expect split_beacon(two, own).text_at("code") == "only_code"
  })
}

test "a second split lets its code off the first, which the code that stays still holds" {
  with_server(() => {
    hotel = feed([[king], [king], [king]])
    (two, a) = (hotel.two, hotel.rooms[0][0])
    own = hotel.suppliers[1..].map(supplier => {
      split(two.editor, a, supplier.get("/supplier/rooms/R0").int_at("id")).int_at("room_type_id")
    })

    expect two.doubts() == [(own[0], own[1])]
    listed = two.editor.get("/hotels/{two.survivor}/doubtful-pairs")
    expect listed.json_at("items.0.conflicts") == "[]" and listed.json_at("items.0.missing") == "[]"
    for room in own {
      expect is_refused(two.merge_rooms(a, room), "known_to_differ")
    }

    expect two.merge_rooms(own[0], own[1]).status() == 200 and two.doubts() == []
  })
}

test "undoing a wrong merge leaves an earlier decision with the rooms that it was about" {
  with_server(() => {
    (two, compass) = (duplicates(), join("compass", :supplier))
    _ = (two.merge(), merge(two.editor, two.survivor, send_listing(compass, "Miramar")))
    [a, b, c] = [two.atlas, two.beacon, compass].map(supplier => send_room(supplier, "K", king))
      else panic("that's three rooms")

    expect two.keep_apart(b, c).status() == 204
    expect two.merge_rooms(a, b).status() == 200
    own = split_beacon(two, a).int_at("room_type_id")

    expect two.doubts() == [(a, c)]
    expect two.merge_rooms(own, c).text_at("code") == "known_to_differ"
    expect two.merge_rooms(a, c).status() == 200
  })
}

test "a code leaves its room type when its supplier starts to contradict the others" {
  with_server(() => {
    two = duplicates()
    (room, _, _) = (send_room(two.atlas, "K", king), send_room(two.beacon, "K", king), two.merge())

    expect send_room(two.beacon, "K", king_of_unknown_view) == room
    expect send_room(two.beacon, "K", each(twin, roll_in_king, garden_king)) != room
    expect room_type_of(two.atlas, "K") == room
  })
}

test "a code that changes its beds leaves a room type that's silent on beds" {
  with_server(() => {
    (two, gail) = (duplicates(), join("gail", :guest))
    (room, _, _) = (send_room(two.atlas, "K", king), send_room(two.beacon, "K", king), two.merge())
    (offer, hotel) = (add_offer(two.beacon, "K"), "/hotels/{two.survivor}")
    id = reserve(gail, gail.get("{hotel}/offers"), "2027-03-01").int_at("id")
    expect gail.put("/reservations/{id}/review", `{"rating":4}`).status() == 204

    expect send_room(two.atlas, "K", Details { ..king, beds: none }) == room
    own = send_room(two.beacon, "K", twin)
    expect own != room and two.doubts() == [(room, own)]
    expect gail.get("{hotel}/offers?room_type_id={own}").int_at("items.0.id") == offer
    expect gail.get("{hotel}/reviews?room_type_id={own}").int_at("items.0.rating") == 4
    expect gail.get("/reservations/{id}").json_at("promise.details.beds") == `{"king":1}`

    listed = two.editor.get("{hotel}/doubtful-pairs")
    expect listed.json_at("items.0.conflicts") == "[]"
    expect listed.json_at("items.0.missing") == `["beds"]`
  })
}

test "where the others are silent, a changed feature moves a code, but capacity and view don't" {
  with_server(() => {
    two = duplicates()
    step_free = king_but_for(:step_free)
    room = send_room(two.atlas, "K", step_free)
    vague = send_room(two.beacon, "K", Details { beds: king.beds })
    _ = two.merge()
    expect two.merge_rooms(room, vague).status() == 200

    expect send_room(two.atlas, "K", Details { ..step_free, capacity: 3, view: :garden }) == room
    own = send_room(two.atlas, "K", Details { ..garden_king, capacity: 3 })
    expect own != room and two.doubts() == [(room, own)]

    listed = two.editor.get("/hotels/{two.survivor}/doubtful-pairs")
    expect listed.json_at("items.0.conflicts") == "[]"
    expect listed.json_at("items.0.missing")
      == `["capacity","view","step_free","wide_doors","roll_in_shower","grab_bars","visual_alarm"]`
  })
}

test "a code stays if its new beds are the ones that another code states" {
  with_server(() => {
    two = duplicates()
    (_, compass) = (two.merge(), two.add_supplier("compass"))
    room = send_room(two.atlas, "K", king)
    for other in [send_room(two.beacon, "K", twin), send_room(compass, "K", Details {})] {
      expect two.merge_rooms(room, other, [:beds]).status() == 200
    }

    expect send_room(two.atlas, "K", twin) == room
    expect send_room(compass, "K", Details { beds: twin.beds }) == room
    combined = two.editor.get("/hotels/{two.survivor}/combined")
    expect combined.int_at("room_types.size") == 1
    expect combined.json_at("room_types.0.agreed.beds") == `{"single":2}`
  })
}

test "a code's new beds are only compared with its previous description" {
  with_server(() => {
    two = duplicates()
    (room, _, _) = (send_room(two.atlas, "K", king), send_room(two.beacon, "K", king), two.merge())
    for supplier in [two.atlas, two.beacon] {
      expect send_room(supplier, "K", Details { ..king, beds: none }) == room
    }

    expect send_room(two.beacon, "K", twin) == room
  })
}

test "a conflict that an editor accepted outlasts the supplier's next feed" {
  with_server(() => {
    two = duplicates()
    (ours, theirs) = (send_room(two.atlas, "K", king), send_room(two.beacon, "K", garden_king))
    _ = (two.merge(), two.merge_rooms(ours, theirs, [:view]))
    expect send_room(two.beacon, "K", garden_king) == ours
  })
}

test "an accepted conflict ends once its supplier has dropped the detail" {
  with_server(() => {
    hotel = feed([[plain_king], [plain_garden_king]])
    (two, room) = (hotel.two, hotel.rooms[0][0])
    expect two.merge_rooms(room, hotel.rooms[1][0], [:view]).status() == 200
    expect send_room(two.beacon, "R0", Details { ..plain_king, view: none }) == room

    own = send_room(two.beacon, "R0", plain_garden_king)
    expect own != room and two.doubts() == [(room, own)]
    listed = two.editor.get("/hotels/{two.survivor}/doubtful-pairs")
    expect listed.json_at("items.0.conflicts") == `["view"]`
    expect listed.json_at("items.0.missing")
      == `["step_free","wide_doors","roll_in_shower","grab_bars","visual_alarm"]`
  })
}

test "beds that change during a merge end up apart, whichever comes first" (seed: sim.Seed) {
  set_time_limit(2m)
  with_server(() => {
    two = duplicates()
    _ = (send_room(two.atlas, "K", king), send_room(two.beacon, "K", king))
    replies = race(seed, () => two.merge(), () => put_room(two.beacon, "K", twin))
    expect replies.all(reply => reply.status() == 200)
    expect room_type_of(two.atlas, "K") != room_type_of(two.beacon, "K")
  })
}
