import sim
import server/scenarios { Reply }
import ../samples { garden_king, king, king_of_unknown_view, roll_in_king, twin }
import ./steps {
  Duplicates, duplicates, join, merge, put_room, room_type_of, send_listing, send_room, split, race,
  with_server,
}

with scenarios

fn split_beacon(two: Duplicates, room: Int) -> Reply {
  split(two.editor, room, two.beacon.get("/supplier/rooms/K").int_at("id"))
}

test "an editor splits a code from its room type, and isn't asked about the pair again" {
  with_server(() => {
    two = duplicates()
    (room, _, _) = (send_room(two.atlas, "K", king), send_room(two.beacon, "K", king), two.merge())

    own = split_beacon(two, room).int_at("room_type_id")
    expect own != room and room_type_of(two.beacon, "K") == own
    expect room_type_of(two.atlas, "K") == room and two.doubts() == []
    expect split_beacon(two, room).status() == 404
    expect split_beacon(two, own).text_at("code") == "only_code"
  })
}

test "undoing a wrong merge leaves an earlier decision with the rooms that it was about" {
  with_server(() => {
    (two, compass) = (duplicates(), join("compass", :supplier))
    _ = (two.merge(), merge(two.editor, two.survivor, send_listing(compass, "Miramar")))
    [a, b, c] = [two.atlas, two.beacon, compass].map(supplier => send_room(supplier, "K", king))
      else panic("that's three rooms")

    expect two.keep_apart(b, c).status() == 204
    expect two.merge_rooms(a, b).status() == 200
    own = split_beacon(two, a).int_at("room_type_id")

    expect two.doubts() == [(a, c)]
    expect two.merge_rooms(own, c).text_at("code") == "known_to_differ"
    expect two.merge_rooms(a, c).status() == 200
  })
}

test "a code leaves its room type when its supplier starts to contradict the others" {
  with_server(() => {
    two = duplicates()
    (room, _, _) = (send_room(two.atlas, "K", king), send_room(two.beacon, "K", king), two.merge())

    expect send_room(two.beacon, "K", king_of_unknown_view) == room
    expect send_room(two.beacon, "K", each(twin, roll_in_king, garden_king)) != room
    expect room_type_of(two.atlas, "K") == room
  })
}

test "a conflict that an editor accepted outlasts the supplier's next feed" {
  with_server(() => {
    two = duplicates()
    (ours, theirs) = (send_room(two.atlas, "K", king), send_room(two.beacon, "K", garden_king))
    _ = (two.merge(), two.merge_rooms(ours, theirs, [:view]))
    expect send_room(two.beacon, "K", garden_king) == ours
  })
}

test "beds that change during a merge end up apart, whichever comes first" (seed: sim.Seed) {
  set_time_limit(2m)
  with_server(() => {
    two = duplicates()
    _ = (send_room(two.atlas, "K", king), send_room(two.beacon, "K", king))
    replies = race(seed, () => two.merge(), () => put_room(two.beacon, "K", twin))
    expect replies.all(reply => reply.status() == 200)
    expect room_type_of(two.atlas, "K") != room_type_of(two.beacon, "K")
  })
}
