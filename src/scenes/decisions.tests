import sim
import server/scenarios
import ../samples { garden_king, king, king_of_unknown_view, roll_in_king, twin }
import ./steps { duplicates, join, merge, room_type_of, send_listing, send_room, race, with_server }

with scenarios

test "an editor merges a doubtful pair, which settles its rivals too" {
  with_server(() => {
    two = duplicates()
    (sea, garden) = (send_room(two.atlas, "S", king), send_room(two.atlas, "G", garden_king))
    vague = send_room(two.beacon, "U", king_of_unknown_view)
    expect two.merge_rooms(sea, vague).text_at("code") == "different_hotels"

    _ = two.merge()
    expect two.merge_rooms(sea, vague).status() == 200
    expect room_type_of(two.beacon, "U") == sea and two.doubts() == []
    expect two.merge_rooms(garden, vague).text_at("code") == "already_merged"
  })
}

test "an editor has to accept each conflict, including one that arose since they looked" {
  with_server(() => {
    two = duplicates()
    (ours, theirs) = (send_room(two.atlas, "K", king), send_room(two.beacon, "K", garden_king))
    _ = two.merge()
    expect two.merge_rooms(ours, theirs).text_at("code") == "unaccepted_conflict"

    _ = send_room(two.beacon, "K", twin)
    expect two.merge_rooms(ours, theirs, [:view]).text_at("error").contains("beds")
    expect two.merge_rooms(ours, theirs, [:beds]).status() == 200
  })
}

test "an editor merges rooms whose beds and accessibility conflict, by naming both" {
  with_server(() => {
    two = duplicates()
    (ours, theirs) = (send_room(two.atlas, "K", roll_in_king), send_room(two.beacon, "T", twin))
    _ = two.merge()
    expect two.merge_rooms(ours, theirs, [:beds]).text_at("code") == "unaccepted_conflict"
    expect two.merge_rooms(ours, theirs, [:roll_in_shower]).text_at("code") == "unaccepted_conflict"
    expect two.merge_rooms(ours, theirs, [:beds, :roll_in_shower]).status() == 200
    expect room_type_of(two.beacon, "T") == ours
  })
}

test "two editors who settle a tie differently don't join the rooms that tied" (seed: sim.Seed) {
  set_time_limit(2m)
  with_server(() => {
    two = duplicates()
    tied = [send_room(two.atlas, "S", king), send_room(two.atlas, "D", king)]
    theirs = send_room(two.beacon, "K", king)
    _ = two.merge()
    replies =
      race(seed, () => two.merge_rooms(theirs, tied[0]), () => two.merge_rooms(theirs, tied[1]))
    expect replies.map(reply => reply.status()).sorted() == [200, 409]
    expect room_type_of(two.atlas, "S") != room_type_of(two.atlas, "D")
  })
}

test "a decision to keep rooms apart follows the survivor, until it's overruled" {
  with_server(() => {
    (two, compass) = (duplicates(), join("compass", :supplier))
    _ = (two.merge(), merge(two.editor, two.survivor, send_listing(compass, "Miramar")))
    [a, b, c] = [two.atlas, two.beacon, compass].map(supplier => send_room(supplier, "K", king))
      else panic("that's three rooms")

    expect two.keep_apart(b, c).status() == 204
    expect two.merge_rooms(a, b).status() == 200
    expect two.doubts() == []
    expect two.merge_rooms(a, c).text_at("code") == "known_to_differ"
    expect two.merge_rooms(a, c, overrule: true).status() == 200
  })
}
