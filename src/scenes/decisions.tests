import sim
import server/scenarios { TestClient }
import ../details { Beds, Details }
import ../samples { garden_king, king, king_for_three, king_of_unknown_view, roll_in_king, twin }
import ./steps {
  Duplicates, duplicates, feed, is_refused, join, merge, race, room_type_of, send_listing,
  send_room, split, with_server,
}

with scenarios

test "an editor merges a doubtful pair, which settles its rivals too" {
  with_server(() => {
    two = duplicates()
    (sea, garden) = (send_room(two.atlas, "S", king), send_room(two.atlas, "G", garden_king))
    vague = send_room(two.beacon, "U", king_of_unknown_view)
    expect two.merge_rooms(sea, vague).text_at("code") == "different_hotels"

    _ = two.merge()
    expect two.merge_rooms(sea, vague).status() == 200
    expect room_type_of(two.beacon, "U") == sea and two.doubts() == []
    expect two.merge_rooms(garden, vague).text_at("code") == "already_merged"
  })
}

test "an editor has to accept each conflict, including one that arose since they looked" {
  with_server(() => {
    two = duplicates()
    (ours, theirs) = (send_room(two.atlas, "K", king), send_room(two.beacon, "K", garden_king))
    _ = two.merge()
    expect two.merge_rooms(ours, theirs).text_at("code") == "unaccepted_conflict"

    _ = send_room(two.beacon, "K", twin)
    expect two.merge_rooms(ours, theirs, [:view]).text_at("error").contains("beds")
    expect two.merge_rooms(ours, theirs, [:beds]).status() == 200
  })
}

test "an editor merges rooms whose beds and accessibility conflict, by naming both" {
  with_server(() => {
    two = duplicates()
    (ours, theirs) = (send_room(two.atlas, "K", roll_in_king), send_room(two.beacon, "T", twin))
    _ = two.merge()
    expect two.merge_rooms(ours, theirs, [:beds]).text_at("code") == "unaccepted_conflict"
    expect two.merge_rooms(ours, theirs, [:roll_in_shower]).text_at("code") == "unaccepted_conflict"
    expect two.merge_rooms(ours, theirs, [:beds, :roll_in_shower]).status() == 200
    expect room_type_of(two.beacon, "T") == ours
  })
}

test "an accepted conflict on beds keeps a later twin of that room out of review" {
  with_server(() => {
    hotel = feed([[king], [Details { ..king, beds: Beds { queen: 1 } }]])
    (two, room, compass) = (hotel.two, hotel.rooms[0][0], join("compass", :supplier))
    expect two.merge_rooms(room, hotel.rooms[1][0], [:beds]).status() == 200

    (listing, late) = (send_listing(compass, "Miramar"), send_room(compass, "K", king))
    report = merge(two.editor, two.survivor, listing)
    expect report.json_at("merged_rooms") == "[]" and report.int_at("doubtful_pairs") == 0
    expect two.sheet().int_at("room_types.size") == 2
    expect is_refused(two.merge_rooms(room, late), "unaccepted_conflict")
    expect two.merge_rooms(room, late, [:beds]).status() == 200
  })
}

test "two editors who settle a tie differently don't join the rooms that tied" (seed: sim.Seed) {
  set_time_limit(2m)
  with_server(() => {
    two = duplicates()
    tied = [send_room(two.atlas, "S", king), send_room(two.atlas, "D", king)]
    theirs = send_room(two.beacon, "K", king)
    _ = two.merge()
    replies =
      race(seed, () => two.merge_rooms(theirs, tied[0]), () => two.merge_rooms(theirs, tied[1]))
    expect replies.map(reply => reply.status()).sorted() == [200, 409]
    expect room_type_of(two.atlas, "S") != room_type_of(two.atlas, "D")
  })
}

test "a decision to keep rooms apart follows the survivor, until it's overruled" {
  with_server(() => {
    (two, compass) = (duplicates(), join("compass", :supplier))
    _ = (two.merge(), merge(two.editor, two.survivor, send_listing(compass, "Miramar")))
    [a, b, c] = [two.atlas, two.beacon, compass].map(supplier => send_room(supplier, "K", king))
      else panic("that's three rooms")

    expect two.keep_apart(b, c).status() == 204
    expect two.merge_rooms(a, b).status() == 200
    expect two.doubts() == []
    expect two.merge_rooms(a, c).text_at("code") == "known_to_differ"
    expect two.merge_rooms(a, c, overrule: true).status() == 200
  })
}

// Atlas's and Beacon's kings are the room type `a`, which is kept apart from Compass's `c`.
data Decided { two: Duplicates, compass: TestClient, a: Int, c: Int }

fn decided() -> Decided {
  two = duplicates()
  (a, _, _) = (send_room(two.atlas, "K", king), send_room(two.beacon, "K", king), two.merge())
  compass = two.add_supplier("compass")
  c = send_room(compass, "K", garden_king)
  expect two.keep_apart(a, c).status() == 204
  Decided { two, compass, a, c }
}

// Splits off the supplier's code K, and returns its new room type.
fn split_king(two: Duplicates, supplier: TestClient) -> Int {
  code = supplier.get("/supplier/rooms/K")
  split(two.editor, code.int_at("room_type_id"), code.int_at("id")).int_at("room_type_id")
}

test "a decision outlasts a new description, and an overrule ends only its own part" {
  with_server(() => {
    Decided { two, a, c, .. } = decided()
    b = send_room(two.beacon, "K", king_for_three)
    expect b != a and two.doubts() == [(a, b)]

    refusal = two.merge_rooms(b, c, [:capacity, :view])
    expect refusal.status() == 409 and refusal.text_at("code") == "known_to_differ"
    expect two.merge_rooms(b, c, [:capacity, :view], overrule: true).status() == 200
    expect two.doubts() == []
    expect two.merge_rooms(a, b, [:capacity, :view]).text_at("code") == "known_to_differ"
    expect two.merge_rooms(a, b, [:capacity, :view], overrule: true).status() == 200
  })
}

test "a decision outlasts a move that's for the others' silence" {
  with_server(() => {
    Decided { two, a, c, .. } = decided()
    expect send_room(two.atlas, "K", Details { ..king, beds: none }) == a
    b = send_room(two.beacon, "K", twin)
    expect send_room(two.beacon, "K", king) == b
    expect b != a and two.doubts() == [(a, b)]
    expect two.merge_rooms(b, c, [:view]).text_at("code") == "known_to_differ"
  })
}

test "a code that joined after a decision takes nothing with it, and isn't left holding it" {
  with_server(() => {
    Decided { two, compass, a, c } = decided()
    dune = two.add_supplier("dune")
    expect two.merge_rooms(c, send_room(dune, "K", garden_king)).status() == 200
    if each(true, false) {
      d = send_room(dune, "K", king)
      expect two.doubts() == [(a, d), (c, d)]
    } else {
      moved = send_room(compass, "K", king)
      expect two.doubts() == [(a, c), (c, moved)]
    }
  })
}

test "an overruled decision doesn't come back with a new description" {
  with_server(() => {
    Decided { two, compass, a, c } = decided()
    expect two.merge_rooms(a, c, [:view], overrule: true).status() == 200
    moved = send_room(compass, "K", king_for_three)
    expect two.doubts() == [(a, moved)]
  })
}

test "a code that an editor splits off leaves the decision to those that stay" {
  with_server(() => {
    Decided { two, a, c, .. } = decided()

    // It makes no difference that the code has been away and come back.
    if each(false, true) {
      away = send_room(two.beacon, "K", king_for_three)
      expect two.merge_rooms(a, send_room(two.beacon, "K", king)).int_at("duplicate") == away
    }

    b = split_king(two, two.beacon)
    expect two.doubts() == [(c, b)]
    listed = two.editor.get("/hotels/{two.survivor}/doubtful-pairs")
    expect listed.json_at("items.0.conflicts") == `["view"]`
  })
}

test "undoing an overrule by a split keeps the rest of the decision" {
  with_server(() => {
    Decided { two, compass, a, c } = decided()
    b = send_room(two.beacon, "K", king_for_three)
    expect two.merge_rooms(b, c, [:capacity, :view], overrule: true).status() == 200
    own = split_king(two, compass)
    expect two.doubts() == [(a, b)]
    expect two.merge_rooms(a, own, [:view]).text_at("code") == "known_to_differ"
  })
}
