import error
import server/db
import server/scenarios
import server/test_db
import ../details { Details }
import ../room_types
import ../samples { garden_king, king, king_of_unknown_view, roll_in_king, twin }
import ../turns
import ./steps { duplicates, send_listing, send_room, with_server }

with scenarios

test "a merge leaves doubtful pairs for review, and says why" {
  with_server(() => {
    two = duplicates()
    ours = send_room(two.atlas, "K", king)
    garden = send_room(two.beacon, "G", garden_king)
    vague = send_room(two.beacon, "U", king_of_unknown_view)
    _ = (send_room(two.beacon, "T", twin), send_room(two.beacon, "R", roll_in_king), two.merge())
    expect two.doubts() == [(ours, garden), (ours, vague)]

    listed = two.editor.get("/hotels/{two.duplicate}/doubtful-pairs")
    expect listed.json_at("items.0.conflicts") == `["view"]`
    expect listed.json_at("items.0.missing") == "[]"
    expect listed.json_at("items.1.conflicts") == "[]"
    expect listed.json_at("items.1.missing") == `["view"]`
  })
}

test "a tie is left for review, and so is a room that arrives after the merge" {
  with_server(() => {
    two = duplicates()
    (standard, deluxe) = (send_room(two.atlas, "S", king), send_room(two.atlas, "D", king))
    (our_twin, theirs) = (send_room(two.atlas, "T", twin), send_room(two.beacon, "K", king))
    expect two.merge().int_at("merged_rooms.size") == 0

    late = send_room(two.beacon, "T", twin)
    expect two.doubts() == [(standard, theirs), (deluxe, theirs), (our_twin, late)]
  })
}

test "a pair that's kept apart isn't asked about again" {
  with_server(() => {
    two = duplicates()
    (ours, theirs) = (send_room(two.atlas, "K", king), send_room(two.beacon, "G", garden_king))
    expect two.keep_apart(ours, theirs).text_at("code") == "different_hotels"

    _ = two.merge()
    expect two.keep_apart(ours, ours).status() == 400
    expect two.keep_apart(ours, 99).status() == 404
    expect two.keep_apart(theirs, ours).status() == 204
    expect two.keep_apart(ours, theirs).status() == 204
    _ = send_room(two.beacon, "G", garden_king)
    expect two.doubts() == []
  })
}

test "doubtful pairs come a hundred at a time" {
  with_server(() => {
    two = duplicates()
    ours = List.filled_by(11, n => send_room(two.atlas, "R{n}", Details {}))
    theirs = List.filled_by(11, n => send_room(two.beacon, "R{n}", Details {}))

    _ = two.merge()
    path = "/hotels/{two.survivor}/doubtful-pairs"
    first = two.editor.get(path)
    second = two.editor.get("{path}?after={first.text_at("next")}")
    expect first.int_at("items.size") == 100 and second.int_at("items.size") == 21
    for i in 0..121 {
      page = if i < 100 { first } else { second }
      expect page.json_at("items.{i % 100}.room_types") == "[{ours[i / 11]},{theirs[i % 11]}]"
    }

    expect two.editor.get("{path}?after=7").status() == 400
  })
}

test "a hotel's place in the review queue passes to its survivor" {
  with_server(() => {
    var two = duplicates()
    (ours, theirs) = (send_room(two.atlas, "K", king), send_room(two.beacon, "G", garden_king))
    expect two.merge().int_at("doubtful_pairs") == 1

    two.duplicate = two.survivor
    two.survivor = send_listing(two.atlas, "Miramar Porto", "H2")
    expect two.merge().int_at("doubtful_pairs") == 1
    expect two.doubts() == [(ours, theirs)]
  })
}

test "rooms can't be changed in another hotel's turn, or a merged listing's" {
  with_server(() => {
    two = duplicates()
    _ = (send_room(two.atlas, "K", king), send_room(two.beacon, "K", king), two.merge())
    code = two.beacon.get("/supplier/rooms/K").int_at("id")
    other = send_listing(two.atlas, "Ritz", "R")

    with db.Pool = db.new_pool(), db.Db = test_db.of_scene() {
      expect split_and_recount(code, other) fails error.Error { status: 404, .. }
      expect split_and_recount(code, two.duplicate) fails error.Error { status: 404, .. }
      expect split_and_recount(code, two.survivor) == 1
    }

    expect two.doubts().size == 1
  })
}

fn split_and_recount(room_code_id: Int, hotel_id: Int) -> Int {
  (_, count) = db.transaction(tx => {
    turns.change_rooms(edit tx, hotel_id, (same, turn) => {
      room_types.split_off(edit same, turn, room_code_id)
    })
  })

  count
}
