import json
import server/scenarios
import ../details { Details }
import ../samples { garden_king, king, plain_garden_king, plain_king, plain_king_with, plain_twin }
import ./steps {
  add_offer, admin, duplicates, feed, feed_named, join, put_named_room, reserve, send_listing,
  send_room, split, with_server,
}

with scenarios

test "a sheet has the combined listing's rooms, under any of the hotel's ids" {
  with_server(() => {
    two = duplicates()
    expect two.sheet().json_at("room_types") == "[]"
    (ours, theirs) = (send_room(two.atlas, "K", king), send_room(two.beacon, "G", garden_king))
    _ = (send_room(two.atlas, "T", plain_twin), send_room(two.beacon, "T", plain_twin))
    _ = (two.merge(), two.merge_rooms(ours, theirs, [:view]))

    (sheet, combined) = (two.sheet(), two.editor.get("/hotels/{two.survivor}/combined"))
    expect sheet.json_at("room_types") == combined.json_at("room_types")
    expect sheet.int_at("hotel_id") == two.survivor and sheet.int_at("doubtful_pairs") == 1
    expect admin().get("/hotels/{two.duplicate}/review-sheet").body == sheet.body
    expect admin().get("/hotels/99/review-sheet").status() == 404
  })
}

test "a sheet's hash changes with the codes, their wording, details or grouping, or a decision" {
  with_server(() => {
    two = duplicates()
    ours = send_room(two.atlas, "K", plain_king)
    var seen = Set.of([two.sheet_hash()])
    theirs = send_room(two.beacon, "K", plain_king)
    expect two.merge().status() == 200 and seen.add(two.sheet_hash())
    twin = send_room(two.beacon, "T", plain_twin)
    expect seen.add(two.sheet_hash())
    expect two.keep_apart(ours, twin).status() == 204 and seen.add(two.sheet_hash())
    expect two.merge_rooms(ours, theirs).status() == 200 and seen.add(two.sheet_hash())

    // This code isn't the one that names its room type.
    code = put_named_room(two.beacon, "K", "Suite", plain_king).int_at("id")
    expect seen.add(two.sheet_hash())
    body = json.object().put("listing", "H").put("name", "Suite").put("description", "Airy")
    _ = two.beacon.put("/supplier/rooms/K", body.put("details", plain_king).finish())
    expect seen.add(two.sheet_hash())
    _ = put_named_room(two.beacon, "K", "Suite", Details { ..plain_king, view: none })
    expect seen.add(two.sheet_hash())
    expect split(two.editor, ours, code).status() == 200 and seen.add(two.sheet_hash())
  })
}

test "a sheet's hash outlasts repeats, offers, reservations, reviews and other hotels" {
  with_server(() => {
    (two, gail) = (duplicates(), join("gail", :guest))
    (ours, theirs) = (send_room(two.atlas, "K", king), send_room(two.beacon, "G", garden_king))
    _ = (two.merge(), two.keep_apart(ours, theirs))
    before = two.sheet().body

    _ = (send_room(two.beacon, "G", garden_king), add_offer(two.beacon, "G"))
    id = reserve(gail, gail.get("/hotels/{two.survivor}/offers"), "2027-03-01").int_at("id")
    expect gail.put("/reservations/{id}/review", `{"rating":4}`).status() == 204
    expect two.keep_apart(theirs, ours).status() == 204
    _ = (send_listing(two.atlas, "Miramar Spa"), send_listing(two.atlas, "Ritz", "R"))
    others = ["R1", "R2"].map(code => send_room(two.atlas, code, king, "R"))
    expect two.keep_apart(others[0], others[1]).status() == 204
    expect two.sheet().body == before
  })
}

// An editor may read a sheet before the server is upgraded, and answer it afterward.
test "an unchanged sheet keeps its hash from one version to the next" {
  with_server(() => {
    // The codes' order of age isn't the order that they're shown in.
    two = duplicates()
    (twin, _) = (send_room(two.beacon, "T", plain_twin), send_room(two.beacon, "K", king))
    (garden, shared) = (send_room(two.atlas, "G", garden_king), send_room(two.atlas, "K", king))
    expect two.merge().int_at("merged_rooms.size") == 1
    for other in [garden, twin] { expect two.keep_apart(shared, other).status() == 204 }
    expect two.sheet_hash() == "96720350b06c721ca6bfb65f6ed960461d7a3f83a58fe7d9826fc69839d6ac53"
  })
}

// ## Suggestions

test "rooms that are alike are suggested, with what they leave out" {
  with_server(() => {
    hotel = feed(List.filled(3, [plain_king, plain_garden_king, plain_twin].list()))
    sheet = hotel.two.sheet()
    expect sheet.int_at("room_types.size") == 9 and sheet.int_at("doubtful_pairs") == 15
    expect hotel.two.suggested() == List.filled_by(3, i => hotel.rooms.map(ids => ids[i]))
    for i in 0..3 {
      expect sheet.json_at("suggestions.{i}.missing")
        == `["step_free","wide_doors","roll_in_shower","grab_bars","visual_alarm"]`
    }
  })
}

test "alike rooms that can't all be one are divided by their names" {
  with_server(() => {
    hotel = feed_named([
      [("Sea King", plain_king), ("Deluxe Sea King", plain_king)],
      [("Sea King (Deluxe)", plain_king), ("KING, SEA", plain_king)],
      [("Double", plain_king)],
    ])
    (a, b) = (hotel.rooms[0], hotel.rooms[1])
    expect hotel.two.sheet().int_at("doubtful_pairs") == 8
    expect hotel.two.suggested() == [[a[0], b[1]], [a[1], b[0]]]

    // Now Atlas has two rooms of one name, so that part isn't a suggestion either.
    _ = put_named_room(hotel.two.atlas, "late", "sea king", plain_king)
    expect hotel.two.suggested() == [[a[1], b[0]]]
  })
}

test "names that differ only in a vowel sign or a numeral aren't suggested as one" {
  with_server(() => {
    (one, other) = each(
      ("पीला कमरा", "पूल कमरा"),
      ("ห้องวิว", "ห้องวัว"),
      ("Suite Ⅱ", "Suite Ⅲ"),
      ("ツイン①", "ツイン②"),
    )
    hotel =
      feed_named([[(copy one, plain_king), ("Other", plain_king)], [(copy other, plain_king)]])
    (two, a, b) = (hotel.two, hotel.rooms[0], hotel.rooms[1][0])
    expect two.suggested() == []

    _ = put_named_room(two.atlas, "R1", other, plain_king)
    late = put_named_room(two.beacon, "R1", one, plain_king).int_at("room_type_id")
    expect two.suggested() == [[a[0], late], [a[1], b]]
  })
}

test "a name is still suggested with an emoji beside it, or its accent typed another way" {
  with_server(() => {
    (one, other) = each(("King ❤\u{fe0f}", "King"), ("Caf\u{e9}", "Cafe\u{301}"))
    hotel =
      feed_named([[(copy one, plain_king), ("Other", plain_king)], [(copy other, plain_king)]])
    expect hotel.two.suggested() == [[hotel.rooms[0][0], hotel.rooms[1][0]]]
  })
}

test "a suggestion needs the same stated features, an agreed view, and no decision against it" {
  with_server(() => {
    hotel = feed([
      [plain_king_with(roll_in_shower: true), plain_king],
      [plain_king_with(roll_in_shower: false)],
      [Details { ..plain_king, view: none }],
    ])
    (a, b) = (hotel.rooms[0][1], hotel.rooms[1][0])
    expect hotel.two.suggested() == [[a, b]]
    expect hotel.two.keep_apart(a, b).status() == 204
    expect hotel.two.suggested() == []
  })
}

test "a merged room has a feature if one code says so, but a view only if all of them do" {
  with_server(() => {
    roll_in = plain_king_with(roll_in_shower: true)
    hotel = feed([[plain_king], [roll_in], [roll_in]])
    (two, a, b, c) = (hotel.two, hotel.rooms[0][0], hotel.rooms[1][0], hotel.rooms[2][0])
    expect two.suggested() == [[b, c]]
    expect two.sheet().int_at("suggestions.0.missing.size") == 4

    expect two.merge_rooms(a, b).status() == 200
    expect two.suggested() == [[a, c]]
    expect two.sheet().int_at("suggestions.0.missing.size") == 5

    expect send_room(two.atlas, "R0", Details { ..plain_king, view: none }) == a
    expect two.suggested() == []
  })
}
