import json
import sim
import server/scenarios
import ../samples { king, twin }
import ./steps {
  expect_refusal, join, put_room, room_type_of, send_listing, send_room, race, with_server,
}

with scenarios

test "a code leads to one room type, however often it's sent" {
  with_server(() => {
    atlas = join("atlas", :supplier)
    hotel = send_listing(atlas, "Miramar")
    room = send_room(atlas, "K", king)
    expect send_room(atlas, "K2", king) != room
    expect send_room(atlas, "K", twin) == room

    found = atlas.get("/supplier/rooms/K")
    expect found.int_at("room_type_id") == room and found.int_at("hotel_id") == hotel
    expect found.json_at("details.beds") == `{"single":2}`
  })
}

test "a change to only the name or the text is saved" {
  with_server(() => {
    atlas = join("atlas", :supplier)
    _ = send_listing(atlas, "Miramar")
    for (name, text) in [("King", "Quiet"), ("Deluxe King", "Quiet"), ("Deluxe King", "Airy")] {
      body = json.object().put("listing", "H").put("name", name).put("description", text)
      saved = atlas.put("/supplier/rooms/K", body.finish())
      expect saved.text_at("name") == name and saved.text_at("description") == text
    }
  })
}

test "two suppliers can use the same code, but one can't use it for two hotels" {
  with_server(() => {
    (atlas, beacon) = (join("atlas", :supplier), join("beacon", :supplier))
    _ = (send_listing(atlas, "Miramar"), send_listing(atlas, "Ritz", "R"))
    room = send_room(atlas, "K", king)
    expect put_room(atlas, "K", king, "R").text_at("code") == "code_taken"

    expect beacon.get("/supplier/rooms/K").status() == 404
    expect put_room(beacon, "K", twin).status() == 404
    _ = send_listing(beacon, "Miramar")
    expect send_room(beacon, "K", twin) != room and room_type_of(atlas, "K") == room
  })
}

test "a detail that can't be understood is refused, and not taken as missing" {
  with_server(() => {
    atlas = join("atlas", :supplier)
    _ = send_listing(atlas, "Miramar")
    for bad in [
      `{"view":"nice"}`,
      `{"capacity":0}`,
      `{"beds":{"king":1,"cot":1}}`,
      `{"accessibility":{"hoist":true}}`,
    ] {
      expect atlas.put("/supplier/rooms/K", `{"listing":"H","name":"King","details":` + bad + "}")
          .status()
        == 400
    }
  })
}

test "a code that's sent twice at once gets one room type" (seed: sim.Seed) {
  set_time_limit(2m)
  with_server(() => {
    atlas = join("atlas", :supplier)
    _ = send_listing(atlas, "Miramar")
    replies = race(seed, () => put_room(atlas, "K", king), () => put_room(atlas, "K", king))
    expect replies[0].int_at("room_type_id") == replies[1].int_at("room_type_id")
  })
}

test "the database refuses to strand, repeat or delete a code" {
  with_server(() => {
    atlas = join("atlas", :supplier)
    _ = send_listing(atlas, "Miramar")
    (first, second) = (send_room(atlas, "K", king), send_room(atlas, "T", twin))
    expect_refusal(
      "codes_lead_to_survivors",
      "update room_type set merged_into = {first} where id = {second}",
    )
    expect_refusal("one_room_type_per_code", "update room_code set code = 'K'")
    expect_refusal(
      "room_code_is_kept",
      """
        with gone as (delete from room_code returning room_type_id)
        delete from room_type where id in (select room_type_id from gone)
        """,
    )
  })
}
