// In a supplier's room, a null means what leaving it out does: that the supplier didn't say.
import json
import server/scenarios
import ../details { Accessibility, Details }
import ../samples { king }
import ./steps { add_offer, duplicates, join, reserve, send_room, with_server }

with scenarios

const room_k: Str = "/supplier/rooms/K"

const null_accessibility = `{"listing":"H","name":"King","details":`
  + `{"beds":{"king":1},"capacity":2,"view":"sea","accessibility":null}}`

const shown_without_features: Str =
  `{"beds":{"king":1},"capacity":2,"view":"sea","accessibility":{}}`

const features: Str = `["step_free","wide_doors","roll_in_shower","grab_bars","visual_alarm"]`

const accessible_king = Details {
  ..king,
  accessibility: Accessibility {
    step_free: true,
    wide_doors: true,
    roll_in_shower: true,
    grab_bars: true,
    visual_alarm: true,
  },
}

test "a room whose accessibility is null is saved with every feature unknown" {
  with_server(() => {
    two = duplicates()
    expect two.atlas.put(room_k, null_accessibility).status() == 200
    expect two.atlas.get(room_k).json_at("details") == shown_without_features
  })
}

test "a room whose description and details are null is saved with neither" {
  with_server(() => {
    body = `{"listing":"H","name":"King","description":null,"details":null}`
    saved = duplicates().atlas.put(room_k, body)
    expect saved.status() == 200
    expect saved.json_at("description") == `""`
    expect saved.json_at("details") == `{"accessibility":{}}`
  })
}

test "a null accessibility agrees neither with another null nor with a no" {
  with_server(() => {
    two = duplicates()
    ours = two.atlas.put(room_k, null_accessibility).int_at("room_type_id")
    theirs = if each(true, false) {
      two.beacon.put(room_k, null_accessibility).int_at("room_type_id")
    } else {
      send_room(two.beacon, "K", king)
    }

    expect two.merge().json_at("merged_rooms") == "[]"
    expect two.doubts() == [(ours, theirs)]
    pairs = two.editor.get("/hotels/{two.survivor}/doubtful-pairs")
    expect pairs.json_at("items.0.conflicts") == "[]"
    expect pairs.json_at("items.0.missing") == features
  })
}

test "a null accessibility takes back a merged room's features, but not a reservation's" {
  with_server(() => {
    (two, gail) = (duplicates(), join("gail", :guest))
    room = send_room(two.atlas, "K", accessible_king)
    _ = send_room(two.beacon, "K", accessible_king)
    expect two.merge().int_at("merged_rooms.size") == 1
    _ = add_offer(two.beacon, "K")
    id = reserve(gail, gail.get("/hotels/{two.survivor}/offers")).int_at("id")

    revised = two.beacon.put(room_k, null_accessibility)
    expect revised.status() == 200 and revised.int_at("room_type_id") == room

    shown = two.editor.get("/hotels/{two.survivor}/combined")
    expect shown.json_at("room_types.0.agreed") == shown_without_features
    expect shown.json_at("room_types.0.unconfirmed") == features
    expect shown.json_at("room_types.0.disagreements") == "[]"
    expect gail.get("/reservations/{id}").json_at("promise.details") == json.encode(accessible_king)
  })
}

test "a null bed count, listing or name is refused, as is an unknown name even if it's null" {
  with_server(() => {
    two = duplicates()
    saved = two.atlas.put(room_k, null_accessibility)
    expect saved.status() == 200

    for (good, bad) in [
      (`{"king":1}`, `{"king":1,"single":null}`),
      (`"name":"King"`, `"name":null`),
      (`"listing":"H"`, `"listing":null`),
      (`"accessibility":null`, `"accessibility":{"lift":true}`),
      (`"accessibility":null`, `"accessibility":{"lift":null}`),
      (`"accessibility":null`, `"balcony":null`),
      (`"name":"King"`, `"name":"King","floor":null`),
      (`{"king":1}`, `{"king":1,"cot":null}`),
      (`"sea"`, `"nice"`),
    ] {
      expect two.atlas.put(room_k, null_accessibility.replace(good, bad)).status() == 400
      expect two.atlas.get(room_k).body == saved.body
    }
  })
}
