// In a supplier's room, a null means what leaving it out does: that the supplier didn't say.
import json { Tree }
import random
import sim
import server/scenarios { Reply }
import ../details { Accessibility, Details }
import ../samples { king }
import ./steps { add_offer, duplicates, join, reserve, send_listing, send_room, with_server }

with scenarios

const room_k: Str = "/supplier/rooms/K"

const null_accessibility = `{"listing":"H","name":"King","details":`
  + `{"beds":{"king":1},"capacity":2,"view":"sea","accessibility":null}}`

const shown_without_features: Str =
  `{"beds":{"king":1},"capacity":2,"view":"sea","accessibility":{}}`

const features: Str = `["step_free","wide_doors","roll_in_shower","grab_bars","visual_alarm"]`

const accessible_king = Details {
  ..king,
  accessibility: Accessibility {
    step_free: true,
    wide_doors: true,
    roll_in_shower: true,
    grab_bars: true,
    visual_alarm: true,
  },
}

test "a room whose accessibility is null is saved with every feature unknown" {
  with_server(() => {
    two = duplicates()
    expect two.atlas.put(room_k, null_accessibility).status() == 200
    expect two.atlas.get(room_k).json_at("details") == shown_without_features
  })
}

test "a room whose description and details are null is saved with neither" {
  with_server(() => {
    body = `{"listing":"H","name":"King","description":null,"details":null}`
    saved = duplicates().atlas.put(room_k, body)
    expect saved.status() == 200
    expect saved.json_at("description") == `""`
    expect saved.json_at("details") == `{"accessibility":{}}`
  })
}

test "a null accessibility agrees neither with another null nor with a no" {
  with_server(() => {
    two = duplicates()
    ours = two.atlas.put(room_k, null_accessibility).int_at("room_type_id")
    theirs = if each(true, false) {
      two.beacon.put(room_k, null_accessibility).int_at("room_type_id")
    } else {
      send_room(two.beacon, "K", king)
    }

    expect two.merge().json_at("merged_rooms") == "[]"
    expect two.doubts() == [(ours, theirs)]
    pairs = two.editor.get("/hotels/{two.survivor}/doubtful-pairs")
    expect pairs.json_at("items.0.conflicts") == "[]"
    expect pairs.json_at("items.0.missing") == features
  })
}

test "a null accessibility takes back a merged room's features, but not a reservation's" {
  with_server(() => {
    (two, gail) = (duplicates(), join("gail", :guest))
    room = send_room(two.atlas, "K", accessible_king)
    _ = send_room(two.beacon, "K", accessible_king)
    expect two.merge().int_at("merged_rooms.size") == 1
    _ = add_offer(two.beacon, "K")
    id = reserve(gail, gail.get("/hotels/{two.survivor}/offers")).int_at("id")

    revised = two.beacon.put(room_k, null_accessibility)
    expect revised.status() == 200 and revised.int_at("room_type_id") == room

    shown = two.editor.get("/hotels/{two.survivor}/combined")
    expect shown.json_at("room_types.0.agreed") == shown_without_features
    expect shown.json_at("room_types.0.unconfirmed") == features
    expect shown.json_at("room_types.0.disagreements") == "[]"
    expect gail.get("/reservations/{id}").json_at("promise.details") == json.encode(accessible_king)
  })
}

test "a null bed count, listing or name is refused, as is an unknown name even if it's null" {
  with_server(() => {
    two = duplicates()
    saved = two.atlas.put(room_k, null_accessibility)
    expect saved.status() == 200

    for (good, bad) in [
      (`{"king":1}`, `{"king":1,"single":null}`),
      (`"name":"King"`, `"name":null`),
      (`"listing":"H"`, `"listing":null`),
      (`"accessibility":null`, `"accessibility":{"lift":true}`),
      (`"accessibility":null`, `"accessibility":{"lift":null}`),
      (`"accessibility":null`, `"balcony":null`),
      (`"name":"King"`, `"name":"King","floor":null`),
      (`{"king":1}`, `{"king":1,"cot":null}`),
      (`"sea"`, `"nice"`),
    ] {
      expect two.atlas.put(room_k, null_accessibility.replace(good, bad)).status() == 400
      expect two.atlas.get(room_k).body == saved.body
    }
  })
}

// Returns the path of each part that a supplier may leave unknown, inner parts first. It finds them
// in the body, so a detail that's added later is tried too.
fn optional_parts(value: json.Node, path: List<Text> = []) -> List<List<Text>> {
  var parts = List<List<Text>>()
  for member in value.as_object() else return parts {
    if member.name is "listing" | "name" { continue }
    inner = path + [member.name]
    if member.name != "beds" { parts += optional_parts(member.value, inner) }
    parts.push(inner)
  }

  parts
}

// Expects the saved room to say all that `stated` does, and nothing more.
fn expect_only(stated: Tree, saved: Reply) {
  var details = json.parse(saved.json_at("details")).tree()
  if stated.at("details").get("accessibility") is none {
    expect details.remove("accessibility")?.json() == "\{}"
  }

  expect details.json() == (stated.get("details")?.json() else "\{}")
  expect saved.text_at("description") == (stated.at("description").opt_text() else "")
}

test "whatever is null or left out is unknown, in a new room or an old one" (seed: sim.Seed) {
  set_time_limit(2m)
  with_server(() => {
    atlas = join("atlas", :supplier)
    _ = send_listing(atlas, "Miramar")
    var rng = random.new(seed)
    in_full = json.object()
      .put("listing", "H")
      .put("name", "King")
      .put("description", "Quiet")
      .put("details", [king, accessible_king][rng.below(2)])
      .finish()
    whole = json.parse(in_full).tree()
    parts = optional_parts(whole.root())

    // Each part takes a turn at being unknown, along with a few others.
    for turn, chosen in parts {
      var left_out = copy whole, nulled = copy whole
      for part in parts {
        if part == chosen or rng.below(6) == 0 {
          expect left_out.remove_at(part) is not none
          expect nulled.put_at(part, :null)
        }
      }

      for (way, body) in [("left-out", left_out.json()), ("null", nulled.json())] {
        path = "/supplier/rooms/{way}-{turn}"
        added = atlas.put(path, body)
        expect added.status() == 200
        expect_only(left_out, added)
        expect_only(whole, atlas.put(path, in_full))
        expect atlas.put(path, body).body == added.body
      }
    }
  })
}

test "null is refused in an editor's merge of rooms, and in a review's text" {
  with_server(() => {
    (two, gail) = (duplicates(), join("gail", :guest))
    _ = two.merge()
    (ours, theirs) = (send_room(two.atlas, "K", king), send_room(two.beacon, "K", king))
    (path, body) = ("/room-types/{ours}/merge", "\{\"duplicate\":{theirs}")
    for field in ["accept", "overrule"] {
      expect two.editor.post(path, "{body},\"{field}\":null}").status() == 400
    }

    expect two.editor.post(path, "{body}}").status() == 200

    _ = add_offer(two.atlas, "K")
    id = reserve(gail, gail.get("/hotels/{two.survivor}/offers"), "2027-03-01").int_at("id")
    expect gail.put("/reservations/{id}/review", `{"rating":4,"text":null}`).status() == 400
    expect gail.put("/reservations/{id}/review", `{"rating":4}`).status() == 204
  })
}
