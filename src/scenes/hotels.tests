import json
import server/scenarios
import ../samples { king, twin }
import ./steps { join, send_listing, send_room, with_server }

with scenarios

test "a guest searches and pages through the hotels" {
  with_server(() => {
    (atlas, gail) = (join("atlas", :supplier), join("gail", :guest))
    (miramar, ritz) = (send_listing(atlas, "Miramar"), send_listing(atlas, "Ritz", "R"))

    first = gail.get("/hotels?limit=1")
    expect first.int_at("items.0.id") == miramar
    expect gail.get("/hotels?after={first.text_at("next")}").int_at("items.0.id") == ritz
    expect gail.get("/hotels?search=rITZ").int_at("items.0.id") == ritz
    expect gail.get("/hotels?search=porto").int_at("items.size") == 2
    expect gail.get("/hotels?search=%25").int_at("items.size") == 0
  })
}

test "a search needs the same accents, typed the same way" {
  with_server(() => {
    (atlas, gail) = (join("atlas", :supplier), join("gail", :guest))
    _ = send_listing(atlas, "H\u{f4}tel \u{c9}toile")
    found = ["H\u{f4}tel", "h\u{f4}tel", "Hotel", "Ho\u{302}tel"].map(words => {
      gail.get("/hotels?search={words.percent_encode()}").int_at("items.size")
    })

    expect found == [1, 1, 0, 0]
  })
}

test "a hotel shows its own room types" {
  with_server(() => {
    (atlas, gail) = (join("atlas", :supplier), join("gail", :guest))
    (miramar, _) = (send_listing(atlas, "Miramar"), send_listing(atlas, "Ritz", "R"))
    (room, _) = (send_room(atlas, "K", king), send_room(atlas, "T", twin, "R"))

    shown = gail.get("/hotels/{miramar}")
    expect shown.int_at("room_types.size") == 1 and shown.int_at("room_types.0.id") == room
    expect shown.text_at("room_types.0.name") == "atlas K"
    expect shown.json_at("room_types.0.details") == json.encode(king)
    expect gail.get("/hotels/99").status() == 404
  })
}
