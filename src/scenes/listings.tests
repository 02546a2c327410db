import server/scenarios
import ./steps { join, send_listing, with_server }

with scenarios

test "a listing's code belongs to its supplier, and sending it again updates it" {
  with_server(() => {
    (atlas, beacon) = (join("atlas", :supplier), join("beacon", :supplier))
    hotel = send_listing(atlas, "Miramar")
    expect send_listing(beacon, "Miramar") != hotel

    renamed = atlas.put("/supplier/listings/H", `{"name":"Grand Miramar","address":"Porto"}`)
    expect renamed.int_at("hotel_id") == hotel and renamed.text_at("name") == "Grand Miramar"
  })
}

test "a listing needs a name and a supplier" {
  with_server(() => {
    (atlas, gail) = (join("atlas", :supplier), join("gail", :guest))
    expect atlas.put("/supplier/listings/H", `{"name":" ","address":"Porto"}`).status() == 400
    expect gail.put("/supplier/listings/H", `{"name":"Mine","address":"Porto"}`).status() == 403
  })
}
