// These tests find each route by themselves, including any that's added later.
import json
import server/access_test { Customer }
import server/request_search
import server/scenarios { TestClient }
import server/test_db
import ../details { Detail }
import ../samples { garden_king, king, twin }
import ./steps {
  add_account, add_offer, admin, join, merge, merge_rooms, send_listing, send_room, sign_in,
  with_server,
}

with scenarios

// Merges a hotel's two rooms. The test can't find a sheet's hash and its ids by itself.
fn settle(editor: TestClient, hotel: Int) {
  sheet = editor.get("/hotels/{hotel}/review-sheet")
  room_types = List.filled_by(2, i => sheet.int_at("room_types.{i}.id"))
  group = steps.Group { room_types, accept: Detail.all.list(), overrule: true }
  expect steps.answer(editor, hotel, sheet.text_at("sheet_hash"), [group]).status() == 200
}

// A customer is a supplier with two hotels, a guest who has stayed in one, and that one's manager.
fn set_up(name: Str) -> Customer {
  (supplier, guest) = (join("{name} supplier", :supplier), join("{name} guest", :guest))
  editor = join("editor", :editor)
  manager_id = add_account("{name} manager", :manager)
  manager = sign_in("{name} manager", manager_id)

  hotels = ["A", "B", "C"].map(letter => {
    code = "{name}-{letter}"
    hotel = send_listing(supplier, "Hotel {code}", code)
    _ = send_room(supplier, "{code}-1", king, code)
    _ = send_room(supplier, "{code}-2", if letter == "A" { twin } else { garden_king }, code)
    hotel
  })

  _ = merge(editor, hotels[0], hotels[1])
  extra = [3, 4, 5].map(n => send_room(supplier, "{name}-A-{n}", garden_king, "{name}-A"))
  decision = json.object().put("duplicate", extra[1]).put("accept", ["view"]).put("overrule", true)
  _ = editor.post("/room-types/{extra[0]}/merge", decision.finish())

  // A merge only works once, so the test can't find one for each `accept` and `overrule` by itself.
  for detail in Detail.all.filter(detail => detail != :view) {
    room = send_room(supplier, "{name}-A-{detail}", garden_king, "{name}-A")
    _ = merge_rooms(editor, extra[0], room, [detail], overrule: true)
  }

  late = send_room(supplier, "{name}-B-3", twin, "{name}-B")
  _ = merge_rooms(editor, extra[0], late, [:beds, :view], overrule: false)

  _ = editor.post(
    "/room-types/{extra[0]}/keep-apart",
    json.object().put("other", extra[2]).finish(),
  )
  settle(editor, hotels[2])
  _ = steps.move_room(supplier, "{name}-A-2", "{name}-C")
  _ = editor.put("/hotels/{hotels[0]}/managers/{manager_id}", "")
  _ = add_offer(supplier, "{name}-A-1")

  offers = guest.get("/hotels/{hotels[0]}/offers")
  id = steps.reserve(guest, offers, check_in: "2027-03-01").int_at("id")
  _ = steps.reserve(guest, offers)
  _ = guest.put(
    "/reservations/{id}/review",
    json.object().put("rating", 4).put("text", name).finish(),
  )

  for (client, list) in [(guest, "/hotels"), (supplier, "/supplier/reservations")] {
    _ = client.get("{list}?after={client.get("{list}?limit=1").text_at("next")}")
  }

  _ = editor.get("/hotels/{hotels[0]}/doubtful-pairs?after=1-2")

  Customer {
    people: [supplier, guest, manager],
    staff: [admin(), editor],
    staff_only: [
      "/accounts/*", "/hotels/:id/merge", "/hotels/:id/doubtful-pairs", "/hotels/:id/managers/*",
      "/hotels/:id/review-sheet", "/hotels/:id/decisions", "/room-types/*", "/review-queue",
    ],
    refused: [
      (editor, "/accounts/*"),
      (editor, "/supplier/*"),
      (guest, "/supplier/*"),
      (manager, "/supplier/*"),
      (editor, "/reservations/*"),
      (supplier, "/reservations/*"),
      (manager, "/reservations/*"),
      (guest, "/hotels/:id/combined"),
      (supplier, "/hotels/:id/combined"),
    ],
    never_changes: [
      ([guest, manager], "select * from room_code"),
      ([editor], "select id, name, description, details from room_code"),
      ([guest, manager, editor], "select id, name, address from listing"),
      ([guest, manager, editor], "select * from offer"),
      ([supplier, manager, editor], "select * from reservation"),
      ([supplier, manager, editor], "select * from review"),
    ],
  }
}

test "each route keeps customers apart, and refuses the wrong roles" {
  set_time_limit(10m)
  access_test.run(
    with_server,
    set_up,
    [
      // The catalog is the same for everyone.
      :shared("GET /hotels"),
      :shared("GET /hotels/:id"),
      :shared("GET /hotels/:id/offers"),
      :shared("GET /hotels/:id/reviews"),
      :shared_input("POST /reservations", "offer_id"),
      :shared_input("POST /reservations", "promise_hash"),
    ],
    read_rows: test_db.rows,
  )
}

test "no request panics, or breaks one of the database's rules" (seed: request_search.Seed) {
  set_time_limit(10m)
  request_search.run(with_server, seed, name => {
    customer = set_up(name)
    Customer { people: customer.people + customer.staff }
  })
}
