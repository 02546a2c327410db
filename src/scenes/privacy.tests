// Only its guest and its supplier may learn anything of a reservation. Each scene is played in two
// worlds that differ in a secret, and outsiders have to be sent the same bytes in both.
import server/scenarios { Reply, TestClient, anonymous }
import server/two_worlds
import ../samples { king }
import ./steps {
  Duplicates, Group, add_account, add_offer, admin, answer, duplicates, join, reserve, send_room,
  sign_in, split, with_server,
}

with scenarios

// A merged room that both suppliers offer. Gail's secret is a reservation with Atlas.
data Hotel { two: Duplicates, gail: TestClient, hugo: TestClient, manager: TestClient }

fn open_hotel() -> Hotel {
  (two, manager_id) = (duplicates(), add_account("mia", :manager))
  _ = (send_room(two.atlas, "K", king), send_room(two.beacon, "K", king), two.merge())
  _ = (add_offer(two.atlas, "K"), add_offer(two.beacon, "K"))
  _ = two.editor.put("/hotels/{two.survivor}/managers/{manager_id}", "")
  Hotel {
    two,
    gail: join("gail", :guest),
    hugo: join("hugo", :guest),
    manager: sign_in("mia", manager_id),
  }
}

fn Hotel.outsiders(self) -> List<TestClient> {
  [@hugo, @two.beacon, @manager, @two.editor, admin(), anonymous()]
}

fn Hotel.offers(self, query: Str) -> Reply { @hugo.get("/hotels/{@two.survivor}/offers{query}") }

test "nobody else can tell that a guest has a reservation" {
  set_time_limit(5m)
  two_worlds.run(with_server, worlds => {
    hotel = open_hotel()
    from_atlas = hotel.offers("?limit=1")
    from_beacon = hotel.offers("?after={from_atlas.text_at("next")}")
    _ = reserve(hotel.hugo, from_beacon)

    secret = worlds.secretly(
      owner: hotel.gail,
      outsiders: hotel.outsiders(),
      () => reserve(hotel.gail.with_header("idempotency-key", "k"), from_atlas, "2027-03-01"),
    )

    // Hugo takes the same room, for the same nights and with the same key, and then tries hers.
    own = reserve(hotel.hugo.with_header("idempotency-key", "k"), from_atlas, "2027-03-01")
    _ = reserve(hotel.hugo, from_beacon)
    for id in [own.int_at("id"), secret.int_at("id")] {
      _ = hotel.hugo.get("/reservations/{id}")
      _ = hotel.hugo.put("/reservations/{id}/review", `{"rating":4}`)
    }

    // An editor regroups the reserved room as they would any other.
    two = hotel.two
    (reserved, late) = (two.atlas.get("/supplier/rooms/K"), send_room(two.beacon, "K2", king))
    expect two.merge_rooms(late, reserved.int_at("room_type_id"), overrule: true).status() == 200
    alone = split(two.editor, late, reserved.int_at("id")).int_at("room_type_id")
    expect two.keep_apart(late, alone).status() == 204
    (hash, group) = (two.sheet_hash(), Group { room_types: [late, alone], overrule: true })
    statuses = hotel.outsiders().map(one => answer(one, two.survivor, hash, [group]).status())
    expect statuses == [403, 403, 403, 200, 409, 401]

    worlds.also_get(["/reservations?limit=1", "/supplier/reservations?limit=1"])
  })
}

test "a supplier can't tell which guest made a reservation, or wrote its review" {
  set_time_limit(5m)
  two_worlds.run(with_server, worlds => {
    hotel = open_hotel()
    offers = hotel.offers("?limit=1")
    _ = worlds.secretly_either(
      owner: hotel.gail,
      outsiders: [hotel.two.atlas],
      () => stay_and_review(hotel.gail, offers),
      () => stay_and_review(hotel.hugo, offers),
    )
  })
}

fn stay_and_review(guest: TestClient, offers: Reply) -> Reply {
  reserved = reserve(guest, offers, "2027-03-01")
  expect guest.put("/reservations/{reserved.int_at("id")}/review", `{"rating":2}`).status() == 204
  reserved
}
