import server/db
import server/scenarios
import server/test_db
import ./samples { king }
import ./scenes/steps {
  add_account, add_offer, join, reserve, send_listing, send_room, with_server,
}

with scenarios

// How a copy of the first reservation differs from it. `reworded` replaces parts of its promise.
data Change {
  code_offset: Int = 0,
  listing_offset: Int = 0,
  surcharge: Int = 0,
  currency: Text = "EUR",
  reworded: Text = "\{}",
}

fn add_copy(guest_id: Int, change: Change) {
  guest = Guest { id: guest_id }
  db.transaction(tx => tx.execute("""
    insert into {reservations_to_add(guest)}
      (guest_id, offer_id, room_code_id, listing_id,
        check_in, check_out, nightly_price, currency, promise)
    select guest_id, offer_id, room_code_id + {change.code_offset},
      listing_id + {change.listing_offset}, check_in, check_out,
      nightly_price + {change.surcharge}, {change.currency}, promise || {change.reworded}::text::jsonb
    from {own_reservations(guest)}
    """))
}

test "no statement can add a reservation whose wording, price, room or listing isn't its offer's" {
  with_server(() => {
    (atlas, id) = (join("atlas", :supplier), add_account("gail", :guest))
    (hotel, gail) = (send_listing(atlas, "Miramar"), steps.sign_in("gail", id))
    _ = send_listing(atlas, "Miramar", "H2")
    _ = (send_room(atlas, "K", king), send_room(atlas, "K2", king), add_offer(atlas, "K"))
    expect reserve(gail, gail.get("/hotels/{hotel}/offers")).status() == 201

    with db.Pool = db.new_pool(), db.Db = test_db.of_scene() {
      for change in [
        Change { code_offset: 1 },
        Change { listing_offset: 1 },
        Change { surcharge: 1 },
        Change { currency: "USD" },
        Change { reworded: `{"hotel_name":"Ritz"}` },
        Change { reworded: `{"details":{"accessibility":{}}}` },
      ] {
        expect add_copy(id, change) fails error.Error { status: 403, .. }
      }

      add_copy(id, Change {})
    }

    expect gail.get("/reservations").int_at("items.size") == 2
  })
}
