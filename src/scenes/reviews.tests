import sim
import server/scenarios { day, move_clock }
import ../samples { king, twin }
import ./steps {
  Duplicates, add_offer, duplicates, expect_refusal, is_refused, join, race, rate, ratings, reserve,
  send_room, stay, with_server,
}

with scenarios

test "a review follows its room through a merge and a split" {
  with_server(() => {
    (two, gail) = (duplicates(), join("gail", :guest))
    (ours, _) = (send_room(two.atlas, "K", king), send_room(two.beacon, "K", king))
    _ = add_offer(two.beacon, "K")
    id = reserve(gail, gail.get("/hotels/{two.duplicate}/offers")).int_at("id")
    move_clock(day * 11)
    expect gail.put("/reservations/{id}/review", `{"rating":5,"text":"Quiet"}`).status() == 204

    reviews = "/hotels/{two.survivor}/reviews"
    expect gail.get(reviews).int_at("items.size") == 0
    _ = two.merge()
    expect gail.get("{reviews}?room_type_id={ours}").text_at("items.0.text") == "Quiet"

    own = send_room(two.beacon, "K", twin)
    expect gail.get("{reviews}?room_type_id={ours}").int_at("items.size") == 0
    expect gail.get(reviews).int_at("items.0.room_type_id") == own
  })
}

test "a stay gets one review, from its own guest, once it has begun" {
  with_server(() => {
    (two, gail) = (duplicates(), join("gail", :guest))
    _ = (send_room(two.atlas, "K", king), add_offer(two.atlas, "K"))
    id = reserve(gail, gail.get("/hotels/{two.survivor}/offers")).int_at("id")
    path = "/reservations/{id}/review"
    move_clock(day * 8)
    expect gail.put(path, `{"rating":5}`).text_at("code") == "too_early"

    move_clock(day)
    expect join("hugo", :guest).put(path, `{"rating":1}`).status() == 404
    expect gail.put(path, `{"rating":6}`).status() == 400
    expect gail.put(path, `{"rating":5}`).status() == 204
    expect gail.put(path, `{"rating":3}`).status() == 204

    listed = gail.get("/hotels/{two.survivor}/reviews")
    expect listed.int_at("items.size") == 1 and listed.int_at("items.0.rating") == 3
  })
}

// Each of the two listings has a room on offer.
fn on_sale() -> Duplicates {
  two = duplicates()
  for supplier in [two.atlas, two.beacon] {
    _ = (send_room(supplier, "K", king), add_offer(supplier, "K"))
  }

  two
}

test "a guest reviews a hotel once, whichever suppliers they reserved from" {
  with_server(() => {
    (two, gail, hugo) = (on_sale(), join("gail", :guest), join("hugo", :guest))
    (hotel, _) = (two.survivor, two.merge())
    (first, second) = (stay(gail, two.atlas, "K"), stay(gail, two.beacon, "K"))
    expect rate(gail, first, 1).status() == 204
    expect is_refused(rate(gail, second, 1), "already_reviewed")
    expect is_refused(rate(gail, stay(gail, two.atlas, "K"), 1), "already_reviewed")
    expect rate(gail, stay(gail, two.atlas, "K", "2027-03-10"), 1).text_at("code") == "too_early"

    expect rate(gail, first, 2).status() == 204
    expect rate(hugo, stay(hugo, two.atlas, "K"), 5).status() == 204
    expect ratings(gail, hotel) == [2, 5]
  })
}

test "two reviews that a merge brings together both stay, and their guest gets no third" {
  with_server(() => {
    (two, gail) = (on_sale(), join("gail", :guest))
    stays = [stay(gail, two.atlas, "K"), stay(gail, two.beacon, "K")]
    for id in stays { expect rate(gail, id, 1).status() == 204 }
    expect two.merge().status() == 200
    expect ratings(gail, two.survivor) == [1, 1]

    expect rate(gail, stays[0], 2).status() == 204 and rate(gail, stays[1], 3).status() == 204
    expect is_refused(rate(gail, stay(gail, two.atlas, "K"), 4), "already_reviewed")
    expect ratings(gail, two.survivor) == [2, 3]
  })
}

test "of a guest's two first reviews of a hotel at once, one is refused" (seed: sim.Seed) {
  set_time_limit(2m)
  with_server(() => {
    (two, gail) = (on_sale(), join("gail", :guest))
    (hotel, _) = (two.survivor, two.merge())
    (first, second) = (stay(gail, two.atlas, "K"), stay(gail, two.beacon, "K"))
    replies = race(seed, () => rate(gail, first, 1), () => rate(gail, second, 2))
    expect replies.count(reply => reply.status() == 204) == 1
    expect replies.count(reply => is_refused(reply, "already_reviewed")) == 1
    expect ratings(gail, hotel) == if replies[0].status() == 204 { [1] } else { [2] }
  })
}

test "the database refuses to lose an offer or a review, or to move one to another code" {
  with_server(() => {
    (two, gail) = (duplicates(), join("gail", :guest))
    _ = (send_room(two.atlas, "K", king), send_room(two.atlas, "T", twin))
    (_, unsold) = (add_offer(two.atlas, "K"), add_offer(two.atlas, "K"))
    id = reserve(gail, gail.get("/hotels/{two.survivor}/offers"), "2027-03-01").int_at("id")
    expect gail.put("/reservations/{id}/review", `{"rating":5}`).status() == 204

    expect_refusal("offer_is_kept", "delete from offer where id = {unsold}")
    expect_refusal("review_is_kept", "delete from review")
    expect_refusal("review_is_of_the_reserved_room", "update review set room_code_id = 2")
    expect_refusal(
      "offer_is_only_withdrawn",
      "update offer set is_withdrawn = true, room_code_id = 2",
    )
    expect_refusal(
      "offer_is_only_withdrawn",
      "update offer set is_withdrawn = true, nightly_price = 1",
    )
  })
}
