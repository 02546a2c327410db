import json
import sim
import server/scenarios { Reply }
import server/test_db
import ../details { Details }
import ../room_types { Merged }
import ../samples { garden_king, king, plain_garden_king, plain_king, plain_twin }
import ./steps {
  Group, add_account, add_offer, admin, answer, feed, is_refused, join, merge, move_room,
  put_named_room, race, reserve, room_type_of, send_listing, send_room, sign_in, with_server,
}

with scenarios

fn merges_in(reply: Reply) -> List<(Int, Int)> {
  merged = json.decode<List<Merged>>(reply.json_at("merged_rooms"))
  merged.map(pair => (pair.survivor, pair.duplicate))
}

fn names_group(refusal: Reply, first: Int) -> Bool {
  refusal.text_at("error").starts_with("in the group of room type {first}, ")
}

test "sending back the suggestions settles a hotel, and offers and reviews follow" {
  with_server(() => {
    hotel = feed(List.filled(3, [plain_king, plain_garden_king, plain_twin].list()))
    (two, gail) = (hotel.two, join("gail", :guest))
    (a, b, c) = (hotel.rooms[0], hotel.rooms[1], hotel.rooms[2])
    offer = add_offer(hotel.suppliers[2], "R0")
    reserved = reserve(gail, gail.get("/hotels/{two.survivor}/offers"), "2027-03-01")
    reservation = "/reservations/{reserved.int_at("id")}"
    expect gail.put("{reservation}/review", `{"rating":4}`).status() == 204

    reply = two.answer(two.suggested().map(room_types => Group { room_types }))
    expect merges_in(reply) == [0, 1, 2].flat_map(i => [(a[i], b[i]), (a[i], c[i])].list())
    expect reply.int_at("kept_apart") == 0 and reply.int_at("doubtful_pairs") == 0
    expect two.doubts() == []

    filter = "room_type_id={a[0]}"
    expect gail.get("/hotels/{two.survivor}/offers?{filter}").int_at("items.0.id") == offer
    expect gail.get("/hotels/{two.survivor}/reviews?{filter}").int_at("items.0.rating") == 4
    expect gail.get(reservation).json_at("promise") == reserved.json_at("promise")
  })
}

test "a group has to accept each conflict between any two of its rooms" {
  with_server(() => {
    hotel = feed([[plain_king], [Details { ..plain_king, view: :partial_sea }], [plain_twin]])
    (two, a, b, c) = (hotel.two, hotel.rooms[0][0], hotel.rooms[1][0], hotel.rooms[2][0])
    expect two.suggested() == []
    refusal = two.answer([Group { room_types: [c, a, b], accept: [:beds] }])
    expect is_refused(refusal, "unaccepted_conflict") and names_group(refusal, c)

    reply = two.answer([Group { room_types: [c, a, b], accept: [:beds, :view] }])
    expect merges_in(reply) == [(c, a), (c, b)]
    shown = two.editor.get("/hotels/{two.survivor}/combined")
    expect shown.int_at("room_types.size") == 1 and shown.int_at("room_types.0.id") == c
    expect [0, 1].map(i => shown.text_at("room_types.0.disagreements.{i}.detail"))
      == ["beds", "view"]
  })
}

test "a silent first room doesn't hide a conflict between the others" {
  with_server(() => {
    hotel = feed([[Details {}], [plain_king], [plain_twin]])
    refusal = hotel.two.answer([Group { room_types: hotel.rooms.map(ids => ids[0]) }])
    expect is_refused(refusal, "unaccepted_conflict")
  })
}

test "each group needs its own overrule, and a refusal undoes the groups before it" {
  with_server(() => {
    hotel = feed(List.filled(3, [plain_king, plain_twin].list()))
    (two, kings, twins) =
      (hotel.two, hotel.rooms.map(ids => ids[0]), hotel.rooms.map(ids => ids[1]))
    expect two.keep_apart(twins[1], twins[2]).status() == 204
    expect two.suggested() == [kings]

    before = two.sheet().body
    first = Group { room_types: kings, overrule: each(false, true) }
    refusal = two.answer([first, Group { room_types: twins }])
    expect is_refused(refusal, "known_to_differ") and names_group(refusal, twins[0])
    expect two.sheet().body == before

    expect two.answer([first, Group { room_types: twins, overrule: true }]).status() == 200
    expect two.sheet().int_at("room_types.size") == 2
  })
}

test "an answer is refused once a feed has changed a room, but not for a repeat or a sale" {
  with_server(() => {
    hotel = feed([[plain_king], [plain_king]])
    (two, gail, hash) = (hotel.two, join("gail", :guest), hotel.two.sheet_hash())
    _ = (put_named_room(two.beacon, "R0", "Room", plain_king), add_offer(two.beacon, "R0"))
    expect reserve(gail, gail.get("/hotels/{two.survivor}/offers")).status() == 201
    expect two.sheet_hash() == hash

    _ = put_named_room(two.beacon, "R0", "Suite", plain_king)
    group = Group { room_types: hotel.rooms.map(ids => ids[0]) }
    expect is_refused(answer(two.editor, two.survivor, hash, [group]), "sheet_changed")
    expect two.doubts().size == 1

    reply = answer(admin(), two.duplicate, two.sheet_hash(), [group])
    expect reply.int_at("hotel_id") == two.survivor and two.doubts() == []
  })
}

test "an answer's refusals come in order" {
  with_server(() => {
    hotel = feed([[plain_king, plain_twin, plain_king], [plain_twin, plain_king, plain_king]])
    (two, a, b) = (hotel.two, hotel.rooms[0], hotel.rooms[1])
    expect two.merge_rooms(a[2], b[2]).status() == 200
    _ = send_listing(two.atlas, "Ritz", "R")
    elsewhere = send_room(two.atlas, "K", plain_king, "R")

    before = two.sheet().body
    (conflicting, separate) =
      (Group { room_types: [a[0], b[0]] }, Group { room_types: [a[1], a[2]] })
    malformed: List<List<Int>> = [[], [a[1]], [a[1], a[1]], [a[1], b[0]]]
    for room_types in malformed {
      groups: List<Group> = [conflicting, Group { room_types }]
      expect answer(two.editor, two.survivor, "stale", groups).status() == 400
    }

    for stranger in [elsewhere, b[2], 99] {
      groups: List<Group> = [conflicting, Group { room_types: [a[1], stranger] }]
      expect is_refused(answer(two.editor, two.survivor, "stale", groups), "sheet_changed")
      expect two.answer(groups).status() == 400
    }

    expect is_refused(two.answer([conflicting, separate]), "unaccepted_conflict")
    expect is_refused(two.answer([separate, conflicting]), "known_to_differ")
    expect answer(two.editor, 99, "stale", []).status() == 404
    expect merges_in(two.answer([])) == [] and two.sheet().body == before
  })
}

test "a hotel's manager can neither read its sheet nor answer it" {
  with_server(() => {
    (two, id) = (feed([[plain_king], [plain_king]]).two, add_account("mia", :manager))
    expect two.editor.put("/hotels/{two.survivor}/managers/{id}", "").status() == 204
    mia = sign_in("mia", id)
    expect mia.get("/hotels/{two.survivor}/review-sheet").status() == 403
    expect answer(mia, two.survivor, two.sheet_hash(), []).status() == 403
  })
}

test "an answer needs a hash and groups, and none of it may be null" {
  with_server(() => {
    hotel = feed([[plain_king], [plain_king]])
    (path, hash) = ("/hotels/{hotel.two.survivor}/decisions", json.quote(hotel.two.sheet_hash()))
    ids = json.encode(hotel.rooms.map(rooms => rooms[0]))
    for body in [
      `{"groups":[]}`,
      `{"sheet_hash":HASH}`,
      `{"sheet_hash":null,"groups":[]}`,
      `{"sheet_hash":HASH,"groups":null}`,
      `{"sheet_hash":HASH,"groups":[],"keep_rest_apart":null}`,
      `{"sheet_hash":HASH,"groups":[null]}`,
      `{"sheet_hash":HASH,"groups":[{"room_types":null}]}`,
      `{"sheet_hash":HASH,"groups":[{"room_types":IDS,"accept":null}]}`,
      `{"sheet_hash":HASH,"groups":[{"room_types":IDS,"overrule":null}]}`,
    ] {
      expect hotel.two.editor.post(path, body.replace("HASH", hash).replace("IDS", ids)).status()
        == 400
    }

    plain = `{"sheet_hash":HASH,"groups":[{"room_types":IDS}]}`
    expect hotel.two.editor.post(path, plain.replace("HASH", hash).replace("IDS", ids)).status()
      == 200
  })
}

// ## Keeping the rest apart

test "the rest are kept apart by their codes, and a later room still comes up for review" {
  with_server(() => {
    hotel = feed([[plain_king], [plain_king], [plain_garden_king]])
    (two, a, b, c) = (hotel.two, hotel.rooms[0][0], hotel.rooms[1][0], hotel.rooms[2][0])
    reply = two.answer([Group { room_types: [a, b] }], keep_rest_apart: true)
    expect reply.int_at("kept_apart") == 1 and reply.int_at("doubtful_pairs") == 0
    expect two.doubts() == [] and is_refused(two.merge_rooms(a, c, [:view]), "known_to_differ")
    expect two.answer([], keep_rest_apart: true).int_at("kept_apart") == 0

    moved = send_room(two.beacon, "R0", Details { ..plain_king, capacity: 3 })
    expect two.doubts() == [(a, moved)]

    dune = join("dune", :supplier)
    (listing, _) = (send_listing(dune, "Miramar"), send_room(dune, "K", plain_king))
    expect merge(two.editor, two.survivor, listing).int_at("doubtful_pairs") == 4
  })
}

test "too many pairs are refused, counting those that are left after the merges" {
  set_time_limit(2m)
  with_server(() => {
    hotel = feed(List.filled(2, List.filled(32, Details {})))
    (two, before) = (hotel.two, hotel.two.sheet())
    expect before.int_at("doubtful_pairs") == 1024 and two.suggested() == []
    expect is_refused(two.answer([], keep_rest_apart: true), "too_many_pairs")
    expect two.sheet().body == before.body

    reply =
      two.answer([Group { room_types: hotel.rooms.map(ids => ids[0]) }], keep_rest_apart: true)
    expect reply.int_at("kept_apart") == 961 and reply.int_at("doubtful_pairs") == 0
    expect two.doubts() == []
  })
}

test "1,000 pairs can be kept apart at once, and a refusal of 1,001 undoes the merges" {
  set_time_limit(2m)
  with_server(() => {
    hotel = feed([List.filled(14, Details {}), List.filled(78, Details {})])
    (two, before) = (hotel.two, hotel.two.sheet().body)
    group = Group { room_types: hotel.rooms.map(ids => ids[0]) }
    expect is_refused(two.answer([group], keep_rest_apart: true), "too_many_pairs")
    expect two.sheet().body == before

    expect two.keep_apart(hotel.rooms[0][1], hotel.rooms[1][1]).status() == 204
    expect two.answer([group], keep_rest_apart: true).int_at("kept_apart") == 1000
  })
}

// ## Races and failures

test "of two answers to one sheet at once, one is refused" (seed: sim.Seed) {
  set_time_limit(2m)
  with_server(() => {
    hotel = feed([[plain_king], [plain_king]])
    (two, hash) = (hotel.two, hotel.two.sheet_hash())
    group = Group { room_types: hotel.rooms.map(ids => ids[0]) }
    replies = race(
      seed,
      () => answer(two.editor, two.survivor, hash, [group]),
      () => answer(admin(), two.survivor, hash, [], keep_rest_apart: true),
    )

    winner = replies.find_where(reply => reply.status() == 200) else panic("both were refused")
    expect is_refused(replies[1 - winner], "sheet_changed")
    expect two.sheet().int_at("room_types.size") == 1 + winner and two.doubts() == []
  })
}

test "an answer never takes effect after a feed has renamed one of its rooms" (seed: sim.Seed) {
  set_time_limit(2m)
  with_server(() => {
    two = feed([[plain_king], [plain_king]]).two
    hash = two.sheet_hash()

    // This answer writes nothing that the feed reads, so Postgres sees no conflict between them.
    replies = race(
      seed,
      () => answer(two.editor, two.survivor, hash, [], keep_rest_apart: true),
      () => {
        renamed = put_named_room(two.atlas, "R0", "Suite", plain_king)
        decided_by_then = test_db.rows("select id from decision")
        sim.sleep(1s)
        expect test_db.rows("select id from decision") == decided_by_then
        renamed
      },
    )

    expect replies[1].status() == 200
    is_settled = two.doubts() == []
    expect if is_settled {
      replies[0].status() == 200
    } else {
      is_refused(replies[0], "sheet_changed")
    }
  })
}

test "an answer and a merge of its hotel at once act as if one came first" (seed: sim.Seed) {
  set_time_limit(2m)
  with_server(() => {
    (two, dune) = (feed([[plain_king], [plain_king]]).two, join("dune", :supplier))
    (other, hash, has_room) = (send_listing(dune, "Miramar"), two.sheet_hash(), seed / 2 % 2 == 0)
    if has_room { _ = send_room(dune, "K", plain_king) }
    [answered, merged] = race(
      seed,
      () => answer(two.editor, two.survivor, hash, [], keep_rest_apart: true),
      () => merge(admin(), other, two.survivor),
    ) else panic("that's two replies")

    // A merge that brings no room leaves the sheet as it was.
    is_saved = answered.status() == 200
    expect is_saved or (has_room and is_refused(answered, "sheet_changed"))
    left = admin().get("/hotels/{other}/review-sheet").int_at("doubtful_pairs")
    expect left == if not has_room { 0 } else if is_saved { 2 } else { 3 }
    expect admin().get("/review-queue").int_at("items.size") == min(left, 1)
    if has_room { expect merged.int_at("doubtful_pairs") == left }
  })
}

test "a decision that's overruled in two hotels at once ends in both, and no further" (
  seed: sim.Seed,
) {
  set_time_limit(5m)
  with_server(() => {
    // The first two suppliers' codes are kept from the last two's, and one of each is moved.
    hotel = feed([[king], [king], [garden_king], [garden_king]])
    (two, suppliers) = (hotel.two, hotel.suppliers)
    expect two.keep_apart(hotel.rooms[0][0], hotel.rooms[2][0]).status() == 204
    annexes = [1, 3].map(n => send_listing(suppliers[n], "Annex", "A"))
    _ = merge(two.editor, annexes[0], annexes[1])
    for n in [1, 3] { expect move_room(suppliers[n], "R0", "A").status() == 200 }

    rooms = suppliers.map(supplier => room_type_of(supplier, "R0"))
    hashes = [two.survivor, annexes[0]].map(id => {
      (id, admin().get("/hotels/{id}/review-sheet").text_at("sheet_hash"))
    })

    replies = race(
      seed,
      () => overrule(hashes[0].0, hashes[0].1, rooms[0], rooms[2]),
      () => overrule(hashes[1].0, hashes[1].1, rooms[1], rooms[3]),
    )
    expect replies.all(reply => reply.status() == 200)

    // With each code by itself, only the first and last, and the middle two, are still kept apart.
    _ = send_room(suppliers[2], "R0", Details { ..garden_king, capacity: 3 })
    for n in [1, 3] { expect move_room(suppliers[n], "R0", "H").status() == 200 }
    own = suppliers.map(supplier => room_type_of(supplier, "R0"))
    asked =
      [(0, 1), (0, 2), (1, 3), (2, 3)].map(((i, j)) => (min(own[i], own[j]), max(own[i], own[j])))
    expect two.doubts() == asked.sorted()
  })
}

fn overrule(hotel: Int, sheet_hash: Str, a: Int, b: Int) -> Reply {
  answer(admin(), hotel, sheet_hash, [
    Group { room_types: [a, b], accept: [:view], overrule: true },
  ])
}

test "an answer that repeats its idempotency key gets the first reply" {
  with_server(() => {
    two = feed([[plain_king], [plain_king]]).two
    (editor, hash) = (two.editor.with_header("idempotency-key", "k"), two.sheet_hash())
    expect is_refused(answer(editor, two.survivor, "stale", []), "sheet_changed")

    _ = simulate(only: [:lost_reply], () => answer(editor, two.survivor, hash, [], true))
    expect answer(editor, two.survivor, hash, [], true).int_at("kept_apart") == 1
    expect is_refused(answer(editor, two.survivor, hash, []), "key_reused")
    expect is_refused(answer(two.editor, two.survivor, hash, [], true), "sheet_changed")
  })
}

test "an idempotency key is for one editor's answer to one hotel" {
  with_server(() => {
    two = feed([[plain_king], [plain_king]]).two
    others = [two.atlas, two.beacon].map(supplier => {
      listing = send_listing(supplier, "Ritz", "R")
      _ = send_room(supplier, "K", plain_king, "R")
      listing
    })

    expect merge(two.editor, others[0], others[1]).int_at("doubtful_pairs") == 1
    (editor, hash) = (two.editor.with_header("idempotency-key", "k"), two.sheet_hash())
    expect answer(editor, two.survivor, hash, [], true).int_at("kept_apart") == 1
    expect is_refused(answer(editor, others[0], hash, [], true), "key_reused")
    expect two.editor.get("/hotels/{others[0]}/doubtful-pairs").int_at("items.size") == 1

    colleague = join("ed", :editor).with_header("idempotency-key", "k")
    expect is_refused(answer(colleague, two.survivor, hash, [], true), "sheet_changed")
  })
}

test "whatever fails, an answer takes effect in full or not at all" {
  set_time_limit(5m)
  with_server(() => {
    hotel = feed(List.filled(2, [plain_king, plain_garden_king].list()))
    (two, hash) = (hotel.two, hotel.two.sheet_hash())
    group = Group { room_types: hotel.rooms.map(ids => ids[0]) }
    reply = simulate(() => answer(two.editor, two.survivor, hash, [group], keep_rest_apart: true))
    [counts] = test_db.rows("""
      select (select count(distinct room_type_id) from room_code), (select count(*) from decision),
        (select count(*) from review_queue)
      """)
      else panic("that's one row")

    is_done = counts == [some("3"), some("1"), some("0")]
    is_undone = counts == [some("4"), some("0"), some("1")]
    expect is_done or (is_undone and reply.end is not :status(200))
  })
}
