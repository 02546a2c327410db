import ./samples { garden_king, king, king_for_three, king_of_unknown_view, roll_in_king, twin }

fn room(listing_id: Int, described: [Details]) -> Room {
  Room { id: 0, sources: described.map(one => Source { listing_id, details: one }) }
}

// Each description is a room type of its own.
fn partners(ours: [Details], theirs: [Details]) -> List<Size?> {
  our_rooms = ours.map(one => room(1, [one]))
  their_rooms = theirs.map(one => room(2, [one]))
  List.filled_by(ours.size, at => find_partner(our_rooms, at, their_rooms))
}

test "rooms are paired by their details, in any order" {
  expect partners([king, twin, garden_king], [twin, king]) == [some(1), some(0), none]
  expect partners([king], []) == [none]
}

test "any difference or omission stops an automatic merge" {
  other = each(twin, roll_in_king, garden_king, king_for_three, king_of_unknown_view)
  expect partners([king], [other]) == [none]
  expect partners([king_of_unknown_view], [king_of_unknown_view]) == [none]
}

test "a tie on either side is left alone" {
  expect partners([king], [king, king]) == [none]
  expect partners([king, king, twin], [king, twin]) == [none, none, some(1)]
}

test "a room has to match every supplier of a merged room" {
  merged = room(1, [king, each(king_of_unknown_view, twin)])
  expect find_partner([room(2, [king])], 0, [merged]) is none
}

test "ties, omissions, capacity and view raise a doubt" {
  other = each(king, king_of_unknown_view, Details {}, king_for_three, garden_king)
  expect is_doubtful(room(1, [king]), room(2, [other]))
}

test "beds and accessibility leave no doubt, and nor does a listing that has both rooms" {
  expect not is_doubtful(room(1, [king, Details {}]), room(2, [each(twin, roll_in_king)]))
  expect not is_doubtful(room(1, [king]), room(1, [king]))
}

test "a group conflicts if any two of its rooms do, but not for a dispute inside one" {
  (silent, disputed) = (room(1, [king_of_unknown_view]), room(2, [king, garden_king]))
  expect conflict_among([silent, room(2, [king]), room(3, [garden_king])], :view)
  expect conflict_among([room(3, [king]), silent, disputed], :view)
  expect not conflict_among([silent, disputed, silent], :view)
}
