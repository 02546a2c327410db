// The codes 1 and 2 share a room type, as do 3 and 4. Code 5 has its own.
const rooms: RoomsOfCodes = Map.of_pairs([(1, 10), (2, 10), (3, 30), (4, 30), (5, 50)])

test "a code is let off only against the rooms that a code which stays is kept from" {
  // Code 2 is kept from code 4, and so from its room type, but not from code 5.
  other = Part { ours: [2], theirs: [4] }
  decision = [Part { ours: [1], theirs: [3, 5] }, each(other, other.flipped())]
  expect rooms_to_let_off(decision, 1, rooms) == Set.of([30])
  expect rooms_to_let_off(decision[..1], 1, rooms).is_empty()
}

test "letting a code off ends only its own pairs with those rooms" {
  part = Part { ours: [1, 2], theirs: [3, 5] }
  left: List<Part> = [Part { ours: [2], theirs: [3, 5] }, Part { ours: [1], theirs: [5] }]
  expect each(part, part.flipped()).let_off(1, Set.of([30]), rooms) == some(left)
  expect part.let_off(1, Set(), rooms) is none
  expect part.let_off(4, Set.of([10]), rooms) is none
}
