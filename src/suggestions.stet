// Hints for an editor about which of a hotel's room types are the same room. Unlike pairing.stet,
// this compares names and overlooks silence, so nothing may be merged on its word alone.
import json { Json }
import unicode
import ./consensus
import ./details { Beds, Capacity, Detail, View }
import ./doubts
import ./pairing { Pair, Room }

pub data Suggestion is Json { room_types: List<Int>, missing: List<Detail> }

// Room types are alike if these are equal. `features` are those that some code says the room has.
data Likeness { beds: Beds, capacity: Capacity, view: View, features: List<Detail> }

spec fn states(room: Room, shared: Likeness) -> Bool {
  every source in room.sources {
    source.details.capacity == some(shared.capacity) and source.details.view == some(shared.view)
  }
}

fn likeness(room: Room) -> Likeness? {
  claim if result is some(shared) { states(room, shared) }

  descriptions = room.sources.map(source => source.details)
  agreed = consensus.agreed(descriptions)
  Likeness {
    beds: try agreed.beds,
    capacity: try agreed.capacity,
    view: try agreed.view,
    features: Detail.all.filter(detail => {
      descriptions.any(one => one.get(detail) is some(:has_feature(true)))
    }),
  }
}

// Names match if these are equal. A word is a run of letters and numbers, with the marks that
// follow them, such as accents and vowel signs.
fn sorted_words(name: Str) -> List<Text> {
  var words = List<Text>(), word = ""
  for c in "{name} ".chars {  // The space ends the last word.
    kind = unicode.category(c).label[0]
    if kind is 'L' | 'N' or (kind == 'M' and not word.is_empty()) {
      word.push_char(c)
    } else if not word.is_empty() {
      words.push(unicode.name_key(word))
      word.clear()
    }
  }

  words.sorted()
}

spec fn are_all_listed(set: [Int], pairs: [(Int, Int)]) -> Bool {
  every x in 0..set.size {
    every y in x + 1..set.size { pairs.has((set[x], set[y])) }
  }
}

// Looking a pair up is much quicker than comparing its rooms again.
fn are_all_doubtful(set: [Int], doubtful: [(Int, Int)]) -> Bool {
  claim if result { are_all_listed(set, doubtful) }

  for x, i in set {
    for y in x + 1..set.size {
      wanted = (i, set[y])
      if doubtful.get(doubtful.partition_point(pair => pair < wanted)) != some(wanted) {
        return false
      }
    }
  }

  true
}

// Returns a set of alike rooms whole if it can, or else those of its parts that it can.
fn divide(alike: [Int], names: [Str], doubtful: [(Int, Int)]) -> List<List<Int>> {
  claim every set in result {
    are_all_listed(set, doubtful) and every i in set { alike.has(i) }
  }

  if are_all_doubtful(alike, doubtful) { return [copy alike] }
  var sets = List<List<Int>>()
  for _, part in alike.group_by(i => sorted_words(names[i])) {
    if are_all_doubtful(part, doubtful) { sets.push(part) }
  }

  sets
}

spec fn may_be_joined(rooms: [Room], apart: Set<Pair>, i: Int, j: Int) -> Bool {
  0 <= i < j < rooms.size
    and not pairing.are_sold_separately(rooms[i], rooms[j])
    and not apart.has(Pair { low: rooms[i].id, high: rooms[j].id })
    and every detail: Detail { not pairing.are_in_conflict(rooms[i], rooms[j], detail) }
}

spec fn is_safe(rooms: [Room], apart: Set<Pair>, set: [Int]) -> Bool {
  every x in 0..set.size {
    every y in x + 1..set.size { may_be_joined(rooms, apart, set[x], set[y]) }
  }
}

// Returns the number of doubtful pairs, and the sets to suggest, as positions in `rooms`.
fn find_sets(rooms: [Room], names: [Str], apart: Set<Pair>) -> (Int, List<List<Int>>) {
  claim every set in result.1 { is_safe(rooms, apart, set) }

  doubtful = doubts.undecided_pairs(rooms, apart)
  var sets = List<List<Int>>()
  for key, alike in List.filled_by(rooms.size, i => i).group_by(i => likeness(rooms[i])) {
    shared = key else continue
    prove every i in alike { 0 <= i < rooms.size and states(rooms[i], shared) }
    parts = divide(alike, names, doubtful)
    prove every set in parts { is_safe(rooms, apart, set) }
    sets.append(parts)
  }

  (doubtful.size, sets.filter(set => set.size >= 2).sorted_by(set => set[0]))
}

fn describe(rooms: [Room], set: [Int]) -> Suggestion {
  claim result.room_types.size == set.size
  claim every x, i in set { result.room_types[x] == rooms[i].id }
  claim every detail: Detail {
    result.missing.has(detail) == any i in set { pairing.is_missing(rooms[i], detail) }
  }

  Suggestion {
    room_types: set.map(i => rooms[i].id),
    missing: Detail.all.filter(detail => set.any(i => rooms[i].lacks(detail))),
  }
}

// `rooms` are in order of their ids, and each has its name in `names`. This also returns the number
// of doubtful pairs, which take too long to find twice.
pub fn suggest(rooms: [Room], names: [Str], apart: Set<Pair>) -> (Int, List<Suggestion>) {
  claim every one in result.1 {
    every x in 0..one.room_types.size {
      every y in x + 1..one.room_types.size {
        any i in 0..rooms.size {
          any j in 0..rooms.size {
            may_be_joined(rooms, apart, i, j)
              and rooms[i].id == one.room_types[x]
              and rooms[j].id == one.room_types[y]
          }
        }
      }
    }
  }

  (doubtful_pairs, sets) = find_sets(rooms, names, apart)
  (doubtful_pairs, sets.map(set => describe(rooms, set)))
}
