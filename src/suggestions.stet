// Hints for an editor about which of a hotel's room types are the same room. Unlike pairing.stet,
// this compares names and overlooks silence, so nothing may be merged on its word alone.
import json { Json }
import unicode
import ./consensus
import ./details { Beds, Capacity, Detail, View }
import ./pairing { Pair, Room }

pub data Suggestion is Json { room_types: List<Int>, missing: List<Detail> }

// Room types are alike if these are equal. `features` are those that some code says the room has.
data Likeness { beds: Beds, capacity: Capacity, view: View, features: List<Detail> }

spec fn states(room: Room, shared: Likeness) -> Bool {
  every source in room.sources {
    source.details.capacity == some(shared.capacity) and source.details.view == some(shared.view)
  }
}

fn likeness(room: Room) -> Likeness? {
  claim if result is some(shared) { states(room, shared) }

  descriptions = room.sources.map(source => source.details)
  agreed = consensus.agreed(descriptions)
  Likeness {
    beds: try agreed.beds,
    capacity: try agreed.capacity,
    view: try agreed.view,
    features: Detail.all.filter(detail => {
      descriptions.any(one => one.get(detail) is some(:has_feature(true)))
    }),
  }
}

// Names match if these are equal. A word is a run of letters and numbers, with the marks that
// follow them, such as accents and vowel signs.
fn sorted_words(name: Str) -> List<Text> {
  var words = List<Text>(), word = ""
  for c in "{name} ".chars {  // The space ends the last word.
    kind = unicode.category(c).label[0]
    if kind is 'L' | 'N' or (kind == 'M' and not word.is_empty()) {
      word.push_char(c)
    } else if not word.is_empty() {
      words.push(unicode.name_key(word))
      word.clear()
    }
  }

  words.sorted()
}

spec fn is_listed(a: Room, b: Room, pairs: [Pair]) -> Bool {
  any pair in pairs { pair.low == a.id and pair.high == b.id }
}

spec fn are_all_listed(set: [Room], pairs: [Pair]) -> Bool {
  every x in 0..set.size {
    every y in x + 1..set.size { is_listed(set[x], set[y], pairs) }
  }
}

// Looking a pair up is much quicker than comparing its rooms again.
fn are_all_doubtful(set: [Room], doubtful: [Pair]) -> Bool {
  claim if result { are_all_listed(set, doubtful) }

  for x, room in set {
    for y in x + 1..set.size {
      wanted = Pair { low: room.id, high: set[y].id }
      if doubtful.get(doubtful.partition_point(pair => pair < wanted)) != some(wanted) {
        return false
      }
    }
  }

  true
}

// The name of each room type, by its id.
pub type Names = Map<Int, Text>

// Returns a set of alike rooms whole if it can, or else those of its parts that it can.
fn divide(alike: [Room], names: Names, doubtful: [Pair]) -> List<List<Room>> {
  claim every set in result {
    are_all_listed(set, doubtful) and every room in set { alike.has(room) }
  }

  if are_all_doubtful(alike, doubtful) { return [copy alike] }
  var sets = List<List<Room>>()
  for _, part in alike.group_by(room => sorted_words(names[room.id])) {
    if are_all_doubtful(part, doubtful) { sets.push(part) }
  }

  sets
}

// The two are a doubtful pair, and not because they conflict.
spec fn go_together(a: Room, b: Room, doubtful: [Pair]) -> Bool {
  is_listed(a, b, doubtful)
    and not pairing.are_in_conflict(a, b, :capacity)
    and not pairing.are_in_conflict(a, b, :view)
}

spec fn all_go_together(set: [Room], rooms: [Room], doubtful: [Pair]) -> Bool {
  (every room in set { rooms.has(room) }) and every x in 0..set.size {
    every y in x + 1..set.size { go_together(set[x], set[y], doubtful) }
  }
}

fn find_sets(rooms: [Room], names: Names, doubtful: [Pair]) -> List<List<Room>> {
  claim every set in result { all_go_together(set, rooms, doubtful) }

  var sets = List<List<Room>>()
  for key, alike in rooms.group_by(room => likeness(room)) {
    shared = key else continue
    prove every room in alike { rooms.has(room) and states(room, shared) }
    parts = divide(alike, names, doubtful)
    prove every set in parts { all_go_together(set, rooms, doubtful) }
    sets.append(parts)
  }

  sets.filter(set => set.size >= 2).sorted_by(set => set[0].id)
}

fn describe(set: [Room]) -> Suggestion {
  claim result.room_types.size == set.size
  claim every x, room in set { result.room_types[x] == room.id }
  claim every detail: Detail {
    result.missing.has(detail) == any room in set { pairing.is_missing(room, detail) }
  }

  Suggestion {
    room_types: set.map(room => room.id),
    missing: Detail.all.filter(detail => set.any(room => room.lacks(detail))),
  }
}

// `rooms` are in order of their ids, and `doubtful` is what `doubts.undecided_pairs` found of them.
pub fn suggest(rooms: [Room], names: Names, doubtful: [Pair]) -> List<Suggestion> {
  claim every one in result {
    every x in 0..one.room_types.size {
      every y in x + 1..one.room_types.size {
        any a in rooms {
          any b in rooms {
            go_together(a, b, doubtful) and a.id == one.room_types[x] and b.id == one.room_types[y]
          }
        }
      }
    }
  }

  find_sets(rooms, names, doubtful).map(set => describe(set))
}

spec fn may_be_joined(a: Room, b: Room, apart: Set<Pair>) -> Bool {
  a.id < b.id
    and not pairing.are_sold_separately(a, b)
    and not pairing.are_kept_apart(a, b, apart)
    and every detail: Detail { not pairing.are_in_conflict(a, b, detail) }
}

// What sheets.stet proves of each suggestion that it shows.
pub spec fn is_safe(one: Suggestion, rooms: [Room], apart: Set<Pair>) -> Bool {
  every x in 0..one.room_types.size {
    every y in x + 1..one.room_types.size {
      any a in rooms {
        any b in rooms {
          may_be_joined(a, b, apart) and a.id == one.room_types[x] and b.id == one.room_types[y]
        }
      }
    }
  }
}
