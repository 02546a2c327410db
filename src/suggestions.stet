// Hints for an editor about which of a hotel's room types are the same room. Unlike pairing.stet,
// this compares names and overlooks silence, so nothing may be merged on its word alone.
import json { Json }
import unicode
import ./consensus
import ./details { Beds, Capacity, Detail, View }
import ./pairing { Room }

pub data Suggestion is Json { room_types: List<Int>, missing: List<Detail> }

// Room types are alike if these are equal. `features` are those that some code says the room has.
data Likeness { beds: Beds, capacity: Capacity, view: View, features: List<Detail> }

fn likeness(room: Room) -> Likeness? {
  descriptions = room.sources.map(source => source.details)
  agreed = consensus.agreed(descriptions)
  Likeness {
    beds: try agreed.beds,
    capacity: try agreed.capacity,
    view: try agreed.view,
    features: Detail.all.filter(detail => {
      descriptions.any(one => one.get(detail) is some(:has_feature(true)))
    }),
  }
}

// Names match if these are equal. An accent is first joined to its letter, or it would end a word.
fn sorted_words(name: Str) -> List<Text> {
  composed = unicode.nfc(name)
  runs = unicode.split_where(composed, c => not unicode.is_letter(c) and not unicode.is_digit(c))
  runs.filter(run => not run.is_empty()).map(word => unicode.name_key(word)).sorted()
}

// Looking a pair up is much quicker than comparing its rooms again.
fn are_all_doubtful(set: [Int], doubtful: [(Int, Int)]) -> Bool {
  for at, i in set {
    for j in set[at + 1..] {
      if doubtful.get(doubtful.partition_point(pair => pair < (i, j))) != some((i, j)) {
        return false
      }
    }
  }

  true
}

// `rooms` are in order of their ids, and each has its name in `names`. `doubtful` is their doubtful
// pairs, as positions and in order.
pub fn suggest(rooms: [Room], names: [Str], doubtful: [(Int, Int)]) -> List<Suggestion> {
  var sets = List<List<Int>>()
  for shared, alike in List.filled_by(rooms.size, i => i).group_by(i => likeness(rooms[i])) {
    if shared is none { continue }
    if are_all_doubtful(alike, doubtful) {
      sets.push(alike)
    } else {
      parts = alike.group_by(i => sorted_words(names[i])).values()
      sets.append(parts.filter(part => are_all_doubtful(part, doubtful)))
    }
  }

  sets.filter(set => set.size >= 2).sorted_by(set => set[0]).map(set => Suggestion {
    room_types: set.map(i => rooms[i].id),
    missing: Detail.all.filter(detail => set.any(i => rooms[i].lacks(detail))),
  })
}
