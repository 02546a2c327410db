// A decision keeps pairs of codes apart, and is stored in parts, so that it needn't list each pair.
// It starts as one, which only an editor's overrule or split divides. Nothing here touches the
// database.

// Keeps each of `ours` from each of `theirs`, whichever room types those codes are in.
pub data Part { ours: List<Int>, theirs: List<Int> }

spec fn Part.has_pair(self, a: Int, b: Int) -> Bool { @ours.has(a) and @theirs.has(b) }

spec fn has_pair(parts: [Part], a: Int, b: Int) -> Bool {
  any part in parts { part.has_pair(a, b) }
}

fn Part.flipped(self) -> Part { Part { ours: @theirs, theirs: @ours } }

// Adds a part, unless it has no pairs.
fn add(edit parts: List<Part>, take part: Part) {
  claim every a: Int {
    every b: Int {
      has_pair(parts, a, b) == (has_pair(old parts, a, b) or part.has_pair(a, b))
    }
  }

  if not part.ours.is_empty() and not part.theirs.is_empty() { parts.push(part) }
}

// The id of each code's room type, for some of the codes.
pub type RoomsOfCodes = Map<Int, Int>

spec fn share_a_room(a: Int, b: Int, rooms: RoomsOfCodes) -> Bool {
  rooms.get(a) is some(room) and rooms.get(b) == some(room)
}

pub fn rooms_of(codes: [Int], rooms: RoomsOfCodes) -> Set<Int> {
  claim every code in codes {
    if rooms.get(code) is some(room) { result.has(room) }
  }

  Set.of(codes.filter_map(code => rooms.get(code)))
}

fn Part.shared_rooms(self, rooms: RoomsOfCodes) -> List<Int> {
  claim every a in @ours {
    every b in @theirs {
      if rooms.get(a) is some(room) and rooms.get(b) == some(room) { result.has(room) }
    }
  }

  their_rooms = rooms_of(@theirs, rooms)
  rooms_of(@ours, rooms).keys().filter(room => their_rooms.has(room))
}

// Returns what's left of a part, now that a merge may have put codes from both of its sides in one
// room type.
pub fn Part.after_merge(self, rooms: RoomsOfCodes) -> List<Part> {
  // The pairs that have been brought together end. No other is lost, and none is made up.
  claim every a: Int {
    every b: Int {
      has_pair(result, a, b) == (@has_pair(a, b) and not share_a_room(a, b, rooms))
    }
  }

  var left = List<Part>(), rest = copy @ours
  shared = @shared_rooms(rooms)
  for at, room in shared {
    invariant every a: Int {
      rest.has(a) == (@ours.has(a) and not (rooms.get(a) is some(its) and shared[..at].has(its)))
    }

    invariant every a: Int {
      every b: Int {
        has_pair(left, a, b)
          == (@has_pair(a, b) and not rest.has(a) and not share_a_room(a, b, rooms))
      }
    }

    add(edit left, Part {
      ours: rest.filter(code => rooms.get(code) == some(room)),
      theirs: @theirs.filter(code => rooms.get(code) != some(room)),
    })

    rest.retain(code => rooms.get(code) != some(room))
  }

  add(edit left, Part { ours: rest, theirs: @theirs })
  left
}

// An editor's split says that a code never belonged in its room type. So where a decision also
// keeps a room from a code that stays behind, it's taken to be about that one, and the code that
// leaves is let off. Returns those rooms. Against any other, the code that leaves keeps the
// decision.
pub fn rooms_to_let_off(decision: [Part], leaving: Int, rooms: RoomsOfCodes) -> Set<Int> {
  var found = Set<Int>()
  for part in decision {
    if any_stays(part.ours, leaving, rooms) { found.add_all(rooms_of(part.theirs, rooms)) }
    if any_stays(part.theirs, leaving, rooms) { found.add_all(rooms_of(part.ours, rooms)) }
  }

  found
}

fn any_stays(codes: [Int], leaving: Int, rooms: RoomsOfCodes) -> Bool {
  room = rooms[leaving]
  codes.any(code => code != leaving and rooms[code] == room)
}

// Returns what's left of a part once `code` is no longer kept from the room types in `against`, or
// none if the part didn't keep it from any of them.
pub fn Part.let_off(self, code: Int, against: Set<Int>, rooms: RoomsOfCodes) -> List<Part>? {
  if not @ours.has(code) and not @theirs.has(code) { return none }
  part = if @ours.has(code) { self } else { @flipped() }
  freed = Set.of(part.theirs.filter(other => against.has(rooms[other])))
  if freed.is_empty() { none } else { part.after_split(code, freed) }
}

// Returns what's left of a part once `code`, which is one of `ours`, is no longer kept from the
// codes in `freed`.
fn Part.after_split(self, code: Int, freed: Set<Int>) -> List<Part> {
  require @ours.has(code)
  claim every a: Int {
    every b: Int {
      has_pair(result, a, b) == (@has_pair(a, b) and not (a == code and freed.has(b)))
    }
  }

  var left = List<Part>()
  add(edit left, Part { ours: @ours.filter(other => other != code), theirs: @theirs })
  add(edit left, Part { ours: [code], theirs: @theirs.filter(other => not freed.has(other)) })
  left
}
