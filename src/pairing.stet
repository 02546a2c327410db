// Decides which room types are merged automatically, and which are left for an editor to review.
// Nothing here touches the database.
import json { Json }
import ./details { Detail, Details, contradict, has_changed, omits, states_everything }

// What one supplier code says about a room, and the listing that it came in.
pub data Source { listing_id: Int, details: Details }

// A room type has no details of its own. Each comparison goes back to all of its sources, so one
// supplier's word never fills in for another's silence.
pub data Room { id: Int, sources: List<Source> } where sources.size > 0

// The ids of two room types. The lower comes first, so that a pair can only be written one way.
pub data Pair is Json { low: Int, high: Int } where low <= high
pub Pair is Ordered

pub fn Pair.of(a: Int, b: Int) -> Pair { Pair { low: min(a, b), high: max(a, b) } }

pub spec fn Pair.names(self, a: Room, b: Room) -> Bool {
  (@low == a.id and @high == b.id) or (@low == b.id and @high == a.id)
}

// Every supplier of one room says just what every supplier of the other does, and omits nothing.
pub spec fn are_identical(a: Room, b: Room) -> Bool {
  every ours in a.sources {
    every theirs in b.sources {
      states_everything(ours.details) and ours.details == theirs.details
    }
  }
}

pub spec fn are_in_conflict(a: Room, b: Room, detail: Detail) -> Bool {
  any ours in a.sources {
    any theirs in b.sources { contradict(ours.details, theirs.details, detail) }
  }
}

fn matches(a: Room, b: Room) -> Bool {
  claim result == are_identical(a, b)

  a.sources.all(ours => b.sources.all(theirs => details.agree_fully(ours.details, theirs.details)))
}

spec fn is_only_match(room: Room, others: [Room], at: Int) -> Bool {
  0 <= at < others.size and are_identical(room, others[at]) and every i in 0..others.size {
    if are_identical(room, others[i]) { i == at }
  }
}

fn find_only_match(room: Room, others: [Room]) -> Size? {
  claim if result is some(at) { is_only_match(room, others, at) }
  claim every at in 0..others.size {
    if is_only_match(room, others, at) { result == some(at) }
  }

  first = try others.find_where(other => matches(room, other))
  last = others.find_last_where(other => matches(room, other))
  if last == some(first) { first } else { none }
}

pub spec fn are_partners(ours: [Room], at: Int, theirs: [Room], partner: Int) -> Bool {
  0 <= at < ours.size
    and is_only_match(ours[at], theirs, partner)
    and is_only_match(theirs[partner], ours, at)
}

// Returns the position in `theirs` of the room that `ours[at]` is merged with automatically. Each
// has to be the other's only match. If a hotel has two rooms with the same details, they differ in
// some other way, and it takes a person to tell which one is meant.
pub fn find_partner(ours: [Room], at: Size, theirs: [Room]) -> Size? {
  require at < ours.size
  claim if result is some(partner) { are_partners(ours, at, theirs, partner) }
  claim every partner in 0..theirs.size {
    if are_partners(ours, at, theirs, partner) { result == some(partner) }
  }

  partner = try find_only_match(ours[at], theirs)
  if find_only_match(theirs[partner], ours) == some(at) { partner } else { none }
}

// Two rooms that a hotel sells separately never end up as one.
pub proof fn no_partner_is_shared(ours: [Room], a: Size, b: Size, theirs: [Room]) {
  require a < b < ours.size
  claim if find_partner(ours, a, theirs) is some(partner) {
    find_partner(ours, b, theirs) != some(partner)
  }
}

pub fn conflict(a: Room, b: Room, detail: Detail) -> Bool {
  claim result == are_in_conflict(a, b, detail)

  a.sources.any(ours => {
    b.sources.any(theirs => details.conflict(ours.details, theirs.details, detail))
  })
}

pub spec fn any_in_conflict(rooms: [Room], detail: Detail) -> Bool {
  any i in 0..rooms.size {
    any j in i + 1..rooms.size { are_in_conflict(rooms[i], rooms[j], detail) }
  }
}

// If any two rooms conflict, one of them conflicts with the first room that states the detail.
pub fn conflict_among(rooms: [Room], detail: Detail) -> Bool {
  claim result == any_in_conflict(rooms, detail)

  first = rooms.find_where(room => room.sources.any(one => one.details.get(detail) is not none))
    else return false
  rooms[first + 1..].any(other => conflict(rooms[first], other, detail))
}

pub spec fn is_missing(room: Room, detail: Detail) -> Bool {
  any source in room.sources { omits(source.details, detail) }
}

pub fn Room.lacks(self, detail: Detail) -> Bool {
  claim result == is_missing(self, detail)

  @sources.any(source => source.details.get(detail) is none)
}

// Whether a conflict shows that two rooms are different. Suppliers often count guests or name a
// view differently for the same room, so those conflicts only raise a doubt.
table is_decisive(detail: Detail) -> Bool {
  :capacity or :view => false
  :beds or :step_free or :wide_doors or :roll_in_shower or :grab_bars or :visual_alarm => true
}

pub spec fn are_sold_separately(a: Room, b: Room) -> Bool {
  any ours in a.sources {
    any theirs in b.sources { ours.listing_id == theirs.listing_id }
  }
}

pub spec fn may_be_one_room(a: Room, b: Room) -> Bool {
  not are_sold_separately(a, b) and every detail: Detail {
    if are_in_conflict(a, b, detail) { detail is :capacity | :view }
  }
}

// Whether two separate room types of one hotel may be the same room. A listing that has both has
// already said that they aren't.
pub fn is_doubtful(a: Room, b: Room) -> Bool {
  claim result == may_be_one_room(a, b)

  // Twins that weren't merged, as in a tie, aren't left in the catalog with nobody asked.
  claim if are_identical(a, b) and not are_sold_separately(a, b) { result }

  not share_a_listing(a, b)
    and not Detail.all.any(detail => is_decisive(detail) and conflict(a, b, detail))
}

pub fn share_a_listing(a: Room, b: Room) -> Bool {
  claim result == are_sold_separately(a, b)

  a.sources.any(ours => b.sources.any(theirs => ours.listing_id == theirs.listing_id))
}

spec fn are_silent(others: [Details], detail: Detail) -> Bool {
  others.size > 0 and every other in others { omits(other, detail) }
}

// Whether a code has to leave its room type because its supplier has changed its description. A
// conflict on a detail that hasn't changed was there before, so an editor has accepted it.
pub fn must_leave(before: Details, after: Details, others: [Details]) -> Bool {
  claim result == any detail: Detail {
    (has_changed(before, after, detail)
        and any other in others { contradict(after, other, detail) })
      or (detail is not :capacity | :view
        and contradict(before, after, detail)
        and are_silent(others, detail))
  }

  // Staying never brings a new conflict into the room type.
  claim every other in others {
    every detail: Detail {
      if not result and contradict(after, other, detail) { contradict(before, other, detail) }
    }
  }

  // New beds or accessibility only stay among other codes on the word of one of them.
  claim every detail: Detail {
    if not result
        and not others.is_empty()
        and detail is not :capacity | :view
        and contradict(before, after, detail) {
      any other in others {
        not omits(other, detail) and not contradict(after, other, detail)
      }
    }
  }

  claim if before == after or others.is_empty() { not result }

  // A supplier who only takes back details, or comes round to what the others say, isn't split off.
  claim if every detail: Detail {
    omits(after, detail) or not has_changed(before, after, detail)
  } {
    not result
  }

  claim if every other in others { other == after } { not result }

  Detail.all.any(detail => {
    if others.all(other => other.get(detail) is none) {
      not others.is_empty() and is_decisive(detail) and details.conflict(before, after, detail)
    } else {
      after.get(detail) != before.get(detail)
        and others.any(other => details.conflict(after, other, detail))
    }
  })
}

pub spec fn are_kept_apart(a: Room, b: Room, apart: Set<Pair>) -> Bool {
  any pair in apart { pair.names(a, b) }
}

pub fn is_kept_apart(a: Room, b: Room, apart: Set<Pair>) -> Bool {
  claim result == are_kept_apart(a, b, apart)

  apart.has(Pair.of(a.id, b.id))
}

pub spec fn are_known_to_differ(a: Room, b: Room, apart: Set<Pair>) -> Bool {
  are_sold_separately(a, b) or are_kept_apart(a, b, apart)
}

pub spec fn any_known_to_differ(rooms: [Room], apart: Set<Pair>) -> Bool {
  any i in 0..rooms.size {
    any j in i + 1..rooms.size { are_known_to_differ(rooms[i], rooms[j], apart) }
  }
}

// Whether a supplier sells two of these as separate rooms, or an editor has kept two apart.
pub fn needs_overrule(rooms: [Room], apart: Set<Pair>) -> Bool {
  claim result == any_known_to_differ(rooms, apart)

  for i, a in rooms {
    for b in rooms[i + 1..] {
      if share_a_listing(a, b) or is_kept_apart(a, b, apart) { return true }
    }
  }

  false
}
