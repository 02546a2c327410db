// Draws the steps that a `Scene` takes, from a seed.
import random { Rng }
import sim
import ../../details { Detail }
import ../model { Answer, Model, ReadSheet, Said, ShownOffer, Step, guest_count }
import ../steps { Group }

// Most rooms are sent with one of the `usual` descriptions, so that they often match or tie.
pub data Drawer { rng: Rng, usual: List<Said>, names: List<Text> = ["Room"] }

pub fn Drawer.new(seed: sim.Seed) -> Drawer {
  var drawer = Drawer { rng: random.new(seed), usual: [] }
  var full = [Answer.first; 8]
  for edit answer in full { answer = drawer.one_of([Answer.first, :second]) }

  (near, far) = (drawer.varied(full), drawer.varied(drawer.varied(full)))
  drawer.usual = [full, full, near, far]
  drawer
}

// Most rooms are alike, and their names often match. Each seed varies another detail.
pub fn Drawer.for_sheets(seed: sim.Seed) -> Drawer {
  var drawer = Drawer(seed), plain = [Answer.unknown; 8]
  for detail in [Detail.beds, :capacity, :view] { plain[Int(detail)] = :first }
  drawer.usual = [plain, plain]
  for answer in Answer.all {
    plain[seed % 8] = answer
    drawer.usual.push(plain)
  }

  drawer.names = ["Sea King", "KING, SEA", "Deluxe Sea King", "Double"]
  drawer
}

pub fn Drawer.one_of<T: Copy + Owned>(edit self, items: [T]) -> T { items[@rng.below(items.size)] }

pub fn Drawer.one_in(edit self, n: Int) -> Bool { @rng.below(n) == 0 }

// Gives another answer for one detail.
fn Drawer.varied(edit self, take said: Said) -> Said {
  at = Int(@one_of(Detail.all))
  said[at] = @one_of(Answer.all.filter(answer => answer != said[at]))
  said
}

// ## Rooms and hotels

pub fn Drawer.feed(edit self, model: Model) -> Step {
  listing = @one_of(model.listings)
  code = "{listing.code}-{@rng.below(3)}"
  :send_room(listing.id, code, @one_of(@names), @one_of(@usual))
}

// Usually names each listing's hotel, but sometimes the listing, which may have been merged away.
pub fn Drawer.hotel_merge(edit self, model: Model) -> Step {
  survivor = @one_of(model.listings)
  duplicate = @one_of(model.listings.filter(other => other != survivor))
  if @one_in(4) { return :merge_hotels(survivor.id, duplicate.id) }
  :merge_hotels(survivor.hotel, duplicate.hotel)
}

// Usually a room in the same hotel, but it may be in another, or have been merged away.
fn Drawer.other_room(edit self, model: Model, code: model.Code) -> Int {
  nearby = model.rooms_in(model.listing(code.listing).hotel).filter(room => room != code.room)
  if nearby.is_empty() or @one_in(6) {
    @one_of(model.codes.map(other => other.room) + model.survivors.keys())
  } else {
    @one_of(nearby)
  }
}

// The step is about a code that has been sent.
pub fn Drawer.room_step(edit self, model: Model) -> Step {
  shared = model.codes.filter(code => model.codes.count(other => other.room == code.room) > 1)
  code = if shared.is_empty() or @one_in(2) { @one_of(model.codes) } else { @one_of(shared) }
  other = @other_room(model, code)
  match @rng.below(8) {
    0..=2 => :send_room(code.listing, code.code, code.name, @varied(code.said))
    3..=5 => {
      accept = model.conflicts(code.room, other).filter(_ => not @one_in(5))
      :merge_rooms(code.room, other, accept, @one_in(2))
    }
    6 => :keep_apart(code.room, other)
    else => :split(if @one_in(5) { other } else { code.room }, code.id)
  }
}

pub fn Drawer.regrouping(edit self, model: Model) -> Step {
  code = @one_of(model.codes)
  other = @one_of(model.codes.filter(one => one != code)).room
  if other != code.room {
    if @one_in(4) { return :keep_apart(code.room, other) }
    return :merge_rooms(code.room, other, [:view], @one_in(3))
  }

  if @one_in(2) { return :split(code.room, code.id) }
  var said = copy code.said
  said[Int(Detail.view)] = if said[Int(Detail.view)] == :first { :second } else { :first }
  :send_room(code.listing, code.code, code.name, said)
}

// Regroups within one hotel, if that has two codes.
pub fn Drawer.regrouping_in_a_hotel(edit self, model: Model) -> Step {
  codes = model.contents(model.hotel_of(@one_of(model.codes).room)).codes
  @regrouping(if codes.size > 1 { Model { ..model, codes } } else { model })
}

// Usually to the supplier's other listing, but it may be to any.
pub fn Drawer.move(edit self, model: Model) -> Step {
  code = @one_of(model.codes)
  own = model.listings.filter(one => one.supplier == model.seller_of(code.id))
  others = own.filter(one => one.id != code.listing)
  :move_room(code.id, @one_of(if @one_in(6) { model.listings } else { others }).id)
}

// ## Offers, reservations and reviews

pub data ReadOffer { offer: ShownOffer, promise_hash: Text }

// A guest reserves from the offers that were last read, which may have changed since.
pub fn Drawer.sale_step(edit self, model: Model, read: [ReadOffer]) -> Step {
  guest = @rng.below(guest_count)
  match @rng.below(10) {
    0..=3 if not read.is_empty() => {
      ReadOffer { offer, promise_hash } = @one_of(read)
      :reserve(guest, offer, promise_hash)
    }
    4..=6 if not model.reservations.is_empty() => {
      reserved = @one_of(model.reservations)
      :review(if @one_in(4) { guest } else { reserved.guest }, reserved.id, 1 + @rng.below(5))
    }
    7 if not model.offers.is_empty() => :withdraw(@one_of(model.offers).id)
    8 => :rename(@one_of(model.listings).id, @one_of(["Miramar", "Ritz"]))
    else => @new_offer(model)
  }
}

pub fn Drawer.new_offer(edit self, model: Model) -> Step {
  :add_offer(@one_of(model.codes).id, @rng.below(1000))
}

// One guest reviews two of their stays, any guest reviews another, and two hotels may be merged.
pub fn Drawer.reviews_and_a_merge(edit self, model: Model) -> List<Step> {
  first = @one_of(model.reservations)
  second = @one_of(model.reservations.filter(one => one.guest == first.guest))
  reviews = [first, second, @one_of(model.reservations)].map(
    one => Step.review(one.guest, one.id, 1 + @rng.below(5))
  )
  reviews + [@hotel_merge(model)]
}

// ## Review sheets

// The groups are usually of rooms on the sheet, but may be too small or name any room.
pub fn Drawer.answer(edit self, model: Model, seen: ReadSheet) -> Step {
  var rooms = Set.of(seen.contents.codes.map(code => code.room)).keys(), groups = List<Group>()
  if @one_in(8) {
    rooms.push(@one_of(model.codes.map(code => code.room) + model.survivors.keys()))
  }

  @rng.shuffle(edit rooms)
  for chunk in rooms.chunks(2 + @rng.below(2)).list().first_items(@rng.below(3)) {
    accept = Detail.all.filter(_ => not @one_in(5))
    groups.push(Group { room_types: copy chunk, accept, overrule: not @one_in(3) })
  }

  :answer(seen, groups, @one_in(3))
}

pub fn Drawer.sheet_change(edit self, model: Model) -> Step {
  if @one_in(2) { @feed(model) } else { @room_step(model) }
}
