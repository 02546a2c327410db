// A plain model of the catalog, written from README.md and NOTES.md. It shares the server's types
// for details, but calls none of its functions. The tests in drawn/ compare the two.
import json { Json, Tree }
import server/scenarios { Reply }
import ../details { Accessibility, Beds, Capacity, Detail, Details, View }
import ./steps { Group }

// Two values of each detail are enough for rooms to agree or conflict on it.
pub type Answer = unknown | first | second

// What a supplier says of each Detail.
pub type Said = [Answer; 8]

fn pick<T: Plain>(answer: Answer, first: T, second: T) -> T? {
  match answer {
    :unknown => none
    :first => first
    :second => second
  }
}

pub fn as_details(said: Said) -> Details {
  Details {
    beds: pick(said[0], Beds { king: 1 }, Beds { single: 2 }),
    capacity: pick<Capacity>(said[1], 2, 3),
    view: pick(said[2], View.sea, View.garden),
    accessibility: Accessibility {
      step_free: pick(said[3], true, false),
      wide_doors: pick(said[4], true, false),
      roll_in_shower: pick(said[5], true, false),
      grab_bars: pick(said[6], true, false),
      visual_alarm: pick(said[7], true, false),
    },
  }
}

// The numbers are the server's ids, which the model learns from its replies. But a supplier or a
// guest is a position in the test's own list, and is named after it.
pub data Listing { id: Int, supplier: Int, code: Text, name: Text, hotel: Int }
pub data Code { id: Int, listing: Int, code: Text, name: Text, said: Said, room: Int }
pub data Offer { id: Int, code_id: Int, price: Int, is_withdrawn: Bool = false }
pub data Promise is Json { supplier: Text, hotel_name: Text, room_code: Text, details: Details }

// `hotel` is the one that was promised, or the one that it has been merged into.
pub data Reservation {
  id: Int,
  guest: Int,
  offer_id: Int,
  hotel: Int,
  promise: Promise,
  rating: Int? = none,
}

// The pairs of codes that a decision still keeps apart, each both ways round.
pub type Decision = List<(Int, Int)>

// All that a sheet's hash should depend on.
pub data Contents { codes: List<Code>, rooms_kept_apart: Set<(Int, Int)> }
pub data ReadSheet { listing: Int, contents: Contents, hash: Text }

pub const supplier_count = 3
pub const guest_count = 2

pub data Model {
  listings: List<Listing>,
  codes: List<Code> = [],
  survivors: Map<Int, Int> = Map(),  // of the room types that have been merged away
  kept_apart: List<Decision> = [],
  offers: List<Offer> = [],
  reservations: List<Reservation> = [],
}

pub type Step =
  | send_room(listing: Int, code: Text, name: Text, said: Said)
  | move_room(code_id: Int, listing: Int)
  | merge_hotels(survivor: Int, duplicate: Int)
  | merge_rooms(survivor: Int, duplicate: Int, accept: List<Detail>, overrule: Bool)
  | keep_apart(room: Int, other: Int)
  | split(room: Int, code_id: Int)
  | answer(seen: ReadSheet, groups: List<Group>, keep_rest_apart: Bool)
  | rename(listing: Int, name: Text)
  | add_offer(code_id: Int, price: Int)
  | withdraw(offer_id: Int)
  | reserve(guest: Int, seen: ShownOffer, promise_hash: Text)
  | review(guest: Int, reservation_id: Int, rating: Int)

// ## Questions

pub fn Model.listing(self, id: Int) -> Listing {
  @listings.first_where(listing => listing.id == id) else panic("steps only name known listings")
}

pub fn Model.code(self, id: Int) -> Code {
  @codes.first_where(code => code.id == id) else panic("steps only name known codes")
}

pub fn Model.offer(self, id: Int) -> Offer {
  @offers.first_where(offer => offer.id == id) else panic("steps only name known offers")
}

pub fn Model.seller_of(self, code_id: Int) -> Int { @listing(@code(code_id).listing).supplier }

// What an offer of this code promises today.
fn Model.promise(self, code_id: Int) -> Promise {
  code = @code(code_id)
  Promise {
    supplier: "supplier {@seller_of(code_id)}",
    hotel_name: @listing(code.listing).name,
    room_code: code.code,
    details: as_details(code.said),
  }
}

fn Model.codes_of(self, room: Int) -> List<Code> { @codes.filter(code => code.room == room) }
pub fn Model.code_ids(self, room: Int) -> List<Int> { @codes_of(room).map(code => code.id) }
pub fn Model.hotel_of(self, room: Int) -> Int { @listing(@codes_of(room)[0].listing).hotel }

fn Model.room_of_stay(self, reserved: Reservation) -> Int? {
  room = @code(@offer(reserved.offer_id).code_id).room
  if @hotel_of(room) == reserved.hotel { room } else { none }
}

pub fn Model.stays_in(self, guest: Int, hotel: Int) -> List<Reservation> {
  @reservations.filter(one => one.guest == guest and one.hotel == hotel)
}

pub fn Model.rooms_in(self, hotel: Int) -> List<Int> {
  codes = @codes.filter(code => @listing(code.listing).hotel == hotel)
  Set.of(codes.map(code => code.room)).keys().sorted()
}

fn Model.answers(self, rooms: [Int], detail: Detail) -> List<Answer> {
  @codes.filter(code => rooms.has(code.room)).map(code => code.said[Int(detail)])
}

fn clashes(answer: Answer, others: [Answer]) -> Bool {
  answer != :unknown and others.any(other => other != :unknown and other != answer)
}

pub fn Model.conflicts(self, a: Int, b: Int) -> List<Detail> {
  Detail.all.filter(
    detail => @answers([a], detail).any(ours => clashes(ours, @answers([b], detail)))
  )
}

fn Model.missing(self, rooms: [Int]) -> List<Detail> {
  Detail.all.filter(detail => @answers(rooms, detail).has(:unknown))
}

pub fn Model.rooms_of(self, pair: (Int, Int)) -> (Int, Int) {
  (@code(pair.0).room, @code(pair.1).room)
}

pub fn Model.code_pairs(self, a: Int, b: Int) -> List<(Int, Int)> {
  @code_ids(a).flat_map(ours => @code_ids(b).map(theirs => (ours, theirs)))
}

fn Model.are_known_to_differ(self, a: Int, b: Int) -> Bool {
  @kept_apart.any(decision => decision.any(pair => @rooms_of(pair) == (a, b)))
    or @codes_of(a).any(ours => @codes_of(b).any(theirs => ours.listing == theirs.listing))
}

// Returns the hotel's rooms that are described just as `room` is, and in full.
fn Model.lookalikes(self, room: Int, hotel: Int) -> List<Int> {
  @rooms_in(hotel).filter(other => {
    @missing([room, other]).is_empty() and @conflicts(room, other).is_empty()
  })
}

// ## Steps

fn Model.pair_refusal(self, a: Int, b: Int) -> Int? {
  if a == b { return 400 }
  if @survivors.has(a) or @survivors.has(b) or @hotel_of(a) != @hotel_of(b) { return 409 }
  none
}

// Returns the status that a step is refused with.
fn Model.refusal(self, step: Step) -> Int? {
  match step {
    :rename(_, _) | :add_offer(_, _) | :withdraw(_) => none
    :send_room(listing, code, _, _) => {
      own = @codes.filter(known => @seller_of(known.id) == @listing(listing).supplier)
      if own.any(known => known.code == code and known.listing != listing) { 409 } else { none }
    }
    :move_room(code_id, listing) => {
      if @seller_of(code_id) == @listing(listing).supplier { none } else { 404 }
    }
    :merge_hotels(a, b) => if a != b and @hotel_ids().has(a) and @hotel_ids().has(b) {
      none
    } else {
      409
    }
    :merge_rooms(a, b, accept, overrule) => {
      if @pair_refusal(a, b) is some(status) { return status }
      if @are_known_to_differ(a, b) and not overrule { return 409 }
      if @conflicts(a, b).all(detail => accept.has(detail)) { none } else { 409 }
    }
    :keep_apart(a, b) => @pair_refusal(a, b)
    :split(room, code_id) => {
      if @survivors.has(room) { return 409 }
      if not @codes_of(room).any(code => code.id == code_id) { return 404 }
      if @codes_of(room).size == 1 { 409 } else { none }
    }
    :answer(seen, groups, _) => @answer_refusal(seen, groups)
    :reserve(_, seen, _) => {
      if @offer(seen.id).is_withdrawn { return 404 }
      if @promise(@offer(seen.id).code_id) == seen.promise { none } else { 409 }
    }
    :review(guest, id, _) => {
      reserved =
        @reservations.first_where(one => one.id == id and one.guest == guest) else return 404
      nearby = @stays_in(guest, reserved.hotel)
      if reserved.rating is none and nearby.any(one => one.rating is not none) { 409 } else { none }
    }
  }
}

// Takes a step, and returns whether the server's reply to it is the right one.
pub fn Model.follow(edit self, step: Step, reply: Reply) -> Bool {
  if @refusal(step) is some(status) { return reply.status() == status }
  if reply.status() >= 300 { return false }

  match step {
    :send_room(listing, code, name, said) => return @send_room(listing, code, name, said, reply)
    :move_room(code_id, listing) => return @move_room(code_id, listing, reply)
    :merge_hotels(a, b) => return @merge_hotels(a, b, reply)
    :merge_rooms(a, b, _, _) => @merge_rooms(a, b)
    :keep_apart(a, b) => @keep_apart(a, b)
    :split(room, code_id) => {
      own = reply.int_at("room_type_id")
      if not @is_new_room(own) { return false }
      for edit code in @codes {
        if code.id == code_id { code.room = own }
      }

      @kept_apart = @kept_apart.map(decision => @after_split(decision, code_id, room))
      @keep_apart(room, own)
    }
    :answer(seen, groups, keep_rest_apart) => {
      return @answer(@listing(seen.listing).hotel, groups, keep_rest_apart, reply)
    }
    :rename(id, name) => for edit listing in @listings {
      if listing.id == id { listing.name = name }
    }
    :add_offer(code_id, price) => @offers.push(Offer { id: reply.int_at("id"), code_id, price })
    :withdraw(id) => for edit offer in @offers {
      if offer.id == id { offer.is_withdrawn = true }
    }
    :reserve(guest, seen, _) => {
      (id, hotel) = (reply.int_at("id"), @shown_offer(seen.id).hotel_id)
      @reservations.push(Reservation { id, guest, offer_id: seen.id, hotel, promise: seen.promise })
    }
    :review(_, id, rating) => for edit one in @reservations {
      if one.id == id { one.rating = rating }
    }
  }

  true
}

fn Model.keep_apart(edit self, a: Int, b: Int) {
  @kept_apart.push(@code_pairs(a, b) + @code_pairs(b, a))
}

// A code that's split from `room` is free of any room that the decision still keeps `room` from.
fn Model.after_split(self, decision: Decision, code_id: Int, room: Int) -> Decision {
  decision.filter(((ours, theirs)) => {
    if ours != code_id and theirs != code_id { return true }
    against = @code(if ours == code_id { theirs } else { ours }).room
    not decision.any(pair => @rooms_of(pair) == (room, against))
  })
}

fn Model.is_new_room(self, room: Int) -> Bool {
  @codes_of(room).is_empty() and not @survivors.has(room)
}

fn Model.send_room(
  edit self,
  listing: Int,
  code: Str,
  name: Str,
  said: Said,
  reply: Reply,
) -> Bool {
  sent = Code {
    id: reply.int_at("id"),
    listing,
    code,
    name,
    said,
    room: reply.int_at("room_type_id"),
  }

  var fits = @is_new_room(sent.room)
  if @codes.find_where(known => known.listing == listing and known.code == code) is some(at) {
    was = @codes.remove(at)
    leaves = Detail.all.any(detail => {
      (answer, earlier, others) =
        (said[Int(detail)], was.said[Int(detail)], @answers([was.room], detail))
      is_alone_in_saying = others.size > 0 and others.all(other => other == :unknown)
      (answer != earlier and clashes(answer, others))
        or (detail is not :capacity | :view and clashes(answer, [earlier]) and is_alone_in_saying)
    })

    fits = sent.id == was.id and if leaves { fits } else { sent.room == was.room }
  }

  @codes.push(sent)
  fits
}

// Decisions are about codes, so a move does nothing to them.
fn Model.move_room(edit self, code_id: Int, listing: Int, reply: Reply) -> Bool {
  (was, room, hotel) = (@code(code_id).room, reply.int_at("room_type_id"), @listing(listing).hotel)
  leaves = hotel != @hotel_of(was) and @codes_of(was).size > 1
  fits = if leaves { @is_new_room(room) } else { room == was }
  for edit code in @codes {
    if code.id == code_id {
      code.listing = listing
      code.room = room
    }
  }

  fits and reply.int_at("listing_id") == listing and reply.int_at("hotel_id") == hotel
}

data Merged is Json { survivor: Int, duplicate: Int }

fn Model.merge_hotels(edit self, survivor: Int, duplicate: Int, reply: Reply) -> Bool {
  var pairs = List<Merged>()
  for room in @rooms_in(survivor) {
    if @lookalikes(room, duplicate) is [partner]
        and @lookalikes(partner, survivor).size == 1
        and not @are_known_to_differ(room, partner) {
      pairs.push(Merged { survivor: room, duplicate: partner })
    }
  }

  for pair in pairs { @merge_rooms(pair.survivor, pair.duplicate) }
  for edit listing in @listings {
    if listing.hotel == duplicate { listing.hotel = survivor }
  }

  for edit reserved in @reservations {
    if reserved.hotel == duplicate { reserved.hotel = survivor }
  }

  reply.json_at("merged_rooms") == json.encode(pairs)
    and reply.int_at("doubtful_pairs") == @doubts(survivor).size
}

fn Model.merge_rooms(edit self, survivor: Int, duplicate: Int) {
  joined = @code_pairs(survivor, duplicate) + @code_pairs(duplicate, survivor)
  for edit decision in @kept_apart { decision.retain(pair => not joined.has(pair)) }
  for edit code in @codes {
    if code.room == duplicate { code.room = survivor }
  }

  for _, edit room in @survivors {
    if room == duplicate { room = survivor }
  }

  @survivors[duplicate] = survivor
}

// An answer is refused if one of its single merges would be.
fn Model.answer_refusal(self, seen: ReadSheet, groups: [Group]) -> Int? {
  (hotel, ids) = (@listing(seen.listing).hotel, groups.flat_map(group => group.room_types))
  if groups.any(group => group.room_types.size < 2) or Set.of(ids).size < ids.size { return 400 }
  if @contents(hotel) != seen.contents { return 409 }
  if not ids.all(id => @rooms_in(hotel).has(id)) { return 400 }

  var trial = copy self
  for Group { room_types, accept, overrule } in groups {
    for duplicate in room_types[1..] {
      if trial.refusal(:merge_rooms(room_types[0], duplicate, accept, overrule)) is some(status) {
        return status
      }

      trial.merge_rooms(room_types[0], duplicate)
    }
  }

  none
}

fn Model.answer(
  edit self,
  hotel: Int,
  groups: [Group],
  keep_rest_apart: Bool,
  reply: Reply,
) -> Bool {
  pairs = groups.flat_map(group => {
    group.room_types[1..].map(duplicate => Merged { survivor: group.room_types[0], duplicate })
  })

  for pair in pairs { @merge_rooms(pair.survivor, pair.duplicate) }
  rest = @doubts(hotel).filter(_ => keep_rest_apart)
  for doubt in rest { @keep_apart(doubt.room_types[0], doubt.room_types[1]) }

  reply.int_at("hotel_id") == hotel
    and reply.json_at("merged_rooms") == json.encode(pairs)
    and reply.int_at("kept_apart") == rest.size
    and reply.int_at("doubtful_pairs") == @doubts(hotel).size
}

// ## What callers should be shown
// These records have the parts of a reply that the model knows.

pub data Doubt is Json { room_types: [Int; 2], conflicts: List<Detail>, missing: List<Detail> }
pub data Suggestion is Json { room_types: List<Int>, missing: List<Detail> }
pub data QueueEntry is Json { hotel_id: Int, doubtful_pairs: Int }
pub data Seller is Json { room_code_id: Int, details: Details }
pub data Claim is Json { supplier: Text, code: Text, value: Tree }
pub data Disagreement is Json { detail: Detail, claims: List<Claim> }

pub data Room is Json {
  id: Int,
  sellers: List<Seller>,
  agreed: Details,
  disagreements: List<Disagreement>,
  unconfirmed: List<Detail>,
}

pub data ShownOffer is Json {
  id: Int,
  hotel_id: Int,
  room_type_id: Int,
  nightly_price: Int,
  promise: Promise,
}

pub data ShownReservation is Json {
  id: Int,
  offer_id: Int,
  hotel_id: Int,
  room_type_id: Int?,
  nightly_price: Int,
  promise: Promise,
}

// A review's text is its reservation's id.
pub data ShownReview is Json { text: Text, rating: Int, room_type_id: Int? }

pub data Hotel {
  id: Int,
  rooms: List<Room>,
  doubts: List<Doubt>,
  offers: List<ShownOffer>,
  reviews: List<ShownReview>,
}

// Each guest and each supplier has a list of reservations.
pub data Catalog {
  hotels: List<Hotel>,
  queue: List<QueueEntry>,
  reserved: List<List<ShownReservation>>,
  sold: List<List<ShownReservation>>,
}

pub fn Model.doubts(self, hotel: Int) -> List<Doubt> {
  var doubts = List<Doubt>()
  for a in @rooms_in(hotel) {
    for b in @rooms_in(hotel).filter(b => a < b and not @are_known_to_differ(a, b)) {
      conflicts = @conflicts(a, b)
      if conflicts.all(detail => detail is :capacity | :view) {
        doubts.push(Doubt { room_types: [a, b], conflicts, missing: @missing([a, b]) })
      }
    }
  }

  doubts
}

pub fn Model.contents(self, hotel: Int) -> Contents {
  codes = @codes.filter(code => @listing(code.listing).hotel == hotel).sorted_by(code => code.id)
  decided = @kept_apart.flat_map(decision => decision.map(pair => @rooms_of(pair)))
  here = decided.filter(((a, b)) => @hotel_of(a) == hotel and @hotel_of(b) == hotel)
  Contents { codes, rooms_kept_apart: Set.of(here) }
}

fn Model.are_alike(self, a: Int, b: Int) -> Bool {
  Detail.all.all(detail => {
    if detail is :beds | :capacity | :view {
      answers = @answers([a, b], detail)
      answers.all(answer => answer != :unknown and answer == answers[0])
    } else {
      @answers([a], detail).has(:first) == @answers([b], detail).has(:first)
    }
  })
}

// The drawn names have only ASCII letters, spaces and commas.
fn Model.words_of(self, room: Int) -> List<Text> {
  naming = @code(@room(room).sellers[0].room_code_id)
  naming.name.lower_ascii().replace(",", " ").words().map(word => copy word).sorted()
}

pub fn Model.suggestions(self, hotel: Int) -> List<Suggestion> {
  doubtful = @doubts(hotel).map(doubt => doubt.room_types)
  @rooms_in(hotel).filter_map(room => {
    var set = @rooms_in(hotel).filter(other => @are_alike(room, other))
    if not are_all_in(set, doubtful) { set.retain(other => @words_of(other) == @words_of(room)) }
    if set.size < 2 or set[0] != room or not are_all_in(set, doubtful) { return none }
    Suggestion { room_types: set, missing: @missing(set) }
  })
}

fn are_all_in(rooms: [Int], pairs: [[Int; 2]]) -> Bool {
  rooms.all(a => rooms.all(b => a >= b or pairs.has([a, b])))
}

pub fn Model.hotel_ids(self) -> List<Int> {
  Set.of(@listings.map(one => one.hotel)).keys().sorted()
}

pub fn Model.queue(self) -> List<QueueEntry> {
  entries = @hotel_ids().map(id => QueueEntry { hotel_id: id, doubtful_pairs: @doubts(id).size })
  entries.filter(entry => entry.doubtful_pairs > 0)
}

table as_json(detail: Detail, is_first: Bool) -> Str {
  :beds     | true  => `{"king":1}`
  :beds     | false => `{"single":2}`
  :capacity | true  => "2"
  :capacity | false => "3"
  :view     | true  => `"sea"`
  :view     | false => `"garden"`
  _         | true  => "true"
  _         | false => "false"
}

fn Model.disagreement(self, codes: [Code], detail: Detail) -> Disagreement {
  stating = codes.filter(code => code.said[Int(detail)] != :unknown)
  claims = stating.map(code => Claim {
    supplier: "supplier {@seller_of(code.id)}",
    code: code.code,
    value: json.decode<Tree>(as_json(detail, code.said[Int(detail)] == :first)),
  })

  Disagreement { detail, claims }
}

fn Model.room(self, id: Int) -> Room {
  codes = @codes_of(id).sorted_by(code => (code.listing != @hotel_of(id), code.id))
  (disputed, unconfirmed) = (@conflicts(id, id), @missing([id]))
  var agreed = copy codes[0].said
  for detail in disputed + unconfirmed { agreed[Int(detail)] = :unknown }

  Room {
    id,
    sellers: codes.map(code => Seller { room_code_id: code.id, details: as_details(code.said) }),
    agreed: as_details(agreed),
    disagreements: disputed.map(detail => @disagreement(codes, detail)),
    unconfirmed,
  }
}

fn Model.shown_offer(self, id: Int) -> ShownOffer {
  offer = @offer(id)
  room_type_id = @code(offer.code_id).room
  ShownOffer {
    id,
    hotel_id: @hotel_of(room_type_id),
    room_type_id,
    nightly_price: offer.price,
    promise: @promise(offer.code_id),
  }
}

pub fn Model.offers_in(self, rooms: [Int]) -> List<ShownOffer> {
  on_sale = @offers.filter(offer => not offer.is_withdrawn).map(offer => @shown_offer(offer.id))
  on_sale.filter(offer => rooms.has(offer.room_type_id)).sorted_by(offer => offer.id)
}

pub fn Model.reviews_in(self, hotel: Int) -> List<ShownReview> {
  reviews = @reservations.filter(one => one.hotel == hotel).filter_map(one => ShownReview {
    text: "{one.id}",
    rating: try one.rating,
    room_type_id: @room_of_stay(one),
  })

  reviews.sorted_by(review => review.text[..])
}

fn Model.reservations_where(self, is_theirs: fn(Reservation) -> Bool) -> List<ShownReservation> {
  @reservations.filter(is_theirs).sorted_by(one => one.id).map(one => ShownReservation {
    id: one.id,
    offer_id: one.offer_id,
    hotel_id: one.hotel,
    room_type_id: @room_of_stay(one),
    nightly_price: @offer(one.offer_id).price,
    promise: one.promise,
  })
}

fn Model.hotel(self, id: Int) -> Hotel {
  rooms = @rooms_in(id)
  Hotel {
    id,
    rooms: rooms.map(room => @room(room)),
    doubts: @doubts(id),
    offers: @offers_in(rooms),
    reviews: @reviews_in(id),
  }
}

pub fn Model.catalog(self) -> Catalog {
  Catalog {
    hotels: @hotel_ids().map(id => @hotel(id)),
    queue: @queue(),
    reserved: List.filled_by(guest_count, n => @reservations_where(one => one.guest == n)),
    sold: List.filled_by(supplier_count, n => {
      @reservations_where(one => @seller_of(@offer(one.offer_id).code_id) == n)
    }),
  }
}
