// Saves and reads editors' decisions to keep rooms apart. They name codes and not room types, so
// nothing here is written when a code leaves its room type, or when that's merged with no overrule.
// decision_parts.stet works out what an overrule or a split leaves of one.
import sql { Row }
import server/db { Tx }
import ./access { Editor }
import ./decision_parts { Part, RoomsOfCodes }
import ./pairing { Pair }
import ./turns { Turn }

// ## Reading

// Each side is the id of a code set. Many parts may share one.
data SavedPart is Row { id: Int, decision_id: Int, ours_id: Int, theirs_id: Int }
data CodeSet is Row { id: Int, room_code_ids: List<Int> }

// The decisions on a hotel's codes. After a move, they may also name codes in other hotels.
data Saved { parts: List<SavedPart>, sets: Map<Int, List<Int>> }

fn Saved.read(edit tx: Tx, hotel_id: Int) -> Saved {
  found = tx.all<SavedPart>("""
    select * from {access.decision_parts()} where decision_id in (
      select decision_id from {access.decision_listings()}
      join {access.listings()} on listing.id = decision_listing.listing_id
      where listing.hotel_id = {hotel_id})
    """)
  if found.is_empty() { return Saved { parts: [], sets: Map() } }

  ids = Set.of(found.map(part => part.ours_id) + found.map(part => part.theirs_id)).keys()
  sets = tx.all<CodeSet>("select * from {access.code_sets()} where id = any({ids})")
  Saved { parts: found, sets: Map.of(sets, set => (set.id, set.room_code_ids)) }
}

fn Saved.codes(self, set_id: Int) -> [Int] {
  @sets.get(set_id) else panic("a foreign key keeps each part's sets")
}

fn Saved.part(self, saved: SavedPart) -> Part {
  Part { ours: copy @codes(saved.ours_id), theirs: copy @codes(saved.theirs_id) }
}

fn Saved.all_codes(self) -> List<Int> {
  var named = Set<Int>()
  for _, codes in @sets { named.extend(codes) }
  named.keys()
}

fn Saved.decisions_on(self, code: Int) -> Set<Int> {
  naming = @parts.filter(part => @codes(part.ours_id).has(code) or @codes(part.theirs_id).has(code))
  Set.of(naming.map(part => part.decision_id))
}

data PlacedCode is Row { id: Int, room_type_id: Int }

fn read_rooms(edit tx: Tx, codes: sql.Rows<access.RoomCodes>) -> RoomsOfCodes {
  placed = tx.all<PlacedCode>("select id, room_type_id from {codes}")
  Map.of(placed, code => (code.id, code.room_type_id))
}

// What a hotel's decisions come to, as its codes are grouped now. `overruled` has each part whose
// two sides share a room type, with what's left of it.
data Standing { pairs: Set<Pair> = Set(), overruled: List<Replacement> = [] }

fn Standing.read(edit tx: Tx, hotel_id: Int) -> Standing {
  saved = Saved.read(edit tx, hotel_id)
  var standing = Standing {}
  if saved.parts.is_empty() { return standing }

  rooms = read_rooms(edit tx, access.room_codes_of_hotel(hotel_id))
  sides = Map.of_pairs(saved.sets.map((id, codes) => (id, decision_parts.rooms_of(codes, rooms))))
  for part in saved.parts {
    (ours, theirs) = (sides[part.ours_id], sides[part.theirs_id])
    for a in ours {
      for b in theirs {
        if a != b { standing.pairs.add(Pair.of(a, b)) }
      }
    }

    if ours.has_any(theirs) {
      standing.overruled.push(Replacement {
        saved: part,
        left: saved.part(part).after_merge(rooms),
      })
    }
  }

  standing
}

// Returns the pairs of the hotel's room types that are kept apart.
pub fn pairs_kept_apart(edit tx: Tx, hotel_id: Int) -> Set<Pair> {
  Standing.read(edit tx, hotel_id).pairs
}

// ## Writing

data RoomCodes is Row { room_type_id: Int, ids: List<Int> }

// Each pair of room types gets a decision of its own.
pub fn keep_apart(editor: Editor, edit tx: Tx, turn: Turn, pairs: [Pair]) {
  ids = tx.execute_all<Int>("""
    insert into {access.decisions_by(editor)} (editor_id)
    select {editor.id} from generate_series(1, {pairs.size}::bigint) returning id
    """)
  attach(edit tx, turn, ids)

  found = tx.all<RoomCodes>("""
    select room_type_id, array_agg(id order by id) as ids
    from {access.room_codes_of_hotel(turn.hotel_id)} group by room_type_id
    """)
  codes = Map.of(found, room => (room.room_type_id, room.ids))
  save(edit tx, turn, List.filled_by(pairs.size, i => {
    (ids[i], Part { ours: codes[pairs[i].low], theirs: codes[pairs[i].high] })
  }))
}

fn attach(edit tx: Tx, turn: Turn, decision_ids: [Int]) {
  tx.execute("""
    insert into {access.decision_listings_of(turn)} (decision_id, listing_id)
    select id, {turn.hotel_id} from unnest({decision_ids}::bigint[]) attached (id)
    on conflict (decision_id, listing_id) do nothing
    """)
}

data NewPart is Row { decision_id: Int, ours_id: Int, theirs_id: Int }

// Each part comes with its decision's id. Sides that have the same codes are saved once.
fn save(edit tx: Tx, turn: Turn, new: [(Int, Part)]) {
  var sides = Set<List<Int>>()
  for (_, part) in new { sides.extend([part.ours, part.theirs]) }

  ids = tx.execute_all<Int>(
    "select nextval('code_set_id_seq') from generate_series(1, {sides.size}::bigint)"
  )
  codes = sides.keys()
  sets = List.filled_by(ids.size, i => CodeSet { id: ids[i], room_code_ids: codes[i] })
  _ = tx.insert_all(access.code_sets_to_add(turn), sets)

  id_of = Map.of(sets, set => (set.room_code_ids, set.id))
  _ = tx.insert_all(
    access.decision_parts_of(turn),
    new.map(((decision_id, part)) => {
      NewPart { decision_id, ours_id: id_of[part.ours], theirs_id: id_of[part.theirs] }
    }),
  )
}

data Replacement { saved: SavedPart, left: List<Part> }

// This skips a part that has just been replaced for another hotel, which has some of its codes.
fn replace_parts(edit tx: Tx, turn: Turn, replacements: [Replacement]) {
  removed = Set.of(tx.execute_all<Int>("""
    delete from {access.decision_parts_of(turn)}
    where id = any({replacements.map(one => one.saved.id)}) returning id
    """))
  done = replacements.filter(one => removed.has(one.saved.id))
  save(edit tx, turn, done.flat_map(one => one.left.map(part => (one.saved.decision_id, part))))
}

// Ends each decision between the codes that a merge has brought together, so that it doesn't come
// back if they part. Returns the pairs of room types that are still kept apart.
pub fn end_overruled(edit tx: Tx, turn: Turn) -> Set<Pair> {
  // One round ends them all, and a second finds nothing left. The exception is a part that an
  // answer for another hotel replaced first, whose replacements are only seen by reading again. So
  // each further round follows such an answer's commit, and every one of those ends some pairs.
  loop {
    Standing { pairs: apart, overruled } = take Standing.read(edit tx, turn.hotel_id)
    if overruled.is_empty() { return apart }
    replace_parts(edit tx, turn, overruled)
  }
}

// Call this when a code goes to another hotel, so that its decisions are found there too.
pub fn follow_move(edit tx: Tx, from: Turn, to: Turn, code: Int) {
  attach(edit tx, to, Saved.read(edit tx, from.hotel_id).decisions_on(code).keys())
}

// Ends what an editor's split of a code ends of the decisions on it. Call this before the code
// leaves its room type.
pub fn let_off(_editor: Editor, edit tx: Tx, turn: Turn, code: Int) {
  saved = Saved.read(edit tx, turn.hotel_id)
  decision_ids = saved.decisions_on(code)
  if decision_ids.is_empty() { return }

  rooms = read_rooms(edit tx, access.room_codes().where("id = any({saved.all_codes()})"))
  var replacements = List<Replacement>()
  on_code = saved.parts.filter(part => decision_ids.has(part.decision_id))
  for _, saved_parts in on_code.group_by(part => part.decision_id) {
    decision = saved_parts.map(one => saved.part(one))
    against = decision_parts.rooms_to_let_off(decision, code, rooms)
    for one in saved_parts {
      left = saved.part(one).let_off(code, against, rooms) else continue
      replacements.push(Replacement { saved: one, left })
    }
  }

  replace_parts(edit tx, turn, replacements)
}
