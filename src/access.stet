// Who is calling, and which rows they may reach. A statement takes each table from one of these
// functions, so a handler can't forget whose rows they are.

import error
import json { Json }
import keys
import sql { Everyone, Row, Rows, Writable }
import server/auth
import server/db { Tx }
import server/http { SignedIn, Staff }
import server/row_ids
import server/tables
import server/verbs { NoDatabase }
import ./turns { Turn }

// ## Callers

// The library knows a role by its number, and its `Staff` are those from `admin` up.
pub type Role = guest | supplier | manager | editor | admin
pub Role is Json
pub Role is Row

// The first migration adds this account.
const admin_id: Str = "1"

data TokenOwner is Row { id: Int, role: Role }

// The admin's token is a setting. Every other is stored, as its hash.
pub fn sign_in(request: http.SignInRequest, admin_token: keys.Key) -> auth.SignIn<Text> {
  proof = auth.verify_key("ADMIN_TOKEN", request.bearer(), admin_token) catch e {
    return auth.key_unavailable(e)
  }

  if proof is not none {
    return auth.by_proof_lookup(proof, _ => :found(copy admin_id, Int(Role.admin)))
  }

  auth.by_hash(request.bearer(), hash => {
    owner = Accounts.whole().find_by_token<TokenOwner>("token_hash", hash) else return :unknown
    :found("{owner.id}", Int(owner.role))
  })
}

// Returns the id of the caller's account, or fails with 403 if they have none of these roles.
fn account_in(roles: [Role], caller: SignedIn<Text>) -> Int {
  if not roles.any(role => Int(role) == caller.role) { fail error.forbidden() }
  caller.id.to_int() else panic("sign_in only gives out numbers")
}

pub check Guest { pub id: Int }

pub Guest is verbs.Caller<Text> {
  checks = ["guest"]
  fn admit(take by: SignedIn<Text>, _given: (), edit _tx: NoDatabase) -> Guest {
    Guest { id: account_in([:guest], by) }
  }
}

pub check Supplier { pub id: Int }

pub Supplier is verbs.Caller<Text> {
  checks = ["supplier"]
  fn admit(take by: SignedIn<Text>, _given: (), edit _tx: NoDatabase) -> Supplier {
    Supplier { id: account_in([:supplier], by) }
  }
}

pub check Editor { pub id: Int }

pub Editor is verbs.Caller<Text> {
  checks = ["editor"]
  fn admit(take by: SignedIn<Text>, _given: (), edit _tx: NoDatabase) -> Editor {
    Editor { id: account_in([:editor, :admin], by) }
  }
}

// A manager of the hotel that the path's :id leads to, or any editor.
pub check HotelManager { pub hotel_id: Int }

pub data InHotel { id: Int }

pub HotelManager is verbs.Caller<Text> {
  checks = ["hotel's manager"]
  fn admit(take by: SignedIn<Text>, given: InHotel, edit tx: Tx) -> HotelManager {
    account_id = account_in([:manager, :editor, :admin], by)
    hotel_id = error.found(tx.one<Int>("select hotel_id from {listings()} where id = {given.id}"))
    if by.role == Int(Role.manager) and not manages(edit tx, account_id, hotel_id) {
      fail error.forbidden()
    }

    HotelManager { hotel_id }
  }
}

// ## Accounts

pub type Accounts {}

Accounts is tables.Shared {
  name = "account"
  fixed = ["role"]
}

pub fn accounts(_admin: Staff<Text>) -> Writable<Accounts, Everyone> { Accounts.rows() }

pub data SupplierName is Row { id: Int, name: Text }

pub fn supplier_names() -> Rows<SupplierName> {
  "select id, name from {Accounts.rows()} where role = {Role.supplier}"
}

// ## Listings
// Anyone who is signed in may read the catalog, so its tables are read without naming a caller.

pub type Listings {}

Listings is tables.Shared {
  name = "listing"
  fixed = ["supplier_id", "code"]
}

pub Listings is row_ids.Table {
  Key = Int
  fn column() -> row_ids.Column { Listings.whole().ids_in("id") }
}

pub fn listings() -> Rows<Listings> { Listings.rows().read_only() }

pub fn own_listings(supplier: Supplier) -> Writable<Listings, Everyone> {
  Listings.rows().restrict_to("supplier_id = {supplier.id}")
}

pub fn listings_to_merge(
  _editor: Editor,
  _from: Turn,
  _into: Turn,
) -> Writable<Listings, Everyone> {
  Listings.rows()
}

// ## Managers

pub type Managers {}
Managers is tables.Shared { name = "listing_manager" }

pub fn managers(_editor: Editor) -> Writable<Managers, Everyone> { Managers.rows() }

pub fn is_manager(edit tx: Tx, account_id: Int) -> Bool {
  tx.one<Role>("select role from {Accounts.rows()} where id = {account_id}") is some(:manager)
}

fn manages(edit tx: Tx, manager_id: Int, hotel_id: Int) -> Bool {
  managed = tx.one<Int>("""
    select listing_id from {Managers.rows()} where manager_id = {manager_id}
    and listing_id in (select id from {listings()} where hotel_id = {hotel_id}) limit 1
    """)
  managed is not none
}

// ## Rooms
// A write that can change a hotel's doubtful pairs needs a `Turn`, and only reaches that hotel.

pub type RoomTypes {}
RoomTypes is tables.Shared { name = "room_type" }

pub type RoomCodes {}

RoomCodes is tables.Shared {
  name = "room_code"
  fixed = ["supplier_id", "code"]
}

pub RoomCodes is row_ids.Table {
  Key = Int
  fn column() -> row_ids.Column { RoomCodes.whole().ids_in("id") }
}

pub fn room_types() -> Rows<RoomTypes> { RoomTypes.rows().read_only() }
pub fn room_codes() -> Rows<RoomCodes> { RoomCodes.rows().read_only() }

pub fn room_codes_of_hotel(hotel_id: Int) -> Rows<RoomCodes> {
  lockable_room_codes(hotel_id).read_only()
}

// Rows that are read-only can't be locked.
fn lockable_room_codes(hotel_id: Int) -> Writable<RoomCodes, Everyone> {
  RoomCodes.rows().where("listing_id in (select id from {listings()} where hotel_id = {hotel_id})")
}

// Postgres would answer `in (select …)` by reading all of the hotel's listings, for each merge.
fn room_codes_in(turn: Turn) -> Writable<RoomCodes, Everyone> {
  RoomCodes.rows().restrict_to(
    "{turn.hotel_id} = (select hotel_id from {listings()} where listing.id = room_code.listing_id)"
  )
}

pub fn own_room_codes(supplier: Supplier) -> Rows<RoomCodes> {
  room_codes().where("supplier_id = {supplier.id}")
}

pub fn room_codes_to_describe(supplier: Supplier, turn: Turn) -> Writable<RoomCodes, Everyone> {
  room_codes_in(turn).restrict_to("supplier_id = {supplier.id}")
}

// A code can only go from one of its supplier's listings to another.
pub fn room_codes_to_move(
  supplier: Supplier,
  from: Turn,
  to: Turn,
) -> Writable<RoomCodes, Everyone> {
  own = own_listings(supplier).read_only()
  RoomCodes.rows().restrict_to(
    "{from.hotel_id} = (select hotel_id from {own} where listing.id = room_code.listing_id)",
    after_write: "{to.hotel_id} = (select hotel_id from {own} where listing.id = room_code.listing_id)",
  )
}

// Pairing doesn't look at names or free text, so this is the one write that needs no turn.
pub fn reword_room(supplier: Supplier, edit tx: Tx, id: Int, name: Str, description: Str) {
  tx.must_change("""
    update {RoomCodes.rows()} set name = {name}, description = {description}
    where id = {id} and supplier_id = {supplier.id}
    """)
}

// Makes other writes to a hotel's codes wait for this transaction. Offers and reservations don't.
pub fn lock_room_codes(_editor: Editor, edit tx: Tx, hotel_id: Int) {
  _ = tx.all<Int>("select id from {lockable_room_codes(hotel_id)} order by id for no key update")
}

// package.stet lets only room_types.stet change how codes are grouped.
pub fn room_types_to_regroup(_turn: Turn) -> Writable<RoomTypes, Everyone> { RoomTypes.rows() }

pub fn room_codes_to_regroup(turn: Turn) -> Writable<RoomCodes, Everyone> { room_codes_in(turn) }

// ## Editors' decisions

pub type Decisions {}
Decisions is tables.Shared { name = "decision" }

pub fn decisions_by(editor: Editor) -> Writable<Decisions, Everyone> {
  Decisions.rows().restrict_to("editor_id = {editor.id}")
}

pub type DecisionListings {}
DecisionListings is tables.Shared { name = "decision_listing" }

pub type DecisionParts {}
DecisionParts is tables.Shared { name = "decision_part" }

pub type CodeSets {}
CodeSets is tables.Shared { name = "code_set" }

pub fn decision_listings() -> Rows<DecisionListings> { DecisionListings.rows().read_only() }
pub fn decision_parts() -> Rows<DecisionParts> { DecisionParts.rows().read_only() }
pub fn code_sets() -> Rows<CodeSets> { CodeSets.rows().read_only() }

// package.stet lets only decision_store.stet call these three.
pub fn decision_listings_of(turn: Turn) -> Writable<DecisionListings, Everyone> {
  DecisionListings.rows().restrict_to("listing_id = {turn.hotel_id}")
}

pub fn decision_parts_of(turn: Turn) -> Writable<DecisionParts, Everyone> {
  DecisionParts.rows().restrict_to("""
    exists (
      select 1 from {decision_listings()}
      where decision_listing.decision_id = decision_part.decision_id and {turn.hotel_id} = (
        select hotel_id from {listings()} where listing.id = decision_listing.listing_id))
    """)
}

pub fn code_sets_to_add(_turn: Turn) -> Writable<CodeSets, Everyone> { CodeSets.rows() }

pub type HotelTurns {}
HotelTurns is tables.Shared { name = "hotel_turn" }

// package.stet lets only turns.stet call this.
pub fn hotel_turns() -> Writable<HotelTurns, Everyone> { HotelTurns.rows() }

pub type ReviewQueue {}
ReviewQueue is tables.Shared { name = "review_queue" }

// package.stet lets only doubts.stet call this.
pub fn review_queue() -> Writable<ReviewQueue, Everyone> { ReviewQueue.rows() }

// ## Offers

pub type Offers {}

Offers is tables.Shared {
  name = "offer"
  fixed = ["room_code_id", "nightly_price", "currency", "first_night", "last_night"]
}

pub fn offers() -> Rows<Offers> { Offers.rows().read_only() }

// Postgres would check a written row against `in (select …)` by reading all of the supplier's
// codes.
pub fn own_offers(supplier: Supplier) -> Writable<Offers, Everyone> {
  codes = own_room_codes(supplier)
  Offers.rows()
    .restrict_to("exists (select 1 from {codes} where room_code.id = offer.room_code_id)")
}

// ## Reservations

pub type Reservations {}
Reservations is tables.Shared { name = "reservation" }

pub Reservations is row_ids.Table {
  Key = Int
  fn column() -> row_ids.Column { Reservations.whole().ids_in("id") }
}

pub fn own_reservations(guest: Guest) -> Rows<Reservations> {
  Reservations.rows().where("guest_id = {guest.id}").read_only()
}

// A new reservation has to have its offer's room, listing and price, and the supplier's wording of
// today. As a step from db_rules, this check doubled the time that a reservation takes.
pub fn reservations_to_add(guest: Guest) -> Writable<Reservations, Everyone> {
  Reservations.rows().restrict_to("""
    guest_id = {guest.id} and exists (
      select 1 from {offers()}
      join {room_codes()} on room_code.id = offer.room_code_id
      join {listings()} on listing.id = room_code.listing_id
      join {supplier_names()} supplier on supplier.id = room_code.supplier_id
      where offer.id = reservation.offer_id and offer.room_code_id = reservation.room_code_id
        and listing.id = reservation.listing_id
        and offer.nightly_price = reservation.nightly_price
        and offer.currency = reservation.currency
        and reservation.promise = jsonb_build_object(
          'supplier', supplier.name, 'hotel_name', listing.name, 'hotel_address', listing.address,
          'room_code', room_code.code, 'room_name', room_code.name,
          'description', room_code.description, 'details', room_code.details))
    """)
}

pub fn reservations_sold_by(supplier: Supplier) -> Rows<Reservations> {
  codes = own_room_codes(supplier)
  Reservations.rows().where("room_code_id in (select id from {codes})").read_only()
}

// ## Guests' reviews

pub type Reviews {}

Reviews is tables.Shared {
  name = "review"
  fixed = ["reservation_id", "room_code_id", "listing_id"]
}

pub fn reviews() -> Rows<Reviews> { Reviews.rows().read_only() }

pub fn own_reviews(guest: Guest) -> Writable<Reviews, Everyone> {
  Reviews.rows().restrict_to("""
    exists (select 1 from {own_reservations(guest)} where reservation.id = review.reservation_id)
    """)
}
