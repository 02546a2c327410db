// The tables, and the rules that the database keeps whichever route writes to them. The migrations
// below are their history. Today's tables are these:
//
// - account: someone who can sign in, with their role and their token's hash.
// - listing: a hotel as one supplier sent it. A hotel is a listing that hasn't been merged into
//   another, together with those that were merged into it, which all have its id as `hotel_id`.
// - listing_manager: a manager of whichever hotel a listing is in.
// - room_code: a room as one supplier describes it, in one listing and one room type.
// - room_type: the codes that are known to be the same room. One that's merged away stays, so that
//   its id leads to the survivor.
// - decision: one editor's choice to keep two rooms apart.
// - decision_part: keeps each code of one set from each code of another, for one decision.
// - code_set: such a set of codes, which is never changed.
// - decision_listing: finds a decision from each hotel that has had any of its codes.
// - review_queue: the number of doubtful pairs in each hotel that has some.
// - hotel_turn: the row that each change to a hotel's rooms writes first.
// - offer: a price for a room code. It reaches its room type and its hotel through that code.
// - reservation and review: these name the code too, for its room type, but belong to the hotel of
//   the listing that was promised.
//
// The server library also has a table of idempotency keys.
//
// These are retired. Nothing reads or writes them but the migrations, and a later release can drop
// them:
// - the tables kept_apart and decision_code, which held decisions in two earlier forms
// - the column decision.original_id, and the rows that have one, which were copies of a decision
import server/db
import server/db_rules
import server/idempotency_sql

pub type Migrations {}

// At startup the server runs any of these that it hasn't run before. To change a table, add a step
// at the end, and never edit one that has run.
pub Migrations is db.Schema {
  steps = [
    // Another app has another id, so neither starts on the other's database.
    db.app_id("f4ab89531f1ad71a"),
    idempotency_sql.create_table,
    db.step(
      "create_account",
      """
        create table account (
          id bigserial primary key,
          name text not null,
          role text not null,
          token_hash bytea unique);
        insert into account (name, role) values ('admin', 'admin')
        """,
    ),
    db.step(
      "create_listing",
      """
        create table listing (
          id bigserial primary key,
          supplier_id bigint not null references account,
          code text not null,
          name text not null,
          address text not null,
          merged_into bigint references listing check (merged_into <> id),
          hotel_id bigint not null generated always as (coalesce(merged_into, id)) stored,
          unique (supplier_id, code));
        create index listing_by_hotel on listing (hotel_id);
        create index listing_by_merged_into on listing (merged_into)
        """,
    ),
    db.step(
      "create_rooms",
      """
        create table room_type (
          id bigserial primary key,
          merged_into bigint references room_type check (merged_into <> id),
          survivor_id bigint not null generated always as (coalesce(merged_into, id)) stored);
        create index room_type_by_survivor on room_type (survivor_id);
        create table room_code (
          id bigserial primary key,
          supplier_id bigint not null references account,
          code text not null,
          listing_id bigint not null references listing,
          room_type_id bigint not null references room_type,
          name text not null,
          description text not null,
          details jsonb not null,
          constraint one_room_type_per_code unique (supplier_id, code));
        create index room_code_by_listing on room_code (listing_id);
        create index room_code_by_room_type on room_code (room_type_id)
        """,
    ),
    db_rules.always(
      "codes_lead_to_survivors",
      "room_type",
      "(merged_into is null) = exists (select 1 from room_code where room_type_id = room_type.id)",
    ),
    db_rules.on_delete("room_code_is_kept", "room_code", "false"),
    db_rules.always(
      "listings_lead_to_survivors",
      "listing",
      """
        not exists (
          select 1 from listing survivor
          where survivor.id = listing.merged_into and survivor.merged_into is not null)
        """,
    ),
    db_rules.always(
      "room_type_is_in_one_hotel",
      "room_type",
      """
        1 >= (
          select count(distinct listing.hotel_id)
          from room_code join listing on listing.id = room_code.listing_id
          where room_code.room_type_id = room_type.id)
        """,
    ),

    // Retired. Decisions were first stored as pairs of room types.
    db.step(
      "create_kept_apart",
      """
        create table kept_apart (
          room_type_id bigint not null references room_type,
          other_id bigint not null references room_type check (other_id > room_type_id),
          editor_id bigint not null references account,
          primary key (room_type_id, other_id))
        """,
    ),
    db.step(
      "create_review_queue",
      """
        create table review_queue (
          hotel_id bigint primary key references listing,
          doubtful_pairs bigint not null check (doubtful_pairs > 0))
        """,
    ),
    db.step(
      "create_listing_manager",
      """
        create table listing_manager (
          manager_id bigint not null references account,
          listing_id bigint not null references listing,
          primary key (manager_id, listing_id))
        """,
    ),
    db.step(
      "create_offer",
      """
        create table offer (
          id bigserial primary key,
          room_code_id bigint not null references room_code,
          nightly_price bigint not null,
          currency text not null,
          first_night date not null,
          last_night date not null,
          is_withdrawn boolean not null default false);
        create index offer_by_room_code on offer (room_code_id, id)
        """,
    ),
    db.step(
      "create_reservation",
      """
        create table reservation (
          id bigserial primary key,
          guest_id bigint not null references account,
          offer_id bigint not null references offer,
          room_code_id bigint not null references room_code,
          check_in date not null,
          check_out date not null check (check_out > check_in),
          nightly_price bigint not null,
          currency text not null,
          promise jsonb not null);
        create index reservation_by_guest on reservation (guest_id, id);
        create index reservation_by_room_code on reservation (room_code_id, id)
        """,
    ),
    db_rules.on_update("reservation_is_final", "reservation", "false"),
    db_rules.on_delete("reservation_is_kept", "reservation", "false"),
    db.step(
      "create_review",
      """
        create table review (
          id bigserial primary key,
          reservation_id bigint not null unique references reservation,
          room_code_id bigint not null references room_code,
          rating bigint not null,
          text text not null,
          created_at timestamptz not null default now());
        create index review_by_room_code on review (room_code_id, id)
        """,
    ),

    // A reservation's id is random, so lists go by the time that it was made.
    db.step(
      "add_reservation_created_at",
      "alter table reservation add column created_at timestamptz not null default now()",
    ),
    db.step(
      "index_reservation_by_guest_and_time",
      """
        create index concurrently if not exists reservation_by_guest_and_time
        on reservation (guest_id, created_at, id)
        """,
    ),
    db.step("drop_reservation_by_guest", "drop index concurrently if exists reservation_by_guest"),

    // Whatever a route does with a room, its offers and reviews are kept, and name the same code.
    db_rules.on_delete("offer_is_kept", "offer", "false"),
    db_rules.on_update(
      "offer_is_only_withdrawn",
      "offer",
      """
        new.is_withdrawn and new.room_code_id = old.room_code_id
          and new.nightly_price = old.nightly_price and new.currency = old.currency
          and new.first_night = old.first_night and new.last_night = old.last_night
        """,
    ),
    db_rules.on_delete("review_is_kept", "review", "false"),
    db_rules.always(
      "review_is_of_the_reserved_room",
      "review",
      """
        exists (
          select 1 from reservation
          where reservation.id = review.reservation_id
            and reservation.room_code_id = review.room_code_id)
        """,
    ),

    // Decisions were next stored as lists of both rooms' codes, in decision_code, which is retired
    // too. The table decision is still in use.
    db.step(
      "create_decision",
      """
        create table decision (
          id bigserial primary key,
          editor_id bigint not null references account);
        create table decision_code (
          decision_id bigint not null references decision,
          room_code_id bigint not null references room_code,
          primary key (decision_id, room_code_id));
        create index decision_code_by_room_code on decision_code (room_code_id)
        """,
    ),
    db_rules.on_insert("kept_apart_is_retired", "kept_apart", "false"),
    db.step(
      "copy_kept_apart",
      """
        with kept as (select nextval('decision_id_seq') as id, * from kept_apart),
          added as (insert into decision (id, editor_id) select id, editor_id from kept)
        insert into decision_code (decision_id, room_code_id)
        select distinct kept.id, room_code.id from kept
        join room_type on room_type.id in (kept.room_type_id, kept.other_id)
        join room_code on room_code.room_type_id = room_type.survivor_id
        """,
    ).block_rollback(),

    // A later step drops this rule.
    db_rules.always(
      "decision_is_about_one_pair",
      "decision",
      """
        2 >= (
          select count(distinct room_code.room_type_id)
          from decision_code join room_code on room_code.id = decision_code.room_code_id
          where decision_code.decision_id = decision.id)
        """,
    ),

    // The first admin's token is a setting, which a stored token couldn't replace.
    db.step("end_first_admins_token", "update account set token_hash = null where id = 1"),
    db_rules.always(
      "first_admin_has_no_stored_token",
      "account",
      "id <> 1 or token_hash is null",
      message: "that account's token is the setting ADMIN_TOKEN, so change it there",
    ),

    // Without this, each page of a large supplier's reservations would sort all of them.
    db.step(
      "index_reservation_by_time",
      "create index concurrently if not exists reservation_by_time on reservation (created_at, id)",
    ),

    // Retired. A code that left its room type used to take a copy of each decision with it.
    db.step(
      "add_decision_original_id",
      "alter table decision add column original_id bigint references decision",
    ),

    // add_promised_listing replaces this index with one by guest and listing.
    db.step(
      "index_reservation_by_guest_and_code",
      """
        create index concurrently if not exists reservation_by_guest_and_code
        on reservation (guest_id, room_code_id)
        """,
    ),

    // A code can only be moved to another of its supplier's listings.
    db_rules.on_update(
      "code_stays_with_its_supplier",
      "room_code",
      """
        new.listing_id = old.listing_id or exists (
          select 1 from listing
          where listing.id = new.listing_id and listing.supplier_id = old.supplier_id)
        """,
    ),

    // A reservation and its review name the listing that was promised, whose hotel only changes in
    // a merge. Earlier ones get their code's. `reservation_is_final` is off for just that update.
    db.step(
      "add_promised_listing",
      """
        alter table reservation add column listing_id bigint, disable trigger user;
        update reservation
        set listing_id = (select listing_id from room_code where room_code.id = room_code_id);
        alter table reservation enable trigger user, alter column listing_id set not null,
          add foreign key (listing_id) references listing, add unique (id, listing_id);
        create index reservation_by_guest_and_listing on reservation (guest_id, listing_id);
        drop index reservation_by_guest_and_code;

        alter table review add column listing_id bigint;
        update review
        set listing_id = (select listing_id from reservation where reservation.id = reservation_id);
        alter table review alter column listing_id set not null,
          add constraint review_is_of_the_promised_listing
            foreign key (reservation_id, listing_id) references reservation (id, listing_id);
        create index review_by_listing on review (listing_id, id)
        """,
    ).block_rollback(),

    // Today's form of decisions.
    db.step(
      "create_decision_part",
      """
        create table code_set (
          id bigserial primary key,
          room_code_ids bigint[] not null);
        create table decision_part (
          id bigserial primary key,
          decision_id bigint not null references decision,
          ours_id bigint not null references code_set,
          theirs_id bigint not null references code_set);
        create index decision_part_by_decision on decision_part (decision_id);
        create table decision_listing (
          decision_id bigint not null references decision,
          listing_id bigint not null references listing,
          primary key (decision_id, listing_id));
        create index decision_listing_by_listing on decision_listing (listing_id)
        """,
    ),
    db_rules.on_update("code_set_is_final", "code_set", "false"),
    db_rules.on_insert("decision_code_is_retired", "decision_code", "false"),

    // Codes that a decision and its copies kept from the same others became one side of one part.
    // An overruled decision or copy had all of its codes in one room type, and so added nothing.
    db.step(
      "copy_decision_code",
      """
        with side as (
            select decision_id, array_agg(room_code_id) as codes
            from decision_code join room_code on room_code.id = room_code_id
            group by decision_id, room_type_id),
          faced as (
            select *, coalesce(lag(codes) over sides, lead(codes) over sides) as opposite
            from side window sides as (partition by decision_id)),
          kept as (
            select coalesce(original_id, decision.id) as decision_id, code,
              array_agg(distinct other order by other) as others
            from faced join decision on decision.id = faced.decision_id,
              unnest(codes) code, unnest(opposite) other
            group by 1, code),
          alike as (
            select decision_id, array_agg(code order by code) as codes, others
            from kept group by decision_id, others),
          part as (
            select distinct decision_id,
              least(codes, others) as ours, greatest(codes, others) as theirs
            from alike),
          added_set as (
            insert into code_set (room_code_ids)
            select ours from part union select theirs from part returning *),
          added_part as (
            insert into decision_part (decision_id, ours_id, theirs_id)
            select decision_id, our_set.id, their_set.id from part
            join added_set our_set on our_set.room_code_ids = part.ours
            join added_set their_set on their_set.room_code_ids = part.theirs)
        insert into decision_listing (decision_id, listing_id)
        select distinct decision_id, hotel_id from kept
        join room_code on room_code.id = kept.code
        join listing on listing.id = room_code.listing_id
        """,
    ).block_rollback(),
    db_rules.drop("decision_is_about_one_pair"),
    db.step(
      "create_hotel_turn",
      "create table hotel_turn (hotel_id bigint primary key references listing)",
    ).block_rollback(),
  ]
}
