// Changes to a hotel's rooms take turns. A write to their details, their listings, their grouping
// or a decision on them needs a `Turn`, so none can skip the work that ends one.
import error
import server/db { Tx }
import ./access { Editor }
import ./decision_store
import ./doubts
import ./hotels

// A permit to change one surviving hotel's rooms. Only `change_rooms` and `change_two_hotels` make
// one, and it can't outlive that call.
pub check Turn { pub hotel_id: Int }

// Makes a change in the hotel's turn. Returns the change's result, and the number of doubtful pairs
// that the hotel then has.
pub fn change_rooms<T: Owned>(
  edit tx: Tx,
  hotel_id: Int,
  change: fn(edit Tx, Turn) -> T fails error.Error,
) -> (T, Int) {
  claim if succeeds { doubts.recount(hotel_id: hotel_id) returned _ }

  take_turn(edit tx, hotel_id)
  changed = change(edit tx, Turn { hotel_id })
  (changed, end_turn(edit tx, hotel_id))
}

// Does the same for a change that takes rooms from one hotel to another, or to the same one. The
// number of doubtful pairs is for the hotel that they go to.
pub fn change_two_hotels<T: Owned>(
  edit tx: Tx,
  from_id: Int,
  to_id: Int,
  change: fn(edit Tx, Turn, Turn) -> T fails error.Error,
) -> (T, Int) {
  claim if succeeds {
    doubts.recount(hotel_id: from_id) returned _ and doubts.recount(hotel_id: to_id) returned _
  }

  // The lower id goes first, so that changes in opposite directions don't deadlock.
  take_turn(edit tx, min(from_id, to_id))
  take_turn(edit tx, max(from_id, to_id))
  changed = change(edit tx, Turn { hotel_id: from_id }, Turn { hotel_id: to_id })
  if from_id != to_id { _ = end_turn(edit tx, from_id) }
  (changed, end_turn(edit tx, to_id))
}

// Returns the id of the hotel that a listing is in, whose rooms nobody else can then change until
// this transaction ends. It's for one at read committed, which sees them as they are from here on.
pub fn hold_hotel(editor: Editor, edit tx: Tx, listing_id: Int) -> Int {
  loop {
    hotel_id = hotels.find(edit tx, listing_id).id
    take_turn(edit tx, hotel_id)

    // The hotel may have been merged away during the wait.
    if hotels.find(edit tx, listing_id).id == hotel_id {
      // A new name or description takes no turn, so it has to wait for these locks.
      access.lock_room_codes(editor, edit tx, hotel_id)
      return hotel_id
    }
  }
}

// A turn is taken by writing one row. A mere lock wouldn't do, since it's the write that makes a
// serializable change start again if it read the hotel before another's turn.
fn take_turn(edit tx: Tx, hotel_id: Int) {
  tx.execute("""
    insert into {access.hotel_turns()} (hotel_id) values ({hotel_id})
    on conflict (hotel_id) do update set hotel_id = excluded.hotel_id
    """)
}

// An overrule takes effect here and not in each merge, so that an answer of 1,000 groups doesn't
// read the hotel's decisions for each. Returns the number of doubtful pairs.
fn end_turn(edit tx: Tx, hotel_id: Int) -> Int {
  apart = decision_store.end_overruled(edit tx, Turn { hotel_id })
  doubts.recount(edit tx, hotel_id, apart)
}
