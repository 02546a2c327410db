// Groups suppliers' room codes into room types.
import server/db { Tx }
import server/row
import ./access

// Returns the id of a new room type, which has to be given a code before the transaction ends.
pub fn add(edit tx: Tx) -> Int {
  row.required(
    tx.execute_one<Int>(
      "insert into {access.room_types_to_regroup()} (merged_into) values (null) returning id"
    )
  )
}
