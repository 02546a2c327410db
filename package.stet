stet 55 sha384:26ddffcae810c9e652173bd82c143449b901fbec22662ef3d37be99e9c436ea6b13803723d2f2c6d0cbd96cded67af8a

// All that this program may access. If its code needs more, stet check says what to add.
limits src/main.stet
  may listen on ($HOST or 127.0.0.1):($PORT or 8080)
  may connect to $DATABASE_URL

  // One file says which rows a statement can reach. Plain SQL can reach any.
  only src/access may use server/tables
  only src/room_types may use src/access.room_types_to_regroup, src/access.room_codes_to_regroup
  only src/doubts may use src/access.review_queue
  only src/turns may use src/access.hotel_turns, src/doubts.recount
  only src/decision_store may use src/access.decision_listings_of, src/access.decision_parts_of, src/access.code_sets_to_add
  nobody may use db.unchecked

  // Only an editor's answer isn't serializable, and it holds its hotel instead.
  only src/long_changes may use db.read_committed
  only src/sheets may use src/long_changes.stet
