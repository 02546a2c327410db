fn march(day: Int) -> Date { Date.of(2027, 3, day) else panic("March has that day") }

// The offer is for the nights of March 10 to 20.
fn refusal(check_in: Int, check_out: Int, now: Moment) -> Refusal? {
  Stay { check_in: march(check_in), check_out: march(check_out) }.refusal(march(10), march(20), now)
}

test "every night of a stay has to be on offer" {
  now = march(1).start_of_day()
  expect refusal(10, 21, now) is none
  expect refusal(9, 11, now) == :outside_offer
  expect refusal(20, 22, now) == :outside_offer
  expect refusal(12, each(11, 12), now) == :no_nights
}

test "a night can be reserved until its date has ended everywhere" {
  expect refusal(10, 11, march(11).start_of_day() + 11h) is none
  expect refusal(10, 11, march(11).start_of_day() + 12h) == :in_the_past
}
