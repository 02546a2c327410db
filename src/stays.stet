// The dates and the price of a stay.
import time { Date }

// In the currency's smallest unit, such as cents.
pub type Price = Int where 0 <= it <= 1_000_000_000_000

// Hotels' time zones aren't known, so a date is past only once it has ended everywhere.
pub fn earliest_night(now: Moment) -> Date { time.date(now - 12h) }

pub data Stay { check_in: Date, check_out: Date }

pub type Refusal = no_nights | in_the_past | outside_offer

// The stay has at least one night, and each is on offer. The day of check-out isn't one of them.
pub spec fn is_within(stay: Stay, first_night: Date, last_night: Date) -> Bool {
  first_night <= stay.check_in < stay.check_out
    and time.days_between(last_night, stay.check_out) <= 1
}

pub fn Stay.refusal(self, first_night: Date, last_night: Date, now: Moment) -> Refusal? {
  claim (result is none)
    == (is_within(self, first_night, last_night) and @check_in >= earliest_night(now))

  if @check_out <= @check_in { return :no_nights }
  if @check_in < earliest_night(now) { return :in_the_past }
  if @check_in < first_night or time.days_between(last_night, @check_out) > 1 {
    return :outside_offer
  }

  none
}
