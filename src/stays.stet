// The dates and the price of a stay.
import time { Date }

// In the currency's smallest unit, such as cents.
pub type Price = Int where 0 <= it <= 1_000_000_000_000

// Hotels' time zones aren't known, so a date is past only once it has ended everywhere.
pub fn earliest_night(now: Moment) -> Date { time.date(now - 12h) }
