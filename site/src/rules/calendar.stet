import time { Date }
import ./evening { Number, last_number }

const first_evening = Date { year: 2027, month: 1, day: 1 }

// Everyone who plays on the same date gets the same evening.
pub fn evening_of(date: Date) -> Number {
  (date.day_number() - first_evening.day_number()).floor_mod(last_number) + 1
}

expect evening_of(Date { year: 2027, month: 2, day: 1 }) == 32
expect evening_of(Date { year: 2026, month: 12, day: 31 }) == 999_999
