import time { Date }

// Returns the date that's so many days into the tests' tenancy.
pub fn day(number: Int) -> Date {
  Date.of(2026, 1, 1)?.plus_days(number) else panic("the tests use ordinary dates")
}
