// The names and amounts that the rest of the library is written in.

// Pounds and pence, or any other currency with two decimal places.
pub type Money = Decimal(2)
pub type Amount = Money where it >= 0

pub type Tenant = distinct Text where it != "", "a tenant's name can't be empty"
pub type Room = distinct Text where it != "", "a room's name can't be empty"
pub type DamageId = distinct Text where it != "", "an id for damage can't be empty"

pub spec fn only_if(condition: Bool, amount: Money) -> Money {
  if condition { amount } else { 0 }
}
