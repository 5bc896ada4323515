import ./helpers { day }

fn house() -> Household {
  Household.new(day(0), ["attic", "box", "den"], [("Ann", "attic"), ("Bob", "box")])
}

test "the day of a handover belongs to the tenant who leaves" {
  var household = house()
  household.hand_over(day(10), "Ann", "Dev")
  household.hand_over(day(20), "Dev", "Eve")
  expect household.period_on(day(0)).occupant("attic") == "Ann"
  expect household.period_on(day(10)).occupant("attic") == "Ann"
  expect household.period_on(day(11)).occupant("attic") == "Dev"
  expect household.period_on(day(20)).occupant("attic") == "Dev"
  expect household.period_on(day(21)).occupant("attic") == "Eve"
}

test "a swap moves both tenants, or just one if the room is empty" {
  var household = house()
  household.swap_rooms(day(1), "Ann", "box")
  expect household.room_of("Ann") == "box" and household.room_of("Bob") == "attic"
  household.swap_rooms(day(2), "Ann", "den")
  expect household.room_of("Ann") == "den" and household.now.occupant("box") is none
}

test "a move that makes no sense is refused" {
  var household = house()
  expect household.move_in(day(1), "Dev", "box") fails :room_taken("box")
  expect household.move_in(day(1), "Dev", "shed") fails :unknown_room("shed")
  expect household.move_in(day(1), "Bob", "den") fails :already_living_here("Bob")
  expect household.hand_over(day(1), "Ann", "Ann") fails :already_living_here("Ann")
  expect household.hand_over(day(1), "Dev", "Eve") fails :not_living_here("Dev")
  expect household.swap_rooms(day(1), "Ann", "shed") fails :unknown_room("shed")
  household.move_out(day(1), "Ann")
  expect household.move_out(day(1), "Ann") fails :not_living_here("Ann")
  expect household.move_out(day(1), "Bob") fails :last_tenant("Bob")
}

test "a house starts with distinct rooms, and at least one tenant" {
  expect Household.new(day(0), ["box"], []) fails :no_tenants
  expect Household.new(day(0), ["box", "box"], [("Ann", "box")]) fails :room_listed_twice("box")
  expect Household.new(day(0), ["box"], [("Ann", "box"), ("Bob", "box")]) fails :room_taken("box")
}
