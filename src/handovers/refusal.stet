// The reasons why the library refuses to record something.
import time { Date }
import ./terms { Amount, DamageId, Room, Tenant }

pub type Refusal =
  | no_tenants
  | room_listed_twice(Room)
  | unknown_room(Room)
  | room_taken(Room)
  | not_living_here(Tenant)
  | already_living_here(Tenant)
  | last_tenant(Tenant)
  | unknown_tenant(Tenant)
  | out_of_order(latest: Date)
  | not_started(start: Date)
  | already_ended
  | too_much_money
  | same_tenant(Tenant)
  | more_than_for_sale(seller: Tenant, for_sale: Amount)
  | more_than_free(tenant: Tenant, free: Amount)
  | no_rent
  | damage_listed_twice(DamageId)
  | impossible_date(DamageId)
  | lived_elsewhere(Tenant, DamageId)
  | unknown_damage(DamageId)
  | already_repaired(DamageId)
  | not_answerable(Tenant, DamageId)
  | incomplete_bill(DamageId)
  | more_than_owed(debtor: Tenant, creditor: Tenant, owed: Amount)
  | house_bill_needs_cost(DamageId)
  | nobody_to_bill(DamageId)

pub Refusal is Shown {
  fn text(self) -> Text {
    match self {
      :no_tenants => "a tenancy has to start with at least one tenant"
      :room_listed_twice(room) => "the room {room} is listed twice"
      :unknown_room(room) => "there's no room called {room}"
      :room_taken(room) => "someone already lives in {room}"
      :not_living_here(tenant) => "{tenant} doesn't live here"
      :already_living_here(tenant) => "{tenant} already lives here"
      :last_tenant(tenant) => "{tenant} is the last tenant, so record a handover or the end instead"
      :unknown_tenant(tenant) => "nobody called {tenant} has lived here"
      :out_of_order(latest) => "events have to be in date order, and there's one on {latest}"
      :not_started(start) => "the tenancy doesn't start until {start}"
      :already_ended => "the tenancy has ended, and its deposit has been divided"
      :too_much_money => "the total is too large to count"
      :same_tenant(tenant) => "{tenant} can't be on both sides of this"
      :more_than_for_sale(seller, for_sale) => "{seller} has only {for_sale} for sale"
      :more_than_free(tenant, free) => "only {free} can be repaid to {tenant}"
      :no_rent => "the deposit can't be divided by rent if every rent is 0"
      :damage_listed_twice(id) => "the damage {id} is listed twice"
      :impossible_date(id) => "{id} has to have happened between the start and the day it's noted"
      :lived_elsewhere(tenant, id) => "{tenant} didn't live here when {id} happened"
      :unknown_damage(id) => "no damage called {id} has been noted"
      :already_repaired(id) => "{id} has already been repaired"
      :not_answerable(tenant, id) => "{tenant} isn't answerable for {id}"
      :incomplete_bill(id) => "the repair of {id} has to give both cost and paid_by, or neither"
      :more_than_owed(debtor, creditor, owed) => "{debtor} owes {creditor} only {owed} for repairs"
      :house_bill_needs_cost(id) => "the repair of {id} is a house bill, so it needs a cost"
      :nobody_to_bill(id) =>
        "{id} can't be a house bill, as no present tenant lived here when it happened"
    }
  }
}
