// The reasons why the library refuses to record something.
import ./terms { Room, Tenant }

pub type Refusal =
  | no_tenants
  | room_listed_twice(Room)
  | unknown_room(Room)
  | room_taken(Room)
  | not_living_here(Tenant)
  | already_living_here(Tenant)
  | last_tenant(Tenant)

pub Refusal is Shown {
  fn text(self) -> Text {
    match self {
      :no_tenants => "a tenancy has to start with at least one tenant"
      :room_listed_twice(room) => "the room {room} is listed twice"
      :unknown_room(room) => "there's no room called {room}"
      :room_taken(room) => "someone already lives in {room}"
      :not_living_here(tenant) => "{tenant} doesn't live here"
      :already_living_here(tenant) => "{tenant} already lives here"
      :last_tenant(tenant) => "{tenant} is the last tenant, so record a handover or the end instead"
    }
  }
}
