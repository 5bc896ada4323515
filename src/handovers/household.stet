// Who has lived in which room, and when.
import time { Date }
import ./refusal { Refusal }
import ./terms { Room, Tenant }

// A stretch of time in which nobody came, left or changed rooms.
pub data Period { began: Date, residents: Map<Tenant, Room> }

pub fn Period.occupant(self, room: Room) -> Tenant? {
  claim if result is some(tenant) { @residents.get(tenant) == room }

  for tenant, lives_in in @residents {
    if lives_in == room { return tenant }
  }

  none
}

pub type Household {
  pub readonly rooms: Set<Room>,
  pub readonly everyone: Set<Tenant> = Set(),  // present and former tenants, in order of arrival
  pub readonly earlier: List<Period> = [],     // The oldest is first.
  pub readonly now: Period,
}

pub fn Household.new(began: Date, rooms: [Room], first_tenants: [(Tenant, Room)]) -> Household {
  if first_tenants.is_empty() { fail Refusal.no_tenants }
  var household = Household { rooms: Set(), now: Period { began, residents: Map() } }
  for room in rooms {
    if not household.rooms.add(room) { fail Refusal.room_listed_twice(room) }
  }

  for (tenant, room) in first_tenants {
    household.check_arrival(tenant, room)
    household.admit(tenant, room)
  }

  household
}

pub fn Household.has(self, tenant: Tenant) -> Bool { @now.residents.has(tenant) }

pub fn Household.room_of(self, tenant: Tenant) -> Room {
  @now.residents.get(tenant) else fail Refusal.not_living_here(tenant)
}

pub fn Household.check_known(self, tenant: Tenant) {
  if not @everyone.has(tenant) { fail Refusal.unknown_tenant(tenant) }
}

pub fn Household.first_period(self) -> Period { @earlier.first() else @now }

// Returns the period that was running when the day began, so that someone who arrives on that day
// isn't in it, and someone who leaves on that day is. The tenancy's first day is in the first
// period.
pub fn Household.period_on(self, day: Date) -> Period {
  claim result.began < day or identical(result, @first_period())
  claim identical(result, @now) or any period in @earlier { identical(result, period) }

  if @now.began < day { return @now }
  @earlier.last_where(period => period.began < day) else @first_period()
}

pub fn Household.move_in(edit self, day: Date, tenant: Tenant, room: Room) {
  @check_arrival(tenant, room)
  @begin_period(day)
  @admit(tenant, room)
}

pub fn Household.move_out(edit self, day: Date, tenant: Tenant) {
  _ = @room_of(tenant)
  if @now.residents.size == 1 { fail Refusal.last_tenant(tenant) }
  @begin_period(day)
  @now.residents.retain((resident, _) => resident != tenant)
}

pub fn Household.hand_over(edit self, day: Date, leaving: Tenant, arriving: Tenant) {
  room = @room_of(leaving)
  if @has(arriving) { fail Refusal.already_living_here(arriving) }
  @begin_period(day)
  @now.residents.retain((resident, _) => resident != leaving)
  @admit(arriving, room)
}

// Moves the tenant to the room. If someone lives there, they get the tenant's old room.
pub fn Household.swap_rooms(edit self, day: Date, tenant: Tenant, room: Room) {
  old_room = @room_of(tenant)
  if not @rooms.has(room) { fail Refusal.unknown_room(room) }
  @begin_period(day)
  if @now.occupant(room) is some(other) { @now.residents[other] = old_room }
  @now.residents[tenant] = room
}

fn Household.check_arrival(self, tenant: Tenant, room: Room) {
  if @has(tenant) { fail Refusal.already_living_here(tenant) }
  if not @rooms.has(room) { fail Refusal.unknown_room(room) }
  if @now.occupant(room) is not none { fail Refusal.room_taken(room) }
}

fn Household.admit(edit self, tenant: Tenant, room: Room) {
  @now.residents[tenant] = room
  _ = @everyone.add(tenant)
}

fn Household.begin_period(edit self, day: Date) {
  @earlier.push(@now)
  @now.began = day
}
