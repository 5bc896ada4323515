// Who has lived in which room, and when.
import time { Date }
import ./events { Change, Handover, MoveIn, MoveOut, RoomSwap }
import ./refusal { Refusal }
import ./terms { Room, Tenant }

// A stretch of time in which nobody came, left or changed rooms.
pub data Period { began: Date, residents: Map<Tenant, Room> }

pub fn Period.occupant(self, room: Room) -> Tenant? {
  claim if result is some(tenant) { @residents.get(tenant) == room }
  claim if result is none {
    every tenant: Tenant { @residents.get(tenant) != room }
  }

  for tenant, lives_in in @residents {
    if lives_in == room { return tenant }
  }

  none
}

pub type Household {
  pub readonly rooms: Set<Room>,
  pub readonly everyone: Set<Tenant> = Set(),  // present and former tenants, in order of arrival
  pub readonly earlier: List<Period> = [],     // The oldest is first.
  pub readonly now: Period,
}
  // A room has one tenant.
  claim every tenant, room in @now.residents {
    every other, other_room in @now.residents { other == tenant or other_room != room }
  }

// What the claims mean by who lived in which room as a day began.
pub spec fn Household.residents_on(self, day: Date) -> Map<Tenant, Room> {
  periods = @earlier + [@now]
  (periods.last_where(period => period.began < day) else periods[0]).residents
}

// Says that the past is as it was, up to and including `last_day`, and that each later day belongs
// to the present residents.
pub spec fn Household.continues(self, was: Household, last_day: Date) -> Bool {
  @now.began <= last_day and every day: Date {
    identical(
      @residents_on(day),
      if day <= last_day { was.residents_on(day) } else { @now.residents },
    )
  }
}

// Says that the change put everyone in the right room, or in none, and left the past alone. Nobody
// arrives who already lives here.
pub spec fn Household.follows(self, was: Household, day: Date, change: Change) -> Bool {
  @continues(was, day) and every tenant: Tenant {
    @now.residents.get(tenant) == change.room_after(tenant, was.now.residents)
      and @now.residents.has(tenant)
        == (change.brings_in(tenant)
          or (was.now.residents.has(tenant) and not change.sees_out(tenant)))
      and not (change.brings_in(tenant) and was.now.residents.has(tenant))
  }
}

pub fn Household.new(began: Date, rooms: [Room], first_tenants: [(Tenant, Room)]) -> Household {
  claim if succeeds {
    result.now.began == began and result.earlier.is_empty() and every tenant: Tenant {
      every room: Room {
        (result.now.residents.get(tenant) == room) == first_tenants.has((tenant, room))
      }
    }
  }

  if first_tenants.is_empty() { fail Refusal.no_tenants }
  var household = Household { rooms: Set(), now: Period { began, residents: Map() } }
  for room in rooms {
    if not household.rooms.add(room) { fail Refusal.room_listed_twice(room) }
  }

  for (tenant, room) in first_tenants {
    household.check_arrival(tenant, room)
    household.admit(tenant, room)
  }

  household
}

pub fn Household.has(self, tenant: Tenant) -> Bool { @now.residents.has(tenant) }

pub fn Household.room_of(self, tenant: Tenant) -> Room {
  @now.residents.get(tenant) else fail Refusal.not_living_here(tenant)
}

// Returns the room that the tenant lives in or last left, or none if they've never lived here.
pub fn Household.last_room(self, tenant: Tenant) -> Room? {
  period = @earlier.last_where(period => period.residents.has(tenant))
  @now.residents.get(tenant) else period?.residents.get(tenant)
}

pub fn Household.check_known(self, tenant: Tenant) {
  if not @everyone.has(tenant) { fail Refusal.unknown_tenant(tenant) }
}

// Returns the tenant's place in the order of first arrival.
pub fn Household.place_of(self, tenant: Tenant) -> Size {
  @everyone.position(tenant) else panic("they have lived here")
}

pub fn Household.first_period(self) -> Period { @earlier.first() else @now }

// Returns the period that was running when the day began, so that someone who arrives on that day
// isn't in it, and someone who leaves on that day is. The tenancy's first day is in the first
// period.
pub fn Household.period_on(self, day: Date) -> Period {
  claim identical(result.residents, @residents_on(day))
  claim result.began < day or identical(result, @first_period())
  claim identical(result, @now) or any period in @earlier { identical(result, period) }

  if @now.began < day { return @now }
  @earlier.last_where(period => period.began < day) else @first_period()
}

pub fn Household.move_in(edit self, day: Date, tenant: Tenant, room: Room) {
  claim if succeeds { @follows(old self, day, :move_in(MoveIn { tenant, room })) }

  @check_arrival(tenant, room)
  @begin_period(day)
  @admit(tenant, room)
}

pub fn Household.move_out(edit self, day: Date, tenant: Tenant) {
  claim if succeeds { @follows(old self, day, :move_out(MoveOut { tenant })) }

  _ = @room_of(tenant)
  if @now.residents.size == 1 { fail Refusal.last_tenant(tenant) }
  @begin_period(day)
  @now.residents.retain((resident, _) => resident != tenant)
}

pub fn Household.hand_over(edit self, day: Date, leaving: Tenant, arriving: Tenant) {
  claim if succeeds {
    @follows(old self, day, :handover(Handover { leaving, arriving }))
  }

  room = @room_of(leaving)
  if @has(arriving) { fail Refusal.already_living_here(arriving) }
  @begin_period(day)
  @now.residents.retain((resident, _) => resident != leaving)
  @admit(arriving, room)
}

// Moves the tenant to the room. If someone lives there, they get the tenant's old room.
pub fn Household.swap_rooms(edit self, day: Date, tenant: Tenant, room: Room) {
  claim if succeeds {
    @follows(old self, day, :room_swap(RoomSwap { tenant, room }))
  }

  old_room = @room_of(tenant)
  if not @rooms.has(room) { fail Refusal.unknown_room(room) }
  @begin_period(day)
  if @now.occupant(room) is some(other) { @now.residents[other] = old_room }
  @now.residents[tenant] = room
}

fn Household.check_arrival(self, tenant: Tenant, room: Room) {
  if @has(tenant) { fail Refusal.already_living_here(tenant) }
  if not @rooms.has(room) { fail Refusal.unknown_room(room) }
  if @now.occupant(room) is not none { fail Refusal.room_taken(room) }
}

fn Household.admit(edit self, tenant: Tenant, room: Room) {
  proved require every other: Tenant { @now.residents.get(other) != room }

  @now.residents[tenant] = room
  _ = @everyone.add(tenant)
}

fn Household.begin_period(edit self, day: Date) {
  @earlier.push(@now)
  @now.began = day
}
