// What the protection service is told about a tenancy.
import time { Date }
import ./terms { Amount, Room, Tenant }

pub data Start { date: Date, rooms: List<Rent>, contributions: List<Contribution> }
pub data Rent { room: Room, rent: Amount }
pub data Contribution { tenant: Tenant, room: Room, amount: Amount }

pub data Event { date: Date, change: Change }

pub type Change = handover(Handover) | move_out(MoveOut) | move_in(MoveIn) | buyout(Buyout)

pub data Handover { leaving: Tenant, arriving: Tenant }

// A departure that leaves the room empty.
pub data MoveOut { tenant: Tenant }

// An arrival in an empty room.
pub data MoveIn { tenant: Tenant, room: Room }

// A private payment, which buys this much of the seller's share.
pub data Buyout { buyer: Tenant, seller: Tenant, amount: Amount }
