// Who is calling, and which rows they may reach. Everyone who is signed in works for one agency and
// may read its records, so what this guards is who may write them. A statement takes each table
// from one of these functions, so a handler can't skip the check.

import error
import json { Json }
import keys
import sql { Row }
import time { Date }
import server/auth
import server/db { Tx }
import server/http { SignedIn, Staff }
import server/row_ids
import server/tables
import server/verbs

// ## Callers
// A handler that takes a Staff is for the agency alone.

// In order of rank, since the library knows a role by its number.
pub type Role = leader | dispatcher | agency
pub Role is Json
pub Role is Row

// The first migration adds this account, which is the agency's.
const admin_id: Str = "1"

data TokenOwner is Row { id: Int, role: Role }

// The admin's token is a setting. Every other is stored, as its hash.
pub fn sign_in(request: http.SignInRequest, admin_token: keys.Key) -> auth.SignIn<Text> {
  proof = auth.verify_key("ADMIN_TOKEN", request.bearer(), admin_token) catch e {
    return auth.key_unavailable(e)
  }

  if proof is not none {
    return auth.by_proof_lookup(proof, _ => :found(copy admin_id, Int(Role.agency)))
  }

  auth.by_hash(request.bearer(), hash => {
    owner = Accounts.whole().find_by_token<TokenOwner>("token_hash", hash) else return :unknown
    :found("{owner.id}", Int(owner.role))
  })
}

// A dispatcher, whose rank is 1, or the agency.
pub type Dispatcher = verbs.HasRole<Text, 1>

pub fn acts_for_agency(dispatcher: Dispatcher) -> Bool {
  dispatcher.caller.role == Int(Role.agency)
}

// Someone who may keep the records of the crew in the path: its leader, or the agency.
pub check Recorder { pub readonly crew_id: Int, pub readonly is_agency: Bool }

pub data InCrew { crew_id: Int }

pub Recorder is verbs.Caller<Text> {
  checks = ["leads the crew or is the agency"]
  fn admit(take by: SignedIn<Text>, given: InCrew, edit tx: Tx) -> Recorder {
    leader_id = tx.one<Int>("select leader_id from {crews()} where id = {given.crew_id}")
      else fail error.not_found("There's no such crew.")
    is_agency = by.role == Int(Role.agency)
    if not is_agency and by.id != "{leader_id}" {
      fail error.forbidden("Only this crew's leader or the agency may do that.")
    }

    Recorder { crew_id: given.crew_id, is_agency }
  }
}

// ## Tables

pub type Accounts {}

Accounts is tables.OfMember {
  name = "account"
  member_column = "id"
}

pub fn accounts_for_agency(agency: Staff<Text>) -> sql.Writable<Accounts, sql.Everyone> {
  Accounts.whole().for_staff(agency)
}

pub type DutyLimits {}
DutyLimits is tables.Shared { name = "duty_limits" }

pub fn limits() -> sql.Rows<DutyLimits> { DutyLimits.rows().read_only() }

pub fn limits_for_agency(_: Staff<Text>) -> sql.Writable<DutyLimits, sql.Everyone> {
  DutyLimits.rows()
}

pub type Firefighters {}
Firefighters is tables.Shared { name = "firefighter" }

pub fn firefighters() -> sql.Rows<Firefighters> { Firefighters.rows().read_only() }

pub fn firefighters_for_agency(_: Staff<Text>) -> sql.Writable<Firefighters, sql.Everyone> {
  Firefighters.rows()
}

pub type CrewTypes {}
CrewTypes is tables.Shared { name = "crew_type" }

pub fn crew_types() -> sql.Rows<CrewTypes> { CrewTypes.rows().read_only() }

pub fn crew_types_for_agency(_: Staff<Text>) -> sql.Writable<CrewTypes, sql.Everyone> {
  CrewTypes.rows()
}

pub type Crews {}
Crews is tables.Shared { name = "crew" }

pub fn crews() -> sql.Rows<Crews> { Crews.rows().read_only() }

pub fn crews_for_agency(_: Staff<Text>) -> sql.Writable<Crews, sql.Everyone> { Crews.rows() }

pub type Memberships {}

Memberships is tables.Shared {
  name = "membership"
  fixed = ["crew_id", "firefighter_id"]
}

pub fn memberships() -> sql.Rows<Memberships> { Memberships.rows().read_only() }

pub fn Recorder.memberships(self) -> sql.Rows<Memberships> {
  memberships().where("crew_id = {@crew_id}")
}

pub type WritableMemberships = sql.Writable<Memberships, sql.Everyone>

// One person's memberships in this crew that begin on `since` or later. Only src/worked_days may
// call this. It locks the firefighter, so that writes to their memberships take turns. Two that
// reached the constraint against overlaps together would each wait for the other, and deadlock.
pub fn Recorder.memberships_to_write(
  self,
  edit tx: Tx,
  firefighter_id: Int,
  since: Date,
) -> WritableMemberships {
  _ = tx.one<Int>(
    "select id from {Firefighters.rows()} where id = {firefighter_id} for no key update"
  )
  Memberships.rows().restrict_to(
    "crew_id = {@crew_id} and firefighter_id = {firefighter_id} and first_day >= {since}"
  )
}

pub type Entries {}

Entries is tables.Shared {
  name = "entry"
  fixed = ["crew_id", "firefighter_id", "booking_id"]
}

pub fn entries() -> sql.Rows<Entries> { Entries.rows().read_only() }

pub fn Recorder.entries(self) -> sql.Rows<Entries> { entries().where("crew_id = {@crew_id}") }

pub type WritableEntries = sql.Writable<Entries, sql.Everyone>

// One person's own entries in this crew's log, or else the whole crew's, that begin on `since` or
// later and aren't a booking's. Only src/worked_days may call this.
pub fn Recorder.entries_to_write(self, firefighter_id: Int?, since: Date) -> WritableEntries {
  Entries.rows().restrict_to("""
    crew_id = {@crew_id} and firefighter_id is not distinct from {firefighter_id}
    and first_day >= {since} and booking_id is null
    """)
}

// One booking's entries that begin on `since` or later. Only src/worked_days may call this.
pub fn booked_entries_to_write(_: Dispatcher, booking_id: Int, since: Date) -> WritableEntries {
  Entries.rows().restrict_to("booking_id = {booking_id} and first_day >= {since}")
}

pub type Bookings {}
Bookings is tables.Shared { name = "booking" }

pub Bookings is row_ids.Table {
  Key = Int
  fn column() -> row_ids.Column { Bookings.whole().ids_in("id") }
}

pub fn bookings() -> sql.Rows<Bookings> { Bookings.rows().read_only() }

pub fn bookings_for_dispatcher(_: Dispatcher) -> sql.Writable<Bookings, sql.Everyone> {
  Bookings.rows()
}
