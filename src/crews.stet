// The agency forms crews, and gives each a type and a leader.
import error
import json { Json }
import sql { Row }
import server/db { Page, Tx }
import server/http { Created, SignedIn, Staff }
import server/row
import server/verbs { Verbs }
import ./access
import ./crew_types
import ./fields { Added, Name, Paging }

pub fn add_routes(edit router: http.Router<Text>) {
  router.read("GET /crews", list_crews)
  router.change("POST /crews", add_crew)
  router.change("PUT /crews/:id", replace_crew)
}

// `leader_id` is the account that keeps the crew's records.
pub data Crew is Json, Row { id: Int, name: Text, crew_type_id: Int, leader_id: Int }

pub fn find(edit tx: Tx, id: Int) -> Crew {
  tx.find<Crew>(access.crews(), id) else fail error.not_found("There's no such crew.")
}

fn list_crews(_: SignedIn<Text>, paging: Paging) -> Page<Crew> {
  db.page<Crew>(access.crews(), "id", paging.page())
}

data Details is Json { name: Name, crew_type_id: Int, leader_id: Int }

fn check_references(agency: Staff<Text>, edit tx: Tx, details: Details) {
  _ = crew_types.find(edit tx, details.crew_type_id)
  _ = tx.one<Int>("""
    select id from {access.accounts_for_agency(agency)}
    where id = {details.leader_id} and role = {access.Role.leader}
    """)
    else fail error.not_found("There's no such leader.")
}

// If another crew has the name, the unique key refuses the row and the reply is a 409.
fn add_crew(agency: Staff<Text>, edit tx: Tx, new: Details) -> Created<Added> {
  check_references(agency, edit tx, new)
  Created(row.required(tx.execute_one<Added>("""
    insert into {access.crews_for_agency(agency)} (name, crew_type_id, leader_id)
    values ({new.name}, {new.crew_type_id}, {new.leader_id}) returning id
    """)))
}

fn replace_crew(agency: Staff<Text>, edit tx: Tx, id: Int, new: Details) {
  check_references(agency, edit tx, new)
  rows = access.crews_for_agency(agency)

  // Without these locks, two crews that are given each other's names at once could deadlock.
  _ = tx.all<Int>(
    "select id from {rows} where id = {id} or name = {new.name} order by id for no key update"
  )
  tx.must_change("""
    update {rows}
    set name = {new.name}, crew_type_id = {new.crew_type_id}, leader_id = {new.leader_id}
    where id = {id}
    """)
}
