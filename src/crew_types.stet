// The agency says what a crew of each type needs in order to be complete.
import error
import json { Json }
import sql { Row }
import server/db { Page, Tx }
import server/http { Created, SignedIn, Staff }
import server/row
import server/verbs { Verbs }
import ./access
import ./fields { Added, Name, Paging, QualificationCode }

pub fn add_routes(edit router: http.Router<Text>) {
  router.read("GET /crew-types", list_crew_types)
  router.change("POST /crew-types", add_crew_type)
  router.change("PUT /crew-types/:id", replace_crew_type)
}

pub type Headcount = Int where 1 <= it <= 200

// How many members have to hold each qualification.
pub type Required = Map<QualificationCode, Headcount> where it.size <= 50

pub data CrewType is Json, Row {
  id: Int,
  name: Text,
  min_size: Headcount,
  required: json.AsText<Required>,
}

pub fn find(edit tx: Tx, id: Int) -> CrewType {
  tx.find<CrewType>(access.crew_types(), id) else fail error.not_found("There's no such crew type.")
}

fn list_crew_types(_: SignedIn<Text>, paging: Paging) -> Page<CrewType> {
  db.page<CrewType>(access.crew_types(), "id", paging.page())
}

data Details is Json { name: Name, min_size: Headcount, required: Required }

fn add_crew_type(agency: Staff<Text>, edit tx: Tx, new: Details) -> Created<Added> {
  Created(row.required(tx.execute_one<Added>("""
    insert into {access.crew_types_for_agency(agency)} (name, min_size, required)
    values ({new.name}, {new.min_size}, {json.AsText(new.required)}) returning id
    """)))
}

fn replace_crew_type(agency: Staff<Text>, edit tx: Tx, id: Int, new: Details) {
  rows = access.crew_types_for_agency(agency)

  // Without these locks, two types that are given each other's names at once could deadlock.
  _ = tx.all<Int>(
    "select id from {rows} where id = {id} or name = {new.name} order by id for no key update"
  )
  tx.must_change("""
    update {rows}
    set name = {new.name}, min_size = {new.min_size}, required = {json.AsText(new.required)}
    where id = {id}
    """)
}
