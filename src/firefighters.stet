// The agency registers firefighters, and says what each is qualified for.
import error
import json { Json }
import sql { Row }
import server/db { Page, Tx }
import server/http { Created, SignedIn, Staff }
import server/row
import server/verbs { Verbs }
import ./access
import ./fields { Added, Day, Name, Paging, QualificationCode }

pub fn add_routes(edit router: http.Router<Text>) {
  router.read("GET /firefighters", list_firefighters)
  router.query("GET /firefighters/:id", show_firefighter)
  router.change("POST /firefighters", add_firefighter)
  router.change("PUT /firefighters/:id", replace_firefighter)
}

// A qualification with no `valid_through` doesn't expire.
pub data Qualification is Json { code: QualificationCode, valid_through: Day? = none }

pub data Firefighter is Json, Row {
  id: Int,
  name: Text,
  qualifications: json.AsText<List<Qualification>>,
}

pub fn find(edit tx: Tx, id: Int) -> Firefighter {
  tx.find<Firefighter>(access.firefighters(), id)
    else fail error.not_found("There's no such firefighter.")
}

fn list_firefighters(_: SignedIn<Text>, paging: Paging) -> Page<Firefighter> {
  db.page<Firefighter>(access.firefighters(), "id", paging.page())
}

fn show_firefighter(_: SignedIn<Text>, edit tx: Tx, id: Int) -> Firefighter { find(edit tx, id) }

type Qualifications = List<Qualification> where it.size <= 100
data Details is Json { name: Name, qualifications: Qualifications }

fn Details.stored_qualifications(self) -> json.AsText<List<Qualification>> {
  json.AsText(@qualifications)
}

fn add_firefighter(agency: Staff<Text>, edit tx: Tx, new: Details) -> Created<Added> {
  Created(row.required(tx.execute_one<Added>("""
    insert into {access.firefighters_for_agency(agency)} (name, qualifications)
    values ({new.name}, {new.stored_qualifications()}) returning id
    """)))
}

fn replace_firefighter(agency: Staff<Text>, edit tx: Tx, id: Int, new: Details) {
  tx.must_change("""
    update {access.firefighters_for_agency(agency)}
    set name = {new.name}, qualifications = {new.stored_qualifications()} where id = {id}
    """)
}
