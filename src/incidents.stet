// What supervisors see of each incident, across all of its work orders and crews, and the slip
// that shows a crew its own part.
import error
import format { Flat }
import json { Json }
import sql { Row }
import server/db { Db, Page, Tx }
import server/http { MaybeStaff, Staff }
import server/row
import server/verbs { Verbs }
import ./access { Login }
import ./editions
import ./ledger
import ./lists { Filters, Paging }
import ./price_book { Code, Money }
import ./settlement { Balance }
import ./slip { Slip }
import ./statement { Statement }

pub fn add_routes(edit router: http.Router<Login>) {
  router.read("GET /incidents", list)
  router.query("GET /incidents/:id", show)
  router.query("GET /incidents/:id/slips/:crew_id", show_slip)
}

data Incident is Json { id: Int, shelter: Text, incident: Text, price_book_id: Int }
Incident is Row { incident as "reference" }

data Search is Filters { shelter: Code? = none, incident: Code? = none }
Search is http.Query { null_is_none = false }

fn list(_: Staff<Login>, search: Search, paging: Paging, request: http.Request) -> Page<Incident> {
  page = lists.page_for<Search>(request, paging)
  Search { shelter, incident } = search  // With no `..`, so that a new filter can't be left out.
  var rows = access.incidents()
  if shelter is some(code) { rows = rows.where("shelter = {code.upper_ascii()}") }
  if incident is some(code) { rows = rows.where("reference = {code.upper_ascii()}") }
  db.page<Incident>(rows, "id", page)
}

// The statement and `paid` are of the claims that stand, and `rejected` is the rest.
data Report is Json {
  about: Flat<Incident>,
  statement: Flat<Statement>,
  rejected: Money,
  paid: List<Balance>,
}

fn show(staff: Staff<Login>, edit tx: Tx, id: Int) -> Report {
  incident = error.found(tx.find<Incident>(access.incidents(), id))
  book = editions.load(edit tx, incident.price_book_id)
  ordered = tx.all<Code>(
    "select distinct unnest(tasks) from {access.all_work_orders(staff)} where incident_id = {id}"
  )
  tallies = ledger.standing_tallies(edit tx, id)
  Report {
    about: Flat(incident),
    statement: Flat(Statement(book, ordered, tallies)),
    rejected: statement.at_own_prices(book, ledger.rejected_tallies(edit tx, id)),
    paid: ledger.balances(edit tx, id),
  }
}

data CrewSlip is Json { incident_id: Int, crew_id: Int, slip: Flat<Slip> }

fn show_slip(user: MaybeStaff<Login>, edit tx: Tx, id: Int, crew_id: Int) -> CrewSlip {
  claim never uses Db.write

  // It doesn't use the functions that reach every crew's rows, whoever is asking.
  claim access.claims_on never called
  claim access.rejections_on never called
  claim access.payments_on never called

  record = error.found(ledger.crew_record(edit tx, user, id, crew_id))
  incident = row.required(tx.find<Incident>(access.incidents(), id))
  book = editions.load(edit tx, incident.price_book_id)
  CrewSlip { incident_id: id, crew_id, slip: Flat(Slip(book, record)) }
}
