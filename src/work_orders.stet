// The owner orders tasks from a crew. Orders that name the same shelter and incident are grouped.
import error
import json { Json }
import sql { Row }
import server/db { Page, Tx }
import server/http { Created, MaybeStaff }
import server/row
import server/verbs { Verbs }
import ./access { Login, Owner, WorkOrders }
import ./api { Added, Tasks }
import ./editions
import ./ledger
import ./lists { Filter, Paging }
import ./price_book { Code }

pub fn add_routes(edit router: http.Router<Login>) {
  router.change("POST /work-orders", add)
  router.read("GET /work-orders", list)
  router.query("GET /work-orders/:id", show)
  router.change("DELETE /work-orders/:id", cancel)
}

data NewWorkOrder is Json { shelter: Code, incident: Code, crew_id: Int, tasks: Tasks }

fn add(owner: Owner, edit tx: Tx, new: NewWorkOrder) -> Created<Added> {
  if tx.one<Int>("select id from {access.crews(owner)} where id = {new.crew_id}") is none {
    fail api.refuse("crew_id", "isn't a crew's account", code: "unknown_crew")
  }

  incident = find_or_open_incident(owner, edit tx, new)
  book = editions.load(edit tx, incident.price_book_id)
  if new.tasks.find_where(code => not book.tasks.any(task => task.code == code)) is some(at) {
    fail api.refuse(
      "tasks[{at}]",
      "isn't a task of price book {incident.price_book_id}, which this incident uses",
      code: "unknown_task",
    )
  }

  Created(row.required(tx.execute_one<Added>("""
    insert into {access.work_orders_to_change(owner)} (incident_id, crew_id, tasks)
    values ({incident.id}, {new.crew_id}, {Set.of(new.tasks).keys()}::text[]) returning id
    """)))
}

data IncidentEdition is Row { id: Int, price_book_id: Int }

// An incident keeps the edition that it was opened with. Otherwise its total would depend on which
// of its claims came after a change of prices.
fn find_or_open_incident(owner: Owner, edit tx: Tx, order: NewWorkOrder) -> IncidentEdition {
  (shelter, reference) = (order.shelter.upper_ascii(), order.incident.upper_ascii())
  incidents = access.incidents_to_change(owner)
  existing = tx.one<IncidentEdition>(
    "select * from {incidents} where shelter = {shelter} and reference = {reference}"
  )
  if existing is some(incident) { return incident }

  edition = editions.current_id(edit tx)
    else fail error.conflict("publish a price book first", code: "no_price_book")

  // If another order has just opened it, `on conflict` has Postgres run this transaction again.
  // A plain insert can be refused as a duplicate, depending on which index the lookup used.
  row.required(tx.execute_one<IncidentEdition>("""
    insert into {incidents} (shelter, reference, price_book_id)
    values ({shelter}, {reference}, {edition}) on conflict do nothing returning *
    """))
}

// An incident goes with its last order, so that ordering it again takes the current prices. But
// claims are kept, so they keep their order's row and their incident.
fn cancel(owner: Owner, edit tx: Tx, id: Int) {
  (orders, claims) = (access.work_orders_to_change(owner), access.all_claims(owner))
  incident_id = error.found(tx.one<Int>("select incident_id from {orders} where id = {id}"))
  if tx.one<Int>("select id from {claims} where work_order_id = {id} limit 1") is not none {
    if ledger.has_standing_work(edit tx, incident_id, id) {
      fail error.conflict("work has been claimed on this order", code: "already_claimed")
    }

    return tx.execute("update {orders} set canceled_at = now() where id = {id}")
  }

  tx.execute("delete from {orders} where id = {id}")
  if tx.one<Int>("select id from {orders} where incident_id = {incident_id} limit 1") is none
      and tx.one<Int>("select id from {claims} where incident_id = {incident_id} limit 1") is none {
    tx.execute("delete from {access.incidents_to_change(owner)} where id = {incident_id}")
  }
}

pub data WorkOrder is Json, Row {
  id: Int,
  incident_id: Int,
  shelter: Text,
  incident: Text,
  price_book_id: Int,
  crew_id: Int,
  tasks: List<Code>,
  ordered_at: Moment,
}

fn with_incidents(orders: sql.Rows<WorkOrders>) -> sql.Rows<WorkOrder> {
  """
    select work_order.*, incident.shelter, incident.reference as incident, incident.price_book_id
    from {orders} join {access.incidents()} on incident.id = work_order.incident_id
    """
}

fn list(
  user: MaybeStaff<Login>,
  filter: Filter,
  paging: Paging,
  request: http.Request,
) -> Page<WorkOrder> {
  lists.filtered(with_incidents(access.visible_work_orders(user)), filter, paging, request)
}

fn show(user: MaybeStaff<Login>, edit tx: Tx, id: Int) -> WorkOrder {
  find(edit tx, access.visible_work_orders(user), id)
}

pub fn find(edit tx: Tx, among: sql.Rows<WorkOrders>, id: Int) -> WorkOrder {
  error.found(tx.find<WorkOrder>(with_incidents(among), id))
}
