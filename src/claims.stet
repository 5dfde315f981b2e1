// Crews claim finished work, a part at a time, and each claim is settled as it arrives.
import error
import json { Json }
import sql { Row }
import server/db { Page, Tx }
import server/http { Created, MaybeStaff }
import server/row
import server/verbs { Verbs }
import ./access { Claimant, Login }
import ./api { Filter, Paging, Tasks }
import ./editions
import ./ledger { Receipt }
import ./price_book { Money }
import ./work_orders

pub fn add_routes(edit router: http.Router<Login>) {
  router.change("POST /claims", add)
  router.read("GET /claims", list)
  router.read("GET /payments", list_payments)
}

const max_claims_per_order = 1000

data NewClaim is Json { work_order_id: Int, tasks: Tasks }

fn add(crew: Claimant, edit tx: Tx, new: NewClaim) -> Created<Receipt> {
  order = work_orders.find(edit tx, access.own_work_orders(crew), new.work_order_id)
  book = editions.load(edit tx, order.price_book_id)

  ordered = book.work_in(order.tasks)
  if new.tasks.find_where(code => not ordered.has(code)) is some(at) {
    fail api.refuse("tasks[{at}]", "isn't part of this work order", code: "not_ordered")
  }

  count = row.required(
    tx.one<Int>("select count(*) from {access.own_claims(crew)} where work_order_id = {order.id}")
  )
  if count >= max_claims_per_order {
    fail error.conflict(
      "a work order can have {max_claims_per_order} claims",
      code: "too_many_claims",
    )
  }

  Created(ledger.record_claim(edit tx, crew, book, order, new.tasks))
}

data Claim is Json, Row {
  id: Int,
  incident_id: Int,
  work_order_id: Int,
  crew_id: Int,
  tasks: List<Text>,
  rejected: List<Text>,
  due: Money,
  claimed_at: Moment,
}

fn list(
  user: MaybeStaff<Login>,
  filter: Filter,
  paging: Paging,
  request: http.Request,
) -> Page<Claim> {
  page = api.page_for(request, paging, api.filter_names)
  claims: sql.Rows<Claim> = """
    select claim.*, array(
      select distinct task collate "C"
      from {access.visible_rejections(user)}, unnest(rejection.tasks) as task
      where claim_id = claim.id order by 1) as rejected
    from {access.visible_claims(user)}
    """
  db.page<Claim>(filter.apply(claims), "id", page)
}

data Payment is Row {
  id: Int,
  incident_id: Int,
  claim_id: Int,
  rejection_id: Int?,
  crew_id: Int,
  amount: Money,
}

Payment is Json { writes_null = true }

fn list_payments(
  user: MaybeStaff<Login>,
  filter: Filter,
  paging: Paging,
  request: http.Request,
) -> Page<Payment> {
  page = api.page_for(request, paging, api.filter_names)
  db.page<Payment>(filter.apply(access.visible_payments(user)), "id", page)
}
