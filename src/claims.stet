// Crews claim finished work, a part at a time, and each claim is settled as it arrives.
import error
import json { Json }
import sql { Row }
import server/db { Page, Tx }
import server/http { Created, MaybeStaff }
import server/row
import server/verbs { Verbs }
import ./access { Claimant, Login }
import ./api { Tasks }
import ./editions
import ./ledger { Receipt }
import ./lists { Filter, Paging }
import ./price_book { Money }
import ./work_orders

pub fn add_routes(edit router: http.Router<Login>) {
  router.change("POST /claims", add)
  router.read("GET /claims", list)
}

const max_claims_per_order = 1000

data NewClaim is Json { work_order_id: Int, tasks: Tasks }

fn add(crew: Claimant, edit tx: Tx, new: NewClaim) -> Created<Receipt> {
  order = work_orders.find(edit tx, access.own_work_orders(crew), new.work_order_id)
  book = editions.load(edit tx, order.price_book_id)

  ordered = book.with_parts(order.tasks)
  if new.tasks.find_where(code => not ordered.has(code)) is some(at) {
    fail api.refuse("tasks[{at}]", "isn't part of this work order", code: "not_ordered")
  }

  count = row.required(
    tx.one<Int>("select count(*) from {access.own_claims(crew)} where work_order_id = {order.id}")
  )
  if count >= max_claims_per_order {
    fail error.conflict(
      "a work order can have {max_claims_per_order} claims",
      code: "too_many_claims",
    )
  }

  Created(ledger.record_claim(edit tx, crew, book, order, new.tasks))
}

data ListedClaim is Json, Row {
  id: Int,
  incident_id: Int,
  work_order_id: Int,
  crew_id: Int,
  tasks: List<Text>,
  rejected: List<Text>,
  due: Money,
  claimed_at: Moment,
}

fn list(
  user: MaybeStaff<Login>,
  filter: Filter,
  paging: Paging,
  request: http.Request,
) -> Page<ListedClaim> {
  rows: sql.Rows<ListedClaim> = """
    select claim.*, array(
      select distinct task collate "C"
      from {access.visible_rejections(user)}, unnest(rejection.tasks) as task
      where claim_id = claim.id order by 1) as rejected
    from {access.visible_claims(user)}
    """
  lists.filtered(rows, filter, paging, request)
}
