// Reads what every crew has claimed and been paid for an incident, and records each new claim and
// rejection.
import json { Json }
import sql { Row }
import server/db { Tx }
import server/http { MaybeStaff }
import server/row
import ./access { Claimant, Claims, Login, Rejections, Supervisor }
import ./api { Filter }
import ./earnings { Work, work_by }
import ./price_book { Book, Code, Money }
import ./settlement { Balance, Settlement, settle }
import ./slip { Share }
import ./standing { Standing, without, work_in }
import ./statement { Tally }
import ./work_orders { WorkOrder }

// ## Reading

fn standing_on(incident_id: Int) -> sql.Rows<Standing> {
  standing_of(access.claims_on(incident_id), access.rejections_on(incident_id))
}

// These claims, less the tasks that have been rejected. Most have no rejection, and taking those
// apart too would slow every claim.
fn standing_of(claims: sql.Rows<Claims>, rejections: sql.Rows<Rejections>) -> sql.Rows<Standing> {
  """
    select id, crew_id,
      case when id not in (select claim_id from {rejections}) then tasks else array(
        select task from unnest(claim.tasks) with ordinality as listed (task, place)
        where task <> all(array(
          select unnest(rejection.tasks) from {rejections} where claim_id = claim.id))
        order by place) end as tasks
    from {claims}
    """
}

pub fn standing_claims(edit tx: Tx, incident_id: Int) -> List<Standing> {
  tx.all<Standing>("select * from {standing_on(incident_id)} order by id")
}

pub fn has_standing_work(edit tx: Tx, incident_id: Int, order_id: Int) -> Bool {
  tx.one<Int>("""
    select id from {standing_on(incident_id)} where cardinality(tasks) > 0
      and id in (select id from {access.claims_on(incident_id)} where work_order_id = {order_id})
    limit 1
    """)
    is not none
}

pub fn tallies(edit tx: Tx, incident_id: Int) -> List<Tally> {
  count_standing(edit tx, standing_on(incident_id))
}

fn count_standing(edit tx: Tx, standing: sql.Rows<Standing>) -> List<Tally> {
  tx.all<Tally>("""
    select task, count(*) as times from {standing}, unnest(tasks) as task
    group by task order by task
    """)
}

pub fn rejected_tallies(edit tx: Tx, incident_id: Int) -> List<Tally> {
  count_rejected(edit tx, access.claims_on(incident_id), access.rejections_on(incident_id))
}

fn count_rejected(
  edit tx: Tx,
  claims: sql.Rows<Claims>,
  rejections: sql.Rows<Rejections>,
) -> List<Tally> {
  tx.all<Tally>("""
    select task, count(*) as times
    from {rejections} join {claims} on claim.id = claim_id, unnest(claim.tasks) as task
    where task = any(rejection.tasks) group by task
    """)
}

// It's none unless the crew has a current order there or has claimed there, and the user may see
// it.
pub fn share_of(edit tx: Tx, user: MaybeStaff<Login>, incident_id: Int, crew_id: Int) -> Share? {
  only = Filter { incident_id, crew_id }
  orders = only.apply(access.visible_work_orders(user))
  claims = only.apply(access.visible_claims(user))
  rejections = only.apply(access.visible_rejections(user))
  payments = only.apply(access.visible_payments(user))

  _ = try tx.one<Int>("select id from {orders} union all select id from {claims} limit 1")
  Share {
    standing: count_standing(edit tx, standing_of(claims, rejections)),
    rejected: count_rejected(edit tx, claims, rejections),
    paid: row.required(tx.one<Money>("select coalesce(sum(amount), 0) from {payments}")),
  }
}

// The crews that hold anything, by rising id.
pub fn balances(edit tx: Tx, incident_id: Int) -> List<Balance> {
  tx.all<Balance>("""
    select crew_id, sum(amount) as amount from {access.payments_on(incident_id)}
    group by crew_id having sum(amount) <> 0 order by crew_id
    """)
}

// ## Claims

// A new claim's id, and what its own crew is due for it.
pub data Receipt is Json { id: Int, due: Money }

// The transaction is serializable, so no other claim can come between the reads and the payments.
pub fn record(edit tx: Tx, crew: Claimant, book: Book, order: WorkOrder, tasks: [Code]) -> Receipt {
  claimed = standing_work(edit tx, order.incident_id) + work_by(order.crew_id, tasks)
  held = balances(edit tx, order.incident_id)
  save(edit tx, crew, order, tasks, settle(book, claimed, held))
}

// Oldest first, and within a claim as listed. It leaves out a crew's repeats of its own tasks.
fn standing_work(edit tx: Tx, incident_id: Int) -> List<Work> {
  tx.all<Work>("""
    select crew_id, task
    from {standing_on(incident_id)}, unnest(tasks) with ordinality as listed (task, place)
    group by crew_id, task order by min(array[id, place])
    """)
}

fn save(
  edit tx: Tx,
  crew: Claimant,
  order: WorkOrder,
  tasks: [Code],
  settled: Settlement,
) -> Receipt {
  Settlement { payable, payments } = settled
  due = payments.filter(payment => payment.crew_id == order.crew_id).sum(payment => payment.amount)

  id = row.required(tx.execute_one<Int>("""
    insert into {access.own_claims(crew)}
      (incident_id, work_order_id, crew_id, tasks, due, payable, last_rejection_id)
    values ({order.incident_id}, {order.id}, {order.crew_id}, {tasks}::text[], {due}, {payable},
      (select max(id) from {access.rejections_on(order.incident_id)}))
    returning id
    """))
  pay(edit tx, order.incident_id, id, none, payments)
  Receipt { id, due }
}

fn pay(
  edit tx: Tx,
  incident_id: Int,
  claim_id: Int,
  rejection_id: Int?,
  payments: [settlement.Payment],
) {
  for settlement.Payment { crew_id, amount } in payments {
    tx.execute("""
      insert into {access.payments_on(incident_id)}
        (incident_id, claim_id, rejection_id, crew_id, amount)
      values ({incident_id}, {claim_id}, {rejection_id}, {crew_id}, {amount})
      """)
  }
}

// ## Rejections

pub data Rejection {
  incident_id: Int,
  claim_id: Int,
  crew_id: Int,
  tasks: List<Code>,
  reason: Text,
}

// A new rejection's id, and the incident's payable amount and new payments.
pub data Outcome is Json { id: Int, payable: Money, payments: List<settlement.Payment> }

// `claims` are the incident's standing claims, as this transaction has read them.
pub fn reject(
  edit tx: Tx,
  by: Supervisor,
  book: Book,
  take claims: List<Standing>,
  new: Rejection,
) -> Outcome {
  held = balances(edit tx, new.incident_id)
  left = work_in(without(claims, new.claim_id, new.tasks))
  save_rejection(edit tx, by, new, settle(book, left, held))
}

fn save_rejection(edit tx: Tx, by: Supervisor, new: Rejection, settled: Settlement) -> Outcome {
  Settlement { payable, payments } = settled
  id = row.required(tx.execute_one<Int>("""
    insert into {access.rejections_to_add(by)}
      (incident_id, claim_id, crew_id, tasks, reason, rejected_by, payable)
    values ({new.incident_id}, {new.claim_id}, {new.crew_id}, {new.tasks}::text[], {new.reason},
      {by.account_id}, {payable})
    returning id
    """))
  pay(edit tx, new.incident_id, new.claim_id, id, payments)
  Outcome { id, payable, payments }
}
