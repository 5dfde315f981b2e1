// Settles and saves each new claim and rejection. The transaction is serializable, so no other can
// come between the reads and the payments. This takes every crew's rows for the incident, and
// package.stet lets only this module and its parts reach those on a crew's behalf.
import error
import json { Json }
import sql { Row }
import server/db { Tx }
import server/http { MaybeStaff }
import server/row
import ./access { Claimant, Claims, Login, Rejections, Supervisor }
import ./earnings { Work, first_to_claim, work_by }
import ./editions
import ./lists { Filter }
import ./price_book { Book, Code, Money }
import ./settlement { Balance, Settlement, settle }
import ./slip { CrewRecord }
import ./statement { Tally }
import ./work_orders { WorkOrder }

part ledger/standing, ledger/tallies

// ## Claims

// A new claim's id, and what its own crew is due for it.
pub data Receipt is Json { id: Int, due: Money }

pub fn record_claim(
  edit tx: Tx,
  crew: Claimant,
  book: Book,
  order: WorkOrder,
  tasks: [Code],
) -> Receipt {
  claimed = standing_work(edit tx, order.incident_id) + work_by(order.crew_id, tasks)
  held = balances(edit tx, order.incident_id)
  save_claim(edit tx, crew, order, tasks, settle(book, claimed, held))
}

fn save_claim(
  edit tx: Tx,
  crew: Claimant,
  order: WorkOrder,
  tasks: [Code],
  settled: Settlement,
) -> Receipt {
  Settlement { payable, payments } = settled
  due = payments.filter(payment => payment.crew_id == order.crew_id).sum(payment => payment.amount)

  id = row.required(tx.execute_one<Int>("""
    insert into {access.own_claims(crew)}
      (incident_id, work_order_id, crew_id, tasks, due, payable, last_rejection_id)
    values ({order.incident_id}, {order.id}, {order.crew_id}, {tasks}::text[], {due}, {payable},
      (select max(id) from {access.rejections_on(order.incident_id)}))
    returning id
    """))
  pay(edit tx, order.incident_id, id, none, payments)
  Receipt { id, due }
}

// ## Rejections

pub data ClaimToReject is Row {
  id: Int,
  incident_id: Int,
  price_book_id: Int,
  crew_id: Int,
  tasks: List<Code>,  // As it lists them, including any that have been rejected.
}

data Rejection { incident_id: Int, claim_id: Int, crew_id: Int, tasks: List<Code>, reason: Text }

// A new rejection's id, and the incident's payable amount and new payments.
pub data Outcome is Json { id: Int, payable: Money, payments: List<settlement.Payment> }

// `pick` is given the tasks that stand on the claim, and returns the ones to reject.
pub fn record_rejection(
  edit tx: Tx,
  by: Supervisor,
  made: ClaimToReject,
  reason: Str,
  pick: fn([Code]) -> List<Code> fails error.Error,
) -> Outcome {
  ClaimToReject { id: claim_id, incident_id, price_book_id, crew_id, .. } = made
  claims = standing_claims(edit tx, incident_id)
  standing = claims.first_where(other => other.id == claim_id)
    else panic("an incident has each of its claims")
  new = Rejection { incident_id, claim_id, crew_id, tasks: pick(standing.tasks), reason }

  book = editions.load(edit tx, price_book_id)
  left = in_claimed_order(without(claims, claim_id, new.tasks))
  held = balances(edit tx, incident_id)
  save_rejection(edit tx, by, new, settle(book, left, held))
}

fn save_rejection(edit tx: Tx, by: Supervisor, new: Rejection, settled: Settlement) -> Outcome {
  Settlement { payable, payments } = settled
  id = row.required(tx.execute_one<Int>("""
    insert into {access.rejections_to_add(by)}
      (incident_id, claim_id, crew_id, tasks, reason, rejected_by, payable)
    values ({new.incident_id}, {new.claim_id}, {new.crew_id}, {new.tasks}::text[], {new.reason},
      {by.account_id}, {payable})
    returning id
    """))
  pay(edit tx, new.incident_id, new.claim_id, id, payments)
  Outcome { id, payable, payments }
}

// ## Payments

// The crews that hold anything, by rising id.
pub fn balances(edit tx: Tx, incident_id: Int) -> List<Balance> {
  tx.all<Balance>("""
    select crew_id, sum(amount) as amount from {access.payments_on(incident_id)}
    group by crew_id having sum(amount) <> 0 order by crew_id
    """)
}

fn pay(
  edit tx: Tx,
  incident_id: Int,
  claim_id: Int,
  rejection_id: Int?,
  payments: [settlement.Payment],
) {
  for settlement.Payment { crew_id, amount } in payments {
    tx.execute("""
      insert into {access.payments_on(incident_id)}
        (incident_id, claim_id, rejection_id, crew_id, amount)
      values ({incident_id}, {claim_id}, {rejection_id}, {crew_id}, {amount})
      """)
  }
}
