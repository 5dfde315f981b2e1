// Reads what every crew has claimed and been paid for an incident, and records each new claim.
import json { Json }
import server/db { Tx }
import server/row
import ./access { Claimant }
import ./price_book { Book, Code, Money }
import ./settlement { Balance, History, Settlement, Work }
import ./statement { Tally }
import ./work_orders { WorkOrder }

pub fn tallies(edit tx: Tx, incident_id: Int) -> List<Tally> {
  tx.all<Tally>("""
    select task, count(*) as times from {access.claims_on(incident_id)}, unnest(claim.tasks) as task
    group by task order by task
    """)
}

// The crew that was paid last comes first. Paying back doesn't count as being paid.
pub fn balances(edit tx: Tx, incident_id: Int) -> List<Balance> {
  tx.all<Balance>("""
    select crew_id, sum(amount) as amount from {access.payments_on(incident_id)}
    group by crew_id order by max(id) filter (where amount > 0) desc
    """)
}

// A new claim's id, and what its own crew is due for it.
pub data Receipt is Json { id: Int, due: Money }

// The transaction is serializable, so no other claim can come between the history and the payments.
pub fn record(edit tx: Tx, crew: Claimant, book: Book, order: WorkOrder, tasks: [Code]) -> Receipt {
  earlier = history(edit tx, order.incident_id)
  save(edit tx, crew, order, tasks, settlement.settle(book, earlier, order.crew_id, tasks))
}

fn history(edit tx: Tx, incident_id: Int) -> History {
  claimed = tx.all<Work>("""
    select crew_id, task from {access.claims_on(incident_id)}, unnest(claim.tasks) as task
    group by crew_id, task order by min(id), task
    """)
  History { claimed, balances: balances(edit tx, incident_id) }
}

fn save(
  edit tx: Tx,
  crew: Claimant,
  order: WorkOrder,
  tasks: [Code],
  settled: Settlement,
) -> Receipt {
  Settlement { payable, payments } = settled
  due = payments.filter(payment => payment.crew_id == order.crew_id).sum(payment => payment.amount)

  id = row.required(tx.execute_one<Int>("""
    insert into {access.own_claims(crew)} (incident_id, work_order_id, crew_id, tasks, due, payable)
    values ({order.incident_id}, {order.id}, {order.crew_id}, {tasks}::text[], {due}, {payable})
    returning id
    """))
  for payment in payments {
    tx.execute("""
      insert into {access.payments_on(order.incident_id)} (incident_id, claim_id, crew_id, amount)
      values ({order.incident_id}, {id}, {payment.crew_id}, {payment.amount})
      """)
  }

  Receipt { id, due }
}
