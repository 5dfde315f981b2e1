// Counts claimed tasks for statements and slips. Neither depends on the order of the claims.
part of ledger

// ## For a statement, which is of every crew's claims

pub fn standing_tallies(edit tx: Tx, incident_id: Int) -> List<Tally> {
  count_standing(edit tx, standing_on(incident_id))
}

pub fn rejected_tallies(edit tx: Tx, incident_id: Int) -> List<Tally> {
  count_rejected(edit tx, access.claims_on(incident_id), access.rejections_on(incident_id))
}

// ## For a slip, which is of one crew's

// It's none unless the crew has a current order there or has claimed there, and the user may see
// it.
pub fn crew_record(
  edit tx: Tx,
  user: MaybeStaff<Login>,
  incident_id: Int,
  crew_id: Int,
) -> CrewRecord? {
  only = Filter { incident_id, crew_id }
  orders = only.apply(access.visible_work_orders(user))
  claims = only.apply(access.visible_claims(user))
  rejections = only.apply(access.visible_rejections(user))
  payments = only.apply(access.visible_payments(user))

  _ = try tx.one<Int>("select id from {orders} union all select id from {claims} limit 1")
  CrewRecord {
    standing: count_standing(edit tx, standing_of(claims, rejections)),
    rejected: count_rejected(edit tx, claims, rejections),
    paid: row.required(tx.one<Money>("select coalesce(sum(amount), 0) from {payments}")),
  }
}

// ## Counting

fn count_standing(edit tx: Tx, standing: sql.Rows<Standing>) -> List<Tally> {
  tx.all<Tally>("""
    select task, count(*) as times from {standing}, unnest(tasks) as task
    group by task order by task
    """)
}

fn count_rejected(
  edit tx: Tx,
  claims: sql.Rows<Claims>,
  rejections: sql.Rows<Rejections>,
) -> List<Tally> {
  tx.all<Tally>("""
    select task, count(*) as times
    from {rejections} join {claims} on claim.id = claim_id, unnest(claim.tasks) as task
    where task = any(rejection.tasks) group by task
    """)
}
