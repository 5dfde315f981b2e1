// What stands of an incident's claims, once rejected tasks are taken off them, and in what order.
part of ledger

// What stands of a claim, which may be nothing.
pub data Standing is Row { id: Int, crew_id: Int, tasks: List<Code> }

fn standing_on(incident_id: Int) -> sql.Rows<Standing> {
  standing_of(access.claims_on(incident_id), access.rejections_on(incident_id))
}

// These claims, less the tasks that have been rejected. Most have no rejection, and taking those
// apart too would slow every claim.
fn standing_of(claims: sql.Rows<Claims>, rejections: sql.Rows<Rejections>) -> sql.Rows<Standing> {
  """
    select id, crew_id,
      case when id not in (select claim_id from {rejections}) then tasks else array(
        select task from unnest(claim.tasks) with ordinality as listed (task, place)
        where task <> all(array(
          select unnest(rejection.tasks) from {rejections} where claim_id = claim.id))
        order by place) end as tasks
    from {claims}
    """
}

// An order can't be canceled while this is true.
pub fn has_standing_work(edit tx: Tx, incident_id: Int, order_id: Int) -> Bool {
  tx.one<Int>("""
    select id from {standing_on(incident_id)} where cardinality(tasks) > 0
      and id in (select id from {access.claims_on(incident_id)} where work_order_id = {order_id})
    limit 1
    """)
    is not none
}

// ## The order that decides pay
// Work is in the order that it was claimed in: the oldest claim first, and within a claim as
// listed. It's read in two ways, which ledger.tests checks against each other.
// - A claim uses standing_work, where the database drops repeats. Nothing limits an incident's
//   claims, and reading 30,000 full ones whole would use up a request's memory.
// - A rejection uses standing_claims and in_claimed_order. It needs the repeats, since one may take
//   a rejected task's place. Reading claims whole is also faster, by about a third of a request
//   on 1,000 full ones, and it lets the prover see which tasks are taken off.

// It leaves out a crew's repeats of its own tasks, which earn nothing.
fn standing_work(edit tx: Tx, incident_id: Int) -> List<Work> {
  tx.all<Work>("""
    select crew_id, task
    from {standing_on(incident_id)}, unnest(tasks) with ordinality as listed (task, place)
    group by crew_id, task order by min(array[id, place])
    """)
}

fn standing_claims(edit tx: Tx, incident_id: Int) -> List<Standing> {
  tx.all<Standing>("select * from {standing_on(incident_id)} order by id")
}

pub fn in_claimed_order(claims: [Standing]) -> List<Work> {
  claim result.map(work => work.task) == claims.flat_map(made => made.tasks)
  claim every code: Code {
    first_to_claim(code, result) == claims.first_where(made => made.tasks.has(code))?.crew_id
  }

  claims.flat_map(made => work_by(made.crew_id, made.tasks))
}

// Takes these tasks off one of the claims, however often it lists them. The rest keep their order.
pub fn without(take claims: List<Standing>, claim_id: Int, rejected: [Code]) -> List<Standing> {
  claim result.size == (old claims).size and every at, made in old claims {
    result[at].crew_id == made.crew_id
      and result[at].tasks
        == made.tasks.filter(task => not (made.id == claim_id and rejected.has(task)))
  }

  for edit made in claims {
    if made.id == claim_id { made.tasks.retain(task => not rejected.has(task)) }
  }

  claims
}
