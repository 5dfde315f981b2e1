// What stands of an incident's claims, once rejected tasks are taken off them.
import sql { Row }
import ./earnings { Work, first_to_claim, work_by }
import ./price_book { Code }

// What stands of a claim, which may be nothing.
pub data Standing is Row { id: Int, crew_id: Int, tasks: List<Code> }

// Takes these tasks off one of the claims, however often it lists them. The rest keep their order.
pub fn without(take claims: List<Standing>, claim_id: Int, rejected: [Code]) -> List<Standing> {
  claim result.size == (old claims).size and every at, made in old claims {
    result[at].crew_id == made.crew_id
      and result[at].tasks
        == made.tasks.filter(task => not (made.id == claim_id and rejected.has(task)))
  }

  for edit made in claims {
    if made.id == claim_id { made.tasks.retain(task => not rejected.has(task)) }
  }

  claims
}

// `claims` has the oldest first.
pub fn work_in(claims: [Standing]) -> List<Work> {
  claim result.map(work => work.task) == claims.flat_map(made => made.tasks)
  claim every code: Code {
    first_to_claim(code, result) == claims.first_where(made => made.tasks.has(code))?.crew_id
  }

  claims.flat_map(made => work_by(made.crew_id, made.tasks))
}
