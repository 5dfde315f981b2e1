// Supervisors reject work that was wrongly claimed, and the incident is settled again without it.
import error
import json { Json }
import sql { Row }
import server/db { Page, Tx }
import server/http { Created, MaybeStaff }
import server/verbs { Verbs }
import ./access { Login, Supervisor }
import ./api { Tasks }
import ./ledger { ClaimToReject, Outcome }
import ./lists { Filter, Paging }
import ./price_book { Code }

pub fn add_routes(edit router: http.Router<Login>) {
  router.change("POST /rejections", add)
  router.read("GET /rejections", list)
}

type Reason = Text where 1 <= it.char_count() <= 500

data NewRejection is Json { claim_id: Int, reason: Reason, tasks: Tasks? = none }

fn add(by: Supervisor, edit tx: Tx, new: NewRejection) -> Created<Outcome> {
  made = error.found(tx.one<ClaimToReject>("""
    select claim.*, incident.price_book_id
    from {access.claims_to_reject(by)} join {access.incidents()} on incident.id = claim.incident_id
    where claim.id = {new.claim_id}
    """))
  Created(ledger.record_rejection(edit tx, by, made, new.reason, standing => {
    tasks_to_reject(new.tasks, made.tasks, standing)
  }))
}

// `listed` has all of the claim's tasks. The result is sorted, without repeats.
fn tasks_to_reject(named: Tasks?, listed: [Code], standing: [Code]) -> List<Code> {
  claim if succeeds {
    not result.is_empty() and every code: Code {
      result.has(code)
        == (standing.has(code) and if named is some(codes) { codes.has(code) } else { true })
    }
  }

  tasks = if named is some(codes) { codes[..] } else { standing }
  if tasks.find_where(code => not listed.has(code)) is some(at) {
    fail api.refuse("tasks[{at}]", "isn't a task of this claim", code: "not_claimed")
  }

  if standing.is_empty() or not tasks.all(code => standing.has(code)) {
    fail error.conflict("that work has already been rejected", code: "already_rejected")
  }

  Set.of(tasks).keys().sorted()
}

data ListedRejection is Json, Row {
  id: Int,
  incident_id: Int,
  claim_id: Int,
  crew_id: Int,
  tasks: List<Text>,
  reason: Text,
  rejected_by: Int,
  rejected_at: Moment,
}

fn list(
  user: MaybeStaff<Login>,
  filter: Filter,
  paging: Paging,
  request: http.Request,
) -> Page<ListedRejection> {
  lists.filtered(access.visible_rejections(user), filter, paging, request)
}
