// Lists the payments that claims and rejections have led to. The ledger saves them.
import json { Json }
import sql { Row }
import server/db { Page }
import server/http { MaybeStaff }
import server/verbs { Verbs }
import ./access { Login }
import ./lists { Filter, Paging }
import ./price_book { Money }

pub fn add_routes(edit router: http.Router<Login>) { router.read("GET /payments", list) }

data ListedPayment is Row {
  id: Int,
  incident_id: Int,
  claim_id: Int,
  rejection_id: Int?,
  crew_id: Int,
  amount: Money,
}

ListedPayment is Json { writes_null = true }

fn list(
  user: MaybeStaff<Login>,
  filter: Filter,
  paging: Paging,
  request: http.Request,
) -> Page<ListedPayment> {
  lists.filtered(access.visible_payments(user), filter, paging, request)
}
