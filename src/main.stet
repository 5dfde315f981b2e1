// Checks crews' claims for bus shelter repairs against the owner's price book. Any number of copies
// can share the database. NOTES.md has the rules in full.
//
// What must never happen, and what stops it:
// - Work is paid twice, or goes unpaid for no reason. See the claims in price_book.stet,
//   verdicts.stet and pricing.stet.
// - A reduction is hidden, or has the wrong reason. See the claims in statement.stet.
// - Splitting or itemizing work changes its total. See the lemmas in pricing.stet.
// - A crew is paid for another's work or for work that isn't payable, or pays back more than it
//   got, or splitting a claim changes what a crew holds. See the claims in earnings.stet and
//   settlement.stet, and the ones below that every claim and rejection is settled that way.
// - Rejected work is paid for, or affects what any crew holds. The ledger reads only the standing
//   claims. See ledger/standing.stet, and ledger.tests compares the server with a model.
// - Saved payments don't add up, or have no payable amount to add up to, or leave a crew below
//   zero, or prices, payments or rejections change afterward. The rules in database.stet refuse
//   that.
// - A crew sees or claims another's work, or sees its rejections. Each statement takes its rows
//   from access.stet, and main.tests tries each route.
// - A slip doesn't add up, or gives away another crew's work. It's made from one crew's rows alone.
//   See the claims in slip.stet and incidents.stet.
// - A list ignores a filter, and shows more than was asked for. See lists.page_for, and main.tests
//   tries each list.
// - An account that was shut out saves something. A write takes an Owner, a Supervisor or a
//   Claimant, which checks the token again as it saves, and main.tests tries each route.

import cores
import keys
import settings
import system
import server/config
import server/db { Db, Tx }
import server/http
import ./access { Login, Role }
import ./accounts
import ./claims
import ./database
import ./earnings
import ./editions
import ./incidents
import ./ledger
import ./payments
import ./rejections
import ./settlement
import ./work_orders

// Whichever route saves a claim, its tasks were ordered, and it was settled from its incident's
// edition and history, as they were read in the same transaction.
claim before ledger.save_claim(_, _, order, tasks, settled) inside db.change {
  any editions.load(_, edition_id) returned book {
    edition_id == order.price_book_id
      and (every code in tasks { book.with_parts(order.tasks).has(code) })
      and last ledger.standing_work(_, work_on) returned earlier
      and last ledger.balances(_, balances_on) returned held
      and work_on == order.incident_id
      and balances_on == order.incident_id
      and settled == settlement.settle(book, earlier + earnings.work_by(order.crew_id, tasks), held)
  }
}

// Whichever route saves a rejection, it's settled from its incident's standing claims, less just
// the rejected tasks, and from what each crew held, as they were read in the same transaction.
claim before ledger.save_rejection(_, _, new, settled) inside db.change {
  any editions.load(_, _) returned book {
    last ledger.standing_claims(_, claims_on) returned stood
      and last ledger.balances(_, balances_on) returned held
      and claims_on == new.incident_id
      and balances_on == new.incident_id
      and settled == settlement.settle(
        book,
        ledger.in_claimed_order(ledger.without(stood, new.claim_id, new.tasks)),
        held,
      )
  }
}

// Only these functions write to the database.
claim never uses Db.write except [
  accounts.add_account,
  accounts.replace_token,
  editions.publish,
  ledger.save_claim,
  ledger.save_rejection,
  work_orders.add,
  work_orders.cancel,
]

fn add_routes(edit router: http.Router<Login>) {
  accounts.add_routes(edit router)
  editions.add_routes(edit router)
  work_orders.add_routes(edit router)
  claims.add_routes(edit router)
  payments.add_routes(edit router)
  rejections.add_routes(edit router)
  incidents.add_routes(edit router)
  router.health("/healthz", () => true)
}

// HOSTS lists the names that the server answers to, and DATABASE_URL names the database.
pub fn main() {
  system.private_file_modes()  // so that this machine's other users can't read what it saves
  host = settings.host("HOST") else "127.0.0.1"
  port = settings.port("PORT") else 8080
  admin_token = Keys.get("ADMIN_TOKEN") else fail config.invalid("ADMIN_TOKEN", "it isn't set")
  if not keys.has_min_size(admin_token, 16) {
    fail config.invalid("ADMIN_TOKEN", "it's under 16 bytes, so it could be guessed")
  }

  // The largest book takes about a second to check, or a tenth of one to load, and a change that
  // keeps losing races can load it 16 times.
  http_config = http.Config { max_body: 65_536, cpu: 5s, staff_role: Int(Role.supervisor) }

  // Check the settings first, since a migration can't be undone.
  http_config.validate(host)

  // Transactions behave as if they ran one at a time, across all copies of the server. So what a
  // handler has checked is still true when it commits.
  var opened = db.open_from_settings(db.all_serializable())
  opened.migrate<database.Migrations>()

  // Up to four cores serve requests. They share what's created above, and the database's
  // connections. Each has its own copy of anything that's created inside this call
  // (`stet doc SERVICE.cores`).
  cores.each(config.core_count(port), _ => {
    with Db = opened {
      http.serve(
        host,
        port,
        http_config,
        request => access.sign_in(request, admin_token),
        http.json_errors,
        add_routes,
      )
    }
  })
}
