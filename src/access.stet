// Who is calling, and which rows they may reach. A statement takes each table from one of these
// functions, and the library adds the owner's condition, so a handler can't forget it.

import error
import json { Json }
import keys
import sql { Row }
import server/auth
import server/db { Tx }
import server/http { MaybeStaff, SignedIn, Staff }
import server/tables
import server/verbs

// ## Callers
// A handler that reads takes a SignedIn or a MaybeStaff for any account, and a Staff for a
// supervisor or the owner. One that writes takes an Owner, a Supervisor for either of those, or a
// Claimant for any account.

// In order of rank, since the library knows a role by its number.
pub type Role = crew | supervisor | owner
pub Role is Json
pub Role is Row

// The first migration adds this account, which is the owner's.
pub const admin_id = 1

// An account, and the token that it signed in with, unless that's the admin's.
pub type Login { account_id: Int, token_hash: [u8; 32]? }

data TokenOwner is Row { id: Int, role: Role }

// The admin's token is a setting. Every other is stored, as its hash.
pub fn sign_in(request: http.SignInRequest, admin_token: keys.Key) -> auth.SignIn<Login> {
  proof = auth.verify_key("ADMIN_TOKEN", request.bearer(), admin_token) catch e {
    return auth.key_unavailable(e)
  }

  if proof is not none {
    admin = Login { account_id: admin_id, token_hash: none }
    return auth.by_proof_lookup_with_id(proof, _ => :found(admin, Int(Role.owner)), id_of)
  }

  auth.by_hash_with_id(request.bearer(), hash => {
    owner = Accounts.whole().find_by_token<TokenOwner>("token_hash", hash) else return :unknown
    :found(Login { account_id: owner.id, token_hash: hash }, Int(owner.role))
  }, id_of)
}

fn id_of(login: Login) -> Text { "{login.account_id}" }

pub check Owner {}

pub Owner is verbs.Caller<Login> {
  checks = ["token"]
  role = Int(Role.owner)
  fn admit(take by: SignedIn<Login>, _given: (), edit tx: Tx) -> Owner {
    check_token(edit tx, by.id)
    Owner {}
  }
}

pub check Supervisor { pub readonly account_id: Int }

pub Supervisor is verbs.Caller<Login> {
  checks = ["token"]
  role = Int(Role.supervisor)
  fn admit(take by: SignedIn<Login>, _given: (), edit tx: Tx) -> Supervisor {
    check_token(edit tx, by.id)
    Supervisor { account_id: by.id.account_id }
  }
}

pub check Claimant { login: Login }

pub Claimant is verbs.Caller<Login> {
  checks = ["token"]
  fn admit(take by: SignedIn<Login>, _given: (), edit tx: Tx) -> Claimant {
    check_token(edit tx, by.id)
    Claimant { login: by.id }
  }
}

// A token can end after its request has signed in, so a write looks again in its own transaction.
// That's serializable, so whatever it saves counts as having come before the token ended.
fn check_token(edit tx: Tx, login: Login) {
  hash = login.token_hash else return
  if tx.one<Int>("select id from {Accounts.rows()} where token_hash = {hash}") is none {
    fail error.new(401, "this token has been replaced", code: "token_replaced")
  }
}

// ## Tables

pub type Accounts {}
Accounts is tables.Shared { name = "account" }

pub fn all_accounts(_: Staff<Login>) -> sql.Rows<Accounts> { Accounts.rows().read_only() }
pub fn crews(_: Owner) -> sql.Rows<Accounts> { Accounts.rows().where("role = 'crew'").read_only() }
pub fn accounts_to_change(_: Owner) -> sql.Writable<Accounts, sql.Everyone> { Accounts.rows() }

pub type Editions {}
Editions is tables.Shared { name = "price_book" }

pub fn editions() -> sql.Rows<Editions> { Editions.rows().read_only() }
pub fn editions_to_publish(_: Owner) -> sql.Writable<Editions, sql.Everyone> { Editions.rows() }

pub type Incidents {}
Incidents is tables.Shared { name = "incident" }

// A crew is only shown those that its own work orders or claims name.
pub fn incidents() -> sql.Rows<Incidents> { Incidents.rows().read_only() }
pub fn incidents_to_change(_: Owner) -> sql.Writable<Incidents, sql.Everyone> { Incidents.rows() }

pub type WorkOrders {}
WorkOrders is tables.Shared { name = "work_order" }

// No caller reaches an order once it's canceled.
fn current_work_orders() -> sql.Writable<WorkOrders, sql.Everyone> {
  WorkOrders.rows().where("canceled_at is null")
}

pub fn all_work_orders(_: Staff<Login>) -> sql.Rows<WorkOrders> {
  current_work_orders().read_only()
}

pub fn work_orders_to_change(_: Owner) -> sql.Writable<WorkOrders, sql.Everyone> {
  current_work_orders()
}

pub fn visible_work_orders(user: MaybeStaff<Login>) -> sql.Rows<WorkOrders> {
  visible(current_work_orders(), user)
}

pub fn own_work_orders(crew: Claimant) -> sql.Rows<WorkOrders> {
  own(current_work_orders(), crew.login).read_only()
}

pub type Claims {}
Claims is tables.Shared { name = "claim" }

pub fn all_claims(_: Owner) -> sql.Rows<Claims> { Claims.rows().read_only() }
pub fn claims_to_reject(_: Supervisor) -> sql.Rows<Claims> { Claims.rows().read_only() }
pub fn visible_claims(user: MaybeStaff<Login>) -> sql.Rows<Claims> { visible(Claims.rows(), user) }

pub fn own_claims(crew: Claimant) -> sql.Writable<Claims, sql.Everyone> {
  own(Claims.rows(), crew.login)
}

// Every crew's, so package.stet lets only the ledger call this.
pub fn claims_on(incident_id: Int) -> sql.Rows<Claims> {
  Claims.rows().where("incident_id = {incident_id}").read_only()
}

pub type Rejections {}
Rejections is tables.Shared { name = "rejection" }

pub fn rejections_to_add(_: Supervisor) -> sql.Writable<Rejections, sql.Everyone> {
  Rejections.rows()
}

pub fn visible_rejections(user: MaybeStaff<Login>) -> sql.Rows<Rejections> {
  visible(Rejections.rows(), user)
}

// Every crew's, so package.stet lets only the ledger call this.
pub fn rejections_on(incident_id: Int) -> sql.Rows<Rejections> {
  Rejections.rows().where("incident_id = {incident_id}").read_only()
}

pub type Payments {}
Payments is tables.Shared { name = "payment" }

pub fn visible_payments(user: MaybeStaff<Login>) -> sql.Rows<Payments> {
  visible(Payments.rows(), user)
}

// Every crew's, so package.stet lets only the ledger call this.
pub fn payments_on(incident_id: Int) -> sql.Writable<Payments, sql.Everyone> {
  Payments.rows().restrict_to("incident_id = {incident_id}")
}

// Supervisors and the owner see every crew's rows, and a crew only its own.
fn visible<T: sql.Named>(
  take rows: sql.Writable<T, sql.Everyone>,
  user: MaybeStaff<Login>,
) -> sql.Rows<T> {
  if user.staff is none { own(rows, user.caller.id).read_only() } else { rows.read_only() }
}

fn own<T: sql.Named>(
  take rows: sql.Writable<T, sql.Everyone>,
  crew: Login,
) -> sql.Writable<T, sql.Everyone> {
  rows.restrict_to("crew_id = {crew.account_id}")
}
