// Who is calling, and which rows they may reach. A statement takes each table from one of these
// functions, and the library adds the owner's condition, so a handler can't forget it.

import json { Json }
import keys
import sql { Row }
import server/auth
import server/http { MaybeStaff, SignedIn, Staff }
import server/tables
import server/verbs

// ## Callers
// A handler takes a SignedIn or a MaybeStaff for any account, a Staff for a supervisor or the
// owner, and an Owner for the owner alone.

// In order of rank, since the library knows a role by its number.
pub type Role = crew | supervisor | owner
pub Role is Json
pub Role is Row

const owner_rank = 2
claim owner_rank == Int(Role.owner)

pub type Owner = verbs.HasRole<Text, owner_rank>

// The first migration adds this account, which is the owner's.
pub const admin_id = 1

data TokenOwner is Row { id: Int, role: Role }

// The admin's token is a setting. Every other is stored, as its hash.
pub fn sign_in(request: http.SignInRequest, admin_token: keys.Key) -> auth.SignIn<Text> {
  proof = auth.verify_key("ADMIN_TOKEN", request.bearer(), admin_token) catch e {
    return auth.key_unavailable(e)
  }

  if proof is not none {
    return auth.by_proof_lookup(proof, _ => :found("{admin_id}", Int(Role.owner)))
  }

  auth.by_hash(request.bearer(), hash => {
    owner = Accounts.whole().find_by_token<TokenOwner>("token_hash", hash) else return :unknown
    :found("{owner.id}", Int(owner.role))
  })
}

// ## Tables

pub type Accounts {}
Accounts is tables.Shared { name = "account" }

pub fn all_accounts(_: Staff<Text>) -> sql.Rows<Accounts> { Accounts.rows().read_only() }
pub fn crews(_: Owner) -> sql.Rows<Accounts> { Accounts.rows().where("role = 'crew'").read_only() }
pub fn accounts_to_change(_: Owner) -> sql.Writable<Accounts, sql.Everyone> { Accounts.rows() }

pub type Editions {}
Editions is tables.Shared { name = "price_book" }

pub fn editions() -> sql.Rows<Editions> { Editions.rows().read_only() }
pub fn editions_to_publish(_: Owner) -> sql.Writable<Editions, sql.Everyone> { Editions.rows() }

pub type Incidents {}
Incidents is tables.Shared { name = "incident" }

// A crew is only shown those that its own work orders name.
pub fn incidents() -> sql.Rows<Incidents> { Incidents.rows().read_only() }
pub fn incidents_to_change(_: Owner) -> sql.Writable<Incidents, sql.Everyone> { Incidents.rows() }

pub type WorkOrders {}
WorkOrders is tables.Shared { name = "work_order" }

pub fn all_work_orders(_: Staff<Text>) -> sql.Rows<WorkOrders> { WorkOrders.rows().read_only() }

pub fn work_orders_to_change(_: Owner) -> sql.Writable<WorkOrders, sql.Everyone> {
  WorkOrders.rows()
}

pub fn visible_work_orders(user: MaybeStaff<Text>) -> sql.Rows<WorkOrders> {
  visible(WorkOrders.rows(), user)
}

pub fn own_work_orders(crew: SignedIn<Text>) -> sql.Rows<WorkOrders> {
  own(WorkOrders.rows(), crew).read_only()
}

pub type Claims {}
Claims is tables.Shared { name = "claim" }

pub fn all_claims(_: Owner) -> sql.Rows<Claims> { Claims.rows().read_only() }
pub fn visible_claims(user: MaybeStaff<Text>) -> sql.Rows<Claims> { visible(Claims.rows(), user) }

pub fn own_claims(crew: SignedIn<Text>) -> sql.Writable<Claims, sql.Everyone> {
  own(Claims.rows(), crew)
}

// Every crew's, so package.stet lets only ledger.stet call this.
pub fn claims_on(incident_id: Int) -> sql.Rows<Claims> {
  Claims.rows().where("incident_id = {incident_id}").read_only()
}

pub type Payments {}
Payments is tables.Shared { name = "payment" }

pub fn visible_payments(user: MaybeStaff<Text>) -> sql.Rows<Payments> {
  visible(Payments.rows(), user)
}

// Every crew's, so package.stet lets only ledger.stet call this.
pub fn payments_on(incident_id: Int) -> sql.Writable<Payments, sql.Everyone> {
  Payments.rows().restrict_to("incident_id = {incident_id}")
}

// Supervisors and the owner see every crew's rows, and a crew only its own.
fn visible<T: sql.Named>(
  take rows: sql.Writable<T, sql.Everyone>,
  user: MaybeStaff<Text>,
) -> sql.Rows<T> {
  if user.staff is none { own(rows, user.caller).read_only() } else { rows.read_only() }
}

fn own<T: sql.Named>(
  take rows: sql.Writable<T, sql.Everyone>,
  crew: SignedIn<Text>,
) -> sql.Writable<T, sql.Everyone> {
  id = crew.id.to_int() else panic("an account's id is a number")
  rows.restrict_to("crew_id = {id}")
}
