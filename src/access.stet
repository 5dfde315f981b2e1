// Who is calling, and which rows they may reach. A statement takes each table from one of these
// functions, and the library adds the owner's condition, so a handler can't forget it.

import json { Json }
import keys
import sql { Row }
import server/auth
import server/http { MaybeStaff, SignedIn, Staff }
import server/tables
import server/verbs

// ## Callers
// A handler takes a SignedIn or a MaybeStaff for any account, a Staff for a supervisor or the
// owner, and an Owner for the owner alone.

// In order of rank, since the library knows a role by its number.
pub type Role = crew | supervisor | owner
pub Role is Json
pub Role is Row

const owner_rank = 2
claim owner_rank == Int(Role.owner)

pub type Owner = verbs.HasRole<Text, owner_rank>

// The first migration adds this account, which is the owner's.
const admin_id: Str = "1"

data TokenOwner is Row { id: Int, role: Role }

// The admin's token is a setting. Every other is stored, as its hash.
pub fn sign_in(request: http.SignInRequest, admin_token: keys.Key) -> auth.SignIn<Text> {
  proof = auth.verify_key("ADMIN_TOKEN", request.bearer(), admin_token) catch e {
    return auth.key_unavailable(e)
  }

  if proof is not none {
    return auth.by_proof_lookup(proof, _ => :found(copy admin_id, Int(Role.owner)))
  }

  auth.by_hash(request.bearer(), hash => {
    owner = Accounts.whole().find_by_token<TokenOwner>("token_hash", hash) else return :unknown
    :found("{owner.id}", Int(owner.role))
  })
}

// ## Tables

pub type Accounts {}
Accounts is tables.Shared { name = "account" }

pub fn accounts(_: Owner) -> sql.Writable<Accounts, sql.Everyone> { Accounts.rows() }

pub type Editions {}
Editions is tables.Shared { name = "price_book" }

pub fn editions() -> sql.Rows<Editions> { Editions.rows().read_only() }
pub fn editions_to_publish(_: Owner) -> sql.Writable<Editions, sql.Everyone> { Editions.rows() }
