// Who is calling, and which rows they may reach. The service keeps one cellar, which everyone who
// is signed in may see.

import error
import json { Json }
import keys
import sql { Row }
import server/auth
import server/db { Tx }
import server/http { SignedIn, Staff }
import server/tables
import server/verbs

// ## Callers

// In order of rank, since the library knows a role by its number.
pub type Role = worker | master
pub Role is Json
pub Role is Row

// The first migration adds this account, which is a cellar master.
pub const admin_id = 1

// Whose token a request came with. The admin's is a setting, and every other is stored as its hash.
pub type Bearer { account: Int, token_hash: [u8; 32]? }

fn Bearer.name(self) -> Text { "{@account}" }

data TokenOwner is Row { id: Int, role: Role }

pub fn sign_in(request: http.SignInRequest, admin_token: keys.Key) -> auth.SignIn<Bearer> {
  proof = auth.verify_key("ADMIN_TOKEN", request.bearer(), admin_token) catch e {
    return auth.key_unavailable(e)
  }

  if proof is not none {
    admin = Bearer { account: admin_id, token_hash: none }
    return auth.by_proof_lookup_with_id(proof, _ => :found(admin, Int(Role.master)), Bearer.name)
  }

  auth.by_hash_with_id(request.bearer(), find_bearer, Bearer.name)
}

fn find_bearer(take hash: [u8; 32]) -> auth.LookupResult<Bearer> {
  owner = Accounts.whole().find_by_token<TokenOwner>("token_hash", hash) else return :unknown
  :found(Bearer { account: owner.id, token_hash: hash }, Int(owner.role))
}

// A token may be replaced while its request is still arriving, so each transaction looks again.
fn check_token(edit tx: Tx, caller: SignedIn<Bearer>) {
  hash = caller.id.token_hash else return
  own = Accounts.readable(caller.owner())
  if tx.one<Int>("select id from {own} where token_hash = {hash}") is none {
    fail error.new(401, "That token has been replaced.", "token_replaced")
  }
}

// Anyone who has an account, including a master.
pub check Worker { pub readonly account: Int }

pub Worker is verbs.Caller<Bearer> {
  checks = ["current_token"]
  fn admit(take by: SignedIn<Bearer>, _given: (), edit tx: Tx) -> Worker {
    check_token(edit tx, by)
    Worker { account: by.id.account }
  }
}

pub check Master { staff: Staff<Bearer> }

pub Master is verbs.Caller<Bearer> {
  checks = ["current_token"]
  fn admit(take by: Staff<Bearer>, _given: (), edit tx: Tx) -> Master {
    check_token(edit tx, http.caller_of_staff(by))
    Master { staff: by }
  }
}

// ## Tables
// A statement takes each table from a function here, whose parameter says who may reach it.

pub type Accounts {}

Accounts is tables.OfMember {
  name = "account"
  member_column = "id"
}

pub fn accounts_for_master(master: Master) -> sql.Writable<Accounts, sql.Everyone> {
  Accounts.whole().for_staff(master.staff)
}

pub type Barrels {}

Barrels is tables.Shared {
  name = "barrel"
  fixed = ["number", "opening"]
}

pub fn barrels(_: Worker) -> sql.Rows<Barrels> { Barrels.rows().read_only() }

pub fn barrels_for_master(_: Master) -> sql.Writable<Barrels, sql.Everyone> { Barrels.rows() }

// Workers change what's in a barrel, by recording an entry.
pub fn barrels_to_work(_: Worker) -> sql.Writable<Barrels, sql.Everyone> { Barrels.rows() }

pub type Entries {}

Entries is tables.Shared {
  name = "entry"
  fixed = ["done_on", "recorded_by", "action", "moved"]
}

// Workers can't undo an entry.
pub fn entries_to_add(_: Worker) -> sql.Writable<Entries, sql.Everyone> {
  Entries.rows().restrict_to("not is_undone")
}

pub fn entries(_: Worker) -> sql.Rows<Entries> { Entries.rows().read_only() }

pub fn entries_for_master(_: Master) -> sql.Writable<Entries, sql.Everyone> { Entries.rows() }

// For each barrel that an entry names, what it held just before, and a digest of what it held just
// after.
pub type Snapshots {}
Snapshots is tables.Shared { name = "snapshot" }

pub fn snapshots(_: Worker) -> sql.Writable<Snapshots, sql.Everyone> { Snapshots.rows() }

pub fn snapshots_for_master(_: Master) -> sql.Writable<Snapshots, sql.Everyone> { Snapshots.rows() }

pub type Plans {}
Plans is tables.Shared { name = "plan" }

pub fn plans(_: Worker) -> sql.Rows<Plans> { Plans.rows().read_only() }

pub fn plans_for_master(_: Master) -> sql.Writable<Plans, sql.Everyone> { Plans.rows() }

// Every harvest that's in the cellar, and maybe some that have left it.
pub type Harvests {}
Harvests is tables.Shared { name = "harvest" }

pub fn harvests() -> sql.Writable<Harvests, sql.Everyone> { Harvests.rows() }
