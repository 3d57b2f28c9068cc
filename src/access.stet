// Who is calling, and which rows they may reach. The service keeps one cellar, which everyone who
// is signed in may see. The library's `Staff` is the cellar master.

import json { Json }
import keys
import sql { Row }
import server/auth
import server/http { MaybeStaff, SignedIn, Staff }
import server/tables

// ## Callers

// In order of rank, since the library knows a role by its number.
pub type Role = worker | master
pub Role is Json
pub Role is Row

// The first migration adds this account, which is a cellar master.
const admin_id: Str = "1"

data TokenOwner is Row { id: Int, role: Role }

// The admin's token is a setting. Every other is stored, as its hash.
pub fn sign_in(request: http.SignInRequest, admin_token: keys.Key) -> auth.SignIn<Text> {
  proof = auth.verify_key("ADMIN_TOKEN", request.bearer(), admin_token) catch e {
    return auth.key_unavailable(e)
  }

  if proof is not none {
    return auth.by_proof_lookup(proof, _ => :found(copy admin_id, Int(Role.master)))
  }

  auth.by_hash(request.bearer(), hash => {
    owner = Accounts.whole().find_by_token<TokenOwner>("token_hash", hash) else return :unknown
    :found("{owner.id}", Int(owner.role))
  })
}

// ## Tables
// A statement takes each table from a function here, whose parameter says who may reach it.

pub type Accounts {}

Accounts is tables.OfMember {
  name = "account"
  member_column = "id"
}

pub fn accounts_for_master(master: Staff<Text>) -> sql.Writable<Accounts, sql.Everyone> {
  Accounts.whole().for_staff(master)
}

pub type Barrels {}

Barrels is tables.Shared {
  name = "barrel"
  fixed = ["number", "opening"]
}

pub fn barrels(_: SignedIn<Text>) -> sql.Rows<Barrels> { Barrels.rows().read_only() }

pub fn barrels_for_master(_: Staff<Text>) -> sql.Writable<Barrels, sql.Everyone> { Barrels.rows() }

// Workers change what's in a barrel, by recording an entry.
pub fn barrels_to_work(_: SignedIn<Text>) -> sql.Writable<Barrels, sql.Everyone> { Barrels.rows() }

pub type Entries {}

Entries is tables.Shared {
  name = "entry"
  fixed = ["done_on", "recorded_by", "action", "moved"]
}

// Workers can't undo an entry.
pub fn entries_to_add(_: SignedIn<Text>) -> sql.Writable<Entries, sql.Everyone> {
  Entries.rows().restrict_to("not is_undone")
}

pub fn entries(_: SignedIn<Text>) -> sql.Rows<Entries> { Entries.rows().read_only() }

pub fn entries_for_master(_: Staff<Text>) -> sql.Writable<Entries, sql.Everyone> { Entries.rows() }

// For each barrel that an entry names, what it held just before, and a digest of what it held just
// after.
pub type Snapshots {}
Snapshots is tables.Shared { name = "snapshot" }

pub fn snapshots(_: SignedIn<Text>) -> sql.Writable<Snapshots, sql.Everyone> { Snapshots.rows() }

pub fn snapshots_for_master(_: Staff<Text>) -> sql.Writable<Snapshots, sql.Everyone> {
  Snapshots.rows()
}

pub type Plans {}
Plans is tables.Shared { name = "plan" }

pub fn plans(_: SignedIn<Text>) -> sql.Rows<Plans> { Plans.rows().read_only() }

pub fn plans_for_master(_: Staff<Text>) -> sql.Writable<Plans, sql.Everyone> { Plans.rows() }

// Every harvest that has been in the cellar.
pub type Harvests {}
Harvests is tables.Shared { name = "harvest" }

pub fn harvests() -> sql.Writable<Harvests, sql.Everyone> { Harvests.rows() }
