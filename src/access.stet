// Who is calling, and which tables they may write to. Everyone who is signed in may read all of the
// reef's records. A statement takes each table from one of these functions.

import error
import json { Json }
import keys
import sql { Row }
import server/auth
import server/db { Tx }
import server/http { SignedIn, Staff }
import server/row
import server/tables
import server/verbs

// ## Callers

// In order of rank, since the library knows a role by its number. Each may do all that those before
// it may.
pub type Role = diver | reviewer | taxonomist | admin
pub Role is Json
pub Role is Row

const reviewer_rank = 1
const taxonomist_rank = 2
expect reviewer_rank == Int(Role.reviewer) and taxonomist_rank == Int(Role.taxonomist)

pub type Reviewer = verbs.HasRole<User, reviewer_rank>
pub type Taxonomist = verbs.HasRole<User, taxonomist_rank>

// The first migration adds this account, which is an admin.
pub const first_admin_id = 1

// A caller's account, and the stored token that they signed in with. The first admin has none.
pub type User { account_id: Int, token_hash: [u8; 32]? }

// Idempotency keys belong to this, so a write can be retried with a new token.
fn User.key_owner(self) -> Text { "{@account_id}" }

data TokenOwner is Row { id: Int, role: Role }

// The admin's token is a setting. Every other is stored, as its hash.
pub fn sign_in(request: http.SignInRequest, admin_token: keys.Key) -> auth.SignIn<User> {
  proof = auth.verify_key("ADMIN_TOKEN", request.bearer(), admin_token) catch e {
    return auth.key_unavailable(e)
  }

  if proof is not none {
    first_admin = User { account_id: first_admin_id, token_hash: none }
    return auth.by_proof_lookup_with_id(
      proof,
      _ => :found(first_admin, Int(Role.admin)),
      User.key_owner,
    )
  }

  auth.by_hash_with_id(request.bearer(), find_user, User.key_owner)
}

fn find_user(take hash: [u8; 32]) -> auth.LookupResult<User> {
  owner = Accounts.whole().find_by_token<TokenOwner>("token_hash", hash) else return :unknown
  :found(User { account_id: owner.id, token_hash: hash }, Int(owner.role))
}

pub fn account_id(caller: SignedIn<User>) -> Int { caller.id.account_id }

// Shows that the caller's token was still theirs when their write stopped waiting. It may have been
// replaced since they signed in. No table can be written to without this, or a Turn.
pub check Confirmed {}

// This takes no lock, so replacing the token doesn't wait for the write.
pub fn confirm_token(edit tx: Tx, user: User) -> Confirmed {
  _ = tx.one<Int>("""
    select id from {Accounts.rows()}
    where id = {user.account_id} and token_hash is not distinct from {user.token_hash}
    """)
    else fail error.new(401, "sign in to do this")
  Confirmed {}
}

// ## Taking turns

type Turns {}
Turns is tables.Shared { name = "turn" }

// Shows that no other transaction can change a species or a sighting until this one ends. Without
// that, a survey could be saved under a species that a revision was retiring.
pub check Turn {}

// Call this before reading what the write depends on. It confirms the token after the wait, in a
// statement of its own, since one only sees what was committed before it began.
pub fn take_turn(edit tx: Tx, user: User) -> Turn {
  _ = row.required(tx.one<Int>("select id from {Turns.rows()} for update"))
  _ = confirm_token(edit tx, user)
  Turn {}
}

// ## Tables

// There are none. Saying so also keeps statements from the database's own views and functions.
pub const plain_tables = tables.plain([])

pub type Accounts {}
Accounts is tables.Shared { name = "account" }

pub data Account is Json, Row { id: Int, name: Text, role: Role }

// Leaves out the tokens' hashes.
pub fn accounts(_: Reviewer) -> sql.Rows<Account> { "select id, name, role from {Accounts.rows()}" }

pub fn accounts_for_staff(_: Staff<User>, _: Confirmed) -> sql.Writable<Accounts, sql.Everyone> {
  Accounts.rows()
}

pub type Regions {}
Regions is tables.Shared { name = "region" }

pub fn regions() -> sql.Rows<Regions> { Regions.rows().read_only() }

pub fn regions_to_write(_: Taxonomist, _: Confirmed) -> sql.Writable<Regions, sql.Everyone> {
  Regions.rows()
}

pub type Sites {}

Sites is tables.Shared {
  name = "site"
  fixed = ["region_id"]
}

pub fn sites() -> sql.Rows<Sites> { Sites.rows().read_only() }

pub fn sites_to_write(_: Taxonomist, _: Confirmed) -> sql.Writable<Sites, sql.Everyone> {
  Sites.rows()
}

pub type AllSpecies {}

AllSpecies is tables.Shared {
  name = "species"
  fixed = ["name", "name_key"]
}

pub fn species() -> sql.Rows<AllSpecies> { AllSpecies.rows().read_only() }

pub fn species_to_write(_: Taxonomist, _: Turn) -> sql.Writable<AllSpecies, sql.Everyone> {
  AllSpecies.rows()
}

pub type Ranges {}
Ranges is tables.Shared { name = "species_range" }

pub fn ranges() -> sql.Rows<Ranges> { Ranges.rows().read_only() }

pub fn ranges_to_write(_: Taxonomist, _: Turn) -> sql.Writable<Ranges, sql.Everyone> {
  Ranges.rows()
}

pub type Surveys {}
Surveys is tables.Shared { name = "survey" }

pub fn surveys() -> sql.Rows<Surveys> { Surveys.rows().read_only() }

pub fn own_surveys(diver: SignedIn<User>, _: Turn) -> sql.Writable<Surveys, sql.Everyone> {
  Surveys.rows().restrict_to("diver_id = {account_id(diver)}")
}

pub type Sightings {}

Sightings is tables.Shared {
  name = "sighting"
  fixed = ["survey_id", "written_name", "depth_m", "colonies"]
}

pub fn sightings() -> sql.Rows<Sightings> { Sightings.rows().read_only() }
pub fn sightings_to_write(_: Turn) -> sql.Writable<Sightings, sql.Everyone> { Sightings.rows() }

pub type Revisions {}
Revisions is tables.Shared { name = "revision" }

pub fn revisions() -> sql.Rows<Revisions> { Revisions.rows().read_only() }

pub fn revisions_to_write(_: Taxonomist, _: Turn) -> sql.Writable<Revisions, sql.Everyone> {
  Revisions.rows()
}

pub type Withdrawals {}
Withdrawals is tables.Shared { name = "withdrawal" }

pub fn withdrawals() -> sql.Rows<Withdrawals> { Withdrawals.rows().read_only() }

pub fn withdrawals_to_write(_: Taxonomist, _: Turn) -> sql.Writable<Withdrawals, sql.Everyone> {
  Withdrawals.rows()
}

pub type History {}
History is tables.Shared { name = "identification" }

pub fn history() -> sql.Rows<History> { History.rows().read_only() }
pub fn history_to_write(_: Turn) -> sql.Writable<History, sql.Everyone> { History.rows() }
