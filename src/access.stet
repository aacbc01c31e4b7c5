// Who is calling, and which tables they may write to. Anyone who's signed in may read the warranty
// records. A table can only be written through a function here, which asks for the right role.

import error
import json { Json }
import keys
import sql { Everyone, Row, Rows, Writable }
import server/auth
import server/http { SignedIn, Staff }
import server/row_ids
import server/tables
import server/verbs { NoDatabase }

// ## Callers

// The library knows a role by its number, and lets the last one use the routes for Staff.
pub type Role = factory | technician | stores | admin
pub Role is Json
pub Role is Row

pub type Admin = Staff<Text>

pub check Technician { pub id: Int }

pub Technician is verbs.Caller<Text> {
  checks = ["technician"]
  fn admit(take by: SignedIn<Text>, _given: (), edit _tx: NoDatabase) -> Technician {
    claim succeeds == (by.role == Int(Role.technician))

    Technician { id: id_if_role(by, :technician) }
  }
}

pub check Stores { pub id: Int }

pub Stores is verbs.Caller<Text> {
  checks = ["stores"]
  fn admit(take by: SignedIn<Text>, _given: (), edit _tx: NoDatabase) -> Stores {
    claim succeeds == (by.role == Int(Role.stores))

    Stores { id: id_if_role(by, :stores) }
  }
}

pub check Factory { pub id: Int }

pub Factory is verbs.Caller<Text> {
  checks = ["factory"]
  fn admit(take by: SignedIn<Text>, _given: (), edit _tx: NoDatabase) -> Factory {
    claim succeeds == (by.role == Int(Role.factory))

    Factory { id: id_if_role(by, :factory) }
  }
}

// The roles aren't ranks. Not even an admin may do another's job.
fn id_if_role(caller: SignedIn<Text>, role: Role) -> Int {
  claim if succeeds { caller.role == Int(role) }

  if caller.role != Int(role) { fail error.forbidden("That's for the role {role}.") }
  caller.id.to_int() else panic("sign_in gives an account's number")
}

// The first migration adds this account.
pub const first_admin_id = 1

data TokenOwner is Row { id: Int, role: Role }

// The first admin's token is a setting. Every other is stored, as its hash.
pub fn sign_in(request: http.SignInRequest, admin_token: keys.Key) -> auth.SignIn<Text> {
  proof = auth.verify_key("ADMIN_TOKEN", request.bearer(), admin_token) catch e {
    return auth.key_unavailable(e)
  }

  if proof is not none {
    return auth.by_proof_lookup(proof, _ => :found("{first_admin_id}", Int(Role.admin)))
  }

  auth.by_hash(request.bearer(), hash => {
    owner = Accounts.whole().find_by_token<TokenOwner>("token_hash", hash) else return :unknown
    :found("{owner.id}", Int(owner.role))
  })
}

// ## Tables

pub type Accounts {}

Accounts is tables.Shared {
  name = "account"
  fixed = ["role"]
}

pub fn accounts_for(_: Admin) -> Writable<Accounts, Everyone> { Accounts.rows() }

pub type Contracts {}
Contracts is tables.Shared { name = "contract" }

pub Contracts is row_ids.Table {
  Key = Int
  fn column() -> row_ids.Column { Contracts.whole().ids_in("id") }
}

pub fn contracts() -> Rows<Contracts> { Contracts.rows().read_only() }
pub fn contracts_for(_: Admin) -> Writable<Contracts, Everyone> { Contracts.rows() }

pub type Batches {}
Batches is tables.Shared { name = "batch" }

pub Batches is row_ids.Table {
  Key = Int
  fn column() -> row_ids.Column { Batches.whole().ids_in("id") }
}

pub fn batches() -> Rows<Batches> { Batches.rows().read_only() }
pub fn batches_to_review(_: Factory) -> Writable<Batches, Everyone> { Batches.rows() }
pub fn batches_for(_: Admin) -> Writable<Batches, Everyone> { Batches.rows() }

pub type Purchases {}
Purchases is tables.Shared { name = "purchase" }

pub fn purchases() -> Rows<Purchases> { Purchases.rows().read_only() }
pub fn purchases_for(_: Admin) -> Writable<Purchases, Everyone> { Purchases.rows() }

pub type Meters {}
Meters is tables.Shared { name = "meter" }

pub fn meters() -> Rows<Meters> { Meters.rows().read_only() }
pub fn meters_to_replace(_: Stores) -> Writable<Meters, Everyone> { Meters.rows() }
pub fn meters_for(_: Admin) -> Writable<Meters, Everyone> { Meters.rows() }

pub type Claims {}

Claims is tables.Shared {
  name = "claim"
  fixed = ["symptom", "logged_by", "logged_at"]
}

pub Claims is row_ids.Table {
  Key = Int
  fn column() -> row_ids.Column { Claims.whole().ids_in("id") }
}

pub fn claims() -> Rows<Claims> { Claims.rows().read_only() }

// Three roles write to this table, so each is held to its own stage of a claim. A technician can't
// pack or judge one, stores can't judge one, and the factory can't send one back.
pub fn claims_for(_: Technician) -> Writable<Claims, Everyone> {
  Claims.rows().restrict_to("box_id is null")
}

pub fn claims_to_redate(_: Technician) -> Writable<Claims, Everyone> {
  Claims.rows().restrict_to("verdict = 'confirmed'")
}

pub fn claims_to_pack(_: Stores) -> Writable<Claims, Everyone> {
  Claims.rows().restrict_to("verdict is null")
}

pub fn claims_to_judge(_: Factory) -> Writable<Claims, Everyone> {
  Claims.rows().restrict_to("box_id is not null")
}

pub type DateCorrections {}
DateCorrections is tables.Shared { name = "date_correction" }

pub fn date_corrections() -> Rows<DateCorrections> { DateCorrections.rows().read_only() }

pub fn date_corrections_for(_: Technician) -> Writable<DateCorrections, Everyone> {
  DateCorrections.rows()
}

pub type Boxes {}
Boxes is tables.Shared { name = "box" }

pub Boxes is row_ids.Table {
  Key = Int
  fn column() -> row_ids.Column { Boxes.whole().ids_in("id") }
}

pub fn boxes() -> Rows<Boxes> { Boxes.rows().read_only() }
pub fn boxes_for(_: Stores) -> Writable<Boxes, Everyone> { Boxes.rows() }

pub type Settlements {}
Settlements is tables.Shared { name = "settlement" }

pub fn settlements() -> Rows<Settlements> { Settlements.rows().read_only() }
pub fn settlements_for(_: Stores) -> Writable<Settlements, Everyone> { Settlements.rows() }

pub type Corrections {}
Corrections is tables.Shared { name = "correction" }

pub fn corrections() -> Rows<Corrections> { Corrections.rows().read_only() }
pub fn corrections_for(_: Stores) -> Writable<Corrections, Everyone> { Corrections.rows() }

pub type LaborPayments {}
LaborPayments is tables.Shared { name = "labor_payment" }

pub fn labor_payments() -> Rows<LaborPayments> { LaborPayments.rows().read_only() }
pub fn labor_payments_for(_: Stores) -> Writable<LaborPayments, Everyone> { LaborPayments.rows() }

pub type Receipts {}
Receipts is tables.Shared { name = "receipt" }

pub Receipts is row_ids.Table {
  Key = Int
  fn column() -> row_ids.Column { Receipts.whole().ids_in("id") }
}

pub fn receipts() -> Rows<Receipts> { Receipts.rows().read_only() }
pub fn receipts_for(_: Stores) -> Writable<Receipts, Everyone> { Receipts.rows() }

pub type VoidedLines {}
VoidedLines is tables.Shared { name = "voided_line" }

pub fn voided_lines() -> Rows<VoidedLines> { VoidedLines.rows().read_only() }
pub fn voided_lines_for(_: Stores) -> Writable<VoidedLines, Everyone> { VoidedLines.rows() }

pub type LinePrices {}
LinePrices is tables.Shared { name = "line_price" }

pub fn line_prices() -> Rows<LinePrices> { LinePrices.rows().read_only() }
pub fn line_prices_for(_: Stores) -> Writable<LinePrices, Everyone> { LinePrices.rows() }

pub type LineLabors {}
LineLabors is tables.Shared { name = "line_labor" }

pub fn line_labors() -> Rows<LineLabors> { LineLabors.rows().read_only() }
pub fn line_labors_for(_: Stores) -> Writable<LineLabors, Everyone> { LineLabors.rows() }
