// Reads claims. Each is shown with the status that warranty.stet works out from its facts.
import error
import format { Flat }
import json { Json }
import sql { Row }
import time { Date }
import server/db { Page, Tx }
import server/http { SignedIn }
import server/row_ids { Id }
import server/verbs { Verbs }
import ./access { Claims }
import ./debt { Debt, Lot }
import ./fields { Code, Paging }
import ./warranty { Facts, Price, Status }

pub fn add_routes(edit router: http.Router<Text>) {
  router.read("GET /claims", list_claims)
  router.query("GET /claims/:id", show_claim)
}

// What a claim's replacement was recorded as, until stores corrected it.
pub data Correction is Json { serial: Text, batch: Text, corrected_by: Int, corrected_at: Moment }

// The day that a failure was logged for, until a technician corrected it.
pub data DateCorrection is Json { failed_on: Date, corrected_by: Int, corrected_at: Moment }

pub data Details is Json, Row {
  id: Id<Claims>,
  serial: Text,
  batch: Text,
  failed_on: Date,
  date_corrections: json.AsText<List<DateCorrection>>,  // oldest first
  covered_through: Date,
  unit_price: Price,  // of the original purchase, as last corrected
  labor_cost: Price,  // its batch's contract's, as last corrected. Only a faulty batch owes it.
  symptom: Text,
  logged_by: Int,
  logged_at: Moment,
  box: Text?,
  shipped_on: Date?,
  verdict_note: Text?,
  judged_by: Int?,
  judged_at: Moment?,
  replacement_serial: Text?,
  corrections: json.AsText<List<Correction>>,  // oldest first
  credit_reference: Text?,
  settled_on: Date?,
  settled_by: Int?,
  remedy_receipt: Int?,
  labor_reference: Text?,
  labor_paid_on: Date?,
  labor_receipt: Int?,
}

// A correction is never deleted, and nor is its claim.
pub Details is row_ids.Searchable {
  skip corrections
  skip date_corrections
}

pub data Claim is Row { details: Details, facts: Facts, purchase_id: Int }

pub fn all() -> sql.Rows<Claim> {
  """
    select claim.*, batch.code as batch,
      meter.purchase_id, purchase.covered_through, purchase.unit_price,
      box.label as box, box.shipped_on, box.id is not null as is_shipped,
      batch.faulty_since is not null as is_batch_faulty,
      settlement.remedy, settlement.replacement_serial, settlement.credit_reference,
      settlement.received_on as settled_on, settlement.recorded_by as settled_by,
      settlement.receipt_id as remedy_receipt, labor_payment.receipt_id as labor_receipt,
      (select coalesce(json_agg(correction order by correction.id), '[]')
        from {access.corrections()} where correction.claim_id = claim.id) as corrections,
      (select coalesce(json_agg(date_correction order by date_correction.id), '[]')
        from {access.date_corrections()} where date_correction.claim_id = claim.id) as date_corrections,
      contract.labor_cost, labor_payment.reference as labor_reference,
      labor_payment.received_on as labor_paid_on,
      labor_payment.claim_id is not null as is_labor_paid, contract.labor_cost = 0 as is_labor_free
    from {access.claims()}
    join {access.meters()} on meter.serial = claim.serial
    join {access.batches()} on batch.id = claim.batch_id
    join {access.contracts()} on contract.id = batch.contract_id
    join {access.purchases()} on purchase.id = meter.purchase_id
    left join {access.boxes()} on box.id = claim.box_id
    left join {access.settlements()} on settlement.claim_id = claim.id
    left join {access.labor_payments()} on labor_payment.claim_id = claim.id
    """
}

// Fails with 404 if there's no such claim.
pub fn with_id(edit tx: Tx, id: Int) -> Claim { error.found(tx.find<Claim>(all(), id)) }

// What it takes to record a remedy or labor. It has none of a claim's long texts, so that thousands
// can be read at once.
pub data Standing is Row {
  id: Int,
  serial: Text,
  purchase_id: Int,
  unit_price: Price,
  labor_cost: Price,
  shipped_on: Date?,
  facts: Facts,
}

// `offset 0` has Postgres look each claim up by itself. Left to join them all at once, it may read
// a whole table for each, if a void has made it take that table to be empty.
pub fn standings(edit tx: Tx, wanted: sql.Where<Claims>) -> List<Standing> {
  tx.all<Standing>("""
    select found.* from {access.claims().where(wanted)} as chosen cross join lateral (
      select id, serial, purchase_id, unit_price, labor_cost, shipped_on,
        is_shipped, verdict, is_in_warranty, is_batch_faulty, remedy, is_labor_paid, is_labor_free
      from {all()} as each where id = chosen.id offset 0) as found
    """)
}

// Fails with 404 if there's no such claim.
pub fn standing_of(edit tx: Tx, id: Int) -> Standing {
  error.found(standings(edit tx, "id = {id}").first())
}

pub data ClaimView is Json {
  details: Flat<Details>,
  status: Status,
  is_in_warranty: Bool,
  is_revived: Bool,
  owed: Debt,
}

pub fn Claim.view(self) -> ClaimView {
  // A claim shows its whole price as owed, or its whole labor, or else none of it.
  claim result.status == @facts.status()
  claim result.owed.verdicts == if result.status == :at_factory { 1 } else { 0 }
  claim result.owed.meters == if result.status == :owed { 1 } else { 0 }
  claim result.owed.meters_value.units == result.owed.meters * @details.unit_price.units
  claim result.owed.labor.units
    == if @facts.is_labor_owed() { @details.labor_cost.units } else { 0 }
  claim result.owed.total == result.owed.meters_value + result.owed.labor
  claim result.is_in_warranty == @facts.is_in_warranty and result.is_revived == @facts.is_revived()

  lot = Lot {
    facts: @facts,
    unit_price: @details.unit_price,
    labor_cost: @details.labor_cost,
    claims: 1,
  }

  ClaimView {
    details: Flat(@details),
    status: @facts.status(),
    is_in_warranty: @facts.is_in_warranty,
    is_revived: @facts.is_revived(),
    owed: debt.add_up([lot]),
  }
}

fn show_claim(_: SignedIn<Text>, edit tx: Tx, id: Int) -> ClaimView { with_id(edit tx, id).view() }

data Filter is http.Query {
  serial: Code? = none,
  batch: Code? = none,
  box: Code? = none,
  status: Status? = none,
  outstanding: Bool? = none,
}

// These conditions say in SQL what warranty.stet and debt.stet decide, so that a list can be paged.
// claims.tests compares the two on every kind of claim.
fn has_status(status: Status) -> sql.Where<Claim> {
  match status {
    :logged => "not is_shipped"
    :at_factory => "is_shipped and verdict is null"
    :rejected => "verdict = 'rejected'"
    :expired => "verdict = 'confirmed' and not is_in_warranty and not is_batch_faulty"
    :superseded => "verdict = 'superseded'"
    :owed => "verdict = 'confirmed' and (is_in_warranty or is_batch_faulty) and remedy is null"
    :replaced => "remedy = 'replacement'"
    :credited => "remedy = 'credit'"
  }
}

// Whether the factory owes a verdict, a remedy or labor.
fn is_outstanding(wanted: Bool) -> sql.Where<Claim> {
  """
    {wanted} = case
      when verdict is null then is_shipped
      when verdict <> 'confirmed' then false
      when is_batch_faulty then remedy is null or not (is_labor_paid or is_labor_free)
      else is_in_warranty and remedy is null
    end
    """
}

fn list_claims(_: SignedIn<Text>, filter: Filter, paging: Paging) -> Page<ClaimView> {
  var rows = all()
  if filter.serial is some(serial) { rows = rows.where("serial = {serial}") }
  if filter.batch is some(batch) { rows = rows.where("batch = {batch}") }
  if filter.box is some(box) { rows = rows.where("box = {box}") }
  if filter.status is some(status) { rows = rows.where(has_status(status)) }
  if filter.outstanding is some(wanted) { rows = rows.where(is_outstanding(wanted)) }

  page = db.page<Claim>(rows, "id", paging.page())
  Page { items: page.items.map(item => item.view()), next: page.next }
}
