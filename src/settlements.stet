// Stores record what arrives from the factory for a confirmed fault.
import error
import json { Json }
import time { Date }
import server/db { Tx }
import server/http { Created }
import server/verbs { Verbs }
import ./access { Stores }
import ./batches
import ./claims { Claim, ClaimView }
import ./fields { Code, Name }
import ./meters
import ./warranty { Facts, Price, Remedy }

pub fn add_routes(edit router: http.Router<Text>) {
  router.change("POST /claims/:id/replacement", record_replacement)
  router.change("PUT /claims/:id/replacement", correct_replacement)
  router.change("POST /claims/:id/credit", record_credit)
  router.change("POST /claims/:id/labor", record_labor)
}

data Replacement is Json { serial: Code, batch: Code, received_on: Date }

// The new meter points to the same purchase as the failed one, and so has the same warranty. Its
// own faults count toward the batch that it was made in.
fn record_replacement(
  stores: Stores,
  edit tx: Tx,
  id: Int,
  new: Replacement,
) -> Created<ClaimView> {
  found = claims.with_id(edit tx, id)
  check_remedy_owed(found.facts)
  check_received_on(found, new.received_on)

  failed = meters.with_serial(edit tx, found.details.serial)
  batch = batches.named(edit tx, new.batch)
  table_rows = access.meters_to_replace(stores)
  meters.register(edit tx, table_rows, [new.serial], batch, failed.purchase_id, new.received_on)
  settle(stores, edit tx, found, new.received_on, :replacement, replacement_serial: new.serial)
}

data RightValues is Json { serial: Code, batch: Code }

// For a replacement whose serial number or batch was mistyped.
fn correct_replacement(stores: Stores, edit tx: Tx, id: Int, right: RightValues) -> ClaimView {
  found = claims.with_id(edit tx, id)
  serial = found.details.replacement_serial
    else fail error.conflict("That meter hasn't been replaced.", code: "not_replaced")
  recorded = meters.with_serial(edit tx, serial)
  if right.serial == recorded.serial and right.batch == recorded.batch { return found.view() }

  claimed = tx.one<Int>("select id from {access.claims()} where serial = {serial} limit 1")
  if claimed is some(claim_id) {
    fail error.conflict("Claim {claim_id} is for that replacement.", code: "in_use")
  }

  batch = batches.named(edit tx, right.batch)
  meters.correct(stores, edit tx, recorded, right.serial, batch)
  tx.execute("""
    insert into {access.corrections_for(stores)} (claim_id, serial, batch, corrected_by)
    values ({id}, {recorded.serial}, {recorded.batch}, {stores.id})
    """)
  claims.with_id(edit tx, id).view()
}

// `reference` is the number of the factory's credit note, which may cover many claims.
data CreditNote is Json { reference: Name, received_on: Date }

fn record_credit(stores: Stores, edit tx: Tx, id: Int, note: CreditNote) -> Created<ClaimView> {
  found = claims.with_id(edit tx, id)
  check_remedy_owed(found.facts)
  check_received_on(found, note.received_on)
  settle(stores, edit tx, found, note.received_on, :credit, credit_reference: note.reference)
}

// Labor is apart from the remedy, since a batch may prove faulty long after a claim is settled.
fn record_labor(stores: Stores, edit tx: Tx, id: Int, note: CreditNote) -> Created<ClaimView> {
  found = claims.with_id(edit tx, id)
  if found.details.labor_paid_on is not none {
    fail error.conflict("That claim's labor has been paid.", code: "already_paid")
  }

  if not found.facts.is_labor_owed() {
    fail error.conflict("That claim has earned no labor.", code: "no_labor")
  }

  check_received_on(found, note.received_on)
  pay_labor(stores, edit tx, found, note)
}

fn pay_labor(stores: Stores, edit tx: Tx, found: Claim, note: CreditNote) -> Created<ClaimView> {
  proved require found.facts.verdict == :confirmed and found.facts.is_batch_faulty
  proved require not found.facts.is_labor_paid

  id = found.details.id.value
  tx.execute("""
    insert into {access.labor_payments_for(stores)} (claim_id, reference, received_on, recorded_by)
    values ({id}, {note.reference}, {note.received_on}, {stores.id})
    """)
  Created(claims.with_id(edit tx, id).view())
}

fn check_remedy_owed(facts: Facts) {
  claim succeeds == (facts.status() == :owed)

  match facts.status() {
    :owed => {}
    :replaced | :credited =>
      fail error.conflict("That meter has been {facts.status()}.", code: "already_settled")
    :expired => fail error.conflict("That meter failed after its warranty.", code: "expired")
    :superseded =>
      fail error.conflict("An earlier claim for that meter took its place.", code: "superseded")
    :logged | :at_factory | :rejected =>
      fail error.conflict("The factory hasn't confirmed that fault.", code: "not_confirmed")
  }
}

fn check_received_on(found: Claim, day: Date) {
  shipped_on = found.details.shipped_on else panic("only a shipped meter has a verdict")
  fields.check_day("received_on", day, shipped_on, "the failed meter was shipped")
}

// Both remedies go in one table, which has room for one row for each claim.
fn settle(
  stores: Stores,
  edit tx: Tx,
  found: Claim,
  received_on: Date,
  remedy: Remedy,
  replacement_serial: Str? = none,
  credit_reference: Str? = none,
) -> Created<ClaimView> {
  proved require found.facts.verdict == :confirmed and found.facts.remedy is none
  proved require found.facts.is_in_warranty or found.facts.is_batch_faulty

  id = found.details.id.value
  tx.execute("""
    insert into {access.settlements_for(stores)}
      (claim_id, remedy, replacement_serial, credit_reference, received_on, recorded_by)
    values ({id}, {remedy}, {replacement_serial}, {credit_reference}, {received_on}, {stores.id})
    """)
  Created(claims.with_id(edit tx, id).view())
}
