// Stores record what arrives from the factory for a confirmed fault.
import error
import json { Json }
import sql { Row }
import time { Date }
import server/db { Tx }
import server/http { Created }
import server/verbs { Verbs }
import ./access { Stores }
import ./batches
import ./claims { ClaimView, Standing }
import ./fields { Code, Name }
import ./meters
import ./warranty { Facts, Remedy }

pub fn add_routes(edit router: http.Router<Text>) {
  router.change("POST /claims/:id/replacement", record_replacement)
  router.change("PUT /claims/:id/replacement", correct_replacement)
  router.change("POST /claims/:id/credit", record_credit)
  router.change("POST /claims/:id/labor", record_labor)
}

data Replacement is Json { serial: Code, batch: Code, received_on: Date }

// The new meter points to the same purchase as the failed one, and so has the same warranty. Its
// own faults count toward the batch that it was made in.
fn record_replacement(
  stores: Stores,
  edit tx: Tx,
  id: Int,
  new: Replacement,
) -> Created<ClaimView> {
  found = claims.standing_of(edit tx, id)
  check_remedy(found, new.received_on)

  var delivery = meters.start_delivery(edit tx, [new.serial], [batches.named(edit tx, new.batch)])
  delivery.add(
    [new.serial],
    new.batch,
    found.purchase_id,
    new.received_on,
    meters.already_registered,
  )
  delivery.save(edit tx, access.meters_to_replace(stores))
  settle(stores, edit tx, [replacement_for(found, new.serial)], new.received_on)
  Created(claims.with_id(edit tx, id).view())
}

data RightValues is Json { serial: Code, batch: Code }

// For a replacement whose serial number or batch was mistyped.
fn correct_replacement(stores: Stores, edit tx: Tx, id: Int, right: RightValues) -> ClaimView {
  found = claims.with_id(edit tx, id)
  serial = found.details.replacement_serial
    else fail error.conflict("That meter hasn't been replaced.", code: "not_replaced")
  recorded = meters.with_serial(edit tx, serial)
  if right.serial == recorded.serial and right.batch == recorded.batch { return found.view() }

  if meters.first_claimed(edit tx, [serial]) is some(claimed) {
    fail error.conflict("Claim {claimed.claim_id} is for that replacement.", code: "in_use")
  }

  batch = batches.named(edit tx, right.batch)
  meters.correct(stores, edit tx, recorded, right.serial, batch)
  tx.execute("""
    insert into {access.corrections_for(stores)} (claim_id, serial, batch, corrected_by)
    values ({id}, {recorded.serial}, {recorded.batch}, {stores.id})
    """)
  claims.with_id(edit tx, id).view()
}

// `reference` is the number of the factory's credit note, which may cover many claims.
data CreditNote is Json { reference: Name, received_on: Date }

fn record_credit(stores: Stores, edit tx: Tx, id: Int, note: CreditNote) -> Created<ClaimView> {
  found = claims.standing_of(edit tx, id)
  check_remedy(found, note.received_on)
  settle(stores, edit tx, [credit_for(found, note.reference)], note.received_on)
  Created(claims.with_id(edit tx, id).view())
}

// Labor is apart from the remedy, since a batch may prove faulty long after a claim is settled.
fn record_labor(stores: Stores, edit tx: Tx, id: Int, note: CreditNote) -> Created<ClaimView> {
  found = claims.standing_of(edit tx, id)
  check_labor(found, note.received_on)
  pay_labor(stores, edit tx, [found], note.reference, note.received_on)
  Created(claims.with_id(edit tx, id).view())
}

// ## What a claim may be given

pub fn check_remedy(found: Standing, received_on: Date) {
  check_remedy_owed(found.facts)
  check_received_on(found, received_on)
}

pub fn check_labor(found: Standing, received_on: Date) {
  if found.facts.is_labor_paid {
    fail error.conflict("That claim's labor has been paid.", code: "already_paid")
  }

  if not found.facts.is_labor_owed() {
    fail error.conflict("That claim has earned no labor.", code: "no_labor")
  }

  check_received_on(found, received_on)
}

fn check_remedy_owed(facts: Facts) {
  claim succeeds == (facts.status() == :owed)

  match facts.status() {
    :owed => {}
    :replaced | :credited =>
      fail error.conflict("That meter has been {facts.status()}.", code: "already_settled")
    :expired => fail error.conflict("That meter failed after its warranty.", code: "expired")
    :superseded =>
      fail error.conflict("An earlier claim for that meter took its place.", code: "superseded")
    :logged | :at_factory | :rejected => fail not_confirmed()
  }
}

pub fn not_confirmed() -> error.Error {
  error.conflict("The factory hasn't confirmed that fault.", code: "not_confirmed")
}

fn check_received_on(found: Standing, day: Date) {
  shipped_on = found.shipped_on else panic("only a shipped meter has a verdict")
  fields.check_day("received_on", day, shipped_on, "the failed meter was shipped")
}

// ## Saving it

pub data Settlement {
  found: Standing,
  remedy: Remedy,
  replacement_serial: Text? = none,
  credit_reference: Text? = none,
}

pub fn credit_for(found: Standing, reference: Str) -> Settlement {
  Settlement { found, remedy: :credit, credit_reference: reference }
}

pub fn replacement_for(found: Standing, serial: Str) -> Settlement {
  Settlement { found, remedy: :replacement, replacement_serial: serial }
}

data SettlementRow is Row {
  claim_id: Int,
  remedy: Remedy,
  replacement_serial: Text?,
  credit_reference: Text?,
  received_on: Date,
  recorded_by: Int,
  receipt_id: Int?,
}

// Both remedies go in one table, which has room for one row for each claim.
pub fn settle(
  stores: Stores,
  edit tx: Tx,
  settled: [Settlement],
  received_on: Date,
  receipt_id: Int? = none,
) {
  proved require every each in settled {
    each.found.facts.verdict == :confirmed
      and each.found.facts.remedy is none
      and (each.found.facts.is_in_warranty or each.found.facts.is_batch_faulty)
  }

  rows = settled.map(each => SettlementRow {
    claim_id: each.found.id,
    remedy: each.remedy,
    replacement_serial: each.replacement_serial,
    credit_reference: each.credit_reference,
    received_on,
    recorded_by: stores.id,
    receipt_id,
  })

  _ = tx.insert_all(access.settlements_for(stores), rows)
}

data LaborRow is Row {
  claim_id: Int,
  reference: Text,
  received_on: Date,
  recorded_by: Int,
  receipt_id: Int?,
}

pub fn pay_labor(
  stores: Stores,
  edit tx: Tx,
  paid: [Standing],
  reference: Str,
  received_on: Date,
  receipt_id: Int? = none,
) {
  proved require every found in paid {
    found.facts.verdict == :confirmed
      and found.facts.is_batch_faulty
      and not found.facts.is_labor_paid
      and not found.facts.is_labor_free
  }

  rows = paid.map(found => LaborRow {
    claim_id: found.id,
    reference,
    received_on,
    recorded_by: stores.id,
    receipt_id,
  })

  _ = tx.insert_all(access.labor_payments_for(stores), rows)
}

// Removes all that a receipt recorded. A claim's status isn't stored, so each is then owed again.
pub fn reverse(stores: Stores, edit tx: Tx, receipt_id: Int) {
  tx.execute("delete from {access.settlements_for(stores)} where receipt_id = {receipt_id}")
  tx.execute("delete from {access.labor_payments_for(stores)} where receipt_id = {receipt_id}")
}
