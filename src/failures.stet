// Technicians log failures. Each opens a claim.
import error
import json { Json }
import time { Date }
import server/db { Tx }
import server/http { Created }
import server/row
import server/verbs { Verbs }
import ./access { Technician }
import ./claims { Claim, ClaimView }
import ./fields { Code, Remark }
import ./meters { Meter }
import ./warranty

pub fn add_routes(edit router: http.Router<Text>) {
  router.change("POST /claims", log_failure)
  router.change("PUT /claims/:id/failure", correct_date)
  router.change("DELETE /claims/:id", withdraw)
}

data Failure is Json { serial: Code, failed_on: Date, symptom: Remark }

// A failure after the warranty is logged too. It may count toward its batch, and be revived.
fn log_failure(technician: Technician, edit tx: Tx, failure: Failure) -> Created<ClaimView> {
  meter = meters.with_serial(edit tx, failure.serial)
  fields.check_day("failed_on", failure.failed_on, meter.received_on, "the meter was received")

  for id in tx.all<Int>("select id from {access.claims()} where serial = {meter.serial}") {
    check_follows(claims.with_id(edit tx, id), failure)
  }

  is_in_warranty = warranty.is_in_warranty(failure.failed_on, meter.covered_through)
  id = row.required(tx.execute_one<Int>("""
    insert into {access.claims_for(technician)}
      (serial, batch_id, failed_on, symptom, is_in_warranty, logged_by)
    values ({meter.serial}, {meter.batch_id}, {failure.failed_on}, {failure.symptom},
      {is_in_warranty}, {technician.id})
    returning id
    """))
  Created(claims.with_id(edit tx, id).view())
}

// A meter whose fault was rejected may go back into service, and fail again.
fn check_follows(earlier: Claim, failure: Failure) {
  if earlier.facts.verdict != :rejected {
    id = earlier.details.id.value
    fail error.conflict("Claim {id} is for that meter.", code: "already_claimed")
  }

  shipped_on = earlier.details.shipped_on else panic("only a shipped meter has a verdict")
  fields.check_day("failed_on", failure.failed_on, shipped_on, "the meter was last shipped")
}

data RightDate is Json { failed_on: Date }

// For a claim that expired because its date was mistyped.
fn correct_date(technician: Technician, edit tx: Tx, id: Int, right: RightDate) -> ClaimView {
  claim before access.claims_to_redate(_) {
    any claims.with_id(_, wanted) returned stored {
      wanted == id and stored.facts.status() == :expired
    }
  }

  found = claims.with_id(edit tx, id)
  if found.facts.status() != :expired {
    fail error.conflict("Only an expired claim's date can be corrected.", code: "not_expired")
  }

  meter = meters.with_serial(edit tx, found.details.serial)
  check_could_have_failed(edit tx, found, meter, right.failed_on)
  if right.failed_on == found.details.failed_on { return found.view() }

  is_in_warranty = warranty.is_in_warranty(right.failed_on, meter.covered_through)
  tx.must_change("""
    update {access.claims_to_redate(technician)}
    set failed_on = {right.failed_on}, is_in_warranty = {is_in_warranty},
      times_redated = times_redated + 1
    where id = {id}
    """)
  tx.execute("""
    insert into {access.date_corrections_for(technician)} (claim_id, failed_on, corrected_by)
    values ({id}, {found.details.failed_on}, {technician.id})
    """)
  claims.with_id(edit tx, id).view()
}

// The meter was in service from its arrival or its last trip to the factory, until this trip. It
// may have later claims too, if this one was rejected at first.
fn check_could_have_failed(edit tx: Tx, found: Claim, meter: Meter, day: Date) {
  fields.check_day("failed_on", day, meter.received_on, "the meter was received")

  earlier_trips = tx.all<Date>("""
    select shipped_on from {access.claims()} join {access.boxes()} on box.id = claim.box_id
    where serial = {meter.serial} and claim.id < {found.details.id}
    """)
  for shipped_on in earlier_trips {
    fields.check_day("failed_on", day, shipped_on, "the meter was shipped for an earlier claim")
  }

  if day > (found.details.shipped_on else panic("only a shipped meter has a verdict")) {
    fail fields.bad_date("failed_on", "can't be after the meter was shipped")
  }
}

// For a failure that was logged by mistake.
fn withdraw(technician: Technician, edit tx: Tx, id: Int) {
  if claims.with_id(edit tx, id).facts.is_shipped {
    fail error.conflict("That meter has gone to the factory.", code: "already_shipped")
  }

  tx.must_change("delete from {access.claims_for(technician)} where id = {id}")
}
