// A receipt records a whole credit note or delivery at once. Its lines are the remedies and labor
// payments that point to it, which settlements.stet checks and saves as it does single ones.
import error
import format { Flat }
import json { Json }
import sql { Row }
import time { Date }
import server/db { Tx }
import server/http { Created, SignedIn }
import server/row
import server/row_ids { Id }
import server/verbs { Verbs }
import ./access { Receipts, Stores }
import ./claims { Standing }
import ./fields { Code, Name }
import ./meters
import ./settlements
import ./warranty { Money, Price }

// Three full lists of the longest serial numbers take 3.7 MB.
const three_lists = http.Options { max_body: 5_000_000, cpu: 2s, accepts_null_as_empty: true }
const long_replies = http.Options { cpu: 2s }

pub fn add_routes(edit router: http.Router<Text>) {
  router.with(three_lists, group => group.change("POST /receipts", record_receipt))
  router.with(long_replies, group => group.query("GET /receipts/:id", show_receipt))
}

// ## Reading

data Receipt is Json, Row {
  id: Id<Receipts>,
  reference: Text,
  received_on: Date,
  amount: Money,
  recorded_by: Int,
}

type Kind = credit | labor
Kind is Json
Kind is Row

data Line is Json, Row { claim_id: Int, failed: Text, kind: Kind, amount: Price }

data ReceiptView is Json { receipt: Flat<Receipt>, lines: List<Line> }

// A receipt is never deleted, and nor are its lines' claims.
ReceiptView is row_ids.Searchable { skip lines }

// Fails with 404 if there's no such receipt.
fn with_lines(edit tx: Tx, id: Int) -> ReceiptView {
  receipt = error.found(tx.find<Receipt>(access.receipts(), id))
  lines = tx.all<Line>("""
    select line.*, found.serial as failed,
      case kind when 'credit' then unit_price else labor_cost end as amount
    from (
      select claim_id, remedy as kind from {access.settlements()} where receipt_id = {id}
      union all
      select claim_id, 'labor' from {access.labor_payments()} where receipt_id = {id}) as line
    join {claims.all()} as found on found.id = line.claim_id
    order by claim_id, kind = 'labor'
    """)
  ReceiptView { receipt: Flat(receipt), lines }
}

fn show_receipt(_: SignedIn<Text>, edit tx: Tx, id: Int) -> ReceiptView { with_lines(edit tx, id) }

// ## Recording

type Listed = List<Code> where it.size <= fields.max_listed, "can't list over 10,000 meters"

data NewReceipt is Json {
  reference: Name,
  received_on: Date,
  amount: Money,
  credits: Listed = [],
  labor: Listed = [],
}

fn NewReceipt.line_count(self) -> Int { @credits.size + @labor.size }

// Nothing is saved until every line has been checked, so each goes by the records as they were.
fn record_receipt(stores: Stores, edit tx: Tx, new: NewReceipt) -> Created<ReceiptView> {
  check_form(new)
  check_reference_free(edit tx, new.reference)

  (day, named) = (new.received_on, new.credits + new.labor)
  failed = FailedMeters {
    known: meters.known_among(edit tx, named),
    confirmed: claims.standings(edit tx, "serial = any({named}) and verdict = 'confirmed'"),
  }

  credited = failed.claims_for(new.credits, found => settlements.check_remedy(found, day))
  paid = failed.claims_for(new.labor, found => settlements.check_labor(found, day))
  check_amount(new.amount, credited, paid)

  id = row.required(tx.execute_one<Int>("""
    insert into {access.receipts_for(stores)} (reference, received_on, amount, line_count, recorded_by)
    values ({new.reference}, {day}, {new.amount}, {new.line_count()}, {stores.id}) returning id
    """))
  credits = credited.map(found => settlements.credit_for(found, new.reference))
  settlements.settle(stores, edit tx, credits, day, receipt_id: id)
  settlements.pay_labor(stores, edit tx, paid, new.reference, day, receipt_id: id)
  Created(with_lines(edit tx, id))
}

// What can be refused without looking at any record.
fn check_form(new: NewReceipt) {
  if new.line_count() == 0 {
    fail error.bad_request("A receipt needs a line.", code: "no_lines")
  }

  // Each line has an earliest day of its own, so this only refuses a day after today.
  fields.check_day("received_on", new.received_on, new.received_on, "its meters were shipped")
  fields.check_distinct(new.credits)
  fields.check_distinct(new.labor)
}

fn check_reference_free(edit tx: Tx, reference: Str) {
  taken = tx.one<Int>("select id from {access.receipts()} where reference = {reference}")
  if taken is some(id) {
    fail error.conflict("Receipt {id} has that reference.", code: "reference_taken")
  }
}

// Which of a receipt's serial numbers are meters', and their claims that are confirmed.
data FailedMeters { known: Set<Text>, confirmed: List<Standing> }

// The claim that each serial number stands for. Fails at the first that has none, or whose claim
// `check` refuses, and names that serial number.
fn FailedMeters.claims_for(
  self,
  serials: [Code],
  check: fn(Standing) fails error.Error,
) -> List<Standing> {
  by_serial = Map.of(@confirmed, found => (copy found.serial, found))
  var checked = List<Standing>()
  for serial in serials {
    if not @known.has(serial) { fail fields.about(serial, meters.unknown()) }
    found = by_serial.get(serial) else fail fields.about(serial, settlements.not_confirmed())
    check(found) catch error.Error(refusal) { fail fields.about(serial, refusal) }
    checked.push(found)
  }

  checked
}

fn check_amount(amount: Money, credited: [Standing], paid: [Standing]) {
  sum = credited.sum(found => Money(found.unit_price)) + paid.sum(found => Money(found.labor_cost))
  if amount != sum {
    fail error.conflict("The credits and labor come to {sum}.", code: "wrong_amount")
  }
}
