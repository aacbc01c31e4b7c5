// A receipt records a whole credit note or delivery at once. Its lines are the remedies and labor
// payments that point to it, which settlements.stet checks and saves as it does single ones.
import error
import format { Flat }
import json { Json }
import sql { Row }
import time { Date }
import server/db { Page, Tx }
import server/http { Created, SignedIn }
import server/row
import server/row_ids { Id }
import server/verbs { Verbs }
import ./access { Receipts, Stores }
import ./batches
import ./claims { Standing }
import ./fields { Code, Name, Paging, Remark }
import ./meters
import ./settlements { Settlement }
import ./warranty { Money, Price }

// Three full lists of the longest serial numbers take 3.7 MB.
const three_lists = http.Options { max_body: 5_000_000, accepts_null_as_empty: true }

// A long write has to run alone on a busy server. Others are only paused for a fifth of the time,
// so its turn may not come until a minute after the last one's.
const long_work = http.Options { cpu: 2s, time_limit: 2m }

pub fn add_routes(edit router: http.Router<Text>) {
  router.read("GET /receipts", list_receipts)
  router.with(long_work, group => {
    group.with(three_lists, inner => inner.change("POST /receipts", record_receipt))
    group.query("GET /receipts/:id", show_receipt)
    group.change("POST /receipts/:id/void", void_receipt)
  })
}

// ## Reading

data Receipt is Json, Row {
  id: Id<Receipts>,
  reference: Text,
  received_on: Date,
  amount: Money,
  recorded_by: Int,
  voided_by: Int?,
  voided_at: Moment?,
  void_reason: Text?,
}

type Kind = credit | replacement | labor
Kind is Json
Kind is Row

data Line is Json, Row {
  claim_id: Int,
  failed: Text,
  kind: Kind,
  amount: Price,
  serial: Text?,  // the new meter's, if it's a replacement
  batch: Text?,
}

// What a receipt has recorded, with each replacement as it was last corrected. Once it's void,
// that's all gone, and these are the lines that it then had. Each row is found by its key and not
// by a join, for which Postgres may read a whole table for each line.
fn lines_of(edit tx: Tx, id: Int) -> List<Line> {
  tx.all<Line>("""
    select line.*, (select serial from {access.claims()} where id = line.claim_id) as failed,
      case kind
        when 'credit' then (
          select price from {access.line_prices()}
          where line_price.claim_id = line.claim_id and line_price.receipt_id = {id})
        when 'labor' then (
          select cost from {access.line_labors()}
          where line_labor.claim_id = line.claim_id and line_labor.receipt_id = {id})
        else 0
      end as amount
    from (
      select claim_id, remedy as kind, replacement_serial as serial, (
        select code from {access.batches()} where id = (
          select batch_id from {access.meters()} where serial = settlement.replacement_serial)) as batch
      from {access.settlements()}
      where receipt_id = {id}
      union all
      select claim_id, 'labor', null, null from {access.labor_payments()} where receipt_id = {id}
      union all
      select claim_id, kind, serial, batch from {access.voided_lines()} where receipt_id = {id}
    ) as line
    order by claim_id, kind = 'labor'
    """)
}

data ReceiptView is Json { receipt: Flat<Receipt>, lines: List<Line> }

// A receipt is never deleted, and nor are its lines' claims.
ReceiptView is row_ids.Searchable { skip lines }

// Fails with 404 if there's no such receipt.
fn with_lines(edit tx: Tx, id: Int) -> ReceiptView {
  receipt = error.found(tx.find<Receipt>(access.receipts(), id))
  ReceiptView { receipt: Flat(receipt), lines: lines_of(edit tx, id) }
}

fn show_receipt(_: SignedIn<Text>, edit tx: Tx, id: Int) -> ReceiptView { with_lines(edit tx, id) }

data Filter is http.Query { reference: Name? = none }

fn list_receipts(_: SignedIn<Text>, filter: Filter, paging: Paging) -> Page<Receipt> {
  var rows = access.receipts()
  if filter.reference is some(reference) { rows = rows.where("reference = {reference}") }
  db.page<Receipt>(rows, "id", paging.page())
}

// ## Recording

type Listed = List<Code> where it.size <= fields.max_listed, "can't list over 10,000 meters"

data Replacement is Json { failed: Code, serial: Code, batch: Code }

type Replacements = List<Replacement>
  where it.size <= fields.max_listed, "can't list over 10,000 meters"

data NewReceipt is Json {
  reference: Name,
  received_on: Date,
  amount: Money,
  credits: Listed = [],
  labor: Listed = [],
  replacements: Replacements = [],
}

fn NewReceipt.line_count(self) -> Int { @credits.size + @labor.size + @replacements.size }
fn NewReceipt.replaced(self) -> List<Code> { @replacements.map(line => copy line.failed) }
fn NewReceipt.new_serials(self) -> List<Code> { @replacements.map(line => copy line.serial) }

// Nothing is saved until every line has been checked, so each goes by the records as they were.
fn record_receipt(stores: Stores, edit tx: Tx, new: NewReceipt) -> Created<ReceiptView> {
  check_form(new)
  check_reference_free(edit tx, new.reference)

  day = new.received_on
  failed = read_failed(edit tx, new.credits + new.labor + new.replaced())
  credits = failed.check_credits(new.credits, new.reference, day)
  paid = failed.check_labor(new.labor, day)
  made_in = batches.all_named(edit tx, new.replacements.map(line => copy line.batch))
  var delivery = meters.start_delivery(edit tx, new.new_serials(), made_in)
  replacements = failed.check_replacements(new.replacements, edit delivery, day)
  check_amount(new.amount, credits, paid)

  id = row.required(tx.execute_one<Int>("""
    insert into {access.receipts_for(stores)} (reference, received_on, amount, line_count, recorded_by)
    values ({new.reference}, {day}, {new.amount}, {new.line_count()}, {stores.id}) returning id
    """))
  delivery.save(edit tx, access.meters_to_replace(stores))
  settlements.settle(stores, edit tx, credits, day, receipt_id: id)
  settlements.settle(stores, edit tx, replacements, day, receipt_id: id)
  settlements.pay_labor(stores, edit tx, paid, new.reference, day, receipt_id: id)
  keep_amounts(stores, edit tx, id, credits, paid)
  Created(with_lines(edit tx, id))
}

data LinePrice is Row { receipt_id: Int, claim_id: Int, price: Price }
data LineLabor is Row { receipt_id: Int, claim_id: Int, cost: Price }

// Records what each line comes to, since a price or a labor cost may be corrected later.
fn keep_amounts(
  stores: Stores,
  edit tx: Tx,
  receipt_id: Int,
  credits: [Settlement],
  paid: [Standing],
) {
  prices = credits.map(each => LinePrice {
    receipt_id,
    claim_id: each.found.id,
    price: each.found.unit_price,
  })

  labors = paid.map(found => LineLabor { receipt_id, claim_id: found.id, cost: found.labor_cost })
  _ = tx.insert_all(access.line_prices_for(stores), prices)
  _ = tx.insert_all(access.line_labors_for(stores), labors)
}

// What can be refused without looking at any record.
fn check_form(new: NewReceipt) {
  if new.line_count() == 0 {
    fail error.bad_request("A receipt needs a line.", code: "no_lines")
  }

  // Each line has an earliest day of its own, which is checked with that line.
  if new.received_on > fields.today() {
    fail fields.bad_date("received_on", "can't be before its meters were shipped, or after today")
  }

  // No meter is named twice for a remedy, whether that's the same one or not.
  fields.check_distinct(new.credits + new.replaced())
  fields.check_distinct(new.labor)
  fields.check_distinct(new.new_serials())
}

fn check_reference_free(edit tx: Tx, reference: Str) {
  taken = tx.one<Int>(
    "select id from {access.receipts()} where reference = {reference} and voided_at is null"
  )
  if taken is some(id) {
    fail error.conflict("Receipt {id} has that reference.", code: "reference_taken")
  }
}

// The meters that a receipt names as failed. Each has one confirmed claim at most.
data FailedMeters {
  confirmed: List<Standing>,
  positions: Map<Text, Int>,  // in `confirmed`, by serial number
  unconfirmed: List<Text>,    // those that are registered, and have no such claim
}

fn read_failed(edit tx: Tx, serials: [Code]) -> FailedMeters {
  confirmed = claims.standings(edit tx, "serial = any({serials}) and verdict = 'confirmed'")
  var positions = Map<Text, Int>()
  for at, found in confirmed { positions[found.serial] = at }
  unconfirmed = meters.known_among(edit tx, serials.filter(serial => not positions.has(serial)))
  FailedMeters { confirmed, positions, unconfirmed }
}

// The claim that a line's serial number stands for. If there's none, or `check` refuses it, the
// failure names that serial number.
inline fn FailedMeters.claim_for(
  self,
  serial: Code,
  check: fn(Standing) fails error.Error,
) -> Standing {
  at = @positions.get(serial) else {
    why = if @unconfirmed.has(serial) { settlements.not_confirmed() } else { meters.unknown() }
    fail fields.about(serial, why)
  }

  check(@confirmed[at]) catch error.Error(refusal) { fail fields.about(serial, refusal) }
  @confirmed[at]
}

// It's one of the claims that were read, and the day has been checked against its box's.
spec fn was_checked(failed: FailedMeters, found: Standing, received_on: Date) -> Bool {
  failed.confirmed.has(found) and any fields.check_day(_, day, earliest, _) returned _ {
    day == received_on and found.shipped_on == earliest
  }
}

fn FailedMeters.check_credits(
  self,
  serials: [Code],
  reference: Str,
  day: Date,
) -> List<Settlement> {
  claim if succeeds {
    every each in result { each.found.facts.status() == :owed }
  }

  claim if succeeds {
    every each in result { was_checked(self, each.found, day) }
  }

  var credits = List<Settlement>()
  for serial in serials {
    found = @claim_for(serial, each => settlements.check_remedy(each, day))
    credits.push(settlements.credit_for(found, reference))
  }

  credits
}

fn FailedMeters.check_labor(self, serials: [Code], day: Date) -> List<Standing> {
  claim if succeeds {
    every found in result { found.facts.is_labor_owed() }
  }

  claim if succeeds {
    every found in result { was_checked(self, found, day) }
  }

  var paid = List<Standing>()
  for serial in serials {
    paid.push(@claim_for(serial, each => settlements.check_labor(each, day)))
  }

  paid
}

fn FailedMeters.check_replacements(
  self,
  lines: [Replacement],
  edit delivery: meters.Delivery,
  day: Date,
) -> List<Settlement> {
  claim if succeeds {
    every each in result { each.found.facts.status() == :owed }
  }

  claim if succeeds {
    every each in result { was_checked(self, each.found, day) }
  }

  var replacements = List<Settlement>()
  for line in lines {
    invariant every each in replacements { was_checked(self, each.found, day) }

    found = @claim_for(line.failed, each => {
      settlements.check_remedy(each, day)
      delivery.add([line.serial], line.batch, each.purchase_id, day, _ => replacement_taken())
    })

    replacements.push(settlements.replacement_for(found, line.serial))
  }

  replacements
}

// A line's refusal names its failed meter, and not the new one.
fn replacement_taken() -> error.Error {
  error.conflict("Its replacement is already registered.", code: "serial_taken")
}

fn check_amount(amount: Money, credits: [Settlement], paid: [Standing]) {
  claim succeeds
    == (amount.units
      == credits.sum(each => each.found.unit_price.units)
        + paid.sum(found => found.labor_cost.units))

  var sum = Money(0)
  for each in credits { sum += each.found.unit_price }
  for found in paid { sum += found.labor_cost }
  if amount != sum {
    fail error.conflict("The credits and labor come to {sum}.", code: "wrong_amount")
  }
}

// ## Voiding

data Voiding is Json { reason: Remark }

// This leaves each batch's faulty mark alone. Only a size can judge it afresh.
fn void_receipt(stores: Stores, edit tx: Tx, id: Int, voiding: Voiding) -> ReceiptView {
  before = with_lines(edit tx, id)
  if before.receipt.value.voided_at is not none { return before }

  // This comes first, so that a second void at the same moment is run again. It would otherwise be
  // refused for keeping the same lines.
  settlements.reverse(stores, edit tx, id)
  meters.remove_replacements(stores, edit tx, before.lines.filter_map(line => copy line.serial))
  keep_void_lines(stores, edit tx, id, before.lines)

  voided = row.required(tx.execute_one<Receipt>("""
    update {access.receipts_for(stores)}
    set voided_by = {stores.id}, voided_at = now(), void_reason = {voiding.reason}
    where id = {id} returning *
    """))
  ReceiptView { receipt: Flat(voided), lines: before.lines }
}

fn keep_void_lines(stores: Stores, edit tx: Tx, receipt_id: Int, lines: [Line]) {
  tx.execute("""
    insert into {access.voided_lines_for(stores)} (receipt_id, claim_id, kind, serial, batch)
    select {receipt_id}, claim_id, kind, serial, batch from unnest(
      {lines.map(line => line.claim_id)}::bigint[],
      {lines.map(line => line.kind)}::text[],
      {lines.map(line => copy line.serial)}::text[],
      {lines.map(line => copy line.batch)}::text[]
    ) as line (claim_id, kind, serial, batch)
    """)
}
