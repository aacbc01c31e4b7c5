// Compares the server with a plain model. That's written from the words of SPEC.md and NOTES.md,
// and calls none of the server's rules. It keeps each claim's status as a word, and changes it as
// things happen.
import json { Json }
import keys
import random
import time { Date }
import server/scenarios { Reply }
import ./helpers { ReceiptBody, Swap, Team, admin }
import ./warranty { Money }

with scenarios, Keys, keys.KeyChecks = helpers.test_keys()

// Each batch has a contract of its own, and no two have a term in common.
table Batch | years: Int | threshold_percent: Int | first_labor: Money {
  a         | 2          | 40                     | 6.25
  b         | 3          | 25                     | 9.10
  c         | 1          | 20                     | 0
}

fn Batch.code(self) -> Text { @name.upper_ascii() }

const prices: List<Money> = [40, 55.5, 0.99]
const today = Date { year: 2027, month: 3, day: 1 }

data Meter {
  batch: Batch,
  received_on: Date,
  purchase_id: Int,
  covered_through: Date,
  price: Money,
}

data Correction is Json { serial: Text, batch: Text }
data DateCorrection is Json { failed_on: Date }

data Claim {
  id: Int,
  serial: Text,
  meter: Meter,
  failed_on: Date,
  date_corrections: List<DateCorrection> = [],
  status: Text = "logged",
  box: Text? = none,
  is_confirmed: Bool = false,
  is_revived: Bool = false,
  is_labor_owed: Bool = false,
  labor_cost: Money,
  has_labor: Bool = false,
  replacement: Text? = none,
  corrections: List<Correction> = [],
  remedy_receipt: Int? = none,
  labor_receipt: Int? = none,
  worth_on_receipt: Money? = none,
  labor_on_receipt: Money? = none,
}

data Line is Json {
  claim_id: Int,
  failed: Text,
  kind: Text,
  amount: Money,
  serial: Text? = none,
  batch: Text? = none,
}

data Receipt is Json {
  id: Int,
  reference: Text,
  amount: Money,
  lines: List<Line>,
  void_reason: Text? = none,
}

data Model {
  team: Team,
  rng: random.Rng,
  sizes: List<Int>,
  labor_costs: List<Money> = Batch.all.map(batch => batch.first_labor),
  faulty: List<Batch> = [],
  meters: Map<Text, Meter> = Map(),
  claims: List<Claim> = [],
  boxes: Map<Text, Date> = Map(),  // the day that each was shipped
  receipts: List<Receipt> = [],
  taken_off: Map<Int, Owed> = Map(),  // how far each receipt lowered the server's own figures
  names_made: Int = 0,
  reached: Set<Text> = Set(),
}

// ## What the model knows

fn Model.registered(self, batch: Batch) -> Int { @meters.count((_, meter) => meter.batch == batch) }

fn Model.faults(self, batch: Batch) -> Int {
  confirmed = @claims.filter(each => each.is_confirmed and each.meter.batch == batch)
  Set.of(confirmed.map(each => copy each.serial)).size
}

fn Model.has_live_claim(self, serial: Str) -> Bool {
  @claims.any(each => each.serial == serial and each.status != "rejected")
}

fn Model.shipped_on(self, entry: Claim) -> Date? { copy @boxes.get(try entry.box) }

fn Model.is_past_threshold(self, batch: Batch) -> Bool {
  @faults(batch) * 100 > @sizes[Int(batch)] * batch.threshold_percent
}

fn Model.add_claim(edit self, id: Int, serial: Str, failed_on: Date) {
  meter = copy @meters.get(serial) else panic("a known meter")
  @claims.push(Claim { id, serial, meter, failed_on, labor_cost: @labor_costs[Int(meter.batch)] })
}

fn Model.mark_faulty_batches(edit self) {
  for batch in Batch.all {
    if @is_past_threshold(batch) { _ = @faulty.push_unique(batch) }
  }
}

// Each confirmed fault in a faulty batch earns labor, and none stays expired.
fn Model.reopen_claims(edit self) {
  for edit entry in @claims {
    if not entry.is_confirmed or not @faulty.has(entry.meter.batch) { continue }
    if entry.status == "superseded" {
      @reached.add("superseded in a faulty batch")
      continue
    }

    entry.is_labor_owed = entry.labor_cost > 0 and not entry.has_labor
    if entry.status == "expired" {
      entry.status = "owed"
      entry.is_revived = true
    }
  }
}

// The request has to be refused for one of the reasons that are true, or done if none is.
fn Model.was_done(edit self, action: Action, reply: Reply, reasons: [(Bool, Str)]) -> Bool {
  codes: List<Text> = reasons.filter(reason => reason.0).map(reason => "{reason.1}")
  if codes.is_empty() {
    expect reply.status() is 200 | 201 | 204
    @reached.add("{action}")
    return true
  }

  code: Text = if reply.status() == 404 { "missing" } else { reply.text_at("code") }
  expect codes.has(code)
  if code != "missing" {
    expect reply.status()
      == if code is "bad_date" | "no_lines" | "listed_twice" { 400 } else { 409 }
  }

  if codes.size == 1 { @reached.add("{action} {code}") }
  false
}

// ## Choices

fn days_after(day: Date, days: Int) -> Date { day.plus_days(days) else panic("a recent day") }
fn is_bad_date(day: Date, earliest: Date) -> Bool { day < earliest or day > today }

// Mostly a day soon after `earliest`, and sometimes one at either limit or just beyond it.
fn Model.pick_day(edit self, earliest: Date) -> Date {
  match @rng.below(16) {
    0 => days_after(earliest, -1)
    1 => days_after(today, 1)
    2 => today
    3..=6 => earliest
    else => days_after(earliest, @rng.below(30))
  }
}

fn Model.pick_batch(edit self) -> Batch { Batch.all[@rng.below(Batch.all.size)] }

// Mostly one that's faulty, if there's one.
fn Model.pick_faulty_batch(edit self) -> Batch {
  if @rng.below(3) != 0 and @rng.choice(@faulty) is some(one) { one } else { @pick_batch() }
}

// Mostly the position of a claim that `fits`, and sometimes that of any.
fn Model.pick_claim(edit self, fits: fn(Claim) -> Bool) -> Int? {
  is_any = @rng.below(3) == 0
  positions = List.filled_by(@claims.size, at => at).filter(at => is_any or fits(@claims[at]))
  @rng.choice(positions)
}

// Mostly a new name, and sometimes one that's `taken`.
fn Model.pick_name(edit self, taken: [Text]) -> Text {
  if @rng.below(12) == 0 and @rng.choice(taken) is some(name) { return name }
  @names_made += 1
  "N{@names_made}"
}

// ## Actions

// Each is chosen in proportion to its weight.
table Action      | weight: F64 {
  buy             | 2.0
  remove_purchase | 1.0
  resize          | 2.0
  log             | 8.0
  withdraw        | 1.0
  ship            | 3.0
  unpack          | 1.0
  judge           | 5.0
  replace         | 3.0
  correct         | 2.0
  credit          | 2.0
  pay_labor       | 2.0
  receive         | 8.0
  void            | 2.0
  reprice         | 4.0
  set_labor       | 3.0
  redate          | 5.0
}

fn Model.act(edit self, action: Action) {
  match action {
    :buy => @buy()
    :remove_purchase => @remove_purchase()
    :resize => @resize()
    :log => @log()
    :withdraw => @withdraw()
    :ship => @ship()
    :unpack => @unpack()
    :judge => @judge()
    :replace | :credit => @settle(action)
    :correct => @correct()
    :pay_labor => @pay_labor()
    :receive => @receive()
    :void => @void()
    :reprice => @reprice()
    :set_labor => @set_labor()
    :redate => @redate()
  }

  @mark_faulty_batches()
  @reopen_claims()
}

fn Model.buy(edit self) {
  batch = @pick_batch()
  day = Date { year: 2023, month: 1 + @rng.below(12), day: 15 }
  price = prices[@rng.below(prices.size)]
  var serials = List<Text>()
  for _ in 0..=@rng.below(3) { _ = serials.push_unique(@pick_name(@meters.keys())) }

  reply = helpers.buy(batch.code(), "{day}", serials.map(serial => serial[..]), price)
  reasons = [
    (serials.any(serial => @meters.has(serial)), "serial_taken"),
    (@registered(batch) + serials.size > @sizes[Int(batch)], "batch_full"),
  ]
  if not @was_done(:buy, reply, reasons) { return }

  covered_through = Date { ..day, year: day.year + batch.years }
  meter = Meter { batch, received_on: day, purchase_id: reply.int_at("id"), covered_through, price }
  for serial in serials { @meters[serial] = meter }
}

fn Model.remove_purchase(edit self) {
  id = (@rng.choice(@meters.values()) else return).purchase_id
  reasons = [(@claims.any(each => each.meter.purchase_id == id), "in_use")]
  if @was_done(:remove_purchase, admin().delete("/purchases/{id}"), reasons) {
    @meters.retain((_, meter) => meter.purchase_id != id)
  }
}

// Mostly for a purchase that has been on a receipt, if there's one.
fn Model.reprice(edit self) {
  at = @pick_claim(each => each.worth_on_receipt is not none) else return
  id = @claims[at].meter.purchase_id
  price = if @rng.below(8) == 0 { 0 } else { prices[@rng.below(prices.size)] }
  _ = @was_done(:reprice, helpers.set_price(id, price), [])

  for _, edit meter in @meters {
    if meter.purchase_id == id { meter.price = price }
  }

  for edit entry in @claims {
    if entry.meter.purchase_id == id { entry.meter.price = price }
  }
}

fn Model.set_labor(edit self) {
  batch = @pick_faulty_batch()
  cost = [Money(0), 6.25, 9.10, 625][@rng.below(4)]
  _ = @was_done(:set_labor, helpers.set_labor(Int(batch) + 1, cost), [])

  before = replace(edit @labor_costs[Int(batch)], cost)
  for edit entry in @claims {
    if entry.meter.batch == batch { entry.labor_cost = cost }
  }

  its_claims = @claims.filter(each => each.meter.batch == batch)
  if cost != before and its_claims.any(each => each.has_labor) {
    @reached.add("changed labor that was paid")
  }

  if cost == 0 and its_claims.any(each => each.is_labor_owed) { @reached.add("ended labor") }
  if cost > 0 and before == 0 and @faulty.has(batch) { @reached.add("began labor") }
}

fn Model.resize(edit self) {
  batch = @pick_faulty_batch()
  size = max(1, @registered(batch) + [-1, 0, 3, 10, 40][@rng.below(5)])
  reply = helpers.set_size(batch.code(), size)
  if not @was_done(:resize, reply, [(size < @registered(batch), "too_small")]) { return }

  @sizes[Int(batch)] = size
  if @faulty.has(batch) and not @is_past_threshold(batch) { @reconsider(batch) }
}

// A batch is no longer faulty, unless something was received because it was.
fn Model.reconsider(edit self, batch: Batch) {
  its_claims = @claims.filter(each => each.meter.batch == batch)
  settled = its_claims.filter(each => each.status is "replaced" | "credited")
  has_labor = its_claims.any(each => each.has_labor)
  has_revived_remedy = settled.any(each => each.is_revived)
  if has_labor and not has_revived_remedy { @reached.add("kept faulty by labor") }
  if has_revived_remedy and not has_labor { @reached.add("kept faulty by a remedy") }
  if has_labor or has_revived_remedy { return }

  @reached.add(if settled.is_empty() { "made sound" } else { "made sound despite a remedy" })
  @faulty.retain(each => each != batch)
  for edit entry in @claims {
    if entry.meter.batch != batch { continue }
    if entry.is_revived { entry.status = "expired" }
    entry.is_revived = false
    entry.is_labor_owed = false
  }
}

// Often for a meter that was rejected, so that some have several claims.
fn Model.log(edit self) {
  rejected = @claims.filter(each => not @has_live_claim(each.serial)).map(each => copy each.serial)
  is_again = @rng.below(3) == 0 and not rejected.is_empty()
  serial = @rng.choice(if is_again { rejected } else { @meters.keys() }) else return
  meter = copy @meters.get(serial) else panic("a known meter")
  trips = @claims.filter(each => each.serial == serial).filter_map(each => @shipped_on(each))
  earliest = trips.max() else meter.received_on
  failed_on = if is_again and @rng.below(3) != 0 {
    @pick_day(max(earliest, meter.covered_through))
  } else if @rng.below(2) == 0 {
    @pick_day(earliest)
  } else {
    days_after(meter.covered_through, @rng.below(2))
  }

  reply = @team.log(serial, "{failed_on}")
  reasons = [
    (@has_live_claim(serial), "already_claimed"),
    (is_bad_date(failed_on, earliest), "bad_date"),
  ]
  if @was_done(:log, reply, reasons) { @add_claim(reply.int_at("id"), serial, failed_on) }
}

// Sends a day at one of the limits, at the end of the warranty, or the one that it has. Or it sends
// the day before or after that. It's mostly for a meter that was once rejected, if one has expired.
fn Model.redate(edit self) {
  returned = @claims.filter(each => each.status == "rejected").map(each => copy each.serial)
  is_again = @claims.any(each => each.status == "expired" and returned.has(each.serial))
  at = @pick_claim(each => each.status == "expired" and is_again == returned.has(each.serial))
    else return
  entry = copy @claims[at]
  trips = @claims[..at].filter(each => each.serial == entry.serial)
  last_trip = trips.filter_map(each => @shipped_on(each)).max()
  (received_on, shipped_on) = (entry.meter.received_on, @shipped_on(entry) else today)
  days = [last_trip else received_on, shipped_on, entry.meter.covered_through, entry.failed_on]
  near = if last_trip is not none and @rng.below(2) == 0 { days[0] } else { days[@rng.below(4)] }
  day = days_after(near, @rng.below(3) - 1)

  is_expired = entry.status == "expired"
  is_before_trip = last_trip is some(trip) and day < trip
  reasons = [
    (not is_expired, "not_expired"),
    (is_expired and (day < received_on or is_before_trip or day > shipped_on), "bad_date"),
  ]
  if is_expired and is_before_trip { @reached.add("dated before an earlier trip") }
  if not @was_done(:redate, @team.redate(entry.id, "{day}"), reasons) { return }
  if day == entry.failed_on {
    @reached.add("kept its date")
    return
  }

  @claims[at].date_corrections.push(DateCorrection { failed_on: entry.failed_on })
  @claims[at].failed_on = day
  if day <= entry.meter.covered_through { @claims[at].status = "owed" }
  @reached.add("{@claims[at].status} at a new date")
}

fn Model.withdraw(edit self) {
  at = @pick_claim(each => each.status == "logged") else return
  reply = @team.technician.delete("/claims/{@claims[at].id}")
  if @was_done(:withdraw, reply, [(@claims[at].status != "logged", "already_shipped")]) {
    _ = @claims.remove(at)
  }
}

fn Model.ship(edit self) {
  waiting = @claims.filter(each => each.status == "logged")
  var serials = @rng.sample(waiting.map(each => copy each.serial), min(waiting.size, 4))
  if @rng.below(8) == 0 and @rng.choice(@meters.keys()) is some(serial) {
    _ = serials.push_unique(serial)
  }

  packed = waiting.filter(each => serials.has(each.serial))
  earliest = packed.map(each => each.failed_on).max() else return
  (label, day) = (@pick_name(@boxes.keys()), @pick_day(earliest))
  reply = @team.ship(label, serials.map(serial => serial[..]), "{day}")
  reasons = [
    (packed.size < serials.size, "not_waiting"),
    (is_bad_date(day, earliest), "bad_date"),
    (@boxes.has(label), "label_taken"),
  ]
  if not @was_done(:ship, reply, reasons) { return }

  @boxes[label] = day
  for edit entry in @claims {
    if packed.any(each => each.id == entry.id) {
      entry.status = "at_factory"
      entry.box = label
    }
  }
}

fn Model.unpack(edit self) {
  at = @pick_claim(each => each.status == "at_factory") else return
  label = copy @claims[at].box else return
  reasons = [(@claims.any(each => each.box == label and each.status != "at_factory"), "in_use")]
  if not @was_done(:unpack, @team.stores.delete("/boxes/{label}"), reasons) { return }

  _ = @boxes.swap_remove(label)
  for edit entry in @claims {
    if entry.box == label {
      entry.status = "logged"
      entry.box = none
    }
  }
}

data Answer is Json { serial: Text, verdict: Text }

// Sends a verdict for one claim, and for some of the others in its box.
fn Model.judge(edit self) {
  at = @pick_claim(each => each.status is "at_factory" | "rejected") else return
  label = copy @claims[at].box else "NOWHERE"
  var answers = List<Answer>(), after = copy @claims, outcomes = List<Text>()
  var reasons: List<(Bool, Str)> = [(not @boxes.has(label), "missing")]
  for n, entry in @claims {
    if n != at and (entry.box != label or @rng.below(2) == 0) { continue }
    is_confirmed = @rng.below(4) != 0
    answers.push(Answer {
      serial: entry.serial,
      verdict: if is_confirmed { "confirmed" } else { "rejected" },
    })

    if not is_confirmed {
      reasons.push((entry.is_confirmed, "verdict_final"))
      after[n].status = "rejected"
    } else if entry.status == "superseded" {
      outcomes.push("confirmed a superseded claim")
    } else if not entry.is_confirmed {
      is_late = entry.failed_on > entry.meter.covered_through
      expired = @claims.find_where(each => each.serial == entry.serial and each.status == "expired")
      if not is_late and expired is some(later) {
        after[later].status = "superseded"
        outcomes.push("superseded")
      } else if entry.status == "rejected" {
        reasons.push((@has_live_claim(entry.serial), "already_claimed"))
      }

      after[n].is_confirmed = true
      after[n].status = if is_late { "expired" } else { "owed" }
    }
  }

  body = json.object().put("verdicts", answers).finish()
  if @was_done(:judge, @team.factory.post("/boxes/{label}/verdicts", body), reasons) {
    @claims = after
    @reached.extend(outcomes)
  }
}

fn Model.settle(edit self, action: Action) {
  at = @pick_claim(each => each.status is "owed" | "expired" | "superseded") else return
  entry = copy @claims[at]
  earliest = @shipped_on(entry) else entry.failed_on
  (day, serial, batch) = (@pick_day(earliest), @pick_name(@meters.keys()), @pick_batch())
  is_credit = action == :credit
  reply = if is_credit {
    @team.credit(entry.id, "{day}")
  } else {
    @team.replace(entry.id, serial, batch.code(), "{day}")
  }

  reasons = [
    (not entry.is_confirmed, "not_confirmed"),
    (entry.status == "expired", "expired"),
    (entry.status == "superseded", "superseded"),
    (entry.status is "replaced" | "credited", "already_settled"),
    (is_bad_date(day, earliest), "bad_date"),
    (not is_credit and @meters.has(serial), "serial_taken"),
    (not is_credit and @registered(batch) == @sizes[Int(batch)], "batch_full"),
  ]
  if not @was_done(action, reply, reasons) { return }

  @claims[at].status = if is_credit { "credited" } else { "replaced" }
  if not is_credit {
    @meters[serial] = Meter { ..entry.meter, batch, received_on: day }
    @claims[at].replacement = serial
  }
}

// Sends a new serial number, a new batch, both or neither. Some of the serials were once wrong.
fn Model.correct(edit self) {
  at = @pick_claim(each => each.status == "replaced") else return
  entry = copy @claims[at]
  wrong = copy entry.replacement else {
    _ = @was_done(:correct, @team.correct(entry.id, "NEW", "A"), [(true, "not_replaced")])
    return
  }

  meter = copy @meters.get(wrong) else panic("a replacement is a known meter")
  freed = @claims.flat_map(each => each.corrections.map(correction => copy correction.serial))
  serial: Text = match @rng.below(6) {
    0 | 1 => wrong
    2 => @rng.choice(@meters.keys()) else wrong
    3 => @rng.choice(freed) else wrong
    else => @pick_name([])
  }

  batch = @pick_batch()
  is_same = serial == wrong and batch == meter.batch
  is_full = @registered(batch) == @sizes[Int(batch)]
  reasons = [
    (not is_same and @claims.any(each => each.serial == wrong), "in_use"),
    (serial != wrong and @meters.has(serial), "serial_taken"),
    (batch != meter.batch and is_full, "batch_full"),
  ]
  if not @was_done(:correct, @team.correct(entry.id, serial, batch.code()), reasons) { return }
  if is_same { return }

  if serial == wrong { @reached.add("corrected just a batch") }
  if is_full { @reached.add("corrected within a full batch") }
  if serial != wrong and freed.has(serial) { @reached.add("used a freed serial") }
  _ = @meters.swap_remove(wrong)
  @meters[serial] = Meter { ..meter, batch }
  @claims[at].replacement = serial
  @claims[at].corrections.push(Correction { serial: wrong, batch: meter.batch.code() })
  for each in [wrong, serial] { @expect_meter_agrees(each) }

  edit receipt = @receipts.first_where(each => each.id == entry.remedy_receipt) else return
  edit line = receipt.lines.first_where(each => each.serial == wrong) else panic("it has that line")
  line.serial = serial
  line.batch = batch.code()
}

fn Model.pay_labor(edit self) {
  at = @pick_claim(each => each.is_labor_owed) else return
  entry = copy @claims[at]
  earliest = @shipped_on(entry) else entry.failed_on
  day = @pick_day(earliest)
  reasons = [
    (entry.has_labor, "already_paid"),
    (not entry.has_labor and not entry.is_labor_owed, "no_labor"),
    (is_bad_date(day, earliest), "bad_date"),
  ]
  if @was_done(:pay_labor, @team.pay_labor(entry.id, "{day}"), reasons) {
    @claims[at].has_labor = true
  }
}

// ## Receipts

// Mostly up to `most` meters whose claims fit, and sometimes any serial number as well.
fn Model.pick_failed(edit self, most: Int, fits: fn(Claim) -> Bool) -> List<Text> {
  fitting = @claims.filter(each => fits(each)).map(each => copy each.serial)
  var serials = @rng.sample(fitting, min(fitting.size, @rng.below(most + 1)))
  if @rng.below(8) == 0 {
    named = @claims.map(each => copy each.serial)
    serials.push(
      if @rng.below(5) != 0 and @rng.choice(named) is some(one) { one } else { "UNKNOWN" }
    )
  }

  serials
}

fn Model.pick_receipt(edit self) -> ReceiptBody {
  credits = @pick_failed(2, each => each.status == "owed")
  labor = @pick_failed(2, each => each.is_labor_owed)
  var replacements = List<Swap>()
  for failed in @pick_failed(2, each => each.status == "owed" and not credits.has(each.serial)) {
    taken = if @rng.below(4) == 0 { @rng.choice(@meters.keys()) } else { none }
    replacements.push(Swap {
      failed,
      serial: taken else @pick_name([]),
      batch: @pick_batch().code(),
    })
  }

  reference = if @rng.below(4) == 0 and @rng.choice(@receipts) is some(earlier) {
    earlier.reference
  } else {
    @pick_name([])
  }

  day = if @rng.below(6) == 0 { @pick_day(@rng.choice(@boxes.values()) else today) } else { today }
  ReceiptBody { reference, received_on: "{day}", amount: 0, credits, labor, replacements }
}

fn Model.claim_for(self, serial: Str) -> Int? {
  @claims.find_where(
    each => each.serial == serial and each.is_confirmed and each.status != "superseded"
  )
}

fn batch_with(code: Str) -> Batch {
  Batch.from_name(code.lower_ascii()) else panic("a known batch")
}

// The lines that were asked for, in the order that they were sent, with no claims or amounts yet.
fn asked_for(sent: ReceiptBody) -> List<Line> {
  sent.credits.map(failed => Line { claim_id: 0, failed, kind: "credit", amount: 0 })
    + sent.labor.map(failed => Line { claim_id: 0, failed, kind: "labor", amount: 0 })
    + sent.replacements.map(each => Line {
      claim_id: 0,
      failed: each.failed,
      kind: "replacement",
      amount: 0,
      serial: each.serial,
      batch: each.batch,
    })
}

// Each of the reasons that a line may fail for, and whether it's true.
fn Model.line_reasons(self, line: Line, earlier: [Line], day: Date) -> List<(Bool, Str)> {
  from constants

  if not @meters.has(line.failed) { return [(true, "missing")] }
  entry = @claims[@claim_for(line.failed) else return [(true, "not_confirmed")]]
  is_labor = line.kind == "labor"
  is_full = line.batch is some(code)
    and @registered(batch_with(code)) + earlier.count(each => each.batch == code)
      >= @sizes[Int(batch_with(code))]
  [
    (is_labor and entry.has_labor, "already_paid"),
    (is_labor and not entry.has_labor and not entry.is_labor_owed, "no_labor"),
    (not is_labor and entry.status == "expired", "expired"),
    (not is_labor and entry.status is "replaced" | "credited", "already_settled"),
    (@shipped_on(entry) is some(shipped_on) and day < shipped_on, "bad_date"),
    (line.serial is some(serial) and @meters.has(serial), "serial_taken"),
    (is_full, "batch_full"),
  ]
}

fn has_repeat(serials: [Text]) -> Bool { Set.of(serials).size < serials.size }

fn Model.receive(edit self) {
  sent = @pick_receipt()
  day = Date.parse(sent.received_on) else panic("that's a date")
  var lines = asked_for(sent)
  for edit line in lines {
    entry = @claims[@claim_for(line.failed) else continue]
    line.claim_id = entry.id
    if line.kind == "credit" { line.amount = entry.meter.price }
    if line.kind == "labor" { line.amount = entry.labor_cost }
  }

  sum = lines.sum(line => line.amount)
  amount = if @rng.below(10) == 0 { sum + 0.01 } else { sum }
  before = shown_as_owed()
  reply = @team.receive(ReceiptBody { ..sent, amount })

  replaced = sent.replacements.map(each => copy each.failed)
  is_repeated = has_repeat(sent.credits)
    or has_repeat(sent.labor)
    or has_repeat(replaced)
    or has_repeat(lines.filter_map(line => copy line.serial))
    or replaced.any(serial => sent.credits.has(serial))
  is_taken = @receipts.any(each => each.reference == sent.reference and each.void_reason is none)

  // It's refused at the first of these stages where a reason is true.
  var stages: List<List<(Bool, Str)>> = [
    [(lines.is_empty(), "no_lines"), (day > today, "bad_date"), (is_repeated, "listed_twice")],
    [(is_taken, "reference_taken")],
  ]
  for n, line in lines { stages.push(@line_reasons(line, lines[..n], day)) }
  stages.push([(amount != sum, "wrong_amount")])
  at = stages.find_where(reasons => reasons.any(reason => reason.0)) else 0
  if not @was_done(:receive, reply, stages[at]) {
    if 2 <= at < lines.size + 2 { expect reply.text_at("field") == lines[at - 2].failed }
    return
  }

  if @receipts.any(each => each.reference == sent.reference) {
    @reached.add("used a void reference")
  }

  id = reply.int_at("id")
  @taken_off[id] = before.minus(shown_as_owed())
  for line in lines { @apply_line(id, line, day) }
  lines.sort_by(line => (line.claim_id, line.kind == "labor"))
  @receipts.push(Receipt { id, reference: sent.reference, amount, lines })
  expect json.decode<Receipt>(reply.body) == @receipts.last()
}

fn Model.apply_line(edit self, receipt_id: Int, line: Line, day: Date) {
  edit entry = @claims.first_where(each => each.id == line.claim_id) else panic("it has a claim")
  if line.kind == "labor" {
    entry.has_labor = true
    entry.labor_receipt = receipt_id
    entry.labor_on_receipt = line.amount
    return
  }

  entry.status = if line.kind == "credit" { "credited" } else { "replaced" }
  entry.remedy_receipt = receipt_id
  if entry.worth_on_receipt is some(earlier) and earlier != entry.meter.price {
    @reached.add("received again at another price")
  }

  entry.worth_on_receipt = entry.meter.price
  entry.replacement = line.serial
  if (line.serial, line.batch) is (some(serial), some(code)) {
    @meters[serial] = Meter { ..entry.meter, batch: batch_with(code), received_on: day }
  }
}

fn Model.void(edit self) {
  if @receipts.is_empty() { return }
  at = @rng.below(@receipts.size)
  (receipt, reason) = (copy @receipts[at], @pick_name([]))
  stands = receipt.void_reason is none
  if stands and @rng.below(3) == 0 { @log_a_replacement_of(receipt) }

  claimed = receipt.replacements().filter(serial => @claims.any(each => each.serial == serial))
  before = shown_as_owed()
  reply = @team.void(receipt.id, reason)
  if not @was_done(:void, reply, [(stands and not claimed.is_empty(), "in_use")]) {
    expect claimed.has(reply.text_at("field"))
    return
  }

  if stands {
    @expect_put_back(receipt, shown_as_owed().minus(before))
    @undo_lines(receipt)
    @receipts[at].void_reason = reason
  } else {
    @reached.add("voided again")
  }

  expect json.decode<Receipt>(reply.body) == @receipts[at]
  for serial in receipt.replacements() { @expect_meter_agrees(serial) }
}

fn Receipt.replacements(self) -> List<Text> { @lines.filter_map(line => copy line.serial) }

// Has one of its new meters fail today, if one can, so that its void is refused.
fn Model.log_a_replacement_of(edit self, receipt: Receipt) {
  serial = @rng.choice(receipt.replacements()) else return
  if not @has_live_claim(serial) {
    @add_claim(@team.log(serial, "{today}").int_at("id"), serial, today)
  }
}

// A void puts back what its receipt took off. This compares the server with itself, so it doesn't
// share a mistake in the model's prices.
fn Model.expect_put_back(edit self, receipt: Receipt, put_back: Owed) {
  taken_off = @taken_off.get(receipt.id) else panic("each receipt was measured")
  expect put_back.meters == taken_off.meters
  settled = @claims.filter(each => each.remedy_receipt == receipt.id)
  if settled.all(each => each.worth_on_receipt == each.meter.price) {
    expect put_back.meters_value == taken_off.meters_value
  }

  paid = @claims.filter(each => each.labor_receipt == receipt.id)
  if paid.all(each => each.labor_on_receipt == each.labor_cost) {
    expect put_back.labor == taken_off.labor
  } else {
    @reached.add("put labor back at another cost")
  }
}

fn Model.undo_lines(edit self, receipt: Receipt) {
  replacements = receipt.replacements()
  @meters.retain((serial, _) => not replacements.has(serial))
  for edit entry in @claims {
    if entry.labor_receipt == receipt.id {
      entry.has_labor = false
      entry.labor_receipt = none
    }

    if entry.remedy_receipt == receipt.id {
      if not entry.corrections.is_empty() { @reached.add("voided a corrected claim's remedy") }
      if entry.worth_on_receipt != entry.meter.price {
        @reached.add("put a {entry.status} meter back at another price")
      }

      entry.status = "owed"
      entry.replacement = none
      entry.remedy_receipt = none
    }
  }
}

// ## What the server should show

data Owed is Json { verdicts: Int, meters: Int, meters_value: Money, labor: Money, total: Money }

const nothing = Owed { verdicts: 0, meters: 0, meters_value: 0, labor: 0, total: 0 }

fn Owed.minus(self, other: Owed) -> Owed {
  Owed {
    verdicts: @verdicts - other.verdicts,
    meters: @meters - other.meters,
    meters_value: @meters_value - other.meters_value,
    labor: @labor - other.labor,
    total: @total - other.total,
  }
}

fn shown_as_owed() -> Owed { json.decode<Owed>(admin().get("/owed").body) }

fn owed_for(claims: [Claim]) -> Owed {
  unsettled = claims.filter(each => each.status == "owed")
  meters_value = unsettled.sum(each => each.meter.price)
  labor = claims.filter(each => each.is_labor_owed).sum(each => each.labor_cost)
  verdicts = claims.count(each => each.status == "at_factory")
  Owed { verdicts, meters: unsettled.size, meters_value, labor, total: meters_value + labor }
}

data ShownClaim is Json {
  id: Int,
  serial: Text,
  batch: Text,
  failed_on: Date,
  date_corrections: List<DateCorrection> = [],
  covered_through: Date,
  unit_price: Money,
  labor_cost: Money,
  box: Text?,
  status: Text,
  is_revived: Bool,
  replacement_serial: Text?,
  corrections: List<Correction> = [],
  remedy_receipt: Int?,
  labor_receipt: Int?,
  owed: Owed,
}

fn Claim.shown(self) -> ShownClaim {
  ShownClaim {
    id: @id,
    serial: @serial,
    batch: @meter.batch.code(),
    failed_on: @failed_on,
    date_corrections: @date_corrections,
    covered_through: @meter.covered_through,
    unit_price: @meter.price,
    labor_cost: @labor_cost,
    box: @box,
    status: @status,
    is_revived: @is_revived,
    replacement_serial: @replacement,
    corrections: @corrections,
    remedy_receipt: @remedy_receipt,
    labor_receipt: @labor_receipt,
    owed: owed_for([self]),
  }
}

fn listed_claims(query: Str) -> List<ShownClaim> {
  json.decode<List<ShownClaim>>(admin().get("/claims?{query}").json_at("items"))
}

fn Model.expect_meter_agrees(self, serial: Str) {
  shown = admin().get("/meters/{serial}")
  expect shown.status() == if @meters.has(serial) { 200 } else { 404 }
  meter = @meters.get(serial) else return
  expect shown.text_at("batch") == meter.batch.code()
  expect shown.text_at("received_on") == "{meter.received_on}"
  expect shown.text_at("covered_through") == "{meter.covered_through}"
}

fn Model.expect_server_agrees(self) {
  shown = @claims.map(each => each.shown())
  expect listed_claims("") == shown
  expect listed_claims("outstanding=true") == shown.filter(each => each.owed != nothing)

  (statement, batches) = (admin().get("/owed"), admin().get("/batches"))
  expect json.decode<Owed>(statement.body) == owed_for(@claims)

  var lines = 0
  for n, batch in Batch.all {
    expect batches.int_at("items.{n}.confirmed_faults") == @faults(batch)
    expect batches.json_at("items.{n}").contains("faulty_since") == @faulty.has(batch)

    owed = owed_for(@claims.filter(each => each.meter.batch == batch))
    if owed == nothing { continue }
    expect statement.text_at("batches.{lines}.batch") == batch.code()
    expect statement.json_at("batches.{lines}.is_faulty") == "{@faulty.has(batch)}"
    expect json.decode<Owed>(statement.json_at("batches.{lines}")) == owed
    lines += 1
  }

  expect statement.int_at("batches.size") == lines
}

// ## The test

// With every action in every run, some cases would be too rare to meet. So each kind of run leaves
// out those that would get in the way of what it's for.
table Run       | seeds: List<Int>     | batch_size: Int | leaves_out: List<Action> {
  // Without receipts, claims stay open long enough to meet the single routes' rarer refusals.
  single_routes | [0, 1, 2, 3, 4, 5]   | 10              | [:receive, :void, :reprice, :set_labor, :redate]
  // No amount is corrected, so each void has to put back just what its receipt took off.
  receipts      | [6, 7, 8, 9, 10, 11] | 10              | [:reprice, :set_labor, :redate]
  new_prices    | [12, 13, 14, 15]     | 10              | [:set_labor, :redate]
  new_labor     | [16, 17, 18]         | 10              | [:redate]
  // These batches are too large to prove faulty, so that expired claims are left to correct.
  new_dates     | [21, 22, 23]         | 200             | [:resize, :receive, :void, :reprice, :set_labor]
  everything    | [19, 20]             | 10              | []
}

fn add_batches(size: Int) {
  for batch in Batch.all {
    contract_id =
      helpers.add_contract(batch.name, batch.years * 12, batch.threshold_percent, batch.first_labor)
    expect helpers.add_batch(batch.code(), size, contract_id).status() == 201
  }
}

// Between them, the runs have to do each action, meet each refusal where no other applies, and put
// each kind of mistake right.
const to_reach: List<Str> = [
  "buy serial_taken",
  "buy batch_full",
  "remove_purchase in_use",
  "resize too_small",
  "made sound",
  "made sound despite a remedy",
  "kept faulty by labor",
  "kept faulty by a remedy",
  "log already_claimed",
  "log bad_date",
  "withdraw already_shipped",
  "ship not_waiting",
  "ship bad_date",
  "ship label_taken",
  "unpack in_use",
  "judge missing",
  "judge verdict_final",
  "judge already_claimed",
  "superseded",
  "superseded in a faulty batch",
  "confirmed a superseded claim",
  "replace not_confirmed",
  "replace expired",
  "replace superseded",
  "replace already_settled",
  "replace bad_date",
  "replace serial_taken",
  "replace batch_full",
  "correct not_replaced",
  "correct in_use",
  "correct serial_taken",
  "correct batch_full",
  "corrected just a batch",
  "corrected within a full batch",
  "used a freed serial",
  "credit not_confirmed",
  "credit expired",
  "credit superseded",
  "credit already_settled",
  "credit bad_date",
  "pay_labor already_paid",
  "pay_labor no_labor",
  "pay_labor bad_date",
  "receive no_lines",
  "receive listed_twice",
  "receive reference_taken",
  "receive missing",
  "receive not_confirmed",
  "receive expired",
  "receive already_settled",
  "receive already_paid",
  "receive no_labor",
  "receive bad_date",
  "receive serial_taken",
  "receive batch_full",
  "receive wrong_amount",
  "used a void reference",
  "void in_use",
  "voided again",
  "voided a corrected claim's remedy",
  "put a credited meter back at another price",
  "put a replaced meter back at another price",
  "received again at another price",
  "changed labor that was paid",
  "ended labor",
  "began labor",
  "put labor back at another cost",
  "redate not_expired",
  "redate bad_date",
  "dated before an earlier trip",
  "kept its date",
  "expired at a new date",
  "owed at a new date",
]

// Takes 400 random actions on an empty server, and returns the outcomes that they reached.
fn Run.play(self, seed: Int) -> Set<Text> {
  add_batches(@batch_size)
  sizes = List.filled(Batch.all.size, @batch_size)
  var model = Model { team: helpers.add_team(), rng: random.new(seed), sizes }

  weights = Action.all.map(action => if @leaves_out.has(action) { 0.0 } else { action.weight })
  for n in 1..=400 {
    model.act(Action.all[model.rng.weighted(weights) else panic("each has a weight")])
    if n % 5 == 0 { model.expect_server_agrees() }
  }

  for receipt in model.receipts {
    expect json.decode<Receipt>(admin().get("/receipts/{receipt.id}").body) == receipt
  }

  model.reached
}

test "the server agrees with a plain model" {
  set_time_limit(5m)
  var reached = Set<Text>()
  for run in Run.all {
    for seed in run.seeds { helpers.with_server(() => reached.add_all(run.play(seed))) }
  }

  expect Action.all.filter(action => not reached.has("{action}")) == []
  expect to_reach.filter(outcome => not reached.has(outcome)) == []
}
