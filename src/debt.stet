// Adds up what the factory owes.
import json { Json }
import sql { Row }
import ./warranty { Facts, Money, Price, Remedy, Verdict }

pub type ClaimCount = Int where 1 <= it <= 1_000_000_000

// Some claims that are alike in all that decides their worth.
pub data Lot is Row { facts: Facts, unit_price: Price, labor_cost: Price, claims: ClaimCount }

pub data Debt is Json {
  verdicts: Int = 0,        // meters at the factory that have had no answer
  meters: Int = 0,          // meters that it has yet to replace or credit
  meters_value: Money = 0,  // what those come to as credits
  labor: Money = 0,
  total: Money = 0,
}

spec fn verdicts_in(lot: Lot) -> Int {
  if lot.facts.is_shipped and lot.facts.verdict is none and lot.facts.remedy is none {
    lot.claims
  } else {
    0
  }
}

spec fn meters_in(lot: Lot) -> Int {
  is_covered = lot.facts.is_in_warranty or lot.facts.is_batch_faulty
  if lot.facts.verdict == :confirmed and is_covered and lot.facts.remedy is none {
    lot.claims
  } else {
    0
  }
}

spec fn labor_cents_in(lot: Lot) -> Int {
  is_payable = not lot.facts.is_labor_paid and not lot.facts.is_labor_free
  if lot.facts.verdict == :confirmed and lot.facts.is_batch_faulty and is_payable {
    lot.claims * lot.labor_cost.units
  } else {
    0
  }
}

pub fn add_up(lots: [Lot]) -> Debt {
  claim result.verdicts == lots.sum(lot => verdicts_in(lot))
  claim result.meters == lots.sum(lot => meters_in(lot))
  claim result.meters_value.units == lots.sum(lot => meters_in(lot) * lot.unit_price.units)
  claim result.labor.units == lots.sum(lot => labor_cents_in(lot))
  claim result.total == result.meters_value + result.labor

  // The factory is never billed on our word alone.
  claim if lots.all(lot => lot.facts.verdict != :confirmed) { result.total == 0 }

  var debt = Debt {}
  for lot in lots {
    status = lot.facts.status()
    if status == :at_factory { debt.verdicts += lot.claims }
    if status == :owed {
      debt.meters += lot.claims
      debt.meters_value += lot.unit_price * lot.claims
    }

    if lot.facts.is_labor_owed() { debt.labor += lot.labor_cost * lot.claims }
  }

  debt.total = debt.meters_value + debt.labor
  debt
}

// A verdict, or a batch's proving faulty, never lowers what a claim is worth. That takes something
// that stores record as having arrived, a corrected size that makes the batch sound, or a lower
// price or labor cost.
pub proof fn a_verdict_never_lowers_the_debt(
  before: Lot,
  verdict: Verdict?,
  is_batch_faulty: Bool,
  after: Lot,
) {
  require if before.facts.verdict == :confirmed {
    verdict == :confirmed or (verdict == :superseded and warranty.can_supersede(true, before.facts))
  }

  require if before.facts.is_batch_faulty { is_batch_faulty }
  require after == Lot { ..before, facts: Facts { ..before.facts, verdict, is_batch_faulty } }
  claim add_up([after]).meters_value >= add_up([before]).meters_value
  claim add_up([after]).labor >= add_up([before]).labor
}

// A remedy takes just its meter's price off the debt, and a labor payment just its labor. So taking
// either away again, as voiding a receipt does, puts back what it's worth by then.
pub proof fn a_line_is_worth_what_it_settles(open: Lot, remedy: Remedy, settled: Lot, paid: Lot) {
  require open.claims == 1
  require settled == Lot { ..open, facts: Facts { ..open.facts, remedy } }
  require paid == Lot { ..open, facts: Facts { ..open.facts, is_labor_paid: true } }
  claim if open.facts.status() == :owed {
    add_up([open]).total.units == add_up([settled]).total.units + open.unit_price.units
  }

  claim if open.facts.is_labor_owed() {
    add_up([open]).total.units == add_up([paid]).total.units + open.labor_cost.units
  }
}

// Another price, even 0, leaves the same verdicts, meters and labor owed. It only moves the total
// by the difference on each meter that's owed, so a claim that's settled owes none.
pub proof fn a_price_only_changes_what_meters_are_worth(
  before: Lot,
  unit_price: Price,
  after: Lot,
) {
  require after == Lot { ..before, unit_price }
  claim add_up([after]).verdicts == add_up([before]).verdicts
  claim add_up([after]).meters == add_up([before]).meters
  claim add_up([after]).labor == add_up([before]).labor
  claim add_up([after]).total.units - add_up([before]).total.units
    == add_up([before]).meters * (unit_price.units - before.unit_price.units)
  claim if before.facts.remedy is not none { add_up([after]) == add_up([before]) }
}

// Another labor cost leaves the same verdicts and meters owed, at the same value. Labor that's owed
// is worth the new cost, and labor that has been paid owes no difference.
pub proof fn a_labor_cost_only_changes_what_labor_is_worth(
  before: Lot,
  labor_cost: Price,
  after: Lot,
) {
  require after
    == Lot { ..before, labor_cost, facts: Facts { ..before.facts, is_labor_free: labor_cost == 0 } }
  claim add_up([after]).verdicts == add_up([before]).verdicts
  claim add_up([after]).meters == add_up([before]).meters
  claim add_up([after]).meters_value == add_up([before]).meters_value
  claim if before.facts.is_labor_owed() {
    add_up([after]).labor.units == before.claims * labor_cost.units
  }

  claim if before.facts.is_labor_paid { add_up([after]) == add_up([before]) }
}

// An expired claim's new date makes it owed just if that's in warranty. The factory is never billed
// for more than the meter by it.
pub proof fn a_new_date_only_earns_the_meter(before: Lot, is_in_warranty: Bool, after: Lot) {
  require before.claims == 1 and before.facts.status() == :expired
  require after == Lot { ..before, facts: Facts { ..before.facts, is_in_warranty } }
  claim after.facts.status() == if is_in_warranty { :owed } else { :expired }
  claim not after.facts.is_revived()
  claim add_up([after]).total.units == if is_in_warranty { before.unit_price.units } else { 0 }
}
