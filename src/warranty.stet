// The contract's rules, as functions of plain values. The routes gather the facts, and ask here.
import json { Json }
import sql { Row }
import time { Date }

pub type Money = Decimal(2)
pub type Price = Money where 0 <= it <= 1_000_000
pub type Months = Int where 1 <= it <= 600
pub type BatchSize = Int where 1 <= it <= 100_000_000
pub type FaultCount = Int where 0 <= it <= 100_000_000

pub type Hundredths = Decimal(2)
pub type Percent = Hundredths where 0 <= it <= 100

// ## Coverage

// The warranty's last day, or none if that's after the year 9999.
pub fn last_covered_day(purchased_on: Date, months: Months) -> Date? {
  claim if purchased_on.year < 9000 { result is not none }
  claim if result is some(last) {
    last.year * 12 + last.month == purchased_on.year * 12 + purchased_on.month + months
  }

  // It's the same day of the month, unless that month is too short.
  claim if result is some(last) {
    last.day == min(purchased_on.day, time.days_in_month(last.year, last.month))
  }

  purchased_on.plus_months(months)
}

// A date as the number 20270115, which rises with the calendar.
spec fn day_order(date: Date) -> Int { date.year * 10_000 + date.month * 100 + date.day }

// Coverage goes by the day of the failure, so a slow box or a slow factory can't cost a claim.
pub fn is_in_warranty(failed_on: Date, covered_through: Date) -> Bool {
  claim result == (day_order(failed_on) <= day_order(covered_through))

  failed_on <= covered_through
}

// ## A batch's failure rate

// A rate that's exactly at the threshold isn't past it.
pub fn is_past_threshold(faults: FaultCount, size: BatchSize, threshold: Percent) -> Bool {
  // In whole meters: there are more faults than the threshold's share of the batch allows.
  claim result == (faults > size * threshold.units / 10_000)
  claim if faults == 0 { not result }

  faults * 10_000 > size * threshold.units
}

// ## A claim

// A confirmation is superseded when the factory accepts an earlier failure of the same meter. So a
// meter has one claim at most that's `confirmed`, and only that one earns anything or counts.
pub type Verdict = confirmed | rejected | superseded
pub Verdict is Row

pub type Remedy = replacement | credit
pub Remedy is Json
pub Remedy is Row

// All that decides what a claim is worth. Its status isn't stored, so when a batch proves faulty,
// all of its claims are reopened by that one fact, and none can be missed.
pub data Facts is Row {
  is_shipped: Bool,
  verdict: Verdict?,
  is_in_warranty: Bool,
  is_batch_faulty: Bool,
  remedy: Remedy?,  // what has arrived from the factory
  is_labor_paid: Bool,
  is_labor_free: Bool,  // its contract's labor cost is 0
}

pub type Status = logged | at_factory | rejected | expired | superseded | owed | replaced | credited
pub Status is Json

pub fn Facts.status(self) -> Status {
  // A replacement or a credit is owed for just the confirmed, covered faults that have had neither.
  claim (result == :owed)
    == (@verdict == :confirmed and (@is_in_warranty or @is_batch_faulty) and @remedy is none)

  // Nobody loses a claim for a meter that failed in warranty, or that's from a faulty batch.
  claim if result == :expired { not @is_in_warranty and not @is_batch_faulty }

  // A claim is only closed by something that the factory said or sent.
  claim if result == :rejected { @verdict == :rejected }
  claim (result == :superseded) == (@verdict == :superseded and @remedy is none)
  claim (result == :replaced) == (@remedy == :replacement)
  claim (result == :credited) == (@remedy == :credit)

  // Only a meter that's still here shows as waiting for a box.
  claim (result == :logged) == (not @is_shipped and @verdict is none and @remedy is none)

  // A meter that has gone to the factory is waited for until there's an answer.
  claim (result == :at_factory) == (@is_shipped and @verdict is none and @remedy is none)

  match (@remedy, @verdict) {
    (some(:replacement), _) => :replaced
    (some(:credit), _) => :credited
    (none, some(:confirmed)) => if @is_in_warranty or @is_batch_faulty { :owed } else { :expired }
    (none, some(:rejected)) => :rejected
    (none, some(:superseded)) => :superseded
    (none, none) => if @is_shipped { :at_factory } else { :logged }
  }
}

// True if the claim is only covered because its batch proved faulty.
pub fn Facts.is_revived(self) -> Bool {
  claim if @remedy is none {
    result == (@status() == :owed and Facts { ..self, is_batch_faulty: false }.status() == :expired)
  }

  // A remedy neither gives it the mark nor takes that away.
  claim result
    == (@is_batch_faulty
      and Facts { ..self, is_batch_faulty: false, remedy: none }.status() == :expired)

  @verdict == :confirmed and not @is_in_warranty and @is_batch_faulty
}

pub fn Facts.is_labor_owed(self) -> Bool {
  claim if not @is_batch_faulty or @verdict != :confirmed { not result }
  claim if @is_labor_paid or @is_labor_free { not result }

  // A replacement or a credit doesn't settle the labor, and nor does a late failure lose it.
  claim if @is_batch_faulty and @verdict == :confirmed {
    result or @is_labor_paid or @is_labor_free
  }

  @verdict == :confirmed and @is_batch_faulty and not @is_labor_paid and not @is_labor_free
}

// Whether a failure that was rejected can be confirmed in place of its meter's other claim.
pub fn can_supersede(is_in_warranty: Bool, other: Facts) -> Bool {
  // A failure in warranty is never shut out by a claim that has expired.
  claim if is_in_warranty and other.status() == :expired { result }

  // The meter gains by it, and the claim that's dropped has had no remedy and could earn nothing.
  claim if result {
    is_in_warranty and other.verdict == :confirmed and other.remedy is none
  }

  claim if result { not other.is_in_warranty and not other.is_batch_faulty }

  is_in_warranty and other.status() == :expired
}

// A batch's proving faulty leaves every confirmed fault owed or settled, with its labor owed,
// paid or free. It never earns a settled meter a second remedy.
pub proof fn a_faulty_batch_revives_its_claims(before: Facts, after: Facts) {
  require after == Facts { ..before, is_batch_faulty: true }
  claim after.status() == if before.status() == :expired { :owed } else { before.status() }
  claim if before.verdict == :confirmed {
    after.is_labor_owed() or after.is_labor_paid or after.is_labor_free
  }
}

// When a batch stops being faulty, the factory is let off its revived claims and its labor. It's
// let off no meter that failed in warranty, and no settled claim is opened again.
pub proof fn a_sound_batch_keeps_its_other_claims(before: Facts, after: Facts) {
  require after == Facts { ..before, is_batch_faulty: false }
  claim after.status()
    == if before.is_revived() and before.remedy is none { :expired } else { before.status() }
  claim if before.is_in_warranty { after.status() == before.status() }
  claim not after.is_revived() and not after.is_labor_owed()
}
