fn date(text: Str) -> Date { Date.parse(text) else panic("that's a date") }

expect last_covered_day(date("2025-01-15"), 24) == date("2027-01-15")
expect last_covered_day(date("2024-02-29"), 12) == date("2025-02-28")
expect last_covered_day(date("9999-12-01"), 1) is none

expect is_in_warranty(date("2027-01-15"), date("2027-01-15"))
expect not is_in_warranty(date("2027-01-16"), date("2027-01-15"))

expect not is_past_threshold(25, 1000, 2.5) and is_past_threshold(26, 1000, 2.5)
expect not is_past_threshold(0, 3, 0) and is_past_threshold(1, 100_000_000, 0)
expect is_past_threshold(1, 3, 33.33) and not is_past_threshold(1, 3, 33.34)
expect not is_past_threshold(3, 3, 100)

test "a late failure expires, and is revived with labor when its batch proves faulty" {
  var facts = Facts {
    is_shipped: false,
    verdict: none,
    is_in_warranty: false,
    is_batch_faulty: false,
    remedy: none,
    is_labor_paid: false,
    is_labor_free: false,
  }

  expect facts.status() == :logged

  facts.is_shipped = true
  expect facts.status() == :at_factory

  facts.verdict = :confirmed
  expect facts.status() == :expired and not facts.is_revived() and not facts.is_labor_owed()

  facts.is_batch_faulty = true
  expect facts.status() == :owed and facts.is_revived() and facts.is_labor_owed()

  facts.remedy = :credit
  expect facts.status() == :credited and facts.is_labor_owed()
}
