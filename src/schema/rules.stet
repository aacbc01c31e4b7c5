// The rules that the database keeps today, whichever route or program writes. They're grouped by
// table, and each is checked at the commit. Keys and plain checks are with the tables themselves.
//
// A rule that's checked for each line of a receipt finds each row by its own key, in a subquery of
// its own. Postgres plans by statistics that may be far out of date. Given a join, it may start
// from a table that it takes to be empty, and read all of it for each line.
import server/db_rules

// ## contract

// Claims have been decided by a contract's months and threshold, so those can't change.
pub const contract_only_changes_labor = db_rules.on_update(
  "contract_only_changes_labor",
  "contract",
  """
    (new.id, new.name, new.warranty_months, new.threshold_percent)
      = (old.id, old.name, old.warranty_months, old.threshold_percent)
    """,
)

pub const contract_is_kept = db_rules.on_delete("contract_is_kept", "contract", "false")

// ## batch

pub const batch_keeps_its_contract =
  db_rules.on_update("batch_keeps_its_contract", "batch", "new.contract_id = old.contract_id")

// A transaction that changes a batch's rate can't commit without `batches.review`.
pub const faults_are_counted = db_rules.always(
  "faults_are_counted",
  "batch",
  """
    confirmed_faults = (
      select count(*) from claim where batch_id = batch.id and verdict = 'confirmed')
    """,
)

pub const faulty_if_past_threshold = db_rules.always(
  "faulty_if_past_threshold",
  "batch",
  """
    faulty_since is not null or confirmed_faults * 100.0
      <= size * (select threshold_percent from contract where id = batch.contract_id)
    """,
)

// The mark may outlast a corrected size, so these two only check it as it's made.
pub const batch_starts_sound =
  db_rules.on_insert("batch_starts_sound", "batch", "new.faulty_since is null")

pub const faulty_only_past_threshold = db_rules.on_update(
  "faulty_only_past_threshold",
  "batch",
  """
    old.faulty_since is not null or new.faulty_since is null or new.confirmed_faults * 100.0
      > new.size * (select threshold_percent from contract where id = new.contract_id)
    """,
)

// A batch can lose its mark, until something has been received because of it.
pub const faulty_is_final_once_accepted = db_rules.on_update(
  "faulty_is_final_once_accepted",
  "batch",
  """
    old.faulty_since is null or new.faulty_since = old.faulty_since or (
      new.faulty_since is null
      and not exists (
        select 1 from claim join labor_payment on labor_payment.claim_id = claim.id
        where claim.batch_id = old.id)
      and not exists (
        select 1 from claim join settlement on settlement.claim_id = claim.id
        where claim.batch_id = old.id and not claim.is_in_warranty))
    """,
)

// ## purchase

// This works out again what warranty.stet decided, from the dates that are stored.
pub const warranty_follows_contract = db_rules.on_insert(
  "warranty_follows_contract",
  "purchase",
  """
    new.covered_through = (
      select (new.purchased_on + make_interval(months => contract.warranty_months))::date
      from batch join contract on contract.id = batch.contract_id
      where batch.id = new.batch_id)
    """,
)

pub const purchase_only_changes_price = db_rules.on_update(
  "purchase_only_changes_price",
  "purchase",
  """
    (new.id, new.batch_id, new.purchased_on, new.covered_through)
      = (old.id, old.batch_id, old.purchased_on, old.covered_through)
    """,
)

// ## meter

// A replacement is corrected in its meter's row, so it keeps its purchase and its warranty. A
// claim's foreign key stops that once the meter has one.
pub const meter_is_only_corrected = db_rules.on_update(
  "meter_is_only_corrected",
  "meter",
  """
    new.purchase_id = old.purchase_id and new.received_on = old.received_on and exists (
      select 1 from settlement
      join correction on correction.claim_id = settlement.claim_id
      join batch on batch.code = correction.batch
      where settlement.replacement_serial = new.serial
        and correction.serial = old.serial and batch.id = old.batch_id)
    """,
)

// ## claim

// This works out again what warranty.stet decided, from the dates that are stored.
pub const coverage_follows_dates = db_rules.on_insert(
  "coverage_follows_dates",
  "claim",
  """
    new.is_in_warranty = (
      select new.failed_on <= purchase.covered_through
      from meter join purchase on purchase.id = meter.purchase_id
      where meter.serial = new.serial)
    """,
)

// A subquery here would slow down every full box. So a new date only has to raise times_redated,
// which takes a row of date_correction, and that row is checked.
pub const only_a_late_failure_is_redated = db_rules.on_update(
  "only_a_late_failure_is_redated",
  "claim",
  """
    new.serial = old.serial and (
      (new.failed_on, new.is_in_warranty) = (old.failed_on, old.is_in_warranty)
      or (old.verdict = 'confirmed' and not old.is_in_warranty
        and new.times_redated > old.times_redated))
    """,
)

pub const new_dates_are_on_record = db_rules.always(
  "new_dates_are_on_record",
  "claim",
  "times_redated = (select count(*) from date_correction where claim_id = claim.id)",
)

pub const shipped_claim_is_kept =
  db_rules.on_delete("shipped_claim_is_kept", "claim", "old.box_id is null")

// A verdict that the factory owes only leaves the list when it's given, or with its whole box.
pub const claim_stays_in_its_box = db_rules.on_update(
  "claim_stays_in_its_box",
  "claim",
  """
    old.box_id is null or new.box_id = old.box_id
      or (old.verdict is null and not exists (select 1 from box where id = old.box_id))
    """,
)

pub const verdict_is_kept =
  db_rules.on_update("verdict_is_kept", "claim", "old.verdict is null or new.verdict is not null")

pub const confirmation_is_kept = db_rules.on_update(
  "confirmation_is_kept",
  "claim",
  """
    old.verdict is null or old.verdict = 'rejected'
      or new.verdict in (old.verdict, 'superseded')
    """,
)

// A superseded claim isn't 'confirmed', so the other rules give it no remedy, labor or count.
pub const superseded_only_if_late = db_rules.on_update(
  "superseded_only_if_late",
  "claim",
  """
    new.verdict is distinct from 'superseded'
      or (old.verdict in ('confirmed', 'superseded') and not old.is_in_warranty)
    """,
)

// ## date_correction

pub const coverage_follows_new_date = db_rules.on_insert(
  "coverage_follows_new_date",
  "date_correction",
  """
    (select (select faulty_since from batch where id = claim.batch_id) is null
        and is_in_warranty = (failed_on <= (select covered_through from purchase
          where id = (select purchase_id from meter where serial = claim.serial)))
      from claim where id = new.claim_id)
    """,
)

pub const date_correction_is_final =
  db_rules.on_update("date_correction_is_final", "date_correction", "false")

pub const date_correction_is_kept =
  db_rules.on_delete("date_correction_is_kept", "date_correction", "false")

// ## box

pub const box_is_fixed = db_rules.on_update("box_is_fixed", "box", "false")

// ## settlement

pub const remedy_was_earned = db_rules.on_insert(
  "remedy_was_earned",
  "settlement",
  """
    (select verdict = 'confirmed' and (is_in_warranty
        or (select faulty_since from batch where id = claim.batch_id) is not null)
      from claim where id = new.claim_id)
    """,
)

// A meter can have had two confirmed claims, so this goes by its serial number. It isn't a rule
// about a claim's update, where a subquery would slow down every full box.
pub const meter_has_one_remedy = db_rules.on_insert(
  "meter_has_one_remedy",
  "settlement",
  """
    (select count((select claim_id from settlement where claim_id = claim.id)) <= 1
      from claim where serial = (select serial from claim where id = new.claim_id))
    """,
)

pub const replacement_shares_purchase = db_rules.on_insert(
  "replacement_shares_purchase",
  "settlement",
  """
    new.replacement_serial is null
      or (select purchase_id from meter where serial = new.replacement_serial) = (
        select purchase_id from meter
        where serial = (select serial from claim where id = new.claim_id))
    """,
)

pub const settlement_only_follows_meter = db_rules.on_update(
  "settlement_only_follows_meter",
  "settlement",
  """
    new.claim_id = old.claim_id and new.received_on = old.received_on
      and new.recorded_by = old.recorded_by
      and exists (
        select 1 from correction
        where claim_id = old.claim_id and serial = old.replacement_serial)
      and not exists (select 1 from meter where serial = old.replacement_serial)
      and exists (
        select 1 from claim
        join meter failed on failed.serial = claim.serial
        join meter fresh on fresh.purchase_id = failed.purchase_id
        where claim.id = new.claim_id and fresh.serial = new.replacement_serial)
    """,
)

pub const settlement_is_only_voided = db_rules.on_delete(
  "settlement_is_only_voided",
  "settlement",
  """
    exists (
      select 1 from voided_line
      where claim_id = old.claim_id and receipt_id = old.receipt_id and kind = old.remedy
        and serial is not distinct from old.replacement_serial)
    and not exists (select 1 from meter where serial = old.replacement_serial)
    """,
)

// ## correction

pub const correction_is_final = db_rules.on_update("correction_is_final", "correction", "false")

pub const correction_is_kept = db_rules.on_delete("correction_is_kept", "correction", "false")

// ## labor_payment

pub const labor_was_earned = db_rules.on_insert(
  "labor_was_earned",
  "labor_payment",
  """
    (select verdict = 'confirmed'
        and (select faulty_since from batch where id = claim.batch_id) is not null
      from claim where id = new.claim_id)
    """,
)

// This goes by the serial number, as meter_has_one_remedy does.
pub const meter_has_one_labor_payment = db_rules.on_insert(
  "meter_has_one_labor_payment",
  "labor_payment",
  """
    (select count((select claim_id from labor_payment where claim_id = claim.id)) <= 1
      from claim where serial = (select serial from claim where id = new.claim_id))
    """,
)

pub const labor_payment_is_final =
  db_rules.on_update("labor_payment_is_final", "labor_payment", "false")

pub const labor_payment_is_only_voided = db_rules.on_delete(
  "labor_payment_is_only_voided",
  "labor_payment",
  """
    exists (
      select 1 from voided_line
      where claim_id = old.claim_id and receipt_id = old.receipt_id and kind = 'labor')
    """,
)

// ## receipt

pub const credits_are_priced = db_rules.on_insert(
  "credits_are_priced",
  "receipt",
  """
    not exists (
      select 1 from settlement
      where settlement.receipt_id = new.id and settlement.remedy = 'credit'
        and (select price from line_price
          where claim_id = settlement.claim_id and receipt_id = new.id)
        is distinct from (select unit_price from purchase where id = (
          select purchase_id from meter
          where serial = (select serial from claim where id = settlement.claim_id))))
    """,
)

pub const labor_is_costed = db_rules.on_insert(
  "labor_is_costed",
  "receipt",
  """
    not exists (
      select 1 from labor_payment
      where labor_payment.receipt_id = new.id
        and (select cost from line_labor
          where claim_id = labor_payment.claim_id and receipt_id = new.id)
        is distinct from (select labor_cost from contract where id = (
          select contract_id from batch
          where id = (select batch_id from claim where id = labor_payment.claim_id))))
    """,
)

// The sum is only checked once, since other rules fix the lines and their amounts.
pub const amount_is_sum_of_kept_lines = db_rules.on_insert(
  "amount_is_sum_of_kept_lines",
  "receipt",
  """
    new.amount = (
      select coalesce(sum((
        select price from line_price
        where claim_id = settlement.claim_id and receipt_id = new.id)), 0)
      from settlement
      where settlement.receipt_id = new.id and settlement.remedy = 'credit'
    ) + (
      select coalesce(sum((
        select cost from line_labor
        where claim_id = labor_payment.claim_id and receipt_id = new.id)), 0)
      from labor_payment
      where labor_payment.receipt_id = new.id)
    """,
)

pub const lines_stand_or_are_all_void = db_rules.always(
  "lines_stand_or_are_all_void",
  "receipt",
  """
    (select count(*) from settlement where receipt_id = receipt.id)
      + (select count(*) from labor_payment where receipt_id = receipt.id)
      = case when voided_at is null then line_count else 0 end
    and (select count(*) from voided_line where receipt_id = receipt.id)
      = case when voided_at is null then 0 else line_count end
    """,
)

pub const receipt_is_only_voided = db_rules.on_update(
  "receipt_is_only_voided",
  "receipt",
  """
    old.voided_at is null and new.voided_at is not null
      and (new.id, new.reference, new.received_on, new.amount, new.line_count, new.recorded_by)
        = (old.id, old.reference, old.received_on, old.amount, old.line_count, old.recorded_by)
    """,
)

pub const receipt_is_kept = db_rules.on_delete("receipt_is_kept", "receipt", "false")

// ## voided_line

pub const voided_line_is_final = db_rules.on_update("voided_line_is_final", "voided_line", "false")

pub const voided_line_is_kept = db_rules.on_delete("voided_line_is_kept", "voided_line", "false")

// ## line_price and line_labor

pub const line_price_is_final = db_rules.on_update("line_price_is_final", "line_price", "false")

pub const line_price_is_kept = db_rules.on_delete("line_price_is_kept", "line_price", "false")

pub const line_labor_is_final = db_rules.on_update("line_labor_is_final", "line_labor", "false")

pub const line_labor_is_kept = db_rules.on_delete("line_labor_is_kept", "line_labor", "false")

// ## held_price

// The table is no longer used, and stays empty.
pub const no_price_is_held = db_rules.on_insert("no_price_is_held", "held_price", "false")
