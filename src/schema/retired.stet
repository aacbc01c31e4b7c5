// Rules that no longer hold. Each has been dropped by a later step, and is only here because a step
// that has run can't be removed. The rules that took their places are in rules.stet.
import server/db_rules

// ## Rules that forbade a mistake from being put right

// Replaced by contract_only_changes_labor.
pub const contract_is_final = db_rules.on_update("contract_is_final", "contract", "false")

// Replaced by faulty_is_final_once_accepted.
pub const faulty_is_final = db_rules.on_update(
  "faulty_is_final",
  "batch",
  "old.faulty_since is null or new.faulty_since = old.faulty_since",
)

// Replaced by purchase_only_changes_price.
pub const purchase_is_fixed = db_rules.on_update("purchase_is_fixed", "purchase", "false")

// Replaced by meter_is_only_corrected.
pub const meter_is_fixed = db_rules.on_update("meter_is_fixed", "meter", "false")

// Replaced by confirmation_is_kept and superseded_only_if_late.
pub const confirmation_is_final = db_rules.on_update(
  "confirmation_is_final",
  "claim",
  "old.verdict is distinct from 'confirmed' or new.verdict = 'confirmed'",
)

// Replaced by only_a_late_failure_is_redated.
pub const failure_is_fixed = db_rules.on_update(
  "failure_is_fixed",
  "claim",
  "new.serial = old.serial and new.is_in_warranty = old.is_in_warranty",
)

// Replaced by only_a_late_failure_is_redated.
pub const failure_date_is_fixed =
  db_rules.on_update("failure_date_is_fixed", "claim", "new.failed_on = old.failed_on")

// Replaced by settlement_only_follows_meter.
pub const settlement_is_final = db_rules.on_update("settlement_is_final", "settlement", "false")

// Replaced by settlement_is_only_voided.
pub const settlement_is_kept = db_rules.on_delete("settlement_is_kept", "settlement", "false")

// Replaced by labor_payment_is_only_voided.
pub const labor_payment_is_kept =
  db_rules.on_delete("labor_payment_is_kept", "labor_payment", "false")

// ## Rules whose joins could stall a long receipt

// Replaced by remedy_was_earned.
pub const settled_only_if_covered = db_rules.on_insert(
  "settled_only_if_covered",
  "settlement",
  """
    exists (
      select 1 from claim join batch on batch.id = claim.batch_id
      where claim.id = new.claim_id and claim.verdict = 'confirmed'
        and (claim.is_in_warranty or batch.faulty_since is not null))
    """,
)

// Replaced by replacement_shares_purchase.
pub const replacement_inherits_warranty = db_rules.on_insert(
  "replacement_inherits_warranty",
  "settlement",
  """
    new.replacement_serial is null or exists (
      select 1 from claim
      join meter failed on failed.serial = claim.serial
      join meter fresh on fresh.purchase_id = failed.purchase_id
      where claim.id = new.claim_id and fresh.serial = new.replacement_serial)
    """,
)

// Replaced by meter_has_one_remedy.
pub const one_remedy_per_meter = db_rules.on_insert(
  "one_remedy_per_meter",
  "settlement",
  """
    not exists (
      select 1 from claim
      join claim other on other.serial = claim.serial and other.id <> claim.id
      join settlement on settlement.claim_id = other.id
      where claim.id = new.claim_id)
    """,
)

// Replaced by labor_was_earned.
pub const labor_only_if_batch_faulty = db_rules.on_insert(
  "labor_only_if_batch_faulty",
  "labor_payment",
  """
    exists (
      select 1 from claim join batch on batch.id = claim.batch_id
      where claim.id = new.claim_id and claim.verdict = 'confirmed'
        and batch.faulty_since is not null)
    """,
)

// Replaced by meter_has_one_labor_payment.
pub const one_labor_payment_per_meter = db_rules.on_insert(
  "one_labor_payment_per_meter",
  "labor_payment",
  """
    not exists (
      select 1 from claim
      join claim other on other.serial = claim.serial and other.id <> claim.id
      join labor_payment on labor_payment.claim_id = other.id
      where claim.id = new.claim_id)
    """,
)

// ## Sums from before a receipt kept its lines' amounts

// Replaced by the next one.
pub const receipt_adds_up = db_rules.on_insert(
  "receipt_adds_up",
  "receipt",
  """
    new.amount = (
      select coalesce(sum(purchase.unit_price), 0) from settlement
      join claim on claim.id = settlement.claim_id
      join meter on meter.serial = claim.serial
      join purchase on purchase.id = meter.purchase_id
      where settlement.receipt_id = new.id and settlement.remedy = 'credit'
    ) + (
      select coalesce(sum(contract.labor_cost), 0) from labor_payment
      join claim on claim.id = labor_payment.claim_id
      join batch on batch.id = claim.batch_id
      join contract on contract.id = batch.contract_id
      where labor_payment.receipt_id = new.id)
    """,
)

// Replaced by amount_is_sum_of_kept_lines.
pub const amount_is_sum_of_lines = db_rules.on_insert(
  "amount_is_sum_of_lines",
  "receipt",
  """
    new.amount = (
      select coalesce(sum((
        select price from line_price
        where claim_id = settlement.claim_id and receipt_id = new.id)), 0)
      from settlement
      where settlement.receipt_id = new.id and settlement.remedy = 'credit'
    ) + (
      select coalesce(sum(contract.labor_cost), 0) from labor_payment
      join claim on claim.id = labor_payment.claim_id
      join batch on batch.id = claim.batch_id
      join contract on contract.id = batch.contract_id
      where labor_payment.receipt_id = new.id)
    """,
)

// ## Rules from when a void held a claim at its receipt's price

// Replaced by credits_are_priced.
pub const receipt_is_priced = db_rules.on_insert(
  "receipt_is_priced",
  "receipt",
  """
    not exists (
      select 1 from settlement
      where settlement.receipt_id = new.id
        and (select price from line_price
          where claim_id = settlement.claim_id and receipt_id = new.id)
        is distinct from coalesce(
          (select price from held_price where claim_id = settlement.claim_id),
          (select unit_price from purchase where id = (
            select purchase_id from meter
            where serial = (select serial from claim where id = settlement.claim_id)))))
    """,
)

// Nothing replaced this, since a void now puts its meters back at today's price.
pub const void_puts_back_its_prices = db_rules.on_update(
  "void_puts_back_its_prices",
  "receipt",
  """
    not exists (
      select 1 from line_price
      where line_price.receipt_id = new.id and line_price.price <> coalesce(
        (select price from held_price where claim_id = line_price.claim_id),
        (select unit_price from purchase where id = (
          select purchase_id from meter
          where serial = (select serial from claim where id = line_price.claim_id)))))
    """,
)

// Replaced by no_price_is_held.
pub const held_only_by_a_void = db_rules.on_insert(
  "held_only_by_a_void",
  "held_price",
  """
    exists (
      select 1 from line_price
      where claim_id = new.claim_id and price = new.price
        and (select voided_at from receipt where id = line_price.receipt_id) is not null)
    """,
)

// Replaced by no_price_is_held.
pub const held_price_is_final = db_rules.on_update("held_price_is_final", "held_price", "false")
