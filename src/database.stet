// The order in which the database was built. The steps themselves are in schema/:
// - tables.stet has today's tables.
// - rules.stet has the rules that the database keeps today.
// - retired.stet has the rules that have been dropped.
import server/db
import server/db_rules
import server/idempotency_sql
import ./schema/retired
import ./schema/rules
import ./schema/tables

pub type Migrations {}

// At startup the server runs any of these that it hasn't run before. To change a table, add a step
// at the end, and never edit one that has run. To change a rule, add one under a new name, drop the
// old one and move that to retired.stet.
pub Migrations is db.Schema {
  steps = [
    // Another app has another id, so neither starts on the other's database.
    db.app_id("ec7df5f56bebdbdd"),
    idempotency_sql.create_table,
    tables.create_account,
    tables.create_contract,
    tables.create_batch,
    tables.create_purchase_and_meter,
    tables.create_claim,
    tables.create_box,
    tables.add_verdict,
    retired.confirmation_is_final,
    tables.add_failure_rate,
    retired.faulty_is_final,
    tables.create_settlement,
    retired.settled_only_if_covered,
    retired.replacement_inherits_warranty,
    retired.settlement_is_final,
    retired.settlement_is_kept,
    tables.create_labor_payment,
    retired.labor_only_if_batch_faulty,
    retired.meter_is_fixed,
    retired.purchase_is_fixed,
    rules.shipped_claim_is_kept,
    retired.failure_is_fixed,
    retired.contract_is_final,
    rules.contract_is_kept,
    rules.batch_keeps_its_contract,
    rules.labor_payment_is_final,
    retired.labor_payment_is_kept,
    rules.warranty_follows_contract,
    rules.coverage_follows_dates,
    retired.failure_date_is_fixed,
    rules.faults_are_counted,
    rules.faulty_if_past_threshold,
    rules.batch_starts_sound,
    rules.faulty_only_past_threshold,
    rules.claim_stays_in_its_box,
    rules.box_is_fixed,
    rules.verdict_is_kept,
    tables.index_claim_by_meter,
    rules.faulty_is_final_once_accepted,
    db_rules.drop("faulty_is_final"),
    tables.add_superseded,
    rules.confirmation_is_kept,
    rules.superseded_only_if_late,
    retired.one_remedy_per_meter,
    retired.one_labor_payment_per_meter,
    db_rules.drop("confirmation_is_final"),
    tables.create_correction,
    rules.correction_is_final,
    rules.correction_is_kept,
    tables.settlement_follows_meter,
    rules.meter_is_only_corrected,
    rules.settlement_only_follows_meter,
    db_rules.drop("meter_is_fixed"),
    db_rules.drop("settlement_is_final"),
    tables.create_receipt,
    tables.add_settlement_receipt,
    tables.add_labor_payment_receipt,
    retired.receipt_adds_up,
    rules.receipt_is_kept,
    tables.add_voiding,
    tables.correction_outlasts_settlement,
    rules.receipt_is_only_voided,
    rules.lines_stand_or_are_all_void,
    rules.settlement_is_only_voided,
    rules.labor_payment_is_only_voided,
    rules.voided_line_is_final,
    rules.voided_line_is_kept,
    db_rules.drop("settlement_is_kept"),
    db_rules.drop("labor_payment_is_kept"),
    rules.replacement_shares_purchase,
    db_rules.drop("replacement_inherits_warranty"),
    tables.create_line_price,
    rules.line_price_is_final,
    rules.line_price_is_kept,
    tables.create_held_price,
    // This comes before the older receipts are priced, so that none can be added in between.
    retired.receipt_is_priced,
    tables.price_older_receipts,
    retired.amount_is_sum_of_lines,
    db_rules.drop("receipt_adds_up"),
    retired.void_puts_back_its_prices,
    retired.held_only_by_a_void,
    retired.held_price_is_final,
    rules.purchase_only_changes_price,
    db_rules.drop("purchase_is_fixed"),
    rules.credits_are_priced,
    db_rules.drop("receipt_is_priced"),
    db_rules.drop("void_puts_back_its_prices"),
    db_rules.drop("held_only_by_a_void"),
    db_rules.drop("held_price_is_final"),
    rules.no_price_is_held,
    tables.end_held_prices,
    tables.create_line_labor,
    rules.line_labor_is_final,
    rules.line_labor_is_kept,
    // This comes before the older receipts are costed, so that none can be added in between.
    rules.labor_is_costed,
    tables.cost_older_receipts,
    rules.amount_is_sum_of_kept_lines,
    db_rules.drop("amount_is_sum_of_lines"),
    rules.contract_only_changes_labor,
    db_rules.drop("contract_is_final"),
    tables.create_date_correction,
    rules.date_correction_is_final,
    rules.date_correction_is_kept,
    rules.new_dates_are_on_record,
    rules.coverage_follows_new_date,
    rules.only_a_late_failure_is_redated,
    db_rules.drop("failure_is_fixed"),
    db_rules.drop("failure_date_is_fixed"),
    rules.remedy_was_earned,
    rules.labor_was_earned,
    rules.meter_has_one_remedy,
    rules.meter_has_one_labor_payment,
    db_rules.drop("settled_only_if_covered"),
    db_rules.drop("labor_only_if_batch_faulty"),
    db_rules.drop("one_remedy_per_meter"),
    db_rules.drop("one_labor_payment_per_meter"),
    tables.index_voided_line_by_receipt_and_claim,
    tables.drop_voided_line_by_receipt,
  ]
}
