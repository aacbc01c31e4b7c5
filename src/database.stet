// The tables, and the rules that the database keeps whichever route or program writes to them.
import server/db
import server/db_rules
import server/idempotency_sql
import ./schema/retired
import ./schema/rules

pub type Migrations {}

// At startup the server runs any of these that it hasn't run before. To change a table, add a step
// at the end, and never edit one that has run.
pub Migrations is db.Schema {
  steps = [
    // Another app has another id, so neither starts on the other's database.
    db.app_id("ec7df5f56bebdbdd"),
    idempotency_sql.create_table,
    db.step(
      "create_account",
      """
        create table account (
          id bigserial primary key,
          name text not null,
          role text not null check (role in ('factory', 'technician', 'stores', 'admin')),
          token_hash bytea unique);
        insert into account (name, role) values ('admin', 'admin')
        """,
    ),
    db.step(
      "create_contract",
      """
        create table contract (
          id bigserial primary key,
          name text not null unique,
          warranty_months integer not null,
          threshold_percent numeric(5, 2) not null,
          labor_cost numeric(9, 2) not null)
        """,
    ),
    db.step(
      "create_batch",
      """
        create table batch (
          id bigserial primary key,
          code text not null unique,
          contract_id bigint not null references contract,
          size integer not null check (size > 0))
        """,
    ),
    db.step(
      "create_purchase_and_meter",
      """
        create table purchase (
          id bigserial primary key,
          batch_id bigint not null references batch,
          purchased_on date not null,
          unit_price numeric(9, 2) not null,
          covered_through date not null);
        create index purchase_by_batch on purchase (batch_id);
        create table meter (
          serial text primary key,
          batch_id bigint not null references batch,
          purchase_id bigint not null references purchase,
          received_on date not null,
          unique (batch_id, serial));
        create index meter_by_purchase on meter (purchase_id)
        """,
    ),
    db.step(
      "create_claim",
      """
        create table claim (
          id bigserial primary key,
          serial text not null,
          batch_id bigint not null,
          failed_on date not null,
          symptom text not null,
          is_in_warranty boolean not null,
          logged_by bigint not null references account,
          logged_at timestamptz not null default now(),
          foreign key (batch_id, serial) references meter (batch_id, serial));
        create unique index one_claim_per_meter on claim (serial)
        """,
    ),
    db.step(
      "create_box",
      """
        create table box (
          id bigserial primary key,
          label text not null unique,
          shipped_on date not null,
          shipped_by bigint not null references account);
        alter table claim add box_id bigint references box;
        create index claim_by_box on claim (box_id, id)
        """,
    ),
    // However often a meter is rejected, at most one of its claims is open or confirmed.
    db.step(
      "add_verdict",
      """
        alter table claim
          add verdict text check (verdict in ('confirmed', 'rejected')),
          add verdict_note text,
          add judged_by bigint references account,
          add judged_at timestamptz,
          add constraint judged_after_shipping check (verdict is null or box_id is not null);
        drop index one_claim_per_meter;
        create unique index one_claim_per_meter on claim (serial)
          where verdict is distinct from 'rejected';
        create index claim_by_serial on claim (serial)
        """,
    ),
    retired.confirmation_is_final,
    db.step(
      "add_failure_rate",
      """
        alter table batch
          add confirmed_faults integer not null default 0,
          add faulty_since timestamptz;
        create index claim_by_batch on claim (batch_id, verdict, serial)
        """,
    ),
    retired.faulty_is_final,
    // A meter has one confirmed claim at most, and this gives a claim one remedy at most.
    db.step(
      "create_settlement",
      """
        create table settlement (
          claim_id bigint primary key references claim,
          remedy text not null check (remedy in ('replacement', 'credit')),
          replacement_serial text unique references meter,
          credit_reference text,
          received_on date not null,
          recorded_by bigint not null references account,
          constraint one_remedy check (
            (remedy = 'replacement') = (replacement_serial is not null)
            and (remedy = 'credit') = (credit_reference is not null)))
        """,
    ),
    retired.settled_only_if_covered,
    retired.replacement_inherits_warranty,
    retired.settlement_is_final,
    retired.settlement_is_kept,
    db.step(
      "create_labor_payment",
      """
        create table labor_payment (
          claim_id bigint primary key references claim,
          reference text not null,
          received_on date not null,
          recorded_by bigint not null references account)
        """,
    ),
    retired.labor_only_if_batch_faulty,
    retired.meter_is_fixed,
    retired.purchase_is_fixed,
    rules.shipped_claim_is_kept,
    retired.failure_is_fixed,
    retired.contract_is_final,
    rules.contract_is_kept,
    rules.batch_keeps_its_contract,
    rules.labor_payment_is_final,
    retired.labor_payment_is_kept,
    rules.warranty_follows_contract,
    rules.coverage_follows_dates,
    retired.failure_date_is_fixed,
    rules.faults_are_counted,
    rules.faulty_if_past_threshold,
    rules.batch_starts_sound,
    rules.faulty_only_past_threshold,
    rules.claim_stays_in_its_box,
    rules.box_is_fixed,
    rules.verdict_is_kept,
    // For the foreign key, which is checked once for each meter of a purchase that's removed.
    db.step(
      "index_claim_by_meter",
      "create index concurrently if not exists claim_by_meter on claim (batch_id, serial)",
    ),
    rules.faulty_is_final_once_accepted,
    db_rules.drop("faulty_is_final"),
    // A superseded claim isn't 'confirmed', so the rules above give it no remedy, labor or count.
    db.step(
      "add_superseded",
      """
        alter table claim
          drop constraint claim_verdict_check,
          add constraint claim_verdict_check
            check (verdict in ('confirmed', 'rejected', 'superseded'));
        drop index one_claim_per_meter;
        create unique index one_claim_per_meter on claim (serial)
          where verdict is null or verdict = 'confirmed'
        """,
    ),
    rules.confirmation_is_kept,
    rules.superseded_only_if_late,
    retired.one_remedy_per_meter,
    retired.one_labor_payment_per_meter,
    db_rules.drop("confirmation_is_final"),
    // It has the old batch's code and not its key, since that batch may be removed once it's empty.
    db.step(
      "create_correction",
      """
        create table correction (
          id bigserial primary key,
          claim_id bigint not null references settlement,
          serial text not null,
          batch text not null,
          corrected_by bigint not null references account,
          corrected_at timestamptz not null default now());
        create index correction_by_claim on correction (claim_id, id)
        """,
    ),
    rules.correction_is_final,
    rules.correction_is_kept,
    // A replacement is corrected in its meter's row, so it keeps its purchase and its warranty. A
    // claim's foreign key stops that once the meter has one.
    db.step(
      "settlement_follows_meter",
      """
        alter table settlement
          drop constraint settlement_replacement_serial_fkey,
          add foreign key (replacement_serial) references meter on update cascade
        """,
    ),
    rules.meter_is_only_corrected,
    rules.settlement_only_follows_meter,
    db_rules.drop("meter_is_fixed"),
    db_rules.drop("settlement_is_final"),
    // A receipt's lines are the settlements and labor payments that point to it.
    db.step(
      "create_receipt",
      """
        create table receipt (
          id bigserial primary key,
          reference text not null,
          received_on date not null,
          amount numeric(13, 2) not null,
          line_count integer not null check (line_count > 0),
          recorded_by bigint not null references account);
        create unique index one_receipt_per_reference on receipt (reference)
        """,
    ),
    db.step(
      "add_settlement_receipt",
      """
        alter table settlement add receipt_id bigint references receipt;
        create index settlement_by_receipt on settlement (receipt_id)
        """,
    ),
    db.step(
      "add_labor_payment_receipt",
      """
        alter table labor_payment add receipt_id bigint references receipt;
        create index labor_payment_by_receipt on labor_payment (receipt_id)
        """,
    ),
    retired.receipt_adds_up,
    rules.receipt_is_kept,
    // Voiding a receipt deletes what it recorded, so no other rule or query has to leave that out.
    // Its lines are kept here, with a replacement's serial number and batch as plain text.
    db.step(
      "add_voiding",
      """
        alter table receipt
          add voided_by bigint references account,
          add voided_at timestamptz,
          add void_reason text,
          add constraint void_is_explained
            check (num_nulls(voided_by, voided_at, void_reason) in (0, 3));
        drop index one_receipt_per_reference;
        create unique index one_receipt_per_reference on receipt (reference)
          where voided_at is null;
        create index receipt_by_reference on receipt (reference, id);
        create table voided_line (
          receipt_id bigint not null references receipt,
          claim_id bigint not null references claim,
          kind text not null check (kind in ('credit', 'replacement', 'labor')),
          serial text,
          batch text,
          primary key (claim_id, receipt_id, kind));
        create index voided_line_by_receipt on voided_line (receipt_id)
        """,
    ),
    db.step(
      "correction_outlasts_settlement",
      """
        alter table correction
          drop constraint correction_claim_id_fkey,
          add foreign key (claim_id) references claim
        """,
    ),
    rules.receipt_is_only_voided,
    rules.lines_stand_or_are_all_void,
    rules.settlement_is_only_voided,
    rules.labor_payment_is_only_voided,
    rules.voided_line_is_final,
    rules.voided_line_is_kept,
    db_rules.drop("settlement_is_kept"),
    db_rules.drop("labor_payment_is_kept"),
    rules.replacement_shares_purchase,
    db_rules.drop("replacement_inherits_warranty"),
    // What each meter was worth when a receipt credited or replaced it. Voiding leaves these here.
    // An older build would show a receipt's lines at today's prices, so it mustn't start. Given an
    // index on the receipt alone, Postgres could choose to read all of a new one for each line.
    db.step(
      "create_line_price",
      """
        create table line_price (
          receipt_id bigint not null references receipt,
          claim_id bigint not null references claim,
          price numeric(9, 2) not null,
          primary key (receipt_id, claim_id));
        create index line_price_by_claim on line_price (claim_id)
        """,
    ).block_rollback(),
    rules.line_price_is_final,
    rules.line_price_is_kept,
    // What a claim is worth in place of its purchase's price, since a void receipt put it back so.
    db.step(
      "create_held_price",
      """
        create table held_price (
          claim_id bigint primary key references claim,
          price numeric(9, 2) not null)
        """,
    ),
    // This comes before the older receipts are priced, so that none can be added in between.
    retired.receipt_is_priced,
    // No price could be corrected until now, so each is still what its receipts took off.
    db.step(
      "price_older_receipts",
      """
        insert into line_price (receipt_id, claim_id, price)
        select line.receipt_id, line.claim_id, purchase.unit_price
        from (
          select receipt_id, claim_id from settlement where receipt_id is not null
          union all
          select receipt_id, claim_id from voided_line where kind <> 'labor') as line
        join claim on claim.id = line.claim_id
        join meter on meter.serial = claim.serial
        join purchase on purchase.id = meter.purchase_id
        """,
    ),
    retired.amount_is_sum_of_lines,
    db_rules.drop("receipt_adds_up"),
    retired.void_puts_back_its_prices,
    retired.held_only_by_a_void,
    retired.held_price_is_final,
    rules.purchase_only_changes_price,
    db_rules.drop("purchase_is_fixed"),
    rules.credits_are_priced,
    db_rules.drop("receipt_is_priced"),
    db_rules.drop("void_puts_back_its_prices"),
    db_rules.drop("held_only_by_a_void"),
    db_rules.drop("held_price_is_final"),
    rules.no_price_is_held,
    db.step("end_held_prices", "delete from held_price").block_rollback(),
    // What each labor line of a receipt came to, as line_price has for each credit. An older build
    // would show them at today's costs, so it mustn't start.
    db.step(
      "create_line_labor",
      """
        create table line_labor (
          receipt_id bigint not null references receipt,
          claim_id bigint not null references claim,
          cost numeric(9, 2) not null,
          primary key (receipt_id, claim_id));
        create index line_labor_by_claim on line_labor (claim_id)
        """,
    ).block_rollback(),
    rules.line_labor_is_final,
    rules.line_labor_is_kept,
    // This comes before the older receipts are costed, so that none can be added in between.
    rules.labor_is_costed,
    // No labor cost could be corrected until now, so each is still what its receipts paid.
    db.step(
      "cost_older_receipts",
      """
        insert into line_labor (receipt_id, claim_id, cost)
        select line.receipt_id, line.claim_id, (
          select labor_cost from contract where id = (
            select contract_id from batch
            where id = (select batch_id from claim where id = line.claim_id)))
        from (
          select receipt_id, claim_id from labor_payment where receipt_id is not null
          union all
          select receipt_id, claim_id from voided_line where kind = 'labor') as line
        """,
    ),
    rules.amount_is_sum_of_kept_lines,
    db_rules.drop("amount_is_sum_of_lines"),
    rules.contract_only_changes_labor,
    db_rules.drop("contract_is_final"),
    // A subquery in a rule about a claim's update would slow down every full box. So a new date
    // only has to raise this count, which takes a row of date_correction, and that's checked.
    db.step(
      "create_date_correction",
      """
        alter table claim add times_redated integer not null default 0;
        create table date_correction (
          id bigserial primary key,
          claim_id bigint not null references claim,
          failed_on date not null,
          corrected_by bigint not null references account,
          corrected_at timestamptz not null default now());
        create index date_correction_by_claim on date_correction (claim_id, id)
        """,
    ),
    rules.date_correction_is_final,
    rules.date_correction_is_kept,
    rules.new_dates_are_on_record,
    rules.coverage_follows_new_date,
    rules.only_a_late_failure_is_redated,
    db_rules.drop("failure_is_fixed"),
    db_rules.drop("failure_date_is_fixed"),
    rules.remedy_was_earned,
    rules.labor_was_earned,
    rules.meter_has_one_remedy,
    rules.meter_has_one_labor_payment,
    db_rules.drop("settled_only_if_covered"),
    db_rules.drop("labor_only_if_batch_faulty"),
    db_rules.drop("one_remedy_per_meter"),
    db_rules.drop("one_labor_payment_per_meter"),
    // A void looks for each of its lines here. Given an index on the receipt alone, Postgres could
    // choose that one, and read all of the receipt for each. Now either index finds just the line.
    db.step(
      "index_voided_line_by_receipt_and_claim",
      """
        create index concurrently if not exists voided_line_by_receipt_and_claim
          on voided_line (receipt_id, claim_id)
        """,
    ),
    db.step(
      "drop_voided_line_by_receipt",
      "drop index concurrently if exists voided_line_by_receipt",
    ),
  ]
}
