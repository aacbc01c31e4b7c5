// The tables, and the rules that the database keeps whichever route or program writes to them.
import server/db
import server/db_rules
import server/idempotency_sql
import ./schema/retired

pub type Migrations {}

// At startup the server runs any of these that it hasn't run before. To change a table, add a step
// at the end, and never edit one that has run.
pub Migrations is db.Schema {
  steps = [
    // Another app has another id, so neither starts on the other's database.
    db.app_id("ec7df5f56bebdbdd"),
    idempotency_sql.create_table,
    db.step(
      "create_account",
      """
        create table account (
          id bigserial primary key,
          name text not null,
          role text not null check (role in ('factory', 'technician', 'stores', 'admin')),
          token_hash bytea unique);
        insert into account (name, role) values ('admin', 'admin')
        """,
    ),
    db.step(
      "create_contract",
      """
        create table contract (
          id bigserial primary key,
          name text not null unique,
          warranty_months integer not null,
          threshold_percent numeric(5, 2) not null,
          labor_cost numeric(9, 2) not null)
        """,
    ),
    db.step(
      "create_batch",
      """
        create table batch (
          id bigserial primary key,
          code text not null unique,
          contract_id bigint not null references contract,
          size integer not null check (size > 0))
        """,
    ),
    db.step(
      "create_purchase_and_meter",
      """
        create table purchase (
          id bigserial primary key,
          batch_id bigint not null references batch,
          purchased_on date not null,
          unit_price numeric(9, 2) not null,
          covered_through date not null);
        create index purchase_by_batch on purchase (batch_id);
        create table meter (
          serial text primary key,
          batch_id bigint not null references batch,
          purchase_id bigint not null references purchase,
          received_on date not null,
          unique (batch_id, serial));
        create index meter_by_purchase on meter (purchase_id)
        """,
    ),
    db.step(
      "create_claim",
      """
        create table claim (
          id bigserial primary key,
          serial text not null,
          batch_id bigint not null,
          failed_on date not null,
          symptom text not null,
          is_in_warranty boolean not null,
          logged_by bigint not null references account,
          logged_at timestamptz not null default now(),
          foreign key (batch_id, serial) references meter (batch_id, serial));
        create unique index one_claim_per_meter on claim (serial)
        """,
    ),
    db.step(
      "create_box",
      """
        create table box (
          id bigserial primary key,
          label text not null unique,
          shipped_on date not null,
          shipped_by bigint not null references account);
        alter table claim add box_id bigint references box;
        create index claim_by_box on claim (box_id, id)
        """,
    ),
    // However often a meter is rejected, at most one of its claims is open or confirmed.
    db.step(
      "add_verdict",
      """
        alter table claim
          add verdict text check (verdict in ('confirmed', 'rejected')),
          add verdict_note text,
          add judged_by bigint references account,
          add judged_at timestamptz,
          add constraint judged_after_shipping check (verdict is null or box_id is not null);
        drop index one_claim_per_meter;
        create unique index one_claim_per_meter on claim (serial)
          where verdict is distinct from 'rejected';
        create index claim_by_serial on claim (serial)
        """,
    ),
    retired.confirmation_is_final,
    db.step(
      "add_failure_rate",
      """
        alter table batch
          add confirmed_faults integer not null default 0,
          add faulty_since timestamptz;
        create index claim_by_batch on claim (batch_id, verdict, serial)
        """,
    ),
    retired.faulty_is_final,
    // A meter has one confirmed claim at most, and this gives a claim one remedy at most.
    db.step(
      "create_settlement",
      """
        create table settlement (
          claim_id bigint primary key references claim,
          remedy text not null check (remedy in ('replacement', 'credit')),
          replacement_serial text unique references meter,
          credit_reference text,
          received_on date not null,
          recorded_by bigint not null references account,
          constraint one_remedy check (
            (remedy = 'replacement') = (replacement_serial is not null)
            and (remedy = 'credit') = (credit_reference is not null)))
        """,
    ),
    retired.settled_only_if_covered,
    retired.replacement_inherits_warranty,
    retired.settlement_is_final,
    retired.settlement_is_kept,
    db.step(
      "create_labor_payment",
      """
        create table labor_payment (
          claim_id bigint primary key references claim,
          reference text not null,
          received_on date not null,
          recorded_by bigint not null references account)
        """,
    ),
    retired.labor_only_if_batch_faulty,
    retired.meter_is_fixed,
    retired.purchase_is_fixed,
    db_rules.on_delete("shipped_claim_is_kept", "claim", "old.box_id is null"),
    retired.failure_is_fixed,
    retired.contract_is_final,
    db_rules.on_delete("contract_is_kept", "contract", "false"),
    db_rules.on_update("batch_keeps_its_contract", "batch", "new.contract_id = old.contract_id"),
    db_rules.on_update("labor_payment_is_final", "labor_payment", "false"),
    retired.labor_payment_is_kept,
    // These two work out again what warranty.stet decided, from the dates that are stored.
    db_rules.on_insert(
      "warranty_follows_contract",
      "purchase",
      """
        new.covered_through = (
          select (new.purchased_on + make_interval(months => contract.warranty_months))::date
          from batch join contract on contract.id = batch.contract_id
          where batch.id = new.batch_id)
        """,
    ),
    db_rules.on_insert(
      "coverage_follows_dates",
      "claim",
      """
        new.is_in_warranty = (
          select new.failed_on <= purchase.covered_through
          from meter join purchase on purchase.id = meter.purchase_id
          where meter.serial = new.serial)
        """,
    ),
    retired.failure_date_is_fixed,
    // A transaction that changes a batch's rate can't commit without `batches.review`.
    db_rules.always(
      "faults_are_counted",
      "batch",
      """
        confirmed_faults = (
          select count(*) from claim where batch_id = batch.id and verdict = 'confirmed')
        """,
    ),
    db_rules.always(
      "faulty_if_past_threshold",
      "batch",
      """
        faulty_since is not null or confirmed_faults * 100.0
          <= size * (select threshold_percent from contract where id = batch.contract_id)
        """,
    ),
    // The mark may outlast a corrected size, so the other direction is only checked as it's made.
    db_rules.on_insert("batch_starts_sound", "batch", "new.faulty_since is null"),
    db_rules.on_update(
      "faulty_only_past_threshold",
      "batch",
      """
        old.faulty_since is not null or new.faulty_since is null or new.confirmed_faults * 100.0
          > new.size * (select threshold_percent from contract where id = new.contract_id)
        """,
    ),
    // A verdict that the factory owes only leaves the list when it's given, or with its whole box.
    db_rules.on_update(
      "claim_stays_in_its_box",
      "claim",
      """
        old.box_id is null or new.box_id = old.box_id
          or (old.verdict is null and not exists (select 1 from box where id = old.box_id))
        """,
    ),
    db_rules.on_update("box_is_fixed", "box", "false"),
    db_rules.on_update(
      "verdict_is_kept",
      "claim",
      "old.verdict is null or new.verdict is not null",
    ),
    // For the foreign key, which is checked once for each meter of a purchase that's removed.
    db.step(
      "index_claim_by_meter",
      "create index concurrently if not exists claim_by_meter on claim (batch_id, serial)",
    ),
    // A batch can lose its mark, until something has been received because of it.
    db_rules.on_update(
      "faulty_is_final_once_accepted",
      "batch",
      """
        old.faulty_since is null or new.faulty_since = old.faulty_since or (
          new.faulty_since is null
          and not exists (
            select 1 from claim join labor_payment on labor_payment.claim_id = claim.id
            where claim.batch_id = old.id)
          and not exists (
            select 1 from claim join settlement on settlement.claim_id = claim.id
            where claim.batch_id = old.id and not claim.is_in_warranty))
        """,
    ),
    db_rules.drop("faulty_is_final"),
    // A superseded claim isn't 'confirmed', so the rules above give it no remedy, labor or count.
    db.step(
      "add_superseded",
      """
        alter table claim
          drop constraint claim_verdict_check,
          add constraint claim_verdict_check
            check (verdict in ('confirmed', 'rejected', 'superseded'));
        drop index one_claim_per_meter;
        create unique index one_claim_per_meter on claim (serial)
          where verdict is null or verdict = 'confirmed'
        """,
    ),
    db_rules.on_update(
      "confirmation_is_kept",
      "claim",
      """
        old.verdict is null or old.verdict = 'rejected'
          or new.verdict in (old.verdict, 'superseded')
        """,
    ),
    db_rules.on_update(
      "superseded_only_if_late",
      "claim",
      """
        new.verdict is distinct from 'superseded'
          or (old.verdict in ('confirmed', 'superseded') and not old.is_in_warranty)
        """,
    ),
    retired.one_remedy_per_meter,
    retired.one_labor_payment_per_meter,
    db_rules.drop("confirmation_is_final"),
    // It has the old batch's code and not its key, since that batch may be removed once it's empty.
    db.step(
      "create_correction",
      """
        create table correction (
          id bigserial primary key,
          claim_id bigint not null references settlement,
          serial text not null,
          batch text not null,
          corrected_by bigint not null references account,
          corrected_at timestamptz not null default now());
        create index correction_by_claim on correction (claim_id, id)
        """,
    ),
    db_rules.on_update("correction_is_final", "correction", "false"),
    db_rules.on_delete("correction_is_kept", "correction", "false"),
    // A replacement is corrected in its meter's row, so it keeps its purchase and its warranty. A
    // claim's foreign key stops that once the meter has one.
    db.step(
      "settlement_follows_meter",
      """
        alter table settlement
          drop constraint settlement_replacement_serial_fkey,
          add foreign key (replacement_serial) references meter on update cascade
        """,
    ),
    db_rules.on_update(
      "meter_is_only_corrected",
      "meter",
      """
        new.purchase_id = old.purchase_id and new.received_on = old.received_on and exists (
          select 1 from settlement
          join correction on correction.claim_id = settlement.claim_id
          join batch on batch.code = correction.batch
          where settlement.replacement_serial = new.serial
            and correction.serial = old.serial and batch.id = old.batch_id)
        """,
    ),
    db_rules.on_update(
      "settlement_only_follows_meter",
      "settlement",
      """
        new.claim_id = old.claim_id and new.received_on = old.received_on
          and new.recorded_by = old.recorded_by
          and exists (
            select 1 from correction
            where claim_id = old.claim_id and serial = old.replacement_serial)
          and not exists (select 1 from meter where serial = old.replacement_serial)
          and exists (
            select 1 from claim
            join meter failed on failed.serial = claim.serial
            join meter fresh on fresh.purchase_id = failed.purchase_id
            where claim.id = new.claim_id and fresh.serial = new.replacement_serial)
        """,
    ),
    db_rules.drop("meter_is_fixed"),
    db_rules.drop("settlement_is_final"),
    // A receipt's lines are the settlements and labor payments that point to it.
    db.step(
      "create_receipt",
      """
        create table receipt (
          id bigserial primary key,
          reference text not null,
          received_on date not null,
          amount numeric(13, 2) not null,
          line_count integer not null check (line_count > 0),
          recorded_by bigint not null references account);
        create unique index one_receipt_per_reference on receipt (reference)
        """,
    ),
    db.step(
      "add_settlement_receipt",
      """
        alter table settlement add receipt_id bigint references receipt;
        create index settlement_by_receipt on settlement (receipt_id)
        """,
    ),
    db.step(
      "add_labor_payment_receipt",
      """
        alter table labor_payment add receipt_id bigint references receipt;
        create index labor_payment_by_receipt on labor_payment (receipt_id)
        """,
    ),
    retired.receipt_adds_up,
    db_rules.on_delete("receipt_is_kept", "receipt", "false"),
    // Voiding a receipt deletes what it recorded, so no other rule or query has to leave that out.
    // Its lines are kept here, with a replacement's serial number and batch as plain text.
    db.step(
      "add_voiding",
      """
        alter table receipt
          add voided_by bigint references account,
          add voided_at timestamptz,
          add void_reason text,
          add constraint void_is_explained
            check (num_nulls(voided_by, voided_at, void_reason) in (0, 3));
        drop index one_receipt_per_reference;
        create unique index one_receipt_per_reference on receipt (reference)
          where voided_at is null;
        create index receipt_by_reference on receipt (reference, id);
        create table voided_line (
          receipt_id bigint not null references receipt,
          claim_id bigint not null references claim,
          kind text not null check (kind in ('credit', 'replacement', 'labor')),
          serial text,
          batch text,
          primary key (claim_id, receipt_id, kind));
        create index voided_line_by_receipt on voided_line (receipt_id)
        """,
    ),
    db.step(
      "correction_outlasts_settlement",
      """
        alter table correction
          drop constraint correction_claim_id_fkey,
          add foreign key (claim_id) references claim
        """,
    ),
    db_rules.on_update(
      "receipt_is_only_voided",
      "receipt",
      """
        old.voided_at is null and new.voided_at is not null
          and (new.id, new.reference, new.received_on, new.amount, new.line_count, new.recorded_by)
            = (old.id, old.reference, old.received_on, old.amount, old.line_count, old.recorded_by)
        """,
    ),
    db_rules.always(
      "lines_stand_or_are_all_void",
      "receipt",
      """
        (select count(*) from settlement where receipt_id = receipt.id)
          + (select count(*) from labor_payment where receipt_id = receipt.id)
          = case when voided_at is null then line_count else 0 end
        and (select count(*) from voided_line where receipt_id = receipt.id)
          = case when voided_at is null then 0 else line_count end
        """,
    ),
    db_rules.on_delete(
      "settlement_is_only_voided",
      "settlement",
      """
        exists (
          select 1 from voided_line
          where claim_id = old.claim_id and receipt_id = old.receipt_id and kind = old.remedy
            and serial is not distinct from old.replacement_serial)
        and not exists (select 1 from meter where serial = old.replacement_serial)
        """,
    ),
    db_rules.on_delete(
      "labor_payment_is_only_voided",
      "labor_payment",
      """
        exists (
          select 1 from voided_line
          where claim_id = old.claim_id and receipt_id = old.receipt_id and kind = 'labor')
        """,
    ),
    db_rules.on_update("voided_line_is_final", "voided_line", "false"),
    db_rules.on_delete("voided_line_is_kept", "voided_line", "false"),
    db_rules.drop("settlement_is_kept"),
    db_rules.drop("labor_payment_is_kept"),
    // This says what replacement_inherits_warranty did, with each meter found by its own key. As a
    // join, Postgres could choose to read the whole purchase for each line of a receipt.
    db_rules.on_insert(
      "replacement_shares_purchase",
      "settlement",
      """
        new.replacement_serial is null
          or (select purchase_id from meter where serial = new.replacement_serial) = (
            select purchase_id from meter
            where serial = (select serial from claim where id = new.claim_id))
        """,
    ),
    db_rules.drop("replacement_inherits_warranty"),
    // What each meter was worth when a receipt credited or replaced it. Voiding leaves these here.
    // An older build would show a receipt's lines at today's prices, so it mustn't start. Given an
    // index on the receipt alone, Postgres could choose to read all of a new one for each line.
    db.step(
      "create_line_price",
      """
        create table line_price (
          receipt_id bigint not null references receipt,
          claim_id bigint not null references claim,
          price numeric(9, 2) not null,
          primary key (receipt_id, claim_id));
        create index line_price_by_claim on line_price (claim_id)
        """,
    ).block_rollback(),
    db_rules.on_update("line_price_is_final", "line_price", "false"),
    db_rules.on_delete("line_price_is_kept", "line_price", "false"),
    // What a claim is worth in place of its purchase's price, since a void receipt put it back so.
    db.step(
      "create_held_price",
      """
        create table held_price (
          claim_id bigint primary key references claim,
          price numeric(9, 2) not null)
        """,
    ),
    // This comes before the older receipts are priced, so that none can be added in between.
    retired.receipt_is_priced,
    // No price could be corrected until now, so each is still what its receipts took off.
    db.step(
      "price_older_receipts",
      """
        insert into line_price (receipt_id, claim_id, price)
        select line.receipt_id, line.claim_id, purchase.unit_price
        from (
          select receipt_id, claim_id from settlement where receipt_id is not null
          union all
          select receipt_id, claim_id from voided_line where kind <> 'labor') as line
        join claim on claim.id = line.claim_id
        join meter on meter.serial = claim.serial
        join purchase on purchase.id = meter.purchase_id
        """,
    ),
    retired.amount_is_sum_of_lines,
    db_rules.drop("receipt_adds_up"),
    retired.void_puts_back_its_prices,
    retired.held_only_by_a_void,
    retired.held_price_is_final,
    db_rules.on_update(
      "purchase_only_changes_price",
      "purchase",
      """
        (new.id, new.batch_id, new.purchased_on, new.covered_through)
          = (old.id, old.batch_id, old.purchased_on, old.covered_through)
        """,
    ),
    db_rules.drop("purchase_is_fixed"),
    // A meter that's owed has no price but its purchase's. So a receipt only keeps its credits'
    // prices, and only to show its lines.
    db_rules.on_insert(
      "credits_are_priced",
      "receipt",
      """
        not exists (
          select 1 from settlement
          where settlement.receipt_id = new.id and settlement.remedy = 'credit'
            and (select price from line_price
              where claim_id = settlement.claim_id and receipt_id = new.id)
            is distinct from (select unit_price from purchase where id = (
              select purchase_id from meter
              where serial = (select serial from claim where id = settlement.claim_id))))
        """,
    ),
    db_rules.drop("receipt_is_priced"),
    db_rules.drop("void_puts_back_its_prices"),
    db_rules.drop("held_only_by_a_void"),
    db_rules.drop("held_price_is_final"),
    // The release before reads this table as it serves during an upgrade, so it's only emptied.
    db_rules.on_insert("no_price_is_held", "held_price", "false"),
    db.step("end_held_prices", "delete from held_price").block_rollback(),
    // What each labor line of a receipt came to, as line_price has for each credit. An older build
    // would show them at today's costs, so it mustn't start.
    db.step(
      "create_line_labor",
      """
        create table line_labor (
          receipt_id bigint not null references receipt,
          claim_id bigint not null references claim,
          cost numeric(9, 2) not null,
          primary key (receipt_id, claim_id));
        create index line_labor_by_claim on line_labor (claim_id)
        """,
    ).block_rollback(),
    db_rules.on_update("line_labor_is_final", "line_labor", "false"),
    db_rules.on_delete("line_labor_is_kept", "line_labor", "false"),
    // This comes before the older receipts are costed, so that none can be added in between.
    db_rules.on_insert(
      "labor_is_costed",
      "receipt",
      """
        not exists (
          select 1 from labor_payment
          where labor_payment.receipt_id = new.id
            and (select cost from line_labor
              where claim_id = labor_payment.claim_id and receipt_id = new.id)
            is distinct from (select labor_cost from contract where id = (
              select contract_id from batch
              where id = (select batch_id from claim where id = labor_payment.claim_id))))
        """,
    ),
    // No labor cost could be corrected until now, so each is still what its receipts paid.
    db.step(
      "cost_older_receipts",
      """
        insert into line_labor (receipt_id, claim_id, cost)
        select line.receipt_id, line.claim_id, (
          select labor_cost from contract where id = (
            select contract_id from batch
            where id = (select batch_id from claim where id = line.claim_id)))
        from (
          select receipt_id, claim_id from labor_payment where receipt_id is not null
          union all
          select receipt_id, claim_id from voided_line where kind = 'labor') as line
        """,
    ),
    // This says what amount_is_sum_of_lines did, of the costs that the receipt keeps.
    db_rules.on_insert(
      "amount_is_sum_of_kept_lines",
      "receipt",
      """
        new.amount = (
          select coalesce(sum((
            select price from line_price
            where claim_id = settlement.claim_id and receipt_id = new.id)), 0)
          from settlement
          where settlement.receipt_id = new.id and settlement.remedy = 'credit'
        ) + (
          select coalesce(sum((
            select cost from line_labor
            where claim_id = labor_payment.claim_id and receipt_id = new.id)), 0)
          from labor_payment
          where labor_payment.receipt_id = new.id)
        """,
    ),
    db_rules.drop("amount_is_sum_of_lines"),
    db_rules.on_update(
      "contract_only_changes_labor",
      "contract",
      """
        (new.id, new.name, new.warranty_months, new.threshold_percent)
          = (old.id, old.name, old.warranty_months, old.threshold_percent)
        """,
    ),
    db_rules.drop("contract_is_final"),
    // A subquery in a rule about a claim's update would slow down every full box. So a new date
    // only has to raise this count, which takes a row of date_correction, and that's checked.
    db.step(
      "create_date_correction",
      """
        alter table claim add times_redated integer not null default 0;
        create table date_correction (
          id bigserial primary key,
          claim_id bigint not null references claim,
          failed_on date not null,
          corrected_by bigint not null references account,
          corrected_at timestamptz not null default now());
        create index date_correction_by_claim on date_correction (claim_id, id)
        """,
    ),
    db_rules.on_update("date_correction_is_final", "date_correction", "false"),
    db_rules.on_delete("date_correction_is_kept", "date_correction", "false"),
    db_rules.always(
      "new_dates_are_on_record",
      "claim",
      "times_redated = (select count(*) from date_correction where claim_id = claim.id)",
    ),
    db_rules.on_insert(
      "coverage_follows_new_date",
      "date_correction",
      """
        (select (select faulty_since from batch where id = claim.batch_id) is null
            and is_in_warranty = (failed_on <= (select covered_through from purchase
              where id = (select purchase_id from meter where serial = claim.serial)))
          from claim where id = new.claim_id)
        """,
    ),
    db_rules.on_update(
      "only_a_late_failure_is_redated",
      "claim",
      """
        new.serial = old.serial and (
          (new.failed_on, new.is_in_warranty) = (old.failed_on, old.is_in_warranty)
          or (old.verdict = 'confirmed' and not old.is_in_warranty
            and new.times_redated > old.times_redated))
        """,
    ),
    db_rules.drop("failure_is_fixed"),
    db_rules.drop("failure_date_is_fixed"),
    // These four say what those that they replace did, with no join. A rule is checked for each
    // line of a receipt, by a plan that Postgres makes from statistics that may be far out of date.
    // Given a join, it may start from a table that it takes to be empty, and read all of it each
    // time. So find each row by its own key, in a subquery of its own.
    db_rules.on_insert(
      "remedy_was_earned",
      "settlement",
      """
        (select verdict = 'confirmed' and (is_in_warranty
            or (select faulty_since from batch where id = claim.batch_id) is not null)
          from claim where id = new.claim_id)
        """,
    ),
    db_rules.on_insert(
      "labor_was_earned",
      "labor_payment",
      """
        (select verdict = 'confirmed'
            and (select faulty_since from batch where id = claim.batch_id) is not null
          from claim where id = new.claim_id)
        """,
    ),
    db_rules.on_insert(
      "meter_has_one_remedy",
      "settlement",
      """
        (select count((select claim_id from settlement where claim_id = claim.id)) <= 1
          from claim where serial = (select serial from claim where id = new.claim_id))
        """,
    ),
    db_rules.on_insert(
      "meter_has_one_labor_payment",
      "labor_payment",
      """
        (select count((select claim_id from labor_payment where claim_id = claim.id)) <= 1
          from claim where serial = (select serial from claim where id = new.claim_id))
        """,
    ),
    db_rules.drop("settled_only_if_covered"),
    db_rules.drop("labor_only_if_batch_faulty"),
    db_rules.drop("one_remedy_per_meter"),
    db_rules.drop("one_labor_payment_per_meter"),
    // A void looks for each of its lines here. Given an index on the receipt alone, Postgres could
    // choose that one, and read all of the receipt for each. Now either index finds just the line.
    db.step(
      "index_voided_line_by_receipt_and_claim",
      """
        create index concurrently if not exists voided_line_by_receipt_and_claim
          on voided_line (receipt_id, claim_id)
        """,
    ),
    db.step(
      "drop_voided_line_by_receipt",
      "drop index concurrently if exists voided_line_by_receipt",
    ),
  ]
}
