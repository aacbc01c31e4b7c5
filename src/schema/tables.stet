// Today's tables. Each has the step that created it, followed by those that have changed it since.
import server/db

// ## account

pub const create_account = db.step(
  "create_account",
  """
    create table account (
      id bigserial primary key,
      name text not null,
      role text not null check (role in ('factory', 'technician', 'stores', 'admin')),
      token_hash bytea unique);
    insert into account (name, role) values ('admin', 'admin')
    """,
)

// ## contract

pub const create_contract = db.step(
  "create_contract",
  """
    create table contract (
      id bigserial primary key,
      name text not null unique,
      warranty_months integer not null,
      threshold_percent numeric(5, 2) not null,
      labor_cost numeric(9, 2) not null)
    """,
)

// ## batch

pub const create_batch = db.step(
  "create_batch",
  """
    create table batch (
      id bigserial primary key,
      code text not null unique,
      contract_id bigint not null references contract,
      size integer not null check (size > 0))
    """,
)

pub const add_failure_rate = db.step(
  "add_failure_rate",
  """
    alter table batch
      add confirmed_faults integer not null default 0,
      add faulty_since timestamptz;
    create index claim_by_batch on claim (batch_id, verdict, serial)
    """,
)

// ## purchase and meter

pub const create_purchase_and_meter = db.step(
  "create_purchase_and_meter",
  """
    create table purchase (
      id bigserial primary key,
      batch_id bigint not null references batch,
      purchased_on date not null,
      unit_price numeric(9, 2) not null,
      covered_through date not null);
    create index purchase_by_batch on purchase (batch_id);
    create table meter (
      serial text primary key,
      batch_id bigint not null references batch,
      purchase_id bigint not null references purchase,
      received_on date not null,
      unique (batch_id, serial));
    create index meter_by_purchase on meter (purchase_id)
    """,
)

// ## claim, box and date_correction

// add_superseded has today's one_claim_per_meter, and today's list of verdicts.
pub const create_claim = db.step(
  "create_claim",
  """
    create table claim (
      id bigserial primary key,
      serial text not null,
      batch_id bigint not null,
      failed_on date not null,
      symptom text not null,
      is_in_warranty boolean not null,
      logged_by bigint not null references account,
      logged_at timestamptz not null default now(),
      foreign key (batch_id, serial) references meter (batch_id, serial));
    create unique index one_claim_per_meter on claim (serial)
    """,
)

pub const create_box = db.step(
  "create_box",
  """
    create table box (
      id bigserial primary key,
      label text not null unique,
      shipped_on date not null,
      shipped_by bigint not null references account);
    alter table claim add box_id bigint references box;
    create index claim_by_box on claim (box_id, id)
    """,
)

pub const add_verdict = db.step(
  "add_verdict",
  """
    alter table claim
      add verdict text check (verdict in ('confirmed', 'rejected')),
      add verdict_note text,
      add judged_by bigint references account,
      add judged_at timestamptz,
      add constraint judged_after_shipping check (verdict is null or box_id is not null);
    drop index one_claim_per_meter;
    create unique index one_claim_per_meter on claim (serial)
      where verdict is distinct from 'rejected';
    create index claim_by_serial on claim (serial)
    """,
)

// For the foreign key, which is checked once for each meter of a purchase that's removed.
pub const index_claim_by_meter = db.step(
  "index_claim_by_meter",
  "create index concurrently if not exists claim_by_meter on claim (batch_id, serial)",
)

// However often a meter is rejected, at most one of its claims is open or confirmed.
pub const add_superseded = db.step(
  "add_superseded",
  """
    alter table claim
      drop constraint claim_verdict_check,
      add constraint claim_verdict_check
        check (verdict in ('confirmed', 'rejected', 'superseded'));
    drop index one_claim_per_meter;
    create unique index one_claim_per_meter on claim (serial)
      where verdict is null or verdict = 'confirmed'
    """,
)

// The dates that a claim's failure had before a technician corrected them.
pub const create_date_correction = db.step(
  "create_date_correction",
  """
    alter table claim add times_redated integer not null default 0;
    create table date_correction (
      id bigserial primary key,
      claim_id bigint not null references claim,
      failed_on date not null,
      corrected_by bigint not null references account,
      corrected_at timestamptz not null default now());
    create index date_correction_by_claim on date_correction (claim_id, id)
    """,
)

// ## settlement

// A meter has one confirmed claim at most, and this gives a claim one remedy at most.
pub const create_settlement = db.step(
  "create_settlement",
  """
    create table settlement (
      claim_id bigint primary key references claim,
      remedy text not null check (remedy in ('replacement', 'credit')),
      replacement_serial text unique references meter,
      credit_reference text,
      received_on date not null,
      recorded_by bigint not null references account,
      constraint one_remedy check (
        (remedy = 'replacement') = (replacement_serial is not null)
        and (remedy = 'credit') = (credit_reference is not null)))
    """,
)

// A replacement's corrected serial number is carried over from its meter.
pub const settlement_follows_meter = db.step(
  "settlement_follows_meter",
  """
    alter table settlement
      drop constraint settlement_replacement_serial_fkey,
      add foreign key (replacement_serial) references meter on update cascade
    """,
)

pub const add_settlement_receipt = db.step(
  "add_settlement_receipt",
  """
    alter table settlement add receipt_id bigint references receipt;
    create index settlement_by_receipt on settlement (receipt_id)
    """,
)

// ## correction

// What a replacement was recorded as before stores corrected it. It has the old batch's code and
// not its key, since that batch may be removed once it's empty.
pub const create_correction = db.step(
  "create_correction",
  """
    create table correction (
      id bigserial primary key,
      claim_id bigint not null references settlement,
      serial text not null,
      batch text not null,
      corrected_by bigint not null references account,
      corrected_at timestamptz not null default now());
    create index correction_by_claim on correction (claim_id, id)
    """,
)

pub const correction_outlasts_settlement = db.step(
  "correction_outlasts_settlement",
  """
    alter table correction
      drop constraint correction_claim_id_fkey,
      add foreign key (claim_id) references claim
    """,
)

// ## labor_payment

pub const create_labor_payment = db.step(
  "create_labor_payment",
  """
    create table labor_payment (
      claim_id bigint primary key references claim,
      reference text not null,
      received_on date not null,
      recorded_by bigint not null references account)
    """,
)

pub const add_labor_payment_receipt = db.step(
  "add_labor_payment_receipt",
  """
    alter table labor_payment add receipt_id bigint references receipt;
    create index labor_payment_by_receipt on labor_payment (receipt_id)
    """,
)

// ## receipt and voided_line

// A receipt's lines are the settlements and labor payments that point to it.
pub const create_receipt = db.step(
  "create_receipt",
  """
    create table receipt (
      id bigserial primary key,
      reference text not null,
      received_on date not null,
      amount numeric(13, 2) not null,
      line_count integer not null check (line_count > 0),
      recorded_by bigint not null references account);
    create unique index one_receipt_per_reference on receipt (reference)
    """,
)

// Voiding a receipt deletes what it recorded, so no other rule or query has to leave that out. Its
// lines are kept in voided_line, with a replacement's serial number and batch as plain text.
pub const add_voiding = db.step(
  "add_voiding",
  """
    alter table receipt
      add voided_by bigint references account,
      add voided_at timestamptz,
      add void_reason text,
      add constraint void_is_explained
        check (num_nulls(voided_by, voided_at, void_reason) in (0, 3));
    drop index one_receipt_per_reference;
    create unique index one_receipt_per_reference on receipt (reference)
      where voided_at is null;
    create index receipt_by_reference on receipt (reference, id);
    create table voided_line (
      receipt_id bigint not null references receipt,
      claim_id bigint not null references claim,
      kind text not null check (kind in ('credit', 'replacement', 'labor')),
      serial text,
      batch text,
      primary key (claim_id, receipt_id, kind));
    create index voided_line_by_receipt on voided_line (receipt_id)
    """,
)

// A void looks for each of its lines here. Given an index on the receipt alone, Postgres could
// choose that one, and read all of the receipt for each. This one finds just the line.
pub const index_voided_line_by_receipt_and_claim = db.step(
  "index_voided_line_by_receipt_and_claim",
  """
    create index concurrently if not exists voided_line_by_receipt_and_claim
      on voided_line (receipt_id, claim_id)
    """,
)

pub const drop_voided_line_by_receipt =
  db.step("drop_voided_line_by_receipt", "drop index concurrently if exists voided_line_by_receipt")

// ## line_price

// What each credit on a receipt came to, even once that's void. An older build would show them at
// today's prices, so it mustn't start. Given an index on the receipt alone, Postgres could choose
// to read all of a new one for each line.
pub const create_line_price = db.step(
  "create_line_price",
  """
    create table line_price (
      receipt_id bigint not null references receipt,
      claim_id bigint not null references claim,
      price numeric(9, 2) not null,
      primary key (receipt_id, claim_id));
    create index line_price_by_claim on line_price (claim_id)
    """,
).block_rollback()

// No price could be corrected before this step, so each was still what its receipts took off. Older
// replacements have rows too, which nothing reads.
pub const price_older_receipts = db.step(
  "price_older_receipts",
  """
    insert into line_price (receipt_id, claim_id, price)
    select line.receipt_id, line.claim_id, purchase.unit_price
    from (
      select receipt_id, claim_id from settlement where receipt_id is not null
      union all
      select receipt_id, claim_id from voided_line where kind <> 'labor') as line
    join claim on claim.id = line.claim_id
    join meter on meter.serial = claim.serial
    join purchase on purchase.id = meter.purchase_id
    """,
)

// ## line_labor

// What each labor line of a receipt came to, as line_price has for each credit. An older build
// would show them at today's costs, so it mustn't start.
pub const create_line_labor = db.step(
  "create_line_labor",
  """
    create table line_labor (
      receipt_id bigint not null references receipt,
      claim_id bigint not null references claim,
      cost numeric(9, 2) not null,
      primary key (receipt_id, claim_id));
    create index line_labor_by_claim on line_labor (claim_id)
    """,
).block_rollback()

// No labor cost could be corrected before this step, so each was still what its receipts paid.
pub const cost_older_receipts = db.step(
  "cost_older_receipts",
  """
    insert into line_labor (receipt_id, claim_id, cost)
    select line.receipt_id, line.claim_id, (
      select labor_cost from contract where id = (
        select contract_id from batch
        where id = (select batch_id from claim where id = line.claim_id)))
    from (
      select receipt_id, claim_id from labor_payment where receipt_id is not null
      union all
      select receipt_id, claim_id from voided_line where kind = 'labor') as line
    """,
)

// ## held_price, which is empty and unused

// A void once held a claim at its receipt's price here. Today a claim has only its purchase's.
pub const create_held_price = db.step(
  "create_held_price",
  """
    create table held_price (
      claim_id bigint primary key references claim,
      price numeric(9, 2) not null)
    """,
)

// The release that used the table reads it as it serves during an upgrade, so it's only emptied.
pub const end_held_prices = db.step("end_held_prices", "delete from held_price").block_rollback()
