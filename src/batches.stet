// Production batches, and the watch on their failure rates.
import error
import json { Json }
import sql { Everyone, Row, Writable }
import server/db { Page, Tx }
import server/http { Created, SignedIn }
import server/row_ids { Id }
import server/verbs { Verbs }
import ./access { Admin, Batches }
import ./fields { Code, Paging }
import ./warranty { BatchSize, FaultCount, Percent, Months }

pub fn add_routes(edit router: http.Router<Text>) {
  router.change("POST /batches", add_batch)
  router.read("GET /batches", list_batches)
  router.query("GET /batches/:code", show_batch)
  router.change("PUT /batches/:code/size", resize)
  router.change("DELETE /batches/:code", remove_batch)
}

pub data Batch is Json, Row {
  id: Id<Batches>,
  code: Text,
  contract_id: Int,
  size: BatchSize,
  warranty_months: Months,
  threshold_percent: Percent,
  confirmed_faults: FaultCount,
  failure_percent: Percent,
  faulty_since: Moment?,
}

// The rate is rounded up, so that it shows as above the threshold just when it is.
fn with_terms() -> sql.Rows<Batch> {
  """
    select batch.*, contract.warranty_months, contract.threshold_percent,
      ceil(confirmed_faults * 10000.0 / size) / 100 as failure_percent
    from {access.batches()} join {access.contracts()} on contract.id = batch.contract_id
    """
}

// Fails with 404 if there's no such batch.
pub fn named(edit tx: Tx, code: Str) -> Batch {
  tx.one<Batch>("select * from {with_terms()} as found where code = {code}") else fail unknown()
}

// An unknown one is left out.
pub fn all_named(edit tx: Tx, codes: [Code]) -> List<Batch> {
  tx.all<Batch>("select * from {with_terms()} as found where code = any({codes})")
}

pub fn unknown() -> error.Error { error.not_found("There's no batch with that code.") }

data NewBatch is Json { code: Code, contract_id: Int, size: BatchSize }

fn add_batch(admin: Admin, edit tx: Tx, new: NewBatch) -> Created<Batch> {
  if tx.one<Int>("select id from {access.contracts()} where id = {new.contract_id}") is none {
    fail error.not_found("There's no such contract.")
  }

  added = tx.execute_and_count("""
    insert into {access.batches_for(admin)} (code, contract_id, size)
    values ({new.code}, {new.contract_id}, {new.size}) on conflict (code) do nothing
    """)
  if added == 0 {
    fail error.conflict("Another batch has that code.", code: "code_taken")
  }

  Created(named(edit tx, new.code))
}

fn list_batches(_: SignedIn<Text>, paging: Paging) -> Page<Batch> {
  db.page<Batch>(with_terms(), "id", paging.page())
}

fn show_batch(_: SignedIn<Text>, edit tx: Tx, code: Code) -> Batch { named(edit tx, code) }

data NewSize is Json { size: BatchSize }

// For a size that was wrong, or a batch that the factory has sent more of. The batch is judged
// afresh, so this is the one way for it to stop being faulty.
fn resize(admin: Admin, edit tx: Tx, code: Code, new: NewSize) -> Batch {
  batch = named(edit tx, code)
  registered = room_in(edit tx, batch).registered
  if new.size < registered {
    fail error.conflict("{registered} of its meters are registered.", code: "too_small")
  }

  batches = access.batches_for(admin)
  tx.must_change("update {batches} set size = {new.size} where id = {batch.id}")
  is_past = warranty.is_past_threshold(batch.confirmed_faults, new.size, batch.threshold_percent)
  if batch.faulty_since is not none and not is_past and not is_accepted_as_faulty(edit tx, batch) {
    tx.must_change("update {batches} set faulty_since = null where id = {batch.id}")
    tx.log_after_commit("batch {batch.id.value} is no longer faulty, at a size of {new.size}")
  }

  review(edit tx, batches, [batch.id.value])
  named(edit tx, code)
}

// Whether the factory has sent something that only a faulty batch earns: labor, or a remedy for a
// meter that failed out of warranty. As a join, this could read all that's recorded for each claim.
fn is_accepted_as_faulty(edit tx: Tx, batch: Batch) -> Bool {
  received = tx.one<Int>("""
    select claim.id from {access.claims()}
    where batch_id = {batch.id} and (
      exists (select 1 from {access.labor_payments()} where claim_id = claim.id)
      or (not is_in_warranty and exists (select 1 from {access.settlements()} where claim_id = claim.id)))
    limit 1
    """)
  received is not none
}

// How full a batch is.
pub data Room { batch_id: Int, size: BatchSize, registered: Int }

pub fn Room.check_fits(self, wanted: Int) {
  if wanted > @size - @registered {
    fail error.conflict(
      "The batch has {@size} meters, and {@registered} are already registered.",
      code: "batch_full",
    )
  }
}

data MeterCount is Row { batch_id: Int, meters: Int }

// The room in each of these batches, by its code. They're counted in one pass, since with a
// subquery Postgres may read every meter for each batch.
pub fn rooms(edit tx: Tx, batches: [Batch]) -> Map<Text, Room> {
  if batches.is_empty() { return Map() }

  counted = tx.all<MeterCount>("""
    select batch_id, count(*) as meters from {access.meters()}
    where batch_id = any({batches.map(batch => batch.id.value)}) group by batch_id
    """)
  counts = Map.of(counted, each => (each.batch_id, each.meters))
  Map.of(batches, batch => {
    registered = counts.get(batch.id.value) else 0  // An empty batch has no row.
    (copy batch.code, Room { batch_id: batch.id.value, size: batch.size, registered })
  })
}

pub fn room_in(edit tx: Tx, batch: Batch) -> Room { rooms(edit tx, [batch]).values()[0] }

// Counts each batch's faults afresh, and marks it faulty if it's past the threshold. Call this in
// any transaction that changes a rate. It never takes the mark away.
pub fn review(edit tx: Tx, batches: Writable<Batches, Everyone>, ids: [Int]) {
  tx.execute("""
    update {batches} set confirmed_faults = (
      select count(distinct claim.serial) from {access.claims()}
      where claim.batch_id = batch.id and claim.verdict = 'confirmed')
    where id = any({ids})
    """)

  unmarked = tx.all<Batch>(
    "select * from {with_terms()} as found where id = any({ids}) and faulty_since is null"
  )
  var faulty = List<Int>()
  for batch in unmarked {
    (id, faults) = (batch.id.value, batch.confirmed_faults)
    if warranty.is_past_threshold(faults, batch.size, batch.threshold_percent) {
      faulty.push(id)
      tx.log_after_commit("batch {id} is faulty, with {faults} faults in {batch.size}")
    }
  }

  tx.execute("update {batches} set faulty_since = now() where id = any({faulty})")
}

// For a batch that was entered by mistake.
fn remove_batch(admin: Admin, edit tx: Tx, code: Code) {
  batch = named(edit tx, code)
  if room_in(edit tx, batch).registered > 0 {
    fail error.conflict("The batch has meters.", code: "in_use")
  }

  tx.must_change("delete from {access.batches_for(admin)} where id = {batch.id}")
}
