// Production batches. A batch's size is what its failure rate is measured against.
import error
import json { Json }
import sql { Row }
import server/db { Page, Tx }
import server/http { Created, SignedIn }
import server/row_ids { Id }
import server/verbs { Verbs }
import ./access { Admin, Batches }
import ./fields { Code, Paging }
import ./warranty { BatchSize, Percent, Months }

pub fn add_routes(edit router: http.Router<Text>) {
  router.change("POST /batches", add_batch)
  router.read("GET /batches", list_batches)
  router.query("GET /batches/:code", show_batch)
  router.change("DELETE /batches/:code", remove_batch)
}

pub data Batch is Json, Row {
  id: Id<Batches>,
  code: Text,
  contract_id: Int,
  size: BatchSize,
  warranty_months: Months,
  threshold_percent: Percent,
}

fn with_terms() -> sql.Rows<Batch> {
  """
    select batch.*, contract.warranty_months, contract.threshold_percent
    from {access.batches()} join {access.contracts()} on contract.id = batch.contract_id
    """
}

// Fails with 404 if there's no such batch.
pub fn named(edit tx: Tx, code: Str) -> Batch {
  tx.one<Batch>("select * from {with_terms()} as found where code = {code}")
    else fail error.not_found("There's no batch with that code.")
}

data NewBatch is Json { code: Code, contract_id: Int, size: BatchSize }

fn add_batch(admin: Admin, edit tx: Tx, new: NewBatch) -> Created<Batch> {
  if tx.one<Int>("select id from {access.contracts()} where id = {new.contract_id}") is none {
    fail error.not_found("There's no such contract.")
  }

  added = tx.execute_and_count("""
    insert into {access.batches_for(admin)} (code, contract_id, size)
    values ({new.code}, {new.contract_id}, {new.size}) on conflict (code) do nothing
    """)
  if added == 0 {
    fail error.conflict("Another batch has that code.", code: "code_taken")
  }

  Created(named(edit tx, new.code))
}

fn list_batches(_: SignedIn<Text>, paging: Paging) -> Page<Batch> {
  db.page<Batch>(with_terms(), "id", paging.page())
}

fn show_batch(_: SignedIn<Text>, edit tx: Tx, code: Code) -> Batch { named(edit tx, code) }

// For a batch that was entered by mistake.
fn remove_batch(admin: Admin, edit tx: Tx, code: Code) {
  batch = named(edit tx, code)
  if tx.one<Int>("select 1 from {access.meters()} where batch_id = {batch.id} limit 1")
      is not none {
    fail error.conflict("The batch has meters.", code: "in_use")
  }

  tx.must_change("delete from {access.batches_for(admin)} where id = {batch.id}")
}
