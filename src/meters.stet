// Meters, by serial number. A meter has no warranty of its own. It points to a purchase, which has.
import error
import json { Json }
import sql { Row, Writable }
import time { Date }
import server/db { Tx }
import server/http { SignedIn }
import server/verbs { Verbs }
import ./access { Meters, Stores }
import ./batches { Batch, Room }
import ./fields { Code }

pub fn add_routes(edit router: http.Router<Text>) {
  router.query("GET /meters/:serial", show_meter)
}

pub data Meter is Json, Row {
  serial: Text,
  batch_id: Int,
  batch: Text,
  received_on: Date,
  purchase_id: Int,
  purchased_on: Date,
  covered_through: Date,
  replaces: Text?,
  replaced_by: Text?,
}

data Swap is Row { failed: Text, replacement: Text? }

fn swaps() -> sql.Rows<Swap> {
  """
    select claim.serial as failed, settlement.replacement_serial as replacement
    from {access.settlements()} join {access.claims()} on claim.id = settlement.claim_id
    """
}

// Fails with 404 if there's no such meter.
pub fn with_serial(edit tx: Tx, serial: Str) -> Meter {
  found = tx.one<Meter>("""
    select meter.serial, meter.batch_id, batch.code as batch, meter.received_on,
      meter.purchase_id, purchase.purchased_on, purchase.covered_through,
      (select failed from {swaps()} as swap where replacement = meter.serial) as replaces,
      (select replacement from {swaps()} as swap where failed = meter.serial) as replaced_by
    from {access.meters()}
    join {access.batches()} on batch.id = meter.batch_id
    join {access.purchases()} on purchase.id = meter.purchase_id
    where meter.serial = {serial}
    """)
  found else fail unknown()
}

pub fn unknown() -> error.Error { error.not_found("There's no meter with that serial number.") }

pub fn known_among(edit tx: Tx, serials: [Code]) -> Set<Text> {
  Set.of(tx.all<Text>("select serial from {access.meters()} where serial = any({serials})"))
}

fn show_meter(_: SignedIn<Text>, edit tx: Tx, serial: Code) -> Meter {
  with_serial(edit tx, serial)
}

data NewMeter is Row { serial: Text, batch_id: Int, purchase_id: Int, received_on: Date }

// Adds new meters to a batch, under the warranty of a purchase. The serials have to be distinct.
pub fn register(
  edit tx: Tx,
  table_rows: Writable<Meters, sql.Everyone>,
  serials: [Code],
  batch: Batch,
  purchase_id: Int,
  received_on: Date,
) {
  check_unknown(edit tx, serials)
  check_room(edit tx, batch, serials.size)

  batch_id = batch.id.value
  new = serials.map(serial => NewMeter { serial, batch_id, purchase_id, received_on })
  _ = tx.insert_all(table_rows, new)
}

// Gives a meter another serial number or batch, or both. It keeps its purchase, and so its
// warranty. The database carries the serial number over to the settlement that names it.
pub fn correct(stores: Stores, edit tx: Tx, meter: Meter, serial: Code, batch: Batch) {
  if serial != meter.serial { check_unknown(edit tx, [serial]) }
  if batch.id.value != meter.batch_id { check_room(edit tx, batch, 1) }

  tx.must_change("""
    update {access.meters_to_replace(stores)} set serial = {serial}, batch_id = {batch.id}
    where serial = {meter.serial}
    """)
}

fn check_unknown(edit tx: Tx, serials: [Code]) {
  taken = tx.one<Text>(
    "select serial from {access.meters()} where serial = any({serials}) order by serial limit 1"
  )
  if taken is some(serial) {
    fail fields.about(serial, error.conflict("is already registered", code: "serial_taken"))
  }
}

fn check_room(edit tx: Tx, batch: Batch, wanted: Int) {
  check_fits(batch.size, batches.count_meters(edit tx, batch), wanted)
}

fn check_fits(size: Int, registered: Int, wanted: Int) {
  if wanted > size - registered {
    fail error.conflict(
      "The batch has {size} meters, and {registered} are already registered.",
      code: "batch_full",
    )
  }
}

// Replacements that arrive together, from any batches. Each is checked as it's added, against what
// was read at the start, and they're all saved by one statement.
pub type Delivery {
  taken: Set<Text>,
  rooms: Map<Text, Room>,
  wanted: Map<Text, Int> = Map(),  // how many have been added to each batch
  added: List<NewMeter> = [],
}

// Takes the serial number and the batch of each meter that will be added. The serials have to be
// distinct.
pub fn start_delivery(edit tx: Tx, serials: [Code], codes: [Code]) -> Delivery {
  Delivery { taken: known_among(edit tx, serials), rooms: batches.rooms(edit tx, codes) }
}

pub fn Delivery.add(edit self, serial: Code, batch: Code, purchase_id: Int, received_on: Date) {
  room = @rooms.get(batch) else fail batches.unknown()
  if @taken.has(serial) {
    fail error.conflict("Its replacement is already registered.", code: "serial_taken")
  }

  edit wanted = @wanted.get_or_insert(batch, 0)
  wanted += 1
  check_fits(room.size, room.registered, wanted)
  @added.push(NewMeter { serial, batch_id: room.id, purchase_id, received_on })
}

pub fn Delivery.save(self, stores: Stores, edit tx: Tx) {
  _ = tx.insert_all(access.meters_to_replace(stores), @added)
}

// For replacements whose receipt is void. Fails if one of them has a claim, even a rejected one.
pub fn remove_replacements(stores: Stores, edit tx: Tx, serials: [Text]) {
  claimed = tx.one<Text>(
    "select serial from {access.claims()} where serial = any({serials}) order by serial limit 1"
  )
  if claimed is some(serial) {
    fail fields.about(serial, error.conflict("has a claim", code: "in_use"))
  }

  tx.execute("delete from {access.meters_to_replace(stores)} where serial = any({serials})")
}
