// Meters, by serial number. A meter has no warranty of its own. It points to a purchase, which has.
import error
import json { Json }
import sql { Row, Writable }
import time { Date }
import server/db { Tx }
import server/http { SignedIn }
import server/verbs { Verbs }
import ./access { Meters, Stores }
import ./batches { Batch, Room }
import ./fields { Code }

pub fn add_routes(edit router: http.Router<Text>) {
  router.query("GET /meters/:serial", show_meter)
}

pub data Meter is Json, Row {
  serial: Text,
  batch_id: Int,
  batch: Text,
  received_on: Date,
  purchase_id: Int,
  purchased_on: Date,
  covered_through: Date,
  replaces: Text?,
  replaced_by: Text?,
}

data Swap is Row { failed: Text, replacement: Text? }

fn swaps() -> sql.Rows<Swap> {
  """
    select claim.serial as failed, settlement.replacement_serial as replacement
    from {access.settlements()} join {access.claims()} on claim.id = settlement.claim_id
    """
}

// Fails with 404 if there's no such meter.
pub fn with_serial(edit tx: Tx, serial: Str) -> Meter {
  found = tx.one<Meter>("""
    select meter.serial, meter.batch_id, batch.code as batch, meter.received_on,
      meter.purchase_id, purchase.purchased_on, purchase.covered_through,
      (select failed from {swaps()} as swap where replacement = meter.serial) as replaces,
      (select replacement from {swaps()} as swap where failed = meter.serial) as replaced_by
    from {access.meters()}
    join {access.batches()} on batch.id = meter.batch_id
    join {access.purchases()} on purchase.id = meter.purchase_id
    where meter.serial = {serial}
    """)
  found else fail unknown()
}

pub fn unknown() -> error.Error { error.not_found("There's no meter with that serial number.") }

// Those of the serial numbers that are registered, in the database's order.
pub fn known_among(edit tx: Tx, serials: [Code]) -> List<Text> {
  tx.all<Text>("select serial from {access.meters()} where serial = any({serials}) order by serial")
}

fn show_meter(_: SignedIn<Text>, edit tx: Tx, serial: Code) -> Meter {
  with_serial(edit tx, serial)
}

// ## Registering

data NewMeter is Row { serial: Text, batch_id: Int, purchase_id: Int, received_on: Date }

// New meters that arrive together, as a purchase or as replacements. They're checked as they're
// added, against what was read at the start, and they're all saved by one statement.
pub type Delivery {
  taken: Map<Text, Int>,  // the serial numbers that are already registered, and their order
  rooms: Map<Text, Room>,
  wanted: Map<Text, Int> = Map(),  // how many have been added to each batch
  added: List<NewMeter> = [],
}

// Takes the serial numbers and the batches of all that will be added. The serials have to be
// distinct.
pub fn start_delivery(edit tx: Tx, serials: [Code], made_in: [Batch]) -> Delivery {
  var taken = Map<Text, Int>()
  for at, serial in known_among(edit tx, serials) { taken[serial] = at }
  Delivery { taken, rooms: batches.rooms(edit tx, made_in) }
}

// Adds meters of one batch, under the warranty of a purchase. If any are already registered, it
// fails with what `if_taken` says of the lowest serial number.
pub fn Delivery.add(
  edit self,
  serials: [Code],
  batch: Code,
  purchase_id: Int,
  received_on: Date,
  if_taken: fn(Str) -> error.Error,
) {
  room = @rooms.get(batch) else fail batches.unknown()
  taken = serials.filter_map(serial => (copy try @taken.get(serial), copy serial))
  if taken.min() is some((_, serial)) { fail if_taken(serial) }

  edit wanted = @wanted.get_or_insert(batch, 0)
  wanted += serials.size
  room.check_fits(wanted)
  for serial in serials {
    @added.push(NewMeter { serial, batch_id: room.batch_id, purchase_id, received_on })
  }
}

pub fn Delivery.save(self, edit tx: Tx, table_rows: Writable<Meters, sql.Everyone>) {
  _ = tx.insert_all(table_rows, @added)
}

pub fn already_registered(serial: Str) -> error.Error {
  fields.about(serial, error.conflict("is already registered", code: "serial_taken"))
}

// ## Replacements that were recorded by mistake

pub data Claimed is Row { claim_id: Int, serial: Text }

// A claim for the lowest of these serial numbers that has one. Even a rejected claim keeps a
// replacement from being corrected or removed.
pub fn first_claimed(edit tx: Tx, serials: [Text]) -> Claimed? {
  tx.one<Claimed>("""
    select id as claim_id, serial from {access.claims()}
    where serial = any({serials}) order by serial limit 1
    """)
}

// Gives a meter another serial number or batch, or both. It keeps its purchase, and so its
// warranty. The database carries the serial number over to the settlement that names it.
pub fn correct(stores: Stores, edit tx: Tx, meter: Meter, serial: Code, batch: Batch) {
  if serial != meter.serial and known_among(edit tx, [serial]).has(serial) {
    fail already_registered(serial)
  }

  if batch.id.value != meter.batch_id { batches.room_in(edit tx, batch).check_fits(1) }

  tx.must_change("""
    update {access.meters_to_replace(stores)} set serial = {serial}, batch_id = {batch.id}
    where serial = {meter.serial}
    """)
}

// For replacements whose receipt is void.
pub fn remove_replacements(stores: Stores, edit tx: Tx, serials: [Text]) {
  if first_claimed(edit tx, serials) is some(claimed) {
    fail fields.about(claimed.serial, error.conflict("has a claim", code: "in_use"))
  }

  tx.execute("delete from {access.meters_to_replace(stores)} where serial = any({serials})")
}
