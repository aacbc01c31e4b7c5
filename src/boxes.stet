// Stores send failed meters back to the factory in boxes.
import error
import json { Json }
import sql { Row }
import time { Date }
import server/db { Page, Tx }
import server/http { Created, SignedIn }
import server/row_ids { Id }
import server/verbs { Verbs }
import ./access { Boxes, Stores }
import ./fields { Code, Paging, Serials }

pub fn add_routes(edit router: http.Router<Text>) {
  router.with(fields.long_lists, group => group.change("POST /boxes", ship))
  router.read("GET /boxes", list_boxes)
  router.query("GET /boxes/:label", show_box)
  router.change("DELETE /boxes/:label", unpack)
}

pub data ShippedBox is Json, Row {
  id: Id<Boxes>,
  label: Text,
  shipped_on: Date,
  shipped_by: Int,
  meters: Int,
  unanswered: Int,
}

fn with_counts() -> sql.Rows<ShippedBox> {
  """
    select box.*, packed.meters, packed.unanswered
    from {access.boxes()} cross join lateral (
      select count(*) as meters, count(*) filter (where verdict is null) as unanswered
      from {access.claims()} where box_id = box.id) as packed
    """
}

// Fails with 404 if there's no such box.
pub fn labeled(edit tx: Tx, label: Str) -> ShippedBox {
  tx.one<ShippedBox>("select * from {with_counts()} as found where label = {label}")
    else fail error.not_found("There's no box with that label.")
}

data NewBox is Json { label: Code, shipped_on: Date, serials: Serials }
data Waiting is Row { id: Int, serial: Text, failed_on: Date }

fn ship(stores: Stores, edit tx: Tx, new: NewBox) -> Created<ShippedBox> {
  fields.check_distinct(new.serials)
  waiting = tx.all<Waiting>("""
    select id, serial, failed_on from {access.claims()}
    where serial = any({new.serials}) and box_id is null
    """)
  ready = Set.of(waiting.map(each => copy each.serial))
  if new.serials.first_where(serial => not ready.has(serial)) is some(serial) {
    fail fields.about(serial, error.conflict("has no claim waiting for a box", code: "not_waiting"))
  }

  latest = waiting.max_by(each => each.failed_on) else panic("a box isn't empty")
  fields.check_day("shipped_on", new.shipped_on, latest.failed_on, "one of its meters failed")

  id = tx.execute_one<Int>("""
    insert into {access.boxes_for(stores)} (label, shipped_on, shipped_by)
    values ({new.label}, {new.shipped_on}, {stores.id}) on conflict (label) do nothing returning id
    """)
    else fail error.conflict("Another box has that label.", code: "label_taken")

  ids = waiting.map(each => each.id)
  tx.execute("update {access.claims_to_pack(stores)} set box_id = {id} where id = any({ids})")
  Created(labeled(edit tx, new.label))
}

fn list_boxes(_: SignedIn<Text>, paging: Paging) -> Page<ShippedBox> {
  db.page<ShippedBox>(with_counts(), "id", paging.page())
}

fn show_box(_: SignedIn<Text>, edit tx: Tx, label: Code) -> ShippedBox { labeled(edit tx, label) }

// For a box that was entered by mistake, or came back unopened. Its claims wait for another.
fn unpack(stores: Stores, edit tx: Tx, label: Code) {
  box = labeled(edit tx, label)
  if box.unanswered < box.meters {
    fail error.conflict("The factory has begun to answer for that box.", code: "in_use")
  }

  tx.execute("update {access.claims_to_pack(stores)} set box_id = null where box_id = {box.id}")
  tx.must_change("delete from {access.boxes_for(stores)} where id = {box.id}")
}
