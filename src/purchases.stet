// Purchases from the factory. Each starts the warranty of the meters that it lists.
import error
import json { Json }
import sql { Row }
import time { Date }
import server/db { Page, Tx }
import server/http { Created, SignedIn }
import server/row
import server/verbs { Verbs }
import ./access { Admin }
import ./batches
import ./fields { Code, Paging, Serials }
import ./meters
import ./warranty { Price }

pub fn add_routes(edit router: http.Router<Text>) {
  router.with(fields.long_lists, group => group.change("POST /purchases", add_purchase))
  router.read("GET /purchases", list_purchases)
  router.change("PUT /purchases/:id/price", correct_price)
  router.change("DELETE /purchases/:id", remove_purchase)
}

data NewPurchase is Json { batch: Code, purchased_on: Date, unit_price: Price, serials: Serials }

data Purchase is Json, Row {
  id: Int,
  batch_id: Int,
  purchased_on: Date,
  unit_price: Price,
  covered_through: Date,
}

fn add_purchase(admin: Admin, edit tx: Tx, new: NewPurchase) -> Created<Purchase> {
  fields.check_distinct(new.serials)
  fields.check_day("purchased_on", new.purchased_on, time.date(Moment.epoch()), "1970")
  batch = batches.named(edit tx, new.batch)
  covered_through = warranty.last_covered_day(new.purchased_on, batch.warranty_months)
    else panic("a purchase isn't in the future")

  purchase = row.required(tx.execute_one<Purchase>("""
    insert into {access.purchases_for(admin)} (batch_id, purchased_on, unit_price, covered_through)
    values ({batch.id}, {new.purchased_on}, {new.unit_price}, {covered_through}) returning *
    """))
  var delivery = meters.start_delivery(edit tx, new.serials, [batch])
  delivery.add(new.serials, new.batch, purchase.id, new.purchased_on, meters.already_registered)
  delivery.save(edit tx, access.meters_for(admin))
  Created(purchase)
}

fn list_purchases(_: SignedIn<Text>, paging: Paging) -> Page<Purchase> {
  db.page<Purchase>(access.purchases(), "id", paging.page())
}

data RightPrice is Json { unit_price: Price }

// For a price that was mistyped. A claim reads its price from its meter's purchase, which a
// replacement shares, so they all follow this one row.
fn correct_price(admin: Admin, edit tx: Tx, id: Int, right: RightPrice) -> Purchase {
  error.found(tx.execute_one<Purchase>("""
    update {access.purchases_for(admin)} set unit_price = {right.unit_price}
    where id = {id} returning *
    """))
}

// For a purchase that was entered by mistake. Its meters go with it.
fn remove_purchase(admin: Admin, edit tx: Tx, id: Int) {
  claimed = tx.one<Int>("""
    select claim.id from {access.claims()} join {access.meters()} on meter.serial = claim.serial
    where meter.purchase_id = {id} limit 1
    """)
  if claimed is some(claim_id) {
    fail error.conflict("Claim {claim_id} is for one of its meters.", code: "in_use")
  }

  tx.execute("delete from {access.meters_for(admin)} where purchase_id = {id}")
  tx.must_change("delete from {access.purchases_for(admin)} where id = {id}")
}
