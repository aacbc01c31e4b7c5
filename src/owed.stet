// What the factory still owes, in all and for each batch.
import format { Flat }
import json { Json }
import sql { Row }
import server/db
import server/http { SignedIn }
import server/verbs { Verbs }
import ./claims
import ./debt { Debt, Lot }

pub fn add_routes(edit router: http.Router<Text>) { router.read("GET /owed", show_owed) }

data BatchLot is Row { batch: Text, lot: Lot }
data BatchDebt is Json { batch: Text, is_faulty: Bool, debt: Flat<Debt> }
data Statement is Json { debt: Flat<Debt>, batches: List<BatchDebt> }

// The database only counts the claims that are alike. debt.stet decides what each lot is worth.
fn show_owed(_: SignedIn<Text>) -> Statement {
  counted = db.all<BatchLot>("""
    select batch, unit_price, labor_cost, count(*) as claims, labor_cost = 0 as is_labor_free,
      is_shipped, verdict, is_in_warranty, is_batch_faulty, remedy, is_labor_paid
    from {claims.all()} as found
    group by batch, unit_price, labor_cost,
      is_shipped, verdict, is_in_warranty, is_batch_faulty, remedy, is_labor_paid
    order by batch
    """)

  var batches = List<BatchDebt>()
  for batch, rows in counted.group_by(each => copy each.batch) {
    owed = debt.add_up(rows.map(each => each.lot))
    is_faulty = rows.any(each => each.lot.facts.is_batch_faulty)
    if owed != Debt {} {
      batches.push(BatchDebt { batch, is_faulty, debt: Flat(owed) })
    }
  }

  Statement { debt: Flat(debt.add_up(counted.map(each => each.lot))), batches }
}
