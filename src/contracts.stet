// The terms agreed with the factory. Only the labor cost can be corrected, since claims have been
// decided by the others.
import error
import json { Json }
import sql { Row }
import server/db { Page, Tx }
import server/http { Created, SignedIn }
import server/row_ids { Id }
import server/verbs { Verbs }
import ./access { Admin, Contracts }
import ./fields { Name, Paging }
import ./warranty { Months, Percent, Price }

pub fn add_routes(edit router: http.Router<Text>) {
  router.change("POST /contracts", add_contract)
  router.read("GET /contracts", list_contracts)
  router.change("PUT /contracts/:id/labor", correct_labor)
}

data NewContract is Json {
  name: Name,
  warranty_months: Months,
  threshold_percent: Percent,
  labor_cost: Price,
}

data Contract is Json, Row {
  id: Id<Contracts>,
  name: Text,
  warranty_months: Months,
  threshold_percent: Percent,
  labor_cost: Price,
}

fn add_contract(admin: Admin, edit tx: Tx, new: NewContract) -> Created<Contract> {
  added = tx.execute_one<Contract>("""
    insert into {access.contracts_for(admin)} (name, warranty_months, threshold_percent, labor_cost)
    values ({new.name}, {new.warranty_months}, {new.threshold_percent}, {new.labor_cost})
    on conflict (name) do nothing returning *
    """)
  Created(added else fail error.conflict("Another contract has that name.", code: "name_taken"))
}

fn list_contracts(_: SignedIn<Text>, paging: Paging) -> Page<Contract> {
  db.page<Contract>(access.contracts(), "id", paging.page())
}

data RightLabor is Json { labor_cost: Price }

// For a cost that was mistyped. A claim reads it from its batch's contract, so they all follow this
// one row.
fn correct_labor(admin: Admin, edit tx: Tx, id: Int, right: RightLabor) -> Contract {
  error.found(tx.execute_one<Contract>("""
    update {access.contracts_for(admin)} set labor_cost = {right.labor_cost}
    where id = {id} returning *
    """))
}
