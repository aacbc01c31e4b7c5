import keys
import server/scenarios
import ./helpers { Team, admin, in_warranty, too_late, total, with_team }

with scenarios, Keys, keys.KeyChecks = helpers.test_keys()

type Stage = logged | shipped | rejected | confirmed | replaced | credited

// Takes a new meter's claim as far as the server lets it go toward `stage`.
fn add_claim(team: Team, serial: Str, failed_on: Str, stage: Stage, pays_labor: Bool) {
  id = team.log(serial, failed_on).int_at("id")
  if stage == :logged { return }
  _ = team.ship(serial, [serial])
  if stage == :shipped { return }
  _ = team.judge(serial, [serial], if stage == :rejected { :rejected } else { :confirmed })
  if stage == :replaced { _ = team.replace(id, "NEW{id}", batch: "SOUND") }
  if stage == :credited { _ = team.credit(id) }
  if pays_labor { _ = team.pay_labor(id) }
}

fn add_superseded_claim(team: Team, serial: Str) {
  first = team.send_back(serial, verdict: :rejected)
  _ = team.send_back(serial, too_late)
  _ = team.judge("BOX{first}", [serial], :confirmed)
}

fn add_every_kind_of_claim(team: Team) {
  add_superseded_claim(team, "A0")
  for n in 1..3 { _ = team.send_back("A{n}") }
  _ = team.pay_labor(1)  // This keeps A faulty as it grows.
  _ = helpers.set_size("A", 100)
  _ = helpers.add_batch("SOUND", size: 1000)
  _ = helpers.buy("SOUND", "2025-01-15", ["S0"])
  add_superseded_claim(team, "S0")

  for (batch, pays_labor) in [("SOUND", false), ("A", false), ("A", true)] {
    for failed_on in [in_warranty, too_late] {
      for stage in Stage.all {
        serial = "{batch}-{pays_labor}-{failed_on}-{stage}".upper_ascii()
        _ = helpers.buy(batch, "2025-01-15", [serial])
        add_claim(team, serial, failed_on, stage, pays_labor)
      }
    }
  }
}

data Listed is Json { id: Int, status: Status, owed: Debt }
data Listing is Json { items: List<Listed>, next: Text? }

// Reads all of the pages.
fn listed(query: Str) -> List<Listed> {
  var items = List<Listed>(), after = ""
  loop {
    page = json.decode<Listing>(admin().get("/claims?limit=7&after={after}&{query}").body)
    items.append(page.items)
    after = page.next else return items
  }
}

test "each filter lists just the claims that are shown that way" {
  with_team(team => {
    add_every_kind_of_claim(team)
    everything = listed("")
    expect everything.size == 42

    for status in Status.all {
      expected = everything.filter(item => item.status == status)
      expect not expected.is_empty() and listed("status={status}") == expected
    }

    expect listed("outstanding=true") == everything.filter(item => item.owed != Debt {})
    expect listed("outstanding=false") == everything.filter(item => item.owed == Debt {})
    expect total() == everything.sum(item => item.owed.total).text()
    expect admin().get("/claims?status=lost").status() == 400
  })
}
