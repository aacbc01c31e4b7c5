import keys
import server/scenarios
import ./helpers { ReceiptBody, buy, swap_for, with_team }

with scenarios, Keys, keys.KeyChecks = helpers.test_keys()

test "each route has its own words for a serial number that's taken, and the same for a full batch" {
  with_team(team => {
    (owed, replaced) = (team.send_back("A1"), team.send_back("A2"))
    _ = team.replace(replaced, "B2")

    (taken, full) =
      ("A9: is already registered", "The batch has 10 meters, and 10 are already registered.")
    for (serial, alone, on_receipt) in [
      ("A9", taken, "Its replacement is already registered."),
      ("A10", full, full),
    ] {
      expect buy("A", "2025-01-15", ["A11", serial]).text_at("error") == alone
      expect team.replace(owed, serial, "A").text_at("error") == alone
      expect team.correct(replaced, serial, "A").text_at("error") == alone

      receipt = ReceiptBody { amount: 0, replacements: [swap_for("A1", serial, "A")] }
      expect team.receive(receipt).text_at("error") == "A1: {on_receipt}"
    }
  })
}

test "a replacement's claim is named to its correction, and its serial number to its void" {
  with_team(team => {
    for serial in ["A1", "A2"] { _ = team.send_back(serial) }
    replacements = [swap_for("A1", "B2"), swap_for("A2", "B1")]
    _ = team.receive(ReceiptBody { amount: 0, replacements })
    for serial in ["B2", "B1"] { _ = team.log(serial, "2027-02-20") }

    expect team.correct(1, "B3").text_at("error") == "Claim 3 is for that replacement."
    expect team.void(1).text_at("error") == "B1: has a claim"
  })
}
