import keys
import server/scenarios
import ./helpers { ReceiptBody, too_late, with_team }

with scenarios, Keys, keys.KeyChecks = helpers.test_keys()

test "a date that's refused is told its limits" {
  with_team(team => {
    id = team.send_back("A1", too_late)
    for day in ["2025-01-14", "2027-03-02"] {
      expect team.redate(id, day).text_at("error")
        == "failed_on: can't be before the meter was received, or after today"
    }

    expect team.redate(id, "2027-02-02").text_at("error")
      == "failed_on: can't be after the meter was shipped"

    receipt = ReceiptBody { received_on: "2027-03-02", amount: 40, credits: ["A1"] }
    expect team.receive(receipt).text_at("error")
      == "received_on: can't be before its meters were shipped, or after today"
  })
}
