// The routes refuse all of these writes first. Here they're sent straight to the database, as a
// later route with a mistake in it might.
import keys
import sql
import server/scenarios
import server/test_db
import ./helpers { ReceiptBody, admin, swap_for, too_late, total, with_team }
import ./main as server

with scenarios, Keys, keys.KeyChecks = helpers.test_keys()

fn expect_refused(by_rule: Str, statement: Sql) {
  with db.Pool = db.new_pool(), db.Db = test_db.of_scene() {
    _ = db.execute(db.unchecked(statement)) catch e {
      expect "{e.detail()}".contains(by_rule)
      return
    }
  }

  expect false
}

test "the database keeps the rules by itself" {
  with_team(team => {
    _ = helpers.buy("B", "2025-01-15", ["B0", "B1"])
    expect team.replace(team.send_back("A1"), "B2").int_at("id") == 1
    expect team.send_back("A2") == 2 and team.send_back("A3") == 3
    expect team.send_back("A4", verdict: :rejected) == 4
    expect team.send_back("B0", too_late) == 5
    expect team.log("A5").int_at("id") == 6

    expect_refused(
      "settlement_pkey",
      "insert into settlement values (1, 'credit', null, 'CN', now(), 1)",
    )
    expect_refused(
      "one_remedy",
      "insert into settlement values (2, 'credit', 'A9', 'CN', now(), 1)",
    )
    expect_refused(
      "remedy_was_earned",
      "insert into settlement values (4, 'credit', null, 'CN', now(), 1)",
    )
    expect_refused(
      "remedy_was_earned",
      "insert into settlement values (5, 'credit', null, 'CN', now(), 1)",
    )
    expect_refused(
      "replacement_shares_purchase",
      "insert into settlement values (2, 'replacement', 'B1', null, now(), 1)",
    )
    expect_refused("settlement_only_follows_meter", "update settlement set claim_id = 2")
    expect_refused("settlement_is_only_voided", "delete from settlement")
    expect_refused("labor_was_earned", "insert into labor_payment values (4, 'CN', now(), 1)")
    expect_refused("labor_was_earned", "insert into labor_payment values (5, 'CN', now(), 1)")
    expect_refused("one_claim_per_meter", "update claim set serial = 'A1' where id = 6")
    expect_refused("judged_after_shipping", "update claim set verdict = 'confirmed' where id = 6")
    expect_refused(
      "confirmation_is_kept",
      """
        with undone as (update claim set verdict = 'rejected' where id = 5)
        update batch set confirmed_faults = 0 where code = 'B'
        """,
    )
    expect_refused("faulty_if_past_threshold", "update batch set faulty_since = null")
    expect_refused(
      "meter_is_only_corrected",
      "update meter set purchase_id = 2 where serial = 'B2'",
    )
    repriced = "purchase_only_changes_price"
    expect_refused(repriced, "update purchase set covered_through = '2030-01-01'")
    expect_refused(repriced, "update purchase set unit_price = 4, purchased_on = '2025-01-14'")
    expect_refused(repriced, "update purchase set unit_price = 4, batch_id = 2")
    expect_refused("shipped_claim_is_kept", "delete from claim where id = 2")
    expect_refused(
      "only_a_late_failure_is_redated",
      "update claim set is_in_warranty = true where id = 5",
    )
  })
}

test "a contract is final but for its labor cost, and a batch stays under its own" {
  with_team(_ => {
    helpers.add_second_contract()
    rule = "contract_only_changes_labor"
    expect_refused(rule, "update contract set labor_cost = 1, warranty_months = 25 where id = 1")
    expect_refused(rule, "update contract set threshold_percent = 21 where id = 1")
    expect_refused(rule, "update contract set name = 'Other' where id = 1")
    expect_refused("contract_is_kept", "delete from contract where id = 2")
    expect_refused("batch_keeps_its_contract", "update batch set contract_id = 2 where code = 'A'")
  })
}

test "a labor payment is final" {
  with_team(team => {
    for n in 0..3 { _ = team.send_back("A{n}") }
    expect team.pay_labor(1).status() == 201

    expect_refused("labor_payment_pkey", "insert into labor_payment values (1, 'CN', now(), 1)")
    expect_refused("labor_payment_is_final", "update labor_payment set claim_id = 2")
    expect_refused("labor_payment_is_only_voided", "delete from labor_payment")

    // This refusal comes from the same rule, but doesn't name it.
    expect_refused("it failed", "truncate labor_payment")
    expect team.pay_labor(1).text_at("code") == "already_paid"
  })
}

test "a warranty's last day follows from the contract, and a claim's coverage from that day" {
  with_team(team => {
    expect_refused(
      "warranty_follows_contract",
      "insert into purchase values (9, 1, '2025-01-15', 40, '2027-01-14')",
    )
    expect_refused(
      "warranty_follows_contract",
      "insert into purchase values (9, 1, '2025-01-15', 40, '2027-01-16')",
    )
    expect_refused(
      "coverage_follows_dates",
      "insert into claim values (9, 'A1', 1, '2027-01-15', 'Blank display', false, 2)",
    )
    expect_refused(
      "coverage_follows_dates",
      "insert into claim values (9, 'A1', 1, '2027-01-16', 'Blank display', true, 2)",
    )

    _ = team.log("A1")
    expect_refused("only_a_late_failure_is_redated", "update claim set failed_on = '2027-02-01'")
  })
}

test "only an expired claim's date changes, on record, and its coverage follows" {
  with_team(team => {
    expect team.send_back("A1") == 1 and team.send_back("A2", too_late) == 2
    expect team.send_back("A3", too_late, :rejected) == 3

    (rule, follows) = ("only_a_late_failure_is_redated", "coverage_follows_new_date")
    expect_refused(rule, "update claim set failed_on = '2027-01-20' where id = 2")
    expect_refused(rule, """
      with kept as (insert into date_correction values (9, 1, '2026-06-01', 2))
      update claim set failed_on = '2026-05-01', times_redated = 1 where id = 1
      """)
    expect_refused(rule, """
      with kept as (insert into date_correction values (9, 3, '2027-02-01', 2))
      update claim set failed_on = '2027-01-20', times_redated = 1 where id = 3
      """)
    expect_refused(
      "new_dates_are_on_record",
      "update claim set failed_on = '2027-01-20', times_redated = 1 where id = 2",
    )
    expect_refused(follows, """
      with kept as (insert into date_correction values (9, 2, '2027-02-01', 2))
      update claim set failed_on = '2027-01-15', times_redated = 1 where id = 2
      """)
    expect_refused(follows, """
      with kept as (insert into date_correction values (9, 2, '2027-02-01', 2))
      update claim set failed_on = '2027-01-16', is_in_warranty = true, times_redated = 1 where id = 2
      """)

    expect team.redate(2, "2027-01-20").status() == 200
    expect_refused("date_correction_is_final", "update date_correction set corrected_by = 1")
    expect_refused(
      "date_correction_is_kept",
      "with lowered as (update claim set times_redated = 0) delete from date_correction",
    )

    // A claim that has been revived isn't expired.
    _ = team.send_back("A4")
    expect_refused(follows, """
      with kept as (insert into date_correction values (9, 2, '2027-01-20', 2))
      update claim set failed_on = '2027-01-21', times_redated = 2 where id = 2
      """)
  })
}

test "a batch's count and its faulty mark follow from its confirmed claims" {
  with_team(team => {
    for serial in ["A1", "A2"] { _ = team.send_back(serial) }
    expect team.send_back("A3", verdict: :rejected) == 3

    // Batch A is exactly at its threshold.
    expect_refused("faults_are_counted", "update batch set confirmed_faults = 1 where code = 'A'")
    expect_refused("faults_are_counted", "update batch set confirmed_faults = 1 where code = 'B'")
    expect_refused("faults_are_counted", "update claim set verdict = 'confirmed' where id = 3")
    expect_refused(
      "faulty_if_past_threshold",
      """
        with judged as (update claim set verdict = 'confirmed' where id = 3)
        update batch set confirmed_faults = 3 where code = 'A'
        """,
    )
    expect_refused("faulty_if_past_threshold", "update batch set size = 9 where code = 'A'")
    expect_refused(
      "faulty_only_past_threshold",
      "update batch set faulty_since = now() where code = 'A'",
    )
    expect_refused("batch_starts_sound", "insert into batch values (9, 'C', 1, 10, 0, now())")
  })
}

test "a batch's mark keeps its date, and stays once something was received because of it" {
  is_labor = each(false, true)
  with_team(team => {
    for n in 0..3 { _ = team.send_back("A{n}", too_late) }
    rule = "faulty_is_final_once_accepted"
    expect_refused(rule, "update batch set faulty_since = '2020-01-01' where code = 'A'")

    expect (if is_labor { team.pay_labor(1) } else { team.credit(1) }).status() == 201
    expect_refused(rule, "update batch set size = 1000, faulty_since = null where code = 'A'")
  })
}

test "only a confirmed late failure is superseded, for good, and its meter earns once" {
  with_team(team => {
    // Meters A0 to A2 have claims 1 to 3, which are rejected, and then claims 4 to 6.
    for n in 0..3 { _ = team.send_back("A{n}", verdict: :rejected) }
    for n in 0..2 { _ = team.send_back("A{n}", too_late) }
    expect team.judge("BOX1", ["A0"], :confirmed).status() == 200
    expect team.send_back("A2", too_late) == 6 and helpers.is_faulty("A")

    expect_refused("confirmation_is_kept", "update claim set verdict = 'rejected' where id = 4")
    expect_refused("one_claim_per_meter", "update claim set verdict = 'confirmed' where id = 4")
    expect_refused(
      "remedy_was_earned",
      "insert into settlement values (4, 'credit', null, 'CN', now(), 1)",
    )
    expect_refused("labor_was_earned", "insert into labor_payment values (4, 'CN', now(), 1)")

    expect_refused(
      "superseded_only_if_late",
      "update claim set verdict = 'superseded' where id = 2",
    )
    expect_refused(
      "superseded_only_if_late",
      """
        with dropped as (update claim set verdict = 'superseded' where id = 1)
        update batch set confirmed_faults = 2 where code = 'A'
        """,
    )

    // No route supersedes a claim that has been paid. If one did, the meter still wouldn't earn
    // twice.
    expect team.credit(5).status() == 201 and team.pay_labor(5).status() == 201
    with db.Pool = db.new_pool(), db.Db = test_db.of_scene() {
      _ = db.execute(db.unchecked("""
        with dropped as (update claim set verdict = 'superseded' where id = 5 returning serial)
        update claim set verdict = 'confirmed' where id = 2 and serial in (select * from dropped)
        """))
    }

    expect_refused(
      "meter_has_one_remedy",
      "insert into settlement values (2, 'credit', null, 'CN', now(), 1)",
    )
    expect_refused(
      "meter_has_one_labor_payment",
      "insert into labor_payment values (2, 'CN', now(), 1)",
    )
  })
}

test "only a replacement with no claims is corrected, on record, and it keeps its warranty" {
  with_team(team => {
    _ = helpers.buy("B", "2026-01-15", ["B0"])
    for n in 1..=2 { _ = team.replace(team.send_back("A{n}"), "B{n}") }
    _ = team.log("B2", "2027-02-20")
    expect team.credit(team.send_back("A3")).status() == 201

    rule = "meter_is_only_corrected"
    expect_refused(rule, "update meter set serial = 'A10' where serial = 'A9'")
    expect_refused(rule, "update meter set batch_id = 1 where serial = 'B1'")
    expect_refused(
      "claim_batch_id_serial_fkey",
      "update meter set serial = 'B9' where serial = 'B2'",
    )

    // With a correction on record, the rest still can't change.
    for serial in ["B3", "B1"] { expect team.correct(1, serial).status() == 200 }
    expect_refused(rule, "update meter set purchase_id = 2 where serial = 'B1'")
    expect_refused(rule, "update meter set received_on = '2020-01-01' where serial = 'B1'")
    expect_refused("correction_is_final", "update correction set serial = 'B4'")
    expect_refused("correction_is_kept", "delete from correction")

    follows = "settlement_only_follows_meter"
    expect_refused(follows, "update settlement set replacement_serial = 'A9' where claim_id = 1")
    expect_refused(follows, "update settlement set credit_reference = 'CN' where claim_id = 4")
    expect_refused(follows, """
      with removed as (delete from meter where serial = 'B1')
      update settlement set replacement_serial = 'B0' where claim_id = 1
      """)
  })
}

test "a claim only leaves its box when that's unpacked, and never once it has a verdict" {
  with_team(team => {
    expect team.send_back("A1", verdict: :rejected) == 1
    for serial in ["A2", "A3"] { _ = team.log(serial) }
    _ = team.ship("X", ["A2", "A3"])

    expect_refused("claim_stays_in_its_box", "update claim set box_id = null where id = 2")
    expect_refused("claim_stays_in_its_box", "update claim set box_id = 1 where id = 2")
    expect_refused(
      "claim_stays_in_its_box",
      "with moved as (update claim set box_id = 2 where id = 1) delete from box where id = 1",
    )
    expect_refused("box_is_fixed", "update box set shipped_on = '2020-01-01'")
    expect_refused("verdict_is_kept", "update claim set verdict = null where id = 1")
  })
}

test "a receipt adds up, and keeps its lines" {
  with_team(team => {
    for n in 0..3 { _ = team.send_back("A{n}") }
    expect team.receive(ReceiptBody { amount: 46.25, credits: ["A0"], labor: ["A0"] }).status()
      == 201
    expect team.replace(2, "B1").status() == 201

    expect_refused(
      "amount_is_sum_of_kept_lines",
      """
        with added as (insert into receipt values (2, 'CN-2', now(), 40.01, 1, 1)),
          priced as (insert into line_price values (2, 3, 40))
        insert into settlement values (3, 'credit', null, 'CN-2', now(), 1, 2)
        """,
    )
    expect_refused(
      "amount_is_sum_of_kept_lines",
      """
        with added as (insert into receipt values (2, 'CN-2', now(), 0, 1, 1)),
          costed as (insert into line_labor values (2, 3, 6.25))
        insert into labor_payment values (3, 'CN-2', now(), 1, 2)
        """,
    )
    expect_refused(
      "one_receipt_per_reference",
      "insert into receipt values (2, 'CN-1', now(), 0, 1, 1)",
    )

    kept = "lines_stand_or_are_all_void"
    expect_refused(kept, "insert into receipt values (2, 'CN-2', now(), 0, 1, 1)")
    expect_refused(kept, "insert into settlement values (3, 'credit', null, 'CN-1', now(), 1, 1)")
    expect_refused(kept, "insert into labor_payment values (3, 'CN-1', now(), 1, 1)")
    expect_refused(
      "settlement_only_follows_meter",
      "update settlement set receipt_id = 1 where claim_id = 2",
    )
    expect_refused("receipt_is_only_voided", "update receipt set amount = 40")
  })
}

test "a receipt keeps what each of its credits came to, which was its purchase's price" {
  with_team(team => {
    for n in 0..2 { _ = team.send_back("A{n}") }
    expect team.receive(ReceiptBody { amount: 40, credits: ["A0"] }).status() == 201

    expect_refused(
      "credits_are_priced",
      """
        with added as (insert into receipt values (2, 'CN-2', now(), 0, 1, 1))
        insert into settlement values (2, 'credit', null, 'CN-2', now(), 1, 2)
        """,
    )
    expect_refused("line_price_is_final", "update line_price set price = 4")
    expect_refused("line_price_is_kept", "delete from line_price")

    // The price that a void receipt had is no longer the meter's.
    expect helpers.set_price(1, 4).status() == 200 and team.void(1).status() == 200
    expect_refused(
      "credits_are_priced",
      """
        with added as (insert into receipt values (2, 'CN-2', now(), 40, 1, 1)),
          priced as (insert into line_price values (2, 1, 40))
        insert into settlement values (1, 'credit', null, 'CN-2', now(), 1, 2)
        """,
    )
  })
}

test "a receipt keeps what each of its labor lines came to, which was its contract's cost" {
  with_team(team => {
    for n in 0..3 { _ = team.send_back("A{n}") }
    expect team.receive(ReceiptBody { amount: 6.25, labor: ["A0"] }).status() == 201

    expect_refused(
      "labor_is_costed",
      """
        with added as (insert into receipt values (2, 'CN-2', now(), 0, 1, 1))
        insert into labor_payment values (2, 'CN-2', now(), 1, 2)
        """,
    )
    expect_refused(
      "labor_is_costed",
      """
        with added as (insert into receipt values (2, 'CN-2', now(), 6.26, 1, 1)),
          costed as (insert into line_labor values (2, 2, 6.26))
        insert into labor_payment values (2, 'CN-2', now(), 1, 2)
        """,
    )
    expect_refused("line_labor_is_final", "update line_labor set cost = 4")
    expect_refused("line_labor_is_kept", "delete from line_labor")
  })
}

test "a receipt is voided whole and on record, and stays so" {
  with_team(team => {
    for n in 0..3 { _ = team.send_back("A{n}") }
    _ = team.receive(ReceiptBody { amount: 46.25, credits: ["A0"], labor: ["A0"] })
    _ = team.receive(ReceiptBody {
      reference: "CN-2",
      amount: 0,
      replacements: [swap_for("A1", "B1")],
    })

    whole = "lines_stand_or_are_all_void"
    expect_refused("void_is_explained", "update receipt set voided_at = now()")
    expect_refused(whole, "update receipt set voided_at = now(), voided_by = 1, void_reason = 'No'")
    expect_refused(whole, """
      with kept as (insert into voided_line values (1, 1, 'labor'))
      delete from labor_payment
      """)

    // These keep the wrong line, and leave the replacement's meter behind.
    expect_refused(
      "labor_payment_is_only_voided",
      """
        with kept as (insert into voided_line values (1, 1, 'credit'), (1, 2, 'labor')),
          credit as (delete from settlement where receipt_id = 1), labor as (delete from labor_payment)
        update receipt set voided_at = now(), voided_by = 1, void_reason = 'No' where id = 1
        """,
    )
    expect_refused(
      "settlement_is_only_voided",
      """
        with kept as (insert into voided_line values (2, 2, 'replacement', 'B1', 'B')),
          removed as (delete from settlement where receipt_id = 2)
        update receipt set voided_at = now(), voided_by = 1, void_reason = 'No' where id = 2
        """,
    )

    expect team.void(1).status() == 200
    expect_refused("receipt_is_only_voided", "update receipt set void_reason = 'No' where id = 1")
    expect_refused(whole, "insert into settlement values (1, 'credit', null, 'CN-1', now(), 1, 1)")
    expect_refused("voided_line_is_final", "update voided_line set claim_id = 3")
    expect_refused(
      "voided_line_is_kept",
      """
        with added as (insert into voided_line values (1, 3, 'labor'))
        delete from voided_line where kind = 'labor'
        """,
    )
  })
}

// How many steps some earlier releases had.
const first_release = 23
const receipts_release = 72
const prices_release = 85

// On the simulated network, the later steps take longer than the 10 s that a scene waits by itself.
fn upgrade_from(release: Int, rows: Sql, scene: fn()) {
  test_db.run(server.main, Migrations.steps[..release], autostart: false, inserts: [rows], () => {
    scenarios.start([])
    expect scenarios.becomes_true(30s, () => admin().get("/healthz").end is :status(200))
    scene()
  })
}

test "the later rules accept the first release's rows, even a faulty batch that has since grown" {
  rows: Sql = """
    insert into contract values (1, 'Main', 24, 20, 6.25);
    insert into batch values (1, 'A', 1, 1000, 1, now()), (2, 'B', 1, 10, 0, null);
    insert into purchase values (1, 1, '2025-01-15', 40, '2027-01-15');
    insert into meter values ('A1', 1, 1, '2025-01-15');
    insert into box values (1, 'X', '2027-02-15', 1);
    insert into claim values (1, 'A1', 1, '2027-02-01', 'Blank', false, 1, now(), 1, 'confirmed')
    """
  upgrade_from(first_release, rows, () => {
    expect total() == "46.25"
    expect_refused("faults_are_counted", "update batch set confirmed_faults = 0")

    // Sending the size that it already has puts it right.
    expect helpers.set_size("A", 1000).status() == 200
    expect total() == "0.00"

    // Its claim has now expired, so its date can be corrected.
    expect admin().get("/claims/1").json_at("date_corrections") == "[]"
    expect helpers.add_team().redate(1, "2026-02-01").json_at("owed.total") == "40.00"
  })
}

test "a rejection and a replacement that the first release saved can be put right" {
  rows: Sql = """
    insert into contract values (1, 'Main', 24, 20, 6.25);
    insert into batch values (1, 'A', 1, 10, 2, null);
    insert into purchase values (1, 1, '2025-01-15', 40, '2027-01-15');
    insert into meter values
      ('A1', 1, 1, '2025-01-15'), ('A2', 1, 1, '2025-01-15'), ('R1O', 1, 1, '2026-08-01');
    insert into box values (1, 'X', '2026-07-01', 1), (2, 'Y', '2027-02-15', 1);
    insert into claim values
      (1, 'A1', 1, '2026-06-01', 'Blank', true, 1, now(), 1, 'rejected'),
      (2, 'A1', 1, '2027-02-01', 'Blank', false, 1, now(), 2, 'confirmed'),
      (3, 'A2', 1, '2026-06-01', 'Blank', true, 1, now(), 1, 'confirmed');
    insert into settlement values (3, 'replacement', 'R1O', null, '2026-08-01', 1)
    """
  upgrade_from(first_release, rows, () => {
    team = helpers.add_team()
    expect team.judge("X", ["A1"], :confirmed).status() == 200 and team.status("A1") == "superseded"
    expect team.correct(3, "R10", "A").text_at("replacement_serial") == "R10"
    expect total() == "40.00"

    // Its claims can go on a receipt, and its replacement belongs to none.
    expect team.receive(ReceiptBody { amount: 40, credits: ["A1"] }).status() == 201
    expect team.void(1).status() == 200 and total() == "40.00"
    expect team.status("A2") == "replaced" and not admin().get("/claims").contains("_receipt")
  })
}

test "receipts from before prices were kept are given theirs, even if they're void" {
  rows: Sql = """
    insert into contract values (1, 'Main', 24, 20, 6.25);
    insert into batch values (1, 'A', 1, 100, 0, null);
    insert into purchase values
      (1, 1, '2025-01-15', 400, '2027-01-15'), (2, 1, '2025-01-15', 55.5, '2027-01-15');
    insert into meter values
      ('A1', 1, 1, '2025-01-15'), ('A2', 1, 1, '2025-01-15'), ('A3', 1, 2, '2025-01-15'),
      ('R2', 1, 1, '2026-08-01');
    insert into box values (1, 'X', '2026-07-01', 1);
    with counted as (update batch set confirmed_faults = 3)
    insert into claim values
      (1, 'A1', 1, '2026-06-01', 'Blank', true, 1, now(), 1, 'confirmed'),
      (2, 'A2', 1, '2026-06-01', 'Blank', true, 1, now(), 1, 'confirmed'),
      (3, 'A3', 1, '2026-06-01', 'Blank', true, 1, now(), 1, 'confirmed');
    with added as (insert into receipt values (1, 'CN-1', '2026-08-01', 400, 1, 1))
    insert into settlement values (1, 'credit', null, 'CN-1', '2026-08-01', 1, 1);
    with kept as (insert into voided_line values (1, 1, 'credit')), gone as (delete from settlement)
    update receipt set voided_by = 1, voided_at = now(), void_reason = 'Wrong meter';
    with added as (insert into receipt values (2, 'CN-1', '2026-08-01', 455.5, 3, 1))
    insert into settlement values
      (1, 'credit', null, 'CN-1', '2026-08-01', 1, 2),
      (2, 'replacement', 'R2', null, '2026-08-01', 1, 2),
      (3, 'credit', null, 'CN-1', '2026-08-01', 1, 2)
    """
  upgrade_from(receipts_release, rows, () => {
    team = helpers.add_team()
    expect helpers.set_price(1, 40).status() == 200
    expect admin().get("/receipts/1").json_at("lines.0.amount") == "400.00"
    expect admin().get("/receipts/2").json_at("lines.0.amount") == "400.00"

    voided = team.void(2)
    expect List.filled_by(3, n => voided.json_at("lines.{n}.amount")) == ["400.00", "0.00", "55.50"]
    expect total() == "135.50"
  })
}

test "a price that a void brought back ends at the upgrade" {
  rows: Sql = """
    insert into contract values (1, 'Main', 24, 5, 6.25);
    insert into batch values (1, 'L', 1, 100, 0, null);
    insert into purchase values (1, 1, '2023-01-15', 400, '2025-01-15');
    insert into meter select 'L' || n, 1, 1, '2023-01-15' from generate_series(1, 3) as n;
    insert into box values (1, 'X', '2025-04-01', 1);
    with counted as (update batch set confirmed_faults = 3)
    insert into claim
    select n, 'L' || n, 1, '2024-06-01', 'Blank', true, 1, now(), 1, 'confirmed'
    from generate_series(1, 3) as n;
    insert into meter values ('L8', 1, 1, '2025-09-01'), ('L9', 1, 1, '2025-09-01');
    with added as (insert into receipt values (1, 'DN-20', '2025-09-01', 0, 2, 1)),
      priced as (insert into line_price values (1, 1, 400), (1, 2, 400))
    insert into settlement values
      (1, 'replacement', 'L8', null, '2025-09-01', 1, 1),
      (2, 'replacement', 'L9', null, '2025-09-01', 1, 1);
    update purchase set unit_price = 40;
    with kept as (
        insert into voided_line values (1, 1, 'replacement', 'L8', 'L'), (1, 2, 'replacement', 'L9', 'L')),
      held as (insert into held_price values (1, 400), (2, 400)),
      gone as (delete from settlement), removed as (delete from meter where serial in ('L8', 'L9'))
    update receipt set voided_by = 1, voided_at = now(), void_reason = 'Wrong meters'
    """
  upgrade_from(prices_release, rows, () => {
    expect total() == "120.00"
    expect not admin().get("/claims").contains("held_price")
    expect admin().get("/receipts/1").int_at("lines.size") == 2

    // Nor can a copy of that release, if it's still running, find one or add one.
    expect test_db.rows("select * from held_price") == []
    expect_refused("no_price_is_held", "insert into held_price values (1, 400)")
  })
}

test "labor that was paid before its cost could be corrected keeps its amount, even if it's void" {
  rows: Sql = """
    insert into contract values (1, 'Main', 24, 5, 9.10), (2, 'Second', 24, 5, 625);
    insert into batch values (1, 'M', 2, 10, 0, null), (2, 'P', 1, 10, 0, null);
    insert into purchase values (1, 1, '2023-01-15', 40, '2025-01-15');
    insert into meter select 'M' || n, 1, 1, '2023-01-15' from generate_series(1, 3) as n;
    insert into meter values ('P1', 2, 1, '2023-01-15');
    insert into box values (1, 'X', '2025-04-01', 1);
    with counted as (update batch set confirmed_faults = 5 - 2 * id, faulty_since = now())
    insert into claim
    select row_number() over (order by serial), serial, batch_id, '2024-06-01', 'Blank', true, 1,
      now(), 1, 'confirmed'
    from meter;
    with added as (insert into receipt values (1, 'CN-21', '2025-09-01', 634.10, 2, 1))
    insert into labor_payment values (1, 'CN-21', '2025-09-01', 1, 1), (4, 'CN-21', '2025-09-01', 1, 1);
    with kept as (insert into voided_line values (1, 1, 'labor'), (1, 4, 'labor')),
      gone as (delete from labor_payment)
    update receipt set voided_by = 1, voided_at = now(), void_reason = 'Wrong meter';
    with added as (insert into receipt values (2, 'CN-21', '2025-09-01', 625, 1, 1))
    insert into labor_payment values (1, 'CN-21', '2025-09-01', 1, 2);
    insert into labor_payment values (2, 'CN-7', '2025-09-01', 1)
    """
  upgrade_from(prices_release, rows, () => {
    expect admin().get("/owed").json_at("batches.0.total") == "745.00"
    for id in 1..=2 { expect helpers.set_labor(id, 6.25).status() == 200 }
    expect admin().get("/owed").json_at("batches.0.total") == "126.25"

    fields = ["amount", "lines.0.amount", "lines.1.amount"]
    expect fields.map(field => admin().get("/receipts/1").json_at(field))
      == ["634.10", "625.00", "9.10"]
    for field in fields[..2] { expect admin().get("/receipts/2").json_at(field) == "625.00" }

    expect helpers.add_team().void(2).json_at("lines.0.amount") == "625.00"
    expect admin().get("/owed").json_at("batches.0.total") == "132.50"
  })
}

// Postgres looks for a deleted row's children once for each row. With no index that begins with the
// key's columns, it may read a whole batch each time. Accounts and contracts are never deleted.
test "each foreign key to a row that can be deleted has an index" {
  helpers.with_server(() => {
    unindexed = test_db.rows("""
      select conname from pg_constraint
      where contype = 'f' and confrelid not in ('account'::regclass, 'contract'::regclass)
        and not exists (
          select 1 from pg_index
          where indrelid = conrelid and indpred is null and indisvalid
            and (indkey::int2[])[0:cardinality(conkey) - 1] @> conkey)
      """)
    expect unindexed == []
  })
}

const rules_file: Str = embed "schema/rules.stet"

// One that's left out of the steps would never run, and one that's dropped would still seem to
// hold.
test "rules.stet has just the rules that are in force" {
  declared =
    rules_file.lines().filter_map(line => "{(try line.strip_prefix("pub const ")).cut(' ').0}")
  helpers.with_server(() => {
    in_force = test_db.rows("""
      select distinct substring(tgname from '^st_rule_(.*)_[0-9]+$') from pg_trigger
      where not tgisinternal
      """)
    expect in_force.filter_map(row => copy row[0]).sorted() == declared.sorted()
  })
}
