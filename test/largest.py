#!/usr/bin/env python3
"""Takes the largest purchase, box, verdicts and receipt through two busy copies of the server."""
import itertools
import os
import shutil
import time
from concurrent.futures import ThreadPoolExecutor

from harness import ADMIN, add_team, at_once, insert_failures, meanwhile, must, send, serving, timed

METERS = 10_000
PRICE = 1_000_000
RACES = 200
SUPERSEDED = int(os.environ.get("SUPERSEDED", 200))  # slow/superseded.sh makes this a full box.
IS_SLOW = "SLOW" in os.environ  # slow/receipts.sh sets this.


def scene():
    technician, stores, factory = add_team()
    terms = {"name": "Main", "warranty_months": 12, "threshold_percent": 50, "labor_cost": PRICE}
    contract = must(ADMIN, "POST", "/contracts", terms)["id"]
    for code in "ABC":
        must(ADMIN, "POST", "/batches", {"code": code, "contract_id": contract, "size": METERS})

    names = (f"C{n}" for n in itertools.count())

    def log_a_failure_each_second():
        failure = {"serial": "SPARE", "failed_on": "2022-01-01", "symptom": "Relay stuck"}
        claim = must(technician, "POST", "/claims", failure)["id"]
        must(technician, "DELETE", f"/claims/{claim}")
        time.sleep(1)

    # Each role writes, through the second copy. It leaves nothing owed.
    def see_a_meter_through():
        name, day = next(names), "2020-06-01"

        def post(token, path, body):
            return must(token, "POST", path, body, copy=1)

        post(ADMIN, "/purchases", {**purchase, "batch": "C", "serials": [name]})
        failure = {"serial": name, "failed_on": day, "symptom": "Blank display"}
        claim = post(technician, "/claims", failure)["id"]
        post(stores, "/boxes", {"label": name, "shipped_on": day, "serials": [name]})
        verdict = {"serial": name, "verdict": "confirmed"}
        post(factory, f"/boxes/{name}/verdicts", {"verdicts": [verdict]})
        post(stores, f"/claims/{claim}/credit", {"reference": name, "received_on": day})
        time.sleep(0.2)

    # A long write has to be saved at the first try while others work, and mustn't cost them theirs.
    def while_busy(token, method, path, body=None):
        with meanwhile(log_a_failure_each_second, see_a_meter_through):
            return timed(token, method, path, body)

    serials = [f"{n:064}" for n in range(METERS)]
    purchase = {"batch": "A", "purchased_on": "2020-01-01", "unit_price": PRICE, "serials": serials}
    must(ADMIN, "POST", "/purchases", {**purchase, "batch": "C", "serials": ["SPARE"]})
    assert send(ADMIN, "POST", "/purchases", {**purchase, "serials": serials + ["X"]})[0] == 400
    mistake = while_busy(ADMIN, "POST", "/purchases", purchase)["id"]
    while_busy(ADMIN, "DELETE", f"/purchases/{mistake}")
    timed(ADMIN, "POST", "/purchases", purchase)

    # The quicker of two tries, in case the machine stalls.
    def seconds_to_remove_a_purchase():
        must(ADMIN, "PUT", "/batches/A/size", {"size": 2 * METERS})
        spares = {**purchase, "serials": [f"S{n}" for n in range(METERS)]}
        tries = []
        for _ in range(2):
            path = f"/purchases/{must(ADMIN, 'POST', '/purchases', spares)['id']}"
            start = time.monotonic()
            timed(ADMIN, "DELETE", path)
            tries.append(time.monotonic() - start)
        must(ADMIN, "PUT", "/batches/A/size", {"size": METERS})
        return min(tries)

    with_no_claims = seconds_to_remove_a_purchase()

    def log_late_failures(failed, day):
        if not IS_SLOW and shutil.which("psql"):
            return insert_failures(failed, day, is_in_warranty=False)

        def log_late_failure(n):
            failure = {"serial": failed[n], "failed_on": day, "symptom": "Relay stuck"}
            return must(technician, "POST", "/claims", failure, copy=n % 2)["id"]

        return at_once(log_late_failure, range(len(failed)))

    ids = log_late_failures(serials, "2022-01-01")
    assert seconds_to_remove_a_purchase() < 8 * with_no_claims, "other meters' claims slow it down"

    box = {"label": "X", "shipped_on": "2022-02-01", "serials": serials}
    while_busy(stores, "POST", "/boxes", box)
    while_busy(stores, "DELETE", "/boxes/X")
    timed(stores, "POST", "/boxes", box)
    assert timed(stores, "GET", "/owed")["verdicts"] == METERS

    verdicts = [{"serial": each, "verdict": "confirmed", "note": "n" * 60} for each in serials]
    answered = while_busy(factory, "POST", "/boxes/X/verdicts", {"verdicts": verdicts})
    assert answered["unanswered"] == 0
    assert timed(stores, "GET", "/owed")["total"] == METERS * 2 * PRICE
    assert len(timed(stores, "GET", "/claims?outstanding=true&batch=A")["items"]) == 200

    # One copy is asked for a replacement, while the other is asked for a credit.
    def settle(n):
        claim, copy = ids[n // 2], n % 2
        remedy, body = [
            ("replacement", {"serial": f"R{claim}", "batch": "B"}),
            ("credit", {"reference": "CN-1"}),
        ][copy]
        body["received_on"] = "2022-06-01"
        return send(stores, "POST", f"/claims/{claim}/{remedy}", body, copy)[0]

    statuses = at_once(settle, range(2 * RACES))
    for n in range(RACES):
        assert sorted(statuses[2 * n : 2 * n + 2]) == [201, 409], statuses[2 * n : 2 * n + 2]
    assert timed(stores, "GET", "/owed")["meters"] == METERS - RACES

    # Every meter of a batch is rejected in warranty, fails again too late, and is then accepted.
    def supersede_a_box():
        many = [f"D{n:063}" for n in range(SUPERSEDED)]
        batch = {"code": "D", "contract_id": contract, "size": 2 * SUPERSEDED}
        must(ADMIN, "POST", "/batches", batch)
        must(ADMIN, "POST", "/purchases", {**purchase, "batch": "D", "serials": many})

        def answers(verdict):
            return {"verdicts": [{"serial": each, "verdict": verdict} for each in many]}

        trips = [("Y", "2020-06-01", "rejected"), ("Z", "2022-01-01", "confirmed")]
        for label, day, verdict in trips:

            def log_failure(n):
                failure = {"serial": many[n], "failed_on": day, "symptom": "Relay stuck"}
                must(technician, "POST", "/claims", failure, copy=n % 2)

            at_once(log_failure, range(SUPERSEDED))
            timed(stores, "POST", "/boxes", {"label": label, "shipped_on": day, "serials": many})
            timed(factory, "POST", f"/boxes/{label}/verdicts", answers(verdict))

        before = timed(stores, "GET", "/owed")["total"]
        while_busy(factory, "POST", "/boxes/Y/verdicts", answers("confirmed"))
        assert timed(stores, "GET", "/owed")["total"] == before + SUPERSEDED * PRICE
        assert len(timed(stores, "GET", "/claims?status=superseded")["items"]) == 200

        # It's exactly at its threshold, so one less makes it faulty.
        for size, owed in [(2 * SUPERSEDED - 1, 2), (100_000_000, 1)]:
            while_busy(ADMIN, "PUT", "/batches/D/size", {"size": size})
            assert timed(stores, "GET", "/owed")["total"] == before + owed * SUPERSEDED * PRICE

    supersede_a_box()

    # One copy records a credit or labor, while the other is given a size that would end the claim.
    def race_a_receipt_and_a_size(n):
        name, day = f"E{n}", "2022-01-01"
        must(ADMIN, "POST", "/batches", {"code": name, "contract_id": contract, "size": 1})
        must(ADMIN, "POST", "/purchases", {**purchase, "batch": name, "serials": [name]})
        failure = {"serial": name, "failed_on": day, "symptom": "Relay stuck"}
        claim = must(technician, "POST", "/claims", failure)["id"]
        must(stores, "POST", "/boxes", {"label": name, "shipped_on": day, "serials": [name]})
        verdict = {"serial": name, "verdict": "confirmed"}
        must(factory, "POST", f"/boxes/{name}/verdicts", {"verdicts": [verdict]})

        path = f"/claims/{claim}/{['credit', 'labor'][n % 2]}"
        note = {"reference": name, "received_on": day}
        with ThreadPoolExecutor(2) as pool:
            receipt = pool.submit(send, stores, "POST", path, note, 1)
            pool.submit(must, ADMIN, "PUT", f"/batches/{name}/size", {"size": 100}).result()
        is_faulty = "faulty_since" in must(ADMIN, "GET", f"/batches/{name}")
        assert receipt.result()[0] == (201 if is_faulty else 409), (receipt.result(), is_faulty)
        return is_faulty

    kept = [race_a_receipt_and_a_size(n) for n in range(RACES // 4)]
    print(f"{sum(kept)} of {len(kept)} receipts came before the size", flush=True)

    # Batch A is the largest that a replacement can move to.
    must(ADMIN, "PUT", "/batches/A/size", {"size": METERS + 1})
    claim = must(stores, "GET", "/claims?status=replaced&limit=1")["items"][0]["id"]
    right = {"serial": "R" * 64, "batch": "A"}
    assert len(while_busy(stores, "PUT", f"/claims/{claim}/replacement", right)["corrections"]) == 1

    terms = {"name": "Receipts", "warranty_months": 24, "threshold_percent": 5, "labor_cost": 6.25}
    receipt_terms = must(ADMIN, "POST", "/contracts", terms)["id"]

    def add_faulty_batch(code):
        failed = [f"{code}{n:063}" for n in range(METERS)]
        bought = {"batch": code, "purchased_on": "2023-01-15", "unit_price": 400, "serials": failed}
        must(ADMIN, "POST", "/batches", {"code": code, "contract_id": receipt_terms, "size": METERS})
        must(ADMIN, "POST", "/purchases", bought)
        log_late_failures(failed, "2025-03-01")
        timed(stores, "POST", "/boxes", {"label": code, "shipped_on": "2025-04-01", "serials": failed})
        verdicts = [{"serial": each, "verdict": "confirmed"} for each in failed]
        timed(factory, "POST", f"/boxes/{code}/verdicts", {"verdicts": verdicts})
        return failed

    def owed_by_batch():
        return {each["batch"]: each["total"] for each in must(ADMIN, "GET", "/owed")["batches"]}

    def within_ten_seconds(path, body):
        start = time.monotonic()
        reply = timed(stores, "POST", path, body)
        assert time.monotonic() - start < 10, path
        return reply

    # One receipt credits a whole batch and pays its labor, and is then voided.
    credited = add_faulty_batch("G")
    note = {"reference": "CN-G", "received_on": "2025-09-01", "amount": 4_062_500}
    note.update(credits=credited, labor=credited)
    assert send(stores, "POST", "/receipts", {**note, "labor": credited + ["X"]})[0] == 400
    saved = within_ten_seconds("/receipts", note)
    assert len(saved["lines"]) == 2 * METERS and "G" not in owed_by_batch()
    voided = within_ten_seconds(f"/receipts/{saved['id']}/void", {"reason": "Wrong batch"})
    assert voided["lines"] == saved["lines"] and owed_by_batch()["G"] == 4_062_500

    def correct_price(serial, price):
        bought = must(ADMIN, "GET", f"/meters/{serial}")["purchase_id"]
        while_busy(ADMIN, "PUT", f"/purchases/{bought}/price", {"unit_price": price})

    for price in (40, 400):
        correct_price(credited[0], price)
        assert owed_by_batch()["G"] == METERS * price + 62_500

    for cost in (625, 6.25):
        while_busy(ADMIN, "PUT", f"/contracts/{receipt_terms}/labor", {"labor_cost": cost})
        assert owed_by_batch()["G"] == METERS * (400 + cost)
        assert timed(stores, "GET", f"/receipts/{saved['id']}") == voided

    # Its claims expire at this size, until one's date is corrected.
    must(ADMIN, "PUT", "/batches/G/size", {"size": 100 * METERS})
    late = f"/claims/{saved['lines'][0]['claim_id']}/failure"
    while_busy(technician, "PUT", late, {"failed_on": "2024-03-01"})
    assert owed_by_batch()["G"] == 400
    must(ADMIN, "PUT", "/batches/G/size", {"size": METERS})

    # The longest there can be has 30,000 failed meters, and each new one is in a batch of its own.
    def record_and_void_the_longest_receipt():
        paid, replaced = add_faulty_batch("H"), add_faulty_batch("J")
        swaps = [{"failed": each, "serial": f"K{each[1:]}", "batch": f"L{each[1:]}"} for each in replaced]

        def add_batch(swap):
            must(ADMIN, "POST", "/batches", {"code": swap["batch"], "contract_id": contract, "size": 1})

        at_once(add_batch, swaps)
        before = owed_by_batch()
        saved = while_busy(stores, "POST", "/receipts", {**note, "labor": paid, "replacements": swaps})
        assert len(saved["lines"]) == 3 * METERS
        for failed in (credited, replaced):
            correct_price(failed[0], 40)
        assert timed(factory, "GET", f"/receipts/{saved['id']}") == saved
        assert owed_by_batch() == {**before, "G": 62_500, "H": 4_000_000, "J": 62_500}
        while_busy(stores, "POST", f"/receipts/{saved['id']}/void", {"reason": "é" * 2000})
        assert owed_by_batch() == {**before, "G": 462_500, "J": 462_500}

        for failed in (credited, replaced):
            correct_price(failed[0], 42)
        assert owed_by_batch() == {**before, "G": 482_500, "J": 482_500}

    if IS_SLOW:
        record_and_void_the_longest_receipt()


with serving(copies=2):
    scene()
