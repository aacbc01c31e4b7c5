#!/usr/bin/env python3
"""Takes the largest purchase, box, verdicts and receipt through two busy copies of the server."""
import itertools
import os
import shutil
import time
from concurrent.futures import ThreadPoolExecutor
from functools import partial

from company import Company
from harness import ADMIN, at_once, meanwhile, must, send, serving, timed, within

METERS = 10_000
PRICE = 1_000_000
RACES = 200
SUPERSEDED = int(os.environ.get("SUPERSEDED", 200))  # slow/superseded.sh makes this a full box.
IS_SLOW = "SLOW" in os.environ  # slow/receipts.sh sets this.


class BusyCompany(Company):
    """Also has a contract with the highest labor cost, and batch C for its people's daily work."""

    def __init__(self):
        super().__init__()
        self.costly_contract = self.add_contract("Costly", 12, threshold_percent=50, labor=PRICE)
        self.add_batch("C", METERS, self.costly_contract)
        self.buy_costly("C", ["SPARE"])
        self.names = (f"C{n}" for n in itertools.count())

    def buy_costly(self, batch, serials, via=must):
        return self.buy(batch, serials, "2020-01-01", PRICE, via)

    def add_claims(self, serials, day, is_in_warranty):
        if IS_SLOW or not shutil.which("psql"):
            return self.log_all(serials, day)
        return super().add_claims(serials, day, is_in_warranty)

    def see_a_meter_through(self):
        """Each role writes, through the second copy. It leaves nothing owed."""
        name, day, via = next(self.names), "2020-06-01", partial(must, copy=1)
        self.buy_costly("C", [name], via)
        claim = self.log(name, day, copy=1)
        self.ship(name, [name], day, via)
        self.judge(name, [name], "confirmed", via)
        via(self.stores, "POST", f"/claims/{claim}/credit", {"reference": name, "received_on": day})
        time.sleep(0.2)

    def while_busy(self, token, method, path, body=None):
        """A long write has to be saved at the first try while others work, and not cost them theirs."""
        with meanwhile(lambda: self.log_and_withdraw("SPARE"), self.see_a_meter_through):
            return timed(token, method, path, body)


def buy_a_full_batch(company, batch):
    serials = [f"{n:064}" for n in range(METERS)]
    company.add_batch(batch, METERS, company.costly_contract)
    assert company.buy_costly(batch, serials + ["X"], send)[0] == 400
    mistake = company.buy_costly(batch, serials, company.while_busy)["id"]
    company.while_busy(ADMIN, "DELETE", f"/purchases/{mistake}")
    company.buy_costly(batch, serials, timed)
    return serials


def seconds_to_remove_a_purchase(company, batch):
    """The quicker of two tries, in case the machine stalls."""
    company.set_size(batch, 2 * METERS)
    tries = []
    for _ in range(2):
        spares = company.buy_costly(batch, [f"S{n}" for n in range(METERS)])
        start = time.monotonic()
        timed(ADMIN, "DELETE", f"/purchases/{spares['id']}")
        tries.append(time.monotonic() - start)
    company.set_size(batch, METERS)
    return min(tries)


def fail_a_full_batch(company, batch, serials):
    with_no_claims = seconds_to_remove_a_purchase(company, batch)
    claims = company.add_claims(serials, "2022-01-01", is_in_warranty=False)
    with_claims = seconds_to_remove_a_purchase(company, batch)
    assert with_claims < 8 * with_no_claims, "other meters' claims slow it down"
    return claims


def confirm_a_full_box(company, batch, serials):
    company.ship("X", serials, "2022-02-01", company.while_busy)
    company.while_busy(company.stores, "DELETE", "/boxes/X")
    company.ship("X", serials, "2022-02-01", timed)
    assert company.owed("verdicts", timed) == METERS

    answered = company.judge("X", serials, "confirmed", company.while_busy, note="n" * 60)
    assert answered["unanswered"] == 0
    assert company.owed("total", timed) == METERS * 2 * PRICE
    outstanding = timed(company.stores, "GET", f"/claims?outstanding=true&batch={batch}")
    assert len(outstanding["items"]) == 200


def race_replacements_and_credits(company, claims):
    """One copy is asked for a replacement, while the other is asked for a credit."""
    company.add_batch("B", METERS, company.costly_contract)

    def settle(n):
        claim, copy = claims[n // 2], n % 2
        remedy, body = [
            ("replacement", {"serial": f"R{claim}", "batch": "B"}),
            ("credit", {"reference": "CN-1"}),
        ][copy]
        body["received_on"] = "2022-06-01"
        return send(company.stores, "POST", f"/claims/{claim}/{remedy}", body, copy)[0]

    statuses = at_once(settle, range(2 * RACES))
    for n in range(RACES):
        assert sorted(statuses[2 * n : 2 * n + 2]) == [201, 409], statuses[2 * n : 2 * n + 2]
    assert company.owed("meters", timed) == METERS - RACES


def supersede_a_box(company):
    """Every meter of a batch is rejected in warranty, fails again too late, and is then accepted."""
    serials = [f"D{n:063}" for n in range(SUPERSEDED)]
    company.add_batch("D", 2 * SUPERSEDED, company.costly_contract)
    company.buy_costly("D", serials)
    for label, day, verdict in [("Y", "2020-06-01", "rejected"), ("Z", "2022-01-01", "confirmed")]:
        company.log_all(serials, day)
        company.ship(label, serials, day, timed)
        company.judge(label, serials, verdict, timed)

    before = company.owed("total", timed)
    company.judge("Y", serials, "confirmed", company.while_busy)
    assert company.owed("total", timed) == before + SUPERSEDED * PRICE
    assert len(timed(company.stores, "GET", "/claims?status=superseded")["items"]) == 200

    # It's exactly at its threshold, so one less makes it faulty.
    for size, owed in [(2 * SUPERSEDED - 1, 2), (100_000_000, 1)]:
        company.set_size("D", size, company.while_busy)
        assert company.owed("total", timed) == before + owed * SUPERSEDED * PRICE


def race_a_payment_and_a_size(company, name, route):
    """One copy records a credit or labor, while the other is given a size that would end the claim.

    Returns whether the payment came first.
    """
    day = "2022-01-01"
    company.add_batch(name, 1, company.costly_contract)
    company.buy_costly(name, [name])
    claim = company.log(name, day)
    company.ship(name, [name], day)
    company.judge(name, [name], "confirmed")

    note = {"reference": name, "received_on": day}
    with ThreadPoolExecutor(2) as pool:
        payment = pool.submit(send, company.stores, "POST", f"/claims/{claim}/{route}", note, 1)
        pool.submit(company.set_size, name, 100).result()
    is_faulty = "faulty_since" in must(ADMIN, "GET", f"/batches/{name}")
    assert payment.result()[0] == (201 if is_faulty else 409), (payment.result(), is_faulty)
    return is_faulty


def race_payments_and_sizes(company):
    routes = ["credit", "labor"]
    kept = [race_a_payment_and_a_size(company, f"E{n}", routes[n % 2]) for n in range(RACES // 4)]
    print(f"{sum(kept)} of {len(kept)} payments came before the size", flush=True)


def move_a_replacement_to_a_large_batch(company, batch):
    company.set_size(batch, METERS + 1)
    claim = must(company.stores, "GET", "/claims?status=replaced&limit=1")["items"][0]["id"]
    right = {"serial": "R" * 64, "batch": batch}
    corrected = company.while_busy(company.stores, "PUT", f"/claims/{claim}/replacement", right)
    assert len(corrected["corrections"]) == 1


def add_revived_claims(company, batch):
    """Fills a batch with the longest serial numbers. With their labor, they're worth 4,062,500."""
    return company.add_faults(batch, METERS, METERS, price=400, digits=62, is_in_warranty=False)


def credit_note(credits, labor, **lists):
    note = {"reference": "CN-G", "received_on": "2025-09-01", "amount": 4_062_500}
    return {**note, "credits": credits, "labor": labor, **lists}


def record_and_void_a_whole_batch(company, batch, serials):
    """One receipt credits the batch and pays its labor. Returns that receipt, once it's void."""
    record = (company.stores, "POST", "/receipts")
    assert send(*record, credit_note(serials, serials + ["X"]))[0] == 400
    saved = within(10, "a batch's receipt", lambda: must(*record, credit_note(serials, serials)))
    assert len(saved["lines"]) == 2 * METERS and batch not in company.owed_by_batch()
    voided = within(10, "its void", lambda: company.void(saved))
    assert voided["lines"] == saved["lines"] and company.owed_by_batch()[batch] == 4_062_500
    return voided


def correct_price(company, serial, price):
    bought = must(ADMIN, "GET", f"/meters/{serial}")["purchase_id"]
    company.while_busy(ADMIN, "PUT", f"/purchases/{bought}/price", {"unit_price": price})


def correct_a_price_and_a_labor_cost(company, batch, voided):
    for price in (40, 400):
        correct_price(company, voided["lines"][0]["failed"], price)
        assert company.owed_by_batch()[batch] == METERS * price + 62_500

    labor = f"/contracts/{company.main_contract}/labor"
    for cost in (625, 6.25):
        company.while_busy(ADMIN, "PUT", labor, {"labor_cost": cost})
        assert company.owed_by_batch()[batch] == METERS * (400 + cost)
        assert timed(company.stores, "GET", f"/receipts/{voided['id']}") == voided


def correct_a_failure_date(company, batch, claim):
    company.set_size(batch, 100 * METERS)  # Its claims all expire at this size.
    right = {"failed_on": "2024-03-01"}
    company.while_busy(company.technician, "PUT", f"/claims/{claim}/failure", right)
    assert company.owed_by_batch()[batch] == 400
    company.set_size(batch, METERS)


def record_and_void_the_longest_receipt(company, batch, credited):
    """It has 30,000 failed meters, and each new one is in a batch of its own."""
    paid, replaced = add_revived_claims(company, "H"), add_revived_claims(company, "J")
    swaps = [{"failed": each, "serial": f"K{each[1:]}", "batch": f"L{each[1:]}"} for each in replaced]

    def add_batch(swap):
        company.add_batch(swap["batch"], 1, company.costly_contract)

    at_once(add_batch, swaps)
    before = company.owed_by_batch()
    note = credit_note(credited, paid, replacements=swaps)
    saved = company.while_busy(company.stores, "POST", "/receipts", note)
    assert len(saved["lines"]) == 3 * METERS
    for failed in (credited, replaced):
        correct_price(company, failed[0], 40)
    assert timed(company.factory, "GET", f"/receipts/{saved['id']}") == saved
    assert company.owed_by_batch() == {**before, batch: 62_500, "H": 4_000_000, "J": 62_500}
    company.void(saved, "é" * 2000, company.while_busy)
    assert company.owed_by_batch() == {**before, batch: 462_500, "J": 462_500}

    for failed in (credited, replaced):
        correct_price(company, failed[0], 42)
    assert company.owed_by_batch() == {**before, batch: 482_500, "J": 482_500}


def try_the_largest_lists(company):
    serials = buy_a_full_batch(company, "A")
    claims = fail_a_full_batch(company, "A", serials)
    confirm_a_full_box(company, "A", serials)
    race_replacements_and_credits(company, claims)
    supersede_a_box(company)
    race_payments_and_sizes(company)
    move_a_replacement_to_a_large_batch(company, "A")


def try_the_largest_receipts(company):
    serials = add_revived_claims(company, "G")
    voided = record_and_void_a_whole_batch(company, "G", serials)
    correct_a_price_and_a_labor_cost(company, "G", voided)
    correct_a_failure_date(company, "G", voided["lines"][0]["claim_id"])
    if IS_SLOW:
        record_and_void_the_longest_receipt(company, "G", serials)


with serving(copies=2):
    busy_company = BusyCompany()
    try_the_largest_lists(busy_company)
    try_the_largest_receipts(busy_company)
