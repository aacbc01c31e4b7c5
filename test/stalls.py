#!/usr/bin/env python3
"""The owner's cases of large receipts that stalled because of what had been voided before."""
import os
import time

from company import company_on, empty_database
from harness import meanwhile, sql, within

METERS = 10_000
IS_SLOW = "SLOW" in os.environ  # slow/histories.sh sets this.


def enter_a_receipt_again(remedy, amount):
    with empty_database() as url, company_on(url) as company:
        many, few = company.add_faults("S", 2 * METERS, METERS), company.add_faults("T", 4, 2)

        def enter():
            return company.receive("CN-S", labor=many, **{remedy: many})

        first = within(10, f"a receipt with {remedy}", enter)
        assert company.receive("CN-T", credits=few[:1], labor=few[:1])["amount"] == 46.25
        company.void(first)
        sql("vacuum analyze")  # as Postgres does by itself, within two minutes

        again = within(10, "the same, after its void", enter)
        assert again["amount"] == amount and again["lines"] == first["lines"]
        assert company.owed() == 46.25


def void_after_small_voids(is_busy):
    with empty_database() as url, company_on(url) as company:
        for serial in company.add_faults("V", 2_000, 60):
            company.void(company.receive(serial, credits=[serial]))

        many = company.add_faults("U", METERS, METERS, price=400)
        replaced = company.add_faults("W", 20 * METERS, METERS) if is_busy else []
        spare = company.add_meters("X", 1_000, 1_000)[0]
        before = company.owed()
        start = time.monotonic()
        receipt = company.receive("CN-U", credits=many, labor=many, replaced=replaced)
        to_record = time.monotonic() - start
        assert receipt["amount"] == 4_062_500
        sql("vacuum analyze")

        if is_busy:
            with meanwhile(lambda: company.log_and_withdraw(spare)):
                company.void(receipt)
        else:
            # A void is normally the quicker of the two, and a fast machine can stall in under 10 s.
            within(min(10, 3 * to_record), "a void after 60 small ones", lambda: company.void(receipt))
        assert company.owed() == before == 4_062_500 + 40 * (60 + len(replaced))


enter_a_receipt_again("credits", 462_500)
void_after_small_voids(is_busy=False)
if IS_SLOW:
    enter_a_receipt_again("replaced", 62_500)
    void_after_small_voids(is_busy=True)
