#!/usr/bin/env python3
"""The owner's cases of large receipts that stalled because of what had been voided before."""
import os
import time

from company import company_on, empty_database
from harness import sql

METERS = 10_000
IS_SLOW = "SLOW" in os.environ  # slow/histories.sh sets this.


def within_ten_seconds(what, write):
    start = time.monotonic()
    reply = write()
    seconds = time.monotonic() - start
    print(f"{seconds:6.2f} s  {what}", flush=True)
    assert seconds < 10, what
    return reply


def enter_a_receipt_again(remedy, amount):
    with empty_database() as url, company_on(url) as company:
        many, few = company.add_faults("S", 2 * METERS, METERS), company.add_faults("T", 4, 2)

        def enter():
            return company.receive("CN-S", labor=many, **{remedy: many})

        first = within_ten_seconds(f"a receipt with {remedy}", enter)
        assert company.receive("CN-T", credits=few[:1], labor=few[:1])["amount"] == 46.25
        company.void(first)
        sql("vacuum analyze")  # as Postgres does by itself, within two minutes

        again = within_ten_seconds("the same, after its void", enter)
        assert again["amount"] == amount and again["lines"] == first["lines"]
        assert company.owed() == 46.25


enter_a_receipt_again("credits", 462_500)
if IS_SLOW:
    enter_a_receipt_again("replaced", 62_500)
