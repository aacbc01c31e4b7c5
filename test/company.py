"""A company whose batches have all failed, for the scripts that try receipts after a history."""
import os
from contextlib import contextmanager
from decimal import Decimal

from harness import ADMIN, add_team, insert_failures, must, serving, sql

LABOR = Decimal("6.25")


class Company:
    def __init__(self):
        self.technician, self.stores, self.factory = add_team()
        terms = {"name": "Main", "warranty_months": 24, "threshold_percent": 5, "labor_cost": 6.25}
        must(ADMIN, "POST", "/contracts", terms)
        self.bought = {}  # each meter's batch and price

    def buy(self, batch, size, count, price=40):
        serials = [f"{batch}-{n}" for n in range(count)]
        must(ADMIN, "POST", "/batches", {"code": batch, "contract_id": 1, "size": size})
        purchase = {"batch": batch, "purchased_on": "2023-01-15", "unit_price": price}
        must(ADMIN, "POST", "/purchases", {**purchase, "serials": serials})
        self.bought.update({serial: (batch, price) for serial in serials})
        return serials

    def add_faults(self, batch, size, count, price=40):
        serials = self.buy(batch, size, count, price)
        insert_failures(serials, "2024-06-01", is_in_warranty=True)
        box = {"label": batch, "shipped_on": "2025-04-01", "serials": serials}
        must(self.stores, "POST", "/boxes", box)
        verdicts = [{"serial": each, "verdict": "confirmed"} for each in serials]
        must(self.factory, "POST", f"/boxes/{batch}/verdicts", {"verdicts": verdicts})
        return serials

    def receive(self, reference, credits=(), labor=(), replaced=()):
        """Each replacement is from the same batch as the meter that failed."""
        amount = sum(self.bought[each][1] for each in credits) + LABOR * len(labor)
        receipt = {"reference": reference, "received_on": "2025-09-01", "amount": str(amount)}
        swaps = [
            {"failed": each, "serial": f"NEW-{each}", "batch": self.bought[each][0]}
            for each in replaced
        ]
        receipt.update(credits=credits, labor=labor, replacements=swaps)
        return must(self.stores, "POST", "/receipts", receipt)

    def void(self, receipt):
        return must(self.stores, "POST", f"/receipts/{receipt['id']}/void", {"reason": "Wrong note"})

    def owed(self):
        return must(self.stores, "GET", "/owed")["total"]


@contextmanager
def empty_database():
    """Has the server and psql use a new schema, until the block ends."""
    url, schema = os.environ["DATABASE_URL"], f"company_{os.getpid()}"
    os.environ["PGOPTIONS"] = f"-c search_path={schema} -c client_min_messages=error"
    sql(f"create schema {schema}")
    try:
        yield f"{url}{'&' if '?' in url else '?'}schema={schema}"
    finally:
        sql(f"drop schema {schema} cascade")


@contextmanager
def company_on(url):
    """Postgres only tidies its tables when it's told to, so that each run is alike."""
    with serving(copies=1, DATABASE_URL=url):
        tables = sql("select tablename from pg_tables where schemaname = current_schema()")
        sql("".join(f"alter table {each} set (autovacuum_enabled = off);" for each in tables))
        yield Company()
