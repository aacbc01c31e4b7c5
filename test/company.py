"""A company and the requests that its people send, for all of the scripts."""
import os
import time
from contextlib import contextmanager
from decimal import Decimal

from harness import ADMIN, add_team, at_once, insert_failures, must, serving, sql

LABOR = Decimal("6.25")


class Company:
    """A method that takes `via` sends its request by that function, such as `timed` or `send`."""

    def __init__(self):
        self.technician, self.stores, self.factory = add_team()
        self.main_contract = self.add_contract("Main", months=24, threshold_percent=5, labor=LABOR)
        self.bought = {}  # the batch and price of each meter from `add_meters`

    def add_contract(self, name, months, threshold_percent, labor):
        terms = {"name": name, "warranty_months": months, "threshold_percent": threshold_percent}
        return must(ADMIN, "POST", "/contracts", {**terms, "labor_cost": float(labor)})["id"]

    def add_batch(self, code, size, contract):
        must(ADMIN, "POST", "/batches", {"code": code, "contract_id": contract, "size": size})

    def set_size(self, batch, size, via=must):
        via(ADMIN, "PUT", f"/batches/{batch}/size", {"size": size})

    def buy(self, batch, serials, day, price, via=must):
        purchase = {"batch": batch, "purchased_on": day, "unit_price": price, "serials": serials}
        return via(ADMIN, "POST", "/purchases", purchase)

    def log(self, serial, day, copy=0):
        failure = {"serial": serial, "failed_on": day, "symptom": "Relay stuck"}
        return must(self.technician, "POST", "/claims", failure, copy)["id"]

    def log_all(self, serials, day):
        """Sends them through two copies of the server, and returns the claims' ids."""

        def log_failure(n):
            return self.log(serials[n], day, copy=n % 2)

        return at_once(log_failure, range(len(serials)))

    def log_and_withdraw(self, serial):
        """A second of a technician's work, to repeat while a long write runs."""
        must(self.technician, "DELETE", f"/claims/{self.log(serial, '2024-06-01')}")
        time.sleep(1)

    def ship(self, label, serials, day, via=must):
        via(self.stores, "POST", "/boxes", {"label": label, "shipped_on": day, "serials": serials})

    def judge(self, label, serials, verdict, via=must, **fields):
        verdicts = [{"serial": each, "verdict": verdict, **fields} for each in serials]
        return via(self.factory, "POST", f"/boxes/{label}/verdicts", {"verdicts": verdicts})

    def add_claims(self, serials, day, is_in_warranty):
        return insert_failures(serials, day, is_in_warranty)

    def add_meters(self, batch, size, count, price=40, digits=1):
        """Adds a batch under the main contract, and buys `count` of its meters."""
        serials = [f"{batch}-{n:0{digits}}" for n in range(count)]
        self.add_batch(batch, size, self.main_contract)
        self.buy(batch, serials, "2023-01-15", price)
        self.bought.update({serial: (batch, price) for serial in serials})
        return serials

    def add_faults(self, batch, size, count, price=40, digits=1, is_in_warranty=True):
        """Like `add_meters`, and each then has a fault that the factory confirms."""
        serials = self.add_meters(batch, size, count, price, digits)
        self.add_claims(serials, "2024-06-01" if is_in_warranty else "2025-03-01", is_in_warranty)
        self.ship(batch, serials, "2025-04-01")
        self.judge(batch, serials, "confirmed")
        return serials

    def receive(self, reference, credits=(), labor=(), replaced=()):
        """Each replacement is from the same batch as the meter that failed."""
        amount = sum(self.bought[each][1] for each in credits) + LABOR * len(labor)
        receipt = {"reference": reference, "received_on": "2025-09-01", "amount": str(amount)}
        swaps = [
            {"failed": each, "serial": f"NEW-{each}", "batch": self.bought[each][0]}
            for each in replaced
        ]
        receipt.update(credits=credits, labor=labor, replacements=swaps)
        return must(self.stores, "POST", "/receipts", receipt)

    def void(self, receipt, reason="Wrong note", via=must):
        return via(self.stores, "POST", f"/receipts/{receipt['id']}/void", {"reason": reason})

    def owed(self, field="total", via=must):
        return via(self.stores, "GET", "/owed")[field]

    def owed_by_batch(self):
        return {each["batch"]: each["total"] for each in self.owed("batches")}


@contextmanager
def empty_database():
    """Has the server and psql use a new schema, until the block ends."""
    url, schema = os.environ["DATABASE_URL"], f"company_{os.getpid()}"
    os.environ["PGOPTIONS"] = f"-c search_path={schema} -c client_min_messages=error"
    sql(f"create schema {schema}")
    try:
        yield f"{url}{'&' if '?' in url else '?'}schema={schema}"
    finally:
        sql(f"drop schema {schema} cascade")


@contextmanager
def company_on(url):
    """Postgres only tidies its tables when it's told to, so that each run is alike."""
    with serving(copies=1, DATABASE_URL=url):
        tables = sql("select tablename from pg_tables where schemaname = current_schema()")
        sql("".join(f"alter table {each} set (autovacuum_enabled = off);" for each in tables))
        yield Company()
