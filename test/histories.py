#!/usr/bin/env python3
"""Draws histories of receipts and voids, and checks that none makes a large write costly.

Postgres plans by statistics that a large receipt or its void can leave far from true. A bad plan
reads a whole table or receipt for each line, so its cost grows as the square of the lines.
"""
import os
import random
import time

from company import company_on, empty_database
from harness import ADMIN, must, sql

IS_SLOW = "SLOW" in os.environ  # slow/histories.sh sets this.
METERS, SEEDS = (10_000, range(12)) if IS_SLOW else (1_500, [0, 1, 2, 6])
MOST_ROWS_PER_LINE = 60  # It's about 30 with good plans, whatever the size.

REMEDIES = [["credits", "labor"], ["replaced", "labor"], ["credits"], ["replaced"], ["labor"]]
TIDYING = ["vacuum analyze", "vacuum analyze", "analyze", "vacuum", None, None]


class History:
    def __init__(self, company, seed):
        self.company, self.rng = company, random.Random(seed)
        self.steps, self.lines = [], 0
        self.few = company.add_faults("FEW", 120, 60)
        self.many, self.standing = {}, {}  # each large batch's meters, and its receipt if it has one

    def receive(self, reference, serials):
        return self.company.receive(reference, **{each: serials for each in self.rng.choice(REMEDIES)})

    def tidy(self):
        if command := self.rng.choice(TIDYING):
            self.steps.append(command)
            sql(command)

    def small_receipts(self):
        kept, voided = self.rng.choice([(0, 0), (1, 0), (1, 0), (1, 8), (0, 50)])
        self.steps.append(f"{kept} small kept and {voided} voided")
        for _ in range(kept):
            serial = self.few.pop()
            self.company.receive(serial, credits=[serial], labor=[serial])
        for serial in self.few[:voided]:
            self.company.void(self.receive(serial, [serial]))

    def large_write(self, batch):
        """Records or voids the batch's receipt, and returns how many lines that has."""
        if batch in self.standing:
            return len(self.company.void(self.standing.pop(batch))["lines"])

        # With nothing received, this makes the batch sound and then faulty again.
        for size in (100 * METERS, 2 * METERS):
            must(ADMIN, "PUT", f"/batches/{batch}/size", {"size": size})
        self.standing[batch] = self.receive(batch, self.many[batch])
        return len(self.standing[batch]["lines"])

    def step(self):
        self.small_receipts()
        self.tidy()
        batch = self.rng.choice("AAB")
        if batch not in self.many:
            self.many[batch] = self.company.add_faults(batch, 2 * METERS, METERS)
            self.tidy()

        verb, start = "void" if batch in self.standing else "record", time.monotonic()
        lines = self.large_write(batch)
        seconds = time.monotonic() - start
        self.lines += lines
        self.steps.append(f"{verb} {lines} lines of {batch} in {seconds:.1f} s")

        # Rows that a plan holds in memory aren't counted as read again, so only the time shows them.
        assert not IS_SLOW or seconds < lines / 4_000, self.steps


def rows_read():
    """From each large table. A connection has reported all of its own by the time that it ends."""
    others = "datname = current_database() and usename = current_user and pid <> pg_backend_pid()"
    for _ in range(50):
        if not sql(f"select pid from pg_stat_activity where {others}"):
            break
        time.sleep(0.1)
    counts = sql("""
        select relname, seq_tup_read + (
          select sum(idx_tup_read) from pg_stat_user_indexes where relid = tables.relid)
        from pg_stat_user_tables as tables where schemaname = current_schema() and n_tup_ins > 1000""")
    return {table: int(rows) for table, rows in (line.split("|") for line in counts)}


for seed in SEEDS:
    with empty_database() as url:
        with company_on(url) as company:
            history = History(company, seed)
            for _ in range(7):
                history.step()

        read = rows_read()
        per_line = sum(read.values()) // history.lines
        print(f"history {seed} read {per_line} rows for each line", flush=True)
        assert 0 < per_line <= MOST_ROWS_PER_LINE, (history.steps, read)
