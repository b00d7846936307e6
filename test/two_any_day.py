#!/usr/bin/env python3
"""An ordinary month is never refused, even with two bills that may come on any day."""
import hashlib

import plans
from runs import expect, finish, run

vet = plans.on_any_day("Vet", ["0", "85.50", "320.25"])
repair = plans.on_any_day("Repair", ["0", "180.35", "640.10"])
months = [draw(seed) for seed in range(10) for draw in (plans.ordinary_month, plans.tight_month)]

# The checksums are of the reports that came from landing each bill on each of its days in turn.
for option, drawn, checksum in [
    ("--exact", months, "5b8261da95cf"),
    ("--moves", [plans.six_movable(83, 3), plans.tight_month(0)], "2b3dd1489e39"),
]:
    reports = hashlib.sha256()
    for number, month in enumerate(drawn):
        result = run(month + vet + repair, [option])
        expect(f"month {number}, with {option}", result, result.exit_code == 0)
        with open("out", "rb") as out:
            reports.update(out.read())
    expect(f"the reports with {option}", result, reports.hexdigest().startswith(checksum))
finish()
