#!/usr/bin/env python3
"""An ordinary month is never refused, even with two bills that may come on any day."""
import plans
from runs import expect_reports, finish

vet = plans.on_any_day("Vet", ["0", "85.50", "320.25"])
repair = plans.on_any_day("Repair", ["0", "180.35", "640.10"])
months = [draw(seed) for seed in range(10) for draw in (plans.ordinary_month, plans.tight_month)]

# The checksums are of the reports that came from landing each bill on each of its days in turn.
months = [month + vet + repair for month in months]
expect_reports("months with --exact", months, "5b8261da95cf", ["--exact"])
months = [month + vet + repair for month in (plans.six_movable(83, 3), plans.tight_month(0))]
expect_reports("months with --moves", months, "2b3dd1489e39", ["--moves"])
finish()
