#!/usr/bin/env python3
"""An ordinary month is never refused, even with two bills that may come on any day."""
import months
from runs import expect, expect_reports, finish, run

for seed in range(100):
    result = run(months.ordinary_month(seed))
    expect(f"ordinary month {seed}", result, result.exit_code == 0)

any_day = months.VET + months.REPAIR
kinds = [months.ordinary_month, months.tight_month]

# The checksums are of the reports that come from landing each bill on each of its days in turn.
drawn = [draw(seed) + any_day for seed in range(10) for draw in kinds]
expect_reports("months with --exact", drawn, "5b8261da95cf", ["--exact"])
drawn = [months.six_movable(83, 3) + any_day, months.tight_month(0) + any_day]
expect_reports("months with --moves", drawn, "2b3dd1489e39", ["--moves"])
finish()
