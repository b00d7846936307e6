#!/usr/bin/env python3
"""A plan that's too big is refused before it holds 3 GB."""
import plans
from runs import expect, expect_refusal, expect_report, finish, run

expect_refusal("30 entries in odd cents, on dates nine days apart", plans.month(30, [0, 9]))
expect_refusal("40 fixed bills, on either of two days", plans.either_day(40))

# Each of these postponements fits, but not all of them at once.
expect_report("large postponements on four cores", plans.movable(23, 4), "dd103e037bdd")

fine = plans.fine_shares(150, 35_000)
for title, plan, complaint in [
    ("too big, and doesn't add up", plans.fine_shares(400, 35_000, False), "line 4: the chances"),
    ("too big, and then a mistake", fine + "cash 1", "line 6: this is a second 'cash' line"),
    ("too big, with no risk", fine.replace("risk 5%", ""), "add the chance of running short"),
]:
    result = run(plan)
    expect(title, result, result.exit_code == 1 and complaint in result.errors)
finish()
