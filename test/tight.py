#!/usr/bin/env python3
"""--moves is quick on a month whose pay about covers its bills, where many sets of moves tie."""
import os

import months
import plans
from runs import expect, expect_reports, finish, run

# Work is measured against this plan's, so that the limits hold on a slow or busy machine too.
yardstick = run(plans.plan(300, [plans.entry("bill B", ["0", "10"], [0])] * 4000)).cpu_seconds


def expect_moves(title, drawn, checksum, most_work):
    """The checksum is of the reports that came from a search that took no shortcuts with dates."""
    results = expect_reports(title, drawn, checksum, ["--moves"])
    work = sum(result.cpu_seconds for result in results) / yardstick
    expect(f"{title}, with work of {work:.1f}", results[-1], work <= most_work)


with open(os.path.join(os.path.dirname(__file__), "tight.plan"), encoding="utf-8") as file:
    month = file.read()

# The owner asked for a third of what these took, which was 18 and 99.
expect_moves("the owner's month", [month], "487da170b923", 6)
expect_moves("the same, with a bill on any day", [month + months.VET], "fedcc85274b8", 33)

# These took 99 between them, and now take about 30.
expect_moves("30 drawn months", map(months.tight_month, range(30)), "95ed4f23f675", 50)
finish()
