#!/usr/bin/env python3
"""--moves is quick on an ordinary month, even a tight one in which many sets of moves tie."""
import os

import months
import plans
from runs import expect, expect_reports, finish, run

# An ordinary month takes about a second at most. This leaves time for a slow and busy machine.
MAX_SECONDS = 10

# The checksums are of the reports that come from trying every set, with none ruled out.
for moves, checksum in [(1, "0f6845278af8"), (2, "a0a4a90fda1d"), (3, "81cadf79304c")]:
    drawn = [months.six_movable(seed, moves) for seed in range(40)]
    expect_reports(f"six bills with {moves} moves", drawn, checksum, ["--moves"], MAX_SECONDS)

# A tight month's work is measured against this plan's, so that its limit holds on any machine.
yardstick = run(plans.plan(300, [plans.entry("bill B", ["0", "10"], [0])] * 4000)).cpu_seconds


def expect_moves(title, drawn, checksum, most_work):
    """The checksum is of the reports that come from a search that takes no shortcuts with dates."""
    results = expect_reports(title, drawn, checksum, ["--moves"])
    work = sum(result.cpu_seconds for result in results) / yardstick
    expect(f"{title}, with work of {work:.1f}", results[-1], work <= most_work)


with open(os.path.join(os.path.dirname(__file__), "tight.plan"), encoding="utf-8") as file:
    month = file.read()

# Without those shortcuts, these would take three times their limits, and the drawn months twice.
expect_moves("a tight month", [month], "487da170b923", 6)
expect_moves("the same, with a bill on any day", [month + months.VET], "fedcc85274b8", 33)
expect_moves("30 drawn tight months", map(months.tight_month, range(30)), "95ed4f23f675", 50)
finish()
