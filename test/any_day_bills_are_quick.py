#!/usr/bin/env python3
"""A month whose pay comes first is quick, even with many bills that may come on any day."""
import random
import re
from bisect import bisect_right
from fractions import Fraction
from itertools import accumulate
from math import prod

import plans
from runs import expect, expect_report, finish, printed, run

# Each takes a small part of a second. Landing each bill on each of its days would take minutes.
MAX_SECONDS = 5

first = [plans.entry("pay Salary", ["2,400"], [0]), plans.entry("bill Rent", ["1,150"], [0])]
bills = [
    plans.on_any_day(f"B{i}", amounts.split())
    for i, amounts in enumerate([
        "0 85.50 320.25", "0 180.35 640.10", "0 35 112.63", "0 24.50 61.25", "0 12.99 47.18",
        "0 25 59.95", "96.20 121.47 148.75", "41.33 48.60 55.91", "62.18 79.44 103.71",
        "0 38.99 74.50", "0 21.75 53.40",
    ])
]
plan = plans.plan(100, first + bills)
expect_report("eleven bills on any day", plan, "ce7a3f39b314", ["--exact"], max_seconds=MAX_SECONDS)


def totals(bills):
    """Each outcome's total and ways, with none merged. A bill is a list of (cents, ways)."""
    found = [(0, 1)]
    for bill in bills:
        found = [(total + cents, ways * more) for total, ways in found for cents, more in bill]
    return sorted(found)


def chance_over(cash, bills):
    """The chance that the bills come to more than the cash."""
    others = totals(bills[5:])
    within = [0, *accumulate(ways for _, ways in others)]
    covered = sum(
        ways * within[bisect_right(others, cash - total, key=lambda other: other[0])]
        for total, ways in totals(bills[:5])
    )
    return 1 - Fraction(covered, prod(sum(ways for _, ways in bill) for bill in bills))


def by_day(bill, day):
    """What a bill has cost by the end of this day of February."""
    return [(cents, ways * day) for cents, ways in bill] + [(0, 100 * (28 - day))]


# The amounts may merge often or never, and the pay may cover none of them or all.
for seed in range(24):
    draw = random.Random(seed)
    largest = [500, 60_000, 10**12][seed % 3]
    bills = [
        [(draw.randint(0, largest), ways) for ways in draw.choice([(50, 25, 25), (23, 46, 31)])]
        for _ in range(11)
    ]
    spare = largest * [-1, 1, 3, 5, 6, 7, 8, 12][seed % 8]
    first = [
        plans.entry("pay Salary", [plans.dollars(2 * largest + spare)], [0]),
        plans.entry("bill Rent", [plans.dollars(2 * largest)], [0]),
    ]
    written = [
        plans.on_any_day("B", [f"{plans.dollars(cents)} ({ways}%)" for cents, ways in bill])
        for bill in bills
    ]
    result = run(plans.plan(0, first + written), ["--exact"], max_seconds=MAX_SECONDS)
    report = printed()

    short_by = [Fraction(row.split()[3]) for row in report.splitlines() if " 2027-02-" in row]
    expected = [chance_over(spare, [by_day(bill, day) for bill in bills]) for day in range(1, 29)]
    needed = re.search(r"1/20: \$(.*)", report)
    cushion = int(re.sub("[,.]", "", needed[1])) if needed else 0
    is_enough = chance_over(spare + cushion, bills) <= Fraction(1, 20)
    is_least = cushion == 0 or chance_over(spare + cushion - 1, bills) > Fraction(1, 20)
    is_right = result.exit_code == 0 and short_by == expected and is_enough and is_least
    expect(f"drawn month {seed}", result, is_right)
finish()
