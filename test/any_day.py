#!/usr/bin/env python3
"""A month whose pay comes first is quick, even with many bills that may come on any day."""
import plans
from runs import expect_report, finish

# The owner's limit. Each takes a small part of a second.
MAX_SECONDS = 5

first = [plans.entry("pay Salary", ["2,400"], [0]), plans.entry("bill Rent", ["1,150"], [0])]
bills = [
    plans.on_any_day(f"B{i}", amounts.split())
    for i, amounts in enumerate([
        "0 85.50 320.25", "0 180.35 640.10", "0 35 112.63", "0 24.50 61.25", "0 12.99 47.18",
        "0 25 59.95", "96.20 121.47 148.75", "41.33 48.60 55.91", "62.18 79.44 103.71",
        "0 38.99 74.50", "0 21.75 53.40",
    ])
]
plan = plans.plan(100, first + bills)
expect_report("the owner's month", plan, "ce7a3f39b314", ["--exact"], max_seconds=MAX_SECONDS)
finish()
