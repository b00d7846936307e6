#!/usr/bin/env python3
"""The cushion is enough, and a cent less isn't, in a month that's much harder than a real one.

It has 30 entries, each with three amounts in odd cents and three dates. That's 9^30 outcomes, so no
model can list them. The cushion is checked by adding it to the cash.
"""
import re

import months
import plans
from runs import expect, finish, printed, run

CASH = 30_000
JANUARY = range(-31, 0)

entries = []
for i, heading, amounts in months.hard_entries(30):
    choices = [f"{plans.dollars(cents)} ({chance}%)" for cents, chance in zip(amounts, [23, 50, 27])]
    days = JANUARY[i * 26 // 30:][:3]
    entries.append(plans.entry(heading, choices, days, JANUARY[-1] if i % 10 == 0 else None))


def cushion_with(cash):
    result = run(plans.plan(plans.dollars(cash), entries, risk="1%"))
    expect(f"a report with {cash} cents", result, result.exit_code == 0)
    return result, re.search("^Cushion for a risk of at most 1.00%: (.*)", printed(), re.M)[1]


result, shown = cushion_with(CASH)
cushion = int(re.sub("[$,.]", "", shown))
expect("a cushion is needed", result, cushion > 0)
result, shown = cushion_with(CASH + cushion)
expect("it's enough", result, shown == "none needed")
result, shown = cushion_with(CASH + cushion - 1)
expect("a cent less isn't", result, shown == "$0.01")
finish()
