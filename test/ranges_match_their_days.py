#!/usr/bin/env python3
"""A range gets just the report that writing out its days would."""
import months
import plans
from runs import expect, finish, printed, run

for seed in range(30):
    month = months.ordinary_month(seed)
    run(month + plans.entry("bill Vet", ["0", "180.25"], range(28)), ["--exact"])
    written_out = printed()
    vet = "bill Vet\namount 0 or 180.25\ndate 2027-02-01 to 2027-02-28\n"
    result = run(month + vet, ["--exact"])
    is_same = result.exit_code == 0 and printed() == written_out
    expect(f"ordinary month {seed}, with a bill on any day", result, is_same)
finish()
