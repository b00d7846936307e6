#!/usr/bin/env python3
"""A range gets the report of its days, a long one is quick, and a huge one is refused."""
import growing
import months
import plans
from runs import expect, expect_refusal, finish, is_refusal, printed, run

# Each takes about 7 s at most. It would take hours if each day were compared with every other.
MAX_SECONDS = 60

for seed in range(30):
    month = months.ordinary_month(seed)
    run(month + plans.entry("bill Vet", ["0", "180.25"], range(28)), ["--exact"])
    written_out = printed()
    vet = "bill Vet\namount 0 or 180.25\ndate 2027-02-01 to 2027-02-28\n"
    result = run(month + vet, ["--exact"])
    is_same = result.exit_code == 0 and printed() == written_out
    expect(f"ordinary month {seed}, with a bill on any day", result, is_same)

# The second bill comes before the pay on all but the last of its days.
days = 400_000
result = run(growing.two_ranges(days), ["--exact"])
report = printed()
is_right = (
    report.startswith(f"Chance of running short: {days - 1}/{days}\n")
    and report.count(f" 1/{days}  ") == days  # first short on each of those, and by the first
    and report.count("  First\n") == days
    and report.count(" or ") == days - 1
)
expect("two long ranges in a row", result, is_right and result.seconds < MAX_SECONDS)

result = run(growing.long_range(3_000_000))
expect("a range of over 8,000 years", result, result.exit_code == 0 and result.seconds < MAX_SECONDS)

huge = growing.overlapping(37_000, 3_600_000)
result = run(huge)
expect("a megabyte of huge ranges", result, is_refusal(result) and "Vet (line 3)" in result.errors)
expect_refusal("a megabyte of ranges of every length", growing.overlapping(37_000, 37_000))
expect_refusal("huge ranges on many lines", plans.plan(0, [growing.ranged("bill V", 3_600_000)] * 20_000))

last_day = growing.EARLIEST + 3_600_000
moves = "".join(f"movable to {plans.day(last_day + later)}\n" for later in range(40_000))
result = run(growing.long_range(3_600_000) + moves)
expect("a long range with many moves", result, result.exit_code == 0 and result.seconds < MAX_SECONDS)
result = run(growing.long_range(3_600_000, "1 or 2") + moves)
expect("a huge range with many moves", result, is_refusal(result) and result.seconds < MAX_SECONDS)

for title, plan, complaint in [
    ("huge, and then a mistake", huge + "cash 1", "line 6: this is a second 'cash' line"),
    ("huge, and movable too early", huge + "movable to 9000-01-01", "line 6: 9000-01-01 is before"),
    ("huge, with no risk", huge.replace("risk 5%", ""), "add the chance of running short"),
]:
    result = run(plan)
    expect(title, result, result.exit_code == 1 and complaint in result.errors)
finish()
