#!/usr/bin/env python3
"""A range of thousands of years gets its report, or its refusal, in seconds."""
import growing
import plans
from runs import expect, finish, is_refusal, printed, run

# Each takes about 7 s at most. It would take hours if each day were compared with every other.
MAX_SECONDS = 60

# The second bill comes before the pay on all but the last of its days.
days = 400_000
result = run(growing.two_ranges(days), ["--exact"])
report = printed()
is_right = (
    report.startswith(f"Chance of running short: {days - 1}/{days}\n")
    and report.count(f" 1/{days}  ") == days  # first short on each of those, and by the first
    and report.count("  First\n") == days
    and report.count(" or ") == days - 1
)
expect("two long ranges in a row", result, is_right and result.seconds < MAX_SECONDS)

result = run(growing.long_range(3_000_000))
expect("a range of over 8,000 years", result, result.exit_code == 0 and result.seconds < MAX_SECONDS)

last_day = growing.EARLIEST + 3_600_000
moves = "".join(f"movable to {plans.day(last_day + later)}\n" for later in range(40_000))
result = run(growing.long_range(3_600_000) + moves)
expect("a long range with many moves", result, result.exit_code == 0 and result.seconds < MAX_SECONDS)
result = run(growing.long_range(3_600_000, "1 or 2") + moves)
expect("a huge range with many moves", result, is_refusal(result) and result.seconds < MAX_SECONDS)
finish()
