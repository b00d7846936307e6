#!/usr/bin/env python3
"""Memory that's freed in scraps can't take a run past 3 GB."""
import growing
from runs import expect, expect_refusal, finish, run

stages = [(250, 500), (60, 1000), (12, 2000), (4, 4000)]
expect_refusal("memory that's freed in scraps", growing.scattered(14, stages))
expect_refusal("the same, working backward", growing.scattered(14, stages, backward=True))

# It's counted at just under the limit. Spare digits in each day's 0 would add a third to that.
result = run(growing.quiet_days(13_500, 20))
expect("a chance of 0 between long ones", result, result.exit_code == 0 and result.peak_bytes < 1.7e9)
finish()
