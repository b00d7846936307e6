#!/usr/bin/env python3
"""Memory that's freed in scraps can't take a run past 3 GB."""
import plans
from runs import expect_refusal, finish

stages = [(250, 500), (60, 1000), (12, 2000), (4, 4000)]
expect_refusal("memory that's freed in scraps", plans.scattered(14, stages))
expect_refusal("the same, working backward", plans.scattered(14, stages, backward=True))
finish()
