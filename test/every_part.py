#!/usr/bin/env python3
"""Whichever part of the work a plan makes huge, it's refused before it holds 3 GB."""
import plans
from runs import expect_refusal, finish

for title, make, size, options in plans.GROWING:
    expect_refusal(title, make(size), options)

stages = [(250, 500), (60, 1000), (12, 2000), (4, 4000)]
expect_refusal("memory that's freed in scraps", plans.scattered(14, stages))
expect_refusal("the same, working backward", plans.scattered(14, stages, backward=True))
finish()
