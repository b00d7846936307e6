#!/usr/bin/env python3
"""A plan that's too big is refused before it holds 3 GB."""
import plans
from runs import expect_refusal, finish

expect_refusal("30 entries in odd cents, on dates nine days apart", plans.month(30, [0, 9]))
expect_refusal("40 fixed bills, on either of two days", plans.either_day(40))
finish()
