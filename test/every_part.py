#!/usr/bin/env python3
"""Whichever part of the work a plan makes huge, it's refused before it holds 3 GB."""
import growing
from runs import expect_refusal, finish

for title, make, size, options in growing.GROWING:
    expect_refusal(title, make(size), options)
finish()
