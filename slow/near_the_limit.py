#!/usr/bin/env python3
"""Finds the line for each part of the work, and checks the memory of the plans on both sides.

It takes several minutes. Run it in an empty folder, with the built program's path in PROGRAM.
"""
import os
import sys

sys.path.insert(0, os.path.join(os.path.dirname(__file__), "..", "test"))
import growing
from runs import expect, finish, is_refusal, run

for title, make, too_big, options in growing.GROWING:
    fits = 0
    while too_big - fits > max(1, fits // 20):
        size = (fits + too_big) // 2
        result = run(make(size), options)
        expect(f"{title}, {size}", result, result.exit_code == 0 or is_refusal(result))
        fits, too_big = (size, too_big) if result.exit_code == 0 else (fits, size)
finish()
