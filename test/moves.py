#!/usr/bin/env python3
"""--moves is quick on an ordinary month, and at the limit on sets."""
import growing
import months
from runs import expect, expect_reports, finish, printed, run

# Each takes about a second at most. This leaves time for a slow and busy machine.
MAX_SECONDS = 10

# The checksums are of the reports that came from trying every set, before any was ruled out.
for moves, checksum in [(1, "0f6845278af8"), (2, "a0a4a90fda1d"), (3, "81cadf79304c")]:
    drawn = [months.six_movable(seed, moves) for seed in range(40)]
    expect_reports(f"six bills with {moves} moves", drawn, checksum, ["--moves"], MAX_SECONDS)

result = run(growing.one_bill(4095), ["--moves"])
is_right = "Moves to make:\n- Rent to Sun 2038-04-18\nFees in all: $0.00\n" in printed()
expect("4,096 sets from one bill", result, is_right)

for title, plan in [
    ("4,097 sets from one bill", growing.one_bill(4096)),
    ("too many sets, and too big", growing.movable(40, 13)),
    ("too many sets to count", growing.padded_names("a", 15_000)),
]:
    result = run(plan, ["--moves"])
    is_refused = result.exit_code == 4 and result.printed_bytes == 0
    is_explained = result.errors.startswith("payday: there are too many sets of moves to try")
    expect(title, result, is_refused and is_explained and result.seconds < MAX_SECONDS)
finish()
