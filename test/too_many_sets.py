#!/usr/bin/env python3
"""--moves tries up to 4,096 sets, and refuses more at once."""
import growing
from runs import expect, finish, printed, run

# A refusal comes before any work. This leaves time for a slow and busy machine.
MAX_SECONDS = 10

result = run(growing.one_bill(4095), ["--moves"])
is_right = "Moves to make:\n- Rent to Sun 2038-04-18\nFees in all: $0.00\n" in printed()
expect("4,096 sets from one bill", result, is_right)

for title, plan in [
    ("4,097 sets from one bill", growing.one_bill(4096)),
    ("too many sets, and too big", growing.movable(40, 13)),
    ("too many sets to count", growing.padded_names("a", 15_000)),
]:
    result = run(plan, ["--moves"])
    is_refused = result.exit_code == 4 and result.printed_bytes == 0
    is_explained = result.errors.startswith("payday: there are too many sets of moves to try")
    expect(title, result, is_refused and is_explained and result.seconds < MAX_SECONDS)
finish()
