# Notes

## Open questions
SPEC.md doesn't settle these. Each says what the program does for now.

- **Does a bill bounce if pay comes later the same day?** No: the balance is counted once, at the
  end of each day. A family whose bank takes bills first should list the pay a day later.
- **Can one uncertainty depend on another?** No: each amount and each date is independent of all
  the others. If one slow week shrinks two paychecks at once, the real risk may be higher.
- **What makes a postponement the best?** The lowest chance of running short, then the smallest
  cushion, then the bill that's listed first. One bill is moved, and moving it costs no fee.

## Rules that must always hold
1. If we dip below zero on any day, the month counts as short, even if we recover.
2. Each bill is paid, and each paycheck comes, exactly once in every outcome, in whole cents.
3. The chances are exact. No outcome is lost or counted twice, so the days' chances of first running
   short add up to the month's.
4. The cushion is enough for the risk that we chose, and a cent less wouldn't be.
5. The bill that we're told to postpone really helps, and no other would help more.
6. We're never shown 0% for something that can happen, or 100% for something that might not.
7. A mistake in our plan is pointed out, and never guessed at.
