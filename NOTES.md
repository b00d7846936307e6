# Notes

## Open questions
None.

## Rules that must always hold
1. If we dip below zero on any day, the month counts as short, even if we recover.
2. Each bill is paid, and each paycheck comes, exactly once in every outcome, in whole cents. That
   holds for a range of dates too, and for a moved bill and its fee.
3. The chances are exact. No outcome is lost or counted twice, so the days' chances of first running
   short add up to the month's, and a range gives the figures that writing out its days would.
4. The cushion is enough for the risk that we chose, and a cent less wouldn't be. So is the one that's
   shown after the moves, if we make them and pay every fee.
5. The bill that we're told to postpone really helps, and no other would help more. No set of moves is
   better than the one that we're given.
6. We're never shown 0% for something that can happen, or 100% for something that might not.
7. A mistake in our plan is pointed out, and never guessed at.
8. We get the whole exact report or a plain refusal, never a guess or half a report.
9. A plan (of up to 1 MB) never takes more than 3 GB of our computer's memory.
10. An ordinary month is never refused, even with two bills that may come on any day.
11. A name reads the same everywhere in a report or a refusal.

## Other rules
Reading a plan:
- A line ends at any of Unicode's line breaks, such as a lone carriage return, and each counts in a
  line's number. Any kind of space separates words, even a no-break space.
- A sum may have a `$` and commas between thousands. A fraction of a cent is refused. A fee is one sum,
  with no choices and no minus sign.
- A plan is refused if its sums together are more than $92,233,720,368,547,758.07. Each entry counts
  for its largest amount and its largest fee.
- A choice at 0% is ignored. An amount or a date that's listed twice on a line has both of its chances.
- It's a mistake if a range ends before it begins, even at 0%, or if a `to` lacks a date on either side
  or comes twice in one choice.

The figures:
- A balance of exactly zero isn't short, and a chance that's exactly the chosen risk meets it.
- Negative opening cash is short from the start, even if pay comes on the first day.
- The month runs to the last date in the plan, so a postponed bill is still paid, however late it is.
- Moves are weighed and totaled by their fees as written, even for a bill that may be 0.

The report:
- Percentages are rounded to two places only for showing, so a column may not seem to add up.
- The best bill to postpone is "from" its possible days in the order written. A day is named only the
  first time that it comes, and a choice at 0% doesn't count as a time.
- `Fees in all` is shown even when it's $0.00.
- A report or a refusal leaves out a name's invisible direction marks (U+200E, U+200F and U+061C), and
  shows a control character or a direction override as U+FFFD.

Refusals:
- A mistake or a wrong option is reported first, then too many sets of moves, and then a plan that's
  too big. Too many sets are refused even if the plan needs no moves.
- A plan that takes up to 1 GB is never refused as too big.
- A report's text counts toward the limit, so a plan may fit as percentages and not with `--exact`.
- A range may be of any length. It takes as much memory as its days would if they were written out, so
  a day that's in several ranges counts toward the limit once for each.
- A date or a range at 0% and a `movable to` date aren't possible dates, when a refusal picks the entry
  to narrow.
