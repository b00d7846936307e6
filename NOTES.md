# Notes

## Open questions
None.

## Rules that must always hold
1. If we dip below zero on any day, the month counts as short, even if we recover.
2. Each bill is paid, and each paycheck comes, exactly once in every outcome, in whole cents.
3. The chances are exact. No outcome is lost or counted twice, so the days' chances of first running
   short add up to the month's.
4. The cushion is enough for the risk that we chose, and a cent less wouldn't be.
5. The bill that we're told to postpone really helps, and no other would help more.
6. We're never shown 0% for something that can happen, or 100% for something that might not.
7. A mistake in our plan is pointed out, and never guessed at.
8. We get the whole exact report or a plain refusal, never a guess or half a report.
9. A plan (of up to 1 MB) never takes more than 3 GB of our computer's memory.
10. An ordinary month is never refused, even with two bills that may come on any day.
11. If we make the moves and have the cushion shown after them, we meet our risk, with every fee paid.
12. No set of moves is better than the one that we're given.
13. Each moved bill is still paid exactly once, and so is its fee.
14. A range gives exactly the figures that we'd get by writing out its days with their chances.
15. A bill or paycheck with a range still lands just once.
16. Every chance, cushion and choice of moves is the same, however quickly it comes.
17. A name reads the same everywhere in a report or a refusal.

## Other rules
- The balance is counted once, at the end of each day. Pay covers a bill that lands on the same day.
- Every amount and every date is independent of the others.
- A range of dates includes both ends, and is one choice on its `date` line. Its days share that
  choice's chance equally, and a day that's in several choices has its share of each.
- It's a mistake if a range ends before it begins, even at 0%, if a `to` lacks a date on either side
  or comes twice in one choice, or if a range is on an `amount` or `movable` line.
- The best bill to postpone is "from" its possible days in the order written. A day is named only the
  first time that it comes, and a choice at 0% doesn't count as a time.
- A move is one `movable` line. The bill lands on that date in every outcome, with that line's fee
  alone added. Where the bill's amount turns out to be 0, there's no fee.
- A move's date can't be before any of the bill's possible days, and has to be later than that of
  the bill's `movable` line before it. A fee is one sum, with no choices and no minus sign.
- The best bill to postpone is the one move that leaves the lowest chance of running short, then the
  least cushion plus fee, and is then listed first. It has to beat moving nothing by that measure.
- The best set of moves meets our risk with no cushion, then has the least cushion plus fees, then
  moves the fewest bills, then leaves the lowest chance without the cushion, and then has the earlier
  `movable` line where the sets first differ. Moving nothing is a set too.
- Moves are weighed and totaled by their fees as written, even for a bill that may be 0. `Fees in all`
  is shown even when it's $0.00.
- `--moves` refuses a plan of more than 4,096 sets, even if it needs no moves. That comes after
  mistakes and wrong options, and before a refusal for being too big.
- A balance of exactly zero isn't short, and a chance that's exactly the chosen risk meets it.
- Negative opening cash is short from the start, even if pay comes on the first day.
- The month runs to the last date in the plan, so a postponed bill is still paid, however late it is.
- Percentages are rounded to two places only for showing, so a column may not seem to add up. One that
  would round to 0% or 100% is shown as `<0.01%` or `>99.99%`.
- A risk has to be given, in the plan or by `--risk`. There's no default.
- A line ends at any of Unicode's line breaks, such as a lone carriage return, and each counts in a
  line's number. Any kind of space separates words, even a no-break space.
- A sum may have a `$` and commas between thousands. A fraction of a cent is refused.
- A report or a refusal leaves out a name's invisible direction marks (U+200E, U+200F and U+061C), and
  shows a control character or a direction override as U+FFFD.
- Two entries may have the same name. A choice at 0% is ignored. An amount or a date that's listed
  twice on a line has both of its chances.
- An ordinary month may have up to two bills that can come on any day of it. With more, a plan may be
  slow, or be refused as too big.
- There's no limit on time, and no warning while a plan runs.
- A plan that takes up to 1 GB is never refused as too big.
- A report's text counts toward that limit, so a plan may fit as percentages and not with `--exact`.
  A plan is refused whole if just one of its postponements, or one step of the search for moves, is
  too big.
- A range may be of any length. It takes as much memory as its days would if they were written out, so
  a day that's in several ranges counts toward the limit once for each.
- A date or a range at 0% and a `movable to` date aren't possible dates, when a refusal picks the entry
  to narrow.
- A plan is refused if its sums together are more than $92,233,720,368,547,758.07. Each entry counts
  for its largest amount and its largest fee.
