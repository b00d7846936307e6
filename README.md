# Making It to Payday

Finds the exact chance that a household's cash dips below zero, given uncertain bills and irregular
pay. It shows the chance of first running short on each day, the smallest cushion that meets the
family's risk, and which movable bill is best postponed.

    stet release -o out/payday
    out/payday examples/january.plan
    out/payday examples/january.plan --risk 1% --exact

`--risk` replaces the plan's risk, `--exact` shows chances as fractions, and `-` reads the plan from
standard input. It exits with 0 after any report, 1 for a mistake in the plan, 2 for a wrong option
or an unreadable file, and 3 if the output couldn't be written.

## A plan

    # A line that begins with # is a comment. Indenting is optional.
    cash 100
    risk 25%

    pay Shifts
      amount 500 (1/3) or 700 (2/3)
      date 2027-01-04 (75%) or 2027-01-06 (25%)

    bill Rent
      amount 550
      date 2027-01-05
      movable to 2027-01-06

    bill Power
      amount 50 or 80.25
      date 2027-01-09

- `cash` is what you have at the start, and `risk` is the chance of running short that you can live
  with.
- Each `bill` or `pay` lands once, for one of its amounts and on one of its dates. List a weekly bill
  once for each week. For one that may not come at all, make 0 one of its amounts.
- The chances on a line have to add up to exactly 100%. With none, the choices are equally likely.
- `movable to` gives the latest date to which a bill could be postponed.

That plan gives:

    Chance of running short: 37.50%

    Day             First short  Short by then  What may land
    Start                    0%             0%  Opening cash of $100.00
    Mon 2027-01-04           0%             0%  Shifts
    Tue 2027-01-05       25.00%         25.00%  Rent
    Wed 2027-01-06           0%         25.00%  Shifts
    Sat 2027-01-09       12.50%         37.50%  Power

    Cushion for a risk of at most 25.00%: $30.25
    With that much more at the start, the chance is 25.00%.

    Best bill to postpone: Rent, from Tue 2027-01-05 to Wed 2027-01-06

    Bill  Moved to        Chance short  Cushion
    Rent  Wed 2027-01-06        16.67%    $0.00

The balance is counted at the end of each day, and all amounts and dates are taken to be independent.
Days on which nothing can land aren't listed, since you can't first run short on one.

## How far to trust it

**Proved,** for any month once it's been laid out as a timeline of days:
- The month's chance of running short is exactly what you'd get by living through every outcome, with
  each bill and paycheck landing exactly once, and a dip counting even if the balance recovers.
- The cushion meets your risk, and no smaller one does.
- Of the postponements that were tried, none beats the one that's chosen, and that one beats changing
  nothing. If none is chosen, none helps. Postponing changes one bill's date and no amount.
- Rounding never turns a possible chance into an impossible one, or an uncertain into a certain one.

**Checked on every run:** the days' chances add up to the month's, and with the outcomes that never
run short they make exactly 100%.

**Only tested:** laying a plan out as a timeline, how the chance is split among the days, and that
each movable bill is tried on its best date. These are compared, on generated months, with a model
that lists every outcome. Reading the plan and printing the report are tested by examples.

## Speed

The example takes a few milliseconds. A month of 30 entries, each with three amounts in odd cents and
three neighboring dates, takes about 4 seconds and 350 MB. Time and memory double with each further
entry whose range of dates covers the same day, so with five dates each, that month takes 40 seconds
and 2 GB. Amounts in whole dollars merge far more often, and are much quicker.
