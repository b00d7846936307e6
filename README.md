# Making It to Payday

Finds the exact chance that a household's cash dips below zero, given uncertain bills and irregular
pay. It shows the chance of first running short on each day, the smallest cushion that meets the
family's risk, which movable bill is best postponed, and the best set of bills to move, late fees
included.

    stet release -o out/payday
    out/payday examples/january.plan
    out/payday examples/january.plan --risk 1% --exact
    out/payday examples/january.plan --moves

`--risk` replaces the plan's risk, `--exact` shows chances as fractions, `--moves` adds the best set
of moves, and `-` reads the plan from standard input. It exits with 0 after any report, 1 for a
mistake in the plan, 2 for a wrong option or an unreadable file, 3 if the output couldn't be written
(or 141 if a pipe was closed early), and 4 if the plan is too big to work out exactly, or has too
many sets of moves to try.

## A plan

    # A line that begins with # is a comment. Indenting is optional.
    cash 100
    risk 25%

    pay Shifts
      amount 500 (1/3) or 700 (2/3)
      date 2027-01-04 (75%) or 2027-01-06 (25%)

    bill Rent
      amount 550
      date 2027-01-05
      movable to 2027-01-06

    bill Power
      amount 50 or 80.25
      date 2027-01-09

- `cash` is what you have at the start, and `risk` is the chance of running short that you can live
  with.
- Each `bill` or `pay` lands once, for one of its amounts and on one of its dates. List a weekly bill
  once for each week. For one that may not come at all, make 0 one of its amounts.
- The chances on a line have to add up to exactly 100%. With none, the choices are equally likely.
- `date 2027-02-01 to 2027-02-28` is a range. It includes both ends, and its days are equally likely.
  It's one choice, so in `date 2027-02-05 (85%) or 2027-02-08 to 2027-02-10 (15%)` each of the three
  days has 5%. Choices may overlap, and a day then has its share of each. Only dates can be a range.
- `movable to` gives a date to which a bill could be postponed, which can't be before any of its
  possible days. It may end with a fee, as in `movable to 2027-01-12 fee 50`. A bill may have several
  such lines, each later than the last.

That plan gives:

    Chance of running short: 37.50%

    Day             First short  Short by then  What may land
    Start                    0%             0%  Opening cash of $100.00
    Mon 2027-01-04           0%             0%  Shifts
    Tue 2027-01-05       25.00%         25.00%  Rent
    Wed 2027-01-06           0%         25.00%  Shifts
    Sat 2027-01-09       12.50%         37.50%  Power

    Cushion for a risk of at most 25.00%: $30.25
    With that much more at the start, the chance is 25.00%.

    Best bill to postpone: Rent, from Tue 2027-01-05 to Wed 2027-01-06

    Bill  Moved to        Chance short  Cushion
    Rent  Wed 2027-01-06        16.67%    $0.00

The balance is counted at the end of each day, and all amounts and dates are taken to be independent.
Days on which nothing can land aren't listed, since you can't first run short on one. Movable bills
that share a name are shown with their line in the plan, as in `Card (line 7)`.

## Moving bills

A move is one `movable` line. The bill lands on that date, with that line's fee alone added, unless
its amount turns out to be 0. The table of postponements has a row for each move, and a `Fee` column
if any has a fee. The best one leaves the lowest chance, and then the least cushion plus fee.

`--moves` finds the best set of moves, with at most one for each bill. Moving nothing is a set too.
In order, it prefers the set that:

1. meets your risk with no cushion;
2. has the least cushion plus fees, counting each fee as written;
3. moves the fewest bills;
4. leaves the lowest chance of running short, without the cushion;
5. has the earlier `movable` line, at the first place where two sets differ.

After the usual report it prints the moves, and then the day table and the cushion as they'd be with
those moves made:

    Moves to make:
    - Power to Fri 2027-02-12, for a fee of $8.50
    - Phone to Tue 2027-02-09
    Fees in all: $8.50

    Chance of running short after these moves: 0%

If it's best to move nothing, it says `none needed` if you already meet your risk, and otherwise
`none worth making`.

`--moves` refuses a plan of more than 4,096 sets at once, with exit code 4. Twelve bills with one move
each make that many, and so do six with three. Sets that can't win are ruled out without being worked
out, and so is a move that waits longer for the same fee when no pay could come in the meantime.
"How long it takes", below, has the times.

## How far to trust it

src/meaning.stet says what the figures mean. An outcome picks one amount and one date for each bill
and paycheck, so each lands exactly once. It's short if any day ends below zero, even if it recovers.

**Proved** against that, for every report that's given (see `Findings.of` in src/findings.stet):
- The month's chance of running short is exactly what you'd get by listing every outcome.
- So are each day's chances of first running short, and of being short by then. The days are in
  calendar order, none on which you could first run short is left out, and they add up to the month.
- The cushion meets your risk, and no smaller one does. The chance with that cushion is exact.
- Every move is listed once, with its exact chance and smallest cushion, fee included.
- The bill that you're told to postpone lowers the chance, or else keeps it and costs less than moving
  nothing. No move does better, even on an earlier day for the same fee, and a tie goes to the one
  listed first. If you're told that none would help, none would by that measure. That this cost is the
  cushion plus the fee is only tested.

And with `--moves` (see `MovedMonth.best` there, and `MoveSet.beats` in src/search.stet):
- The moves are your plan's own, with at most one for each bill. No set is better by the five rules
  above, including those that were ruled out. If you're told to move nothing, that's the best set.
- The chance, the days and the cushion after the moves are as exact as those before, for the month in
  which each moved bill is paid once, on its new date and with its fee.
- With the moves and that cushion, you meet your risk. Either no cushion is needed, or the cushion
  and the fees together are less than the cushion that you'd need without moving anything.
- A plan is counted as having too many sets just when it has more than the limit. That the limit is
  4,096 is only tested.

Also proved:
- A range stands for just its days, and its bill or paycheck still lands once. The days share the
  range's chance equally, with nothing rounded (see `Draft.plan` in src/draft.stet).
- A percentage is written to the nearest hundredth, and never as 0% if it can happen, or as 100% if it
  might not. Those that would round to either are `<0.01%` and `>99.99%`.
- When a plan is too big, the entry that's picked for you to narrow is the first of those whose dates
  are the most days apart. None is picked just when each entry has one possible date.

The 3 GB limit isn't proved. The program keeps its own count of bytes, and it's proved that this takes
in the balances after each entry lands, and the chances that are kept for the report. The rest of the
count is only tested, including the sums of the bills that may or may not have come by a day.

**Where the proofs stop.** They begin with the plan as the program holds it. That it has the cash,
amounts, fees, dates and chances that you wrote is only tested, and so is laying out the report. The
proofs are about runs that finish, and don't rule out a crash, running out of memory, a long wait or a
needless refusal. They assume the claims of Stet's own libraries, such as its big numbers and dates.

**Checked on every run:** the days' chances add up to the month's, before the moves and after, and with
the outcomes that never run short they make exactly 100%.
A sum that overflowed would stop the program.

**Only tested:**
- Reading a plan's lines, sums, fees, chances, dates and ranges, writing out sums and `--exact`
  fractions, and printing each figure, name and date in its place. Generated plans are written out in
  many spellings, and each whole report is compared with that of a model that lists every outcome, and
  for `--moves`, every set. They have up to 16 entries, on dates and ranges that cross months and years.
- That each bill in the advice can be taken for just one in the plan, even if bills share a name.
- That a name of any characters reads the same everywhere in a report or a refusal.
- That mistakes are pointed out. Besides examples, five kinds of slip are tried on each line of
  generated plans.
- That no run holds 3 GB. Scripts measure the built program on plans that make each part of the work
  huge, and generated plans are run under a small limit. The most that's been seen is 2.3 GB.
- That 100 generated ordinary months aren't refused, that plans of up to 1 GB of each kind get the
  reports they got before there was a limit, and that the number of cores doesn't move the line.
- That `--moves` is quick, on 120 generated ordinary months with up to 4,096 sets, on 31 tight ones,
  and on one of those with a bill on any day.
- That 25 months with pay on the 1st and eleven bills on any day each take under 5 s, whether their
  amounts are small or huge.
- That 22 ordinary months with two bills on any day aren't refused, two of them with `--moves`.
- That 30 ordinary months with a bill on any day of February get the report that they get with its 28
  dates written out, and that a range of thousands of years takes only seconds.
- By examples alone: `--risk`, the exit codes, a refusal's words, which trouble is reported first, how
  the columns line up, and that a plan is refused before its sums could overflow.

## Plans that are too big

No run on a plan file of up to 1 MB holds more than 3 GB. The program counts the bytes that its work
needs, including the postponements, the search for moves and the report's text, and refuses the plan
if that passes 1.4 GB. The count doesn't depend on the machine, its free memory or the clock, and
nothing is ever estimated. A refusal exits with 4, prints nothing on standard output, and says this
on standard error:

    payday: this plan is too big to work out exactly.
    Narrow Vet (line 9) first, since its dates are the most days apart.
    These make a plan smaller, and can only overstate the risk:
    - give a bill just its earliest date
    - give pay just its latest date
    - round bills up and pay down to whole dollars

If every entry has just one possible date, none is named. If the plan has any `movable` line, one more
line follows, since a plan is refused whole if just one postponement is too big:

    Taking out 'movable' lines can also make a plan smaller.

A mistake in the plan or a wrong option is pointed out in place of a refusal.

Time and memory double with each further entry that may land either before or after the same payday.
Amounts in whole dollars merge far more often than odd cents do. These show roughly where the line is:

| Plan | Gets its report | Is refused |
|-|-|-|
| 30 entries with three amounts each, in odd cents | on three neighboring dates each (1.5 s, 150 MB), or five (30 s, 1.4 GB) | on two dates a week apart |
| The same, in whole dollars | on two dates a week apart (3 s, 500 MB) | on two dates nine days apart |
| A paycheck, and fixed bills that may each land the day before or after it | 22 bills (13 s, 1.2 GB) | 23 bills |
| Bills of two amounts and one date each | 2,000 whose balances merge (0.2 s, 20 MB) | 24 whose balances never do |
| One bill with two amounts and one long range | 9,000 years (5 s, 1.7 GB) | 9,500 years |

A range takes what its days would if they were written out, even where ranges overlap.

## How long it takes

There's no limit on time, and no warning while a plan runs. The example takes a few milliseconds, a
refusal usually comes within 20 seconds, and each move adds to the time that a report takes.

These times are on four cores. A tight month has 26 entries, pay in most weeks that about covers the
bills, and six bills with three free moves each. A bill on any day has three amounts and 28 dates.

| Plan | Report | With `--moves` |
|-|-|-|
| 400 ordinary months, with three moves for each of six bills | | 1 s at most |
| 120 tight months | | usually 0.5 s, and 3 s at most |
| The tight month in test/tight.plan | 0.2 s | 2 s |
| The same, with a bill on any day | 0.6 s | 6 s |
| The same, with two | 2 s | 20 s |
| Pay and rent on the 1st, and eleven bills on any day, whatever their amounts | 0.05 s | |

A bill's days cost little until pay may come among them. So these plans are still slow:
- **A tight month with `--moves` and bills on any day.** Each such bill takes it about three times as
  long. With two, the slowest of 30 took 34 s, and the month above takes 47 s with three.
- **Many bills whose dates are on both sides of a payday.** With pay on the 15th, 16 fixed bills on any
  day take 1.5 s, 20 take 34 s, and 22 take minutes. An ordinary month may have two bills on any day.
  With six, it can take a minute, or be refused.
- **Pay that may come on any day,** among bills that may too. With nine such bills, it takes 16 s.
- **Many entries that are each uncertain in both amount and date,** as in the first row of the table
  of big plans.
- **Dozens of bills on any day,** even if pay comes first. 20 take 1.5 s, and 40 take 17 s. If all
  are for the same fixed sum, 3,000 take 11 s, and 15,000 take many minutes.
