# Making It to Payday

`payday` is for a family that knows roughly what's coming this month, but can't be sure of the amounts
or the days. It finds the exact chance that their cash dips below zero, the chance of that first
happening on each day, the smallest cushion that meets their risk, and which bills are best postponed.

## An example

You write down your month in a plan. This one is examples/january.plan:

    # Sam works shifts, and Alex is paid twice a month.
    cash 840.00
    risk 5%

    pay Sam
      amount 610 (20%) or 820 (50%) or 960 (30%)
      date 2027-01-14 (70%) or 2027-01-18 (30%)
    pay Alex
      amount 735.40
      date 2027-01-15
    pay Sam
      amount 610 (20%) or 820 (50%) or 960 (30%)
      date 2027-01-28

    bill Groceries
      amount 140 or 175 or 210
      date 2027-01-09
    bill Power
      amount 96.20 (60%) or 148.75 (40%)
      date 2027-01-12 or 2027-01-14
      movable to 2027-01-22
    bill Rent
      amount 1,150
      date 2027-01-15
    bill Car loan
      amount 265
      date 2027-01-15
      movable to 2027-01-25
    bill Groceries
      amount 140 or 175 or 210
      date 2027-01-23
    bill Car repair
      amount 0 (90%) or 380 (10%)
      date 2027-01-25
      movable to 2027-01-29

Build the program, and give it the plan:

    stet release -o out/payday
    out/payday examples/january.plan

It prints this report:

    Chance of running short: 31.31%

    Day             First short  Short by then  What may land
    Start                    0%             0%  Opening cash of $840.00
    Sat 2027-01-09           0%             0%  Groceries
    Tue 2027-01-12           0%             0%  Power
    Thu 2027-01-14           0%             0%  Sam, Power
    Fri 2027-01-15       30.00%         30.00%  Alex, Rent, Car loan
    Mon 2027-01-18           0%         30.00%  Sam
    Sat 2027-01-23           0%         30.00%  Groceries
    Mon 2027-01-25        1.31%         31.31%  Car repair
    Thu 2027-01-28           0%         31.31%  Sam

    Cushion for a risk of at most 5.00%: $163.35
    With that much more at the start, the chance is 4.06%.

    Best bill to postpone: Car loan, from Fri 2027-01-15 to Mon 2027-01-25

    Bill        Moved to        Chance short  Cushion
    Power       Fri 2027-01-22        21.47%   $49.60
    Car loan    Mon 2027-01-25         1.87%    $0.00
    Car repair  Fri 2027-01-29        30.00%  $163.35

The balance is counted at the end of each day, so pay covers a bill on the same day. All amounts and
dates are taken to be independent. A day on which nothing can land isn't listed.

`--risk 1%` replaces the plan's risk, `--exact` shows chances as fractions, and `--moves` adds the best
set of bills to move. To read the plan from standard input, give `-` as its name.

The exit code is 0 after any report, 1 for a mistake in the plan, and 2 for a wrong option or an
unreadable file. It's 3 if the output couldn't be written, or 141 if a pipe was closed early. It's 4 if
the plan is too big or has too many sets of moves.

## Writing a plan

- `cash` is what you have at the start. `risk` is the chance of running short that you can live with,
  and has to be given here or by `--risk`. Indenting is optional, and a line that begins with `#` is a
  comment.
- Each `bill` or `pay` lands once, for one of its amounts and on one of its dates. List a weekly bill
  once for each week. For one that may not come at all, make 0 one of its amounts.
- A chance is written as `(30%)` or `(1/3)`, and those on a line have to add up to exactly 100%. With
  none, the choices are equally likely.
- Dates, but not amounts, can be a range. It includes both ends and is one choice, so in
  `date 2027-02-05 (85%) or 2027-02-08 to 2027-02-10 (15%)` each of the three days has 5%. Choices may
  overlap, and a day then has its share of each.
- `movable to` gives one date to which a bill could be postponed, which can't be before any of its
  possible days. It may end with a fee, as in `movable to 2027-01-12 fee 50`. A bill may have several
  such lines, each later than the last.

## How moves are chosen

A move is one `movable` line. The bill lands on that date, with that line's fee alone added, unless
its amount turns out to be 0. The report has a row for each move, with a `Fee` column if any has a fee.
Movable bills that share a name are shown with their line in the plan, as in `Card (line 7)`.

The best bill to postpone leaves the lowest chance, then has the least cushion plus fee, and then is
listed first. It has to beat moving nothing.

`--moves` finds the best set of moves, with at most one for each bill. Moving nothing is a set too.
In order, it prefers the set that:

1. meets your risk with no cushion;
2. has the least cushion plus fees;
3. moves the fewest bills;
4. leaves the lowest chance of running short, without the cushion;
5. has the earlier `movable` line, at the first place where two sets differ.

It then prints those moves, and the chance, the days and the cushion as they'd be afterward. If it's
best to move nothing, it says `none needed` if you already meet your risk, and otherwise
`none worth making`. It refuses more than 4,096 sets, which is what twelve bills with one move each make.

## What is proved, and what is only tested

src/meaning.stet says what the figures mean: an outcome picks one amount and one date for each bill and
paycheck, and is short if any day ends below zero. These are **proved** of every report that's given,
mostly by the claims in src/findings.stet:

- The month's chance and each day's are exactly what you'd get by listing every outcome. The days are
  in order, none on which you could first run short is left out, and they add up to the month.
- The cushion meets your risk, no smaller one does, and the chance with it is exact.
- Every move is listed once, with its exact chance and smallest cushion, fee included.
- The bill that you're told to postpone is the best by the rule above, and no move would do better on
  an earlier day for the same fee. If you're told that none would help, none would. That the cost
  which is compared there is the cushion plus the fee is only tested.
- With `--moves`, the moves are your plan's own, no set is better by the five rules, and the figures
  after them are as exact as those before. With those moves and that cushion, you meet your risk.
  Either no cushion is needed, or the cushion and fees come to less than the cushion you'd need anyway.
- A plan has too many sets just when it's over the limit. That the limit is 4,096 is only tested.
- A range stands for just its days, which share its chance equally, and its entry still lands once.
- A percentage is written to the nearest hundredth, and never as 0% if it can happen, or as 100% if it
  might not. Those that would round to either are `<0.01%` and `>99.99%`.
- The entry that's picked for you to narrow is the first of those whose dates are the most days apart.
  None is picked just when each entry has one possible date.

The proofs begin with the plan as the program holds it, and end before the report is laid out. They
are about runs that finish, so they don't rule out a crash, running out of memory, a long wait or a
needless refusal. They assume the claims of Stet's own libraries, such as its big numbers and dates.

Every run **checks** that the days' chances add up to the month's, before the moves and after, and that
no outcome was lost. A sum that overflowed would stop the program.

These are **only tested**:

- The plan is read as you wrote it, and each figure, name and date is printed rightly and in its place.
  Generated plans of up to 16 entries are compared with a model that lists every outcome and every set.
- Mistakes are pointed out, a name reads the same everywhere, and each bill in the advice can be taken
  for just one in the plan.
- No run holds 3 GB, and the most that's been seen is 2.3 GB. It's proved that the program's count of
  bytes takes in the balances after each entry lands and the chances that are kept for the report, but
  the rest of that count is only tested.
- An ordinary month isn't refused, nor is a plan that takes up to 1 GB, and the number of cores doesn't
  change which plans are.
- Apart from the slow plans below, an ordinary month is quick even with `--moves`. So are very long
  ranges, and eleven bills on any day after pay.
- Only examples test `--risk`, the exit codes, a refusal's words, which trouble is reported first, how
  the columns line up, and that a plan is refused before its sums could overflow.

## Plans that are slow or too big

The example takes a few milliseconds, and an ordinary month usually takes under a second, even with
`--moves`. There's no limit on time, and no warning while a plan runs. These are slow on four cores:

- A month whose pay barely covers its bills can take 3 s with `--moves`. Each bill that may come on any
  day makes that about three times as long, so a month with two can take 20 to 35 s.
- Time and memory double with each entry that may land on either side of the same payday. With pay on
  the 15th, 16 fixed bills on any day take 1.5 s, 20 take 34 s, and 22 take minutes. An ordinary month
  may have two bills on any day. With six, it can take a minute, or be refused.
- Pay that may come on any day takes 16 s among nine bills that may too.
- Dozens of bills on any day are slow even if pay comes first. 20 take 1.5 s, and 40 take 17 s.

The program counts the bytes that its work needs, and refuses the plan if that passes 1.4 GB, so that a
plan file of up to 1 MB never takes 3 GB. The count is the same on every machine. The whole plan is
refused if just one postponement, or one step of the search for moves, is too big. These show roughly
where the line is:

| Plan | Gets its report | Is refused |
|-|-|-|
| 30 entries with three amounts each, in odd cents | on three neighboring dates each (1.5 s), or five (30 s) | on two dates a week apart |
| The same, in whole dollars | on two dates a week apart (3 s) | on two dates nine days apart |
| Fixed bills that may each land the day before or after pay | 22 bills (13 s) | 23 bills |
| Bills of two amounts and one date each | 2,000 whose balances merge (0.2 s) | 24 whose balances never do |
| One bill with two amounts and one long range | 9,000 years (5 s) | 9,500 years |

A refusal usually comes within 20 seconds, and prints nothing on standard output. It names an entry to
narrow, if any has several dates. It suggests changes that can only overstate the risk: give a bill just
its earliest date, give pay just its latest, and round bills up and pay down to whole dollars. If the
plan has `movable` lines, it says that taking some out can help too.
