# Reviews

## 2027-01-07, of 5c6f7af
No wrong figure, panic or run over 3 GB was found. There's one bug, which is about time. The times
are of `stet build`'s program, on four cores.

### Bug: a short plan with ranges takes minutes, where seconds would do
A family is paid on the 1st, and has eleven bills that may each come on any day of the month:

    cash 100
    risk 5%
    pay Salary
      amount 2,400
      date 2027-02-01
    bill Rent
      amount 1,150
      date 2027-02-01
    bill B0
      amount 0 or 85.50 or 320.25
      date 2027-02-01 to 2027-02-28

B1 to B12 are like B0, with these amounts. Take B0 to B10, and run it with `--exact`.

| Bill | Amounts | Bill | Amounts |
|-|-|-|-|
| B1 | 0 or 180.35 or 640.10 | B7 | 41.33 or 48.60 or 55.91 |
| B2 | 0 or 35 or 112.63 | B8 | 62.18 or 79.44 or 103.71 |
| B3 | 0 or 24.50 or 61.25 | B9 | 0 or 38.99 or 74.50 |
| B4 | 0 or 12.99 or 47.18 | B10 | 0 or 21.75 or 53.40 |
| B5 | 0 or 25 or 59.95 | B11 | 0 or 18.49 or 44.07 |
| B6 | 96.20 or 121.47 or 148.75 | B12 | 0 or 27.10 or 66.33 |

The right answer is the exact report within seconds. A few lines of plain Python got the month's
chance, every day's and the cushion in the times below, and they match where the program finished.

| Bills | Chance and cushion | Python | The program |
|-|-|-|-|
| B0 to B9 | 152/2187, $34.56 | 4 s | right, after 46 s |
| B0 to B10 | 14656/177147, $60.02 | 8 s | right, after 218 s |
| B0 to B11 | 16433/177147, $81.43 | 14 s | nothing printed when stopped at 270 s |
| B0 to B12 | 170065/1594323, $113.41 | 22 s | refused as too big, in 2 s |

README.md warns of slow plans, but its figures are for fixed bills, and put "many minutes" at 22.

### For the owner to decide
1. **Is a month with a few bills on any day still "ordinary"?** If so, two promises are broken. The
   tests' ordinary months have at most one such bill, and those for `--moves` have none.
   - "Never refused": a month of 25 entries was refused after 83 s. It had groceries and fuel on any
     day of each week, six movable bills, and six that may come on any day, with three amounts each.
   - "A few seconds at most" with six movable bills: `six_movable(83, 3)` of test/plans.py takes 0.5 s
     with `--moves`. With B0 and B1 above added it takes 26 s, and with B2 too, I stopped it at 130 s.
2. **Should there be a limit on the work, or a warning?** Nothing is printed while a slow plan runs,
   and only a refusal says what to narrow. `ordinary_month(0)` takes 0.02 s, and with B0 to B5 added
   it takes 170 s and 1.6 GB. A family may well take that for a hang.
3. **Should one postponement that's too big cost the whole report?** NOTES.md says that it does.
   `big_if_moved(16, 2000)` is refused with advice about dates and rounding, though it takes 0.03 s
   without its one `movable` line. The refusal doesn't mention that line. This plan is contrived.

### Also tried
- 3,000 drawn plans against a new model that lists every outcome and every set of moves. They had
  overlapping ranges, choices at 0%, fees, ties, bills of 0, negative cash, risks of 0% and 100%, huge
  sums, leap days and the years 1 and 9999. Every line of every report matched, apart from padding,
  which wasn't compared.
- About 80 odd or malformed dates, ranges, sums, chances and plans. Each was read rightly or refused.
- Names in other scripts, with commas, or with control or invisible characters. Two bills can still
  look alike in the advice, but only by contrivance, such as naming one `Card (line 3)`.
- A link, a folder, a plan cut short, a plan twice over, a report piped back in, and full or closed
  output.
- Plans that make two parts of the work huge at once. None held more than 2 GB, though five were
  stopped at 70 s.
- 150 of the tests' ordinary months with six bills of three free moves each. The slowest took 1.2 s.

## 2027-01-07, a second review, of f69671c
The program is the same as above, and that review's bug and questions still stand. This one looked
elsewhere, mostly with `stet release`'s program, on four cores. It found no wrong figure, panic or run
over 3 GB. There's one new bug, which is only cosmetic.

### Bug: the advice garbles a name that has an invisible direction mark
U+200E and U+200F can come along unseen with a pasted name, and are common in Hebrew and Arabic text.
Here U+200E follows `Rent`:

    printf 'cash 0\nrisk 5%%\npay Wages\namount 900\ndate 2027-02-05\nbill Rent\342\200\216\namount 500\ndate 2027-02-01\nmovable to 2027-02-05\n' | tmp/main - --moves

The advice should say `Rent`, as the family sees it in their plan, and as the day tables, the table of
postponements and the list of moves all do. The program adds a replacement character, U+FFFD:

    Best bill to postpone: Rent�, from Mon 2027-02-01 to Fri 2027-02-05

A refusal does the same, in `Narrow Vet� (line 3) first`. The figures are right.

### For the owner to decide
**Is 10 to 22 seconds too long for `--moves` on an ordinary month with no ranges?** The ticket for
`--moves` asked for "a few seconds at most" with six movable bills, and README.md's slowest is 3.5 s.
The tests' months draw pay and bills separately, so I drew 120 in which the pay about covers the bills,
with three moves for each of six bills. Half took about a second or less, but two took over 8 s.

This is one of those two. It takes 0.4 s without `--moves`. With it, it takes 10 s on four cores, 16 s
on two and 22 s on one. It has `cash 201` and `risk 5%`, the dates are in 2027, and no move has a fee.

| Entry | Amount | Date | Movable to |
|-|-|-|-|
| bill Groceries | 149.61 or 158.43 or 159.36 | 02-06 | |
| bill Fuel | 45.42 or 50.82 | 02-03 or 02-04 | |
| bill Groceries | 120.47 or 138.56 or 156.59 | 02-13 or 02-14 | |
| bill Fuel | 44.35 or 50.52 | 02-10 | |
| bill Groceries | 138.22 or 139.48 or 172.01 | 02-20 | |
| bill Fuel | 34.16 or 45.89 | 02-17 | |
| bill Groceries | 144.74 or 147.44 or 186.75 | 02-27 | |
| bill Fuel | 39.56 or 46.45 | 02-24 | |
| bill Rent | 877.03 | 02-26 | |
| bill Power | 108.05 or 110.76 or 139.38 | 02-01 or 02-02 | 02-11, 02-13, 02-22 |
| bill Gas | 58.80 or 77.32 or 85.58 | 02-22 | |
| bill Water | 34.87 or 52.78 | 02-15 | |
| bill Phone | 73.27 | 02-21 | 03-02, 03-04, 03-13 |
| bill Internet | 53.38 | 02-08 or 02-09 or 02-10 | 02-13, 02-22, 02-25 |
| bill Car loan | 326.97 | 02-10 | |
| bill Insurance | 112.13 | 02-09 | 02-18, 02-20, 02-24 |
| bill Card | 74.54 or 101.92 | 02-12 | 02-17, 02-25, 03-04 |
| bill Daycare | 461.96 | 02-14 | 02-16, 02-18, 02-26 |
| bill Streaming | 16.54 | 02-21 or 02-22 or 02-23 | |
| bill Gym | 26.02 | 02-19 or 02-20 or 02-21 | |
| pay Shifts | 391.06 or 442.86 or 453.89 | 02-05 | |
| pay Shifts | 309.64 or 361.05 or 391.26 | 02-12 or 02-15 | |
| pay Shifts | 316.92 or 319.47 or 463.92 | 02-19 | |
| pay Shifts | 289.40 or 326.22 or 366.07 | 02-26 or 03-01 | |
| pay Alex | 763.77 | 02-01 | |
| pay Alex | 763.77 | 02-15 | |

### Also tried
- 60 such months of 26 entries, against a new model in exact fractions. Half had chances of up to 90
  digits. The month's chance, each day's and the cushion all matched, before the advised moves and
  after. This model didn't check which moves are best. The release on four cores and `stet build`'s
  program on one printed the same reports.
- Both sides of the memory limit, for 15 kinds of plan, mostly long ranges with long names, many amounts
  or moves. The most held was 2.3 GB. In a scratch copy with a higher limit, a plan of each kind that's
  just refused took at least 1.3 GB, so none broke the promise about 1 GB. Two large plans got a report
  within 1.7 GB on each of 1, 4, 16 and 256 threads.
- Twelve movable bills, in 300 of the tests' ordinary months and six tight ones. The slowest took 2.2 s.
- Plans of several months. Three months take 2 s, six take 10 s, and a year of 312 entries with 24
  moves takes 73 s and 1.1 GB.
- About 25 odd command lines, other time zones, a closed standard input, and the year 0.
- Files as editors save them: CR, CR LF, byte order marks, UTF-16, Windows-1252, and trailing NULs.
  Each was read rightly or refused.
- Comments. One at the end of a `bill` line becomes part of the name. If a bill is commented out but its
  `movable` line is left, that line goes to the bill above. Both follow from README.md's rules.
