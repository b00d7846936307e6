# Reviews

## 2027-01-07, of 5c6f7af
No wrong figure, panic or run over 3 GB was found. There's one bug, which is about time. The times
are of `stet build`'s program, on four cores.

### Bug: a short plan with ranges takes minutes, where seconds would do
A family is paid on the 1st, and has eleven bills that may each come on any day of the month:

    cash 100
    risk 5%
    pay Salary
      amount 2,400
      date 2027-02-01
    bill Rent
      amount 1,150
      date 2027-02-01
    bill B0
      amount 0 or 85.50 or 320.25
      date 2027-02-01 to 2027-02-28

B1 to B12 are like B0, with these amounts. Take B0 to B10, and run it with `--exact`.

| Bill | Amounts | Bill | Amounts |
|-|-|-|-|
| B1 | 0 or 180.35 or 640.10 | B7 | 41.33 or 48.60 or 55.91 |
| B2 | 0 or 35 or 112.63 | B8 | 62.18 or 79.44 or 103.71 |
| B3 | 0 or 24.50 or 61.25 | B9 | 0 or 38.99 or 74.50 |
| B4 | 0 or 12.99 or 47.18 | B10 | 0 or 21.75 or 53.40 |
| B5 | 0 or 25 or 59.95 | B11 | 0 or 18.49 or 44.07 |
| B6 | 96.20 or 121.47 or 148.75 | B12 | 0 or 27.10 or 66.33 |

The right answer is the exact report within seconds. A few lines of plain Python got the month's
chance, every day's and the cushion in the times below, and they match where the program finished.

| Bills | Chance and cushion | Python | The program |
|-|-|-|-|
| B0 to B9 | 152/2187, $34.56 | 4 s | right, after 46 s |
| B0 to B10 | 14656/177147, $60.02 | 8 s | right, after 218 s |
| B0 to B11 | 16433/177147, $81.43 | 14 s | nothing printed when stopped at 270 s |
| B0 to B12 | 170065/1594323, $113.41 | 22 s | refused as too big, in 2 s |

README.md warns of slow plans, but its figures are for fixed bills, and put "many minutes" at 22.

### For the owner to decide
1. **Is a month with a few bills on any day still "ordinary"?** If so, two promises are broken. The
   tests' ordinary months have at most one such bill, and those for `--moves` have none.
   - "Never refused": a month of 25 entries was refused after 83 s. It had groceries and fuel on any
     day of each week, six movable bills, and six that may come on any day, with three amounts each.
   - "A few seconds at most" with six movable bills: `six_movable(83, 3)` of test/plans.py takes 0.5 s
     with `--moves`. With B0 and B1 above added it takes 26 s, and with B2 too, I stopped it at 130 s.
2. **Should there be a limit on the work, or a warning?** Nothing is printed while a slow plan runs,
   and only a refusal says what to narrow. `ordinary_month(0)` takes 0.02 s, and with B0 to B5 added
   it takes 170 s and 1.6 GB. A family may well take that for a hang.
3. **Should one postponement that's too big cost the whole report?** NOTES.md says that it does.
   `big_if_moved(16, 2000)` is refused with advice about dates and rounding, though it takes 0.03 s
   without its one `movable` line. The refusal doesn't mention that line. This plan is contrived.

### Also tried
- 3,000 drawn plans against a new model that lists every outcome and every set of moves. They had
  overlapping ranges, choices at 0%, fees, ties, bills of 0, negative cash, risks of 0% and 100%, huge
  sums, leap days and the years 1 and 9999. Every line of every report matched, apart from padding,
  which wasn't compared.
- About 80 odd or malformed dates, ranges, sums, chances and plans. Each was read rightly or refused.
- Names in other scripts, with commas, or with control or invisible characters. Two bills can still
  look alike in the advice, but only by contrivance, such as naming one `Card (line 3)`.
- A link, a folder, a plan cut short, a plan twice over, a report piped back in, and full or closed
  output.
- Plans that make two parts of the work huge at once. None held more than 2 GB, though five were
  stopped at 70 s.
- 150 of the tests' ordinary months with six bills of three free moves each. The slowest took 1.2 s.
