// Ranges of dates.
import random
import server/scenarios { run_command }
import ../drawn { RangedMonth }
import ../main { expect_report, with_tool }
import ../model { Item, Month }
import ../written

test "each day of a range has a row" with scenarios {
  plan = """
    cash 100
    risk 5%
    bill Vet
      amount 0 (60%) or 180 (40%)
      date 2027-02-01 to 2027-02-28
    pay Wages
      amount 600
      date 2027-02-08
    bill Rent
      amount 550
      date 2027-02-26
    """

  report = """
    Chance of running short: 40.00%

    Day             First short  Short by then  What may land
    Start                    0%             0%  Opening cash of $100.00
    Mon 2027-02-01        1.43%          1.43%  Vet
    Tue 2027-02-02        1.43%          2.86%  Vet
    Wed 2027-02-03        1.43%          4.29%  Vet
    Thu 2027-02-04        1.43%          5.71%  Vet
    Fri 2027-02-05        1.43%          7.14%  Vet
    Sat 2027-02-06        1.43%          8.57%  Vet
    Sun 2027-02-07        1.43%         10.00%  Vet
    Mon 2027-02-08           0%         10.00%  Vet, Wages
    Tue 2027-02-09           0%         10.00%  Vet
    Wed 2027-02-10           0%         10.00%  Vet
    Thu 2027-02-11           0%         10.00%  Vet
    Fri 2027-02-12           0%         10.00%  Vet
    Sat 2027-02-13           0%         10.00%  Vet
    Sun 2027-02-14           0%         10.00%  Vet
    Mon 2027-02-15           0%         10.00%  Vet
    Tue 2027-02-16           0%         10.00%  Vet
    Wed 2027-02-17           0%         10.00%  Vet
    Thu 2027-02-18           0%         10.00%  Vet
    Fri 2027-02-19           0%         10.00%  Vet
    Sat 2027-02-20           0%         10.00%  Vet
    Sun 2027-02-21           0%         10.00%  Vet
    Mon 2027-02-22           0%         10.00%  Vet
    Tue 2027-02-23           0%         10.00%  Vet
    Wed 2027-02-24           0%         10.00%  Vet
    Thu 2027-02-25           0%         10.00%  Vet
    Fri 2027-02-26       27.14%         37.14%  Vet, Rent
    Sat 2027-02-27        1.43%         38.57%  Vet
    Sun 2027-02-28        1.43%         40.00%  Vet

    Cushion for a risk of at most 5.00%: $80.00
    With that much more at the start, the chance is 0%.

    Best bill to postpone: none is marked as movable

    """

  expect_report(plan, report)
}

test "a chance after a range is for the whole range" with scenarios {
  plan = """
    cash 50
    risk 10%
    pay Shifts
      amount 500
      date 2027-02-05 (85%) or 2027-02-08 to 2027-02-10 (15%)
    bill Phone
      amount 84.99
      date 2027-02-08
    bill Power
      amount 120
      date 2027-02-09
    """

  report = """
    Chance of running short: 1/10

    Day             First short  Short by then  What may land
    Start                   0/1            0/1  Opening cash of $50.00
    Fri 2027-02-05          0/1            0/1  Shifts
    Mon 2027-02-08         1/10           1/10  Shifts, Phone
    Tue 2027-02-09          0/1           1/10  Shifts, Power
    Wed 2027-02-10          0/1           1/10  Shifts

    Cushion for a risk of at most 1/10: none needed

    Best bill to postpone: none is marked as movable

    """

  expect_report(plan, report, "--exact")
}

test "a range is one of its line's equal choices, and may cross a leap day" with scenarios {
  plan = """
    cash 20
    risk 25%
    bill Gas
      amount 45
      date 2028-02-25 or 2028-02-28 to 2028-03-01
    pay Wages
      amount 300
      date 2028-02-29 to 2028-02-29
    """

  report = """
    Chance of running short: 2/3

    Day             First short  Short by then  What may land
    Start                   0/1            0/1  Opening cash of $20.00
    Fri 2028-02-25          1/2            1/2  Gas
    Mon 2028-02-28          1/6            2/3  Gas
    Tue 2028-02-29          0/1            2/3  Gas, Wages
    Wed 2028-03-01          0/1            2/3  Gas

    Cushion for a risk of at most 1/4: $25.00
    With that much more at the start, the chance is 0/1.

    Best bill to postpone: none is marked as movable

    """

  expect_report(plan, report, "--exact")
}

test "a bill whose ranges overlap and cross a year is moved" with scenarios {
  plan = """
    cash 40
    risk 5%
    bill Repair
      amount 150
      date 2028-01-01 (25%) or 2027-12-30 to 2028-01-02 (75%) or 2028-01-10 to 2028-01-12 (0%)
      movable to 2028-01-03 fee 10
    pay Wages
      amount 400
      date 2027-12-31 to 2028-01-03
    """

  report = """
    Chance of running short: 59.38%

    Day             First short  Short by then  What may land
    Start                    0%             0%  Opening cash of $40.00
    Thu 2027-12-30       18.75%         18.75%  Repair
    Fri 2027-12-31       14.06%         32.81%  Repair, Wages
    Sat 2028-01-01       21.88%         54.69%  Repair, Wages
    Sun 2028-01-02        4.69%         59.38%  Repair, Wages
    Mon 2028-01-03           0%         59.38%  Wages

    Cushion for a risk of at most 5.00%: $110.00
    With that much more at the start, the chance is 0%.

    Best bill to postpone: Repair, from Sat 2028-01-01 or Thu 2027-12-30 or Fri 2027-12-31 or Sun 2028-01-02 to Mon 2028-01-03, for a fee of $10.00

    Bill    Moved to           Fee  Chance short  Cushion
    Repair  Mon 2028-01-03  $10.00            0%    $0.00

    Moves to make:
    - Repair to Mon 2028-01-03, for a fee of $10.00
    Fees in all: $10.00

    Chance of running short after these moves: 0%

    Day             First short  Short by then  What may land
    Start                    0%             0%  Opening cash of $40.00
    Fri 2027-12-31           0%             0%  Wages
    Sat 2028-01-01           0%             0%  Wages
    Sun 2028-01-02           0%             0%  Wages
    Mon 2028-01-03           0%             0%  Repair, Wages

    Cushion for a risk of at most 5.00%: none needed

    """

  expect_report(plan, report, "--moves")
}

test "ranges that overlap each other and two paydays have each day's chance" with scenarios {
  plan = """
    cash 150
    risk 10%
    bill Vet
      amount 0 or 85.50 or 320.25
      date 2027-02-01 to 2027-02-10
    bill Repair
      amount 0 or 180.35
      date 2027-02-03 to 2027-02-08
    pay Shifts
      amount 200 or 600
      date 2027-02-05 or 2027-02-08
    bill Phone
      amount 64.50
      date 2027-02-05
    """

  report = """
    Chance of running short: 679/1440

    Day             First short  Short by then  What may land
    Start                   0/1            0/1  Opening cash of $150.00
    Mon 2027-02-01         1/30           1/30  Vet
    Tue 2027-02-02         1/30           1/15  Vet
    Wed 2027-02-03       13/120           7/40  Vet, Repair
    Thu 2027-02-04       37/360           5/18  Vet, Repair
    Fri 2027-02-05         1/18            1/3  Vet, Repair, Shifts, Phone
    Sat 2027-02-06       19/360        139/360  Vet, Repair
    Sun 2027-02-07         1/20        157/360  Vet, Repair
    Mon 2027-02-08      17/1440          43/96  Vet, Repair, Shifts
    Tue 2027-02-09      17/1440        331/720  Vet
    Wed 2027-02-10      17/1440       679/1440  Vet

    Cushion for a risk of at most 1/10: $234.75
    With that much more at the start, the chance is 43/720.

    Best bill to postpone: none is marked as movable

    """

  expect_report(plan, report, "--exact")
}

test "a bill is moved past the last day of its pay's range, among ranges with a gap"
    with scenarios {
  plan = """
    cash 120
    risk 1/10
    bill Vet
      amount 0 or 90
      date 2027-02-01 to 2027-02-02 or 2027-02-04 to 2027-02-07
    bill Fuel
      amount 45 or 60
      date 2027-02-02 to 2027-02-05
      movable to 2027-02-06
      movable to 2027-02-07
      movable to 2027-02-08
    pay Tips
      amount 0 or 25
      date 2027-02-03
    pay Shifts
      amount 200
      date 2027-02-06 to 2027-02-07
    """

  report = """
    Chance of running short: 41/128

    Day             First short  Short by then  What may land
    Start                   0/1            0/1  Opening cash of $120.00
    Mon 2027-02-01          0/1            0/1  Vet
    Tue 2027-02-02         1/16           1/16  Vet, Fuel
    Wed 2027-02-03         3/64           7/64  Fuel, Tips
    Thu 2027-02-04       21/256         49/256  Vet, Fuel
    Fri 2027-02-05       27/256          19/64  Vet, Fuel
    Sat 2027-02-06        3/128         41/128  Vet, Shifts
    Sun 2027-02-07          0/1         41/128  Vet, Shifts

    Cushion for a risk of at most 1/10: $30.00
    With that much more at the start, the chance is 0/1.

    Best bill to postpone: Fuel, from Tue 2027-02-02 or Wed 2027-02-03 or Thu 2027-02-04 or Fri 2027-02-05 to Sun 2027-02-07

    Bill  Moved to        Chance short  Cushion
    Fuel  Sat 2027-02-06        21/128   $15.00
    Fuel  Sun 2027-02-07           0/1    $0.00
    Fuel  Mon 2027-02-08           0/1    $0.00

    Moves to make:
    - Fuel to Sun 2027-02-07
    Fees in all: $0.00

    Chance of running short after these moves: 0/1

    Day             First short  Short by then  What may land
    Start                   0/1            0/1  Opening cash of $120.00
    Mon 2027-02-01          0/1            0/1  Vet
    Tue 2027-02-02          0/1            0/1  Vet
    Wed 2027-02-03          0/1            0/1  Tips
    Thu 2027-02-04          0/1            0/1  Vet
    Fri 2027-02-05          0/1            0/1  Vet
    Sat 2027-02-06          0/1            0/1  Vet, Shifts
    Sun 2027-02-07          0/1            0/1  Vet, Fuel, Shifts

    Cushion for a risk of at most 1/10: none needed

    """

  expect_report(plan, report, "--exact --moves")
}

// Whichever of its days it lands on, and however many ranges have that day, a bill that came twice
// would leave us short, and so would pay that never came. With a cent less, we're sure to be short.
test "a bill or a paycheck with ranges lands just once" (sample: RangedMonth, seed: u64)
    with scenarios {
  var rng = random.new(seed)
  drawn = sample.month()
  bill = Item { kind: :bill, amounts: [(5, 1)], days: drawn.items[0].days }
  pay = Item { ..bill, kind: :pay }
  last_bill = Item { ..bill, days: [(drawn.calendar.size, 1)] }
  items = each<List<Item>>([bill], [pay, last_bill, last_bill])
  with_tool(() => {
    for (cash, chance) in [(5, "0%"), (4, "100%")] {
      input = written.plan_lines(Month { ..drawn, cash, items }, 1, edit rng).join("\n")
      expect run_command("-", input: input).stdout
        .starts_with("Chance of running short: {chance}\n")
    }
  })
}

test "a mistake with a range is pointed out on its line" with scenarios {
  vet = "cash 100\nrisk 5%\nbill Vet\n  amount 180\n  date"
  wages = "pay Wages\n  amount 500\n  date"
  (plan, line) = each<(Text, Int)>(
    ("{vet} 2027-02-03 (100%) or 2027-02-10 to 2027-02-08 (0%)\n", 5),
    ("{vet} 2027-02-01 to 2027-02-10\n  movable to 2027-02-09\n", 6),
    ("{vet} 2027-02-01 to 2027-02-03\n{wages} 2027-02-05 to 2027-02-06 to 2027-02-08\n", 8),
  )

  with_tool(() => {
    result = run_command("-", input: plan)
    expect result.exit_code == 1 and result.stdout == ""
    expect result.stderr.starts_with("payday: line {line}: ")
  })
}
