// The best set of moves, and the limit on sets.
import server/scenarios { CommandResult, run_command }
import ../main { expect_report, with_tool }

test "two cheap moves beat the best single one" with scenarios {
  plan = """
    cash 700
    risk 5%
    pay Shifts
      amount 800 (25%) or 1000 (75%)
      date 2027-02-05 (80%) or 2027-02-08 (20%)
    bill Rent
      amount 650
      date 2027-02-01
      movable to 2027-02-04
      movable to 2027-02-10 fee 50
    bill Power
      amount 90 or 130
      date 2027-02-03
      movable to 2027-02-12 fee 8.50
    bill Phone
      amount 60
      date 2027-02-04
      movable to 2027-02-09
    bill Gas
      amount 40
      date 2027-02-02
    """

  report = """
    Chance of running short: 100%

    Day             First short  Short by then  What may land
    Start                    0%             0%  Opening cash of $700.00
    Mon 2027-02-01           0%             0%  Rent
    Tue 2027-02-02           0%             0%  Gas
    Wed 2027-02-03         100%           100%  Power
    Thu 2027-02-04           0%           100%  Phone
    Fri 2027-02-05           0%           100%  Shifts
    Mon 2027-02-08           0%           100%  Shifts

    Cushion for a risk of at most 5.00%: $180.00
    With that much more at the start, the chance is 0%.

    Best bill to postpone: Rent, from Mon 2027-02-01 to Wed 2027-02-10, for a fee of $50.00

    Bill   Moved to           Fee  Chance short  Cushion
    Rent   Thu 2027-02-04   $0.00          100%  $180.00
    Rent   Wed 2027-02-10  $50.00            0%    $0.00
    Power  Fri 2027-02-12   $8.50          100%   $50.00
    Phone  Tue 2027-02-09   $0.00          100%  $120.00

    Moves to make:
    - Power to Fri 2027-02-12, for a fee of $8.50
    - Phone to Tue 2027-02-09
    Fees in all: $8.50

    Chance of running short after these moves: 0%

    Day             First short  Short by then  What may land
    Start                    0%             0%  Opening cash of $700.00
    Mon 2027-02-01           0%             0%  Rent
    Tue 2027-02-02           0%             0%  Gas
    Fri 2027-02-05           0%             0%  Shifts
    Mon 2027-02-08           0%             0%  Shifts
    Tue 2027-02-09           0%             0%  Phone
    Fri 2027-02-12           0%             0%  Power

    Cushion for a risk of at most 5.00%: none needed

    """

  expect_report(plan, report, "--moves")
}

test "a bill that may be 0 is moved, with exact chances" with scenarios {
  plan = """
    cash 50
    risk 1/8
    bill Repair
      amount 0 or 100
      date 2027-02-02 or 2027-02-03
      movable to 2027-02-09 fee 20
    pay Wages
      amount 100
      date 2027-02-08
    bill Food
      amount 30 (75%) or 140 (25%)
      date 2027-02-09
    """

  report = """
    Chance of running short: 1/2

    Day             First short  Short by then  What may land
    Start                   0/1            0/1  Opening cash of $50.00
    Tue 2027-02-02          1/4            1/4  Repair
    Wed 2027-02-03          1/4            1/2  Repair
    Mon 2027-02-08          0/1            1/2  Wages
    Tue 2027-02-09          0/1            1/2  Food

    Cushion for a risk of at most 1/8: $50.00
    With that much more at the start, the chance is 1/8.

    Best bill to postpone: Repair, from Tue 2027-02-02 or Wed 2027-02-03 to Tue 2027-02-09, for a fee of $20.00

    Bill    Moved to           Fee  Chance short  Cushion
    Repair  Tue 2027-02-09  $20.00           1/8    $0.00

    Moves to make:
    - Repair to Tue 2027-02-09, for a fee of $20.00
    Fees in all: $20.00

    Chance of running short after these moves: 1/8

    Day             First short  Short by then  What may land
    Start                   0/1            0/1  Opening cash of $50.00
    Mon 2027-02-08          0/1            0/1  Wages
    Tue 2027-02-09          1/8            1/8  Repair, Food

    Cushion for a risk of at most 1/8: none needed

    """

  expect_report(plan, report, "--moves --exact")
}

test "if no set meets the risk, a move has to save more than its fee" with scenarios {
  plan = """
    cash 100
    risk 0%
    bill Rent
      amount 400
      date 2027-02-01
    bill Loan
      amount 200
      date 2027-02-02
      movable to 2027-02-12 fee 15
    bill Gym
      amount 20
      date 2027-02-03
      movable to 2027-02-12 fee 30
    bill Web
      amount 25
      date 2027-02-03
      movable to 2027-02-12 fee 25
    pay Wages
      amount 600 or 900
      date 2027-02-10
    """

  report = """
    Chance of running short: 100%

    Day             First short  Short by then  What may land
    Start                    0%             0%  Opening cash of $100.00
    Mon 2027-02-01         100%           100%  Rent
    Tue 2027-02-02           0%           100%  Loan
    Wed 2027-02-03           0%           100%  Gym, Web
    Wed 2027-02-10           0%           100%  Wages

    Cushion for a risk of at most 0%: $545.00
    With that much more at the start, the chance is 0%.

    Best bill to postpone: Loan, from Tue 2027-02-02 to Fri 2027-02-12, for a fee of $15.00

    Bill  Moved to           Fee  Chance short  Cushion
    Loan  Fri 2027-02-12  $15.00          100%  $345.00
    Gym   Fri 2027-02-12  $30.00          100%  $525.00
    Web   Fri 2027-02-12  $25.00          100%  $520.00

    Moves to make:
    - Loan to Fri 2027-02-12, for a fee of $15.00
    Fees in all: $15.00

    Chance of running short after these moves: 100%

    Day             First short  Short by then  What may land
    Start                    0%             0%  Opening cash of $100.00
    Mon 2027-02-01         100%           100%  Rent
    Wed 2027-02-03           0%           100%  Gym, Web
    Wed 2027-02-10           0%           100%  Wages
    Fri 2027-02-12           0%           100%  Loan

    Cushion for a risk of at most 0%: $345.00
    With that much more at the start, the chance is 0%.

    """

  expect_report(plan, report, "--moves")
}

test "moves are named as in the table, and ties are broken in order" with scenarios {
  plan = """
    cash 100
    risk 0%
    bill Water
      amount 50 (75%) or 70 (25%)
      date 2027-02-03
      movable to 2027-02-09 fee 5
    bill Card
      amount 60
      date 2027-02-02
      movable to 2027-02-09 fee 5
    bill Card
      amount 60
      date 2027-02-02
      movable to 2027-02-09 fee 5
      movable to 2027-02-11 fee 5
    bill Bus
      amount 1
      date 2027-02-01
      movable to 2027-02-09
    bill Food
      amount 10 (75%) or 45 (25%)
      date 2027-02-04
    pay Wages
      amount 400
      date 2027-02-08
    """

  report = """
    Chance of running short: 100%

    Day             First short  Short by then  What may land
    Start                    0%             0%  Opening cash of $100.00
    Mon 2027-02-01           0%             0%  Bus
    Tue 2027-02-02         100%           100%  Card, Card
    Wed 2027-02-03           0%           100%  Water
    Thu 2027-02-04           0%           100%  Food
    Mon 2027-02-08           0%           100%  Wages

    Cushion for a risk of at most 25.00%: $101.00
    With that much more at the start, the chance is 25.00%.

    Best bill to postpone: Water, from Wed 2027-02-03 to Tue 2027-02-09, for a fee of $5.00

    Bill            Moved to          Fee  Chance short  Cushion
    Water           Tue 2027-02-09  $5.00          100%   $31.00
    Card (line 7)   Tue 2027-02-09  $5.00          100%   $41.00
    Card (line 11)  Tue 2027-02-09  $5.00          100%   $41.00
    Card (line 11)  Thu 2027-02-11  $5.00          100%   $41.00
    Bus             Tue 2027-02-09  $0.00          100%  $100.00

    Moves to make:
    - Card (line 7) to Tue 2027-02-09, for a fee of $5.00
    - Card (line 11) to Tue 2027-02-09, for a fee of $5.00
    Fees in all: $10.00

    Chance of running short after these moves: 6.25%

    Day             First short  Short by then  What may land
    Start                    0%             0%  Opening cash of $100.00
    Mon 2027-02-01           0%             0%  Bus
    Wed 2027-02-03           0%             0%  Water
    Thu 2027-02-04        6.25%          6.25%  Food
    Mon 2027-02-08           0%          6.25%  Wages
    Tue 2027-02-09           0%          6.25%  Card, Card

    Cushion for a risk of at most 25.00%: none needed

    """

  expect_report(plan, report, "--moves --risk 25%")
}

test "of moves that wait for the same pay, the cheapest and then the earliest is made"
    with scenarios {
  plan = """
    cash 100
    risk 5%
    bill Power
      amount 90 or 130
      date 2027-02-02
      movable to 2027-02-04
      movable to 2027-02-05
      movable to 2027-02-11
    bill Card
      amount 120
      date 2027-02-01 to 2027-02-03
      movable to 2027-02-06 fee 10
      movable to 2027-02-08 fee 4
      movable to 2027-02-10 fee 4
    pay Shifts
      amount 400 or 450
      date 2027-02-05
    pay Shifts
      amount 400
      date 2027-02-12
    """

  report = """
    Chance of running short: 100%

    Day             First short  Short by then  What may land
    Start                    0%             0%  Opening cash of $100.00
    Mon 2027-02-01       33.33%         33.33%  Card
    Tue 2027-02-02       50.00%         83.33%  Power, Card
    Wed 2027-02-03       16.67%           100%  Card
    Fri 2027-02-05           0%           100%  Shifts
    Fri 2027-02-12           0%           100%  Shifts

    Cushion for a risk of at most 5.00%: $150.00
    With that much more at the start, the chance is 0%.

    Best bill to postpone: Card, from Mon 2027-02-01 or Tue 2027-02-02 or Wed 2027-02-03 to Mon 2027-02-08, for a fee of $4.00

    Bill   Moved to           Fee  Chance short  Cushion
    Power  Thu 2027-02-04   $0.00          100%  $150.00
    Power  Fri 2027-02-05   $0.00          100%   $20.00
    Power  Thu 2027-02-11   $0.00          100%   $20.00
    Card   Sat 2027-02-06  $10.00        50.00%   $30.00
    Card   Mon 2027-02-08   $4.00        50.00%   $30.00
    Card   Wed 2027-02-10   $4.00        50.00%   $30.00

    Moves to make:
    - Power to Fri 2027-02-05
    - Card to Mon 2027-02-08, for a fee of $4.00
    Fees in all: $4.00

    Chance of running short after these moves: 0%

    Day             First short  Short by then  What may land
    Start                    0%             0%  Opening cash of $100.00
    Fri 2027-02-05           0%             0%  Power, Shifts
    Mon 2027-02-08           0%             0%  Card
    Fri 2027-02-12           0%             0%  Shifts

    Cushion for a risk of at most 5.00%: none needed

    """

  expect_report(plan, report, "--moves")
}

test "no move clears an opening overdraft, but one can lower the cushion" with scenarios {
  plan = """
    cash -20
    risk 5%
    pay Wages
      amount 300
      date 2027-02-01
    bill Rent
      amount 250 or 400
      date 2027-02-02
      movable to 2027-02-08 fee 15
    pay Wages
      amount 300
      date 2027-02-08
    """

  report = """
    Chance of running short: 100%

    Day             First short  Short by then  What may land
    Start                  100%           100%  Opening cash of -$20.00
    Mon 2027-02-01           0%           100%  Wages
    Tue 2027-02-02           0%           100%  Rent
    Mon 2027-02-08           0%           100%  Wages

    Cushion for a risk of at most 5.00%: $120.00
    With that much more at the start, the chance is 0%.

    Best bill to postpone: Rent, from Tue 2027-02-02 to Mon 2027-02-08, for a fee of $15.00

    Bill  Moved to           Fee  Chance short  Cushion
    Rent  Mon 2027-02-08  $15.00          100%   $20.00

    Moves to make:
    - Rent to Mon 2027-02-08, for a fee of $15.00
    Fees in all: $15.00

    Chance of running short after these moves: 100%

    Day             First short  Short by then  What may land
    Start                  100%           100%  Opening cash of -$20.00
    Mon 2027-02-01           0%           100%  Wages
    Mon 2027-02-08           0%           100%  Rent, Wages

    Cushion for a risk of at most 5.00%: $20.00
    With that much more at the start, the chance is 0%.

    """

  expect_report(plan, report, "--moves")
}

test "no move is worth making" with scenarios {
  plan = """
    cash 100
    risk 5%
    bill Rent
      amount 300
      date 2027-02-01
    bill Phone
      amount 20
      date 2027-02-02
      movable to 2027-02-09 fee 35
    pay Wages
      amount 500
      date 2027-02-08
    """

  report = """
    Chance of running short: 100%

    Day             First short  Short by then  What may land
    Start                    0%             0%  Opening cash of $100.00
    Mon 2027-02-01         100%           100%  Rent
    Tue 2027-02-02           0%           100%  Phone
    Mon 2027-02-08           0%           100%  Wages

    Cushion for a risk of at most 5.00%: $220.00
    With that much more at the start, the chance is 0%.

    Best bill to postpone: none would help

    Bill   Moved to           Fee  Chance short  Cushion
    Phone  Tue 2027-02-09  $35.00          100%  $200.00

    Moves to make: none worth making

    """

  expect_report(plan, report, "--moves")
}

test "no moves are needed if the risk is met already" with scenarios {
  with_tool(() => {
    usual = run_command("plan --risk 3/8").stdout
    expect run_command("plan --risk 3/8 --moves").stdout == "{usual}\nMoves to make: none needed\n"
  })
}

// A bill for each of these counts of `movable` lines.
fn plan_with_moves(counts: [Int], cash: Int = 20) -> Text {
  var plan = "cash {cash}\nrisk 5%\n"
  for index, count in counts {
    plan.add("bill B{index}\namount {10 + index}\ndate 2027-02-01\n")
    for at in 0..count {
      plan.add("movable to 2027-02-{(9 + 3 * at).zero_pad(2)} fee {5 * at}\n")
    }
  }

  plan + "pay Wages\namount 500\ndate 2027-02-08\n"
}

test "up to 4,096 sets are tried" with scenarios {
  plan = plan_with_moves(each<List<Int>>(List.filled(12, 1), [3, 3, 3, 0, 3, 3, 3]))
  with_tool(() => {
    expect run_command("- --moves", input: plan).stdout.contains("after these moves: 0%\n")
  })
}

test "more sets are refused, even if no move is needed, but only with --moves" with scenarios {
  counts =
    each<List<Int>>(List.filled(8, 2), List.filled(13, 1), [6, 6, 6, 5, 1], List.filled(70, 1))
  plan = plan_with_moves(counts, cash: each(20, 9000))
  refusal = """
    payday: there are too many sets of moves to try.
    The limit is 4,096, which is what twelve bills with one move each make.
    Remove some 'movable' lines, or leave out --moves.

    """

  with_tool(() => {
    expect run_command("- --moves", input: plan) == CommandResult { exit_code: 4, stderr: refusal }
    expect run_command("-", input: plan).exit_code == 0
  })
}

test "a mistake or a wrong option comes before too many sets" with scenarios {
  plan = plan_with_moves(List.filled(13, 1))
  with_tool(() => {
    expect run_command("- --moves", input: "{plan}cash 1").exit_code == 1
    expect run_command("- --moves", input: plan.replace("risk 5%", "")).exit_code == 1
    expect run_command("- --moves --risk 5", input: plan).exit_code == 2
  })
}
