// The best bill to postpone, and the table of postponements.
import server/scenarios { CommandResult, run_command }
import ../main { expect_report, with_tool }

test "a lower chance beats a smaller cushion" with scenarios {
  plan = """
    cash 100
    risk 5%
    bill Phone
      amount 0 (89%) or 105 (11%)
      date 2027-02-01
      movable to 2027-02-09
    bill Repair
      amount 0 (90%) or 2100 (10%)
      date 2027-02-02
      movable to 2027-02-09
    pay Wages
      amount 3000
      date 2027-02-08
    """

  report = """
    Chance of running short: 19.90%

    Day             First short  Short by then  What may land
    Start                    0%             0%  Opening cash of $100.00
    Mon 2027-02-01       11.00%         11.00%  Phone
    Tue 2027-02-02        8.90%         19.90%  Repair
    Mon 2027-02-08           0%         19.90%  Wages

    Cushion for a risk of at most 5.00%: $2,000.00
    With that much more at the start, the chance is 1.10%.

    Best bill to postpone: Phone, from Mon 2027-02-01 to Tue 2027-02-09

    Bill    Moved to        Chance short    Cushion
    Phone   Tue 2027-02-09        10.00%  $2,000.00
    Repair  Tue 2027-02-09        11.00%      $5.00

    """

  expect_report(plan, report)
}

test "each move has a row, and the cheaper of two that help as much is best" with scenarios {
  plan = """
    cash 100
    risk 10%
    bill Card
      amount 80
      date 2027-02-02
      movable to 2027-02-09 fee 25
    bill Water
      amount 40 (75%) or 70 (25%)
      date 2027-02-03
      movable to 2027-02-04 fee 0
      movable to 2027-02-09 fee 10
      movable to 2027-02-20 fee 200
    pay Wages
      amount 200
      date 2027-02-08
    """

  report = """
    Chance of running short: 100%

    Day             First short  Short by then  What may land
    Start                    0%             0%  Opening cash of $100.00
    Tue 2027-02-02           0%             0%  Card
    Wed 2027-02-03         100%           100%  Water
    Mon 2027-02-08           0%           100%  Wages

    Cushion for a risk of at most 10.00%: $50.00
    With that much more at the start, the chance is 0%.

    Best bill to postpone: Water, from Wed 2027-02-03 to Tue 2027-02-09, for a fee of $10.00

    Bill   Moved to            Fee  Chance short  Cushion
    Card   Tue 2027-02-09   $25.00            0%    $0.00
    Water  Thu 2027-02-04    $0.00          100%   $50.00
    Water  Tue 2027-02-09   $10.00            0%    $0.00
    Water  Sat 2027-02-20  $200.00          100%   $50.00

    """

  expect_report(plan, report)
}

test "no bill is suggested unless it helps" with scenarios {
  with_tool(() => {
    gas = "cash 0\nrisk 5%\nbill Gas\namount 5\ndate 2027-01-05\n"
    expect run_command("-", input: gas).stdout.ends_with("postpone: none is marked as movable\n")
    expect run_command("-", input: "{gas}movable to 2027-03-01").stdout
      .contains("postpone: none would help\n")
  })
}

test "a date that's written twice is named once in the advice" with scenarios {
  plan = """
    cash 10
    risk 5%
    bill Water
      amount 50
      date 2027-02-03 or 2027-02-02 or 2027-02-03
      movable to 2027-02-06
    pay Wages
      amount 200
      date 2027-02-03
    """

  report = """
    Chance of running short: 33.33%

    Day             First short  Short by then  What may land
    Start                    0%             0%  Opening cash of $10.00
    Tue 2027-02-02       33.33%         33.33%  Water
    Wed 2027-02-03           0%         33.33%  Water, Wages

    Cushion for a risk of at most 5.00%: $40.00
    With that much more at the start, the chance is 0%.

    Best bill to postpone: Water, from Wed 2027-02-03 or Tue 2027-02-02 to Sat 2027-02-06

    Bill   Moved to        Chance short  Cushion
    Water  Sat 2027-02-06            0%    $0.00

    """

  expect_report(plan, report)
}

test "the largest fee is weighed, though it's counted in the cushion too" with scenarios {
  with_tool(() => {
    gas = "bill Gas\namount 0.01\ndate 2027-01-05\nmovable to 2027-01-09 fee 92233720368547758.06"
    output = run_command("-", input: "cash 0\nrisk 0%\n{gas}").stdout
    expect output.contains("postpone: none would help\n")
    expect output.ends_with("100%  $92,233,720,368,547,758.07\n")
  })
}

test "a second movable line with the same date is a mistake" with scenarios {
  plan = """
    cash 100
    risk 5%
    bill Rent
      amount 650
      date 2027-02-01
      movable to 2027-02-04
      movable to 2027-02-10 fee 50
      movable to 2027-02-10 fee 75
    """

  with_tool(() => {
    expect run_command("- --moves", input: plan) == CommandResult {
      exit_code: 1,
      stderr: "payday: line 8: expected a date after 2027-02-10, which the bill is already movable to\n",
    }
  })
}
