// The chances and the cushion, in reports that were worked out beforehand.
import server/scenarios { CommandResult, run_command, write_file }
import ../main { expect_report, with_tool }

const example_plan: [u8] = embed "../../examples/january.plan"
const example_report: [u8] = embed "../../test/january.out"
const readme: [u8] = embed "../../README.md"

test "the example" with scenarios {
  with_tool(() => {
    write_file("january.plan", example_plan)
    expect run_command("january.plan") == CommandResult { stdout: example_report.utf8_lossy() }
  })
}

test "README.md shows the example's plan and report as they are" {
  shown = readme.utf8_lossy().replace("\n    ", "\n")
  expect shown.contains(example_plan.utf8_lossy()) and shown.contains(example_report.utf8_lossy())
}

test "pay covers a bill that lands on the same day" with scenarios {
  plan = """
    cash 0
    risk 5%
    bill Rent
      amount 900
      date 2027-02-05
    pay Wages
      amount 900
      date 2027-02-05
    """

  report = """
    Chance of running short: 0%

    Day             First short  Short by then  What may land
    Start                    0%             0%  Opening cash of $0.00
    Fri 2027-02-05           0%             0%  Rent, Wages

    Cushion for a risk of at most 5.00%: none needed

    Best bill to postpone: none is marked as movable

    """

  expect_report(plan, report)
}

test "two paychecks are low independently of each other" with scenarios {
  plan = """
    cash 0
    risk 5%
    pay Warehouse
      amount 300 (20%) or 600 (80%)
      date 2027-02-04
    pay Care home
      amount 300 (20%) or 600 (80%)
      date 2027-02-04
    bill Rent
      amount 800
      date 2027-02-05
    """

  report = """
    Chance of running short: 4.00%

    Day             First short  Short by then  What may land
    Start                    0%             0%  Opening cash of $0.00
    Thu 2027-02-04           0%             0%  Warehouse, Care home
    Fri 2027-02-05        4.00%          4.00%  Rent

    Cushion for a risk of at most 5.00%: none needed

    Best bill to postpone: none is marked as movable

    """

  expect_report(plan, report)
}

test "a chance or a risk that would round to 0% or 100% says so" with scenarios {
  plan = """
    cash 100
    risk 0.001%
    bill Fine
      amount 0 (99.999%) or 150 (0.001%)
      date 2027-02-01
    bill Rent
      amount 0 (0.002%) or 120 (99.998%)
      date 2027-02-02
    """

  report = """
    Chance of running short: >99.99%

    Day             First short  Short by then  What may land
    Start                    0%             0%  Opening cash of $100.00
    Mon 2027-02-01       <0.01%         <0.01%  Fine
    Tue 2027-02-02      >99.99%        >99.99%  Rent

    Cushion for a risk of at most <0.01%: $20.00
    With that much more at the start, the chance is <0.01%.

    Best bill to postpone: none is marked as movable

    """

  expect_report(plan, report)
}

test "a chance stays exact when it's far too small for a machine's numbers" with scenarios {
  with_tool(() => {
    bills = "bill Coin\namount 0 or 1\ndate 2027-01-05\n".repeat(130)
    output = run_command("- --exact", input: "cash 129\nrisk 0%\n{bills}").stdout
    expect output.starts_with(
      "Chance of running short: 1/1361129467683753853853498429727072845824\n"
    )
    expect output.contains("at most 0/1: $1.00\n")
  })
}

test "the largest sum and the farthest dates are handled" with scenarios {
  with_tool(() => {
    debt = "bill Debt\namount 92233720368547758.06\ndate 0001-01-01 or 9999-12-31"
    output = run_command("-", input: "cash -0.01\nrisk 0%\n{debt}").stdout
    expect output.contains("at most 0%: $92,233,720,368,547,758.07\n")
    expect output.contains("Mon 0001-01-01") and output.contains("Fri 9999-12-31")
  })
}
