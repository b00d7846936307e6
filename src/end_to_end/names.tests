// How a name is printed, and how bills that share one are told apart.
import random
import server/scenarios { run_command }
import ../drawn { LongMonth }
import ../main { expect_report, small_plan, with_tool }
import ../model { Risk }
import ../written

// What a plan's report says after "Best bill to postpone: ".
fn verdict(plan: Str) -> Text {
  output = run_command("-", input: plan).stdout
  (_, some(rest)) = output.cut_text("Best bill to postpone: ") else panic("there's no report")
  rest.cut('\n').0
}

// Postponing the $500 card gets the family to payday, and postponing the $20 one doesn't.
test "the advice says which of two bills with the same name to postpone" with scenarios {
  due = "date 2027-01-05\nmovable to 2027-01-20\n"
  small = "bill Card\namount 20\n{due}"
  large = "bill Card\namount 500\n{due}"
  start = "cash 100\nrisk 5%\npay Sam\namount 900\ndate 2027-01-15\n"
  with_tool(() => {
    expect verdict("{start}{small}{large}").starts_with("Card (line 10), from")
    expect verdict("{start}{large}{small}").starts_with("Card (line 6), from")

    alike = small.replace("Card", each("Card\u{200E}", "CARD"))
    expect verdict("{start}{large}{alike}").starts_with("Card (line 6), from")
  })
}

test "each bill in the advice can be taken for just one in the plan, and the right one" (
  sample: LongMonth,
  risk: Risk,
  seed: u64,
) with scenarios {
  var rng = random.new(seed)
  month = sample.month()
  lines = written.plan_lines(month, risk, edit rng)
  input = written.as_file(lines, edit rng)
  with_tool(() => {
    if month.best_to_postpone(risk) is some((best, _)) {
      expect written.bills_called(verdict(input).cut_text(", from ").0, month, lines) == [best]
    }

    // The report ends with a row for each move.
    var rows = written.without_padding(run_command("-", input: input).stdout)
    for (index, _) in month.moves().reversed() {
      row = rows.pop() else panic("there's no report")
      expect written.bills_called(row.cut_text("  ").0, month, lines) == [index]
    }
  })
}

test "names that differ only by direction marks are told apart by their lines" with scenarios {
  plan = """
    cash 50
    risk 5%
    bill Card
      amount 40
      date 2027-02-01
      movable to 2027-02-05
    bill \u{200F}Card\u{61C}
      amount 70
      date 2027-02-02
      movable to 2027-02-05
    pay Wages
      amount 900
      date 2027-02-05
    """

  expect_report(plan, """
    Chance of running short: 100%

    Day             First short  Short by then  What may land
    Start                    0%             0%  Opening cash of $50.00
    Mon 2027-02-01           0%             0%  Card
    Tue 2027-02-02         100%           100%  Card
    Fri 2027-02-05           0%           100%  Wages

    Cushion for a risk of at most 5.00%: $60.00
    With that much more at the start, the chance is 0%.

    Best bill to postpone: Card (line 7), from Tue 2027-02-02 to Fri 2027-02-05

    Bill           Moved to        Chance short  Cushion
    Card (line 3)  Fri 2027-02-05          100%   $20.00
    Card (line 7)  Fri 2027-02-05            0%    $0.00

    """)
}

test "a name can't send codes to the terminal" with scenarios {
  with_tool(() => {
    result = run_command(each("-", "- --moves"), input: small_plan.replace("Rent", "Rent\u{1B}[2J"))
    expect result.stdout.contains("postpone: Rent") and not result.stdout.contains("\u{1B}")
  })
}

test "the advice leaves out a name's direction mark, as the tables do" with scenarios {
  plan = """
    cash 0
    risk 5%
    pay Wages
      amount 900
      date 2027-02-05
    bill Rent\u{200E}
      amount 500
      date 2027-02-01
      movable to 2027-02-05
    """

  expect_report(
    plan,
    report: """
      Chance of running short: 100%

      Day             First short  Short by then  What may land
      Start                    0%             0%  Opening cash of $0.00
      Mon 2027-02-01         100%           100%  Rent
      Fri 2027-02-05           0%           100%  Wages

      Cushion for a risk of at most 5.00%: $500.00
      With that much more at the start, the chance is 0%.

      Best bill to postpone: Rent, from Mon 2027-02-01 to Fri 2027-02-05

      Bill  Moved to        Chance short  Cushion
      Rent  Fri 2027-02-05            0%    $0.00

      Moves to make:
      - Rent to Fri 2027-02-05
      Fees in all: $0.00

      Chance of running short after these moves: 0%

      Day             First short  Short by then  What may land
      Start                    0%             0%  Opening cash of $0.00
      Fri 2027-02-05           0%             0%  Wages, Rent

      Cushion for a risk of at most 5.00%: none needed

      """,
    options: "--moves",
  )
}

test "wide, shared and overridden names read the same in the moves as in the tables"
    with scenarios {
  plan = """
    cash 30
    risk 0%
    bill 家賃
      amount 500
      date 2027-02-01
      movable to 2027-02-05
    bill Card
      amount 20
      date 2027-02-02
      movable to 2027-02-05 fee 3
    bill CARD
      amount 25
      date 2027-02-02
      movable to 2027-02-05 fee 2
    bill Ga\u{202E}s
      amount 600
      date 2027-02-03
      movable to 2027-02-05
    pay Wages
      amount 1,200
      date 2027-02-05
    """

  report = """
    Chance of running short: 100%

    Day             First short  Short by then  What may land
    Start                    0%             0%  Opening cash of $30.00
    Mon 2027-02-01         100%           100%  家賃
    Tue 2027-02-02           0%           100%  Card, CARD
    Wed 2027-02-03           0%           100%  Ga\u{FFFD}s
    Fri 2027-02-05           0%           100%  Wages

    Cushion for a risk of at most 0%: $1,115.00
    With that much more at the start, the chance is 0%.

    Best bill to postpone: Ga\u{FFFD}s, from Wed 2027-02-03 to Fri 2027-02-05

    Bill            Moved to          Fee  Chance short    Cushion
    家賃            Fri 2027-02-05  $0.00          100%    $615.00
    Card (line 7)   Fri 2027-02-05  $3.00          100%  $1,095.00
    CARD (line 11)  Fri 2027-02-05  $2.00          100%  $1,090.00
    Ga\u{FFFD}s            Fri 2027-02-05  $0.00          100%    $515.00

    Moves to make:
    - 家賃 to Fri 2027-02-05
    - CARD (line 11) to Fri 2027-02-05, for a fee of $2.00
    - Ga\u{FFFD}s to Fri 2027-02-05
    Fees in all: $2.00

    Chance of running short after these moves: 0%

    Day             First short  Short by then  What may land
    Start                    0%             0%  Opening cash of $30.00
    Tue 2027-02-02           0%             0%  Card
    Fri 2027-02-05           0%             0%  家賃, CARD, Ga\u{FFFD}s, Wages

    Cushion for a risk of at most 0%: none needed

    """

  expect_report(plan, report, "--moves")
}
