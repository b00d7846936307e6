// These tests run the real main on a simulated machine. Those here are about its options and exit
// codes. Each other subject has a file in end_to_end/, which shares the helpers below.
import random
import tasks
import server/scenarios { CommandResult, run_command, start_command, write_file }
import ./drawn { LongMonth, RangedMonth, SmallMonth, TightMonth }
import ./model { Item, Month, Risk }
import ./written

// Small enough to work out by hand. The rent is short on the 5th if the pay is late (1/4). If it
// isn't, the power is short on the 9th when the pay is low and the bill is high (3/4 * 1/3 * 1/2).
const small_plan = """
  cash 100
  risk 25%
  pay Shifts
    amount 500 (1/3) or 700 (2/3)
    date 2027-01-04 (75%) or 2027-01-06 (25%)
  bill Rent
    amount 550
    date 2027-01-05
    movable to 2027-01-06
  bill Power
    amount 50 or 80.25
    date 2027-01-09
    movable to 2027-01-31
  """

pub fn with_tool(scene: fn()) {
  scenarios.run(main, autostart: false, files: [("plan", small_plan)], scene)
}

// What a plan's report says after "Best bill to postpone: ".
fn verdict(plan: Str) -> Text {
  output = run_command("-", input: plan).stdout
  (_, some(rest)) = output.cut_text("Best bill to postpone: ") else panic("there's no report")
  rest.cut('\n').0
}

test "the whole report" with scenarios {
  expected = """
    Chance of running short: 37.50%

    Day             First short  Short by then  What may land
    Start                    0%             0%  Opening cash of $100.00
    Mon 2027-01-04           0%             0%  Shifts
    Tue 2027-01-05       25.00%         25.00%  Rent
    Wed 2027-01-06           0%         25.00%  Shifts
    Sat 2027-01-09       12.50%         37.50%  Power

    Cushion for a risk of at most 25.00%: $30.25
    With that much more at the start, the chance is 25.00%.

    Best bill to postpone: Rent, from Tue 2027-01-05 to Wed 2027-01-06

    Bill   Moved to        Chance short  Cushion
    Rent   Wed 2027-01-06        16.67%    $0.00
    Power  Sun 2027-01-31        37.50%   $30.25

    """

  with_tool(() => {
    expect run_command("plan") == CommandResult { stdout: expected }
    expect run_command("-", input: small_plan) == CommandResult { stdout: expected }
  })
}

// Expects just this report, with exit code 0 and nothing on standard error.
pub fn expect_report(plan: Str, report: Str, options: Str = "") {
  with_tool(() => {
    expect run_command("- {options}", input: plan) == CommandResult { stdout: report }
  })
}

// From the plan as it's written to each figure as it's printed, in both styles.
fn expect_report_of_model(month: Month, risk: Risk, spelling_seed: u64) {
  var rng = random.new(spelling_seed)
  lines = written.plan_lines(month, risk, edit rng)
  input = written.as_file(lines, edit rng)
  with_tool(() => {
    for is_exact in [false, true] {
      result = run_command(if is_exact { "- --exact" } else { "-" }, input: input)
      expect result.stderr == "" and result.exit_code == 0
      expect written.without_padding(result.stdout) == written.report(month, lines, risk, is_exact)
    }
  })
}

test "a small month's report is the model's" (sample: SmallMonth, risk: Risk, seed: u64)
    with scenarios {
  expect_report_of_model(sample.month(), risk, seed)
}

test "a long month's report is the model's" (sample: LongMonth, risk: Risk, seed: u64)
    with scenarios {
  expect_report_of_model(sample.month(), risk, seed)
}

fn expect_moves_of_model(month: Month, risk: Risk, spelling_seed: u64) {
  var rng = random.new(spelling_seed)
  lines = written.plan_lines(month, risk, edit rng)
  input = written.as_file(lines, edit rng)
  is_exact = rng.below(2) == 0
  with_tool(() => {
    result = run_command(if is_exact { "- --moves --exact" } else { "- --moves" }, input: input)
    expect result.stderr == "" and result.exit_code == 0
    expect written.without_padding(result.stdout)
      == written.report_with_moves(month, lines, risk, is_exact)
  })
}

test "a long month's moves are the model's" (sample: LongMonth, risk: Risk, seed: u64)
    with scenarios {
  expect_moves_of_model(sample.month().with_few_sets(32), risk, seed)
}

test "a tight month's moves are the model's" (sample: TightMonth, risk: Risk, seed: u64)
    with scenarios {
  expect_moves_of_model(sample.month().with_few_sets(64), risk, seed)
}

test "ranges give the model's figures for their days" (sample: RangedMonth, risk: Risk, seed: u64)
    with scenarios {
  expect_moves_of_model(sample.month().with_few_sets(8), risk, seed)
}

test "each bill in the advice can be taken for just one in the plan, and the right one" (
  sample: LongMonth,
  risk: Risk,
  seed: u64,
) with scenarios {
  var rng = random.new(seed)
  month = sample.month()
  lines = written.plan_lines(month, risk, edit rng)
  input = written.as_file(lines, edit rng)
  with_tool(() => {
    if month.best_to_postpone(risk) is some((best, _)) {
      expect written.bills_called(verdict(input).cut_text(", from ").0, month, lines) == [best]
    }

    // The report ends with a row for each move.
    var rows = written.without_padding(run_command("-", input: input).stdout)
    for (index, _) in month.moves().reversed() {
      row = rows.pop() else panic("there's no report")
      expect written.bills_called(row.cut_text("  ").0, month, lines) == [index]
    }
  })
}

test "--exact shows fractions" with scenarios {
  with_tool(() => {
    output = run_command("plan --exact").stdout
    expect output.starts_with("Chance of running short: 3/8\n")
    expect output.contains("Sat 2027-01-09          1/8            3/8  Power\n")
  })
}

test "--risk replaces the plan's risk, and one of them has to be given" with scenarios {
  with_tool(() => {
    expect run_command("plan --risk 0%").stdout.contains("at most 0%: $450.00\n")
    expect run_command("plan --risk 3/8").stdout.contains("at most 37.50%: none needed\n")
    expect run_command("plan --risk 5").exit_code == 2
    expect run_command("- --risk 5%", input: "cash 1").exit_code == 0
    expect run_command("-", input: "cash 1") == CommandResult {
      exit_code: 1,
      stderr: "payday: add the chance of running short that you can live with, as in: risk 5%\n",
    }
  })
}

// Postponing the $500 card gets the family to payday, and postponing the $20 one doesn't.
test "the advice says which of two bills with the same name to postpone" with scenarios {
  due = "date 2027-01-05\nmovable to 2027-01-20\n"
  small = "bill Card\namount 20\n{due}"
  large = "bill Card\namount 500\n{due}"
  start = "cash 100\nrisk 5%\npay Sam\namount 900\ndate 2027-01-15\n"
  with_tool(() => {
    expect verdict("{start}{small}{large}").starts_with("Card (line 10), from")
    expect verdict("{start}{large}{small}").starts_with("Card (line 6), from")

    alike = small.replace("Card", each("Card\u{200E}", "CARD"))
    expect verdict("{start}{large}{alike}").starts_with("Card (line 6), from")
  })
}

test "a name can't send codes to the terminal" with scenarios {
  with_tool(() => {
    result = run_command(each("-", "- --moves"), input: small_plan.replace("Rent", "Rent\u{1B}[2J"))
    expect result.stdout.contains("postpone: Rent") and not result.stdout.contains("\u{1B}")
  })
}

test "the advice leaves out a name's direction mark, as the tables do" with scenarios {
  plan = """
    cash 0
    risk 5%
    pay Wages
      amount 900
      date 2027-02-05
    bill Rent\u{200E}
      amount 500
      date 2027-02-01
      movable to 2027-02-05
    """

  expect_report(
    plan,
    report: """
      Chance of running short: 100%

      Day             First short  Short by then  What may land
      Start                    0%             0%  Opening cash of $0.00
      Mon 2027-02-01         100%           100%  Rent
      Fri 2027-02-05           0%           100%  Wages

      Cushion for a risk of at most 5.00%: $500.00
      With that much more at the start, the chance is 0%.

      Best bill to postpone: Rent, from Mon 2027-02-01 to Fri 2027-02-05

      Bill  Moved to        Chance short  Cushion
      Rent  Fri 2027-02-05            0%    $0.00

      Moves to make:
      - Rent to Fri 2027-02-05
      Fees in all: $0.00

      Chance of running short after these moves: 0%

      Day             First short  Short by then  What may land
      Start                    0%             0%  Opening cash of $0.00
      Fri 2027-02-05           0%             0%  Wages, Rent

      Cushion for a risk of at most 5.00%: none needed

      """,
    options: "--moves",
  )
}

test "names that differ only by direction marks are told apart by their lines" with scenarios {
  plan = """
    cash 50
    risk 5%
    bill Card
      amount 40
      date 2027-02-01
      movable to 2027-02-05
    bill \u{200F}Card\u{61C}
      amount 70
      date 2027-02-02
      movable to 2027-02-05
    pay Wages
      amount 900
      date 2027-02-05
    """

  expect_report(plan, """
    Chance of running short: 100%

    Day             First short  Short by then  What may land
    Start                    0%             0%  Opening cash of $50.00
    Mon 2027-02-01           0%             0%  Card
    Tue 2027-02-02         100%           100%  Card
    Fri 2027-02-05           0%           100%  Wages

    Cushion for a risk of at most 5.00%: $60.00
    With that much more at the start, the chance is 0%.

    Best bill to postpone: Card (line 7), from Tue 2027-02-02 to Fri 2027-02-05

    Bill           Moved to        Chance short  Cushion
    Card (line 3)  Fri 2027-02-05          100%   $20.00
    Card (line 7)  Fri 2027-02-05            0%    $0.00

    """)
}

test "each trouble has its message and exit code" with scenarios {
  with_tool(() => {
    expect run_command("-", input: "cash 1\ncash 2")
      == CommandResult { exit_code: 1, stderr: "payday: line 2: this is a second 'cash' line\n" }
    expect run_command("-", input: "risk 5%") == CommandResult {
      exit_code: 1,
      stderr: "payday: add your opening cash, as in: cash 250.00\n",
    }

    write_file("latin1", [u8(0xE9)])
    expect run_command("latin1")
      == CommandResult { exit_code: 1, stderr: "payday: save the plan as plain UTF-8 text\n" }
    expect run_command("x")
      == CommandResult { exit_code: 2, stderr: "payday: \"x\": no such file or folder\n" }
    expect run_command("").exit_code == 2
    expect run_command("--help").stdout.contains("usage")
  })
}

test "a reader that goes away ends the tool with 141" with scenarios {
  with_tool(() => {
    process = start_command("plan")
    process.close_output()
    expect process.wait_for_exit(1m) == 141
  })
}

// Changes one byte of a valid plan, or cuts the plan off there.
test "a damaged plan gets a report or a complaint, and never a crash" (
  position: u16,
  new_byte: u8?,
) {
  var input = copy small_plan.bytes
  index = Int(position) % input.size
  if new_byte is some(byte) { input[index] = byte } else { input.truncate(index) }
  draft = reader.read(input.utf8_lossy()) catch _ { return }
  _ = tasks.isolated(
    limits: tasks.Limits { cpu: :total(1s), memory: 1 << 28 },
    () => work.report_on(
      draft,
      model.chance(1, 20),
      :percentages,
      Room.new(),
      4,
      with_moves: true,
    ).size,
  )
}
