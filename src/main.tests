// These tests run the real main on a simulated machine. Those here are about its options and exit
// codes. Each other subject has a file in end_to_end/, which shares the helpers below.
import tasks
import server/scenarios { CommandResult, run_command, start_command, write_file }
import ./model

// Small enough to work out by hand. The rent is short on the 5th if the pay is late (1/4). If it
// isn't, the power is short on the 9th when the pay is low and the bill is high (3/4 * 1/3 * 1/2).
pub const small_plan = """
  cash 100
  risk 25%
  pay Shifts
    amount 500 (1/3) or 700 (2/3)
    date 2027-01-04 (75%) or 2027-01-06 (25%)
  bill Rent
    amount 550
    date 2027-01-05
    movable to 2027-01-06
  bill Power
    amount 50 or 80.25
    date 2027-01-09
    movable to 2027-01-31
  """

pub fn with_tool(scene: fn()) {
  scenarios.run(main, autostart: false, files: [("plan", small_plan)], scene)
}

test "the whole report" with scenarios {
  expected = """
    Chance of running short: 37.50%

    Day             First short  Short by then  What may land
    Start                    0%             0%  Opening cash of $100.00
    Mon 2027-01-04           0%             0%  Shifts
    Tue 2027-01-05       25.00%         25.00%  Rent
    Wed 2027-01-06           0%         25.00%  Shifts
    Sat 2027-01-09       12.50%         37.50%  Power

    Cushion for a risk of at most 25.00%: $30.25
    With that much more at the start, the chance is 25.00%.

    Best bill to postpone: Rent, from Tue 2027-01-05 to Wed 2027-01-06

    Bill   Moved to        Chance short  Cushion
    Rent   Wed 2027-01-06        16.67%    $0.00
    Power  Sun 2027-01-31        37.50%   $30.25

    """

  with_tool(() => {
    expect run_command("plan") == CommandResult { stdout: expected }
    expect run_command("-", input: small_plan) == CommandResult { stdout: expected }
  })
}

// Expects just this report, with exit code 0 and nothing on standard error.
pub fn expect_report(plan: Str, report: Str, options: Str = "") {
  with_tool(() => {
    expect run_command("- {options}", input: plan) == CommandResult { stdout: report }
  })
}

test "--exact shows fractions" with scenarios {
  with_tool(() => {
    output = run_command("plan --exact").stdout
    expect output.starts_with("Chance of running short: 3/8\n")
    expect output.contains("Sat 2027-01-09          1/8            3/8  Power\n")
  })
}

test "--risk replaces the plan's risk, and one of them has to be given" with scenarios {
  with_tool(() => {
    expect run_command("plan --risk 0%").stdout.contains("at most 0%: $450.00\n")
    expect run_command("plan --risk 3/8").stdout.contains("at most 37.50%: none needed\n")
    expect run_command("plan --risk 5").exit_code == 2
    expect run_command("- --risk 5%", input: "cash 1").exit_code == 0
    expect run_command("-", input: "cash 1") == CommandResult {
      exit_code: 1,
      stderr: "payday: add the chance of running short that you can live with, as in: risk 5%\n",
    }
  })
}

test "a file from a Windows editor is read, and --risk gives the risk that it lacks"
    with scenarios {
  plan = """
    \u{FEFF}# February
    cash $1,250.5

    bill Rent
    \tdate 2027-02-01
    \tamount $1,150
    \tmovable to 2027-02-06 fee $35
    bill Power
    \tamount 100.50 (92.5%) or 148.75 (7.5%) or 999 (0%)
    \tdate 2027-02-03
      # Late just once last year.
    pay Shifts
    \tamount 900
    \tdate 2027-02-05

    """

  report = """
    Chance of running short: 7.50%

    Day             First short  Short by then  What may land
    Start                    0%             0%  Opening cash of $1,250.50
    Mon 2027-02-01           0%             0%  Rent
    Wed 2027-02-03        7.50%          7.50%  Power
    Fri 2027-02-05           0%          7.50%  Shifts

    Cushion for a risk of at most 7.50%: none needed

    Best bill to postpone: Rent, from Mon 2027-02-01 to Sat 2027-02-06, for a fee of $35.00

    Bill  Moved to           Fee  Chance short  Cushion
    Rent  Sat 2027-02-06  $35.00            0%    $0.00

    Moves to make: none needed

    """

  with_tool(() => {
    write_file("february.plan", plan.replace("\n", "\r\n"))
    expect run_command("february.plan --risk 7.5% --moves") == CommandResult { stdout: report }
  })
}

test "each trouble has its message and exit code" with scenarios {
  with_tool(() => {
    expect run_command("-", input: "cash 1\ncash 2")
      == CommandResult { exit_code: 1, stderr: "payday: line 2: this is a second 'cash' line\n" }
    expect run_command("-", input: "risk 5%") == CommandResult {
      exit_code: 1,
      stderr: "payday: add your opening cash, as in: cash 250.00\n",
    }

    write_file("latin1", [u8(0xE9)])
    expect run_command("latin1")
      == CommandResult { exit_code: 1, stderr: "payday: save the plan as plain UTF-8 text\n" }
    expect run_command("x")
      == CommandResult { exit_code: 2, stderr: "payday: \"x\": no such file or folder\n" }
    expect run_command("").exit_code == 2
    expect run_command("--help").stdout.contains("usage")
  })
}

fn expect_complaint(result: CommandResult, exit_code: Int, words: Str) {
  expect result.exit_code == exit_code and result.stdout == "" and result.stderr.contains(words)
}

test "a wrong option is pointed out before a mistake in the plan" with scenarios {
  plan = """
    cash 100
    risk 5%
    bill Power
      amount 80 (33%) or 95 (33%) or 120 (33%)
      date 2027-02-03
    """

  with_tool(() => {
    expect_complaint(
      run_command("-", input: plan),
      1,
      "line 4: the chances don't add up to exactly 100%",
    )
    expect_complaint(run_command("- --risk 5", input: plan), 2, "--risk takes a chance")
  })
}

test "--moves needs a risk too" with scenarios {
  plan = "cash 100\nbill Power\n  amount 80\n  date 2027-02-03\n"
  with_tool(() => {
    expect_complaint(run_command("- --moves", input: plan), 1, "add the chance of running short")
  })
}

test "a reader that goes away ends the tool with 141" with scenarios {
  with_tool(() => {
    process = start_command("plan")
    process.close_output()
    expect process.wait_for_exit(1m) == 141
  })
}

// Changes one byte of a valid plan, or cuts the plan off there.
test "a damaged plan gets a report or a complaint, and never a crash" (
  position: u16,
  new_byte: u8?,
) {
  var input = copy small_plan.bytes
  index = Int(position) % input.size
  if new_byte is some(byte) { input[index] = byte } else { input.truncate(index) }
  draft = reader.read(input.utf8_lossy()) catch _ { return }
  _ = tasks.isolated(
    limits: tasks.Limits { cpu: :total(1s), memory: 1 << 28 },
    () => work.report_on(
      draft,
      model.chance(1, 20),
      :percentages,
      Room.new(),
      4,
      with_moves: true,
    ).size,
  )
}
