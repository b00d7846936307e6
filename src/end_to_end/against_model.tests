// Generated plans, from the text that's written to each figure that's printed.
import random
import server/scenarios { run_command }
import ../drawn { LongMonth, RangedMonth, SmallMonth, TightMonth }
import ../main { with_tool }
import ../model { Month, Risk }
import ../written

// Tries both styles, on a plan that's spelled in one of the ways that it may be.
fn expect_report_of_model(month: Month, risk: Risk, spelling_seed: u64, with_moves: Bool = false) {
  var rng = random.new(spelling_seed)
  lines = written.plan_lines(month, risk, edit rng)
  input = written.as_file(lines, edit rng)
  command = if with_moves { "- --moves" } else { "-" }
  with_tool(() => {
    for is_exact in [false, true] {
      result = run_command(if is_exact { "{command} --exact" } else { command }, input: input)
      expected = if with_moves {
        written.report_with_moves(month, lines, risk, is_exact)
      } else {
        written.report(month, lines, risk, is_exact)
      }

      expect result.stderr == "" and result.exit_code == 0
      expect written.without_padding(result.stdout) == expected
    }
  })
}

test "a small month's report is the model's" (sample: SmallMonth, risk: Risk, seed: u64)
    with scenarios {
  expect_report_of_model(sample.month(), risk, seed)
}

test "a long month's report is the model's" (sample: LongMonth, risk: Risk, seed: u64)
    with scenarios {
  expect_report_of_model(sample.month(), risk, seed)
}

test "a long month's moves are the model's" (sample: LongMonth, risk: Risk, seed: u64)
    with scenarios {
  expect_report_of_model(sample.month().with_few_sets(32), risk, seed, with_moves: true)
}

test "a tight month's moves are the model's" (sample: TightMonth, risk: Risk, seed: u64)
    with scenarios {
  expect_report_of_model(sample.month().with_few_sets(64), risk, seed, with_moves: true)
}

test "ranges give the model's figures for their days" (sample: RangedMonth, risk: Risk, seed: u64)
    with scenarios {
  expect_report_of_model(sample.month().with_few_sets(8), risk, seed, with_moves: true)
}
