// payday PLAN [--risk CHANCE] [--exact] [--moves]
//
// Only this module reaches the outside world. The others work on plain values.
import cli
import cores
import io
import system
import ./chance { Chance }
import ./reader
import ./refusal { TooManySets }
import ./report
import ./room { Room, TooBig }
import ./work

// Finds the exact chance that a household's cash dips below zero, given uncertain bills and pay.
data Options {
  plan: cli.FileOrDash,  // the file that lists your cash, bills and pay, or - for standard input
  // the chance of running short that you can live with, such as 5%, in place of the plan's
  risk: Text?,
  exact: Bool,  // show chances as exact fractions, not as rounded percentages
  moves: Bool,  // also find the best set of bills to move, late fees included
}

Options is cli.Cli { plan as "PLAN", risk as "--risk CHANCE" }

table Trouble | exit_code: u8 {
  bad_plan    | 1
  unreadable  | 2
  lost_output | 3
  too_big     | 4
}

fn complain(trouble: Trouble, message: Str) -> u8 {
  io.report(trouble.exit_code, "payday: {system.unquoted_line(message)}")
}

fn main() -> u8 {
  options = cli.read<Options>("payday") catch e { return cli.report(e) }
  var asked_risk: Chance? = none
  if options.risk is some(written) {
    asked_risk = Chance.read(written)
      else return cli.report(cli.invalid("payday", "--risk takes a chance such as 5% or 1/20"))
  }

  bytes = io.reader_or_stdin(options.plan.path()).read_all() catch e {
    return complain(:unreadable, "{e}")
  }

  text = bytes.utf8() else return complain(:bad_plan, "save the plan as plain UTF-8 text")
  draft = reader.read(text) catch mistake {
    place = if mistake.line is some(number) { "line {number}: " } else { "" }
    return complain(:bad_plan, "{place}{mistake.message}")
  }

  risk = asked_risk
    else draft.risk
    else return complain(
      :bad_plan,
      "add the chance of running short that you can live with, as in: risk 5%",
    )

  style: report.Style = if options.exact { :fractions } else { :percentages }
  output = work.report_on(draft, risk, style, Room.new(), cores.count(), options.moves) catch e {
    reason = match e {
      TooBig(_) => refusal.too_big(draft)
      TooManySets(_) => refusal.too_many_sets()
    }

    io.print_error("payday: {reason}")
    return Trouble.too_big.exit_code
  }

  io.with_stdout(add => add(output)) catch e {
    return complain(:lost_output, "the output is incomplete: {e}")
  }

  0
}
