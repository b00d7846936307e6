// Words the findings for the family.
import printf
import time { Date }
import unicode
import zone
import ./chance { Chance }
import ./findings { Findings }
import ./forecast
import ./money
import ./outlook { Outlook }
import ./plan { Entry, Plan }

pub type Style = percentages | fractions

fn Style.show(self, chance: Chance) -> Text {
  match self {
    :percentages => chance.percent()
    :fractions => chance.fraction()
  }
}

pub fn write(plan: Plan, risk: Chance, style: Style) -> Text {
  findings = Findings.of(plan, risk)
  sections: List<Text> = [
    "Chance of running short: {style.show(findings.outlook.short)}\n",
    day_table(plan, findings.days, style),
    cushion_advice(findings.outlook, risk, style),
    postponement_advice(plan, findings, style),
  ]

  sections.join("\n")
}

fn cushion_advice(outlook: Outlook, risk: Chance, style: Style) -> Text {
  heading = "Cushion for a risk of at most {style.show(risk)}"
  if outlook.cushion == 0 { return "{heading}: none needed\n" }
  "{heading}: {money.show(outlook.cushion)}\n"
    + "With that much more at the start, the chance is {style.show(outlook.short_with_cushion)}.\n"
}

fn postponement_advice(plan: Plan, findings: Findings, style: Style) -> Text {
  options = findings.options
  heading = "Best bill to postpone"
  if options.is_empty() { return "{heading}: none is marked as movable\n" }
  verdict = if findings.best is some(best) {
    entry = plan.entries[options[best].entry]
    "{printf.replace_control_chars(entry.name)}, from {due_dates(entry)} to {show_date(options[best].date)}"
  } else {
    "none would help"
  }

  var rows: List<List<Text>> = [["Bill", "Moved to", "Chance short", "Cushion"]]
  for option in options {
    rows.push([
      plan.entries[option.entry].name,
      show_date(option.date),
      style.show(option.outlook.short),
      money.show(option.outlook.cushion),
    ])
  }

  "{heading}: {verdict}\n\n{unicode.format_table(rows, [:left, :left, :right, :right])}"
}

// Two bills may have the same name, and their dates tell them apart.
fn due_dates(entry: Entry) -> Text { entry.dates.map(date => show_date(date.value)).join(" or ") }

fn day_table(plan: Plan, days: [forecast.Day], style: Style) -> Text {
  var rows: List<List<Text>> = [["Day", "First short", "Short by then", "What may land"]]
  for day in days {
    chances: List<Text> = [style.show(day.first_short), style.show(day.short_by_then)]
    if day.date is some(date) {
      rows.push([show_date(date)] + chances + [names_on(plan, date)])
    } else {
      rows.push(["Start"] + chances + ["Opening cash of {money.show(plan.cash)}"])
    }
  }

  unicode.format_table(rows, [:left, :right, :right])
}

fn names_on(plan: Plan, date: Date) -> Text {
  plan.entries
    .filter(entry => entry.dates.any(choice => choice.value == date))
    .map(entry => entry.name)
    .join(", ")
}

fn show_date(date: Date) -> Text { zone.format("%a %F", date.start_of_day()) }
