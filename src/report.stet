// Words the findings for the family.
import time { Date }
import unicode
import zone
import ./chance { Chance }
import ./forecast
import ./money
import ./plan { Plan }
import ./timeline { Timeline }

pub type Style = percentages | fractions

fn Style.show(self, chance: Chance) -> Text {
  match self {
    :percentages => chance.percent()
    :fractions => chance.fraction()
  }
}

pub fn write(plan: Plan, style: Style) -> Text {
  days = forecast.days(Timeline.of(plan), plan.cash)
  last = days.last() else panic("the start is always counted")
  [
    "Chance of running short: {style.show(last.short_by_then)}\n",
    day_table(plan, days, style),
  ].join("\n")
}

fn day_table(plan: Plan, days: [forecast.Day], style: Style) -> Text {
  var rows: List<List<Text>> = [["Day", "First short", "Short by then", "What may land"]]
  for day in days {
    chances: List<Text> = [style.show(day.first_short), style.show(day.short_by_then)]
    if day.date is some(date) {
      rows.push([show_date(date)] + chances + [names_on(plan, date)])
    } else {
      rows.push(["Start"] + chances + ["Opening cash of {money.show(plan.cash)}"])
    }
  }

  unicode.format_table(rows, [:left, :right, :right])
}

fn names_on(plan: Plan, date: Date) -> Text {
  plan.entries
    .filter(entry => entry.dates.any(choice => choice.value == date))
    .map(entry => entry.name)
    .join(", ")
}

fn show_date(date: Date) -> Text { zone.format("%a %F", date.start_of_day()) }
