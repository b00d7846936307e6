// Words the findings for the family.
import time { Date }
import unicode
import zone
import ./chance { Chance }
import ./forecast
import ./money
import ./outlook { Outlook }
import ./plan { Plan }
import ./timeline { Timeline }

pub type Style = percentages | fractions

fn Style.show(self, chance: Chance) -> Text {
  match self {
    :percentages => chance.percent()
    :fractions => chance.fraction()
  }
}

pub fn write(plan: Plan, risk: Chance, style: Style) -> Text {
  timeline = Timeline.of(plan)
  days = forecast.days(timeline, plan.cash)
  outlook = Outlook.of(timeline, plan.cash, risk)

  // The days were worked out forward and the outlook backward, so each is a check on the other.
  last = days.last() else panic("the start is always counted")
  if last.short_by_then != outlook.short { panic("the days don't add up to the month") }

  sections: List<Text> = [
    "Chance of running short: {style.show(outlook.short)}\n",
    day_table(plan, days, style),
    cushion_advice(outlook, risk, style),
  ]

  sections.join("\n")
}

fn cushion_advice(outlook: Outlook, risk: Chance, style: Style) -> Text {
  heading = "Cushion for a risk of at most {style.show(risk)}"
  if outlook.cushion == 0 { return "{heading}: none needed\n" }
  "{heading}: {money.show(outlook.cushion)}\n"
    + "With that much more at the start, the chance is {style.show(outlook.short_with_cushion)}.\n"
}

fn day_table(plan: Plan, days: [forecast.Day], style: Style) -> Text {
  var rows: List<List<Text>> = [["Day", "First short", "Short by then", "What may land"]]
  for day in days {
    chances: List<Text> = [style.show(day.first_short), style.show(day.short_by_then)]
    if day.date is some(date) {
      rows.push([show_date(date)] + chances + [names_on(plan, date)])
    } else {
      rows.push(["Start"] + chances + ["Opening cash of {money.show(plan.cash)}"])
    }
  }

  unicode.format_table(rows, [:left, :right, :right])
}

fn names_on(plan: Plan, date: Date) -> Text {
  plan.entries
    .filter(entry => entry.dates.any(choice => choice.value == date))
    .map(entry => entry.name)
    .join(", ")
}

fn show_date(date: Date) -> Text { zone.format("%a %F", date.start_of_day()) }
