// Words the findings for the family.
import time { Date }
import unicode { Align }
import zone
import ./advice { Postponement }
import ./chance { Chance }
import ./columns { Columns, as_printed }
import ./findings { Findings, MovedMonth }
import ./forecast
import ./money
import ./outlook { Outlook }
import ./plan { Entry, Plan, Terms }
import ./room { Room }
import ./search { MoveSet }

pub type Style = percentages | fractions

fn Style.show(self, chance: Chance) -> Text {
  match self {
    :percentages => chance.percent()
    :fractions => chance.fraction()
  }
}

pub fn write(plan: Plan, findings: Findings, risk: Chance, style: Style, room: Room) -> Text {
  var left = room
  usual_sections(plan, findings, risk, style, edit left).join("\n")
}

// `moved` is none if it's best to move nothing.
pub fn write_with_moves(
  plan: Plan,
  findings: Findings,
  moved: MovedMonth?,
  risk: Chance,
  style: Style,
  room: Room,
) -> Text {
  var left = room
  var sections = usual_sections(plan, findings, risk, style, edit left)
  if moved is some(month) {
    sections.append([
      move_list(plan, month.set, edit left),
      "Chance of running short after these moves: {style.show(month.set.outlook.short)}\n",
      day_table(month.plan, month.days, style, edit left),
      cushion_advice(month.set.outlook, risk, style),
    ])
  } else {
    verdict = if findings.outlook.cushion == 0 { "none needed" } else { "none worth making" }
    sections.push("Moves to make: {verdict}\n")
  }

  sections.join("\n")
}

fn usual_sections(
  plan: Plan,
  findings: Findings,
  risk: Chance,
  style: Style,
  edit room: Room,
) -> List<Text> {
  [
    "Chance of running short: {style.show(findings.outlook.short)}\n",
    day_table(plan, findings.days, style, edit room),
    cushion_advice(findings.outlook, risk, style),
    postponement_advice(plan, findings, style, edit room),
  ]
}

fn cushion_advice(outlook: Outlook, risk: Chance, style: Style) -> Text {
  heading = "Cushion for a risk of at most {style.show(risk)}"
  if outlook.cushion == 0 { return "{heading}: none needed\n" }
  "{heading}: {money.show(outlook.cushion)}\n"
    + "With that much more at the start, the chance is {style.show(outlook.short_with_cushion)}.\n"
}

fn postponement_advice(plan: Plan, findings: Findings, style: Style, edit room: Room) -> Text {
  options = findings.options
  heading = "Best bill to postpone"
  if options.is_empty() { return "{heading}: none is marked as movable\n" }
  labels = told_apart(plan)
  verdict = if findings.best is some(best) {
    move = options[best].move
    "{as_printed(labels[move.entry])}, from {due_dates(plan.entries[move.entry])} {destination(move.terms)}"
  } else {
    "none would help"
  }

  "{heading}: {verdict}\n\n{postponement_table(options, labels, style, edit room)}"
}

table PostponementColumn | heading: Str   | alignment: Align {
  bill                   | "Bill"         | :left
  moved_to               | "Moved to"     | :left
  fee                    | "Fee"          | :right
  chance_short           | "Chance short" | :right
  cushion                | "Cushion"      | :right
}

fn PostponementColumn.cell(self, option: Postponement, label: Str, style: Style) -> Text {
  match self {
    :bill => label
    :moved_to => show_date(option.move.terms.date)
    :fee => money.show(option.move.terms.fee)
    :chance_short => style.show(option.outlook.short)
    :cushion => money.show(option.outlook.cushion)
  }
}

fn postponement_table(
  options: [Postponement],
  labels: Map<Int, Text>,
  style: Style,
  edit room: Room,
) -> Text {
  has_fees = options.any(option => option.move.terms.fee > 0)
  shown = PostponementColumn.all.filter(column => has_fees or column is not :fee)
  var table = Columns.new(shown.map(column => column.alignment))
  table.add(shown.map(column => "{column.heading}"), edit room)
  for option in options {
    table.add(shown.map(column => column.cell(option, labels[option.move.entry], style)), edit room)
  }

  table.text(edit room)
}

fn move_list(plan: Plan, set: MoveSet, edit room: Room) -> Text {
  labels = told_apart(plan)
  var list = ""
  for move in set.moves {
    line = "- {as_printed(labels[move.entry])} {destination(move.terms)}\n"
    room.hold(2 * line.size)  // It's counted twice, since it's copied into the report.
    list.add(line)
  }

  "Moves to make:\n{list}Fees in all: {money.show(set.fees())}\n"
}

fn destination(terms: Terms) -> Text {
  fee = if terms.fee > 0 { ", for a fee of {money.show(terms.fee)}" } else { "" }
  "to {show_date(terms.date)}{fee}"
}

// Each movable bill's name, by its position in the plan. Its line is added if another's name looks
// the same.
fn told_apart(plan: Plan) -> Map<Int, Text> {
  var counts = Map<Text, Int>(), labels = Map<Int, Text>()
  for bill in plan.entries {
    if bill.is_movable() { counts.increment(as_seen(bill.name)) }
  }

  for index, bill in plan.entries {
    if not bill.is_movable() { continue }
    is_shared = counts[as_seen(bill.name)] > 1
    labels[index] = if is_shared { "{bill.name} (line {bill.line})" } else { bill.name }
  }

  labels
}

// Ignores case, how accents were typed, and marks that can't be seen.
fn as_seen(name: Str) -> Text {
  unicode.name_key(unicode.split_where(name, unicode.is_default_ignorable).join(""))
}

// A day is named only the first time that it comes.
fn due_dates(entry: Entry) -> Text {
  Set.of(entry.dates.map(date => date.value)).map(date => show_date(date)).join(" or ")
}

fn day_table(plan: Plan, days: [forecast.Day], style: Style, edit room: Room) -> Text {
  var table = Columns.new([:left, :right, :right])
  table.add(["Day", "First short", "Short by then", "What may land"], edit room)
  calendar = calendar_of(plan)
  for day in days {
    chances: List<Text> = [style.show(day.first_short), style.show(day.short_by_then)]
    if day.date is some(date) {
      table.add([show_date(date)] + chances + [names_on(date, calendar, plan)], edit room)
    } else {
      table.add(["Start"] + chances + ["Opening cash of {money.show(plan.cash)}"], edit room)
    }
  }

  table.text(edit room)
}

// Each date with the position of each entry that may land on it, in order and with no repeats.
fn calendar_of(plan: Plan) -> List<(Date, Int)> {
  var calendar = List<(Date, Int)>()
  for index, entry in plan.entries {
    for date in entry.dates { calendar.push((date.value, index)) }
  }

  calendar.sort()
  calendar.dedup()
  calendar
}

fn names_on(date: Date, calendar: [(Date, Int)], plan: Plan) -> Text {
  start = calendar.partition_point(((due, _)) => due < date)
  end = calendar.partition_point(((due, _)) => due <= date)
  calendar[start..end].map(((_, index)) => plan.entries[index].name[..]).join(", ")
}

fn show_date(date: Date) -> Text { zone.format("%a %F", date.start_of_day()) }
