"""The pieces of a plan's text. Days are numbered from 2027-02-01, which is day 0."""
from datetime import date, timedelta


def day(number):
    return (date(2027, 2, 1) + timedelta(days=number)).isoformat()


def dollars(cents):
    return f"{cents // 100}.{cents % 100:02}"


def entry(heading, amounts, days, movable_to=None):
    text = f"{heading}\namount {' or '.join(amounts)}\ndate {' or '.join(map(day, days))}\n"
    return text if movable_to is None else f"{text}movable to {day(movable_to)}\n"


def plan(cash, entries, risk="5%"):
    return f"cash {cash}\nrisk {risk}\n" + "".join(entries)


def days_from(first, days):
    return f"{day(first)} to {day(first + days - 1)}"


def on_any_day(name, amounts):
    return f"bill {name}\namount {' or '.join(amounts)}\ndate {days_from(0, 28)}\n"
