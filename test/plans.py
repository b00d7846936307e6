"""Plans that grow in each of the ways that a plan can. Each function returns a plan's text."""
from datetime import date, timedelta


def day(number):
    return (date(2027, 2, 1) + timedelta(days=number)).isoformat()


def dollars(cents):
    return f"{cents // 100}.{cents % 100:02}"


def entry(heading, amounts, days, movable_to=None):
    text = f"{heading}\namount {' or '.join(amounts)}\ndate {' or '.join(map(day, days))}\n"
    return text if movable_to is None else f"{text}movable to {day(movable_to)}\n"


def plan(cash, entries):
    return f"cash {cash}\nrisk 5%\n" + "".join(entries)


def month(size, dates, unit=1, movable_every=None):
    """Entries with three amounts, in multiples of `unit` cents. `dates` counts from each one's first."""
    entries = []
    for i in range(size):
        is_pay = i % 6 == 3
        usual = 70000 + i * 331 if is_pay else 5000 + i * 7919 % 20000
        amounts = [usual - usual // 7, usual, usual + usual // 9]
        is_movable = movable_every and not is_pay and i % movable_every == 0
        entries.append(entry(
            f"{'pay' if is_pay else 'bill'} Entry {i}",
            [dollars(cents // unit * unit) for cents in amounts],
            [i * 20 // size + later for later in dates],
            40 if is_movable else None,
        ))
    return plan(300, entries)


def either_day(bills, others=0):
    """Fixed bills that may each land on either of two days, after `others` that have just one."""
    return plan(
        250,
        [entry("pay Wages", ["900"], [1])]
        + [entry(f"bill B{i}", [dollars(2000 + 137 * i)], [0, 2]) for i in range(bills)]
        + [entry("bill Z", ["0"], [-1])] * others,
    )
