"""Months of the kind that a family might have, and harder ones. A seed always gives the same month."""
import random
from collections import namedtuple

from plans import day, dollars, entry, on_any_day, plan

VET = on_any_day("Vet", ["0", "85.50", "320.25"])
REPAIR = on_any_day("Repair", ["0", "180.35", "640.10"])

Drawn = namedtuple("Drawn", "heading amounts days movable_to")


def hard_entries(size):
    """Each entry's number, heading and three amounts in odd cents. One in six is pay."""
    for i in range(size):
        is_pay = i % 6 == 3
        usual = 70000 + i * 331 if is_pay else 5000 + i * 7919 % 20000
        heading = f"{'pay' if is_pay else 'bill'} Entry {i}"
        yield i, heading, [usual - usual // 7, usual, usual + usual // 9]


def hard_month(size, dates, unit=1, movable_every=None):
    """Amounts are in multiples of `unit` cents, and `dates` counts from each entry's first."""
    entries = []
    for i, heading, amounts in hard_entries(size):
        is_movable = movable_every and heading.startswith("bill") and i % movable_every == 0
        entries.append(entry(
            heading,
            [dollars(cents // unit * unit) for cents in amounts],
            [i * 20 // size + later for later in dates],
            40 if is_movable else None,
        ))
    return plan(300, entries)


def draw_ordinary(seed):
    """The cash, and up to 40 entries. Up to 14 vary in amount, and up to 8 may be a few days late."""
    draw = random.Random(seed)
    size = draw.randint(15, 40)
    varying, late = draw.sample(range(size), 14), draw.sample(range(size), 8)
    entries = []
    for i in range(size):
        is_pay = draw.random() < 0.2
        usual = draw.randint(30000, 150000) if is_pay else draw.randint(1000, 40000)
        count = draw.randint(1, 3) if i in varying else 1
        amounts = [dollars(draw.randint(usual * 3 // 4, usual)) for _ in range(count)]
        first = draw.randrange(28)
        days = range(first, first + (draw.randint(1, 4) if i in late else 1))
        movable_to = 35 if not is_pay and draw.random() < 0.2 else None
        entries.append(Drawn(f"{'pay' if is_pay else 'bill'} Entry {i}", amounts, days, movable_to))
    return draw.randint(0, 2000), entries


def ordinary_month(seed):
    cash, drawn = draw_ordinary(seed)
    return plan(cash, [entry(*each) for each in drawn])


def six_movable(seed, moves):
    """An ordinary month, in which just six bills have this many moves each. A later one costs more."""
    cash, drawn = draw_ordinary(seed)
    entries = [entry(each.heading, each.amounts, each.days) for each in drawn]
    bills = [i for i, each in enumerate(drawn) if each.heading.startswith("bill")]
    draw = random.Random(seed)
    for i in draw.sample(bills, 6):
        to, fee = drawn[i].days[-1], 0
        for _ in range(moves):
            to += draw.randint(2, 12)
            fee += draw.choice([0, draw.randint(100, 3000)])
            entries[i] += f"movable to {day(to)} fee {dollars(fee)}\n"
    return plan(cash, entries)


def tight_month(seed):
    """26 entries, whose pay about covers the bills. Six bills have three free moves each."""
    draw = random.Random(seed)

    def around(usual, count):
        return [draw.randint(usual * 8 // 10, usual * 12 // 10) for _ in range(count)]

    def near(first, most_days):
        return range(first, first + draw.randint(1, most_days))

    bills = []
    for week in range(4):
        bills.append(("Groceries", around(15000, 3), near(7 * week + 5, 2)))
        bills.append(("Fuel", around(4500, 2), near(7 * week + 2, 2)))
    for name, usual, count, most_days in [
        ("Rent", 90000, 1, 1), ("Power", 12000, 3, 2), ("Gas", 7000, 3, 1), ("Water", 4500, 2, 1),
        ("Phone", 7000, 1, 1), ("Internet", 5500, 1, 3), ("Car loan", 30000, 1, 1),
        ("Insurance", 11000, 1, 1), ("Card", 9000, 2, 1), ("Daycare", 45000, 1, 1),
        ("Streaming", 1500, 1, 3), ("Gym", 2500, 1, 3),
    ]:
        bills.append((name, around(usual, count), near(draw.randrange(26), most_days)))

    entries, movable = [], draw.sample(range(9, len(bills)), 6)
    for i, (name, amounts, days) in enumerate(bills):
        text, to = entry(f"bill {name}", map(dollars, amounts), days), days[-1]
        for _ in range(3 if i in movable else 0):
            to += draw.randint(2, 10)
            text += f"movable to {day(to)}\n"
        entries.append(text)

    owed = sum(sum(amounts) // len(amounts) for _, amounts, _ in bills)
    for week in range(4):
        days = [7 * week + 4, 7 * week + 7] if week % 2 else [7 * week + 4]
        entries.append(entry("pay Shifts", map(dollars, around(owed // 8, 3)), days))
    entries += [entry("pay Alex", [dollars(owed // 4)], [on]) for on in (0, 14)]
    return plan(draw.randint(0, 400), entries)
