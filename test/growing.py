"""Plans that grow in each of the ways that a plan can."""
from datetime import date

from plans import day, days_from, dollars, entry, plan


def one_bill(moves):
    """A bill that's movable to each of this many days, of which only the last is payday."""
    lines = "".join(f"movable to {day(to)}\n" for to in range(moves))
    return plan(0, [entry("bill Rent", ["5"], [0]) + lines, entry("pay Wages", ["5"], [moves - 1])])


def either_day(bills, others=0):
    """Fixed bills that may each land on either of two days, after `others` that have just one."""
    return plan(
        250,
        [entry("pay Wages", ["900"], [1])]
        + [entry(f"bill B{i}", [dollars(2000 + 137 * i)], [0, 2]) for i in range(bills)]
        + [entry("bill Z", ["0"], [-1])] * others,
    )


def today_or_tomorrow(bills):
    """Fixed bills with no pay between their two days. Each set of them has its own total."""
    return plan(0, [entry(f"bill B{i}", [dollars(1 << i)], [0, 1]) for i in range(bills)])


def odds(values, digits):
    """Two values, whose chances are fractions of about this many digits."""
    whole = 10**digits + 1
    return [f"{values[0]} ({whole // 2}/{whole})", f"{values[1]} ({whole - whole // 2}/{whole})"]


def doubling(bills, on=0, digits=None):
    """Bills of nothing or else 1, 2, 4... cents, so that no two balances merge."""
    amounts = [["0", dollars(1 << i)] for i in range(bills)]
    return [
        entry(f"bill B{i}", odds(pair, digits) if digits else pair, [on])
        for i, pair in enumerate(amounts)
    ]


def long_chances(bills, on=0):
    """Bills that change no balance, but add 4,000 digits each to every chance."""
    return [entry("bill Long", odds(["0", "0"], 4000), [on])] * bills


def balances(bills, digits=None):
    return plan(500, doubling(bills, digits=digits))


def lengthened(bills, long_bills):
    """Many balances, whose chances then grow longer."""
    return plan(500, doubling(bills) + long_chances(long_bills))


def cut_short(bills, waiting):
    """Balances that are nearly all short at once, while `waiting` bills may not have landed."""
    late = [entry(f"bill W{i}", [dollars(i + 1)], [0, 9]) for i in range(waiting)]
    return plan(1, late + doubling(bills, on=1) + [entry("bill Z", ["0"], [2, 3])] * 6)


def scattered(bills, stages, backward=False):
    """Each stage fills memory with chances of another length, of which one here and there is kept.

    A stage is a number of amounts that are dropped, and the digits of its chances. Working forward
    drops the bills that run short, and working backward drops the pay that's more than enough.
    """
    step, kind = (-1, "pay") if backward else (1, "bill")
    entries = [entry(f"bill W{i}", ["0"], [0, 99 * step]) for i in range(bills)]
    for on, (amounts, digits) in enumerate(stages, 1):
        sums = " or ".join(["0"] + [str(10 + i) for i in range(amounts)])
        dates = " or ".join(odds([day(on * step), day(98 * step)], digits))
        entries.append(f"{kind} Large\namount {sums}\ndate {dates}\n")
    return plan(step, entries)


def grid(amounts, dates):
    """One bill with many amounts and many dates."""
    return plan(0, [entry("bill Grid", ["1"] * amounts, range(dates))])


def many_days(dates, long_bills):
    return plan(0, long_chances(long_bills) + [entry("bill Daily", ["1"], range(1, dates))])


def quiet_days(dates, long_bills):
    """Days on which no one is first short, after one whose chance is very long."""
    first = [entry("bill Long", odds(["0", "0.01"], 4000), [0])] * long_bills
    return plan(0, first + [entry("bill Daily", ["0"], range(1, dates))])


def padded_fractions(dates, long_bills):
    """A last day whose exact chance is very long, and that every other day's is padded to."""
    last = [entry("bill Long", odds(["0.01", "0"], 4000), [dates])] * long_bills
    return plan(1, [entry("bill Daily", ["1"], range(dates))] + last)


def named(name, dates):
    """A name that the report repeats on every day."""
    return plan(0, [entry(f"bill {name}", ["1"], range(dates))])


def padded_names(name, bills):
    """A name that every other movable bill's is padded to."""
    others = [entry("bill B", ["1"], [0], 1)] * bills
    return plan(0, [entry(f"bill {name}", ["1"], [0], 1)] + others)


def movable(bills, moves):
    """Balances that are worked out again for each movable bill."""
    return plan(500, doubling(bills) + [entry("bill Move", ["1"], [0], 1)] * moves)


def big_if_moved(bills, amounts):
    """A plan that's far bigger with one bill postponed than it is as written."""
    sums = [dollars(i << bills) for i in range(amounts)]
    wages = entry("pay Wages", [dollars(amounts + 1 << bills)], [1])
    return plan(0, [entry("bill Move", sums, [0], 3), wages] + doubling(bills, on=2))


def big_if_all_moved(bills):
    """Pay follows each bill, so their amounts meet only if they're moved together."""
    entries = []
    for i in range(bills):
        sums = [dollars(amount * 8**i) for amount in range(8)]
        entries.append(entry(f"bill B{i}", sums, [2 * i], 2 * bills))
        entries.append(entry("pay Wages", [dollars(8**bills)], [2 * i + 1]))
    return plan(-1, entries)


def fine_shares(pairs, plain, adds_up=True):
    """One line of chances whose common denominator is very long."""
    parts = pairs + plain
    chances = [f"1/{parts}"] * plain
    for i in range(pairs):
        whole = 10**1000 + i
        chances.append(f"1/{whole * parts}")
        if adds_up:
            chances.append(f"{whole - 1}/{whole * parts}")
    return plan(0, [entry("bill Fine", [f"0 ({chance})" for chance in chances], [0])])


# The number of 0001-01-01, where a range has to begin if it's to be as long as it can be.
EARLIEST = (date.min - date(2027, 2, 1)).days


def ranged(heading, days, first=EARLIEST, amount="1"):
    return f"{heading}\namount {amount}\ndate {days_from(first, days)}\n"


def long_range(days, amount="1"):
    return plan(0, [ranged("bill Vet", days, amount=amount)])


def two_ranges(days):
    """A bill that the cash covers, and then one that's best put off until payday."""
    payday = 2 * days - 1
    second = ranged("bill Second", days, days) + f"movable to {day(payday)}\n"
    return plan(1, [ranged("bill First", days, 0), second, entry("pay Wages", ["1"], [payday])])


def range_after_moves(days):
    """A range whose days are listed both before and after another bill is moved."""
    rent = entry("bill Rent", ["5"], [EARLIEST], EARLIEST + 1)
    return plan(1, [ranged("bill Vet", days), rent, entry("pay Wages", ["5"], [EARLIEST + 1])])


def overlapping(ranges, longest):
    """One line of ranges that begin together, each a day shorter than the last."""
    dates = " or ".join(days_from(EARLIEST, longest - i) for i in range(ranges))
    return plan(0, [f"bill Vet\namount 1\ndate {dates}\n"])


# Each part of the work that a plan can make huge: a title, a function from a size to a plan, a size
# that would take well over 3 GB (or as many days as the calendar has), and the options to run it with.
GROWING = [
    ("balances", balances, 40, []),
    ("balances with long chances", lambda size: balances(size, 30), 40, []),
    ("one very long chance", lambda size: plan(0, doubling(size) + long_chances(1)), 22, []),
    ("branches of a long plan", lambda size: either_day(size, 10_000), 40, []),
    ("the bills that may have come by a day", today_or_tomorrow, 60, []),
    ("amounts by dates", lambda size: grid(size, 5000), 100_000, []),
    ("days", lambda size: many_days(size, 20), 50_000, []),
    ("a line's shares", lambda size: fine_shares(150, size), 35_000, []),
    ("one postponement", lambda size: big_if_moved(16, size), 2000, []),
    ("the search for moves", big_if_all_moved, 12, ["--moves"]),
    ("repeated names", lambda size: named("a" * 300_000, size), 40_000, []),
    ("names that print longer", lambda size: named("\x01" * 100_000, size), 6000, []),
    ("padded names", lambda size: padded_names("a" * 900_000, size), 2500, []),
    ("padded fractions", lambda size: padded_fractions(size, 20), 6000, ["--exact"]),
    ("a range's days", lambda size: long_range(size, "1 or 2"), 3_650_000, []),
    ("a range's days, after moves too", range_after_moves, 3_650_000, ["--moves"]),
    ("ranges that overlap", lambda size: overlapping(size, 10_000), 10_000, []),
]
