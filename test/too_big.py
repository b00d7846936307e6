#!/usr/bin/env python3
"""A plan that's too big is refused before it holds 3 GB."""
import growing
import months
import plans
from runs import expect, expect_refusal, expect_report, finish, is_refusal, run

expect_refusal("30 entries in odd cents, on dates nine days apart", months.hard_month(30, [0, 9]))
either_day = run(growing.either_day(40))
expect("40 fixed bills, on either of two days", either_day, is_refusal(either_day))

# Working out its days up to payday would take ten times as long as the refusal above.
amounts = [[plans.dollars(i * step % 30_000) for step in (7919, 12553, 20011)] for i in range(40)]
bills = [plans.on_any_day("B", choices) for choices in amounts]
result = run(plans.plan(2000, [plans.entry("pay Wages", ["900"], [27])] + bills))
is_quick = result.cpu_seconds < 3 * either_day.cpu_seconds
expect("40 bills on any day, without a long wait", result, is_refusal(result) and is_quick)

huge = growing.balances(40)
result = run(huge)
expect("no entry to narrow", result, is_refusal(result) and "(line" not in result.errors)

spread_out = [
    plans.entry("bill Gas", ["40"], [1, 2, 3, 4]),
    plans.entry("bill Vet", ["90"], [19, 0]),
    plans.entry("pay Tips", ["60"], [2, 21]),
]
result = run(plans.plan(500, spread_out + growing.doubling(40)))
expect("an entry to narrow", result, is_refusal(result) and "Vet (line 6)" in result.errors)

pasted = "bill Vet\u200e\namount 90\ndate 2027-02-01 to 2027-02-20\n"
result = run(plans.plan(500, [pasted] + growing.doubling(40)))
expect("a pasted name", result, is_refusal(result) and "Narrow Vet (line 3) first" in result.errors)

MOVABLE_ADVICE = "\nTaking out 'movable' lines can also make a plan smaller.\n"
rent = plans.entry("bill Rent", ["400"], [0], 3)
for title, plan in [
    ("too big only if a bill is moved", growing.big_if_moved(16, 2000)),
    ("too big whether or not a bill is moved", plans.plan(500, [rent] + growing.doubling(40))),
]:
    result = run(plan)
    expect(title, result, is_refusal(result) and result.errors.endswith(MOVABLE_ADVICE))

result = run(huge, ["--risk", "5"])
expect("too big, with a wrong option", result, result.exit_code == 2)

# Each of these postponements fits, but not all of them at once.
expect_report("large postponements on four cores", growing.movable(23, 4), "dd103e037bdd")

# Only the search for moves is too big, and it isn't made unless it's asked for.
result = run(growing.big_if_all_moved(12))
expect("too big with --moves, but run without", result, result.exit_code == 0)
result = run(growing.big_if_all_moved(7), ["--moves"])
expect("a large search that fits", result, result.exit_code == 0)

ranges = growing.overlapping(37_000, 3_600_000)
result = run(ranges)
expect("a megabyte of huge ranges", result, is_refusal(result) and "Vet (line 3)" in result.errors)
expect_refusal("a megabyte of ranges of every length", growing.overlapping(37_000, 37_000))
many_lines = plans.plan(0, [growing.ranged("bill V", 3_600_000)] * 20_000)
expect_refusal("huge ranges on many lines", many_lines)

# A mistake is pointed out however big the plan is.
fine = growing.fine_shares(150, 35_000)
for title, plan, complaint in [
    ("too big, with no such date", huge + "bill Water\namount 40\ndate 2027-02-30", "line 125"),
    ("too big, and doesn't add up", growing.fine_shares(400, 35_000, False), "line 4: the chances"),
    ("too big, and then a mistake", fine + "cash 1", "line 6: this is a second 'cash' line"),
    ("too big, with no risk", fine.replace("risk 5%", ""), "add the chance of running short"),
    ("huge ranges, and then a mistake", ranges + "cash 1", "line 6: this is a second 'cash' line"),
    ("huge ranges, moved too early", ranges + "movable to 9000-01-01", "line 6: 9000-01-01 is before"),
    ("huge ranges, with no risk", ranges.replace("risk 5%", ""), "add the chance of running short"),
]:
    result = run(plan)
    expect(title, result, result.exit_code == 1 and complaint in result.errors)
finish()
