#!/usr/bin/env python3
"""A plan that takes up to 1 GB gets its report, whichever part of the work it makes large.

The checksums are of the reports that come from a program with no limit.
"""
import growing
import months
import plans
from runs import expect_report, finish

# A plan isn't too big just for having many outcomes.
bills = [plans.entry(f"bill B{i}", [plans.dollars(2000 + 137 * i)], [0, 2]) for i in range(16)]
wages = plans.entry("pay Wages", ["900"], [1])
expect_report("16 bills on either day", plans.plan(250, bills + [wages]), "802ca4e2e939", ["--exact"])
tens = [plans.entry(f"bill B{i}", ["0", "10"], [i // 20]) for i in range(60)]
expect_report("2^60 outcomes that merge", plans.plan(300, tens), "177d75d97b06")
coins = [plans.entry("bill B", ["0", "10"], [i // 100]) for i in range(2000)]
expect_report("2^2000 outcomes that merge", plans.plan(300, coins), "013742952e38")

expect_report("a month in whole dollars", months.hard_month(30, [0, 6], 100, 5), "f3a58df193fa")
expect_report("branches", growing.either_day(21), "f27c28655115")
expect_report("branches of a long plan", growing.either_day(14, 18000), "dadcaf31e461")
expect_report("balances", growing.balances(23), "424edfd5caff")
expect_report("balances with long chances", growing.balances(20, 30), "fa1a948d3098")
expect_report("balances that are taken out", growing.cut_short(17, 6), "73c10b72cdc1")
expect_report("amounts by dates", growing.grid(4000, 2000), "8e80d2a36f8c")
expect_report("days", growing.many_days(6500, 20), "1e39081cfa99")
expect_report("a line's shares", growing.fine_shares(50, 13000), "ef421f07e8e4")
expect_report("one postponement", growing.big_if_moved(16, 115), "38fbcb287541")
expect_report("postponements side by side", growing.movable(21, 8), "2c85d5c007c1")
expect_report("repeated names", growing.named("a" * 100_000, 4500), "17e254f2f2e4")
expect_report("padded names", growing.padded_names("a" * 900_000, 540), "e821ca6a037b")
expect_report("padded fractions", growing.padded_fractions(1200, 20), "92da892e066d", ["--exact"])

# A table leaves these marks out, so they aren't printed or padded to.
expect_report("repeated marks", growing.named("a" + "\u200e" * 100_000, 3200), "107e6a123832")
expect_report("unpadded marks", growing.padded_names("a" + "\u200e" * 300_000, 1000), "dd3a699c0a43")
finish()
