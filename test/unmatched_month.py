#!/usr/bin/env python3
# Runs the built program on months with no references, in which most records stay unmatched through
# every round. Each takes a few seconds, and would take minutes if the search were naive.
import random
import sys

sys.dont_write_bytecode = True
from harness import order, payment, serving

TIME_LIMIT = 60
rng = random.Random(1)


def check(name, count, price, charged=lambda cents: cents, days_late=0):
    orders, payments = [], []
    for n in range(count):
        day, cents = rng.uniform(1, 31), price()
        orders.append(order(f"o{n}", day, cents))
        payments.append(payment(f"p{n}", "charge", day + days_late + rng.uniform(0, 0.003), charged(cents)))

    print(f"{name}:")
    with serving(orders, payments) as reconcile:
        report = reconcile(time_limit=TIME_LIMIT)

    bridge, figures = report.bridge, report.figures
    assert report.exit_code == 1, report.exit_code
    assert figures[0] == sum(o["total_cents"] for o in orders), bridge
    assert figures[-1] == sum(p["amount_cents"] for p in payments) == sum(figures[:-1]), bridge
    assert "For a person to settle" in bridge, bridge
    return bridge


def any_price():
    return rng.randrange(500, 30_000)


check("tax added at the processor", 30_000, any_price, charged=lambda cents: cents + cents // 12)
all_paid = check("charged half a day later", 100_000, any_price, days_late=0.5)
assert "Mismatches" not in all_paid, all_paid
check("one price", 200_000, lambda: 999)
prices = [rng.randrange(5, 100) * 100 + 99 for _ in range(40)]
check("forty prices", 50_000, lambda: rng.choice(prices))
