#!/usr/bin/env python3
# Runs the built program on a large month in which many records reach into the months beside it, and
# checks that just the faults and doubts that were planted are reported. The argument is the number
# of orders.
import sys

sys.dont_write_bytecode = True
from harness import order, payment, serving

count = int(sys.argv[1]) if len(sys.argv) > 1 else 100_000
planted = count // 100
orders, payments = [], []
for n in range(count - 5 * planted):
    day = 1 + 30 * n / count
    orders.append(order(f"o{n}", day, 1999))
    payments.append(payment(f"c{n}", "charge", day, 1999, reference=f"o{n}"))

# Each planted order has an amount of its own, and no two of them add up to a third.
for n in range(planted):
    cents, shift = 10_000_000 + 4 * n, n / planted
    orders.append(order(f"twice{n}", -2 + shift, cents))
    payments.append(payment(f"first{n}", "charge", -2 + shift, cents))
    payments.append(payment(f"second{n}", "charge", 20, cents, reference=f"twice{n}"))

    orders.append(order(f"prepaid{n}", 28 + shift, cents + 1))
    payments.append(payment(f"early{n}", "charge", 10, cents + 1, reference=f"prepaid{n}"))

    orders.append(order(f"named{n}", 5 + shift, cents + 2))
    payments.append(payment(f"worded{n}", "charge", 33, cents + 2, reference=f"Order #named{n}"))

    orders.append(order(f"old{n}", -13 + shift, cents + 3, [(10 + shift, cents + 3)]))
    orders.append(order(f"rival{n}", -10 + shift, cents + 3))
    payments.append(payment(f"edge{n}", "charge", -12 + shift, cents + 3))
    payments.append(payment(f"back{n}", "refund", 10 + shift, cents + 3, charge=f"edge{n}"))

with serving(orders, payments) as reconcile:
    report = reconcile()

assert report.exit_code == 1, report.exit_code
assert report.counts == {
    "Charged more than the order": planted,
    "Sales and refunds with an undecided match": 3 * planted,
    "Payments with an undecided match": 2 * planted,
}, report.counts
