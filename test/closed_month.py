#!/usr/bin/env python3
# Runs the built program on a large month with many ties, cash sales and stray charges, and closes
# it with a file of decisions. The argument is the number of orders.
import csv
import sys
import tempfile

sys.dont_write_bytecode = True
from harness import order, payment, serving

count = int(sys.argv[1]) if len(sys.argv) > 1 else 100_000
orders, payments, rows = [], [], []
for n in range(count):
    day, id = 1 + 30 * n / count, f"o{n}"
    orders.append(order(id, day, 1999, [(day + 0.5, 500)] if n % 20 == 3 else []))
    if n % 20 == 0:
        rows.append(["2026-12", "accept-sale", id, "", "19.99", 'Cash, at the "Elm" stall'])
    elif n % 20 == 1:
        payments.append(payment(f"c{n}", "charge", day, 1999))
        rows.append(["2026-11", "match", id, f"c{n}", "", ""])
    else:
        payments.append(payment(f"c{n}", "charge", day, 1999, reference=id))

    if n % 20 == 2:
        payments.append(payment(f"s{n}", "charge", day, 1999))
        rows.append(["2026-12", "stray", "", f"s{n}", "", ""])
        rows.append(["2026-12", "accept-payment", "", f"s{n}", "19.99", "Market stall"])
    elif n % 20 == 3:
        rows.append(["2026-12", "accept-refund", id, "", "5", "Store credit"])

with serving(orders, payments) as reconcile:
    before = reconcile()
    with tempfile.NamedTemporaryFile("w", encoding="utf-8-sig", newline="", suffix=".csv") as file:
        csv.writer(file).writerows([["month", "action", "order", "payment", "amount", "note"], *rows])
        file.flush()
        after = reconcile("--decisions", file.name)

assert (before.exit_code, after.exit_code) == (1, 0), (before.exit_code, after.exit_code)
assert after.text.count("  applied  ") == len(rows) and "NOT APPLIED" not in after.text

open_bridge, closed_bridge = before.bridge.splitlines(), after.bridge.splitlines()
assert (closed_bridge[0], closed_bridge[-1]) == (open_bridge[0], open_bridge[-1])

figures = after.figures
cash, strays, credits = (len(range(first, count, 20)) for first in (0, 2, 3))
assert figures[1:-1] == [500 * credits - 1999 * cash, 1999 * strays] and sum(figures[:-1]) == figures[-1], figures
