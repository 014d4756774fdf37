#!/usr/bin/env python3
# Runs the built program over a real socket on a large month whose true matches are known.
# The arguments are the number of orders, the share of charges that have a reference, and the share
# of orders whose references have words around the id.
import random
import re
import sys

sys.dont_write_bytecode = True
from harness import order, payment, serving

count = int(sys.argv[1]) if len(sys.argv) > 1 else 100_000
named_share = float(sys.argv[2]) if len(sys.argv) > 2 else 0.95
worded_share = float(sys.argv[3]) if len(sys.argv) > 3 else 0.5
rng = random.Random(1)
orders, payments = [], []
for n in range(count):
    day, cents = rng.uniform(-5, 37), rng.randrange(500, 30_000)
    refunds = [(day + rng.uniform(0.1, 1), cents // 3)] if rng.random() < 0.05 else []
    orders.append(order(f"o{n}", day, cents, refunds))
    first = rng.randrange(1, cents)
    wording = f"Thanks (order #o{n})." if n < worded_share * count else f"o{n}"
    for part, amount in enumerate([first, cents - first] if rng.random() < 0.05 else [cents]):
        reference = wording if rng.random() < named_share else None
        at = day + rng.uniform(0, 0.003)
        payments.append(payment(f"o{n}.{part}", "charge", at, amount, fee_cents=amount // 30, reference=reference))
    for at, amount in refunds:
        payments.append(payment(f"o{n}.r", "refund", at + 0.01, amount, charge=f"o{n}.0"))

with serving(orders, payments) as reconcile:
    report = reconcile()

bridge, figures = report.bridge, report.figures
assert report.exit_code == (1 if "to settle" in bridge or "Mismatches" in bridge else 0), report.exit_code


def in_month(moment):
    return moment.startswith("2026-12")


# The printed figures start and end at totals that are worked out here, and add up.
sold = sum(o["total_cents"] for o in orders if in_month(o["placed_at"]))
refunded = sum(r["amount_cents"] for o in orders for r in o["refunds"] if in_month(r["issued_at"]))
received = sum(
    (p["amount_cents"] if p["kind"] == "charge" else -p["amount_cents"]) - p.get("fee_cents", 0)
    for p in payments
    if in_month(p["created_at"])
)
assert figures[0] == sold - refunded and figures[-1] == received == sum(figures[:-1]), figures

# No payment is in two groups, and each is with the order that it was made for.
groups = report.text.split("\nACROSS THE MONTH'S EDGES\n")[0]
matches = re.findall(r"  ((o\d+)\.\w), .*for (o\d+) by", groups)
wrong = [id for id, made_for, matched_to in matches if made_for != matched_to]
print(f"{len(matches)} payments are matched, {len(wrong)} of them wrongly")
assert len(matches) == len({id for id, _, _ in matches})
assert len(matches) > 0.99 * sum(in_month(p["created_at"]) for p in payments)
assert wrong == [] and "Mismatches" not in bridge, wrong[:10]
