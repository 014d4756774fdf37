#!/usr/bin/env python3
# Runs the built program on months with no references, in which most records stay unmatched through
# every round. Each takes a few seconds, and would take minutes if the search were naive.
import os
import random
import re
import subprocess
import sys
import time

sys.dont_write_bytecode = True
sys.path.insert(0, os.path.join(os.path.dirname(os.path.abspath(__file__)), "..", "demo"))
from services import order, payment, serve

TIME_LIMIT = 60
rng = random.Random(1)


def check(name, count, price, charged=lambda cents: cents, days_late=0):
    orders, payments = [], []
    for n in range(count):
        day, cents = rng.uniform(1, 31), price()
        orders.append(order(f"o{n}", day, cents))
        payments.append(payment(f"p{n}", "charge", day + days_late + rng.uniform(0, 0.003), charged(cents)))

    server = serve(0, orders, payments, page_size=500)
    url = f"http://127.0.0.1:{server.server_port}"
    settings = {"SHOP_URL": url, "SHOP_TOKEN": "shop", "PROCESSOR_URL": url, "PROCESSOR_TOKEN": "processor"}
    began = time.time()
    command = [os.environ["PROGRAM"], "2026-12"]
    run = subprocess.run(command, env={**os.environ, **settings}, capture_output=True, text=True, timeout=TIME_LIMIT)
    print(f"{name}: {count} orders took {time.time() - began:.1f} s")
    server.shutdown()
    assert run.returncode == 1 and run.stderr == "", (run.returncode, run.stderr)

    bridge = run.stdout.split("\nBRIDGE\n")[1]
    figures = [int(re.sub("[,.]", "", figure)) for figure in re.findall(r" (-?[\d,]+\.\d\d)$", bridge, re.M)]
    assert figures[0] == sum(o["total_cents"] for o in orders), bridge
    assert figures[-1] == sum(p["amount_cents"] for p in payments) == sum(figures[:-1]), bridge
    assert "For a person to settle" in bridge, bridge
    return bridge


def any_price():
    return rng.randrange(500, 30_000)


check("tax added at the processor", 30_000, any_price, charged=lambda cents: cents + cents // 12)
all_paid = check("charged half a day later", 100_000, any_price, days_late=0.5)
assert "Mismatches" not in all_paid, all_paid
check("one price", 200_000, lambda: 999)
prices = [rng.randrange(5, 100) * 100 + 99 for _ in range(40)]
check("forty prices", 50_000, lambda: rng.choice(prices))
