#!/usr/bin/env python3
# Runs the built program on a large month with many ties, cash sales and stray charges, and closes
# it with a file of decisions. The argument is the number of orders.
import csv
import os
import subprocess
import sys
import tempfile
import time

sys.dont_write_bytecode = True
sys.path.insert(0, os.path.join(os.path.dirname(os.path.abspath(__file__)), "..", "demo"))
from services import order, payment, serve

count = int(sys.argv[1]) if len(sys.argv) > 1 else 100_000
orders, payments, rows = [], [], []
for n in range(count):
    day, id = 1 + 30 * n / count, f"o{n}"
    orders.append(order(id, day, 1999, [(day + 0.5, 500)] if n % 20 == 3 else []))
    if n % 20 == 0:
        rows.append(["2026-12", "accept-sale", id, "", "19.99", 'Cash, at the "Elm" stall'])
    elif n % 20 == 1:
        payments.append(payment(f"c{n}", "charge", day, 1999))
        rows.append(["2026-11", "match", id, f"c{n}", "", ""])
    else:
        payments.append(payment(f"c{n}", "charge", day, 1999, reference=id))

    if n % 20 == 2:
        payments.append(payment(f"s{n}", "charge", day, 1999))
        rows.append(["2026-12", "stray", "", f"s{n}", "", ""])
        rows.append(["2026-12", "accept-payment", "", f"s{n}", "19.99", "Market stall"])
    elif n % 20 == 3:
        rows.append(["2026-12", "accept-refund", id, "", "5", "Store credit"])

server = serve(int(os.environ["PORT"]), orders, payments, page_size=500)
url = f"http://127.0.0.1:{server.server_port}"
settings = {"SHOP_URL": url, "SHOP_TOKEN": "shop", "PROCESSOR_URL": url, "PROCESSOR_TOKEN": "processor"}


def reconcile(*options):
    began = time.time()
    command = [os.environ["PROGRAM"], "2026-12", *options]
    run = subprocess.run(command, env={**os.environ, **settings}, capture_output=True, text=True)
    assert run.stderr == "", run.stderr
    bridge = run.stdout.split("\nBRIDGE\n")[1].splitlines()
    print(f"{count} orders took {time.time() - began:.1f} s", *bridge, sep="\n")
    return run, bridge


before, open_bridge = reconcile()
with tempfile.NamedTemporaryFile("w", encoding="utf-8-sig", newline="", suffix=".csv") as file:
    csv.writer(file).writerows([["month", "action", "order", "payment", "amount", "note"], *rows])
    file.flush()
    after, closed_bridge = reconcile("--decisions", file.name)

assert (before.returncode, after.returncode) == (1, 0), (before.returncode, after.returncode)
assert after.stdout.count("  applied  ") == len(rows) and "NOT APPLIED" not in after.stdout
assert (closed_bridge[0], closed_bridge[-1]) == (open_bridge[0], open_bridge[-1])

figures = [int(line.split()[-1].replace(",", "").replace(".", "")) for line in closed_bridge if "." in line]
cash, strays, credits = (len(range(first, count, 20)) for first in (0, 2, 3))
assert figures[1:-1] == [500 * credits - 1999 * cash, 1999 * strays] and sum(figures[:-1]) == figures[-1], figures
