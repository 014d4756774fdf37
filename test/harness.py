"""What the scripts here share: serving a month, running the built program on it, and reading its bridge."""
import contextlib
import os
import re
import subprocess
import sys
import time

sys.path.insert(0, os.path.join(os.path.dirname(os.path.abspath(__file__)), "..", "demo"))
from services import order, payment, serve


class Report:
    def __init__(self, run):
        self.exit_code = run.returncode
        self.text = run.stdout
        self.bridge = run.stdout.split("\nBRIDGE\n")[1]

        # In cents: the shop's total, each line, and the processor's total.
        self.figures = [int(re.sub("[,.]", "", figure)) for figure in re.findall(r" (-?[\d,]+\.\d\d)$", self.bridge, re.M)]

        # How many records each line has, by its title.
        self.counts = {title: int(size) for title, size in re.findall(r"^    (.*) \((\d+)\) ", self.bridge, re.M)}


@contextlib.contextmanager
def serving(orders, payments):
    """Stands in for both services, and gives a function that reconciles December with some options."""
    server = serve(0, orders, payments, page_size=500)
    url = f"http://127.0.0.1:{server.server_port}"
    env = {**os.environ, "SHOP_URL": url, "SHOP_TOKEN": "shop", "PROCESSOR_URL": url, "PROCESSOR_TOKEN": "processor"}

    def reconcile(*options, time_limit=None):
        began = time.time()
        command = [os.environ["PROGRAM"], "2026-12", *options]
        run = subprocess.run(command, env=env, capture_output=True, text=True, timeout=time_limit)
        print(f"{len(orders)} orders took {time.time() - began:.1f} s")
        assert run.stderr == "", run.stderr
        report = Report(run)
        print(report.bridge)
        return report

    try:
        yield reconcile
    finally:
        server.shutdown()
