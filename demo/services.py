"""A stand-in for both the shop and the processor. Run it to serve a small December for ten minutes."""
import datetime
import http.server
import json
import sys
import threading
import time
import urllib.parse

DECEMBER = datetime.datetime(2026, 12, 1, tzinfo=datetime.timezone.utc)


def moment(day):
    """Day 1.5 is noon on 1 December."""
    return (DECEMBER + datetime.timedelta(days=day - 1)).strftime("%Y-%m-%dT%H:%M:%S.000Z")


def order(id, day, cents, refunds=()):
    issued = [{"issued_at": moment(at), "amount_cents": amount} for at, amount in refunds]
    return {"id": id, "placed_at": moment(day), "total_cents": cents, "currency": "USD", "refunds": issued}


def payment(id, kind, day, cents, **more):
    return {"id": id, "kind": kind, "created_at": moment(day), "amount_cents": cents, "currency": "USD", **more}


def times_of(record):
    if "created_at" in record:
        return [record["created_at"]]
    return [record["placed_at"]] + [refund["issued_at"] for refund in record["refunds"]]


def serve(port, orders, payments, page_size):
    """Serves in the background, and returns the server."""
    listings = {}

    class Handler(http.server.BaseHTTPRequestHandler):
        def do_GET(self):
            url = urllib.parse.urlparse(self.path)
            query = dict(urllib.parse.parse_qsl(url.query))
            key = (url.path, query["from"], query["to"])
            if key not in listings:
                records = {"/orders": orders, "/payments": payments}[url.path]
                listings[key] = [r for r in records if any(key[1] <= t < key[2] for t in times_of(r))]

            first = int(query.get("cursor", 0))
            end = first + page_size
            listed = listings[key]
            page = {"items": listed[first:end], "has_more": end < len(listed), "next_cursor": str(end)}
            body = json.dumps({**page, "total_count": len(listed)}).encode()
            self.send_response(200)
            self.send_header("Content-Length", str(len(body)))
            self.end_headers()
            self.wfile.write(body)

        def log_message(self, *_):
            pass

    server = http.server.ThreadingHTTPServer(("127.0.0.1", port), Handler)
    threading.Thread(target=server.serve_forever, daemon=True).start()
    return server


ORDERS = [
    order("1001", 0.95, 4500),
    order("1002", 4.5, 12000, refunds=[(9.5, 2500)]),
    order("1003", 12.5, 3000),
    order("1004", 18.5, 1999),
    order("1005", 18.502, 1999),
    order("1006", 31.95, 8000),
]
PAYMENTS = [
    payment("ch_1", "charge", 1.05, 4500, fee_cents=161, reference="1001"),
    payment("ch_2", "charge", 4.501, 7000, fee_cents=233),
    payment("ch_3", "charge", 4.503, 5000, fee_cents=175),
    payment("re_1", "refund", 10.5, 2500, charge="ch_3"),
    payment("ch_4", "charge", 18.503, 1999, fee_cents=88),
    payment("fee_1", "fee", 28, 1000),
    payment("ch_5", "charge", 32.05, 8000, fee_cents=262, reference="1006"),
]

if __name__ == "__main__":
    serve(int(sys.argv[1]), ORDERS, PAYMENTS, page_size=3)
    time.sleep(600)
