#!/usr/bin/env python3
"""Runs two copies of the built server on one database, with the largest requests and with races."""
import json
import os
import subprocess
import time
import urllib.error
import urllib.request
from concurrent.futures import ThreadPoolExecutor
from decimal import Decimal

ADMIN = "an-admin-token-for-this-test"
PORTS = [int(os.environ["PORT"]) + at for at in range(2)]


def call(token, path, body=None, copy=0):
    request = urllib.request.Request(
        f"http://127.0.0.1:{PORTS[copy]}{path}",
        data=None if body is None else json.dumps(body).encode(),
        headers={"authorization": f"Bearer {token}", "content-type": "application/json"},
    )
    try:
        reply = urllib.request.urlopen(request, timeout=60)
    except urllib.error.HTTPError as refusal:
        reply = refusal
    return reply.status, json.loads(reply.read(), parse_float=Decimal)


def ok(token, path, body=None, copy=0):
    status, reply = call(token, path, body, copy)
    assert status in (200, 201), (path, status, reply)
    return reply


def wait_for(port):
    for _ in range(600):
        try:
            return urllib.request.urlopen(f"http://127.0.0.1:{port}/healthz", timeout=5)
        except OSError:
            time.sleep(0.1)
    raise SystemExit("the server didn't start")


class Dealer:
    def __init__(self, name):
        self.id = ok(ADMIN, "/accounts", {"name": name, "role": "dealer"})["id"]
        self.token = ok(ADMIN, f"/accounts/{self.id}/token", {})["token"]
        self.references = iter(range(10**6))

    def movement(self, day, serials):
        return {"reference": str(next(self.references)), "day": day, "serials": serials}

    def ship(self, product, price, serials):
        terms = {"dealer_id": self.id, "product_id": product, "unit_price": price}
        return ok(ADMIN, "/shipments", self.movement("2020-01-01", serials) | terms)

    def report(self, kind, day, serials, copy=0):
        body = self.movement(day, serials) | {"kind": kind}
        return ok(self.token, f"/dealers/{self.id}/reports", body, copy)

    def claim(self, cut, serials):
        return ok(self.token, "/claims", {"cut_id": cut, "serials": serials})

    def balance(self):
        return ok(self.token, f"/dealers/{self.id}/balance")["net"]


def add_product(sku):
    return ok(ADMIN, "/products", {"sku": sku, "name": sku})["id"]


def add_cut(product, day, old, new):
    body = {"product_id": product, "effective_on": day, "old_price": old, "new_price": new}
    return ok(ADMIN, "/price-cuts", body)["id"]


def largest_requests():
    """The most units, at the highest price, with the longest serial numbers and histories."""
    ann, product, price = Dealer("ann"), add_product("BIG"), 10**9
    serials = [f"{at:064}" for at in range(1000)]
    shipment = ann.ship(product, price, serials)
    cut = add_cut(product, "2020-02-01", price, 0)
    for kind in ["sale", "customer_return"] * 24:
        ann.report(kind, "2020-01-05", serials)

    assert len(ok(ann.token, f"/dealers/{ann.id}/stock?day=2020-02-01")["items"]) == 1000
    assert call(ann.token, "/claims", {"cut_id": cut, "serials": serials + ["X"]})[0] == 400
    claim = ann.claim(cut, serials)
    ok(ADMIN, f"/claims/{claim['id']}/approve", {"amount": price * 1000})
    assert ann.balance() == price * 1000

    assert len(ann.report("sale", "2020-01-31", serials)["taken_back"]) == 1000
    assert ann.balance() == 0
    assert ann.report("customer_return", "2020-03-01", serials)["conflicts"] == []
    ok(ADMIN, f"/claims/{ann.claim(cut, serials)['id']}/reject", {"note": "é" * 2000})
    ok(ADMIN, f"/movements/{shipment['id']}/void", {"note": "Wrong dealer."})


def races():
    """Both copies approve a claim for the same units, while a late sale of half of them arrives."""
    bo, product = Dealer("bo"), add_product("RACE")
    cut = add_cut(product, "2020-02-01", 100, 90)
    with ThreadPoolExecutor(3) as pool:
        for turn in range(20):
            kept, sold = f"kept-{turn}", f"sold-{turn}"
            bo.ship(product, 100, [kept, sold])
            paths = [f"/claims/{bo.claim(cut, [kept, sold])['id']}/approve" for _ in PORTS]
            approvals = [
                pool.submit(call, ADMIN, path, {"amount": 20}, copy)
                for copy, path in enumerate(paths)
            ]
            pool.submit(bo.report, "sale", "2020-01-31", [sold], turn % 2).result()
            statuses = sorted(approval.result()[0] for approval in approvals)
            assert statuses in ([200, 409], [409, 409]), statuses
            if statuses == [409, 409]:  # The sale came first.
                ok(ADMIN, paths[0], {"amount": 10})
            assert bo.balance() == 10 * (turn + 1)


servers = [
    subprocess.Popen(
        [os.environ["PROGRAM"]], env=os.environ | {"PORT": str(port), "ADMIN_TOKEN": ADMIN}
    )
    for port in PORTS
]
try:
    for port in PORTS:
        wait_for(port)
    largest_requests()
    races()
finally:
    for server in servers:
        server.terminate()
        server.wait()
