#!/usr/bin/env python3
"""Runs two copies of the built server on one database, with the largest requests and with races."""
import json
import os
import subprocess
import time
import urllib.error
import urllib.request
from concurrent.futures import ThreadPoolExecutor
from decimal import Decimal

ADMIN = "an-admin-token-for-this-test"
PORTS = [int(os.environ["PORT"]) + at for at in range(2)]


def call(token, path, body=None, copy=0):
    request = urllib.request.Request(
        f"http://127.0.0.1:{PORTS[copy]}{path}",
        data=None if body is None else json.dumps(body).encode(),
        headers={"authorization": f"Bearer {token}", "content-type": "application/json"},
    )
    try:
        reply = urllib.request.urlopen(request, timeout=60)
    except urllib.error.HTTPError as refusal:
        reply = refusal
    return reply.status, json.loads(reply.read(), parse_float=Decimal)


def ok(token, path, body=None, copy=0):
    status, reply = call(token, path, body, copy)
    assert status in (200, 201), (path, status, reply)
    return reply


def wait_for(port):
    for _ in range(600):
        try:
            return urllib.request.urlopen(f"http://127.0.0.1:{port}/healthz", timeout=5)
        except OSError:
            time.sleep(0.1)
    raise SystemExit("the server didn't start")


class Dealer:
    def __init__(self, name):
        self.id = ok(ADMIN, "/accounts", {"name": name, "role": "dealer"})["id"]
        self.token = ok(ADMIN, f"/accounts/{self.id}/token", {})["token"]
        self.references = iter(range(10**6))

    def movement(self, day, serials):
        return {"reference": str(next(self.references)), "day": day, "serials": serials}

    def ship(self, product, price, serials):
        terms = {"dealer_id": self.id, "product_id": product, "unit_price": price}
        return ok(ADMIN, "/shipments", self.movement("2020-01-01", serials) | terms)

    def report(self, kind, day, serials, copy=0):
        body = self.movement(day, serials) | {"kind": kind}
        return ok(self.token, f"/dealers/{self.id}/reports", body, copy)

    def claim(self, cut, serials):
        return ok(self.token, "/claims", {"cut_id": cut, "serials": serials})

    def collect(self, cut, serials, amount):
        path = f"/claims/{self.claim(cut, serials)['id']}"
        return ok(ADMIN, f"{path}/approve", {"amount": amount})["id"]

    def balance(self):
        return ok(self.token, f"/dealers/{self.id}/balance")["net"]


def add_product(sku):
    return ok(ADMIN, "/products", {"sku": sku, "name": sku})["id"]


def add_cut(product, day, old, new):
    body = {"product_id": product, "effective_on": day, "old_price": old, "new_price": new}
    return ok(ADMIN, "/price-cuts", body)["id"]


def largest_requests():
    """The most units, at the highest price, with the longest serial numbers and histories."""
    ann, product, price = Dealer("ann"), add_product("BIG"), 10**9
    serials = [f"{at:064}" for at in range(1000)]
    shipment = ann.ship(product, price, serials)
    cut = add_cut(product, "2020-02-01", price, 0)
    for kind in ["sale", "customer_return"] * 24:
        ann.report(kind, "2020-01-05", serials)

    assert len(ok(ann.token, f"/dealers/{ann.id}/stock?day=2020-02-01")["items"]) == 1000
    assert call(ann.token, "/claims", {"cut_id": cut, "serials": serials + ["X"]})[0] == 400
    claim = ann.claim(cut, serials)
    ok(ADMIN, f"/claims/{claim['id']}/approve", {"amount": price * 1000})
    assert ann.balance() == price * 1000

    reversal = ok(ADMIN, f"/claims/{claim['id']}/reverse", {"note": "é" * 2000})
    assert reversal["supported_amount"] == price * 1000 and ann.balance() == 0
    ann.collect(cut, serials, price * 1000)

    assert len(ann.report("sale", "2020-01-31", serials)["taken_back"]) == 1000
    assert ann.balance() == 0
    assert ann.report("customer_return", "2020-03-01", serials)["conflicts"] == []
    ok(ADMIN, f"/claims/{ann.claim(cut, serials)['id']}/reject", {"note": "é" * 2000})

    # Ann has used up her quota, so only staff can report the return that lets her claim again.
    reports = f"/dealers/{ann.id}/reports"
    returned = ann.movement("2020-01-31", serials) | {"kind": "customer_return"}
    assert call(ann.token, reports, returned)[1]["code"] == "too_many_reports"
    ok(ADMIN, reports, returned)
    ann.collect(cut, serials, price * 1000)
    sale = ann.movement("2020-01-20", serials) | {"kind": "sale"}
    assert len(ok(ADMIN, reports, sale)["taken_back"]) == 1000
    assert ann.balance() == 0
    ok(ADMIN, f"/movements/{shipment['id']}/void", {"note": "Wrong dealer."})


def races():
    """Both copies approve a claim for the same units, while a late sale of half of them arrives."""
    bo, product = Dealer("bo"), add_product("RACE")
    cut = add_cut(product, "2020-02-01", 100, 90)
    with ThreadPoolExecutor(3) as pool:
        for turn in range(20):
            kept, sold = f"kept-{turn}", f"sold-{turn}"
            bo.ship(product, 100, [kept, sold])
            paths = [f"/claims/{bo.claim(cut, [kept, sold])['id']}/approve" for _ in PORTS]
            approvals = [
                pool.submit(call, ADMIN, path, {"amount": 20}, copy)
                for copy, path in enumerate(paths)
            ]
            pool.submit(bo.report, "sale", "2020-01-31", [sold], turn % 2).result()
            statuses = sorted(approval.result()[0] for approval in approvals)
            assert statuses in ([200, 409], [409, 409]), statuses
            if statuses == [409, 409]:  # The sale came first.
                ok(ADMIN, paths[0], {"amount": 10})
            assert bo.balance() == 10 * (turn + 1)


def reversal_races():
    """Both copies reverse a claim, while a late sale of one of its units arrives."""
    cy, product = Dealer("cy"), add_product("UNDO")
    right, wrong = add_cut(product, "2020-01-10", 100, 90), add_cut(product, "2020-02-01", 90, 8)
    with ThreadPoolExecutor(3) as pool:
        for turn in range(20):
            serials = [f"undone-{turn}", f"undone-and-sold-{turn}"]
            cy.ship(product, 100, serials)
            cy.collect(right, serials, 20)
            claim = cy.collect(wrong, serials, 164)
            late = pool.submit(cy.report, "sale", "2020-01-31", serials[1:], turn % 2)
            reversals = [
                pool.submit(call, ADMIN, f"/claims/{claim}/reverse", {"note": "Mistyped"}, copy)
                for copy in range(2)
            ]
            assert sorted(reversal.result()[0] for reversal in reversals) == [200, 409]
            taken = late.result()["taken_back"]
            credits = ok(cy.token, f"/credits?claim_id={claim}")["items"]
            assert [credit for credit in credits if "taken_back_for" in credit] == taken
            assert cy.balance() == 20 * (turn + 1)


servers = [
    subprocess.Popen(
        [os.environ["PROGRAM"]], env=os.environ | {"PORT": str(port), "ADMIN_TOKEN": ADMIN}
    )
    for port in PORTS
]
try:
    for port in PORTS:
        wait_for(port)
    largest_requests()
    races()
    reversal_races()
finally:
    for server in servers:
        server.terminate()
        server.wait()
