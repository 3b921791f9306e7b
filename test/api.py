"""What the scripts share: two copies of the built server on one database, and calls to them."""
import json
import os
import shutil
import subprocess
import time
import urllib.error
import urllib.request
from contextlib import contextmanager
from decimal import Decimal

ADMIN = "an-admin-token-for-this-test"
PORTS = [int(os.environ["PORT"]) + at for at in range(2)]


def call(token, path, body=None, copy=0):
    request = urllib.request.Request(
        f"http://127.0.0.1:{PORTS[copy]}{path}",
        data=None if body is None else json.dumps(body).encode(),
        headers={"authorization": f"Bearer {token}", "content-type": "application/json"},
    )
    try:
        reply = urllib.request.urlopen(request, timeout=60)
    except urllib.error.HTTPError as refusal:
        reply = refusal
    return reply.status, json.loads(reply.read(), parse_float=Decimal)


def ok(token, path, body=None, copy=0):
    status, reply = call(token, path, body, copy)
    assert status in (200, 201), (path, status, reply)
    return reply


def need_psql():
    if shutil.which("psql") is None:
        with open(os.environ["SKIP_FILE"], "w") as reason:
            reason.write("it needs psql")
        raise SystemExit


def sql(statements):
    command = ["psql", os.environ["DATABASE_URL"], "-q", "-v", "ON_ERROR_STOP=1"]
    subprocess.run(command, input=statements, text=True, check=True)


def wait_for(port):
    for _ in range(600):
        try:
            return urllib.request.urlopen(f"http://127.0.0.1:{port}/healthz", timeout=5)
        except OSError:
            time.sleep(0.1)
    raise SystemExit("the server didn't start")


@contextmanager
def two_copies():
    servers = [
        subprocess.Popen(
            [os.environ["PROGRAM"]], env=os.environ | {"PORT": str(port), "ADMIN_TOKEN": ADMIN}
        )
        for port in PORTS
    ]
    try:
        for port in PORTS:
            wait_for(port)
        yield
    finally:
        for server in servers:
            server.terminate()
            server.wait()


class Dealer:
    def __init__(self, name):
        self.id = ok(ADMIN, "/accounts", {"name": name, "role": "dealer"})["id"]
        self.token = ok(ADMIN, f"/accounts/{self.id}/token", {})["token"]
        self.references = iter(range(10**6))

    def movement(self, day, serials):
        return {"reference": str(next(self.references)), "day": day, "serials": serials}

    def ship(self, product, price, serials, day="2020-01-01"):
        terms = {"dealer_id": self.id, "product_id": product, "unit_price": price}
        return ok(ADMIN, "/shipments", self.movement(day, serials) | terms)

    def report(self, kind, day, serials, copy=0):
        body = self.movement(day, serials) | {"kind": kind}
        return ok(self.token, f"/dealers/{self.id}/reports", body, copy)

    def sale_by_staff(self, day, serials):
        body = self.movement(day, serials) | {"kind": "sale"}
        return ok(ADMIN, f"/dealers/{self.id}/reports", body)

    def claim(self, cut, serials):
        return ok(self.token, "/claims", {"cut_id": cut, "serials": serials})

    def collect(self, cut, serials, amount):
        path = f"/claims/{self.claim(cut, serials)['id']}"
        return ok(ADMIN, f"{path}/approve", {"amount": amount})["id"]

    def collect_monthly(self, product, serials, months):
        """The product is cut by 10, from 500 down, on the first of each month from 2025."""
        for at in range(months):
            day = f"{2025 + at // 12}-{1 + at % 12:02}-01"
            cut = add_cut(product, day, 500 - 10 * at, 490 - 10 * at)
            self.collect(cut, serials, 10 * len(serials))

    def balance(self):
        return ok(self.token, f"/dealers/{self.id}/balance")["net"]

    def close(self, total, copy=0):
        return call(ADMIN, f"/dealers/{self.id}/statements", {"total": total}, copy)

    def drafts(self):
        return ok(self.token, "/statement-drafts")["items"]

    def lines(self, statement):
        lines, after = [], ""
        while after is not None:
            page = ok(self.token, f"/statements/{statement['id']}/lines?after={after}")
            lines += page["items"]
            after = page.get("next")
        return lines


def add_product(sku):
    return ok(ADMIN, "/products", {"sku": sku, "name": sku})["id"]


def add_cut(product, day, old, new):
    body = {"product_id": product, "effective_on": day, "old_price": old, "new_price": new}
    return ok(ADMIN, "/price-cuts", body)["id"]


def void(movement):
    return ok(ADMIN, f"/movements/{movement['id']}/void", {"note": "Mistaken"})
