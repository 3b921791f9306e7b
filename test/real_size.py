#!/usr/bin/env python3
"""Runs two copies of the built server on one database, with the largest requests and with races."""
import time
from concurrent.futures import ThreadPoolExecutor

from api import ADMIN, PORTS, Dealer, add_cut, add_product, call, ok, two_copies


def reprice(shipment, price, copy=0, note="Mistyped"):
    body = {"unit_price": price, "note": note}
    return call(ADMIN, f"/movements/{shipment['id']}/reprice", body, copy)


def largest_requests():
    """The most units, at the highest price, with the longest serial numbers and histories."""
    ann, product, price = Dealer("ann"), add_product("BIG"), 10**9
    serials = [f"{at:064}" for at in range(1000)]
    shipment = ann.ship(product, price, serials)
    cut = add_cut(product, "2020-02-01", price, 0)
    for kind in ["sale", "customer_return"] * 24:
        ann.report(kind, "2020-01-05", serials)

    assert len(ok(ann.token, f"/dealers/{ann.id}/stock?day=2020-02-01")["items"]) == 1000
    assert call(ann.token, "/claims", {"cut_id": cut, "serials": serials + ["X"]})[0] == 400
    claim = ann.claim(cut, serials)
    ok(ADMIN, f"/claims/{claim['id']}/approve", {"amount": price * 1000})
    assert ann.balance() == price * 1000

    reversal = ok(ADMIN, f"/claims/{claim['id']}/reverse", {"note": "é" * 2000})
    assert reversal["supported_amount"] == price * 1000 and ann.balance() == 0
    assert reprice(shipment, 0)[1]["unit_price"] == 0
    assert reprice(shipment, price, note="é" * 2000)[1]["first_unit_price"] == price
    ann.collect(cut, serials, price * 1000)
    assert reprice(shipment, price - 1)[1]["code"] == "credits_exceed_price"

    assert len(ann.report("sale", "2020-01-31", serials)["taken_back"]) == 1000
    assert ann.balance() == 0
    assert ann.report("customer_return", "2020-03-01", serials)["conflicts"] == []
    ok(ADMIN, f"/claims/{ann.claim(cut, serials)['id']}/reject", {"note": "é" * 2000})

    # Ann has used up her quota, so only staff can report the return that lets her claim again.
    reports = f"/dealers/{ann.id}/reports"
    returned = ann.movement("2020-01-31", serials) | {"kind": "customer_return"}
    assert call(ann.token, reports, returned)[1]["code"] == "too_many_reports"
    ok(ADMIN, reports, returned)
    ann.collect(cut, serials, price * 1000)
    sale = ann.movement("2020-01-20", serials) | {"kind": "sale"}
    assert len(ok(ADMIN, reports, sale)["taken_back"]) == 1000
    assert ann.balance() == 0
    ok(ADMIN, f"/movements/{shipment['id']}/void", {"note": "Wrong dealer."})

    status, statement = ann.close(0)
    assert status == 201 and statement["credited"] == statement["taken_back"] == price * 3000


def races():
    """Both copies approve a claim for the same units, while a late sale of half of them arrives."""
    bo, product = Dealer("bo"), add_product("RACE")
    cut = add_cut(product, "2020-02-01", 100, 90)
    with ThreadPoolExecutor(3) as pool:
        for turn in range(20):
            kept, sold = f"kept-{turn}", f"sold-{turn}"
            bo.ship(product, 100, [kept, sold])
            paths = [f"/claims/{bo.claim(cut, [kept, sold])['id']}/approve" for _ in PORTS]
            approvals = [
                pool.submit(call, ADMIN, path, {"amount": 20}, copy)
                for copy, path in enumerate(paths)
            ]
            pool.submit(bo.report, "sale", "2020-01-31", [sold], turn % 2).result()
            statuses = sorted(approval.result()[0] for approval in approvals)
            assert statuses in ([200, 409], [409, 409]), statuses
            if statuses == [409, 409]:  # The sale came first.
                ok(ADMIN, paths[0], {"amount": 10})
            assert bo.balance() == 10 * (turn + 1)


def reversal_races():
    """Both copies reverse a claim, while a late sale of one of its units arrives."""
    cy, product = Dealer("cy"), add_product("UNDO")
    right, wrong = add_cut(product, "2020-01-10", 100, 90), add_cut(product, "2020-02-01", 90, 8)
    with ThreadPoolExecutor(3) as pool:
        for turn in range(20):
            serials = [f"undone-{turn}", f"undone-and-sold-{turn}"]
            cy.ship(product, 100, serials)
            cy.collect(right, serials, 20)
            claim = cy.collect(wrong, serials, 164)
            late = pool.submit(cy.report, "sale", "2020-01-31", serials[1:], turn % 2)
            reversals = [
                pool.submit(call, ADMIN, f"/claims/{claim}/reverse", {"note": "Mistyped"}, copy)
                for copy in range(2)
            ]
            assert sorted(reversal.result()[0] for reversal in reversals) == [200, 409]
            taken = late.result()["taken_back"]
            credits = ok(cy.token, f"/credits?claim_id={claim}")["items"]
            assert [credit for credit in credits if "taken_back_for" in credit] == taken
            assert cy.balance() == 20 * (turn + 1)


def closing_races():
    """Both copies close a statement, while one credit is approved and another is taken back."""
    di, product = Dealer("di"), add_product("CLOSE")
    cut = add_cut(product, "2020-02-01", 100, 90)
    with ThreadPoolExecutor(4) as pool:
        for turn in range(40):
            kept, sold = f"stated-{turn}", f"stated-and-sold-{turn}"
            di.ship(product, 100, [kept, sold])
            di.collect(cut, [sold], 10)
            approval = f"/claims/{di.claim(cut, [kept])['id']}/approve"
            total = di.drafts()[0]["total"]
            calls = [
                pool.submit(di.report, "sale", "2020-01-31", [sold], turn % 2),
                pool.submit(ok, ADMIN, approval, {"amount": 10}),
            ]
            time.sleep(turn % 8 / 1000)
            closings = [pool.submit(di.close, int(total), copy) for copy in range(2)]
            for each in calls:
                each.result()
            for status, reply in [closing.result() for closing in closings]:
                assert status == 201 or reply["code"] in ("amount_differs", "nothing_to_settle")

    for draft in di.drafts():
        assert di.close(int(draft["total"]))[0] == 201

    statements = ok(di.token, "/statements")["items"]
    assert [each["number"] for each in statements] == list(range(1, len(statements) + 1))
    assert sum(each["settled"] for each in statements) == di.balance() == 400
    entries = []
    for credit in ok(di.token, "/credits")["items"]:
        entries.append((credit["id"], "credit"))
        if "taken_back_at" in credit:
            entries.append((credit["id"], "take_back"))
    lines = [line for each in statements for line in di.lines(each)]
    assert sorted((line["credit_id"], line["kind"]) for line in lines) == entries


def mistyped_price():
    """1,000 units are entered at 5000 instead of 500, and each has two credits."""
    ed, product = Dealer("ed"), add_product("TYPO")
    serials = [f"typo-{at}" for at in range(1000)]
    shipment = ed.ship(product, 5000, serials)
    ed.collect(add_cut(product, "2020-02-01", 500, 450), serials, 50_000)
    ed.collect(add_cut(product, "2020-03-01", 450, 420), serials, 30_000)
    assert reprice(shipment, 500)[0] == 200 and ed.balance() == 80_000
    stock = ok(ed.token, f"/dealers/{ed.id}/stock?day=2020-03-02")["items"]
    assert [item["net_cost"] for item in stock] == [420] * 1000


def repricing_races():
    """One copy approves a claim, while the other lowers the price that it was worked out from."""
    flo, product = Dealer("flo"), add_product("LOWER")
    cut = add_cut(product, "2020-02-01", 100, 90)
    with ThreadPoolExecutor(2) as pool:
        for turn in range(40):
            shipment = flo.ship(product, 100, [f"lowered-{turn}"])
            path = f"/claims/{flo.claim(cut, [f'lowered-{turn}'])['id']}/approve"
            approval = pool.submit(call, ADMIN, path, {"amount": 10})
            time.sleep(turn % 8 / 1000)
            correction = pool.submit(reprice, shipment, 94, 1)
            codes = [each.result()[1].get("code") for each in (approval, correction)]
            assert codes in ([None, "credits_exceed_price"], ["amount_differs", None]), codes
            if codes[0] is not None:  # The correction came first.
                ok(ADMIN, path, {"amount": 4})

    stock = ok(flo.token, f"/dealers/{flo.id}/stock?day=2020-02-02")["items"]
    assert [item["net_cost"] for item in stock] == [90] * 40


with two_copies():
    largest_requests()
    races()
    reversal_races()
    closing_races()
    mistyped_price()
    repricing_races()
