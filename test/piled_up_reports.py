#!/usr/bin/env python3
"""Staff void a transfer and record a late sale, on units that dealers have piled reports on."""
import random
import time

from api import ADMIN, Dealer, add_product, need_psql, ok, sql, two_copies, void


def pile_up(shipment, reports):
    """Each names all of the shipment's units. Sending them one by one would take minutes."""
    rows = ", ".join(
        f"({at}, {dealer.id}, '{kind}', date '{day}', {receiver.id if receiver else 'null::bigint'})"
        for at, (dealer, kind, day, receiver) in enumerate(reports)
    )
    sql(f"""
        with added as (
          insert into movement (dealer_id, kind, day, to_dealer_id, arrives_on, reference, recorded_by)
          select dealer, kind, day, receiver, case when kind = 'transfer' then day end, 'pile-' || at, dealer
          from (values {rows}) as report (at, dealer, kind, day, receiver) returning id
        )
        insert into movement_unit
        select serial, id from added, movement_unit where movement_id = {shipment["id"]}
        """)


def paid_dealer(name, units):
    ann, product = Dealer("ann"), add_product(name)
    serials = [f"{name}-{at}" for at in range(units)]
    shipment = ann.ship(product, 500, serials, "2024-12-01")
    ann.collect_monthly(product, serials, 18)
    assert ann.balance() == 180 * units
    return ann, serials, shipment


def six_dealers():
    ann, serials, shipment = paid_dealer("SIX", 1000)
    bo, day = Dealer("bo"), "2024-12-05"
    reports = [(ann, "transfer", day, bo)] * 17 + [(ann, "customer_return", day, None)] * 33
    reports += [(bo, "transfer", day, ann)] * 50
    for _ in range(4):
        reports += [(Dealer("stranger"), "sale", day, None)] * 50
    pile_up(shipment, reports)

    began = time.monotonic()
    transfer = ok(ADMIN, f"/movements?dealer_id={bo.id}")["items"][0]
    assert transfer["dealer_id"] == ann.id and void(transfer)["taken_back"] == []
    assert len(ann.sale_by_staff("2024-12-20", serials)["taken_back"]) == 18_000
    print(f"six dealers: {time.monotonic() - began:.1f} s for the void and the sale")
    assert ann.balance() == 0


def any_reports(seed, dealers, days, units):
    """Each dealer uses all of its 50 reports, of any kinds, on that many of the days in January."""
    ann, serials, shipment = paid_dealer(f"ANY{seed}", units)
    draw, ring = random.Random(seed), [Dealer("accomplice") for _ in range(dealers)]
    reports = []
    for at, dealer in enumerate([ann] + ring):
        for _ in range(50):
            # Most transfers lead away from Ann, so that there are many dead ends to back out of.
            onward = ring[at:] if ring[at:] and draw.random() < 0.9 else [ann] + ring
            receiver = draw.choice([each for each in onward if each is not dealer][:3])
            kind = draw.choice(["transfer"] * 8 + ["sale", "customer_return"])
            day = f"2025-01-{draw.randint(2, 1 + days):02}"
            reports.append((dealer, kind, day, receiver if kind == "transfer" else None))
    pile_up(shipment, reports)

    # None of them is before the first cut, so its credits go with the sale, and no sooner.
    began = time.monotonic()
    void(ok(ADMIN, f"/movements?dealer_id={ring[0].id}")["items"][0])
    assert ann.balance() >= 10 * units
    ann.sale_by_staff("2024-12-20", serials)
    assert ann.balance() == 0
    claim = ok(ann.token, "/claims")["items"][0]
    ok(ADMIN, f"/claims/{claim['id']}/reverse", {"note": "Sold"})
    void(shipment)
    print(f"{dealers} dealers on {days} days, {units} units: {time.monotonic() - began:.1f} s")


need_psql()
with two_copies():
    six_dealers()
    any_reports(1, dealers=20, days=1, units=100)
    any_reports(2, dealers=100, days=1, units=5)
    any_reports(3, dealers=30, days=25, units=100)
